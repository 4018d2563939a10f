# Notes

## Open questions
SPEC.md is a brief, so these are decisions that the owner may want to change.

- **Where do authorizations come from?** Here the agreement has a production window and a material window, in days, and each schedule authorizes what it wants inside them. A carmaker that sends its own figures has no field for them.
- **Does a claim need proof of stock?** Here it doesn't. It charges for all that was authorized, canceled and not shipped, whether or not it was made or bought.
- **Does shipping an increase accept it?** Here it doesn't, since the service can't tell such a shipment from an early one. The increase stays flagged, on the next open date, until a planner accepts it.
- **Is a part on time when it leaves or when it arrives?** Here it's when it leaves. Transit times aren't kept.
- **Can a mistyped schedule be taken back?** Here it can't. A later one replaces its demand, but what it authorized stays.

## Rules that must always hold
1. Parts in transit are never requested a second time.
2. A later schedule never lowers the cumulative quantity already authorized.
3. An increase inside the frozen period is flagged, and doesn't count as late unless the supplier accepted it, however often the carmaker repeats it.
4. The carmaker pays for a canceled part only if it authorized it, and never twice.
5. An old or repeated schedule never replaces a newer one, and a delivery note never counts twice.
6. Only planners load schedules and accept increases, and only shipping staff record dispatches.
