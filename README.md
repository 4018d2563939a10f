# Rolling Parts Schedules

A brake supplier's HTTP service, on Postgres. It nets a carmaker's delivery schedules against cumulative shipments, and works out who pays for canceled demand. SPEC.md has the brief, and NOTES.md the rules.
