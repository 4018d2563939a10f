// Starts the real server for a scene, beside an empty database, on a simulated network and clock.
// Each scene begins on Monday 2027-03-01, just after 09:00 UTC. The scenes are in scenes/.
import sql
import server/db { Schema }
import server/test_db

pub const admin_token: Str = "the admin's token for tests"

// `inserts` run after the migrations, before the server starts.
pub fn with_server(settings: [Str] = [], inserts: [Sql] = [], scene: fn()) {
  run(database.Migrations.steps, settings, inserts, scene)
}

// Adds rows to the first 20 migrations' tables. The server runs the rest when it starts.
pub fn with_upgraded_server(inserts: [Sql], scene: fn()) {
  run(database.Migrations.steps[..20], [], inserts, scene)
}

fn run(migrations: [db.Step], settings: [Str], inserts: [Sql], scene: fn()) {
  all_settings: List<Str> = ["ADMIN_TOKEN={admin_token}"] + settings
  test_db.run(main, migrations, settings: all_settings, inserts: inserts, scene)
}
