// Runs the real server beside an empty database, on a simulated network and clock, for the tests
// in scenes/. The clock starts on 2027-03-01, at 17:00 in Singapore.
import sql
import server/db { Schema }
import server/test_db

pub fn with_server(scene: fn()) { test_db.run(main, database.Migrations.steps, scene) }

// The server starts on a database that has had only its first migrations, and then the `inserts`.
pub fn with_older_database(migration_count: Int, inserts: [Sql], scene: fn()) {
  test_db.run(main, database.Migrations.steps[..migration_count], inserts: inserts, scene)
}
