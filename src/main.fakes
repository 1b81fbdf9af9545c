// Starts the real server for a scene, beside a database of its own, on a simulated network and
// clock. Each file in scenes/ says `with main` to get these providers.
import keys { FakeKeys }
import sql
import server/db { Schema }
import server/scenarios
import server/test_db
import ./scenes/lab { admin_token }

with scenarios

// The test database accepts any client, so its password is empty.
with Keys, KeyChecks =
  FakeKeys.with_keys([("DATABASE_URL", "".bytes), ("ADMIN_TOKEN", admin_token.bytes)])

// A scene's own statements go to the server's database.
with db.Db = test_db.of_scene()

pub fn with_server(scene: fn()) { with_rows([], scene) }

// The database has had these `migrations` and holds these rows when the server starts.
pub fn with_rows(rows: [Sql], migrations: [db.Step] = database.Migrations.steps, scene: fn()) {
  test_db.run(main, migrations, inserts: rows, scene)
}
