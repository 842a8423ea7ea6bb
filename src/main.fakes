// Runs the real server beside an empty database, on a simulated network and clock. Each file in
// tests/ says `with main` to get these providers.
import keys { FakeKeys }
import sql
import server/db { Schema }
import server/scenarios
import server/test_db

with scenarios

pub const admin_token: Str = "the admin's token for tests"

// The test database accepts any client, so its password is empty.
with Keys, KeyChecks =
  FakeKeys.with_keys([("DATABASE_URL", "".bytes), ("ADMIN_TOKEN", admin_token.bytes)])

pub fn with_server(scene: fn()) { test_db.run(main, database.Migrations.steps, scene) }

// A build that wrote older books, and how many of the migrations it had. Those are only ever added
// at the end, so these numbers don't change.
pub table OldBuild          | migrations: Int {
  before_effective_days     | 24  // through periods_close_in_order
  before_customers          | 26  // through add_effective_day
  before_names_were_trimmed | 35  // through shared_money_stays
}

// Starts today's server on these rows, in the tables that `build` had. It runs the later
// migrations.
pub fn with_old_books(build: OldBuild, rows: [Sql], scene: fn()) {
  test_db.run(main, database.Migrations.steps[..build.migrations], inserts: rows, scene)
}
