// What each scene needs around it. A test file gets it by saying `with main`.

import keys { FakeKeys }
import server/db
import server/scenarios
import server/test_db

with scenarios

pub const admin_token: Str = "the admin's token for tests"

// The test database accepts any client, so its password is empty.
with Keys, KeyChecks =
  FakeKeys.with_keys([("DATABASE_URL", "".bytes), ("ADMIN_TOKEN", admin_token.bytes)])

// A test's own statements go to the scene's database, as another program's could.
with db.Pool = db.new_pool(), db.Db = test_db.of_scene()
