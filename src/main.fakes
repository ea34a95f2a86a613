// What a scene needs around the server. A file of scenes gets it by saying `with main`.
import keys { FakeKeys }
import server/scenarios

with scenarios

pub const admin_token: Str = "the admin's token for tests"

// The test database accepts any client, so its password is empty.
with Keys, KeyChecks =
  FakeKeys.with_keys([("DATABASE_URL", "".bytes), ("ADMIN_TOKEN", admin_token.bytes)])
