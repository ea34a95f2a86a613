// Admins add accounts, and hand out their tokens.
import error
import json { Json }
import sql { Row }
import server/auth
import server/db { Tx }
import server/http { Created, Staff }
import server/row
import server/verbs { Verbs }
import ./access { Role }

pub fn add_routes(edit router: http.Router<Text>) {
  claim before http.Router.adds(_, route, _) { route.entry is :staff }

  router.change("POST /accounts", add_account)

  // A token is never stored, so a retry can't be sent the same one. It gets a new one.
  router.change("POST /accounts/:id/token", replace_token, key: :ignored)
  router.change("DELETE /accounts/:id/token", revoke_token)
}

type Name = Text where 1 <= it.char_count() <= 100

data NewAccount is Json { name: Name, role: Role }
data Added is Json, Row { id: Int }

fn add_account(staff: Staff<Text>, edit tx: Tx, new: NewAccount) -> Created<Added> {
  Created(row.required(tx.execute_one<Added>("""
    insert into {access.accounts(staff)} (name, role) values ({new.name}, {new.role})
    returning *
    """)))
}

// The account's last token stops working. `must_change` fails with 404 if no row matches.
fn replace_token(staff: Staff<Text>, edit tx: Tx, id: Int) -> http.Response {
  check_token_can_end(id)
  token = auth.new_token()
  tx.must_change("update {access.accounts(staff)} set token_hash = {token.hash} where id = {id}")
  http.json_with_token(201, "token", token)
}

// For a clerk who has left. The account stays, since what they recorded names it.
fn revoke_token(staff: Staff<Text>, edit tx: Tx, id: Int) {
  check_token_can_end(id)
  tx.must_change("update {access.accounts(staff)} set token_hash = null where id = {id}")
}

fn check_token_can_end(id: Int) {
  if id == access.first_admin {
    fail error.conflict(
      "That account's token is ADMIN_TOKEN. Change that setting to end it.",
      code: "token_is_a_setting",
    )
  }
}
