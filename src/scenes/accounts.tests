// Accounts, and the tokens that clerks sign in with.
import server/scenarios { anonymous }
import /src/main { admin_token, with_server }
import ./steps { add_account, add_clerk, admin, credit_body, refusal, with_token }

with main

test "only admins hand out tokens, and a new token ends the last one" {
  with_server(() => {
    ann = add_clerk("ann")
    expect anonymous().post("/credits", credit_body()).status() == 401
    expect ann.post("/accounts/2/token", "").status() == 403
    expect admin().post("/accounts/2/token", "").status() == 201
    expect ann.post("/credits", credit_body()).status() == 401
  })
}

test "a clerk whose token is revoked is shut out" {
  with_server(() => {
    ann = add_clerk("ann")
    expect ann.delete("/accounts/2/token").status() == 403
    expect admin().delete("/accounts/2/token").status() == 204
    expect ann.get("/credits").status() == 401
  })
}

test "no route says that it has ended ADMIN_TOKEN, which only its setting can do" {
  with_server(() => {
    expect admin().delete("/accounts/1/token").status() == 409
    expect refusal(admin().post("/accounts/1/token", "")) == "409 token_is_a_setting"
    expect admin().get("/credits").status() == 200
  })
}

type AccountId = Int where 1 <= it <= 3
type TokenChange = replace(AccountId) | revoke(AccountId)
type TokenChanges = List<TokenChange> where it.size <= 4

data Issued { account: Int, token: Text, is_live: Bool = true }

test "a token works until an admin is told that it has ended, and never after" (
  changes: TokenChanges,
) {
  with_server(() => {
    _ = admin().post("/accounts", `{"name":"ann","role":"admin"}`)
    _ = add_account("bo")
    _ = admin().post("/accounts", `{"name":"cy","role":"admin"}`)
    boss = with_token("cy", admin().post("/accounts/4/token", "").text_at("token"))

    var issued: List<Issued> = [Issued { account: 1, token: admin_token }]
    for change in changes {
      (account, reply) = match change {
        :replace(id) => (id, boss.post("/accounts/{id}/token", ""))
        :revoke(id) => (id, boss.delete("/accounts/{id}/token"))
      }

      expect reply.status() < 300 or account == 1
      for edit each in issued {
        if each.account == account and reply.status() < 300 { each.is_live = false }
      }

      if reply.status() == 201 {
        issued.push(Issued { account, token: reply.text_at("token") })
      }

      for each in issued {
        expect with_token("holder", each.token).get("/credits").status()
          == if each.is_live { 200 } else { 401 }
      }
    }
  })
}
