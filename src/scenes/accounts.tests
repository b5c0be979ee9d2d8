// Accounts and their tokens.
import keys
import sql
import server/scenarios { TestClient, anonymous }
import ./support/harness { after_upgrade, hire, owner, with_server, with_token }
import ./support/replies { created }

with scenarios
with Keys, keys.KeyChecks = harness.test_keys()

test "only an owner hands out tokens, and a new token ends the last one" {
  with_server(() => {
    mia = hire("mia", "manager")
    expect anonymous().post("/accounts/2/token", "").status() == 401
    expect mia.post("/accounts/2/token", "").status() == 403
    expect owner().post("/accounts/2/token", "").status() == 201
    expect mia.post("/accounts/2/token", "").status() == 401
  })
}

test "someone who has left is shut out, and stays on the list" {
  with_server(() => {
    cy = hire("cy", "cook")
    expect cy.get("/items").status() == 200
    expect owner().delete("/accounts/2/token").status() == 204
    expect cy.get("/items").status() == 401
    expect owner().get("/accounts").json_at("items.1") == `{"id":2,"name":"cy","role":"cook"}`
  })
}

test "the admin account's token can't be revoked or issued, and the reply says what to do" {
  method = each("DELETE", "POST")
  with_server(() => {
    reply = owner().call(method, "/accounts/1/token", "")
    expect owner().get("/accounts").status() == 200
    expect reply.status() == 409 and reply.text_at("code") == "admin_token"
    expect reply.text_at("error").contains("change ADMIN_TOKEN")

    expect hire("olga", "owner").call(method, "/accounts/1/token", "").body == reply.body
    expect hire("mia", "manager").call(method, "/accounts/1/token", "").status() == 403
  })
}

test "a second owner's token is revoked each time, even under a key that was used before" {
  with_server(() => {
    created(owner().post("/accounts", `{"name":"olga","role":"owner"}`))
    for _ in 0..2 {
      issued = owner().post("/accounts/2/token", "")
      created(issued)
      olga = with_token("olga", issued.text_at("token"))
      expect olga.get("/accounts").status() == 200
      expect owner().with_header("idempotency-key", "k").delete("/accounts/2/token").status() == 204
      expect olga.get("/accounts").status() == 401
    }
  })
}

type AccountId = Int where 1 <= it <= 3
type TokenStep = issue | revoke | revoke_under_one_key

test "a token signs in until an owner is told that it's revoked or replaced, and never after" (
  steps: [(AccountId, TokenStep); 16],
) {
  set_time_limit(5m)
  with_server(() => {
    var live: List<(Int, TestClient)> = [
      (1, owner()),
      (2, hire("olga", "owner")),
      (3, hire("cy", "cook")),
    ]
    var ended = List<TestClient>()
    for (id, step) in steps {
      path = "/accounts/{id}/token"
      reply = match step {
        :issue => owner().post(path, "")
        :revoke => owner().delete(path)
        :revoke_under_one_key => owner().with_header("idempotency-key", "revoke-{id}").delete(path)
      }

      if reply.status() == if step is :issue { 201 } else { 204 } {
        for (account, client) in live {
          if account == id { ended.push(client) }
        }

        live.retain(((account, _)) => account != id)
        if step is :issue {
          live.push((id, with_token("holder", reply.text_at("token"))))
        }
      } else {
        expect id == 1 and reply.status() == 409
      }

      for (_, client) in live { expect client.get("/items").status() == 200 }
      for client in ended { expect client.get("/items").status() == 401 }
    }
  })
}

test "an upgrade ends a token that was issued for the admin account, and no other" {
  saved: Sql = """
    update account set token_hash = sha256('issued to the admin');
    insert into account (name, role, token_hash) values ('olga', 'owner', sha256('issued to olga'))
    """
  after_upgrade(:before_index_upload_in_any_case, saved, () => {
    expect owner().get("/accounts").status() == 200
    expect with_token("olga", "issued to olga").get("/accounts").status() == 200
    expect with_token("thief", "issued to the admin").get("/accounts").status() == 401
  })
}
