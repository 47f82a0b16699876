import keys { KeyChecks }
import server/scenarios { anonymous }
import ./station { add_person, admin, refusal, test_keys, with_server, with_token }

with scenarios
with Keys, KeyChecks = test_keys()

test "an account's name has 1 to 100 characters" {
  with_server(() => {
    for (size, status) in [(0, 400), (101, 400), (100, 201)] {
      body = json.object().text("name", "é".repeat(size)).text("role", "guest").finish()
      expect admin().post("/accounts", body).status() == status
    }
  })
}

test "only an administrator hands out tokens, and a new token ends the last one" {
  with_server(() => {
    ann = add_person("ann", each("guest", "producer"))
    path = "/accounts/{ann.id}/token"
    expect anonymous().post(path, "").status() == 401
    expect ann.client.post(path, "").status() == 403
    expect ann.client.post("/accounts", `{"name":"bo","role":"admin"}`).status() == 403
    expect admin().post(path, "").status() == 201
    expect ann.client.post(path, "").status() == 401
    expect admin().post("/accounts/99/token", "").status() == 404
  })
}

test "account 1 can't be given a token, and any other administrator can" {
  with_server(() => {
    (pat, ada) = (add_person("pat", "producer"), add_person("ada", "admin"))
    for client in [admin(), ada.client] {
      expect refusal(client.post("/accounts/1/token", "")) == "409 token_is_setting"
    }

    expect pat.client.post("/accounts/1/token", "").status() == 403
    expect admin().post("/accounts/{ada.id}/token", "").status() == 201
    expect ada.client.get("/places").status() == 401
  })
}

// That's account 1, and then one of each role.
type AccountId = Int where 1 <= it <= 4
type Renewals = List<AccountId> where it.size <= 8

test "of all the tokens that an account has had, only the latest works" (renewals: Renewals) {
  set_time_limit(5m)
  with_server(() => {
    var tokens: List<List<scenarios.TestClient>> = [[admin()]]
    for role in Role.all { tokens.push([add_person(role.name, role.name).client]) }
    for id in renewals {
      reply = admin().post("/accounts/{id}/token", "")
      if reply.status() == 201 {
        tokens[id - 1].push(with_token("holder", reply.text_at("token")))
      }

      for theirs in tokens {
        for i, client in theirs {
          expect client.get("/places").status() == if i == theirs.size - 1 { 200 } else { 401 }
        }
      }
    }
  })
}
