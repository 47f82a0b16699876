import keys { KeyChecks }
import server/scenarios
import ./station { add_person, admin, test_keys, with_server, with_token }

with scenarios
with Keys, KeyChecks = test_keys()

// That's account 1, and then one of each role.
type AccountId = Int where 1 <= it <= 4
type Renewals = List<AccountId> where it.size <= 8

test "of all the tokens that an account has had, only the latest works" (renewals: Renewals) {
  set_time_limit(5m)
  with_server(() => {
    var tokens: List<List<scenarios.TestClient>> = [[admin()]]
    for role in Role.all { tokens.push([add_person(role.name, role.name).client]) }
    for id in renewals {
      reply = admin().post("/accounts/{id}/token", "")
      if reply.status() == 201 {
        tokens[id - 1].push(with_token("holder", reply.text_at("token")))
      }

      for theirs in tokens {
        for i, client in theirs {
          expect client.get("/places").status() == if i == theirs.size - 1 { 200 } else { 401 }
        }
      }
    }
  })
}
