import server/scenarios { anonymous }
import ./station { add_person, admin, test_keys, with_server }

with scenarios
with Keys, KeyChecks = test_keys()

test "only an administrator hands out tokens, and a new token ends the last one" {
  with_server(() => {
    ann = add_person("ann", each("guest", "producer"))
    path = "/accounts/{ann.id}/token"
    expect anonymous().post(path, "").status() == 401
    expect ann.client.post(path, "").status() == 403
    expect ann.client.post("/accounts", `{"name":"bo","role":"admin"}`).status() == 403
    expect admin().post(path, "").status() == 201
    expect ann.client.post(path, "").status() == 401
    expect admin().post("/accounts/99/token", "").status() == 404
  })
}
