import keys
import server/scenarios { anonymous }
import ./scenes { admin, with_server }

with scenarios, Keys, keys.KeyChecks = scenes.fake_keys()

test "a manager adds a workshop, which needs a name" {
  with_server(() => {
    expect admin().post("/workshops", `{"name":"Acme"}`).body == `{"id":1,"name":"Acme"}`
    expect admin().post("/workshops", `{"name":"  "}`).status() == 400
    expect anonymous().post("/workshops", `{"name":"Acme"}`).status() == 401
  })
}
