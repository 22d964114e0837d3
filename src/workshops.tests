import json
import keys
import server/scenarios { anonymous }
import ./scenes { add_person, add_shop, admin, with_server }

with scenarios, Keys, keys.KeyChecks = scenes.fake_keys()

test "a manager adds a workshop, which needs a name" {
  with_server(() => {
    expect admin().post("/workshops", `{"name":"Acme"}`).body == `{"id":1,"name":"Acme"}`
    expect admin().post("/workshops", `{"name":"  "}`).status() == 400
    expect anonymous().post("/workshops", `{"name":"Acme"}`).status() == 401
  })
}

test "a name has up to 100 characters, however many bytes they take" {
  with_server(() => {
    for (count, status) in [(101, 400), (100, 201)] {
      body = json.object().put("name", "é".repeat(count)).finish()
      expect admin().post("/workshops", body).status() == status
    }
  })
}

test "a workshop is seen by its own attendants and by managers" {
  with_server(() => {
    (acme, bolt) = (add_shop("Acme"), add_shop("Bolt"))
    expect acme.attendant.get(acme.path).text_at("name") == "Acme"
    expect bolt.attendant.get(acme.path).status() == 404
    expect add_person("gus", "grinder").get(acme.path).status() == 403
    expect add_person("meg", "manager").get(bolt.path).text_at("name") == "Bolt"
    expect admin().get("/workshops/99").status() == 404
    expect admin().get("/workshops").int_at("items.size") == 2
    expect acme.attendant.get("/workshops").status() == 403
  })
}
