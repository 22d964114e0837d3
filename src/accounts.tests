import keys
import server/scenarios { TestClient }
import ./scenes { add_person, add_shop, admin, with_server }

with scenarios, Keys, keys.KeyChecks = scenes.fake_keys()

test "only a manager hands out tokens, and a replaced or revoked one stops working" {
  with_server(() => {
    acme = add_shop("Acme")
    expect acme.attendant.post("/accounts/2/token", "").status() == 403
    token = admin().post("/accounts/2/token", "").text_at("token")
    expect acme.attendant.get(acme.path).status() == 401

    renewed = scenes.with_token("Acme", token)
    expect renewed.get(acme.path).status() == 200
    expect admin().delete("/accounts/2/token").status() == 204
    expect renewed.get(acme.path).status() == 401
  })
}

test "the admin's token is a setting, so a request to replace or revoke it is refused" {
  with_server(() => {
    for reply in [admin().post("/accounts/1/token", ""), admin().delete("/accounts/1/token")] {
      expect reply.status() == 409 and reply.text_at("code") == "token_is_a_setting"
    }

    expect admin().get("/accounts").status() == 200
  })
}

type AccountId = Int where 1 <= it <= 4
type Request = replace | revoke

test "whoever's token is said to be replaced or revoked, it stops working, and no other does" (
  requests: [(AccountId, Request); 5],
) {
  with_server(() => {
    // These have the ids 1 to 4.
    var holders: List<TestClient?> = [
      admin(),
      add_shop("Acme").attendant,
      add_person("gus", "grinder"),
      add_person("meg", "manager"),
    ]
    var former = List<TestClient>()
    manager = add_person("max", "manager")
    for (id, request) in requests {
      path = "/accounts/{id}/token"
      reply = if request == :replace { manager.post(path, "") } else { manager.delete(path) }
      if reply.status() < 300 {
        if holders[id - 1].take() is some(holder) { former.push(holder) }
        if request == :replace {
          holders[id - 1] = scenes.with_token("new", reply.text_at("token"))
        }
      }

      for holder in former { expect holder.get("/products").status() == 401 }
      for holder in holders {
        if holder is some(client) { expect client.get("/products").status() == 200 }
      }

      expect reply.status() == if id == 1 { 409 } else if request == :replace { 201 } else { 204 }
    }
  })
}

test "an attendant has a workshop, and nobody else does" {
  with_server(() => {
    _ = add_shop("Acme")
    for (fields, status) in [
      (`"role":"attendant"`, 400),
      (`"role":"grinder","workshop_id":1`, 400),
      (`"role":"attendant","workshop_id":9`, 404),
    ] {
      expect admin().post("/accounts", `{"name":"ann",` + fields + "}").status() == status
    }

    expect admin().get("/accounts").json_at("items.1")
      == `{"id":2,"name":"Acme","role":"attendant","workshop_id":1}`
  })
}
