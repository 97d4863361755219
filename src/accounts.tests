import keys
import server/scenarios { anonymous }
import ./scene { add_person, admin, with_server }

with scenarios
with Keys, keys.KeyChecks = scene.server_keys()

test "only admins add accounts and hand out tokens, and a new token ends the last one" {
  with_server(() => {
    (ida, ann) = (add_person("ida", "instructor"), add_person("ann", "trainee"))
    expect ida.client.get("/accounts").text_at("items.2.name") == "ann"
    expect ann.client.get("/accounts").status() == 403
    expect anonymous().get("/accounts").status() == 401
    expect ida.client.post("/accounts", `{"name":"bo","role":"admin"}`).status() == 403
    expect ida.client.post("/accounts/{ann.id}/token", "").status() == 403
    expect admin().post("/accounts", `{"name":" ","role":"trainee"}`).status() == 400
    expect admin().post("/accounts/99/token", "").status() == 404
    expect admin().post("/accounts/{ida.id}/token", "").status() == 201
    expect ida.client.get("/accounts").status() == 401
  })
}

test "the first admin isn't told that ADMIN_TOKEN has been replaced" {
  with_server(() => {
    expect admin().post("/accounts/1/token", "").status() == 409
    expect admin().get("/accounts").status() == 200
  })
}

test "each account has just one token that works, however many are asked for" {
  with_server(() => {
    issuer = add_person("al", "admin").client
    first_admin = scene.Person { id: 1, client: admin() }
    for person in [first_admin] + Role.all.map(role => add_person(role.name, role.name)) {
      var holders: List<scenarios.TestClient> = [person.client]
      for _ in 0..2 {
        issued = issuer.post("/accounts/{person.id}/token", "")
        if issued.status() == 201 {
          holders.push(scene.with_token("holder", issued.text_at("token")))
        }

        working = holders.map(holder => holder.get("/decks").status() != 401)
        expect working.count(works => works) == 1 and working.last() == some(true)
      }
    }
  })
}
