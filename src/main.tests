// These tests run the real server beside an empty database, on a simulated network and clock.
import server/scenarios { anonymous }
import ./yard { add_person, manager, test_keys, with_server }

with scenarios, Keys, KeyChecks = test_keys()

test "only the manager hands out tokens, and a new token ends the last one" {
  with_server(() => {
    ann = add_person("ann", :worker)
    expect anonymous().post("/accounts/2/token", "").status() == 401
    expect ann.post("/accounts/2/token", "").status() == 403
    expect manager().post("/accounts/2/token", "").status() == 201
    expect ann.post("/accounts/2/token", "").status() == 401
  })
}

test "the manager adds grades, each with its own name and some strength" {
  with_server(() => {
    grade = `{"name":"7N","min_mpa":7.3}`
    expect add_person("tess", :tester).post("/grades", grade).status() == 403
    expect manager().post("/grades", grade).body == `{"id":1,"name":"7N","min_mpa":7.30}`
    expect manager().post("/grades", grade).text_at("code") == "name_taken"
    expect manager().post("/grades", `{"name":"0N","min_mpa":0}`).status() == 400
    expect manager().post("/grades", `{"name":" ","min_mpa":1}`).status() == 400
    expect manager().get("/grades").int_at("items.size") == 1
  })
}

test "the manager can look up whose account is whose" {
  with_server(() => {
    expect add_person("tess", :tester).get("/accounts").status() == 403
    expect manager().get("/accounts").json_at("items.1") == `{"id":2,"name":"tess","role":"tester"}`
  })
}
