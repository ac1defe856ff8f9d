import keys
import server/scenarios
import ./yard { add_person, manager, test_keys, with_server }

with scenarios, Keys, keys.KeyChecks = test_keys()

test "no manager can get a second token for the admin" {
  with_server(() => {
    expect add_person("bob", :manager).post("/accounts/1/token", "").status() == 409
    expect manager().post("/accounts/1/token", "").text_at("code") == "admin_token"
  })
}
