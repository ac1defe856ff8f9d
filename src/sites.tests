import keys
import server/scenarios
import ./requests { post_site }
import ./yard { open_site, test_keys, with_yard }

with scenarios, Keys, keys.KeyChecks = test_keys()

test "a customer's site is recorded once" {
  with_yard(yard => {
    open_site("Dock")
    expect post_site(yard.worker, "Dock").status() == 409
    expect yard.worker.get("/sites").int_at("items.size") == 3
  })
}

test "a site isn't recorded again in capitals that are spelled differently" {
  with_yard(yard => {
    for (name, capitals) in [("Işık", "IŞIK"), ("Weiß", "WEISS")] {
      open_site(name)
      refused = post_site(yard.worker, capitals)
      expect refused.status() == 409 and refused.text_at("code") == "name_taken"
    }
  })
}
