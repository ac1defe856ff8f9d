import keys
import server/scenarios
import ./requests { post_delivery }
import ./yard { add_person, manager, test_keys, with_server }

with scenarios, Keys, keys.KeyChecks = test_keys()

test "a supplier's docket is recorded once, and not before it comes" {
  with_server(() => {
    ann = add_person("ann", :worker)
    expect post_delivery(ann, "A1").status() == 201
    expect post_delivery(ann, "A1").text_at("code") == "docket_taken"

    expect post_delivery(ann, "A1", "Bolt", delivered_on: "2027-03-02").status() == 400
    expect post_delivery(ann, "A1", "Bolt").status() == 201
    expect ann.get("/cement-deliveries").int_at("items.size") == 2
    expect ann.get("/cement-deliveries").text_at("items.0.supplier") == "Bolt"
  })
}

// With two records of it, a failure would only hold the batches that named the same one.
test "a docket isn't recorded again just because it's typed in other capitals" {
  with_server(() => {
    ann = add_person("ann", :worker)
    expect post_delivery(ann, "A1").status() == 201
    expect post_delivery(ann, "a1").status() == 409
  })
}

test "a docket isn't recorded again in Turkish capitals" {
  with_server(() => {
    added = post_delivery(manager(), "1", "Çimsa")
    expect added.text_at("supplier") == "Çimsa"
    for supplier in ["ÇİMSA", "ÇIMSA"] {
      refused = post_delivery(manager(), "1", supplier)
      expect refused.status() == 409 and refused.text_at("code") == "docket_taken"
    }

    expect post_delivery(manager(), "1", "Cimsa").status() == 201
  })
}
