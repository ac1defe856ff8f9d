import keys
import server/scenarios
import ./yard { add_person, manager, test_keys, with_server }

with scenarios, Keys, keys.KeyChecks = test_keys()

test "a supplier's docket is recorded once, and not before it comes" {
  with_server(() => {
    ann = add_person("ann", :worker)
    delivery = `{"supplier":"Acme","docket":"A1","kilograms":28000,"delivered_on":"2027-02-01"}`
    expect ann.post("/cement-deliveries", delivery).status() == 201
    expect ann.post("/cement-deliveries", delivery).text_at("code") == "docket_taken"

    other = delivery.replace("Acme", "Bolt")
    expect ann.post("/cement-deliveries", other.replace("02-01", "03-02")).status() == 400
    expect ann.post("/cement-deliveries", other).status() == 201
    expect ann.get("/cement-deliveries").int_at("items.size") == 2
    expect ann.get("/cement-deliveries").text_at("items.0.supplier") == "Bolt"
  })
}

// With two records of it, a failure would only hold the batches that named the same one.
test "a docket isn't recorded again just because it's typed in other capitals" {
  with_server(() => {
    ann = add_person("ann", :worker)
    delivery = `{"supplier":"Acme","docket":"A1","kilograms":28000,"delivered_on":"2027-02-01"}`
    expect ann.post("/cement-deliveries", delivery).status() == 201
    expect ann.post("/cement-deliveries", delivery.replace("A1", "a1")).status() == 409
  })
}

test "a docket isn't recorded again in Turkish capitals" {
  with_server(() => {
    delivery = `{"supplier":"?","docket":"1","kilograms":28000,"delivered_on":"2027-02-01"}`
    added = manager().post("/cement-deliveries", delivery.replace("?", "Çimsa"))
    expect added.text_at("supplier") == "Çimsa"
    for supplier in ["ÇİMSA", "ÇIMSA"] {
      refused = manager().post("/cement-deliveries", delivery.replace("?", supplier))
      expect refused.status() == 409 and refused.text_at("code") == "docket_taken"
    }

    expect manager().post("/cement-deliveries", delivery.replace("?", "Cimsa")).status() == 201
  })
}
