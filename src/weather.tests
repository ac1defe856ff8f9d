import keys
import server/scenarios { wait }
import ./yard { add_person, manager, test_keys, with_server }

with scenarios, Keys, keys.KeyChecks = test_keys()

fn table_of(bands: Str) -> Text { `{"bands":[` + bands + `],"expected_celsius":12.0}` }

const cool = `{"from_celsius":5.0,"percent_per_day":10.00}`
const warm = `{"from_celsius":15.0,"percent_per_day":14.29}`

test "the manager replaces the curing table as a whole" {
  with_server(() => {
    tess = add_person("tess", :tester)
    expect tess.get("/curing-table").status() == 404
    expect tess.put("/curing-table", table_of(cool)).status() == 403

    for bands in ["{cool},{warm}", "{warm}"] {
      expect manager().put("/curing-table", table_of(bands)).status() == 200
      expect tess.get("/curing-table").body == table_of(bands)
    }

    for bands in ["", "{warm},{cool}", "{cool},{cool}"] {
      expect manager().put("/curing-table", table_of(bands)).status() == 400
    }
  })
}

// The clock starts on 2027-03-01, at 09:00 UTC.
test "a day's temperature can be corrected or removed, but not recorded ahead" {
  with_server(() => {
    ann = add_person("ann", :worker)
    expect ann.put("/temperatures/2027-03-01", `{"celsius":45}`).status() == 200
    expect ann.put("/temperatures/2027-03-01", `{"celsius":-4.5}`).status() == 200
    expect ann.put("/temperatures/2027-03-01", `{"celsius":450}`).status() == 400
    expect ann.put("/temperatures/2027-03-02", `{"celsius":20}`).text_at("code") == "bad_day"
    expect ann.put("/temperatures/0027-03-01", `{"celsius":20}`).text_at("code") == "bad_day"
    expect ann.get("/temperatures").json_at("items") == `[{"day":"2027-03-01","celsius":-4.5}]`

    expect ann.delete("/temperatures/2027-03-01").status() == 204
    expect ann.delete("/temperatures/2027-03-01").status() == 404
  })
}

test "a day begins at midnight in the yard's time zone" {
  with_server(settings: ["TIME_ZONE=Pacific/Auckland"], () => {
    expect manager().put("/temperatures/2027-03-02", `{"celsius":20}`).status() == 400
    wait(2h)
    expect manager().put("/temperatures/2027-03-02", `{"celsius":20}`).status() == 200
  })
}
