import keys
import tasks
import server/scenarios { anonymous, wait }
import ./requests { crush, post_batch, post_grade, put_temperature, send, set_grade, void_result }
import ./yard {
  add_person, curing_table, light, manager, record_temperatures, test_keys, with_yard,
}

with scenarios, Keys, keys.KeyChecks = test_keys()

const six_days_ago = "2027-02-23"

// Batches 1 and 2 have just cured, and test 1, from batch 2, covers both. Site 1 has had 50 blocks
// of batch 1, in two shipments.
fn with_fifty_shipped(scene: fn()) {
  with_yard(_ => {
    record_temperatures(25, 28, celsius: 16)
    for made_on in [six_days_ago, "2027-02-24"] {
      expect post_batch(manager(), made_on, pallets: [88]).status() == 201
    }

    expect crush(manager(), 2, "8.0").status() == 201
    for blocks in [30, 20] { expect send(manager(), 1, blocks).status() == 201 }
    expect report() == no_doubts
    scene()
  })
}

fn report() -> Text { manager().get("/in-doubt").body }

const no_doubts = `{"blocks":0,"sites":[]}`

fn the_fifty(reason: Str) -> Text {
  `{"blocks":50,"sites":[{"id":1,"customer":"Byrne","name":"Quay","blocks":50,`
    + `"lots":[{"batch_id":1,"grade_id":1,"blocks":50,"reason":"`
    + reason
    + `"}]}]}`
}

fn void_the_pass() { expect void_result(manager(), 1).status() == 200 }

test "blocks are in doubt from when their pass is voided until they have another" {
  with_fifty_shipped(() => {
    void_the_pass()
    expect report() == the_fifty("awaiting_test")
    expect manager().get("/holds").body
      == `{"in_yard":0,"at_sites":0,"batch_ids":[],"pallets":[],"sites":[]}`

    _ = crush(manager(), 2, "8.0")
    expect report() == no_doubts
  })
}

test "any role may read the report, and no stranger" {
  with_fifty_shipped(() => {
    void_the_pass()
    for client in [add_person("ann", :worker), add_person("tess", :tester)] {
      expect client.get("/in-doubt").body == the_fifty("awaiting_test")
    }

    expect anonymous().get("/in-doubt").status() == 401
  })
}

test "each site has its own lots, even of a batch with no stock left" {
  with_fifty_shipped(() => {
    for (pallet_id, blocks) in [(2, 10), (1, 38)] {
      expect send(manager(), pallet_id, blocks, site: 2).status() == 201
    }

    void_the_pass()
    expect report()
      == `{"blocks":98,"sites":[{"id":1,"customer":"Byrne","name":"Quay","blocks":50,"lots":[`
        + `{"batch_id":1,"grade_id":1,"blocks":50,"reason":"awaiting_test"}]},`
        + `{"id":2,"customer":"Adams","name":"Mill","blocks":48,"lots":[`
        + `{"batch_id":1,"grade_id":1,"blocks":38,"reason":"awaiting_test"},`
        + `{"batch_id":2,"grade_id":1,"blocks":10,"reason":"awaiting_test"}]}]}`
  })
}

test "a corrected temperature puts blocks in doubt until they have cured" {
  with_fifty_shipped(() => {
    record_temperatures(27, 27, celsius: 6)
    expect manager().get("/batches/1").json_at("cured_percent") == "85.00"
    expect report() == the_fifty("curing")

    expect put_temperature(manager(), "2027-03-01", celsius: 16).status() == 200
    expect report() == the_fifty("curing")
    wait(15h)
    expect report() == no_doubts
  })
}

test "so does a deleted temperature, or a slower table" {
  with_fifty_shipped(() => {
    _ = manager().delete("/temperatures/2027-02-25")
    expect report() == the_fifty("curing")
    record_temperatures(25, 25, celsius: 16)
    expect report() == no_doubts

    _ = manager().put("/curing-table", curing_table.replace("25", "24.99"))
    expect report() == the_fifty("curing")
  })
}

test "blocks that are neither cured nor covered are listed once, as curing" {
  with_fifty_shipped(() => {
    record_temperatures(27, 27, celsius: 6)
    void_the_pass()
    expect report() == the_fifty("curing")

    record_temperatures(27, 27, celsius: 16)
    expect report() == the_fifty("awaiting_test")
  })
}

fn expect_the_fifty_are_only_held() {
  held = manager().get("/holds")
  expect held.int_at("at_sites") == 50 and held.int_at("sites.0.id") == 1
  expect report() == no_doubts
}

test "held blocks aren't in doubt, even if they're downgraded or haven't cured" {
  with_fifty_shipped(() => {
    void_the_pass()
    _ = crush(manager(), 1, "5.0")
    expect_the_fifty_are_only_held()

    expect set_grade(manager(), 1, light).status() == 200
    expect_the_fifty_are_only_held()

    record_temperatures(27, 27, celsius: 6)
    expect_the_fifty_are_only_held()
  })
}

test "a later result can take away cover, at the grade that the blocks were shipped as" {
  with_fifty_shipped(() => {
    for (grade, cement, strength) in [(1, 2, "8.0"), (2, 1, "4.0"), (1, 1, "5.0")] {
      added = post_batch(manager(), six_days_ago, grade, cement)
      expect crush(manager(), added.int_at("pallets.0.id"), strength).status() == 201
    }

    expect manager().get("/holds").int_at("at_sites") == 0
    expect report() == the_fifty("awaiting_test")

    expect set_grade(manager(), 1, light).text_at("status") == "ready"
    expect send(manager(), 1, 10, grade: light).status() == 201
    expect report() == the_fifty("awaiting_test")
  })
}

test "a batch has a lot for each grade that it went as, even if two are as strong" {
  with_fifty_shipped(() => {
    expect post_grade(manager(), "3N fair faced", "3.6").int_at("id") == 4
    for grade in [4, light] {
      _ = set_grade(manager(), 1, grade)
      expect send(manager(), 1, grade, grade: grade).status() == 201
    }

    void_the_pass()
    expect manager().get("/in-doubt").json_at("sites.0.lots")
      == `[{"batch_id":1,"grade_id":1,"blocks":50,"reason":"awaiting_test"},`
        + `{"batch_id":1,"grade_id":2,"blocks":2,"reason":"awaiting_test"},`
        + `{"batch_id":1,"grade_id":4,"blocks":4,"reason":"awaiting_test"}]`
  })
}

test "blocks that ship just as their pass is voided are either stopped or reported" {
  with_fifty_shipped(() => {
    replies = simulate(only: [], () => {
      tasks.map_index(3, i => {
        match i {
          0 => send(manager(), 1, 10)
          1 => void_result(manager(), 1)
          else => manager().get("/in-doubt")
        }
      })
    })

    is_sent = replies[0].status() == 201
    if not is_sent { expect replies[0].text_at("code") == "awaiting_test" }
    shipped = if is_sent { 60 } else { 50 }
    expect manager().get("/in-doubt").int_at("blocks") == shipped

    // A report that ran meanwhile saw what had been saved by then. A shipment that was checked
    // before the void can be saved just after it, so that may be the void alone.
    expect [no_doubts, the_fifty("awaiting_test"), report()].has(replies[2].body)
  })
}
