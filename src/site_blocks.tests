import keys
import server/scenarios { anonymous }
import ./lookups { lines_at }
import ./requests { put_temperature, send, set_grade, void_result }
import ./yard { enter_the_failure, light, manager, open_site, test_keys, with_sixty_shipped }

with scenarios, Keys, keys.KeyChecks = test_keys()

test "any role may see what a site has, and no stranger" {
  with_sixty_shipped(yard => {
    enter_the_failure()
    expect yard.worker.get("/sites/1/blocks").body
      == `{"blocks":50,"lines":[`
        + `{"pallet_id":1,"batch_id":1,"grade_id":1,"blocks":50,"status":"held"}]}`
    expect anonymous().get("/sites/1/blocks").status() == 401

    expect yard.worker.get("/sites/3/blocks").status() == 404
    open_site("Dock")
    expect yard.worker.get("/sites/3/blocks").body == `{"blocks":0,"lines":[]}`
  })
}

test "a site's lines are in order of pallet and grade, and each is judged at its own grade" {
  with_sixty_shipped(yard => {
    expect send(yard.worker, 2, 7, site: 2).status() == 201
    _ = set_grade(manager(), 1, light)
    expect send(yard.worker, 1, 5, site: 2, grade: light).status() == 201

    enter_the_failure()
    expect yard.worker.get("/sites/2/blocks").int_at("blocks") == 22
    expect lines_at(2) == [
      "10 of pallet 1 as grade 1, held",
      "5 of pallet 1 as grade 2, ready",
      "7 of pallet 2 as grade 1, held",
    ]
  })
}

test "a site's blocks can go back to awaiting a test, or to curing" {
  with_sixty_shipped(yard => {
    _ = void_result(manager(), 1)
    expect lines_at(1) == ["50 of pallet 1 as grade 1, awaiting_test"]

    // Any worker may set any past day's temperature.
    for day in 21..=25 {
      expect put_temperature(yard.worker, "2027-02-{day}", celsius: 4).status() == 200
    }

    expect lines_at(1) == ["50 of pallet 1 as grade 1, curing"]
  })
}
