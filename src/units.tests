import json
import keys
import tasks
import server/scenarios
import ./yard { manager, test_keys, with_server }

with scenarios, Keys, keys.KeyChecks = test_keys()

// Each field that tells one record from another, and the rest of a valid request.
table Field | path: Str            | key: Str   | rest: Str {
  supplier  | "/cement-deliveries" | "supplier" | `"docket":"A1","kilograms":9,"delivered_on":"2027-02-01"`
  docket    | "/cement-deliveries" | "docket"   | `"supplier":"Acme","kilograms":9,"delivered_on":"2027-02-01"`
  grade     | "/grades"            | "name"     | `"min_mpa":7`
  customer  | "/sites"             | "customer" | `"name":"Quay"`
  site      | "/sites"             | "name"     | `"customer":"Byrne"`
}

fn Field.post(self, name: Str) -> Int {
  manager().post(@path, "\{\"{@key}\":{json.quote(name)},{@rest}}").status()
}

// A reader would take those with the same `word` for the same name.
table Spelling | word: Int | typed: Str {
  plain        | 1         | "Se\u{e1}n"
  lower        | 1         | "se\u{e1}n"
  upper        | 1         | "SE\u{c1}N"
  combining    | 1         | "Sea\u{301}n"
  unaccented   | 2         | "Sean"
  longer       | 3         | "Se\u{e1}n 2"
}

test "a name is refused just when it's taken, however either was typed" (spellings: [Spelling; 4]) {
  field = each(Field.all)
  with_server(() => {
    var taken = Set<Int>()
    for spelling in spellings {
      expect field.post(spelling.typed) == if taken.add(spelling.word) { 201 } else { 409 }
    }
  })
}

test "two spellings that arrive together aren't both recorded" {
  field = each(Field.all)
  names = ["A1", each("a1", "A1")]
  with_server(() => {
    statuses = simulate(only: [], () => tasks.map_index(2, i => field.post(names[i])))
    expect statuses.sorted() == [201, 409]
  })
}
