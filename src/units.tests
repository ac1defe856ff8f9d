import json
import keys
import tasks
import unicode
import server/scenarios
import ./yard { manager, test_keys, with_server }

with scenarios, Keys, keys.KeyChecks = test_keys()

// Each field that tells one record from another, and the rest of a valid request.
table Field | path: Str            | key: Str   | rest: Str {
  supplier  | "/cement-deliveries" | "supplier" | `"docket":"A1","kilograms":9,"delivered_on":"2027-02-01"`
  docket    | "/cement-deliveries" | "docket"   | `"supplier":"Acme","kilograms":9,"delivered_on":"2027-02-01"`
  grade     | "/grades"            | "name"     | `"min_mpa":7`
  customer  | "/sites"             | "customer" | `"name":"Quay"`
  site      | "/sites"             | "name"     | `"customer":"Byrne"`
}

fn Field.post(self, name: Str) -> Int {
  manager().post(@path, "\{\"{@key}\":{json.quote(name)},{@rest}}").status()
}

// A reader would take those with the same `word` for the same name.
table Spelling  | word: Int | typed: Str {
  plain         | 1         | "Se\u{e1}n"
  lower         | 1         | "se\u{e1}n"
  upper         | 1         | "SE\u{c1}N"
  combining     | 1         | "Sea\u{301}n"
  unaccented    | 2         | "Sean"
  longer        | 3         | "Se\u{e1}n 2"
  turkish       | 4         | "Diyarbak\u{131}r"
  turkish_upper | 4         | "D\u{130}YARBAKIR"
}

test "a name is refused just when it's taken, however either was typed" (spellings: [Spelling; 4]) {
  field = each(Field.all)
  with_server(() => {
    var taken = Set<Int>()
    for spelling in spellings {
      expect field.post(spelling.typed) == if taken.add(spelling.word) { 201 } else { 409 }
    }
  })
}

test "two spellings that arrive together aren't both recorded" {
  field = each(Field.all)
  names = ["A1", each("a1", "A1")]
  with_server(() => {
    statuses = simulate(only: [], () => tasks.map_index(2, i => field.post(names[i])))
    expect statuses.sorted() == [201, 409]
  })
}

fn is_same_name(one: Str, other: Str) -> Bool { name_key(one) == name_key(other) }

// Each row has the ways to type one letter, which a reader would tell from every other row's.
const letters: List<List<Text>> = [
  ["i", "I", "\u{131}", "\u{130}", "I\u{307}", "i\u{307}", "\u{131}\u{307}"],
  ["\u{ed}", "\u{cd}", "i\u{301}", "\u{131}\u{301}", "\u{130}\u{301}", "I\u{307}\u{301}"],
  ["\u{ed}\u{307}", "\u{131}\u{301}\u{307}"],
  ["\u{1ecb}", "\u{131}\u{323}", "\u{130}\u{323}", "I\u{323}\u{307}", "\u{1eca}\u{307}"],
  ["\u{ee}", "\u{ce}"],
  ["z", "Z"],
  ["\u{17c}", "\u{17b}", "Z\u{307}"],
  ["c", "C"],
  ["\u{e7}", "\u{c7}", "C\u{327}"],
  ["\u{df}", "ss", "SS"],
]

test "two names match just when they have the same letters, however each is typed" {
  (one, other) = (each(0..letters.size), each(0..letters.size))
  for (before, after) in [("", ""), ("a", ""), ("\u{130}", "\u{17c}"), ("\u{131}", "i")] {
    for typed in letters[one] {
      for retyped in letters[other] {
        expect is_same_name("{before}{typed}{after}", "{before}{retyped}{after}") == (one == other)
      }
    }
  }
}

test "any name matches itself in Unicode's capitals, in Turkish ones, and in either encoding" (
  name: Text,
) {
  apart = unicode.nfd(name)
  turkish = unicode.upper(apart.replace("i", "\u{130}"))
  for retyped in [unicode.upper(apart), unicode.lower(name), turkish, unicode.nfd(turkish)] {
    expect is_same_name(name, retyped)
  }
}
