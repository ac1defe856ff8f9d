// The names and measures that come in from outside, each with its range.
import unicode
import server/owned

// Reads a list's `after` and `limit` from the query string.
pub type Paging = owned.Wanted<100>

pub type Name = Text
  where 1 <= it.char_count() <= 100 and unicode.trim(it) == it,
    "must be 1 to 100 characters, with no space at either end"

const dot_above = '\u{307}'

// Names are the same if their keys are. People type one name in different capitals, and devices
// encode its accents differently. Turkish pairs i with İ and ı with I, so all four are one letter.
pub fn name_key(name: Str) -> Text {
  folded = unicode.name_key(name)

  // This only saves time. The rest changes nothing but these two characters, few names have either,
  // and each new name is compared with every one on record.
  if not folded.contains("ı") and not folded.contains("{dot_above}") { return folded }

  var key = ""
  for c in unicode.nfd(folded).replace("ı", "i").chars {
    if c != dot_above or not is_dot_of_i(after: key) { key.push_char(c) }
  }

  unicode.nfc(key)
}

// Unicode puts any marks that are below a letter between it and its dot.
fn is_dot_of_i(after: Str) -> Bool {
  after.cut_last('i').1 is some(marks) and unicode.nfd("{dot_above}{marks}") == "{marks}{dot_above}"
}

// Crushing strength, in megapascals. A sample that crumbles has none.
pub type Strength = Decimal(2) where 0 <= it <= 500

pub type Celsius = Decimal(1) where -90 <= it <= 90

// A share of the curing that a block needs.
pub type Percent = Decimal(2) where 0 <= it <= 100

// A number of blocks from one pallet.
pub type Blocks = Int where 1 <= it <= 100_000

// A number of blocks that's compared with what's there. Too many is a conflict, however many it is.
pub type Count = Int where it >= 0
