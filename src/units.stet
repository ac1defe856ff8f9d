// The names and measures that come in from outside, each with its range.
import unicode
import server/owned

// Reads a list's `after` and `limit` from the query string.
pub type Paging = owned.Wanted<100>

pub type Name = Text
  where 1 <= it.char_count() <= 100 and unicode.trim(it) == it,
    "must be 1 to 100 characters, with no space at either end"

// People type one name in different capitals, and devices encode its accents differently.
pub fn is_same_name(one: Str, other: Str) -> Bool {
  unicode.name_key(one) == unicode.name_key(other)
}

// Crushing strength, in megapascals. A sample that crumbles has none.
pub type Strength = Decimal(2) where 0 <= it <= 500

pub type Celsius = Decimal(1) where -90 <= it <= 90

// A share of the curing that a block needs.
pub type Percent = Decimal(2) where 0 <= it <= 100

// A number of blocks from one pallet.
pub type Blocks = Int where 1 <= it <= 100_000

// A number of blocks that's compared with what's there. Too many is a conflict, however many it is.
pub type Count = Int where it >= 0
