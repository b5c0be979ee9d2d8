// The names and numbers that every other module speaks in.
import json { Json }
import sql { Row }

// An item's or a dish's. Records refer to them by name, as a till's export does.
pub type Name = Text
  where 1 <= it.char_count() <= 100 and it == it.trim(),
    "must have 1 to 100 characters, with no space at either end"

// An item or a dish is changed and removed by a path that has its name, and the server takes no
// path with one of these in it. A name that's already saved may have one, so rows are read as
// Names.
pub type NewName = Name
  where fits_in_a_path(it), "can't have a control character, or a part that's just . or .."

const separators = ascii_set(`/\;`)

fn fits_in_a_path(name: Str) -> Bool {
  name.bytes.all(byte => byte >= ' ' and byte != 0x7f)
    and name.split_in(separators).all(part => part != "." and part != "..")
}

// So much of an item, in that item's unit.
pub type Amount = Decimal(3)

// An amount that someone may enter.
pub type Quantity = Amount where 0 <= it <= 1_000_000
pub type Yield = Amount where 0 < it <= 1_000_000

pub type Money = Decimal(2)
pub type Price = Money where 0 <= it <= 1_000_000_000

pub data Line { item: Name, quantity: Quantity }
pub Line is Json
pub Line is Row
