// The names and numbers that every other module speaks in.

// An item's or a dish's. Records refer to them by name, as a till's export does.
pub type Name = Text
  where 1 <= it.char_count() <= 100 and it == it.trim(),
    "must have 1 to 100 characters, with no space at either end"
