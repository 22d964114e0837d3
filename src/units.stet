// The kinds of value that come in from callers, each with its range.

pub type Name = Text
  where 1 <= it.char_count() <= 100 and not it.is_blank(),
    "must have 1 to 100 characters, and can't be blank"
