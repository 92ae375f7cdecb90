// What a manager calls an orchard, a buyer or a season.
pub type Name = Text
  where not it.is_blank() and it.char_count() <= 100, "must be 1 to 100 characters, and not blank"
