// The types of text that several routes accept.

// A person's or a company's name.
pub type Name = Text
  where not it.is_blank() and it.char_count() <= 200, "must have 1 to 200 characters"
