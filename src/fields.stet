// The inputs that several routes accept.
import server/owned

// A list's `after` and `limit`, from the query string.
pub type Paging = owned.Wanted<200>

// A person's or a company's name.
pub type Name = Text
  where not it.is_blank() and it.char_count() <= 200, "must have 1 to 200 characters"
