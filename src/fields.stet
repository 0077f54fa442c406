// The inputs that several routes accept.
import server/owned

// A list's `after` and `limit`, from the query string.
pub type Paging = owned.Wanted<200>

// A person's or a company's name.
pub type Name = Text
  where not it.is_blank() and it.char_count() <= 200, "must have 1 to 200 characters"

// An employer's own number for an employee or a pay run. It's compared exactly, so it has no spaces
// or other characters that can't be seen.
pub type Reference = Text
  where 1 <= it.size <= 64 and it.bytes.all(b => b is '!'..='~'),
    "must have 1 to 64 ASCII characters, and no spaces"

// Why a check was voided, a date corrected or a quarter amended.
pub type Reason = Text
  where not it.is_blank() and it.char_count() <= 1000, "must have 1 to 1000 characters"

// A tax's code.
pub type Code = Text
  where 1 <= it.size <= 40 and it.bytes.all(b => b is 'a'..='z' | '0'..='9' | '-')
