// What several modules' routes read from a request.
import unicode
import server/owned

// Reads a list's `after` and `limit` from the query string.
pub type Paging = owned.Wanted<100>

// The name of a person, a deck, a class or a lesson.
pub type Name = Text
  where it.char_count() <= 100 and not unicode.trim(it).is_empty(),
    "must have 1 to 100 characters, and not be blank"
