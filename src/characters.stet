// Sorts single characters into kinds, and gives each mark the form that a keyboard has.
import unicode

// Pasted text may have soft hyphens and zero-width spaces, which a trainee can't see or type.
pub fn visible(text: Str) -> Text {
  Text.from_chars(text.char_list().filter(char => not unicode.is_default_ignorable(char)))
}

pub fn is_letter_or_digit(char: Char) -> Bool { unicode.is_letter(char) or unicode.is_digit(char) }

pub fn is_punctuation(char: Char) -> Bool {
  claim if char is '.' | ',' | ';' | ':' | '!' | '?' | '-' | '—' | '/' | '(' | ')' { result }
  claim if char is '\'' | '"' | '‘' | '’' | '“' | '”' { result }
  claim if char is '%' | '&' | '#' | '@' | '+' | '<' | '=' | '>' | '°' { not result }

  // Unicode calls these punctuation, but they stand for words.
  if char is '%' | '&' | '#' | '@' { return false }

  // Unicode calls these symbols, but people type them for apostrophes.
  if char is '`' | '´' { return true }
  unicode.category(char).label.starts_with("P")
}

pub fn is_dash(char: Char) -> Bool {
  not is_letter_or_digit(char) and unicode.category(char) == :dash_punctuation
}

pub proof fn space_is_nothing_else(char: Char) {
  claim if char.is_space() { not is_letter_or_digit(char) and not is_punctuation(char) }
}

// ## The forms of a mark
// A manual's typesetting or a phone's keyboard may give a mark another form than its key has. Two
// forms are replaced before a text is read, since they wouldn't otherwise be read as marks. The
// rest have to wait until after, since reading asks whether a mark is repeated: "at—-5" has a minus
// sign, and "at--5" doesn't.

// Before reading. Unicode calls the minus sign a symbol, and one apostrophe a letter.
pub fn with_plain_marks(text: Str) -> List<Char> {
  text.char_list().map(char => match char {
    '\u{2212}' => '-'
    '\u{2bc}' => '\''
    else => char
  })
}

// After reading, for comparing the marks that count.
pub fn as_typed(char: Char) -> Char {
  claim result == char or (result is '-' | '\'' | '"' and not is_letter_or_digit(char))

  // The claims on answers see marks through this, so it mustn't hide a symbol or a point from them.
  claim result == char or is_punctuation(char)
  claim if char is '.' | ',' | ':' | '/' { result == char }

  if is_dash(char) { return '-' }
  match char {
    '‘' | '’' | '′' | '`' | '´' => '\''
    '“' | '”' | '\u{2033}' => '"'
    else => char
  }
}
