// Decides whether two answers are the same apart from case and punctuation. This one test marks a
// trainee's answer, and decides whether an edited card keeps its history.
import unicode
import ./characters { as_typed, is_dash, is_letter_or_digit, is_punctuation, visible }

// What stands between a character that counts and the one before it.
type Gap = nothing | punctuation | space

data Sign { gap: Gap, char: Char }

pub fn are_same(a: Str, b: Str) -> Bool {
  claim if a == b { result }

  // A change of case makes no difference, and nor does adding, dropping or changing punctuation.
  claim if unicode.name_key(visible(a)) == unicode.name_key(visible(b)) { result }
  claim if unpunctuated(folded(a)) == unpunctuated(folded(b)) { result }

  // No change to a letter or a digit is ever overlooked.
  claim if result { spelling(folded(a)) == spelling(folded(b)) }

  // Nor is one to a symbol, or to a mark in a number.
  claim if result {
    outline(unpunctuated(folded(a))).map(each => each.1)
      == outline(unpunctuated(folded(b))).map(each => each.1)
  }

  // With no punctuation to stand for a space, the words have to begin in the same places too.
  claim if result and is_unpunctuated(folded(a)) and is_unpunctuated(folded(b)) {
    outline(unpunctuated(folded(a))) == outline(unpunctuated(folded(b)))
  }

  (left, right) = (signs(folded(a)), signs(folded(b)))
  if left.map(sign => sign.char) != right.map(sign => sign.char) { return false }
  for at, sign in left {
    if not can_swap(sign.gap, right[at].gap) { return false }
  }

  true
}

// An answer of punctuation alone would be the same as an empty one. Stored phrases have to pass
// this as they're read, so it can't be made stricter.
pub fn has_content(answer: Str) -> Bool {
  answer.chars.any(char => not char.is_space() and not is_punctuation(char))
}

// Answers that are the same have the same length, so this is a quick way to rule one out.
pub fn length(answer: Str) -> Int { signs(folded(answer)).size }

// A word may end at a space or a mark, but not inside a number such as 118.5 or 1,000.
pub fn is_between_words(chars: [Char], at: Int) -> Bool {
  not counts(chars, at) and not is_thousands_comma(chars, at)
}

// Such as 27, 118.5, 3,000 or 1½, with any punctuation around it.
pub fn is_unsigned_number(answer: Str) -> Bool {
  found = signs(folded(answer))
  chars = found.map(sign => sign.char)
  for at, sign in found {
    if sign.gap == :space or not begins_number(chars, at) { return false }
  }

  not chars.is_empty() and chars.count(char => char == '.') <= 1
}

// Returns whether each character is in a number, for finding those that are the same as `wanted`.
// A number is its digits, its decimal point and its thousands commas. So that "M.82" has both 82
// and .82, and "1½" both 1 and 1½, a fraction or a leading point is in one if `wanted` has that.
pub fn number_places(chars: [Char], wanted: Str) -> List<Bool> {
  own = signs(folded(wanted)).map(sign => sign.char)
  List.filled_by(chars.size, at => {
    is_digit_at(chars, at)
      or is_thousands_comma(chars, at)
      or (is_point_at(chars, at) and (is_part_of_number(chars, at) or is_point_at(own, 0)))
      or (is_fraction_at(chars, at) and own.has(chars[at]))
  })
}

// "take-off" is both "takeoff" and "take off", but "a part" isn't "apart".
fn can_swap(a: Gap, b: Gap) -> Bool { a == b or a == :punctuation or b == :punctuation }

pub fn folded(text: Str) -> List<Char> {
  characters.with_plain_marks(unicode.name_key(visible(text)))
}

// Returns the characters that count. Whatever comes before the first is ignored.
fn signs(chars: [Char]) -> List<Sign> {
  claim spelling(result.map(sign => sign.char)) == spelling(chars)
  claim result.map(sign => (sign.gap == :space, sign.char)) == outline(unpunctuated(chars))
  claim if is_unpunctuated(chars) {
    every sign in result { sign.gap != :punctuation }
  }

  var found = List<Sign>(), gap = Gap.nothing
  for at, char in chars {
    invariant spelling(found.map(sign => sign.char)) == spelling(chars[..at])
    invariant found.map(sign => (sign.gap == :space, sign.char)) == outline(kept_before(chars, at))
    invariant (gap == :space) == ends_in_space(kept_before(chars, at))
    invariant if is_unpunctuated(chars) {
      gap != :punctuation and every sign in found { sign.gap != :punctuation }
    }

    proof characters.space_is_nothing_else(char)
    if counts(chars, at) {
      found.push(Sign { gap: if found.is_empty() { :nothing } else { gap }, char: as_typed(char) })
      gap = :nothing
    } else if char.is_space() or parts_numbers(chars, at) {
      gap = :space
    } else if gap == :nothing {
      gap = :punctuation
    }
  }

  found
}

fn counts(chars: [Char], at: Int) -> Bool {
  char = chars[at]
  if is_letter_or_digit(char) { return true }
  if is_punctuation(char) { is_part_of_number(chars, at) } else { not char.is_space() }
}

// 118.5 isn't 11.85, 1/2 isn't 12 and -5 isn't 5. But 1,000 is 1000, and FL-350 is FL350.
fn is_part_of_number(chars: [Char], at: Int) -> Bool {
  // Only a mark that leads into a digit or a fraction can be.
  claim if result {
    is_numeral_at(chars, at + 1) or (chars.get(at + 1) == some('.') and is_digit_at(chars, at + 2))
  }

  claim if is_digit_at(chars, at - 1) and is_digit_at(chars, at + 1) and chars[at] != ',' { result }
  claim if (at == 0 or chars[at - 1] == ' ')
      and chars[at] is '-' | '.'
      and is_digit_at(chars, at + 1) {
    result
  }

  claim if (at == 0 or chars[at - 1] == ' ')
      and chars[at] == '-'
      and is_fraction_at(chars, at + 1) {
    result
  }

  mark = chars[at]
  if is_digit_at(chars, at - 1) {
    return is_digit_at(chars, at + 1) and not is_comma_before_three_digits(chars, at)
  }

  // A hyphen after a word isn't a minus sign, and the end of "..." isn't a decimal point.
  if chars.get(at - 1) is some(before) and (unicode.is_letter(before) or before == mark) {
    return false
  }

  // The dash in ½-¾ only parts the two.
  if is_fraction_at(chars, at - 1) and is_fraction_at(chars, at + 1) { return false }

  is_point_at(chars, at) or (is_dash(mark) and begins_number(chars, at + 1))
}

// Marks that don't count can't stand for nothing between two numbers, since "2--3" isn't 23. But
// 1-½ is one number.
fn parts_numbers(chars: [Char], at: Int) -> Bool {
  claim if result { is_numeral_at(chars, at + 1) or is_digit_at(chars, at + 2) }

  begins_number(chars, at + 1)
    and chars[..at].find_last_where(char => not is_punctuation(char)) is some(before)
    and is_numeral_at(chars, before)
    and not is_thousands_comma(chars, at)
    and not (is_digit_at(chars, at - 1) and is_dash(chars[at]) and is_fraction_at(chars, at + 1))
}

fn begins_number(chars: [Char], at: Int) -> Bool {
  is_numeral_at(chars, at) or is_point_at(chars, at)
}

fn is_numeral_at(chars: [Char], at: Int) -> Bool {
  is_digit_at(chars, at) or is_fraction_at(chars, at)
}

fn is_fraction_at(chars: [Char], at: Int) -> Bool {
  chars.get(at) is some('¼'..='¾' | '⅐'..='⅟' | '↉')
}

fn is_digit_at(chars: [Char], at: Int) -> Bool {
  chars.get(at) is some(char) and unicode.is_digit(char)
}

fn is_point_at(chars: [Char], at: Int) -> Bool {
  chars.get(at) == some('.') and is_digit_at(chars, at + 1)
}

// The one in 1,000 is, but not those in 0,125 or 1013,250,300 or 118.1,121.5.
fn is_thousands_comma(chars: [Char], at: Int) -> Bool {
  if not is_comma_before_three_digits(chars, at) { return false }

  // What comes before the first of a run of such commas decides for all of them.
  var first = at
  while is_digit_at(chars, first - 5) and is_comma_before_three_digits(chars, first - 4) {
    first -= 4
  }

  start = (chars[..first].find_last_where(char => not unicode.is_digit(char)) else -1) + 1
  1 <= first - start <= 3
    and chars[start] != '0'
    and not (is_point_at(chars, start - 1) and is_part_of_number(chars, start - 1))
}

fn is_comma_before_three_digits(chars: [Char], at: Int) -> Bool {
  chars[at] == ','
    and [1, 2, 3].all(ahead => is_digit_at(chars, at + ahead))
    and not is_digit_at(chars, at + 4)
}

// ## The claims' terms

spec fn spelling(chars: [Char]) -> [Char] { chars.filter(char => is_letter_or_digit(char)) }

spec fn is_ignored_mark(chars: [Char], at: Int) -> Bool {
  chars.get(at) is some(char)
    and is_punctuation(char)
    and not is_letter_or_digit(char)
    and not is_part_of_number(chars, at)
}

spec fn is_unpunctuated(chars: [Char]) -> Bool {
  every at in 0..chars.size { not is_ignored_mark(chars, at) }
}

// The text without its punctuation, apart from the marks in its numbers. Two numbers that had only
// punctuation between them have a space.
pub spec fn unpunctuated(chars: [Char]) -> [Char] { kept_before(chars, chars.size) }

spec fn kept_before(chars: [Char], end: Int) -> [Char] {
  if end <= 0 or end > chars.size { return [] }
  if not is_ignored_mark(chars, end - 1) { return kept_before(chars, end - 1) + [chars[end - 1]] }
  if parts_numbers(chars, end - 1) { return kept_before(chars, end - 1) + [' '] }
  kept_before(chars, end - 1)
}

// Each character but the spaces, and whether a space parts it from the last.
spec fn outline(chars: [Char]) -> [(Bool, Char)] {
  last = chars.last() else return []
  rest = chars[..chars.size - 1]
  if last.is_space() { return outline(rest) }
  outline(rest) + [(ends_in_space(rest) and outline(rest).size > 0, as_typed(last))]
}

spec fn ends_in_space(chars: [Char]) -> Bool { chars.last() is some(last) and last.is_space() }
