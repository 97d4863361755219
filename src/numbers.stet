// Reads the numbers in a text, and says what each mark beside one does. A numeral is a digit, or a
// fraction of one character such as ½.
import unicode
import ./characters { is_dash, is_punctuation }

pub type MarkRole =
  | significant  // It says which number is meant: 118.5 isn't 1185, 1/2 isn't 12 and -5 isn't 5.
  | joining      // It stands within one number, which is the same without it, as in 1,000.
  | separating   // It keeps two numbers apart, as a space would: "2--3" isn't 23.
  | unrelated    // It's ordinary punctuation, as in FL-350.

pub fn role_of_mark(chars: [Char], at: Int) -> MarkRole {
  require 0 <= at < chars.size

  // Only a mark that leads into a number has anything to do with one.
  claim if result != :unrelated {
    is_numeral_at(chars, at + 1) or (chars.get(at + 1) == some('.') and is_digit_at(chars, at + 2))
  }

  claim if is_digit_at(chars, at - 1) and is_digit_at(chars, at + 1) and chars[at] != ',' {
    result == :significant
  }

  claim if (at == 0 or chars[at - 1] == ' ')
      and chars[at] is '-' | '.'
      and is_digit_at(chars, at + 1) {
    result == :significant
  }

  claim if (at == 0 or chars[at - 1] == ' ')
      and chars[at] == '-'
      and is_fraction_at(chars, at + 1) {
    result == :significant
  }

  after = start_of_number(chars, at + 1) else return :unrelated
  if role_between(before_mark(chars, at), kind_of_mark(chars, at), after) is some(role) {
    return role
  }

  if follows_number(chars, at) { :separating } else { :unrelated }
}

// Returns none if the role depends on whether a number comes before this mark's run of marks.
table role_between(before: BeforeMark, mark: MarkKind, after: NumberStart) -> MarkRole? {
  _                   | :thousands_comma | _         => :joining      // 1,000
  _                   | :list_comma      | _         => none          // 090,180
  _                   | :decimal_point   | _         => :significant  // 118.5 and .5
  :digit              | _                | :digit    => :significant  // 1/2 and 2-3
  :digit              | :dash            | :fraction => :joining      // 1-½
  :fraction           | :dash            | :fraction => :separating   // ½-¾
  :fraction or :other | :dash            | _         => :significant  // -5, -.5 and -½
  _                   | _                | _         => none          // FL-350, wait...5 and 2--3
}

type BeforeMark = digit | fraction | letter | same_mark | other

fn before_mark(chars: [Char], at: Int) -> BeforeMark {
  before = chars.get(at - 1) else return :other
  if is_digit_at(chars, at - 1) { return :digit }
  if unicode.is_letter(before) { return :letter }
  if before == chars[at] { return :same_mark }
  if is_fraction_at(chars, at - 1) { :fraction } else { :other }
}

type MarkKind = thousands_comma | list_comma | decimal_point | dash | other

fn kind_of_mark(chars: [Char], at: Int) -> MarkKind {
  if is_comma_before_three_digits(chars, at) {
    return if is_thousands_comma(chars, at) { :thousands_comma } else { :list_comma }
  }

  if is_decimal_point(chars, at) { return :decimal_point }
  if is_dash(chars[at]) { :dash } else { :other }
}

type NumberStart = digit | fraction | point

fn start_of_number(chars: [Char], at: Int) -> NumberStart? {
  if is_digit_at(chars, at) { return :digit }
  if is_fraction_at(chars, at) { return :fraction }
  if is_point_before_digit(chars, at) { :point } else { none }
}

pub fn begins_number(chars: [Char], at: Int) -> Bool { start_of_number(chars, at) is not none }

// Whether only punctuation comes between a number and this place.
fn follows_number(chars: [Char], at: Int) -> Bool {
  chars[..at].find_last_where(char => not is_punctuation(char)) is some(before)
    and is_numeral_at(chars, before)
}

// ## Numerals

fn is_numeral_at(chars: [Char], at: Int) -> Bool {
  is_digit_at(chars, at) or is_fraction_at(chars, at)
}

pub fn is_digit_at(chars: [Char], at: Int) -> Bool {
  chars.get(at) is some(char) and unicode.is_digit(char)
}

pub fn is_fraction_at(chars: [Char], at: Int) -> Bool {
  chars.get(at) is some('¼'..='¾' | '⅐'..='⅟' | '↉')
}

// ## Points and commas

pub fn is_point_before_digit(chars: [Char], at: Int) -> Bool {
  chars.get(at) == some('.') and is_digit_at(chars, at + 1)
}

// Those in 118.5 and .5 are, but not those in "No.27" or "wait...5".
pub fn is_decimal_point(chars: [Char], at: Int) -> Bool {
  is_point_before_digit(chars, at) and before_mark(chars, at) is not :letter | :same_mark
}

// A comma and its three digits, such as ",000".
const group_size = 4

// The one in 1,000 is, but not those in 0,125 or 1013,250,300 or 118.1,121.5.
pub fn is_thousands_comma(chars: [Char], at: Int) -> Bool {
  if not is_comma_before_three_digits(chars, at) { return false }

  // The digits before the first of a run of such commas decide for all of them.
  first = first_comma_of_run(chars, at)
  start = (chars[..first].find_last_where(char => not unicode.is_digit(char)) else -1) + 1
  1 <= first - start <= 3 and chars[start] != '0' and not is_decimal_point(chars, start - 1)
}

// Steps back a group at a time, to each earlier comma that has a digit before it.
fn first_comma_of_run(chars: [Char], at: Int) -> Int {
  var first = at
  loop {
    earlier = first - group_size
    if not is_digit_at(chars, earlier - 1) or not is_comma_before_three_digits(chars, earlier) {
      return first
    }

    first = earlier
  }
}

fn is_comma_before_three_digits(chars: [Char], at: Int) -> Bool {
  chars[at] == ','
    and [1, 2, 3].all(ahead => is_digit_at(chars, at + ahead))
    and not is_digit_at(chars, at + group_size)
}
