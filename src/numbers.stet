// Reads the numbers in a text, and the marks in and around them.
import unicode
import ./characters { is_dash, is_punctuation }

// 118.5 isn't 11.85, 1/2 isn't 12 and -5 isn't 5. But 1,000 is 1000, and FL-350 is FL350.
pub fn is_part_of_number(chars: [Char], at: Int) -> Bool {
  // Only a mark that leads into a digit or a fraction can be.
  claim if result {
    is_numeral_at(chars, at + 1) or (chars.get(at + 1) == some('.') and is_digit_at(chars, at + 2))
  }

  claim if is_digit_at(chars, at - 1) and is_digit_at(chars, at + 1) and chars[at] != ',' { result }
  claim if (at == 0 or chars[at - 1] == ' ')
      and chars[at] is '-' | '.'
      and is_digit_at(chars, at + 1) {
    result
  }

  claim if (at == 0 or chars[at - 1] == ' ')
      and chars[at] == '-'
      and is_fraction_at(chars, at + 1) {
    result
  }

  mark = chars[at]
  if is_digit_at(chars, at - 1) {
    return is_digit_at(chars, at + 1) and not is_comma_before_three_digits(chars, at)
  }

  // A hyphen after a word isn't a minus sign, and the end of "..." isn't a decimal point.
  if chars.get(at - 1) is some(before) and (unicode.is_letter(before) or before == mark) {
    return false
  }

  // The dash in ½-¾ only parts the two.
  if is_fraction_at(chars, at - 1) and is_fraction_at(chars, at + 1) { return false }

  is_point_at(chars, at) or (is_dash(mark) and begins_number(chars, at + 1))
}

// Marks that don't count can't stand for nothing between two numbers, since "2--3" isn't 23. But
// 1-½ is one number.
pub fn parts_numbers(chars: [Char], at: Int) -> Bool {
  claim if result { is_numeral_at(chars, at + 1) or is_digit_at(chars, at + 2) }

  begins_number(chars, at + 1)
    and chars[..at].find_last_where(char => not is_punctuation(char)) is some(before)
    and is_numeral_at(chars, before)
    and not is_thousands_comma(chars, at)
    and not (is_digit_at(chars, at - 1) and is_dash(chars[at]) and is_fraction_at(chars, at + 1))
}

pub fn begins_number(chars: [Char], at: Int) -> Bool {
  is_numeral_at(chars, at) or is_point_at(chars, at)
}

fn is_numeral_at(chars: [Char], at: Int) -> Bool {
  is_digit_at(chars, at) or is_fraction_at(chars, at)
}

pub fn is_fraction_at(chars: [Char], at: Int) -> Bool {
  chars.get(at) is some('¼'..='¾' | '⅐'..='⅟' | '↉')
}

pub fn is_digit_at(chars: [Char], at: Int) -> Bool {
  chars.get(at) is some(char) and unicode.is_digit(char)
}

pub fn is_point_at(chars: [Char], at: Int) -> Bool {
  chars.get(at) == some('.') and is_digit_at(chars, at + 1)
}

// The one in 1,000 is, but not those in 0,125 or 1013,250,300 or 118.1,121.5.
pub fn is_thousands_comma(chars: [Char], at: Int) -> Bool {
  if not is_comma_before_three_digits(chars, at) { return false }

  // What comes before the first of a run of such commas decides for all of them.
  var first = at
  while is_digit_at(chars, first - 5) and is_comma_before_three_digits(chars, first - 4) {
    first -= 4
  }

  start = (chars[..first].find_last_where(char => not unicode.is_digit(char)) else -1) + 1
  1 <= first - start <= 3
    and chars[start] != '0'
    and not (is_point_at(chars, start - 1) and is_part_of_number(chars, start - 1))
}

fn is_comma_before_three_digits(chars: [Char], at: Int) -> Bool {
  chars[at] == ','
    and [1, 2, 3].all(ahead => is_digit_at(chars, at + ahead))
    and not is_digit_at(chars, at + 4)
}
