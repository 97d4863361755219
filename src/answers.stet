// Decides whether two answers are the same apart from case and punctuation. This one test marks a
// trainee's answer, and decides whether an edited card keeps its history.
import unicode
import ./characters { as_typed, is_letter_or_digit, is_punctuation, visible }
import ./numbers

// What stands between a character that counts and the one before it.
pub type Gap = nothing | punctuation | space

pub data Sign { gap: Gap, char: Char }

pub fn are_same(a: Str, b: Str) -> Bool {
  claim if a == b { result }

  // A change of case makes no difference, and nor does adding, dropping or changing punctuation.
  claim if unicode.name_key(visible(a)) == unicode.name_key(visible(b)) { result }
  claim if unpunctuated(folded(a)) == unpunctuated(folded(b)) { result }

  // No change to a letter or a digit is ever overlooked.
  claim if result { spelling(folded(a)) == spelling(folded(b)) }

  // Nor is one to a symbol, or to a mark that is significant to a number.
  claim if result {
    outline(unpunctuated(folded(a))).map(each => each.1)
      == outline(unpunctuated(folded(b))).map(each => each.1)
  }

  // With no punctuation to stand for a space, the words have to begin in the same places too.
  claim if result and is_unpunctuated(folded(a)) and is_unpunctuated(folded(b)) {
    outline(unpunctuated(folded(a))) == outline(unpunctuated(folded(b)))
  }

  (left, right) = (signs(folded(a)), signs(folded(b)))
  if left.map(sign => sign.char) != right.map(sign => sign.char) { return false }
  for at, sign in left {
    if not can_swap(sign.gap, right[at].gap) { return false }
  }

  true
}

// An answer of punctuation alone would be the same as an empty one. Stored phrases have to pass
// this as they're read, so it can't be made stricter.
pub fn has_content(answer: Str) -> Bool {
  answer.chars.any(char => not char.is_space() and not is_punctuation(char))
}

// Answers that are the same have the same length, so this is a quick way to rule one out.
pub fn length(answer: Str) -> Int { signs(folded(answer)).size }

// "take-off" is both "takeoff" and "take off", but "a part" isn't "apart".
fn can_swap(a: Gap, b: Gap) -> Bool { a == b or a == :punctuation or b == :punctuation }

pub fn folded(text: Str) -> List<Char> {
  characters.with_plain_marks(unicode.name_key(visible(text)))
}

// Returns the characters that count. Whatever comes before the first is ignored.
pub fn signs(chars: [Char]) -> List<Sign> {
  claim spelling(result.map(sign => sign.char)) == spelling(chars)
  claim result.map(sign => (sign.gap == :space, sign.char)) == outline(unpunctuated(chars))
  claim if is_unpunctuated(chars) {
    every sign in result { sign.gap != :punctuation }
  }

  var found = List<Sign>(), gap = Gap.nothing
  for at, char in chars {
    invariant spelling(found.map(sign => sign.char)) == spelling(chars[..at])
    invariant found.map(sign => (sign.gap == :space, sign.char)) == outline(kept_before(chars, at))
    invariant (gap == :space) == ends_in_space(kept_before(chars, at))
    invariant if is_unpunctuated(chars) {
      gap != :punctuation and every sign in found { sign.gap != :punctuation }
    }

    proof characters.space_is_nothing_else(char)
    match gap_at(chars, at) {
      none => {
        found.push(Sign {
          gap: if found.is_empty() { :nothing } else { gap },
          char: as_typed(char),
        })

        gap = :nothing
      }
      some(next) => if next == :space or gap == :nothing { gap = next }
    }
  }

  found
}

// Returns what a character stands for, or none if it counts.
pub fn gap_at(chars: [Char], at: Int) -> Gap? {
  char = chars[at]
  if is_letter_or_digit(char) { return none }
  if char.is_space() { return :space }
  if not is_punctuation(char) { return none }
  match numbers.role_of_mark(chars, at) {
    :significant => none
    :separating => :space
    :joining | :unrelated => :punctuation
  }
}

// ## The claims' terms

spec fn spelling(chars: [Char]) -> [Char] { chars.filter(char => is_letter_or_digit(char)) }

spec fn is_ignored_mark(chars: [Char], at: Int) -> Bool {
  chars.get(at) is some(char)
    and is_punctuation(char)
    and not is_letter_or_digit(char)
    and numbers.role_of_mark(chars, at) != :significant
}

spec fn is_unpunctuated(chars: [Char]) -> Bool {
  every at in 0..chars.size { not is_ignored_mark(chars, at) }
}

// The text without its punctuation, apart from its significant marks. Two numbers that had only
// punctuation between them have a space.
pub spec fn unpunctuated(chars: [Char]) -> [Char] { kept_before(chars, chars.size) }

spec fn kept_before(chars: [Char], end: Int) -> [Char] {
  if end <= 0 or end > chars.size { return [] }
  if not is_ignored_mark(chars, end - 1) { return kept_before(chars, end - 1) + [chars[end - 1]] }
  if numbers.role_of_mark(chars, end - 1) == :separating {
    return kept_before(chars, end - 1) + [' ']
  }

  kept_before(chars, end - 1)
}

// Each character but the spaces, and whether a space parts it from the last.
spec fn outline(chars: [Char]) -> [(Bool, Char)] {
  last = chars.last() else return []
  rest = chars[..chars.size - 1]
  if last.is_space() { return outline(rest) }
  outline(rest) + [(ends_in_space(rest) and outline(rest).size > 0, as_typed(last))]
}

spec fn ends_in_space(chars: [Char]) -> Bool { chars.last() is some(last) and last.is_space() }
