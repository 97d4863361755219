// Blanks a missing-word card's prompt and context. Every use of the word is blanked, or one would
// give another away.
import unicode
import ./answers { are_same }
import ./characters
import ./numbers

pub data WordNotInText {}

const blank: Str = "____"

pub fn blank_out(text: Str, missing_word: Str) -> Text {
  line = tidied(text)
  if not unicode.words(line).any(word => are_same(word, missing_word)) { fail WordNotInText {} }
  blank_any_uses(line, missing_word)
}

// A text that has no use of the word is returned exactly as it's written.
pub fn blank_any_uses(text: Str, missing_word: Str) -> Text {
  // Earlier releases accepted a few words, such as "−", that are the same answer as any space.
  if answers.length(missing_word) == 0 { return text }
  pieces = pieces_of(tidied(text), missing_word)
  shown = hide_uses(pieces, missing_word)
  if shown == pieces { text } else { shown.join("") }
}

fn tidied(text: Str) -> Text { unicode.words(characters.visible(text)).join(" ") }

fn hide_uses(pieces: [Text], word: Str) -> List<Text> {
  // No piece that's still shown is the missing word.
  claim every piece in result {
    piece == blank or (pieces.has(piece) and not are_same(piece, word))
  }

  (lengths, wanted) = (pieces.map(piece => answers.length(piece)), answers.length(word))
  var shown = List<Text>(), at = 0
  while at < pieces.size {
    if lengths[at] == wanted and are_same(pieces[at], word) {
      shown.push(blank)
      at += 1
    } else if count_adding_up_to(lengths[at..], wanted) is some(count)
        and are_same(pieces[at..at + count].join(""), word) {
      shown.push(blank)
      at += count
    } else {
      shown.push(pieces[at])
      at += 1
    }
  }

  shown
}

// A use may take several pieces, as "take off" does. Only a run of the word's length can be one,
// and comparing every other run too would make a long text slow.
fn count_adding_up_to(lengths: [Int], wanted: Int) -> Int? {
  if lengths.first() == some(0) { return none }  // What comes before a use is left showing.
  var total = 0
  for at, length in lengths {
    total += length
    if total == wanted { return at + 1 }
  }

  none
}

// ## Cutting a text into pieces

// Cuts a text into its words and what lies between them, so "take-off" is three pieces. If the
// missing word is a number, the text's words are just its numbers, so "FL350" is two.
fn pieces_of(text: Str, missing_word: Str) -> List<Text> {
  chars = characters.with_plain_marks(text)
  is_in_word = if is_unsigned_number(missing_word) {
    number_places(chars, missing_word)
  } else {
    List.filled_by(chars.size, at => not is_between_words(chars, at))
  }

  var pieces = List<Text>()
  for at, char in text.char_list() {
    if at == 0 or is_in_word[at] != is_in_word[at - 1] { pieces.push("") }
    pieces[pieces.size - 1].push_char(char)
  }

  pieces
}

// A word may end at a space or a mark, but not inside a number such as 118.5 or 1,000.
fn is_between_words(chars: [Char], at: Int) -> Bool {
  not numbers.is_thousands_comma(chars, at) and answers.gap_at(chars, at) is not none
}

// Such as 27, 118.5, 3,000 or 1½, with any punctuation around it.
fn is_unsigned_number(answer: Str) -> Bool {
  found = answers.signs(answers.folded(answer))
  chars = found.map(sign => sign.char)
  for at, sign in found {
    if sign.gap == :space or not numbers.begins_number(chars, at) { return false }
  }

  not chars.is_empty() and chars.count(char => char == '.') <= 1
}

// Returns whether each character is in a number, for finding those that are the same as `wanted`.
// A number is its digits, its decimal point and its thousands commas. So that "M.82" has both 82
// and .82, and "1½" both 1 and 1½, a fraction or a leading point is in one if `wanted` has that.
fn number_places(chars: [Char], wanted: Str) -> List<Bool> {
  own = answers.signs(answers.folded(wanted)).map(sign => sign.char)
  List.filled_by(chars.size, at => {
    numbers.is_digit_at(chars, at)
      or numbers.is_thousands_comma(chars, at)
      or numbers.is_decimal_point(chars, at)
      or (numbers.is_point_before_digit(chars, at) and numbers.is_point_before_digit(own, 0))
      or (numbers.is_fraction_at(chars, at) and own.has(chars[at]))
  })
}

// ## Cards that look alike

// What a trainee has to go on, as a missing-word card shows it. With no context, that's empty.
pub data Cue { prompt: Text, context: Text }

pub fn any_look_alike(cues: [Cue]) -> Bool {
  claim result == any at, cue in cues {
    any earlier in cues[..at] {
      look_alike(earlier.prompt, cue.prompt) and look_alike(earlier.context, cue.context)
    }
  }

  // A trainee is never left to guess between two cards that show just the same.
  claim result or every at, cue in cues { not cues[..at].has(cue) }

  for at, cue in cues {
    for earlier in cues[..at] {
      if look_alike(earlier.prompt, cue.prompt) and look_alike(earlier.context, cue.context) {
        return true
      }
    }
  }

  false
}

// As answers, "Turn ____" and "____ turn" would be the same, since a blank is only punctuation. So
// this compares what lies between the blanks, including any that an instructor typed.
fn look_alike(a: Str, b: Str) -> Bool {
  claim if a == b { result }

  (left, right) = (between_blanks(a), between_blanks(b))
  if left.size != right.size { return false }
  for at, stretch in left {
    if not are_same(stretch, right[at]) { return false }
  }

  true
}

fn between_blanks(shown: Str) -> List<Text> {
  characters.visible(shown).split_text(blank).map(stretch => copy stretch)
}
