// The cards that a phrase's wording produces.
import json { Json }
import sql { Row }
import ./answers
import ./blanks { blank_any_uses, blank_out }

pub type Line = Text
  where it.char_count() <= 300 and answers.has_content(it),
    "must have 1 to 300 characters, and more than punctuation"

pub data Wording is Json, Row {
  text: Line,
  context: Line? = none,  // Shown with each card, to tell apart phrases that have the same text.
  meaning: Line,
  missing_word: Line? = none,
  reply: Line? = none,
}

pub type Kind = meaning | missing_word | reply
pub Kind is Json
pub Kind is Row

pub data Card is Json, Row { kind: Kind, prompt: Text, answer: Text }

// A phrase always has a card for its meaning. It has the others if its wording gives their answers.
pub fn produced_by(wording: Wording) -> List<Card> {
  var cards: List<Card> = [Card { kind: :meaning, prompt: wording.text, answer: wording.meaning }]
  if wording.missing_word is some(word) {
    cards.push(Card { kind: :missing_word, prompt: blank_out(wording.text, word), answer: word })
  }

  if wording.reply is some(reply) {
    cards.push(Card { kind: :reply, prompt: wording.text, answer: reply })
  }

  cards
}

// Returns the phrase's context as a trainee sees it on this card. It isn't stored with the card.
pub fn Card.shown_context(self, context: Text?) -> Text? {
  claim if @kind != :missing_word { result == context }

  if @kind != :missing_word { return context }
  blank_any_uses(try context, @answer)
}
