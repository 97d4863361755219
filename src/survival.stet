// Works out which cards survive an edit, from the cards before it and those that it produces.
import sql { Row }
import ./answers { are_same, folded, unpunctuated }
import ./cards { Card, Kind }

// "a-part" is the same as both "a part" and "apart", which differ. So a card remembers the other
// answers that it and the cards before it have had, or two edits could do what one may not.
pub data OldCard is Row { id: Int, kind: Kind, answer: Text, earlier_answers: List<Text> }

pub data Inheritance { from_card_ids: List<Int>, earlier_answers: List<Text> }

// Returns the cards whose histories `new` carries on, and the answers that it has to remember. The
// prompt plays no part.
pub fn inheritance(before: [OldCard], new: Card) -> Inheritance {
  // No history goes to a card that expects another answer, and none of its answers is forgotten.
  claim every id in result.from_card_ids {
    any card in before {
      card.id == id and card.kind == new.kind and every answer in all_answers(card) {
        are_same(answer, new.answer)
          and (answer == new.answer or result.earlier_answers.has(answer))
      }
    }
  }

  // No history that still applies is lost.
  claim every card in before {
    if card.kind == new.kind
        and every answer in all_answers(card) { are_same(answer, new.answer) } {
      result.from_card_ids.has(card.id)
    }
  }

  // So changes of case and punctuation alone keep a history, however many there are.
  claim every card in before {
    if card.kind == new.kind and every answer in all_answers(card) {
      unpunctuated(folded(answer)) == unpunctuated(folded(new.answer))
    } {
      result.from_card_ids.has(card.id)
    }
  }

  // The new card remembers nothing else, so it survives an edit that leaves its answer alone.
  claim every answer in result.earlier_answers {
    are_same(answer, new.answer) and any card in before {
      result.from_card_ids.has(card.id) and all_answers(card).has(answer)
    }
  }

  carried = before.filter(card => carries_on(new, card))
  Inheritance {
    from_card_ids: carried.map(card => card.id),
    earlier_answers: answers_besides(carried, new.answer),
  }
}

fn carries_on(new: Card, card: OldCard) -> Bool {
  card.kind == new.kind
    and are_same(card.answer, new.answer)
    and card.earlier_answers.all(answer => are_same(answer, new.answer))
}

// Returns the cards whose histories end at an edit, given those that its new cards carry on.
pub fn ended_ids(before: [OldCard], carried_ids: [Int]) -> List<Int> {
  before.map(card => card.id).filter(id => not carried_ids.has(id))
}

// Returns the answers that a card has to remember, if it expects `current` and has these cards'
// reviews.
pub fn answers_besides(carried: [OldCard], current: Str) -> List<Text> {
  claim every card in carried {
    every answer in all_answers(card) { answer == current or result.has(answer) }
  }

  claim every answer in result {
    any card in carried { all_answers(card).has(answer) }
  }

  var found = List<Text>()
  for card in carried {
    for answer in card.earlier_answers + [card.answer] {
      if answer != current { _ = found.push_unique(answer) }
    }
  }

  found
}

spec fn all_answers(card: OldCard) -> [Text] { card.earlier_answers + [card.answer] }

// An edit, as one card meets it: the cards that it's edited with, and one card that comes of that.
pub data Step { others: List<OldCard>, new_id: Int, new: Card }

// However many edits carry a history on, it ends on a card of the kind and with the answer that it
// began with. Nothing calls this, which is here for its claim.
pub fn never_drifts(first: OldCard, steps: [Step]) -> Bool {
  claim result

  var card = copy first
  for step in steps {
    invariant all_answers(card).has(first.answer)
    invariant card.answer == first.answer or are_same(first.answer, card.answer)

    inherited =
      inheritance(step.others.filter(other => other.id != card.id) + [copy card], step.new)
    if not inherited.from_card_ids.has(card.id) { return true }
    card = OldCard {
      id: step.new_id,
      kind: step.new.kind,
      answer: step.new.answer,
      earlier_answers: inherited.earlier_answers,
    }
  }

  card.kind == first.kind and are_same(first.answer, card.answer)
}
