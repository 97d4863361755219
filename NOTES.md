# Notes

## Open questions
None.

## Rules that must always hold
1. My history stays with a card whose answer is unchanged, apart from case and punctuation, from each
   that it has had. It never counts toward a card with another answer, however many edits and undos lead
   there. So from "a part" to "a-part" to "apart", the second edit starts the card afresh.
2. A history has each of my reviews once, in time order, even after a merge or an undo.
3. I have one schedule for a card, however many decks include it, and it's always what the spacing
   rule makes of that card's history, even if I answer while an instructor is editing.
4. Neither cramming nor a merge of duplicates puts a card off for longer than I've shown that I can
   remember it. The time that I've shown is counted from my last mistake, or from my first review if I've
   made none, however often I answered in between.
5. As an instructor, I'm told of each taught lesson whose deck now has a card that the lesson doesn't
   cover, and of no other lesson.
6. Only instructors change what's taught, and no other trainee sees or adds to my reviews.
7. A missing-word card never shows me a use of its answer in its context. It never shows me its missing
   number, except inside a longer one, or in a prompt stored by an earlier release. "Blanks", below, says
   what counts as a use.
8. A split is never accepted if two of its own parts would give me missing-word cards that look alike. The
   parts of an earlier release's split may look alike, as when they differ only in their missing numbers.
   Those numbers stay hidden, as rule 7 says.
9. If I undo an edit with nothing done in between, every wording, deck, history and schedule is as it
   was before, and the same lessons need a revisit. Only cards' ids may differ.
10. An undo never loses a review that I gave to a card that comes back, or to one that carried it on,
    even if I'm answering at that moment.
11. A split puts each part in just the decks that I named for it, or if I didn't name its decks, in just
    those that had the old phrase. It never gives a class, even for a moment, a part that's in none of its decks.
12. Edits to phrases that my class never had don't make me wait for its revisits.

## Other rules
**Answers**
- One mark between two digits counts, unless it's a comma before three digits, and so does a leading
  minus sign or decimal point. So do accents, symbols, and % & # @.
- A dash that comes after another mark or a blank, and before a number, is a minus sign. So
  "(ILS)-27" isn't "ILS-27".
- Where they count, all dashes are the same as a minus sign, and curled quotes and primes as straight ones.
  The minus sign U+2212 is a hyphen, and U+02BC an apostrophe, wherever they come.
- Invisible characters, such as soft hyphens, are ignored.
- Punctuation can stand for a space or for nothing, so "take-off" is both "take off" and "takeoff".
  Those two differ from each other.
- Punctuation never joins two numbers. Several marks between digits only stand for a space, so "2--3"
  isn't 23. So does a comma that comes before three digits but isn't a thousands comma, as in "090,180",
  and each such comma that follows it, as in "090,180,270".
- A fraction of one character, such as ½, is a number, and its minus sign counts. A mark between two fractions
  only stands for a space. One dash between a digit and a fraction may also stand for nothing, so "1-½" is "1½".

**Blanks**
- The missing word is one whole word of the text, as spaces divide it. Every use of it is blanked, even one
  that only punctuation sets apart, as in "mayday,mayday" or "pilot's", or one with a space for its hyphen.
- A missing word is a number even with punctuation around it, such as "(27).". More digits, a thousands comma
  or a point between digits, even in a date, make a longer number. A fraction doesn't, so the missing word "1"
  is blanked in "1½", but "½" stays there.
- A prompt or a context that's been blanked is shown with single spaces and no invisible characters. Any other
  context is shown exactly as it's written, as all of them are to instructors.
- Two missing-word cards look alike if their prompts do and their contexts do, as a trainee is shown them.
  That takes as many blanks in each, and the same answer in each stretch before, between and after those.
  A "____" that an instructor typed counts as a blank.

**Phrases and edits**
- Each field of a wording has up to 300 characters, and more than punctuation. An expected answer needs more
  than invisible characters too. A name has up to 100 characters.
- A merge takes 2 to 10 phrases, and a split makes 2 to 10.
- A fix keeps the ids of the phrase and its surviving cards. A merge or a split makes new ones. The old
  phrase then shows `replaced_by`, and editing it gets 409.
- A merged phrase goes in every deck that had an old one.
- A fix that changes an answer back brings no history back. Only an undo does.
- Each part of a split gets the history of each card whose answer is unchanged. From then on, the parts'
  histories grow apart.
- A split's 404 for an unknown deck comes after its other refusals, apart from the 400 for a NUL character,
  which only the database finds.
- All instructors share all phrases, decks and classes.

**Undoing**
- A deck that had phrases in the edit's `before` gets those back if it now has any in `after`, or if the
  edit gave it none. A deck that had none gets all of `before` if it now has a phrase in `after` that the edit
  didn't put there. Any other deck gets nothing.
- A card that comes back has the answers given to those that carried it on, even through later edits that were
  undone. An answer to a card that started afresh counts for nothing that comes back.
- It remembers its own expected answers and those that the cards which carried it on were given. It doesn't
  remember those of a duplicate that it was merged with.
- A card that survived a fix keeps its id when that's undone. Any other comes back with a new id, and its
  `from_card_ids` are the card that it was and those that carried it on until the undo.
- Wordings and prompts come back as they were stored, even if they'd now be refused or blanked otherwise.
- A fix that changed nothing is still an edit, and has to be undone before an earlier one can be.

**Studying**
- A trainee has the cards that are now in the decks of their classes' taught lessons. If a card
  leaves those, its history and schedule are kept in case it comes back.
- An answer to a card that an edit has since taken away counts for each card that carries it on, and for
  each that it carried on and that has come back. If none of those is the trainee's, it gets 409.
- Reviews are timed by the database's clock. Two at the same moment go in the order they were saved.
- Each trainee's reviews have their own series of ids, so those say nothing of anyone else's.
- A typed answer has up to 1,000 characters. A trainee may answer one card 100 times in 24 hours.
  Answers to the cards that it came from are counted apart.

**Revisits**
- A lesson covers the cards that its deck had when it was last marked as taught, and those that carry them on.
  So adding a phrase to the deck calls for a revisit, and taking a card away doesn't. It covers a card that
  comes back if it had that card, one that the card carried on, or one that carried the card on.
- A revisit names each edit since the lesson that made one of its untaught cards, or an untaught card
  that those replaced. That includes an edit from before the phrase was added or merged into the deck.
  A card that comes back replaces both those that the undo took away and the card that it was.
- An edit's `lessons_to_revisit` are those that lack any card of its phrases, even if they already did.
