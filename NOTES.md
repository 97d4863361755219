# Notes

## Open questions
None.

## Rules that must always hold
1. My history stays with a card whose answer is unchanged, apart from case and punctuation, from each
   that it has had. It never counts toward a card with another answer, however many edits lead there.
2. A merged history has each of my reviews once, in time order.
3. I have one schedule for a card, however many decks include it, and it's always what the spacing
   rule makes of that card's history, even if I answer while an instructor is editing.
4. Neither cramming nor a merge of duplicates puts a card off for longer than I've shown that I can
   remember it. The time that I've shown is counted from my last mistake, or from my first review if I've
   made none, however often I answered in between.
5. As an instructor, I'm told of each lesson that now has a card which the class wasn't taught in it,
   and of no other lesson.
6. Only instructors change what's taught, and no other trainee sees or adds to my reviews.
7. A missing-word card never shows me its answer in its context. It never shows me its missing number,
   except inside a longer one, or in a prompt stored by an earlier release.
8. A split is never accepted if two of its own parts would give me missing-word cards that look alike. The
   parts of an earlier release's split may look alike, as when they differ only in their missing numbers.
   Those numbers stay hidden, as rule 7 says.
9. If I undo an edit with nothing done in between, every wording, deck, history and schedule is as it
   was before, and the same lessons need a revisit. Only cards' ids may differ.
10. An undo never loses a review that I gave to a card that comes back, or to one that carried it on, and
    never counts one twice or toward another answer, even if I'm answering at that moment.
11. A split puts a part in just the decks that I named for it. It never gives a class, even for a moment,
    a part that I kept out of all its decks.
12. A split that names no decks puts every part in each deck that had the old phrase, and in no other.
13. Edits to phrases that my class never had don't make me wait for its revisits.

## Other rules
**Answers**
- One mark between two digits counts, unless it's a comma before three digits, and so does a leading
  minus sign or decimal point. So do accents, symbols, and % & # @.
- Other marks are punctuation, even if they carry meaning. A dash between a mark and a number is a minus
  sign, so "(ILS)-27" isn't "ILS-27".
- Where they count, all dashes are the same as a minus sign, and curled quotes and primes as straight ones.
- The minus sign U+2212 is a hyphen, and U+02BC an apostrophe, wherever they come. A stored answer that has
  nothing else is the same as an empty one, and its phrase's next edit has to replace it.
- Invisible characters, such as soft hyphens, are ignored. An expected answer needs more than those.
- Punctuation can stand for a space or for nothing, so "take-off" is both "take off" and "takeoff".
  Those two differ from each other, as "a part" and "apart" do.
- Punctuation never joins two numbers. Several marks between digits only stand for a space, so "2--3"
  isn't 23. So does a comma that comes before three digits but isn't a thousands comma, as in "090,180",
  and each such comma that follows it, as in "090,180,270".
- A fraction of one character, such as ½, is a number, and its minus sign counts. A mark between two fractions
  only stands for a space. One dash between a digit and a fraction may also stand for nothing, so "1-½" is "1½".

**Phrases and edits**
- Each field of a wording has up to 300 characters, and more than punctuation. A name has up to 100.
- The missing word is one whole word of the text, as spaces divide it. Every use of it in the text is
  blanked, even one that only punctuation sets apart, as in "mayday,mayday" or "pilot's", or one with a
  space for its hyphen.
- A missing word that's a number with no sign, even one with punctuation around it such as "(27).", is blanked
  beside any letter, symbol or mark. It stays only in a longer number, made by more digits, a decimal point or
  a thousands comma. A point between digits is a decimal point, even in a date. A fraction doesn't make a
  number longer, so the missing word "1" is blanked in "1½", but "½" stays there.
- A trainee's missing-word card has its context blanked by the same rule, whenever the phrase was stored.
  Like a prompt, a context with a blank is shown with single spaces and no invisible characters. One with
  no use of the word is shown exactly as it's written, as it is on other cards and to instructors.
  It's blanked no more widely than a text, so rule 7 covers only what counts as a use of the word there.
- A history only passes between cards of the same kind. Changing just a prompt keeps it.
- Two small edits may not change an answer. From "a part" to "a-part" to "apart", the second edit starts
  the card afresh, and so it does from "take off" to "take-off" to "takeoff".
- A fix that changes an answer back brings no history back. Only an undo does.
- Each part of a split gets the history of each card whose answer is unchanged. From then on, the parts'
  histories grow apart.
- An earlier release may have carried a history to what now counts as another answer, as from "2--3" to
  "23". If the card remembers that, it starts afresh at its phrase's next edit, whatever that changes.
- A fix keeps the ids of the phrase and its surviving cards. A merge or a split makes new ones, in
  every deck that had an old phrase, unless a part names its own decks. The old phrase then shows
  `replaced_by`, and editing it gets 409.
- A part's decks have no bearing on which histories it carries on, or on how the parts have to differ.
- A split's 404 for an unknown deck comes after its other refusals, apart from the 400 for a NUL character,
  which only the database finds.
- A merge takes 2 to 10 phrases. A split makes 2 to 10, which have to differ in text or context.
- Two missing-word cards look alike if their prompts do and their contexts do, as a trainee is shown them.
  That takes as many blanks in each, and the same answer in each stretch before, between and after those.
  A "____" that an instructor typed counts as a blank. A dash between a blank and a number is a minus sign.
- All instructors share all phrases, decks and classes.

**Undoing**
- A deck that had phrases in the edit's `before` gets those back if it now has any in `after`, or if the
  edit gave it none. So one that was given some, and has had them all taken out since, gets nothing.
- A deck that had none gets all of `before` if it now has a phrase in `after` that the edit didn't put
  there. Otherwise it gets nothing, and just loses any parts that a split gave it.
- A card that comes back has its own history, and every answer given since to it or to a card that
  carried it on, even through later edits that were undone. An answer to a card that started afresh
  counts for nothing that comes back.
- It remembers its own answers and those that the cards which carried it on were given. It doesn't
  remember the answers of a duplicate that it was merged with. An undo never forgets the answer that it
  took away from a card that keeps its history.
- A card that survived a fix keeps its id when that's undone. Any other comes back with a new id, and its
  `from_card_ids` are the card that it was and those that carried it on until the undo.
- Wordings and prompts come back as they were stored, even if they'd now be refused or blanked otherwise.
- A fix that changed nothing is still an edit, and has to be undone before an earlier one can be.
- `?phrase_id=` never finds an edit that has no `before` or `after`.

**Studying**
- A trainee has the cards that are now in the decks of their classes' taught lessons. If a card
  leaves those, its history and schedule are kept in case it comes back.
- An answer to a card that an edit has since taken away counts for each card that carries it on, and for
  each that it carried on and that has come back. If none of those is the trainee's, it gets 409.
- Reviews are timed by the database's clock. Two at the same moment go in the order they were saved.
- Each trainee's reviews have their own series of ids, so those say nothing of anyone else's.
- A typed answer has up to 1,000 characters. A trainee may answer one card 100 times in 24 hours.
  Answers to the cards that it came from are counted apart.

**Revisits**
- A taught lesson needs a revisit while its deck has a card that neither was taught in that lesson
  nor carries on one that was. Adding a phrase to the deck does that too. Taking a card away doesn't.
- A lesson covers a card that comes back if, when last taught, it had that card, one that the card
  carried on, or one that carried the card on.
- A revisit names each edit since the lesson that made one of its untaught cards, or an untaught card
  that those replaced. That includes an edit from before the phrase was added or merged into the deck.
  A card that comes back replaces both those that the undo took away and the card that it was.
- Marking a lesson as taught covers its deck as it is at that moment, in place of what it covered before.
- An edit's `lessons_to_revisit` are those that lack any card of its phrases, even if they already did.
