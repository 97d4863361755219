# Notes

## Open questions
- **Should a context be blanked more widely than a text?** It isn't, since the ticket asks for the same
  rule. So rule 7 only covers what counts as a use of the word there. "hold" still shows in "holds",
  and beside a symbol, as in "<hold>" or "hold=stop". The missing word "takeoff" leaves "take off" showing.

## Rules that must always hold
1. My history stays with a card whose answer is unchanged, apart from case and punctuation, from each
   that it has had. It never counts toward a card with another answer, however many edits lead there.
2. A merged history has each of my reviews once, in time order.
3. I have one schedule for a card, however many decks include it, and it's always what the spacing
   rule makes of that card's history, even if I answer while an instructor is editing.
4. Neither cramming nor a merge of duplicates puts a card off for longer than I've shown that I can
   remember it. The time that I've shown is counted from my last mistake, or from my first review if I've
   made none, however often I answered in between.
5. As an instructor, I'm told of each lesson that now has a card which the class wasn't taught in it,
   and of no other lesson.
6. Only instructors change what's taught, and no other trainee sees or adds to my reviews.
7. A missing-word card never shows me its answer in its context.
8. A split that's accepted never gives me two missing-word cards that look alike.

## Other rules
**Answers**
- One mark between two digits counts, unless it's a comma before three digits, and so does a leading
  minus sign or decimal point. So do accents, symbols, and % & # @.
- Other marks are punctuation, even if they carry meaning. A dash between a mark and a digit is a minus
  sign, so "(ILS)-27" isn't "ILS-27".
- Where they count, all dashes are the same as a minus sign, and curled quotes and primes as straight ones.
- Invisible characters, such as soft hyphens, are ignored. An expected answer needs more than those.
- Punctuation can stand for a space or for nothing, so "take-off" is both "take off" and "takeoff".
  Those two differ from each other, as "a part" and "apart" do.
- Punctuation never joins two numbers. Several marks between digits only stand for a space, so "2--3"
  isn't 23. So does a comma that comes before three digits but isn't a thousands comma, as in "090,180".

**Phrases and edits**
- Each field of a wording has up to 300 characters, and more than punctuation. A name has up to 100.
- The missing word is one whole word of the text, as spaces divide it. Every use of it in the text is
  blanked, even one that only punctuation sets apart, as in "mayday,mayday" or "pilot's", or one with a
  space for its hyphen. Part of a number isn't a use.
- A trainee's missing-word card has its context blanked by the same rule, whenever the phrase was stored.
  Like a prompt, a context with a blank is shown with single spaces and no invisible characters. One with
  no use of the word is shown exactly as it's written, as it is on other cards and to instructors.
- A history only passes between cards of the same kind. Changing just a prompt keeps it.
- Two small edits may not change an answer. From "a part" to "a-part" to "apart", the second edit starts
  the card afresh, and so it does from "take off" to "take-off" to "takeoff".
- A fix that changes an answer back brings no history back, though the old reviews are still stored.
- Each part of a split gets the history of each card whose answer is unchanged. From then on, the parts'
  histories grow apart.
- An earlier release may have carried a history to what now counts as another answer, as from "2--3" to
  "23". If the card remembers that, it starts afresh at its phrase's next edit, whatever that changes.
- A fix keeps the ids of the phrase and its surviving cards. A merge or a split makes new ones, in
  every deck that had an old phrase. The old phrase then shows `replaced_by`, and editing it gets 409.
- A merge takes 2 to 10 phrases. A split makes 2 to 10, which have to differ in text or context.
- Two missing-word cards look alike if their prompts do and their contexts do, as a trainee is shown them.
  That takes as many blanks in each, and the same answer in each stretch before, between and after those.
  A "____" that an instructor typed counts as a blank. A dash between a blank and a digit is a minus sign.
- All instructors share all phrases, decks and classes.

**Studying**
- A trainee has the cards that are now in the decks of their classes' taught lessons. If a card
  leaves those, its history and schedule are kept in case it comes back.
- An answer to a card that has since been merged or split counts for each card that carries it on.
  If none of the trainee's does, it gets 409.
- Reviews are timed by the database's clock. Two at the same moment go in the order they were saved.
- Each trainee's reviews have their own series of ids, so those say nothing of anyone else's.
- A typed answer has up to 1,000 characters. A trainee may answer one card 100 times in 24 hours.
  Answers to the cards that it came from are counted apart.

**Revisits**
- A taught lesson needs a revisit while its deck has a card that neither was taught in that lesson
  nor carries on one that was. Adding a phrase to the deck does that too. Taking a card away doesn't.
- A revisit names each edit since the lesson that made one of its untaught cards, or an untaught card
  that those replaced. That includes an edit from before the phrase was added or merged into the deck.
- Marking a lesson as taught covers its deck as it is at that moment, in place of what it covered before.
- An edit's `lessons_to_revisit` are those that lack any card of its phrases, even if they already did.
