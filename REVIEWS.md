# Reviews

## 2027-01-09, at fdf7e72
Two small bugs, both in reading text. None found in histories, schedules, decks, undoing or access.

### Bugs
1. **In a list of three numbers such as "090,180,270", the last two are taken for one number.** NOTES.md says
   that punctuation never joins two numbers, and that a comma which isn't a thousands comma only stands for a
   space. "090,180" isn't a number with a thousands comma, so nor is "090,180,270".
   - Teach `{"text": "Fly heading 180", "meaning": "South", "missing_word": "180", "context": "One of
     090,180,270"}`, and `GET /cards` as the trainee. By rule 7, the missing-word card's context should be "One
     of 090,____,270". It's "One of 090,180,270", which shows the answer. "One of 090,180" is blanked rightly.
   - The text "Of 090,180,270 fly 270", with the missing word "270", should ask "Of 090,180,____ fly ____". It
     asks "Of 090,180,270 fly ____".
   - With the meaning "090,180,270", the answer "090 180270" should be wrong, and a fix to that should start the
     card afresh. It's marked right, and the fix keeps the history. So it is with "1013,250,300" and "1013 250300".
2. **A missing word that repeats itself is left half showing if its first half also comes just before it.** Teach
   `{"text": "Pan pan-pan", "meaning": "Urgency", "missing_word": "pan-pan"}`. NOTES.md says that every use in the
   text is blanked, so none of the word "pan-pan" should show, as in "Pan ____". The prompt is "____-pan".
   "Zero zero-zero" asks "____-zero" in the same way. Few real phrases will meet this.

### For the owner to decide
Each of these follows README.md or NOTES.md, and was seen. They could still hurt a user.
- **A number in a context gives itself away beside a slash or a unit.** The missing word "7700" shows in "Codes
  7500/7600/7700", "27" in "Runway 09/27", "270" in "Heading 270°" and "350" in "FL350". Those are usual in
  aviation, and the instructor isn't warned. README.md's advice on contexts has no example with a number.
- **A range that ends below zero loses its minus sign.** For "-10--5", the answer "-10 5" is right, and a fix to
  it keeps the history, while "-10 -5" is wrong.
- **A comma between numbers is marked strictly in one list and loosely in another.** "1, 2, 3" is wrong for
  "1,2,3", while "180270" is right for the headings "180,270".
- **Undoing a split can take a class's cards away with no notice.** If only the split gave its deck a part, the
  class is left with nothing for it, even after it's been taught and has studied it. The undo's reply names
  neither the deck nor the lesson. This is the open question in NOTES.md.
- **A split can give a trainee a card that looks like one they already have.** With "Turn left" in the deck, a
  part "Turn right" is accepted, and the trainee has two cards that ask "Turn ____". Rule 8 reads more widely.

The limits that the owner has already settled are as README.md gives them: "-RA" is "RA", "M.82" is "M82", "hold"
shows in "holds", and an undo doesn't forget an answer.

### What was tried
All of it was over HTTP, against `stet run`. Upgrading an earlier release's database wasn't tried.
- 222 random courses of 70 steps, against a separate model written from NOTES.md. They had chains of fixes, merges,
  splits that name decks and undos, with answers that drift, late answers, and changing decks and lessons. Cards,
  histories and revisits always agreed, and an edit undone at once changed nothing. They only reach levels 0 and 1.
- 150 splits and undos while trainees answered and listed cards, and instructors read phrases and revisits. No
  reply showed half an edit or a part that was kept out, and all 704 answers were there once. Of eight undos of one
  edit at once, one was done.
- Strangers and wrong roles, repeated and shared idempotency keys, and a kill during a merge, with a restart and a
  retry. Malformed bodies and ids, the longest wordings in twelve awkward fillings, and paging through 260 cards.
- About 60 pairs of answers with odd marks, and 20 texts and contexts to blank.
- 500 trainees with 6,000,000 reviews over 3,000 cards. No edit or undo took over 0.6 s. The slowest request, at 2
  to 4 s, was a page of 100 revisits whose lessons each have all 3,000 cards.
