# Reviews

## 2027-01-09, at fdf7e72
Two small bugs, both in reading text. None found in histories, schedules, decks, undoing or access.

### Bugs
1. **In a list of three numbers such as "090,180,270", the last two are taken for one number.** NOTES.md says
   that punctuation never joins two numbers, and that a comma which isn't a thousands comma only stands for a
   space. "090,180" isn't a number with a thousands comma, so nor is "090,180,270".
   - Teach `{"text": "Fly heading 180", "meaning": "South", "missing_word": "180", "context": "One of
     090,180,270"}`, and `GET /cards` as the trainee. By rule 7, the missing-word card's context should be "One
     of 090,____,270". It's "One of 090,180,270", which shows the answer. "One of 090,180" is blanked rightly.
   - The text "Of 090,180,270 fly 270", with the missing word "270", should ask "Of 090,180,____ fly ____". It
     asks "Of 090,180,270 fly ____".
   - With the meaning "090,180,270", the answer "090 180270" should be wrong, and a fix to that should start the
     card afresh. It's marked right, and the fix keeps the history. So it is with "1013,250,300" and "1013 250300".
2. **A missing word that repeats itself is left half showing if its first half also comes just before it.** Teach
   `{"text": "Pan pan-pan", "meaning": "Urgency", "missing_word": "pan-pan"}`. NOTES.md says that every use in the
   text is blanked, so none of the word "pan-pan" should show, as in "Pan ____". The prompt is "____-pan".
   "Zero zero-zero" asks "____-zero" in the same way. Few real phrases will meet this.

### For the owner to decide
Each of these follows README.md or NOTES.md, and was seen. They could still hurt a user.
- **A number in a context gives itself away beside a slash or a unit.** The missing word "7700" shows in "Codes
  7500/7600/7700", "27" in "Runway 09/27", "270" in "Heading 270°" and "350" in "FL350". Those are usual in
  aviation, and the instructor isn't warned. README.md's advice on contexts has no example with a number.
- **A range that ends below zero loses its minus sign.** For "-10--5", the answer "-10 5" is right, and a fix to
  it keeps the history, while "-10 -5" is wrong.
- **A comma between numbers is marked strictly in one list and loosely in another.** "1, 2, 3" is wrong for
  "1,2,3", while "180270" is right for the headings "180,270".
- **Undoing a split can take a class's cards away with no notice.** If only the split gave its deck a part, the
  class is left with nothing for it, even after it's been taught and has studied it. The undo's reply names
  neither the deck nor the lesson. This is the open question in NOTES.md.
- **A split can give a trainee a card that looks like one they already have.** With "Turn left" in the deck, a
  part "Turn right" is accepted, and the trainee has two cards that ask "Turn ____". Rule 8 reads more widely.

The limits that the owner has already settled are as README.md gives them: "-RA" is "RA", "M.82" is "M82", "hold"
shows in "holds", and an undo doesn't forget an answer.

### What was tried
All of it was over HTTP, against `stet run`. Upgrading an earlier release's database wasn't tried.
- 222 random courses of 70 steps, against a separate model written from NOTES.md. They had chains of fixes, merges,
  splits that name decks and undos, with answers that drift, late answers, and changing decks and lessons. Cards,
  histories and revisits always agreed, and an edit undone at once changed nothing. They only reach levels 0 and 1.
- 150 splits and undos while trainees answered and listed cards, and instructors read phrases and revisits. No
  reply showed half an edit or a part that was kept out, and all 704 answers were there once. Of eight undos of one
  edit at once, one was done.
- Strangers and wrong roles, repeated and shared idempotency keys, and a kill during a merge, with a restart and a
  retry. Malformed bodies and ids, the longest wordings in twelve awkward fillings, and paging through 260 cards.
- About 60 pairs of answers with odd marks, and 20 texts and contexts to blank.
- 500 trainees with 6,000,000 reviews over 3,000 cards. No edit or undo took over 0.6 s. The slowest request, at 2
  to 4 s, was a page of 100 revisits whose lessons each have all 3,000 cards.

## 2027-01-09, at 3462ade
The code is the same as in the review above, so its two bugs are still there. This one looked at upgrades, at
months of study, at a school with many edits, and at typeset text. It found three more bugs, and none that loses
or miscounts a review.

### Bugs
1. **After many edits, a class's revisits time out.** Add 3,000 phrases, each with three cards, to one deck, and
   teach it to a class in 20 lessons. Fix every phrase's meaning to a new one, and then do that again.
   `GET /classes/1/revisits` should list the 20 lessons (rule 5). It gets 504 after 30 s, each time, also after
   `analyze`. It takes 9 s after the first round of fixes, so twice the edits cost about four times as much.
   - `?limit=1` still works, in 1.8 s. That lesson's `untaught-cards` takes 0.04 s.
   - With 30 lessons that each have their own deck, 100 phrases larger than the last, the same fixes make it 27 s.
   - Edits to phrases that the class never had slow it too. With 40 lessons on a deck of 500 phrases, each fixed
     once, it takes 0.6 s. After 5,000 fixes to phrases in no deck, the same reply takes 5.5 s.
2. **A typeset minus sign straight after a word isn't matched by a hyphen.** Teach the meaning "ISA−10", with the
   minus sign U+2212, as a manual prints it. The answer "ISA-10" should be right, and a fix to it should keep the
   history. NOTES.md says that where they count, all dashes are the same as a minus sign, and "Temperature −5" does
   match "Temperature -5". But "ISA-10" is marked wrong, and so are "ISA -10", "ISA - 10", "ISA 10" and "ISA10", so
   the trainee keeps failing the card. The fix to "ISA-10" starts it afresh.
3. **A minus sign before a fraction such as ½ is dropped.** With the meaning "-½ dot", the answer "½ dot" should be
   wrong, and a fix to it should start the card afresh, since NOTES.md says that a leading minus sign counts. It's
   marked right, and the fix keeps the history. Yet "-½ dot" is wrong for "−½ dot", with U+2212. Likewise "½¾ mile"
   is right for "½-¾ mile", though punctuation should never join two numbers. Few real phrases will meet this.

### For the owner to decide
Each of these was seen, and could be what's wanted.
- **README.md's cure for an old prompt can end a history.** In the first release, merge phrases that mean "take off"
  into "take-off", and fix that to "takeoff". Upgrade, and study it to level 4. `PATCH` with `{}` then starts the card
  afresh, though every review was for "takeoff". NOTES.md allows that, but README.md doesn't warn of it. An undo
  brings the history back.
- **The second release's prompts can show their answer too,** while README.md only warns of the first's. One that
  was stored at be33e21 still asks "090,180 fly ____" for "180", until its phrase is edited.
- **Meanings and contexts in other languages fare worse.** The Turkish "kalkış" isn't "KALKIŞ", nor "İniş" "iniş", so
  such a change of case ends a history. With a full-width percent sign, "5％" is the same as "5" and not as "5%".
  Where words have no spaces, "温度-5度" is the same as "温度5度", and the context "请说hold然后等待" shows "hold".
- **A dash after a bracket hides a number from blanking.** The context "Emergency (code)—7700" shows the missing
  word "7700", since the dash is taken for a minus sign.
- **`?search=` can miss a duplicate that was pasted in.** "pilot's" doesn't find "Pilot’s discretion", and "line up"
  doesn't find those words with a no-break space.

### What was tried
All of it was over HTTP, against the built program on Postgres 15. Time was passed by moving the stored times back.
- About 200 random courses that began on one of the five earlier releases (265cbeb, be33e21, 0a41de8, e262df5 and
  a1b4335), and were upgraded to this one, some through others. They reached every level. No upgrade changed a card,
  a history or a lesson's untaught cards. Each schedule followed the spacing rule, each history had just the reviews
  that the edits' replies promised, and `?due=true` and paging agreed with the full list.
- A repeated idempotency key across an upgrade, starting each earlier release on today's database, and a dump and
  restore.
- Two copies of the server on one database, whose connections were killed every half second while callers retried.
  All 6,338 answers and 239 edits were stored once. Of 160 answers to one card, from 16 callers at once, 100 were taken.
- Up to 50,000 trainees on the edited cards, and up to 3,000,000 reviews in one merge. All edits and undos went
  through. They took up to 3 s with 5,000 trainees and 675,000 reviews, and up to 21 s with 50,000 trainees.
- 60 classes of 41 lessons through 3,000 edits, and one phrase split in ten and undone 100 times.
- About 120 pairs of answers and 40 texts and contexts, with typeset marks and in other scripts, and altered cursors.
