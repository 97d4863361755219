# Editing Cards Mid-Course

This is an HTTP service where trainee pilots study aviation English, and where instructors can correct
the material in the middle of a course without throwing away what the trainees have learned.

Instructors write *phrases*, put them in *decks*, and teach a deck to a class in a *lesson*. Each phrase
produces up to three *cards*, which ask for its meaning, a missing word and the correct reply. Each answer
that a trainee gives is a *review*, and a card's *history* of reviews decides when it's next due.

When an instructor fixes, merges or splits phrases, a card keeps its history if its answer is unchanged,
apart from case and punctuation. The service works out which cards do, combines their histories,
recalculates every trainee's next review, and says which lessons have to be taught again. An edit can be undone.

## Running it
You need Stet, Postgres 14 or later, and curl. Run these commands in bash, from the top of the project.
They build the server and start it on a new, empty database.

    stet build
    export ADMIN_TOKEN=$(openssl rand -hex 16)
    DATA=$(mktemp -d) kit/bin/with-database tmp/main &> server.log &
    curl -s --retry 30 --retry-delay 1 --retry-connrefused 127.0.0.1:8080/healthz; echo

The next ones teach the phrase "Hold" to a class, and have a trainee named Ann answer its reply card.

    api() { curl -s -H "Authorization: Bearer $1" -X "$2" "127.0.0.1:8080$3" \
      -H "Content-Type: application/json" -d "$4"; echo; }
    api $ADMIN_TOKEN POST /accounts '{"name": "Ann", "role": "trainee"}'
    ANN=$(api $ADMIN_TOKEN POST /accounts/2/token | cut -d'"' -f4)
    api $ADMIN_TOKEN POST /phrases '{"text": "Hold", "meaning": "Stop", "reply": "Holding"}'
    api $ADMIN_TOKEN POST /decks '{"name": "Basics"}'
    api $ADMIN_TOKEN PUT /decks/1/phrases/1
    api $ADMIN_TOKEN POST /classes '{"name": "Spring intake"}'
    api $ADMIN_TOKEN PUT /classes/1/trainees/2
    api $ADMIN_TOKEN POST /classes/1/lessons '{"title": "Week 1", "deck_id": 1}'
    api $ADMIN_TOKEN POST /lessons/1/taught
    api $ANN POST /cards/2/reviews '{"answer": "holding!"}'

"Hold" turns out to have two meanings, so the instructor splits it, looks at the result, and undoes it.

    api $ADMIN_TOKEN POST /phrases/1/split '{"into": [
      {"text": "Hold", "context": "Taxiing", "meaning": "Stop", "reply": "Holding"},
      {"text": "Hold", "context": "Flying", "meaning": "Circle", "reply": "Holding"}]}'
    api $ANN GET /cards                         # Both reply cards have kept her history.
    api $ADMIN_TOKEN GET /classes/1/revisits    # Week 1 didn't teach "Circle".
    api $ADMIN_TOKEN POST /edits/1/undo         # "Hold" is back, with her history.
    kill $!                                     # This stops the server.

To use a database of your own, set DATABASE_URL to its address and run `tmp/main`, which creates its own
tables. Several copies can share one database. HOST and PORT default to 127.0.0.1 and 8080. ADMIN_TOKEN is
the first admin's token, and needs at least 16 bytes. If an earlier release has used the database, read
[Upgrading](#upgrading) first.

## Routes
A caller sends its token as `Authorization: Bearer TOKEN`. A phrase's *wording* is
`{text, meaning, missing_word?, reply?, context?}`. Lists come in pages of up to 100:
pass a page's `next` as `?after=`. A write that's repeated with the same `idempotency-key` header is
done once, apart from issuing a token.

| Who | Route | |
|-|-|-|
| Admin | `POST /accounts` | `{name, role}`, where the role is `trainee`, `instructor` or `admin` |
| | `POST /accounts/:id/token` | Issues a token, and ends the last one. Account 1's is ADMIN_TOKEN, so that gets 409 |
| Instructor or admin | `GET /accounts` | |
| | `POST /phrases`, `GET /phrases/:id`, `GET /phrases` | Takes a wording. The list takes `?search=` and `?deck_id=` |
| | `PATCH /phrases/:id` | **Fixes** the fields that are sent. A null clears an optional one |
| | `POST /merges` | **Merges** `{phrase_ids, into: wording}` |
| | `POST /phrases/:id/split` | **Splits** `{into: [wording, …]}`. Each part may also have `deck_ids` |
| | `GET /edits/:id`, `GET /edits` | What an edit changed. The list is newest first, and takes `?phrase_id=` |
| | `POST /edits/:id/undo` | **Undoes** a fix, merge or split |
| | `POST /decks`, `GET /decks` | `{name}` |
| | `PUT` or `DELETE /decks/:id/phrases/:phrase_id` | |
| | `POST /classes`, `GET /classes` | `{name}` |
| | `PUT` or `DELETE /classes/:id/trainees/:trainee_id`, `GET /classes/:id/trainees` | |
| | `POST` or `GET /classes/:id/lessons` | `{title, deck_id}` |
| | `POST /lessons/:id/taught` | Gives the class the deck's cards. Send it again after a revisit |
| | `GET /classes/:id/revisits` | The lessons to revisit, each with the edits that led to that, and who made them |
| | `GET /lessons/:id/untaught-cards` | What to teach in that revisit |
| Trainee | `GET /cards` | Soonest first, and then new cards. `?due=true` leaves out those that can wait. A missing-word card has its word blanked in the context too |
| | `POST /cards/:id/reviews` | Marks `{answer}`, ignoring case and punctuation, and sets the next review |
| | `GET /cards/:id/reviews` | The card's history |

Each of the four edits replies with the resulting `phrases`, the `histories` that each card carries
on, the `ended_card_ids` whose histories stop there, and the `lessons_to_revisit`.

## How it behaves
NOTES.md has the rules that must always hold, and the finer points of those below.

**The spacing rule.** A wrong answer puts a card at level 0, due in ten minutes. A right answer to a
new or due card takes it up a level, and levels 1 to 7 wait 1, 2, 4, 8, 16, 32 and 64 days. A right
answer before a card is due changes nothing.

**Choosing a part's decks.** A part of a split that has `deck_ids`, as in `{"text": "Hold", "context":
"Flying", "meaning": "Circle", "deck_ids": [2]}`, goes in exactly those decks, even if they didn't have the
old phrase. With `[]` it's in none. Without `deck_ids`, or with a null, it goes in every deck that had the
old phrase. A deck that's given no part just loses that. A part carries on the same histories wherever it
goes, so they're there if it's added to a deck later. A list with more than 100 ids, or with one twice,
gets 400, and an unknown deck gets 404. Adding, fixing and merging don't take `deck_ids`. Undoing the split
gives the old phrase back to a deck that got no part, and not to one that only the split gave a part.

**Seeing and undoing edits.** An edit shows the phrases that it took in `before`, and those that it left
in `after`, each with its id and its wording at the time. Once it's undone it has `undone_by`, and its
undo has `undoes`.

An undo brings back the phrases in `before`, with their ids and wordings, and retires any that the edit
made, whose `replaced_by` then names those. Each card gets its history back, with any answers given since
to it or to a card that carried it on. It may have a new id. NOTES.md says which decks get each phrase,
and which lessons cover it. An undo gets 409 with the code `not_undoable` if the edit is already undone
or is an undo. It gets 409 with `edited_since` if a later edit that isn't
undone took one of the phrases in `after`, so undo several edits last first.

**Cards that look alike.** A split gets 400 with the code `parts_alike` if two parts have the same text
and context, or if their missing-word cards would look alike, as two that ask "Turn ____" do. A context
tells them apart, unless it too is alike once it's blanked.

**Blanks.** A missing-word card's context is blanked by the same rule as its text. A number with no sign is
blanked whatever stands beside it, so "27" is blanked in "09/27", "27L" and "-27". It only stays inside a
longer number, such as 1027, 27.5 or 27,000.

## Known limits
**Some different answers count as the same.** A trainee who types either is marked right, and an edit from
one to the other keeps the history. An answer that hangs on a mark is best put in words, such as "light rain".
- Most marks are only punctuation, even where they carry meaning. "-RA" is the same answer as "RA", "M.82"
  as "M82", and 5' as 5". A decimal point does count, so 118.5 isn't 1185.
- A minus sign straight after a letter doesn't count, even a typeset one, so "ISA−10" is the same as "ISA 10".
- "-10--5" is the same as "-10 5", and a full-width "5％" is the same as "5".
- A list that could be one number, such as "180,270,360", is read as one unless it has spaces. So is the
  start of a list, as in "250,300,1013", where the missing word "300" shows. Write "180, 270, 360".

**Some answers that a person would accept count as different.**
- "1,2,3" isn't the same as "1, 2, 3", and "09/27" isn't the same as "09 / 27".
- The Turkish "kalkış" isn't the same as "KALKIŞ".

**A missing-word card can give its answer away.** Word its text and its context so that they don't.
- The missing word "hold" still shows in "holds", and beside a symbol, as in "<hold>" or "hold=stop". The
  missing word "takeoff" leaves "take off" showing.
- "Pan pan-pan", with the missing word "pan-pan", asks "____-pan".
- A context with no spaces, as in Chinese, can show its missing word.

**There are other limits too.**
- A trainee may have two cards that look alike. Only a split checks for that, and only among its own parts,
  whichever decks they go in. Adding, fixing, merging and undoing don't, since duplicates are allowed.
- An undo doesn't forget the answer that it took away from a card that kept its history, since a review may
  have been given for that answer. So after "take-off" is fixed to "takeoff" and that's undone, a fix to
  "take off" starts the card afresh, though it wouldn't have before.
- Undoing a split can empty a deck that only the split gave a part, and the reply doesn't say so.
- `?search=` takes apostrophes, hyphens and no-break spaces literally, so "pilot's" doesn't find "pilot’s".
- A trainee who asks for a retired card that was never theirs gets an empty history, and one who answers it
  gets 409, where either would get 404 for a current card. A *retired* card is one that an edit took away.
- Some out-of-date statistics in Postgres still slow the revisits. With those from a nearly empty database
  just after a large merge, a list that usually takes a quarter of a second took three seconds.

## Upgrading
Stop any copies of an earlier release before you start this one, and don't go back to them. The release
that could undo edits, but didn't take `deck_ids`, would put phrases in the wrong decks if it undid a split
that names decks. The database refuses some writes from the releases before that one, and they won't start
on it again.

What an earlier release stored still opens, with these differences.
- An edit from a release that couldn't undo has no `before` or `after`, so `?phrase_id=` never finds it.
  Undoing it gets 409 with the code `not_undoable`.
- A stored prompt stays as it is until its phrase's next edit, and may show its answer until then.
  `PATCH /phrases/:id` with `{}` mends that, but see the next point.
- A card may remember an answer that now counts as another, as when "2--3" was fixed to "23". It starts
  afresh at its phrase's next edit, even one that changes nothing.
- Contexts are always blanked by today's rule. So two parts of an earlier split whose contexts differ only in
  their missing numbers now look alike. Parts from before splits were checked may look alike too.
- A stored answer that has only the minus sign U+2212 or the apostrophe U+02BC is the same as an empty one,
  and its phrase's next edit has to replace it.
- The first release kept no record of an answer that a fix overwrote, so those aren't remembered. The
  database checks its schedules when they're next written.

## What's proved and what's only tested
`stet prove` checks the proofs, and `stet test --scripts` runs the tests.

### Proved
The proofs cover the functions that make each decision, whenever those return. Giving them the
right cards, reviews and decks, and storing or showing what they decide, aren't proved for any rule here.
- **Answers.** Two answers are the same if they differ only in case, or in punctuation that's neither in a
  number nor between two. They're never the same if they differ in a letter, a digit, a symbol or a mark that
  counts in a number, such as those in 118.5 and -5. All dashes are taken as one mark there, and curled quotes
  as straight ones. With no punctuation, their words have to be divided alike too. These parts are only tested:
  - Folding case, ignoring invisible characters, and letting a mark stand for a space.
  - Reading U+2212 as a hyphen and U+02BC as an apostrophe.
  - Telling symbols from punctuation, apart from the usual marks and % & # @ + < = > °.
  - Where one number ends and the next begins. That covers commas, several marks in a row, a mark beside a
    fraction, which characters are fractions, and a minus sign or a point that touches a word or another mark.
- **Keeping a history.** After a fix, merge or split, a card carries on an old card's history just if they're
  of one kind, and every answer that the old card remembers is the same as the new one. So no series of those
  edits takes a history to another answer. That this holds through an undo is only tested. What's proved
  there is that a card which comes back remembers just the answers that were looked up for it.
- **Merged histories.** A history has each of its reviews once, in time order, and no others.
- **Schedules.** A schedule follows the spacing rule. The wait after a trainee's latest review is at most a
  day longer than the time from their last mistake, or their first review, to that one.
- **Decks after an undo.** A deck that's as a merge or a split left it gets back just the phrases that it had.
  One that has changed since gets nothing unless the undo takes a phrase from it. Then it gets those that it
  had, or all of the old phrases if it had none. If a split's `deck_ids` added the deck or left it out, and
  it has changed since, whether it gets any is only tested.
- **Blanks.** Once a text is cut into words, blanking leaves no single word showing that is the missing word.
  Other kinds of card keep their context as it's written. That a missing-word card never shows its answer is
  only tested, since it also depends on where the text is cut into words or numbers, on words of several pieces
  such as "take-off", and on blanking both the prompt and the context. So is that the other words are left showing.
- **Cards that look alike.** A split's check never passes two missing-word cards that show exactly the same
  prompt and context. How it judges two that differ at all, if only in case or punctuation, is only tested.

### Checked by the database
The database checks these rules at run time, whichever route writes. None of them is proved, and a write
that breaks one is rolled back.
- A trainee has one schedule for each current card that they have a history for, and no other. It's
  what the spacing rule makes of that history, even if it was copied in a split. That's checked for
  each answer, each edit and each write to a schedule.
- A new card takes on the reviews of exactly the cards of its kind that its edit retired and whose
  answers it remembers, and of all that those had taken on. That never changes afterwards.
- One that an undo brings back has instead the phrase, kind and answer of a card that the undone edit
  retired. It takes on exactly that card's history, and the answers to each card that carried it on.
- An edit is undone once at most.
- A card forgets no answer that it has had. A retired card is never changed, and a review is never
  changed or deleted.
- No token is stored for the first admin, whose only one is ADMIN_TOKEN.

### Only tested
These jobs are tested, and not proved:
- Accepting valid requests, showing the right things in replies, and deciding who may do what.
- Choosing the decks that a merge or a split puts its phrases in, and the cards that a trainee has.
- Finding which lessons need a revisit, and because of which edits.
- Deciding which edits can be undone, and opening what earlier releases stored.

The tests compare the server with a plain model on generated courses, check that an edit undone at once
changes nothing, race edits and undos against answers, list a trainee's cards during a split, and crash the
server during a merge and an undo. One plays a scene with and without a trainee's answer, and finds that a
classmate is sent just the same.

## Speed
test/large_school.py runs the built program with 1,000 trainees and 3,000 phrases. There the largest merge,
of 300,000 reviews, and the largest split each take up to three quarters of a second, and the largest undo
takes a little over one. Trainees' answers wait for them. slow/long_histories.sh makes the same edits with
1,500,000 reviews among 50 trainees.

Contexts are blanked as cards are listed. That adds a few milliseconds to a page, or most of a second if all
100 cards have the slowest wording that we could find.

test/many_edits.py lists the revisits of 20 lessons that each lack 3,000 cards because of 6,000 edits, which
takes about a second with no upkeep of the database. It also checks that other people's edits add next to
nothing to the rows that are read, on databases whose statistics are missing, out of date and fresh.
