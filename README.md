# Editing Cards Mid-Course

An HTTP service, on Postgres, where trainee pilots study aviation English. Each phrase produces up
to three cards: its meaning, a missing word and the correct reply. When an instructor fixes, merges
or splits phrases, the service works out which cards survive, combines their histories, recalculates
every trainee's next review, and says which lessons have to be taught again.

## Running it
`stet build` writes tmp/main. It needs Postgres 14 or later, and creates its own tables. HOST and
PORT default to 127.0.0.1 and 8080. Several copies can share one database.

    export ADMIN_TOKEN=$(openssl rand -hex 16)
    DATABASE_URL=postgres://… tmp/main &    # or, on a development database: kit/bin/with-database tmp/main &

On an empty database, this teaches a phrase, has a trainee answer it, and then splits it:

    api() { curl -s -H "Authorization: Bearer $1" -X "$2" "127.0.0.1:8080$3" ${4:+--json "$4"}; echo; }
    api $ADMIN_TOKEN POST /accounts '{"name": "Ann", "role": "trainee"}'
    ANN=$(api $ADMIN_TOKEN POST /accounts/2/token | cut -d'"' -f4)
    api $ADMIN_TOKEN POST /phrases '{"text": "Hold", "meaning": "Stop", "reply": "Holding"}'
    api $ADMIN_TOKEN POST /decks '{"name": "Basics"}'
    api $ADMIN_TOKEN PUT /decks/1/phrases/1
    api $ADMIN_TOKEN POST /classes '{"name": "Spring intake"}'
    api $ADMIN_TOKEN PUT /classes/1/trainees/2
    api $ADMIN_TOKEN POST /classes/1/lessons '{"title": "Week 1", "deck_id": 1}'
    api $ADMIN_TOKEN POST /lessons/1/taught
    api $ANN POST /cards/2/reviews '{"answer": "holding!"}'
    api $ADMIN_TOKEN POST /phrases/1/split '{"into": [
      {"text": "Hold", "context": "Taxiing", "meaning": "Stop", "reply": "Holding"},
      {"text": "Hold", "context": "Flying", "meaning": "Circle", "reply": "Holding"}]}'
    api $ANN GET /cards                         # Both reply cards have kept her history.
    api $ADMIN_TOKEN GET /classes/1/revisits    # Week 1 didn't teach "Circle".

## Routes
A *wording* is `{text, meaning, missing_word?, reply?, context?}`. Lists come in pages of up to 100:
pass a page's `next` as `?after=`. A write that's repeated with the same `idempotency-key` header is
done once, apart from issuing a token.

| Who | Route | |
|-|-|-|
| Admin | `POST /accounts` | `{name, role}`, where the role is `trainee`, `instructor` or `admin` |
| | `POST /accounts/:id/token` | Issues a token, and ends the last one |
| Instructor or admin | `GET /accounts` | |
| | `POST /phrases`, `GET /phrases/:id`, `GET /phrases` | Takes a wording. The list takes `?search=` and `?deck_id=` |
| | `PATCH /phrases/:id` | **Fixes** the fields that are sent. A null clears an optional one |
| | `POST /merges` | **Merges** `{phrase_ids, into: wording}` |
| | `POST /phrases/:id/split` | **Splits** `{into: [wording, …]}` |
| | `POST /decks`, `GET /decks` | `{name}` |
| | `PUT` or `DELETE /decks/:id/phrases/:phrase_id` | |
| | `POST /classes`, `GET /classes` | `{name}` |
| | `PUT` or `DELETE /classes/:id/trainees/:trainee_id`, `GET /classes/:id/trainees` | |
| | `POST` or `GET /classes/:id/lessons` | `{title, deck_id}` |
| | `POST /lessons/:id/taught` | Gives the class the deck's cards. Send it again after a revisit |
| | `GET /classes/:id/revisits` | The lessons to revisit, each with the edits that led to that, and who made them |
| | `GET /lessons/:id/untaught-cards` | What to teach in that revisit |
| Trainee | `GET /cards` | Soonest first, and then new cards. `?due=true` leaves out those that can wait |
| | `POST /cards/:id/reviews` | Marks `{answer}`, ignoring case and punctuation, and sets the next review |
| | `GET /cards/:id/reviews` | The card's history |

Each of the three edits replies with the resulting `phrases`, the `histories` that each card carries
on, the `ended_card_ids` whose histories stop there, and the `lessons_to_revisit`.

**The spacing rule.** A wrong answer puts a card at level 0, due in ten minutes. A right answer to a
new or due card takes it up a level, and levels 1 to 7 wait 1, 2, 4, 8, 16, 32 and 64 days. A right
answer before a card is due changes nothing. NOTES.md has the finer rules.

## How sure it is
**Proved,** of the functions that make each decision:
- Of the cards before an edit, a new card carries on exactly those of its kind whose answer is the
  same. An unchanged answer is always the same, and one with other letters or digits, once case is
  folded, never is. How punctuation, spaces and symbols compare is only tested.
- A history has each review that was found for it once, in time order, and no others. Finding them
  in the database is only tested.
- The schedule that's worked out from a history follows the spacing rule. Its wait is never more than
  a day longer than the time from the trainee's last mistake, or first review, to their latest review.

**Checked by the database** on each write: a trainee has at most one schedule for a card, a review is
never changed or deleted, and a card only takes on the history of one that has been retired.

**Only tested:** that the routes store those decisions and keep schedules up to date, which lessons
need a revisit, and who may do what. The tests compare the server with a plain model on generated
courses, race edits against answers, and crash it during a merge. test/large_school.py runs the built
program with 1,000 trainees and 3,000 phrases. There the largest merge, of 300,000 reviews, takes
about half a second, and answers wait for it.
