#!/usr/bin/env python3
"""Runs the built server on a large school, and makes and undoes the largest edits while trainees answer."""
import contextlib
import os
import threading
import time

from harness import ADMIN, call, insert_phrases, running_server, sql, timed

TRAINEES, REVIEWS_EACH = int(os.environ.get("TRAINEES", 1000)), int(os.environ.get("REVIEWS_EACH", 10))
PHRASES, ANSWERING = 3000, 8


# One class, with a lesson for every 30 phrases and one for all of them. The first ten phrases are
# duplicates, and every trainee has been getting their cards wrong.
def fill():
    sql(f"""
        insert into account (name, role) select 'trainee', 'trainee' from generate_series(1, {TRAINEES});
        insert into class (name) values ('Everyone');
        insert into enrollment select 1, id from account where role = 'trainee';
        {insert_phrases(PHRASES)};
        insert into deck (name) select 'Deck' from generate_series(0, {PHRASES} / 30);
        insert into deck_phrase select 1, id from phrase union all select 2 + id % ({PHRASES} / 30), id from phrase;
        insert into lesson (class_id, deck_id, title) select 1, id, 'Lesson' from deck order by id;
        alter table review disable trigger user;  -- The schedules below are checked all at once.
        insert into review (id, trainee_id, card_id, reviewed_at, is_correct)
          select card.id * {REVIEWS_EACH} + n, trainee_id, card.id, now() - n * interval '2 days', false
          from enrollment, card, generate_series(1, {REVIEWS_EACH}) n where phrase_id <= 10;
        alter table review enable trigger user;
        insert into schedule
          select card_id, trainee_id, 0, max(reviewed_at) + interval '10 minutes' from review group by 1, 2;
        analyze account, enrollment, phrase, card, card_source, deck_phrase, lesson, review, schedule""")
    for lesson in range(2, PHRASES // 30 + 2):
        call(ADMIN, "POST", f"/lessons/{lesson}/taught")
    timed(ADMIN, "POST", "/lessons/1/taught")


# Each line is as long as it may be, in characters that take the most room in JSON.
def longest_wording(number):
    def padded(start):
        return start.ljust(300, "\U0001039f")  # Ugaritic punctuation, so the answers are unchanged.

    lines = dict(text=f"Hold {number} ", context="x", meaning="Stop", missing_word="Hold", reply="Holding")
    return {name: padded(start) for name, start in lines.items()}


# Answers ten phrases' meanings in turn, whatever has become of them.
def keep_answering(token, first_card, stop, sent, failures):
    try:
        while not stop.wait(0.05) and sent[token] < 900:
            call(token, "POST", f"/cards/{first_card + sent[token] % 10 * 3}/reviews", {"answer": "Go"})
            sent[token] += 1
    except Exception as failure:
        failures.append(failure)


# `sent` counts each trainee's answers. Those who aren't `affected` answer cards that no edit touches.
@contextlib.contextmanager
def answering(sent, affected):
    stop, failures = threading.Event(), []
    threads = [
        threading.Thread(target=keep_answering, args=(t, 1 if t in affected else 31, stop, sent, failures))
        for t in sent
    ]
    for thread in threads:
        thread.start()
    try:
        time.sleep(0.5)
        yield
    finally:
        stop.set()
        for thread in threads:
            thread.join()
    assert not failures, failures


def edit_while_trainees_answer(sent, affected):
    with answering(sent, affected):
        merge = {"phrase_ids": list(range(1, 11)), "into": longest_wording(0)}
        merged = timed(ADMIN, "POST", "/merges", merge)["phrases"][0]
        split = {"into": [longest_wording(n) for n in range(10)]}
        parts = timed(ADMIN, "POST", f"/phrases/{merged['id']}/split", split)["phrases"]
        assert sql(f"select count(*) from schedule where card_id = {parts[9]['cards'][2]['id']}") == str(TRAINEES)
        merge["phrase_ids"] = [part["id"] for part in parts]
        merged = timed(ADMIN, "POST", "/merges", merge)["phrases"][0]
        fixed = timed(ADMIN, "PATCH", f"/phrases/{merged['id']}", {"reply": "Wilco"})

    card = merged["cards"][0]["id"]
    for token in affected:
        reviews = call(token, "GET", f"/cards/{card}/reviews")["reviews"]
        assert len({review["id"] for review in reviews}) == len(reviews) == 10 * REVIEWS_EACH + sent[token]

    # Every answer was wrong, so each schedule is ten minutes after its trainee's latest.
    assert sql(f"""
        select count(*) from schedule join (
          select trainee_id, max(reviewed_at) as latest from review
          where card_id in (select id from card where kind = 'meaning' and phrase_id <= 10)
          group by 1) r using (trainee_id)
        where card_id = {card} and due_at = latest + interval '10 minutes'""") == str(TRAINEES)
    assert len(fixed["lessons_to_revisit"]) == 11
    assert len(timed(ADMIN, "GET", "/classes/1/revisits")["items"]) == 11
    assert len(timed(ADMIN, "GET", "/lessons/1/untaught-cards")["items"]) == 1
    assert len(timed(ADMIN, "GET", "/phrases?deck_id=1&search=hold")["items"]) == 100
    assert len(timed(affected[0], "GET", "/cards?due=true")["items"]) == 100
    timed(affected[0], "POST", f"/cards/{card}/reviews", {"answer": "\U0001039f" * 1000})


# Undoing the second merge is the largest undo: each of 30 cards comes back with 100,000 reviews.
def undo_while_trainees_answer(sent, affected):
    with answering(sent, affected):
        for edit in [4, 3, 2, 1]:
            phrases = timed(ADMIN, "POST", f"/edits/{edit}/undo")["phrases"]

    # Each card has its own reviews again, and the one answer that was sent to the merged card.
    assert [phrase["text"] for phrase in phrases] == [f"Hold {n}" for n in range(1, 11)]
    for token in affected:
        for at, phrase in enumerate(phrases):
            reviews = call(token, "GET", f"/cards/{phrase['cards'][0]['id']}/reviews")["reviews"]
            expected = REVIEWS_EACH + len(range(at, sent[token], 10)) + (token == affected[0])
            assert len({review["id"] for review in reviews}) == len(reviews) == expected
    assert call(ADMIN, "GET", "/classes/1/revisits")["items"] == []


# Each of ten parts names 100 decks. One is a deck that had the phrase, and the other that did gets no part.
def split_into_most_decks():
    whole = call(ADMIN, "GET", "/phrases/1")
    assert whole["deck_ids"] == [1, 3]
    spare = call(ADMIN, "POST", "/decks", {"name": "Spare"})["id"]
    deck_ids = [1, 2, *range(4, 101), spare]
    split = {"into": [{**longest_wording(n), "deck_ids": deck_ids[::-1]} for n in range(10)]}
    made = timed(ADMIN, "POST", "/phrases/1/split", split)
    assert len(deck_ids) == 100 and [part["deck_ids"] for part in made["phrases"]] == [deck_ids] * 10
    assert [lesson["lesson_id"] for lesson in made["lessons_to_revisit"]] == deck_ids[1:-1]
    assert len(timed(ADMIN, "GET", "/classes/1/revisits")["items"]) == 98
    undone = timed(ADMIN, "POST", f"/edits/{made['edit']['id']}/undo")
    assert undone["phrases"][0]["deck_ids"] == [1, 3]
    assert call(ADMIN, "GET", "/classes/1/revisits")["items"] == []


# A full page of the edits that have the most to show, in lines that are the slowest to read.
def list_largest_edits():
    def wording(number):
        lines = dict(text="x", context=f"{number}", meaning="x", missing_word="x", reply="x")
        return {name: end.rjust(300, "\U0001039f") for name, end in lines.items()}

    for _ in range(50):
        phrase = call(ADMIN, "POST", "/phrases", wording(0))
        split = call(ADMIN, "POST", f"/phrases/{phrase['id']}/split", {"into": [wording(n) for n in range(10)]})
        call(ADMIN, "POST", f"/edits/{split['edit']['id']}/undo")
    listed = timed(ADMIN, "GET", "/edits")["items"]
    assert [len(edit["before"]) + len(edit["after"]) for edit in listed] == [11] * 100


# A full page of missing-word cards, whose words and contexts are the slowest to compare.
def list_slowest_contexts(word, context):
    trainee = call(ADMIN, "POST", "/accounts", {"name": "Ann", "role": "trainee"})["id"]
    token = call(ADMIN, "POST", f"/accounts/{trainee}/token")["token"]
    deck, class_id = (call(ADMIN, "POST", path, {"name": "Slow"})["id"] for path in ["/decks", "/classes"])
    call(ADMIN, "PUT", f"/classes/{class_id}/trainees/{trainee}")
    lesson = call(ADMIN, "POST", f"/classes/{class_id}/lessons", {"title": "Slow", "deck_id": deck})["id"]
    call(ADMIN, "POST", f"/lessons/{lesson}/taught")
    wording = dict(text=word, meaning="a", missing_word=word.ljust(300, "\U0001039f"), context=f"{context}{word.upper()}.")
    for _ in range(100):
        phrase = call(ADMIN, "POST", "/phrases", wording)
        call(ADMIN, "PUT", f"/decks/{deck}/phrases/{phrase['id']}")
        call(token, "POST", f"/cards/{phrase['cards'][1]['id']}/reviews", {"answer": word})  # It's now listed first.
    assert [card["context"] for card in timed(token, "GET", "/cards")["items"]] == [f"{context}____."] * 100


with running_server():
    fill()
    tokens = [call(ADMIN, "POST", f"/accounts/{2 + n}/token")["token"] for n in range(ANSWERING)]
    answers_sent = dict.fromkeys(tokens, 0)
    edit_while_trainees_answer(answers_sent, tokens[::2])
    undo_while_trainees_answer(answers_sent, tokens[::2])
    split_into_most_decks()
    list_largest_edits()
    list_slowest_contexts("a", "b " * 149)
    list_slowest_contexts("1", "2b" * 149)
