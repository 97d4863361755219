#!/usr/bin/env python3
"""Lists a class's revisits after thousands of edits, on a database that gets no upkeep."""
import contextlib
import time

from harness import ADMIN, OWN_SOURCES, call, insert_phrases, running_server, sql


# Runs the server on an empty database, where Postgres has no statistics and gathers none.
@contextlib.contextmanager
def fresh_server():
    sql("set client_min_messages = warning; drop schema public cascade; create schema public")
    with running_server():
        tables = sql("select tablename from pg_tables where schemaname = 'public'").split()
        sql("".join(f"alter table {name} set (autovacuum_enabled = false);" for name in tables))
        yield


# So many phrases and fixes would take minutes as requests, each with the database's checks.
def sql_without_checks(statements):
    def triggers(switch):
        return "".join(f"alter table {name} {switch} trigger user;" for name in ["card", "card_source", "edit"])

    sql(f"{triggers('disable')} {statements}; {triggers('enable')}")


# Returns a condition on their ids.
def add_phrases(count):
    first = int(sql("select count(*) + 1 from phrase"))
    sql_without_checks(insert_phrases(count))
    return f"between {first} and {first + count - 1}"


# Makes one edit for each phrase, and returns their ids.
def fix_meanings(phrases, meaning):
    before = int(sql("select count(*) from edit"))
    edit_id = f"{before + 1} + phrase_id - (select min(id) from phrase where id {phrases})"
    sql_without_checks(f"""
        insert into edit (kind, instructor_id, made_at) select 'fix', 1, now() from phrase where id {phrases};
        update phrase set meaning = '{meaning}' where id {phrases};
        update card set retired_by = {edit_id} where phrase_id {phrases} and kind = 'meaning' and retired_by is null;
        insert into card (phrase_id, kind, prompt, answer, made_by)
          select phrase_id, kind, prompt, '{meaning}', retired_by from card where retired_by > {before} order by id;
        {OWN_SOURCES}""")
    return list(range(before + 1, int(sql("select count(*) from edit")) + 1))


# A new class is taught one deck in each of its lessons. Returns the class and the lessons.
def teach(phrases, lesson_count):
    deck, class_id = (call(ADMIN, "POST", path, {"name": "Many"})["id"] for path in ["/decks", "/classes"])
    sql(f"insert into deck_phrase select {deck}, id from phrase where id {phrases}")
    lesson = {"title": "Lesson", "deck_id": deck}
    lessons = [call(ADMIN, "POST", f"/classes/{class_id}/lessons", lesson)["id"] for _ in range(lesson_count)]
    for lesson_id in lessons:
        call(ADMIN, "POST", f"/lessons/{lesson_id}/taught")
    return class_id, lessons


# Returns each lesson, its count of untaught cards and its edits.
def revisits(class_id):
    start = time.monotonic()
    listed = call(ADMIN, "GET", f"/classes/{class_id}/revisits")["items"]
    seconds = time.monotonic() - start
    print(f"{seconds:6.2f} s  {len(listed)} revisits", flush=True)
    assert seconds < 10
    return [(item["id"], item["untaught_cards"], [edit["id"] for edit in item["edits"]]) for item in listed]


@fresh_server()
def fix_a_large_deck_twice():
    phrases = add_phrases(3000)
    class_id, lessons = teach(phrases, 20)
    assert revisits(class_id) == []
    edits = fix_meanings(phrases, "Wait") + fix_meanings(phrases, "Stay")
    assert len(edits) == 6000 and revisits(class_id) == [(lesson, 3000, edits) for lesson in lessons]


# Unlike a time, this is the same on any machine. A connection reports its counts as it ends.
def rows_read_so_far():
    sql("""
        select pg_terminate_backend(pid, 10000) from pg_stat_activity
        where datname = current_database() and usename = current_user and pid <> pg_backend_pid()""")
    return int(sql("""
        select (select sum(seq_tup_read) from pg_stat_user_tables)
          + (select sum(idx_tup_read) from pg_stat_user_indexes)"""))


def rows_read_by(path):
    before = rows_read_so_far()
    call(ADMIN, "GET", path)
    return rows_read_so_far() - before


# Postgres plans by its statistics, which may be missing, out of date or right.
@fresh_server()
def read_only_what_the_class_had(analyzed):
    if analyzed == "while tiny":
        first = add_phrases(1)
        class_id, lessons = teach(first, 1)
        fix_meanings(first, "Wait")
        sql("set client_min_messages = error; analyze")
        for _ in range(50):  # Each connection may now keep the plans that suit tiny tables.
            assert len(call(ADMIN, "GET", f"/classes/{class_id}/revisits")["items"]) == 1

    def measure():
        if analyzed == "each time":
            sql("set client_min_messages = error; analyze")
        assert revisits(class_id) == [(lesson, 500, edits) for lesson in lessons]
        return rows_read_by(f"/classes/{class_id}/revisits"), rows_read_by(f"/lessons/{lessons[0]}/untaught-cards")

    phrases = add_phrases(500)
    class_id, lessons = teach(phrases, 40)
    edits = fix_meanings(phrases, "Wait")
    alone = measure()
    fix_meanings(add_phrases(5000), "Wait")
    others = add_phrases(500)
    teach(others, 5)
    fix_meanings(others, "Wait")
    among_others = measure()
    print(f"analyzed {analyzed}: {alone} rows, and then {among_others}", flush=True)

    # Each lesson has 1,500 cards and 500 edits. It takes a few rows to look at one.
    for lesson_count, before, after in zip([40, 1], alone, among_others):
        assert 0 < before <= lesson_count * 2000 * 10
        assert after <= before * 1.1


for when in ["never", "while tiny", "each time"]:
    read_only_what_the_class_had(when)
fix_a_large_deck_twice()
