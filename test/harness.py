"""Starts the built server, and talks to it and to its database, for the scripts in this folder."""
import contextlib
import http.client
import json
import os
import subprocess
import time

ADMIN = "a token that only this test uses"


def call(token, method, path, body=None):
    connection = http.client.HTTPConnection("127.0.0.1", int(os.environ["PORT"]), timeout=60)
    headers = {"authorization": f"Bearer {token}", "content-type": "application/json"}
    try:
        connection.request(method, path, body and json.dumps(body), headers)
        reply = connection.getresponse()
        text = reply.read()
    finally:
        connection.close()
    assert reply.status < 300, (method, path, reply.status, text)
    return json.loads(text) if text else None


def timed(token, method, path, body=None):
    start = time.monotonic()
    reply = call(token, method, path, body)
    print(f"{time.monotonic() - start:6.2f} s  {method} {path}", flush=True)
    return reply


def sql(statements):
    command = ["psql", "-qAt", "-v", "ON_ERROR_STOP=1", os.environ["DATABASE_URL"], "-c", statements]
    return subprocess.run(command, check=True, stdout=subprocess.PIPE, text=True).stdout.strip()


OWN_SOURCES = "insert into card_source select id, id from card on conflict do nothing"


# Returns the SQL that adds phrases "Hold 1", "Hold 2" and so on, each with three cards.
def insert_phrases(count):
    return f"""
        with added as (
          insert into phrase (text, meaning, missing_word, reply)
            select 'Hold ' || n, 'Stop', 'Hold', 'Holding' from generate_series(1, {count}) n
            returning *)
        insert into card (phrase_id, kind, prompt, answer)
          select id, kind, text, answer from added, lateral (
            values ('meaning', meaning), ('missing_word', missing_word), ('reply', reply)) c (kind, answer)
          order by id, kind;
        {OWN_SOURCES}"""


def wait_until_up():
    for _ in range(300):
        try:
            return call(ADMIN, "GET", "/decks")
        except ConnectionError:
            time.sleep(0.1)
    raise TimeoutError("the server didn't start")


@contextlib.contextmanager
def running_server():
    server = subprocess.Popen([os.environ["PROGRAM"]], env={**os.environ, "ADMIN_TOKEN": ADMIN})
    try:
        wait_until_up()
        yield
    finally:
        server.terminate()
        server.wait()
