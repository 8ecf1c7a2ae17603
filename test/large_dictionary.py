#!/usr/bin/env python3
"""Writes a full-sized dictionary through the built server, and prints how long its calls take."""
import http.client
import json
import os
import random
import re
import subprocess
import time

BASIC_WORDS, ENTRIES, PROPOSALS, REVISIONS = 2000, 3000, 400, 100
FORMS = 12  # Every word has as many as it may.
PORT = int(os.environ["PORT"])
PASSWORD = "a-password"


def forms(word):
    return [f"{word}{ending}" for ending in "abcdefghijkl"[:FORMS]]


class Person:
    def __init__(self):
        self.connection = http.client.HTTPConnection("127.0.0.1", PORT, timeout=60)
        self.headers = {"content-type": "application/json", "origin": f"http://127.0.0.1:{PORT}"}

    def call(self, export, is_refused=False, **arguments):
        self.connection.request("POST", f"/_calls/{export}", json.dumps(arguments), self.headers)
        reply = self.connection.getresponse()
        body = reply.read()
        assert reply.status // 100 == (4 if is_refused else 2), (export, reply.status, body[:300])
        if cookies := reply.headers.get_all("set-cookie"):
            self.headers["cookie"] = "; ".join(cookie.split(";")[0] for cookie in cookies)
        return json.loads(body) if body else None

    def timed(self, export, **arguments):
        start = time.monotonic()
        result = self.call(export, **arguments)
        print(f"{export}: {(time.monotonic() - start) * 1000:.0f} ms")
        return result

    def propose(self, word, uses, listed=None):
        wording = {"headword": word, "definition": " ".join(uses), "example": f"A {word}."}
        wording["forms"] = ", ".join(forms(word) if listed is None else listed)
        self.call("proposals/propose", wording=wording)

    def reading(self, word):
        return self.call("proposals/open", word=word)["reading"]


def wait_for(attempt):
    for _ in range(300):
        try:
            if result := attempt():
                return result
        except ConnectionError:
            pass
        time.sleep(0.1)
    raise TimeoutError


def signed_in(email):
    person = Person()
    person.call("account/sign_in", email=email, password=PASSWORD)
    return person


def gather():
    chief = wait_for(lambda: signed_in("chief@example.com"))
    chief.call("people/invite", name="Wren", email="wren@example.com", role="writer")
    link = wait_for(lambda: re.search(r"/reset#([\w.-]+)", open("server.log").read()))
    Person().call("reset/set_password", code=link[1], password=PASSWORD)
    return chief, signed_in("wren@example.com")


def fill(chief, wren):
    draw = random.Random(1)
    basic = [f"basic{n}" for n in range(BASIC_WORDS)]
    chief.timed("vocabulary/add", words=" ".join(basic))
    for start in range(0, BASIC_WORDS, 300):  # That's nearly the most that one paste may have.
        lines = [f"{word} = {', '.join(forms(word))}" for word in basic[start:start + 300]]
        assert chief.timed("vocabulary/add", words="\n".join(lines))["forms_added"] == len(lines) * FORMS

    def words_below(number):
        words = draw.sample(basic, 10) + [f"entry{n}" for n in draw.sample(range(number), min(number, 3))]
        return [draw.choice([word, draw.choice(forms(word))]) for word in words]

    for number in range(ENTRIES):
        wren.propose(f"entry{number}", words_below(number))
        chief.call("proposals/accept", seen=chief.reading(f"entry{number}"))
    for number in range(ENTRIES - REVISIONS, ENTRIES):
        wren.propose(f"entry{number}", words_below(number))
    for number in range(PROPOSALS):
        wren.propose(f"new{number}", words_below(ENTRIES) + [f"new{(number + 1) % PROPOSALS}a"])


def use(chief, wren):
    def depth_of(word):
        return chief.call("words/look_up", word=word)["entry"]["ladder"]["rungs"][0]["depth"]

    last = f"entry{ENTRIES - 1}"
    assert chief.timed("dictionary/browse", search="", letter="", page=1)["entry_count"] == ENTRIES
    assert chief.timed("dictionary/browse", search=f"{last}l", letter="", page=1)["articles"][0]["headword"] == last
    assert sum(len(group["words"]) for group in chief.timed("vocabulary/list")) == BASIC_WORDS
    assert chief.timed("words/look_up", word=f"{last}a")["entry"]["ladder"]["rungs"][-1]["depth"] == 1
    standings = [row["standing"] for row in chief.timed("workshop/overview")["summaries"]]
    assert (standings.count("circular"), standings.count("ready")) == (PROPOSALS, REVISIONS)
    [circle] = chief.timed("proposals/open", word="new0")["check"]["circles"]
    assert len(circle) == PROPOSALS + 1

    chief.timed("vocabulary/make_basic", word="monday", headword="Monday")
    assert chief.timed("vocabulary/correct_capitals", word="basic0", change={"was": "basic0", "now": "Basic0"}) == "Basic0"

    # Every other entry leads to the first, so it can't use one, and making it deeper moves them all.
    wren.propose("entry0", [last])
    refusal = chief.timed("proposals/accept", is_refused=True, seen=chief.reading("entry0"))
    assert "would make a circle" in refusal["message"]
    wren.call("proposals/discard", seen=wren.reading("entry0")["proposal"])
    wren.propose("entry0", ["basic0"], listed=[])
    assert chief.timed("proposals/open", word="entry0")["standing"] == "drops_form"
    wren.call("proposals/discard", seen=wren.reading("entry0")["proposal"])
    for word, uses in [("root", ["basic0"]), ("entry0", ["root"])]:
        wren.propose(word, uses)
        chief.timed("proposals/accept", seen=chief.reading(word))

    # Undoing that moves them all back.
    deeper = depth_of(last)
    chief.timed("words/undo", seen=chief.timed("words/offered_undo", word="entry0"))
    assert depth_of(last) == deeper - 1


def seconds_per_proposal(person):
    times = []
    for _ in range(3):
        start = time.monotonic()
        count = len(person.call("workshop/overview")["summaries"])
        times.append((time.monotonic() - start) / count)
    return min(times)


def revise_everything(wren):
    """Each change reloads every open workshop, so its time mustn't grow faster than its list."""
    before = seconds_per_proposal(wren)
    deepest = [f"entry{n}a" for n in range(ENTRIES - 25, ENTRIES)]
    for number in range(ENTRIES - REVISIONS):
        wren.propose(f"entry{number}", deepest)
    growth = seconds_per_proposal(wren) / before
    assert growth < 4, f"each proposal now takes {growth:.0f} times as long to list"


settings = {**os.environ, "ADMIN_EMAIL": "chief@example.com", "ADMIN_PASSWORD": PASSWORD, "SMTP": "log"}
with open("server.log", "w") as log:
    server = subprocess.Popen([os.environ["PROGRAM"]], env=settings, stdout=log, stderr=log)
    try:
        team = gather()
        fill(*team)
        use(*team)
        revise_everything(team[1])
    finally:
        server.terminate()
        server.wait()
