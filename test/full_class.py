#!/usr/bin/env python3
"""Takes the largest class through a term on the built server, and checks the pairs that it gets.

Every student has a twin whose errors are exactly opposite, so the best pairs are known.
Twins also share a name, and for a while half of the class is disabled. Then it cooks 30 rounds.
"""
import http.client
import itertools
import json
import os
import random
import re
import subprocess
import tempfile
import time
import uuid

STUDENTS, TASTINGS, DISHES, ROUNDS = 60, 10, 4, 30
TASTES = ["salt", "sour", "sweet"]
PASSWORD = "a-long-test-password"
PORT = int(os.environ["PORT"])
slowest = {}  # The longest that each call took, in seconds.


class Person:
    cookie = ""

    def call(self, path, is_refused=False, **arguments):
        connection = http.client.HTTPConnection("127.0.0.1", PORT, timeout=30)
        headers = {
            "content-type": "application/json",
            "cookie": self.cookie,
            "idempotency-key": str(uuid.uuid4()),
            "origin": f"http://127.0.0.1:{PORT}",
        }
        connection.request("POST", f"/_calls/{path}", json.dumps(arguments), headers)
        reply = connection.getresponse()
        body = reply.read()
        connection.close()
        assert 400 <= reply.status < 500 if is_refused else reply.status < 300, (path, reply.status, body)
        self.cookie = reply.getheader("set-cookie", self.cookie).split(";")[0]
        return json.loads(body) if body else None


def eventually(attempt):
    deadline = time.monotonic() + 30
    while True:
        try:
            return attempt()
        except (ConnectionError, IndexError):
            if time.monotonic() > deadline:
                raise
            time.sleep(0.05)


def mailed_codes(log):
    with open(log) as file:
        return re.findall(r"\b[a-z0-9]{4}-[a-z0-9]{4}-[a-z0-9]{4}\b(?!-)", file.read())


def sign_up(number, log):
    student = Person()
    name = f"cook {number % (STUDENTS // 2)}"
    account = dict(name=name, email=f"cook{number}@example.com", password=PASSWORD)
    student.call("account/join", **account, code=None)
    student.call("account/join", **account, code=eventually(lambda: mailed_codes(log)[number]))
    return student


def hold_tasting(chef, class_id, students, rng):
    tasting = chef.call("tastings/add", class_id=class_id, title="Tasting")
    dishes = [chef.call("dishes/add", tasting_id=tasting, name="Dish") for _ in range(DISHES)]
    chef.call("tastings/open", id=tasting)
    for dish in dishes:
        for taste in TASTES:
            chef.call("scoring/set", dish_id=dish, taste=taste, score=5)
            for student, twin in zip(students, students[STUDENTS // 2 :]):
                error = rng.randint(-4, 4)
                student.call("scoring/set", dish_id=dish, taste=taste, score=5 + error)
                twin.call("scoring/set", dish_id=dish, taste=taste, score=5 - error)
    chef.call("tastings/close", id=tasting)


def check_misses(chef, class_id, students):
    """Works out each student's biggest misses from their results, tasting by tasting."""
    newest_first = chef.call("tastings/list", class_id=class_id)
    for student in students:
        found = [
            (dish["id"], taste, off_by)
            for tasting in newest_first
            for dish in student.call("results/of_tasting", tasting_id=tasting["id"])["dishes"]
            for taste in TASTES
            if abs(off_by := dish["tasters"][0]["scores"][taste] - dish["chef"][taste]) >= 2
        ]
        found.sort(key=lambda miss: -abs(miss[2]))
        shown = timed(student, "palates/profile", class_id=class_id, student_id=None)["biggest_misses"]
        assert [(it["dish_id"], it["taste"], it["off_by"]) for it in shown["listed"]] == found[:5]
        assert shown["more"] == len(found) - 5


def run_term(log):
    chef = Person()
    eventually(lambda: chef.call("account/sign_in", email="chef@example.com", password=PASSWORD))
    class_id = chef.call("classes/start", name="Full house")
    code = chef.call("roster/code", class_id=class_id)
    students = [sign_up(number, log) for number in range(STUDENTS)]
    for student in students:
        student.call("roster/join", code=code)
    rng = random.Random(1)
    for _ in range(TASTINGS):
        hold_tasting(chef, class_id, students, rng)
    check_misses(chef, class_id, students)

    started = time.monotonic()
    chef.call("seating/suggest", class_id=class_id)
    stations = chef.call("seating/plan", class_id=class_id)["stations"]
    print(f"Suggesting and showing the pairs took {time.monotonic() - started:.2f} s.")
    assert [len(station["cook_ids"]) for station in stations] == [2] * (STUDENTS // 2)
    assert all(station["comparison"]["dish_count"] == TASTINGS * DISHES for station in stations)
    assert all(station["comparison"]["distance_together"] == 0 for station in stations)
    disable_half(chef, class_id, stations)
    rotate(chef, class_id, rng)


def disable_half(chef, class_id, stations):
    leavers = {id for station in stations[::2] for id in station["cook_ids"]}
    for id in leavers:
        chef.call("people/set_disabled", id=id, is_disabled=True)

    started = time.monotonic()
    accounts = chef.call("roster/of_class", class_id=class_id)["accounts"]
    print(f"The roster took {time.monotonic() - started:.3f} s.")
    assert len(accounts) == STUDENTS and all(account["has_namesake"] for account in accounts)
    assert {account["id"] for account in accounts if account["is_disabled"]} == leavers

    plan = chef.call("seating/plan", class_id=class_id)
    refusal = chef.call("lineups/publish", is_refused=True, seen=plan)["message"]
    assert all((f"({it['email']})" in refusal) == it["is_disabled"] for it in accounts), refusal

    chef.call("seating/suggest", class_id=class_id)
    chef.call("lineups/publish", seen=chef.call("seating/plan", class_id=class_id))
    published = chef.call("lineups/published", class_id=class_id)["stations"]
    kept = [station["cook_ids"] for station in stations[1::2]]
    assert sorted(station["cook_ids"] for station in published) == sorted(kept)
    for id in leavers:
        chef.call("people/set_disabled", id=id, is_disabled=False)


def timed(person, path, **arguments):
    started = time.monotonic()
    reply = person.call(path, **arguments)
    slowest[path] = max(slowest.get(path, 0), time.monotonic() - started)
    return reply


def twos_in(stations):
    return {frozenset(two) for it in stations for two in itertools.combinations(it["cook_ids"], 2)}


def rotate(chef, class_id, rng):
    ids = [cook["id"] for cook in chef.call("seating/plan", class_id=class_id)["cooks"]]
    apart = rng.sample(list(itertools.combinations(ids, 2)), 200)
    for one, other in apart:
        timed(chef, "apart/keep", class_id=class_id, one_id=one, other_id=other)
    chef.call("seating/avoid_rounds", class_id=class_id, count=10)

    past = []
    for number in range(ROUNDS + 1):
        # Every other round needs a trio, which is the slowest to search for.
        place = "sitting_out" if number % 2 else "unplaced"
        chef.call("seating/move", class_id=class_id, student_id=ids[0], place=place)
        timed(chef, "seating/suggest", class_id=class_id)
        plan = chef.call("seating/plan", class_id=class_id)
        stations = plan["stations"]
        assert sum(len(it["cook_ids"]) for it in stations) == STUDENTS - number % 2
        assert len(stations) == STUDENTS // 2 - number % 2
        assert not twos_in(stations) & set(map(frozenset, apart))
        assert not any(twos_in(stations) & twos_in(earlier) for earlier in past[-10:])

        timed(chef, "board/notes", class_id=class_id)
        timed(chef, "lineups/publish", seen=plan)
        at = timed(chef, "lineups/published", class_id=class_id)["at"]
        timed(chef, "rounds/finish", class_id=class_id, published_at=at)
        past.append(stations)

    rounds = timed(chef, "rounds/of_class", class_id=class_id)[::-1]
    assert [twos_in(it["stations"]) for it in rounds] == list(map(twos_in, past))
    timed(chef, "roster/of_class", class_id=class_id)
    timed(chef, "apart/classmates", class_id=class_id, student_id=ids[0])
    timed(chef, "rounds/delete", class_id=class_id, id=rounds[-1]["id"])
    for path, seconds in slowest.items():
        print(f"{path} took up to {seconds:.3f} s.")
    assert slowest["seating/suggest"] < 2


with tempfile.TemporaryDirectory() as folder:
    log = os.path.join(folder, "log")
    settings = dict(
        DATA=f"{folder}/data", SMTP="log", ADMIN_EMAIL="chef@example.com", ADMIN_PASSWORD=PASSWORD
    )
    with open(log, "w") as output:
        server = subprocess.Popen(
            [os.environ["PROGRAM"]], env=os.environ | settings, stdout=output, stderr=output
        )
    try:
        run_term(log)
    finally:
        server.terminate()
        server.wait()
