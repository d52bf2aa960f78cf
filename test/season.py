#!/usr/bin/env python3
"""Publishes and signs off a very large railway's year with the built program, and audits it."""
import csv
import json
import os
import random
import subprocess
from collections import Counter
from datetime import date, timedelta
from decimal import Decimal

VOLUNTEERS, ENGINES, TURNS_A_DAY = 500, 8, 6
rng = random.Random(1)


def day(number):
    return str(date(2027, 1, 1) + timedelta(number))


def write(file, headings, rows):
    with open(file, "w", newline="") as sheet:
        csv.writer(sheet).writerows([headings.split(), *rows])


def run(*arguments):
    command = [os.environ["PROGRAM"], *arguments]
    return subprocess.run(command, check=True, stdout=subprocess.PIPE, text=True).stdout


def published():
    with open("published.json") as file:
        return json.load(file, parse_float=Decimal)["crews"]


def can_work(crew, engine):
    rows = [held.get((crew[grade]["name"], engine, grade)) for grade in ["driver", "fireman"]]
    return all(row and row[0] <= crew["turn"]["date"] <= row[1] for row in rows)


def renewed_seats(crew):
    return [grade for grade in ["driver", "fireman"] if grade in crew.get("sign_off", {})]


names = [f"Volunteer {n}" for n in range(VOLUNTEERS)]
engines = [f"Engine {n}" for n in range(ENGINES)]
turns = [(day(d), f"Turn {n}", rng.choice(engines)) for d in range(365) for n in range(TURNS_A_DAY)]
offers = [(name, day(d)) for name in names for d in rng.sample(range(365), rng.randint(5, 150))]
shed = [(name, day(-d), rng.randint(1, 8), "ash") for name in names for d in range(rng.randrange(20))]
held, training = {}, []
for name in names:
    for engine in rng.sample(engines, rng.randint(1, 4)):
        for grade in ["driver", "fireman"]:
            if rng.random() < 0.6:
                teaches = "yes" if rng.random() < 0.1 else "no"
                held[name, engine, grade] = (day(-400), day(rng.randrange(1000)), teaches)
            elif rng.random() < 0.2:
                training.append((name, engine, grade, rng.randint(1, 12)))

write("volunteers.csv", "name", [[name] for name in names])
write("engines.csv", "engine", [[engine] for engine in engines])
write("turns.csv", "date turn engine", turns)
write("availability.csv", "name date", offers)
write("qualifications.csv", "name engine grade from until instructor", [k + v for k, v in held.items()])
write("training.csv", "name engine grade turns", training)
write("shed.csv", "name date hours job", shed)

roster = run("publish", "--new", ".", day(0), day(364))
crews = published()
assert len(crews) > 0.99 * len(turns), "this railway has people for nearly every turn"

credit, working, offered = Counter(), set(), set(offers)
for name, _, hours, _ in shed:
    credit[name] += hours

for crew in crews:
    when, engine = crew["turn"]["date"], crew["turn"]["engine"]
    awards = [crew["driver"], crew["fireman"]]
    for grade in ["driver", "fireman"]:
        start, end, _ = held[crew[grade]["name"], engine, grade]
        assert start <= when <= end, crew

    if trainee := crew.get("trainee"):
        assert held[crew[trainee["grade"]]["name"], engine, trainee["grade"]][2] == "yes", crew
        awards.append(trainee["award"])

    for award in awards:
        shift = (award["name"], when)
        assert shift in offered and shift not in working, crew
        working.add(shift)
        if isinstance(award["reason"], dict):
            assert award["reason"]["credit"] == 8, crew
            credit[award["name"]] -= award["reason"]["credit"]

assert min(credit.values()) >= 0
printed = [line.rsplit(None, 2) for line in roster.split("SHED CREDIT IN HOURS\n")[1].splitlines()[1:]]
assert +Counter({name: Decimal(left) for name, _, left in printed}) == +credit

assert run("publish", ".", day(0), day(364)) == roster and published() == crews

# The shed changes an engine, on a turn whose crew can come along but whose trainee can't.
courses = {course[:3] for course in training}
moved, new_engine = next(
    (crew, engine)
    for crew in crews
    for engine in engines
    if "trainee" in crew
    and (crew["trainee"]["award"]["name"], engine, crew["trainee"]["grade"]) not in courses
    and can_work(crew, engine)
)
duty = (moved["turn"]["date"], moved["turn"]["name"])
write("turns.csv", "date turn engine", [(*duty, new_engine) if t[:2] == duty else t for t in turns])
run("engine", ".", *duty)
moved["turn"]["engine"] = new_engine
del moved["trainee"]
assert published() == crews

# The last turn's driver drops out, and then the whole year is signed off.
last = crews[-1]["turn"]
stand_in = next(
    name
    for (name, engine, grade), (_, end, _) in held.items()
    if (engine, grade) == (last["engine"], "driver")
    and end >= last["date"]
    and (name, last["date"]) in offered - working
)
run("swap", ".", last["date"], last["name"], crews[-1]["driver"]["name"], stand_in)
run("worked", ".", day(0), day(364))
crews = published()
assert crews[-1]["driver"]["name"] == stand_in

ends = {key: date.fromisoformat(end) for key, (_, end, _) in held.items()}
for crew in crews:
    renewals = {}
    for grade in ["driver", "fireman"]:
        key = (crew[grade]["name"], crew["turn"]["engine"], grade)
        end = ends[key]
        if (end - date.fromisoformat(crew["turn"]["date"])).days < 60:
            ends[key] = end.replace(end.year + 1, day=min(end.day, 28) if end.month == 2 else end.day)
            renewals[grade] = {"from": str(end), "to": str(ends[key])}
    assert crew["sign_off"] == {**renewals, "notice_days": 60}, crew

renewed = run("plan", ".", day(0), day(364)).split("RENEWED\n")[1].split("\n\n")[0].splitlines()[1:]
new_ends = sorted(str(end) for key, end in ends.items() if str(end) != held[key][1])
assert [line.split()[-1] for line in renewed] == new_ends

run("reopen", ".", last["date"], last["name"])
del crews[-1]["sign_off"]
assert published() == crews

# A driver had two turns in one notice, and the one that renewed them is reopened.
giver, heir = next(
    (crew, other)
    for crew in crews
    if renewed_seats(crew) == ["driver"]
    for other in crews
    if "sign_off" in other
    and "driver" not in renewed_seats(other)
    and other["driver"]["name"] == crew["driver"]["name"]
    and other["turn"]["engine"] == crew["turn"]["engine"]
    and crew["turn"]["date"] < other["turn"]["date"] <= crew["sign_off"]["driver"]["from"]
)
run("reopen", ".", giver["turn"]["date"], giver["turn"]["name"])
heir["sign_off"]["driver"] = giver.pop("sign_off")["driver"]
assert published() == crews

if os.path.exists("/dev/full"):
    with open("/dev/full", "w") as full:
        command = [os.environ["PROGRAM"], "plan", ".", day(0), day(0)]
        lost = subprocess.run(command, stdout=full, stderr=subprocess.PIPE, text=True)
    assert lost.returncode == 3 and "output was lost" in lost.stderr, lost
