#!/usr/bin/env python3
# Merges an oversubscribed semester, far larger than a real one, with the built program. Then it
# replays the printed decisions against the input in exact arithmetic, which also checks the
# reading, rounding and writing that the library's claims don't cover.
import json
import math
import os
import random
import subprocess
import sys
from fractions import Fraction

PROPOSALS = int(sys.argv[1]) if len(sys.argv) > 1 else 20_000
MOONS = ["bright", "gray", "dark"]
SEEINGS = ["poor", "average", "steady"]
rng = random.Random(1)


def minutes(hours):
    return Fraction(str(hours)) * 60


def region_of(target):
    return f"{int(target['ra'] // 15) * 15},{int(target['dec'] // 15) * 15}"


def make_region(ra, dec):
    most = PROPOSALS / 500
    hours = {moon: {seeing: round(rng.uniform(0, most), 3) for seeing in SEEINGS} for moon in MOONS}
    edges = {"ra_from": ra, "ra_to": ra + 15, "dec_from": dec, "dec_to": dec + 15}
    return {"name": f"{ra},{dec}", **edges, "hours": hours}


def make_proposal(name):
    targets = [
        {"name": f"t{i}", "ra": rng.randrange(3600) / 10, "dec": rng.randrange(-900, 900) / 10,
         "hours": round(rng.uniform(0.1, 3), 3)}
        for i in range(rng.randint(1, 8))
    ]
    minimum = round(sum(target["hours"] for target in targets) * rng.uniform(0.2, 0.9), 3)
    return {"name": name, "moon": rng.choice(MOONS), "seeing": rng.choice(SEEINGS),
            "minimum_hours": minimum, "targets": targets}


regions = [make_region(ra, dec) for ra in range(0, 360, 15) for dec in range(-90, 90, 15)]
partners = {
    f"P{p}": {"name": f"P{p}", "share": rng.randint(1, 40),
              "proposals": [make_proposal(f"P{p}-{rank}") for rank in range(PROPOSALS // 20)]}
    for p in range(20)
}
with open("large.json", "w") as file:
    json.dump({"regions": regions, "partners": list(partners.values())}, file)

command = [os.environ["PROGRAM"], "large.json"]
subprocess.run(command, check=True, stdout=subprocess.DEVNULL)
program = json.loads(subprocess.check_output(command + ["--json"]))

free = {
    (region["name"], moon, seeing): math.floor(minutes(region["hours"][moon][seeing]))
    for region in regions for moon in MOONS for seeing in SEEINGS
}
total = sum(free.values())
waiting = {name: partner["proposals"][::-1] for name, partner in partners.items()}
got = dict.fromkeys(partners, 0)

for decision in program["decisions"]:
    name = decision["partner"]
    assert all(got[name] * partners[other]["share"] <= got[other] * partners[name]["share"]
               for other in partners if waiting[other]), decision
    proposal = waiting[name].pop()
    assert proposal["name"] == decision["proposal"], decision
    assert bool(decision["shortages"]) == (decision["verdict"] != "accepted"), decision
    for shortage in decision["shortages"]:
        assert sum(left["minutes"] for left in shortage["left"]) < shortage["wanted_minutes"]
        for left in shortage["left"]:
            assert left["minutes"] == free[shortage["region"], left["moon"], left["seeing"]]

    booked = 0
    for target, booking in zip(proposal["targets"], decision["bookings"]):
        assert booking["region"] == region_of(target), decision
        for time in booking["time"]:
            assert MOONS.index(time["moon"]) >= MOONS.index(proposal["moon"]), decision
            assert SEEINGS.index(time["seeing"]) >= SEEINGS.index(proposal["seeing"]), decision
            free[booking["region"], time["moon"], time["seeing"]] -= time["minutes"]
            booked += time["minutes"]

    assert booked == decision["accepted_minutes"], decision
    assert booked == 0 or booked >= minutes(proposal["minimum_hours"]), decision
    got[name] += booked

assert min(free.values()) >= 0 and not any(waiting.values())
assert {each["verdict"] for each in program["decisions"]} == {"accepted", "partial", "rejected"}
assert {each["partner"]: each["accepted_minutes"] for each in program["balances"]} == got
shares = sum(partner["share"] for partner in partners.values())
for balance in program["balances"]:
    exact = Fraction(total * partners[balance["partner"]]["share"], shares)
    assert abs(balance["entitled_minutes"] - exact) < 1, balance
