#!/usr/bin/env python3
# Merges an oversubscribed semester, far larger than a real one, with the built program. Then it
# works out the whole program again in exact arithmetic and compares every field, which also checks
# the reading and writing that the library's claims don't cover. It does that three times: with no
# carries or ceilings, with the first semester's carry forwards and an overshoot, and then with
# blocks too.
import json
import math
import os
import random
import subprocess
import sys
from collections import Counter
from fractions import Fraction

PROPOSALS = int(sys.argv[1]) if len(sys.argv) > 1 else 20_000
GRID = 15  # Each region is a square of this many degrees.
MOONS = ["bright", "gray", "dark"]
SEEINGS = ["poor", "average", "steady"]
ORDER = [
    ("bright", "poor"), ("bright", "average"), ("gray", "poor"),
    ("bright", "steady"), ("gray", "average"), ("dark", "poor"),
    ("gray", "steady"), ("dark", "average"), ("dark", "steady"),
]
rng = random.Random(1)


def minutes(hours):
    exact = Fraction(str(hours)) * 60
    return round(exact) if abs(exact - round(exact)) <= Fraction(1, 60_000) else exact


# One figure in four is up to two milliseconds off a whole minute, so half of those are that minute.
def figure(hours):
    if rng.randrange(4) > 0:
        return round(hours, 3)
    return abs(round(hours * 60) / 60 + rng.uniform(-2, 2) / 3_600_000)


# The regions cover the sky, and make_region names each for its corner.
def region_of(target):
    return f"{int(target['ra'] // GRID) * GRID},{int(target['dec'] // GRID) * GRID}"


def make_region(ra, dec):
    most = PROPOSALS / 500
    hours = {moon: {seeing: figure(rng.uniform(0, most)) for seeing in SEEINGS} for moon in MOONS}
    edges = {"ra_from": ra, "ra_to": ra + GRID, "dec_from": dec, "dec_to": dec + GRID}
    return {"name": f"{ra},{dec}", **edges, "hours": hours}


def make_proposal(name):
    targets = [
        {"name": f"t{i}", "ra": rng.randrange(3600) / 10, "dec": rng.randrange(-900, 900) / 10,
         "hours": figure(rng.uniform(0.1, 3))}
        for i in range(rng.randint(1, 8))
    ]
    minimum = figure(sum(target["hours"] for target in targets) * rng.uniform(0.2, 0.9))
    return {"name": name, "moon": rng.choice(MOONS), "seeing": rng.choice(SEEINGS),
            "minimum_hours": minimum, "targets": targets}


def make_partner(name):
    return {"name": name, "share": rng.randint(1, 40),
            "proposals": [make_proposal(f"{name}-{rank}") for rank in range(PROPOSALS // 20)]}


def make_semester():
    regions = [make_region(ra, dec) for ra in range(0, 360, GRID) for dec in range(-90, 90, GRID)]
    return {"regions": regions, "partners": [make_partner(f"P{index}") for index in range(20)]}


# Returns a new semester that carries these balances forward, and has an overshoot. Every third
# partner has its own.
def with_carries_and_ceilings(semester, balances):
    partners = []
    for index, partner in enumerate(semester["partners"]):
        carried = {"carried_minutes": balances[index]["carry_forward_minutes"]}
        own_overshoot = {"overshoot_percent": index * index} if index % 3 == 0 else {}
        partners.append({**partner, **carried, **own_overshoot})
    return {**semester, "partners": partners, "overshoot_percent": 5}


def run(semester):
    with open("large.json", "w") as file:
        json.dump(semester, file)

    command = [os.environ["PROGRAM"], "large.json"]
    subprocess.run(command, check=True, stdout=subprocess.DEVNULL)
    return json.loads(subprocess.check_output(command + ["--json"]))


# Odd minutes go to the largest remainders, and between equal ones to the first listed.
def divide(count, shares):
    exact = {name: Fraction(count * share, sum(shares.values())) for name, share in shares.items()}
    parts = {name: math.floor(exact[name]) for name in shares}
    by_loss = sorted(shares, key=lambda name: parts[name] - exact[name])
    for name in by_loss[:count - sum(parts.values())]:
        parts[name] += 1
    return parts


def amount(sky, count):
    return {"moon": sky[0], "seeing": sky[1], "minutes": count}


# Takes the latest minutes back out of the bookings, and out of what they've taken.
def trim(bookings, taken, excess):
    for booking in reversed(bookings):
        for time in reversed(booking["time"]):
            count = min(excess, time["minutes"])
            time["minutes"] -= count
            taken[(booking["region"], time["moon"], time["seeing"])] -= count
            excess -= count
        booking["time"] = [time for time in booking["time"] if time["minutes"]]


# Works out every field of a proposal's decision, and books it.
def decide(partner, proposal, free, room, block):
    skies = [sky for sky in ORDER if MOONS.index(sky[0]) >= MOONS.index(proposal["moon"])
             and SEEINGS.index(sky[1]) >= SEEINGS.index(proposal["seeing"])]
    wanted, taken, bookings = Counter(), Counter(), []
    for target in proposal["targets"]:
        region, missing, time = region_of(target), math.ceil(minutes(target["hours"])), []
        wanted[region] += missing
        for sky in skies:
            count = min(missing, free[(region, *sky)] - taken[(region, *sky)],
                        room - sum(taken.values()))
            if count > 0:
                time.append(amount(sky, count))
                taken[(region, *sky)] += count
                missing -= count
        bookings.append({"target": target["name"], "region": region, "time": time})

    shortages = [
        {"region": region, "wanted_minutes": count,
         "left": [amount(sky, free[(region, *sky)]) for sky in skies]}
        for region, count in wanted.items() if count > sum(free[(region, *sky)] for sky in skies)
    ]
    requested, found = sum(wanted.values()), sum(taken.values())
    if room < requested:
        shortages.append({"wanted_minutes": requested, "room_minutes": room, "left": []})

    if block and found < requested:
        trim(bookings, taken, found % block)

    minimum, kept = math.ceil(minutes(proposal["minimum_hours"])), sum(taken.values())
    accepted = kept if kept >= minimum else 0
    if minimum <= found and accepted < found:
        shortages.append({"wanted_minutes": requested, "block_minutes": block,
                          "trimmed_to_minutes": found // block * block, "left": []})

    if accepted:
        for slot, count in taken.items():
            free[slot] -= count

    return {
        "partner": partner, "proposal": proposal["name"],
        "verdict": "accepted" if accepted == requested else "partial" if accepted else "rejected",
        "requested_minutes": requested, "minimum_minutes": minimum, "found_minutes": found,
        "accepted_minutes": accepted, "accepted_hours": accepted / 60,
        "bookings": bookings if accepted else [], "shortages": shortages,
    }


# Works out the whole program from the semester alone, and compares every field with the command's.
def check(semester, program):
    regions = semester["regions"]
    partners = {partner["name"]: partner for partner in semester["partners"]}
    shares = {name: partner["share"] for name, partner in partners.items()}
    free = {
        (region["name"], moon, seeing): math.floor(minutes(region["hours"][moon][seeing]))
        for region in regions for moon in MOONS for seeing in SEEINGS
    }
    entitled = divide(sum(free.values()), shares)
    waiting = {name: partner["proposals"][::-1] for name, partner in partners.items()}
    carried = {name: partner.get("carried_minutes", 0) for name, partner in partners.items()}
    got, ceilings = dict.fromkeys(partners, 0), {}
    for name, partner in partners.items():
        percent = partner.get("overshoot_percent", semester.get("overshoot_percent"))
        if percent is not None:
            with_overshoot = (entitled[name] + carried[name]) * (100 + percent) // 100
            ceilings[name] = max(with_overshoot, entitled[name])

    for decision in program["decisions"]:
        name = min((name for name in partners if waiting[name]), key=lambda name: (
            Fraction(got[name] - carried[name], shares[name]), -shares[name]))
        room = ceilings.get(name, math.inf) - got[name]
        expected = decide(name, waiting[name].pop(), free, room, semester.get("block_minutes"))
        assert decision == expected, (decision, expected)
        assert bool(decision["shortages"]) == (decision["verdict"] != "accepted"), decision
        got[name] += decision["accepted_minutes"]

    assert min(free.values()) >= 0 and not any(waiting.values())
    assert all(got[name] <= ceiling for name, ceiling in ceilings.items())
    assert {each["verdict"] for each in program["decisions"]} == {"accepted", "partial", "rejected"}

    earned = divide(sum(got.values()), shares)
    assert program["balances"] == [
        {"partner": name, "entitled_minutes": entitled[name], "carried_minutes": carried[name],
         **({"ceiling_minutes": ceilings[name]} if name in ceilings else {}),
         "accepted_minutes": got[name],
         "balance_minutes": entitled[name] + carried[name] - got[name],
         "carry_forward_minutes": carried[name] + earned[name] - got[name]}
        for name in partners
    ]
    assert sum(balance["carry_forward_minutes"] for balance in program["balances"]) == 0
    assert program["unbooked"] == [
        {"region": name,
         "time": [amount(sky, free[(name, *sky)]) for sky in ORDER if free[(name, *sky)]]}
        for name in (region["name"] for region in regions)
    ]


def main():
    plain = make_semester()
    program = run(plain)
    check(plain, program)

    with_ceilings = with_carries_and_ceilings(plain, program["balances"])
    program = run(with_ceilings)
    check(with_ceilings, program)

    # The ceilings have to have both cut and rejected proposals, or they've hardly been tried.
    assert {each["verdict"] for each in program["decisions"]
            if any("room_minutes" in shortage for shortage in each["shortages"])} \
        == {"partial", "rejected"}

    with_blocks = {**with_ceilings, "block_minutes": 30}
    program = run(with_blocks)
    check(with_blocks, program)

    # Likewise, trimming has to have both cut and rejected proposals that had found their minimum.
    assert {each["verdict"] for each in program["decisions"]
            if each["minimum_minutes"] <= each["found_minutes"] != each["accepted_minutes"]} \
        == {"partial", "rejected"}


main()
