#!/usr/bin/env python3
"""Runs the built program on large weddings, judges what it prints, and times its time limit."""
import itertools
import os
import random
import subprocess
import time

FEATURES = ["near exit", "wheelchair space", "quiet"]


class Wedding:
    def __init__(self):
        self.tables = {}  # name: (seats, features)
        self.households = []  # lists of guests, where one alone goes on a `guests:` line
        self.requests = []  # lines

    def run(self, requests, limit="5m"):
        lines = list(requests)
        for name, (seats, features) in self.tables.items():
            lines.append(f"table {name}: " + ", ".join([str(seats)] + features))
        singles = []
        for members in self.households:
            if len(members) > 1:
                lines.append(f"household {members[0]}: " + ", ".join(members))
            else:
                singles += members
        for at in range(0, len(singles), 7):
            lines.append("guests: " + ", ".join(singles[at : at + 7]))
        command = [os.environ["PROGRAM"], "-", "--time-limit", limit]
        return subprocess.run(command, input="\n".join(lines), capture_output=True, text=True)

    def expect_chart(self, requests):
        result = self.run(requests)
        assert result.returncode == 0, result
        table_of = {}
        for block in result.stdout.split("\n\n"):
            heading, *rows = block.splitlines()
            table = heading.removeprefix("Table ").split(":")[0]
            guests = [guest for row in rows for guest in row.strip().split(": ")[-1].split(", ")]
            assert len(guests) <= self.tables[table][0], block
            assert f": {len(guests):,} of {self.tables[table][0]:,} seat" in heading, block
            assert table not in table_of.values(), table
            for guest in guests:
                assert guest not in table_of, guest
                table_of[guest] = table

        assert set(table_of) == {guest for members in self.households for guest in members}
        for members in self.households:
            assert len({table_of[guest] for guest in members}) == 1, members
        for request in requests:
            kind, guests = request.split(": ")
            tables = [table_of[guest] for guest in guests.split(", ")]
            if kind == "together":
                assert len(set(tables)) == 1, request
            elif kind == "apart":
                assert len(set(tables)) == len(tables), request
            else:
                feature = kind.removeprefix("needs ")
                assert all(feature in self.tables[table][1] for table in tables), request

    def named_requests(self, requests, printed):
        conflict = []
        for line in printed.splitlines():
            if line.startswith("  line "):
                number, text = line.removeprefix("  line ").split(": ", 1)
                assert requests[int(number) - 1] == text, line
                conflict.append(text)
        return conflict

    def expect_conflict(self, requests):
        result = self.run(requests)
        assert result.returncode == 1, result
        conflict = self.named_requests(requests, result.stdout)
        assert self.run(conflict).returncode == 1
        for at in range(len(conflict)):
            self.expect_chart(conflict[:at] + conflict[at + 1 :])
        return conflict


def full_wedding(guest_count):
    """Has no spare seat, and only requests that one hidden seating honors."""
    rng, wedding, placed = random.Random(guest_count), Wedding(), []
    ids = itertools.count()
    while sum(map(len, wedding.households)) < guest_count:
        table, free = f"T{len(wedding.tables)}", rng.choice([8, 10])
        features = [feature for feature in FEATURES if rng.random() < 0.3]
        wedding.tables[table] = (free, features)
        while free:
            members = [f"G{next(ids)}" for _ in range(min(free, rng.choice([1, 2, 2, 2, 3, 4])))]
            free -= len(members)
            wedding.households.append(members)
            placed.append((members[0], table))
            if features and rng.random() < 0.3:
                wedding.requests.append(f"needs {rng.choice(features)}: {members[0]}")

    for (guest, table), (other, other_table) in itertools.combinations(placed, 2):
        if rng.random() < (0.1 if table == other_table else 0.01):
            kind = "together" if table == other_table else "apart"
            wedding.requests.append(f"{kind}: {guest}, {other}")
    rng.shuffle(wedding.households)
    rng.shuffle(wedding.requests)
    return wedding


def hard_wedding():
    """Mycielski's graph, whose 95 guests need 7 tables though no three are all kept apart."""
    count, pairs = 2, [(0, 1)]
    for _ in range(5):
        pairs += [(a + count, b) for a, b in pairs] + [(a, b + count) for a, b in pairs]
        pairs += [(a + count, 2 * count) for a in range(count)]
        count = 2 * count + 1
    wedding = Wedding()
    wedding.tables = {f"T{at}": (count, []) for at in range(6)}
    wedding.households = [[f"G{at}"] for at in range(count)]
    wedding.requests = [f"apart: G{a}, G{b}" for a, b in pairs]
    return wedding


for size in [200, 2000]:
    wedding = full_wedding(size)
    wedding.expect_chart(wedding.requests)

# Too many guests want one feature, which takes many requests to show.
wedding = full_wedding(300)
crowd = [f"needs quiet: {members[0]}" for members in wedding.households]
assert len(wedding.expect_conflict(wedding.requests + crowd)) > 10

# A conflict of three is hidden among over a thousand requests.
wedding = full_wedding(1000)
wedding.tables["Extra"] = (3, [])
wedding.households += [["A"], ["B"], ["C"]]
hidden = ["together: A, B", "apart: A, C", "together: B, C"]
requests = wedding.requests[:]
for at, request in enumerate(hidden):
    requests.insert(400 * at + 100, request)
assert wedding.expect_conflict(requests) == hidden

wedding = hard_wedding()
start = time.monotonic()
result = wedding.run(wedding.requests, limit="1s")
assert result.returncode == 3 and result.stdout.startswith("The search ran out of time"), result
assert 1 <= time.monotonic() - start < 10

# Counting shows at once that one guest too many needs the ramp. But every request plays a part,
# and showing that takes a search for each.
wedding = Wedding()
wedding.tables = {"Ramp": (2999, ["ramp"]), "Stairs": (1, [])}
wedding.households = [[f"G{at}"] for at in range(3000)]
requests = [f"needs ramp: G{at}" for at in range(3000)]
start = time.monotonic()
result = wedding.run(requests, limit="2s")
assert result.returncode == 4 and "before it had finished trimming" in result.stdout, result
assert 2 <= time.monotonic() - start < 10
assert wedding.named_requests(requests, result.stdout) == requests

# Long `apart` lines that overlap make for slow work before the search takes its first step.
rng, wedding = random.Random(1), Wedding()
wedding.tables = {f"T{at}": (10, []) for at in range(400)}
guests = [f"G{at}" for at in range(4000)]
wedding.households = [[guest] for guest in guests]
requests = ["apart: " + ", ".join(rng.sample(guests, 250)) for _ in range(120)]
start = time.monotonic()
assert wedding.run(requests, limit="1s").returncode == 3
assert 1 <= time.monotonic() - start < 10
