#!/usr/bin/env python3
"""Runs the built program on large weddings, judges what it prints, and times its time limit."""
import itertools
import os
import random
import re
import subprocess
import tempfile
import time

FEATURES = ["near exit", "wheelchair space", "quiet"]


class Wedding:
    def __init__(self):
        self.tables = {}  # name: (seats, features)
        self.households = []  # lists of guests, where one alone goes on a `guests:` line
        self.requests = []  # lines
        self.hidden = {}  # guest: table, in a seating that worked when the wedding was made
        self.order = None  # a seed for shuffling the lines that follow the requests

    def run(self, requests, limit="5m", options=()):
        lines = list(requests)
        for name, (seats, features) in self.tables.items():
            lines.append(f"table {name}: " + ", ".join([str(seats)] + features))
        singles = []
        for members in self.households:
            if len(members) > 1:
                lines.append(f"household {members[0]}: " + ", ".join(members))
            else:
                singles += members
        for at in range(0, len(singles), 7):
            lines.append("guests: " + ", ".join(singles[at : at + 7]))
        if self.order is not None:
            rest = lines[len(requests) :]
            lines[len(requests) :] = random.Random(self.order).sample(rest, len(rest))
        command = [os.environ["PROGRAM"], "-", "--time-limit", limit, *options]
        return subprocess.run(command, input="\n".join(lines), capture_output=True, text=True)

    def add_household(self, size, table=None):
        """Returns the first of its guests."""
        members = [f"G{len(self.households)}x{at}" for at in range(size)]
        self.households.append(members)
        if table:
            self.hidden.update(dict.fromkeys(members, table))
        return members[0]

    def expect_chart(self, requests, limit="5m"):
        result = self.run(requests, limit)
        assert result.returncode == 0, result
        self.judge_chart(requests, result.stdout)

    def judge_chart(self, requests, printed):
        table_of = {}
        for block in printed.split("\n\n"):
            heading, *rows = block.splitlines()
            table = heading.removeprefix("Table ").split(":")[0]
            guests = [guest for row in rows for guest in row.strip().split(": ")[-1].split(", ")]
            assert len(guests) <= self.tables[table][0], block
            assert f": {len(guests):,} of {self.tables[table][0]:,} seat" in heading, block
            assert table not in table_of.values(), table
            for guest in guests:
                assert guest not in table_of, guest
                table_of[guest] = table

        assert set(table_of) == {guest for members in self.households for guest in members}
        for members in self.households:
            assert len({table_of[guest] for guest in members}) == 1, members
        for request in requests:
            kind, guests = request.split(": ")
            tables = [table_of[guest] for guest in guests.split(", ")]
            if kind == "together":
                assert len(set(tables)) == 1, request
            elif kind == "apart":
                assert len(set(tables)) == len(tables), request
            elif kind.startswith("at "):
                assert set(tables) == {kind.removeprefix("at ")}, request
            else:
                feature = kind.removeprefix("needs ")
                assert all(feature in self.tables[table][1] for table in tables), request
        return table_of

    def run_keeping(self, old, limit):
        with tempfile.NamedTemporaryFile("w", dir=".") as chart:
            for table in dict.fromkeys(old.values()):
                chart.write(f"Table {table}:\n")
                chart.writelines(f"  {guest}\n" for guest in old if old[guest] == table)
            chart.flush()
            return self.run(self.requests, limit, ["--keep", chart.name])

    def expect_changes(self, old, limit):
        """Returns the exit code, and how many guests moved."""
        result = self.run_keeping(old, limit)
        assert result.returncode in (0, 6), result
        chart, changes = result.stdout.split("\n\nChanges: ")
        new = self.judge_chart(self.requests, chart)
        moved = [f"  {g}: from {old[g]} to {new[g]}" for g in new if old.get(g, new[g]) != new[g]]
        added = [f"  {g}: new, at {new[g]}" for g in new if g not in old]
        gone = [f"  {g}: gone, was at {old[g]}" for g in old if g not in new]
        heading, *lines = changes.splitlines()
        assert sorted(lines) == sorted(moved + added + gone), changes
        assert heading.startswith(f"{len(moved):,} guest"), heading
        assert heading.endswith("the fewest possible.") == (result.returncode == 0), heading
        return result.returncode, len(moved)

    def named_requests(self, requests, printed):
        conflict = []
        for line in printed.splitlines():
            if line.startswith("  line "):
                number, text = line.removeprefix("  line ").split(": ", 1)
                assert requests[int(number) - 1] == text, line
                conflict.append(text)
        return conflict

    def expect_conflict(self, requests, limit="5m"):
        result = self.run(requests, limit)
        assert result.returncode == 1, result
        conflict = self.named_requests(requests, result.stdout)
        assert self.run(conflict).returncode == 1
        for at in range(len(conflict)):
            self.expect_chart(conflict[:at] + conflict[at + 1 :])
        return conflict


def full_wedding(guest_count, sizes=(1, 2, 2, 2, 3, 4)):
    """Has no spare seat, and only requests that one hidden seating honors."""
    rng, wedding, placed = random.Random(guest_count), Wedding(), []
    ids = itertools.count()
    while sum(map(len, wedding.households)) < guest_count:
        table, free = f"T{len(wedding.tables)}", rng.choice([8, 10])
        features = [feature for feature in FEATURES if rng.random() < 0.3]
        wedding.tables[table] = (free, features)
        while free:
            members = [f"G{next(ids)}" for _ in range(min(free, rng.choice(sizes)))]
            free -= len(members)
            wedding.households.append(members)
            wedding.hidden.update(dict.fromkeys(members, table))
            placed.append((members[0], table))
            if features and rng.random() < 0.3:
                wedding.requests.append(f"needs {rng.choice(features)}: {members[0]}")

    for (guest, table), (other, other_table) in itertools.combinations(placed, 2):
        if rng.random() < (0.1 if table == other_table else 0.01):
            kind = "together" if table == other_table else "apart"
            wedding.requests.append(f"{kind}: {guest}, {other}")
    rng.shuffle(wedding.households)
    rng.shuffle(wedding.requests)
    return wedding


def change_late(wedding, count):
    """Makes some ordinary changes, each to households that no request names yet."""
    rng, old = random.Random(count), wedding.hidden
    named = set(re.findall(r"G\d+", " ".join(wedding.requests)))
    free = [members for members in wedding.households if members[0] not in named]

    def take(is_wanted):
        members = rng.choice([members for members in free if is_wanted(members)])
        free.remove(members)
        return members

    kinds = ["apart", "together", "at", "couple"]
    for number in range(count):
        kind = kinds[(len(old) // 2 + number) % len(kinds)]
        first = take(lambda members: 1 < len(members) < 5)
        table = old[first[0]]
        if kind == "apart":
            neighbor = next(guest for guest in old if old[guest] == table and guest not in first)
            wedding.requests.append(f"apart: {first[0]}, {neighbor}")
            continue
        second = take(lambda members: 1 < len(members) < 5 and old[members[0]] != table)
        if kind == "together":
            wedding.requests.append(f"together: {first[0]}, {second[0]}")
        elif kind == "at":
            wedding.requests.append(f"at {old[second[0]]}: {first[0]}")
        else:  # The seats that come free for the new couple are at two tables.
            first.pop()
            second.pop()
            wedding.households.append([f"New{number}", f"Partner{number}"])


def hard_wedding():
    """Mycielski's graph, whose 95 guests need 7 tables though no three are all kept apart."""
    count, pairs = 2, [(0, 1)]
    for _ in range(5):
        pairs += [(a + count, b) for a, b in pairs] + [(a, b + count) for a, b in pairs]
        pairs += [(a + count, 2 * count) for a in range(count)]
        count = 2 * count + 1
    wedding = Wedding()
    wedding.tables = {f"T{at}": (count, []) for at in range(6)}
    wedding.households = [[f"G{at}"] for at in range(count)]
    wedding.requests = [f"apart: G{a}, G{b}" for a, b in pairs]
    return wedding


def empty_room(seats):
    wedding = Wedding()
    wedding.tables = {f"T{at}": (count, []) for at, count in enumerate(seats)}
    return wedding


def hosted_wedding(seats, host_sizes, family_sizes):
    """Its one request keeps the hosts' households apart."""
    wedding = empty_room(seats)
    wedding.requests = ["apart: " + ", ".join(map(wedding.add_household, host_sizes))]
    for size in family_sizes:
        wedding.add_household(size)
    return wedding


def with_late_hosts(seats, sizes_by_table, hosts_by_table):
    """The first few households at each table of the hidden seating are then to be kept apart."""
    wedding, hosts = empty_room(seats), []
    for table, sizes, count in zip(wedding.tables, sizes_by_table, hosts_by_table):
        hosts += [wedding.add_household(size, table) for size in sizes][:count]
    wedding.requests = ["apart: " + ", ".join(hosts)]
    return wedding


def most_threes(seats, lone_hosts, fours):
    """How many families of 3 fit beside these, if each other table has a host with a partner."""
    best = {(0, 0): 0}  # By the lone hosts and the families of 4 at the tables so far.
    for count in seats:
        before, best = best, {}
        for ((lone, seated), threes), host in itertools.product(before.items(), [1, 2]):
            for more in range((count - host) // 4 + 1):
                key = (lone + (host == 1), seated + more)
                best[key] = max(best.get(key, 0), threes + (count - host - 4 * more) // 3)
    return best[lone_hosts, fours]


def random_seats(rng):
    choices = rng.choice([[8], [10], [8, 10], [6, 8, 10], [6, 8, 10, 12]])
    return rng.choices(choices, k=rng.randint(20, 40))


def random_sizes(rng, total, choices):
    sizes = []
    while sum(sizes) < total:
        sizes.append(min(rng.choice(choices), total - sum(sizes)))
    return sizes


def crowded_hosts(rng, table_count):
    """Says how many hosts each table has. They sit two or three to a table, or else anywhere."""
    places = [table for table in range(table_count) for _ in range(rng.choice([2, 2, 3]))]
    if rng.random() < 0.3:
        rng.shuffle(places)
    del places[table_count - rng.choice([0, 0, 1, 3]) :]
    return [places.count(table) for table in range(table_count)]


for size in [200, 2000]:
    wedding = full_wedding(size)
    wedding.expect_chart(wedding.requests)

# Too many guests want one feature, which takes many requests to show.
wedding = full_wedding(300)
crowd = [f"needs quiet: {members[0]}" for members in wedding.households]
assert len(wedding.expect_conflict(wedding.requests + crowd)) > 10

# A conflict of three is hidden among over a thousand requests.
wedding = full_wedding(1000)
wedding.tables["Extra"] = (3, [])
wedding.households += [["A"], ["B"], ["C"]]
hidden = ["together: A, B", "apart: A, C", "together: B, C"]
requests = wedding.requests[:]
for at, request in enumerate(hidden):
    requests.insert(400 * at + 100, request)
assert wedding.expect_conflict(requests) == hidden

wedding = hard_wedding()
start = time.monotonic()
result = wedding.run(wedding.requests, limit="1s")
assert result.returncode == 3 and result.stdout.startswith("The search ran out of time"), result
assert 1 <= time.monotonic() - start < 10

# Counting shows at once that one guest too many needs the ramp. But every request plays a part,
# and showing that takes a search for each.
wedding = Wedding()
wedding.tables = {"Ramp": (2999, ["ramp"]), "Stairs": (1, [])}
wedding.households = [[f"G{at}"] for at in range(3000)]
requests = [f"needs ramp: G{at}" for at in range(3000)]
start = time.monotonic()
result = wedding.run(requests, limit="2s")
assert result.returncode == 4 and "before it had finished trimming" in result.stdout, result
assert 2 <= time.monotonic() - start < 10
assert wedding.named_requests(requests, result.stdout) == requests

# Long `apart` lines that overlap make for slow work before the search takes its first step.
rng, wedding = random.Random(1), Wedding()
wedding.tables = {f"T{at}": (10, []) for at in range(400)}
guests = [f"G{at}" for at in range(4000)]
wedding.households = [[guest] for guest in guests]
requests = ["apart: " + ", ".join(rng.sample(guests, 250)) for _ in range(120)]
start = time.monotonic()
assert wedding.run(requests, limit="1s").returncode == 3
assert 1 <= time.monotonic() - start < 10

# Three late changes to a wedding with no spare seat are settled quickly, and move few guests.
for sizes in [(1, 2, 2, 2, 3, 4), (2, 2, 2, 2, 2, 2, 3, 4), (2, 3, 3, 4, 4, 5)]:
    for size in range(150, 301, 15):
        wedding = full_wedding(size, sizes)
        change_late(wedding, 3)
        code, moved = wedding.expect_changes(wedding.hidden, limit="5s")
        assert code == 0 and 0 < moved < 30, (sizes, size, code, moved)

# The same goes when `at` lines hold half of the other households in place.
for size in range(150, 301, 15):
    wedding = full_wedding(size)
    change_late(wedding, 3)
    named = set(re.findall(r"G\d+", " ".join(wedding.requests)))
    held = [members[0] for members in wedding.households[:-1:2] if members[0] not in named]
    wedding.requests += [f"at {wedding.hidden[guest]}: {guest}" for guest in held]
    code, moved = wedding.expect_changes(wedding.hidden, limit="5s")
    assert code == 0 and 0 < moved < 30, (size, code, moved)

# A much larger wedding may run out of time, but not with the room reshuffled.
wedding = full_wedding(2000)
del wedding.requests[500:]
change_late(wedding, 3)
assert wedding.expect_changes(wedding.hidden, limit="10s")[1] < 60

# When a quarter of the guests decline, the rest are seated, and nobody has to move.
wedding = full_wedding(2000)
declined = set(random.Random(1).sample(sorted(wedding.hidden), 500))
wedding.requests += [f"declined: {guest.lower()}" for guest in sorted(declined)]
fresh, kept = wedding.run(wedding.requests), wedding.run_keeping(wedding.hidden, limit="5m")
assert fresh.returncode == 0 and kept.returncode == 0, (fresh, kept)
wedding.households = [[g for g in members if g not in declined] for members in wedding.households]
wedding.households = [members for members in wedding.households if members]
requests = [line for line in wedding.requests[:-500] if declined.isdisjoint(re.findall(r"G\d+", line))]
wedding.judge_chart(requests, fresh.stdout)
chart, changes = kept.stdout.split("\n\nChanges: 0 guests moved, the fewest possible.\n")
wedding.judge_chart(requests, chart)
gone = [f"  {guest}: gone, was at {table}" for guest, table in wedding.hidden.items() if guest in declined]
assert changes.splitlines() == gone, changes

# Late requests that conflict get the same answer as they do with no old chart.
wedding = full_wedding(300)
wedding.requests += ["at T0: G0", "at T0: G150", "apart: G0, G150"]
result = wedding.run_keeping(wedding.hidden, limit="5m")
assert (result.returncode, result.stdout) == (1, wedding.run(wedding.requests).stdout), result

# The 95 guests who are hard to seat stay at 7 tables, unless a new household takes one of them. It
# only has another if a household of 100 moves, and it's too hard to prove that it has to.
wedding = hard_wedding()
wedding.tables = {f"T{at}": (95, ["ramp"]) for at in range(7)}
wedding.tables.update({"Hall": (100, ["ramp"]), "Loft": (100, [])})
colors = [0, 1]
while len(colors) < 95:
    colors += colors + [max(colors) + 1]
old = {f"G{at}": f"T{color}" for at, color in enumerate(colors)}
wedding.households += [[f"Old{at}" for at in range(100)], [f"New{at}" for at in range(95)]]
old.update(dict.fromkeys(wedding.households[-2], "Hall"))
wedding.requests += [f"needs ramp: {members[0]}" for members in wedding.households if members[0] != "Old0"]
start = time.monotonic()
assert wedding.expect_changes(old, limit="2s")[0] == 6
assert 2 <= time.monotonic() - start < 10

# Tables that could each hold everyone don't slow it down.
wedding = Wedding()
wedding.tables = {f"T{at}": (10**9, []) for at in range(200)}
wedding.households = [[f"G{at}"] for at in range(3000)]
wedding.requests = ["apart: G0, G200, G400", "at T1: G600", "apart: G600, G1"]
assert wedding.expect_changes({f"G{at}": f"T{at % 200}" for at in range(3000)}, "30s") == (0, 4)

# A roomy wedding with a host for each table gets a chart.
seats = [10] * 5 + [8] * 8 + [6] * 13
wedding = hosted_wedding(seats, [1] * 14 + [2] * 12, [3] * 29 + [4] * 12)
wedding.expect_chart(wedding.requests, limit="5s")

# Thirty hosts who sit two to a table get a table each by fifteen swaps.
wedding = with_late_hosts([8] * 30, [[2] * 4] * 30, [2] * 15 + [0] * 15)
assert wedding.expect_changes(wedding.hidden, limit="5s") == (0, 60)

# With a host for each table, as many families as fit get a chart, and one more gets a conflict.
for seed in range(30):
    rng = random.Random(seed)
    seats = random_seats(rng)
    lone, fours = rng.randint(0, len(seats)), rng.randint(0, len(seats))
    hosts, threes = [1] * lone + [2] * (len(seats) - lone), most_threes(seats, lone, fours)
    wedding = hosted_wedding(seats, hosts, [3] * threes + [4] * fours)
    wedding.order = seed
    wedding.expect_chart(wedding.requests, limit="5s")
    wedding.add_household(3)
    wedding.expect_conflict(wedding.requests, limit="5s")

# In a room that's full of couples, each host too many at a table takes one swap.
for seed in range(20):
    rng = random.Random(seed)
    seats = random_seats(rng)
    hosts = crowded_hosts(rng, len(seats))
    wedding = with_late_hosts(seats, [[2] * (count // 2) for count in seats], hosts)
    wedding.order = seed
    code, moved = wedding.expect_changes(wedding.hidden, limit="5s")
    assert (code, moved) == (0, 4 * sum(count - 1 for count in hosts if count)), (seed, code, moved)

# With households of all sizes, time may run out, but most guests are still in place.
for seed in range(20):
    rng = random.Random(seed)
    seats, spare = random_seats(rng), rng.choice([0, 0, 2])
    sizes = [random_sizes(rng, count - rng.randint(0, spare), [1, 2, 2, 2, 3, 4]) for count in seats]
    wedding = with_late_hosts(seats, sizes, crowded_hosts(rng, len(seats)))
    wedding.order = seed
    moved = wedding.expect_changes(wedding.hidden, limit="1s")[1]
    assert moved < len(wedding.hidden) / 2, (seed, moved, len(wedding.hidden))

# Many long `apart` lines that the old chart already honors don't slow it down.
wedding = with_late_hosts([8] * 248, [[1, 1, 1, 2, 3]] * 248, [0] * 248)
firsts = [members[0] for at in range(5) for members in wedding.households[at::5]]
wedding.requests = ["apart: " + ", ".join(firsts[at : at + 8]) for at in range(0, len(firsts), 8)]
assert wedding.expect_changes(wedding.hidden, limit="5s") == (0, 0)
