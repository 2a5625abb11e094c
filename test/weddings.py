"""Makes large weddings for large.py, and writes them out as files."""
import dataclasses
import itertools
import random

FEATURES = ["near exit", "wheelchair space", "quiet"]
USUAL_SIZES = (1, 2, 2, 2, 3, 4)


@dataclasses.dataclass
class Wedding:
    tables: dict = dataclasses.field(default_factory=dict)  # name: (seats, features)
    households: list = dataclasses.field(default_factory=list)  # lists of one or more guests
    requests: list = dataclasses.field(default_factory=list)  # lines
    declined: list = dataclasses.field(default_factory=list)  # guests
    hidden: dict = dataclasses.field(default_factory=dict)  # guest: table, before any late change
    order: int = None  # a seed for shuffling the lines of tables and guests
    guests_added: int = 0

    def add_table(self, seats, features=()):
        """Returns its name. A wedding's tables are T0, T1 and so on."""
        name = f"T{len(self.tables)}"
        self.tables[name] = (seats, list(features))
        return name

    def add_household(self, size, table=None):
        """Returns the first of its guests. A wedding's guests are G0, G1 and so on."""
        members = [f"G{self.guests_added + at}" for at in range(size)]
        self.guests_added += size
        self.households.append(members)
        if table:
            self.hidden.update(dict.fromkeys(members, table))
        return members[0]

    def add_singles(self, count):
        return [self.add_household(1) for _ in range(count)]

    def with_requests(self, requests):
        return dataclasses.replace(self, requests=requests)

    def named_guests(self):
        return {guest for request in self.requests for guest in guests_in(request)}

    def text(self):
        """The requests come first, so that each one's line number is its place in their list."""
        lines, singles = [], []
        for name, (seats, features) in self.tables.items():
            lines.append(f"table {name}: " + ", ".join([str(seats)] + features))
        for members in self.households:
            if len(members) > 1:
                lines.append(f"household {members[0]}: " + ", ".join(members))
            else:
                singles += members
        for at in range(0, len(singles), 7):
            lines.append("guests: " + ", ".join(singles[at : at + 7]))
        if self.order is not None:
            lines = random.Random(self.order).sample(lines, len(lines))
        declines = [f"declined: {guest.lower()}" for guest in self.declined]
        return "\n".join(self.requests + declines + lines)


def guests_in(request):
    return request.split(": ")[1].split(", ")


def apart(guests):
    return "apart: " + ", ".join(guests)


def chart_text(seating):
    lines = []
    for table in dict.fromkeys(seating.values()):
        lines.append(f"Table {table}:\n")
        lines += [f"  {guest}\n" for guest in seating if seating[guest] == table]
    return "".join(lines)


def empty_room(seats, features=()):
    wedding = Wedding()
    for count in seats:
        wedding.add_table(count, features)
    return wedding


def seated_room(seats, sizes_by_table):
    """Returns a wedding with no requests, and the first guest of each table's households."""
    wedding = empty_room(seats)
    firsts = [
        [wedding.add_household(size, table) for size in sizes]
        for table, sizes in zip(wedding.tables, sizes_by_table)
    ]
    return wedding, firsts


def full_wedding(guest_count, sizes=USUAL_SIZES):
    """Has no spare seat, and only requests that one hidden seating honors."""
    rng, wedding, placed = random.Random(guest_count), Wedding(), []
    while wedding.guests_added < guest_count:
        free = rng.choice([8, 10])
        features = [feature for feature in FEATURES if rng.random() < 0.3]
        table = wedding.add_table(free, features)
        while free:
            size = min(free, rng.choice(sizes))
            free -= size
            guest = wedding.add_household(size, table)
            placed.append((guest, table))
            if features and rng.random() < 0.3:
                wedding.requests.append(f"needs {rng.choice(features)}: {guest}")

    for (guest, table), (other, other_table) in itertools.combinations(placed, 2):
        if rng.random() < (0.1 if table == other_table else 0.01):
            kind = "together" if table == other_table else "apart"
            wedding.requests.append(f"{kind}: {guest}, {other}")
    rng.shuffle(wedding.households)
    rng.shuffle(wedding.requests)
    return wedding


def change_late(wedding, count):
    """Makes some ordinary changes, each to households that no request names yet."""
    rng, old, named = random.Random(count), wedding.hidden, wedding.named_guests()
    free = [members for members in wedding.households if members[0] not in named]

    def take(is_wanted):
        members = rng.choice([members for members in free if is_wanted(members)])
        free.remove(members)
        return members

    kinds = ["apart", "together", "at", "couple"]
    for number in range(count):
        kind = kinds[(len(old) // 2 + number) % len(kinds)]
        first = take(lambda members: 1 < len(members) < 5)
        table = old[first[0]]
        if kind == "apart":
            neighbor = next(guest for guest in old if old[guest] == table and guest not in first)
            wedding.requests.append(apart([first[0], neighbor]))
            continue
        second = take(lambda members: 1 < len(members) < 5 and old[members[0]] != table)
        if kind == "together":
            wedding.requests.append(f"together: {first[0]}, {second[0]}")
        elif kind == "at":
            wedding.requests.append(f"at {old[second[0]]}: {first[0]}")
        else:  # The seats that come free for the new couple are at two tables.
            first.pop()
            second.pop()
            wedding.add_household(2)


def hard_wedding(table_count, features=()):
    """Mycielski's graph, whose 95 guests need 7 tables though no three are all kept apart. Its
    hidden seating uses the first 7."""
    colors, pairs = [0, 1], [(0, 1)]
    for _ in range(5):
        count = len(colors)
        pairs += [(a + count, b) for a, b in pairs] + [(a, b + count) for a, b in pairs]
        pairs += [(a + count, 2 * count) for a in range(count)]
        colors += colors + [max(colors) + 1]
    wedding = empty_room([len(colors)] * table_count, features)
    guests = [wedding.add_household(1, f"T{color}") for color in colors]
    wedding.requests = [apart([guests[a], guests[b]]) for a, b in pairs]
    return wedding


def hosted_wedding(seats, host_sizes, family_sizes):
    """Its one request keeps the hosts' households apart."""
    wedding = empty_room(seats)
    wedding.requests = [apart(map(wedding.add_household, host_sizes))]
    for size in family_sizes:
        wedding.add_household(size)
    return wedding


def with_late_hosts(seats, sizes_by_table, hosts_by_table):
    """The first few households at each table of the hidden seating are then to be kept apart."""
    wedding, firsts = seated_room(seats, sizes_by_table)
    hosts = [host for guests, count in zip(firsts, hosts_by_table) for host in guests[:count]]
    wedding.requests = [apart(hosts)]
    return wedding


def random_seats(rng):
    choices = rng.choice([[8], [10], [8, 10], [6, 8, 10], [6, 8, 10, 12]])
    return rng.choices(choices, k=rng.randint(20, 40))


def random_sizes(rng, total, choices):
    sizes = []
    while sum(sizes) < total:
        sizes.append(min(rng.choice(choices), total - sum(sizes)))
    return sizes


def crowded_hosts(rng, table_count):
    """Says how many hosts each table has. They sit two or three to a table, or else anywhere."""
    places = [table for table in range(table_count) for _ in range(rng.choice([2, 2, 3]))]
    if rng.random() < 0.3:
        rng.shuffle(places)
    del places[table_count - rng.choice([0, 0, 1, 3]) :]
    return [places.count(table) for table in range(table_count)]
