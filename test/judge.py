"""Runs the built program for large.py, and judges what it prints. It's written from SPEC.md and
README.md, and shares nothing with the program."""
import contextlib
import itertools
import os
import subprocess
import tempfile
import time

from weddings import chart_text, guests_in


def run(wedding, limit="5m", options=()):
    command = [os.environ["PROGRAM"], "-", "--time-limit", limit, *options]
    return subprocess.run(command, input=wedding.text(), capture_output=True, text=True)


def run_keeping(wedding, limit="5m"):
    """The old chart is the wedding's hidden seating."""
    with tempfile.NamedTemporaryFile("w", dir=".") as chart:
        chart.write(chart_text(wedding.hidden))
        chart.flush()
        return run(wedding, limit, ["--keep", chart.name])


@contextlib.contextmanager
def running_out_of_time(seconds):
    """Gives a time limit. The block has to use all of it, and stop soon after."""
    start = time.monotonic()
    yield f"{seconds}s"
    elapsed = time.monotonic() - start
    assert seconds <= elapsed < 10, elapsed


def judge_chart(wedding, printed):
    """Returns each guest's table."""
    table_of = {}
    for block in printed.split("\n\n"):
        heading, *rows = block.splitlines()
        table = heading.removeprefix("Table ").split(":")[0]
        guests = [guest for row in rows for guest in row.strip().split(": ")[-1].split(", ")]
        assert len(guests) <= wedding.tables[table][0], block
        assert f": {len(guests):,} of {wedding.tables[table][0]:,} seat" in heading, block
        assert table not in table_of.values(), table
        for guest in guests:
            assert guest not in table_of, guest
            table_of[guest] = table

    declined = set(wedding.declined)

    def tables_of(guests):
        return [table_of[guest] for guest in guests if guest not in declined]

    invited = {guest for members in wedding.households for guest in members}
    assert set(table_of) == invited - declined
    for members in wedding.households:
        assert len(set(tables_of(members))) <= 1, members
    for request in wedding.requests:
        kind, tables = request.split(": ")[0], tables_of(guests_in(request))
        if kind == "together":
            assert len(set(tables)) <= 1, request
        elif kind == "apart":
            assert len(set(tables)) == len(tables), request
        elif kind.startswith("at "):
            assert all(table == kind.removeprefix("at ") for table in tables), request
        else:
            feature = kind.removeprefix("needs ")
            assert all(feature in wedding.tables[table][1] for table in tables), request
    return table_of


def expect_chart(wedding, limit="5m"):
    result = run(wedding, limit)
    assert result.returncode == 0, result
    judge_chart(wedding, result.stdout)


def expect_changes(wedding, limit):
    """Returns the exit code, and how many guests moved from the hidden seating."""
    result = run_keeping(wedding, limit)
    assert result.returncode in (0, 6), result
    chart, changes = result.stdout.split("\n\nChanges: ")
    old, new = wedding.hidden, judge_chart(wedding, chart)
    moved = [f"  {g}: from {old[g]} to {new[g]}" for g in new if old.get(g, new[g]) != new[g]]
    added = [f"  {g}: new, at {new[g]}" for g in new if g not in old]
    gone = [f"  {g}: gone, was at {old[g]}" for g in old if g not in new]
    heading, *lines = changes.splitlines()
    assert sorted(lines) == sorted(moved + added + gone), changes
    assert heading.startswith(f"{len(moved):,} guest"), heading
    assert heading.endswith("the fewest possible.") == (result.returncode == 0), heading
    return result.returncode, len(moved)


def named_requests(wedding, printed):
    conflict = []
    for line in printed.splitlines():
        if line.startswith("  line "):
            number, text = line.removeprefix("  line ").split(": ", 1)
            assert wedding.requests[int(number) - 1] == text, line
            conflict.append(text)
    return conflict


def expect_conflict(wedding, limit="5m"):
    """Returns its requests."""
    result = run(wedding, limit)
    assert result.returncode == 1, result
    conflict = named_requests(wedding, result.stdout)
    assert run(wedding.with_requests(conflict)).returncode == 1
    for at in range(len(conflict)):
        expect_chart(wedding.with_requests(conflict[:at] + conflict[at + 1 :]))
    return conflict


def most_threes(seats, lone_hosts, fours):
    """How many families of 3 fit beside these, if each other table has a host with a partner."""
    best = {(0, 0): 0}  # By the lone hosts and the families of 4 at the tables so far.
    for count in seats:
        before, best = best, {}
        for ((lone, seated), threes), host in itertools.product(before.items(), [1, 2]):
            for more in range((count - host) // 4 + 1):
                key = (lone + (host == 1), seated + more)
                best[key] = max(best.get(key, 0), threes + (count - host - 4 * more) // 3)
    return best[lone_hosts, fours]
