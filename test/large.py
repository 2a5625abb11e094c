#!/usr/bin/env python3
"""Runs the built program on large weddings, judges what it prints, and times its time limit.

Each function whose name begins with test_ is run. To run only some, give words from their names.
"""
import random
import sys

from judge import (
    expect_changes, expect_chart, expect_conflict, judge_chart, most_threes, named_requests, run,
    run_keeping, running_out_of_time,
)
from weddings import (
    USUAL_SIZES, apart, change_late, crowded_hosts, empty_room, full_wedding, hard_wedding,
    hosted_wedding, random_seats, random_sizes, seated_room, with_late_hosts,
)

# Charts and conflicts


def test_a_wedding_with_no_spare_seat_gets_a_chart():
    for size in [200, 2000]:
        expect_chart(full_wedding(size))


def test_a_crowd_that_wants_one_feature_makes_a_long_conflict():
    wedding = full_wedding(300)
    wedding.requests += [f"needs quiet: {members[0]}" for members in wedding.households]
    assert len(expect_conflict(wedding)) > 10


def test_a_conflict_of_three_is_found_among_a_thousand_requests():
    wedding = full_wedding(1000)
    wedding.add_table(3)
    a, b, c = wedding.add_singles(3)
    conflict = [f"together: {a}, {b}", f"apart: {a}, {c}", f"together: {b}, {c}"]
    for at, request in enumerate(conflict):
        wedding.requests.insert(400 * at + 100, request)
    assert expect_conflict(wedding) == conflict


# The time limit


def test_the_time_limit_stops_a_hard_search():
    wedding = hard_wedding(table_count=6)
    with running_out_of_time(1) as limit:
        result = run(wedding, limit)
    assert result.returncode == 3 and result.stdout.startswith("The search ran out of time"), result


def test_the_time_limit_stops_trimming():
    """Counting shows at once that one guest too many needs the ramp. But every request plays a
    part, and showing that takes a search for each."""
    wedding = empty_room([2999], ["ramp"])
    wedding.add_table(1)
    wedding.requests = [f"needs ramp: {guest}" for guest in wedding.add_singles(3000)]
    with running_out_of_time(2) as limit:
        result = run(wedding, limit)
    assert result.returncode == 4 and "before it had finished trimming" in result.stdout, result
    assert named_requests(wedding, result.stdout) == wedding.requests


def test_the_time_limit_stops_the_work_before_a_search():
    """Long `apart` lines that overlap make for slow work before the search takes its first step."""
    rng, wedding = random.Random(1), empty_room([10] * 400)
    guests = wedding.add_singles(4000)
    wedding.requests = [apart(rng.sample(guests, 250)) for _ in range(120)]
    with running_out_of_time(1) as limit:
        assert run(wedding, limit).returncode == 3


def test_the_time_limit_stops_looking_for_fewer_moves():
    """The 95 guests who are hard to seat stay at 7 tables, unless a new household takes one of
    them. It only has another if a household of 100 moves, and it's too hard to prove that it has
    to."""
    wedding = hard_wedding(table_count=7, features=["ramp"])
    hall = wedding.add_table(100, ["ramp"])
    wedding.add_table(100)
    hard_to_seat = list(wedding.hidden)
    wedding.add_household(100, hall)
    newcomer = wedding.add_household(95)
    wedding.requests += [f"needs ramp: {guest}" for guest in hard_to_seat + [newcomer]]
    with running_out_of_time(2) as limit:
        assert expect_changes(wedding, limit)[0] == 6


# Late changes


def test_three_late_changes_to_a_full_room_are_settled_quickly():
    for sizes in [USUAL_SIZES, (2, 2, 2, 2, 2, 2, 3, 4), (2, 3, 3, 4, 4, 5)]:
        for size in range(150, 301, 15):
            wedding = full_wedding(size, sizes)
            change_late(wedding, 3)
            code, moved = expect_changes(wedding, limit="5s")
            assert code == 0 and 0 < moved < 30, (sizes, size, code, moved)


def test_late_changes_are_settled_quickly_with_half_of_the_households_held_in_place():
    for size in range(150, 301, 15):
        wedding = full_wedding(size)
        change_late(wedding, 3)
        named = wedding.named_guests()
        earlier = wedding.households[:-1]  # The last may be a new couple, who have no place yet.
        held = [members[0] for members in earlier[::2] if members[0] not in named]
        wedding.requests += [f"at {wedding.hidden[guest]}: {guest}" for guest in held]
        code, moved = expect_changes(wedding, limit="5s")
        assert code == 0 and 0 < moved < 30, (size, code, moved)


def test_late_changes_never_reshuffle_a_huge_wedding_even_if_time_runs_out():
    wedding = full_wedding(2000)
    del wedding.requests[500:]
    change_late(wedding, 3)
    assert expect_changes(wedding, limit="10s")[1] < 60


def test_nobody_moves_when_a_quarter_of_the_guests_decline():
    wedding = full_wedding(2000)
    wedding.declined = sorted(random.Random(1).sample(sorted(wedding.hidden), 500))
    expect_chart(wedding)
    kept = run_keeping(wedding)
    assert kept.returncode == 0, kept
    chart, changes = kept.stdout.split("\n\nChanges: 0 guests moved, the fewest possible.\n")
    judge_chart(wedding, chart)
    gone = [(guest, table) for guest, table in wedding.hidden.items() if guest in wedding.declined]
    assert changes.splitlines() == [f"  {guest}: gone, was at {table}" for guest, table in gone]


def test_late_requests_that_conflict_get_the_same_answer_as_with_no_old_chart():
    wedding = full_wedding(300)
    wedding.requests += ["at T0: G0", "at T0: G150", "apart: G0, G150"]
    result = run_keeping(wedding)
    assert (result.returncode, result.stdout) == (1, run(wedding).stdout), result


def test_late_changes_are_not_slowed_by_tables_that_could_each_hold_everyone():
    wedding = empty_room([10**9] * 200)
    for at in range(3000):
        wedding.add_household(1, f"T{at % 200}")
    wedding.requests = ["apart: G0, G200, G400", "at T1: G600", "apart: G600, G1"]
    assert expect_changes(wedding, limit="30s") == (0, 4)


def test_keeping_a_chart_is_not_slowed_by_many_long_apart_lines_that_it_honors():
    wedding, firsts = seated_room([8] * 248, [[1, 1, 1, 2, 3]] * 248)
    for guests in zip(*firsts):  # These have one guest from each table.
        wedding.requests += [apart(guests[at : at + 8]) for at in range(0, len(guests), 8)]
    assert expect_changes(wedding, limit="5s") == (0, 0)


# A host for each table


def test_a_roomy_wedding_with_hosts_gets_a_chart():
    seats = [10] * 5 + [8] * 8 + [6] * 13
    expect_chart(hosted_wedding(seats, [1] * 14 + [2] * 12, [3] * 29 + [4] * 12), limit="5s")


def test_as_many_families_as_fit_beside_the_hosts_get_a_chart_and_one_more_gets_a_conflict():
    for seed in range(30):
        rng = random.Random(seed)
        seats = random_seats(rng)
        lone, fours = rng.randint(0, len(seats)), rng.randint(0, len(seats))
        hosts, threes = [1] * lone + [2] * (len(seats) - lone), most_threes(seats, lone, fours)
        wedding = hosted_wedding(seats, hosts, [3] * threes + [4] * fours)
        wedding.order = seed
        expect_chart(wedding, limit="5s")
        wedding.add_household(3)
        expect_conflict(wedding, limit="5s")


def test_thirty_late_hosts_who_sit_two_to_a_table_take_fifteen_swaps():
    wedding = with_late_hosts([8] * 30, [[2] * 4] * 30, [2] * 15 + [0] * 15)
    assert expect_changes(wedding, limit="5s") == (0, 60)


def test_late_hosts_in_a_room_full_of_couples_take_one_swap_for_each_host_too_many():
    for seed in range(20):
        rng = random.Random(seed)
        seats = random_seats(rng)
        hosts = crowded_hosts(rng, len(seats))
        wedding = with_late_hosts(seats, [[2] * (count // 2) for count in seats], hosts)
        wedding.order = seed
        code, moved = expect_changes(wedding, limit="5s")
        swaps = sum(count - 1 for count in hosts if count)
        assert (code, moved) == (0, 4 * swaps), (seed, code, moved)


def test_late_hosts_among_households_of_all_sizes_leave_most_in_place_even_if_time_runs_out():
    for seed in range(20):
        rng = random.Random(seed)
        seats, spare = random_seats(rng), rng.choice([0, 0, 2])
        sizes = [random_sizes(rng, count - rng.randint(0, spare), USUAL_SIZES) for count in seats]
        wedding = with_late_hosts(seats, sizes, crowded_hosts(rng, len(seats)))
        wedding.order = seed
        moved = expect_changes(wedding, limit="1s")[1]
        assert moved < len(wedding.hidden) / 2, (seed, moved, len(wedding.hidden))


if __name__ == "__main__":
    for name, test in list(globals().items()):
        if name.startswith("test_") and all(word in name for word in sys.argv[1:]):
            test()
