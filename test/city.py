#!/usr/bin/env python3
"""Runs the built server on maps the size of a city: 250,000 places and 499,000 segments."""
import random
import time

import grids
from grids import CENTER, CORNER, LONG_ID, MAP
from harness import CHAIR, POWER_CHAIR, ask, connect, serving_afresh, signed
from load import take_short_trips_during_flood


def cross_town(rests, segments):
    here, ending, replies, expected_length = 0, "REST", 0, None
    start = time.monotonic()
    while ending == "REST":
        first, *lines = ask(f"ROUTE {here} {CORNER} {CHAIR}").splitlines()
        assert lines, first
        ending, length_left = first.split()
        assert expected_length in (None, int(length_left)), first
        expected_length = int(length_left)
        for line in lines:
            index, there = map(int, line.split()[:2])
            a, b, length, slope = segments[index]
            assert {here, there} == {a, b} and -8 <= (slope if here == a else -slope) <= 5, line
            here = there
            expected_length -= length
        assert here in rests or ending == "ARRIVE", first
        replies += 1
    assert here == CORNER and expected_length == 0
    print(f"crossed town in {replies} replies and {time.monotonic() - start:.1f} s")


def close_elevator_during_search(verb):
    """A search from the far corner takes about a second. In a scene, it would take no time."""
    route = f"{verb} {CORNER} tower {CHAIR}"
    first = int(ask("STATUS lift").split()[3]) + 1
    for number in range(first, first + 10, 2):
        with connect() as client:  # Replies to one socket show which was sent first.
            client.send(f"r {route}".encode().ljust(1200))
            time.sleep(0.1)
            client.send(f"m {signed(f'MARK lift closed {number}')}".encode().ljust(1200))
            replies = [client.recv(65536).decode() for _ in range(2)]
        stamp = ask("STATUS lift").split()[4]
        assert ask(signed(f"MARK lift open {number + 1} {stamp}")) == f"MARKED lift open {number + 1}\n"
        if replies[0].startswith("m "):
            assert replies == [f"m MARKED lift closed {number}\n", "r NO-ROUTE\nCLOSED lift\n"], replies
            assert ask(route).startswith("REST ")
            return
    raise AssertionError("no mark was saved before its search had ended")


def close_elevator_during_flood():
    assert ask(f"ROUTE 0 tower {CHAIR}") == "ARRIVE 9\nlift tower elevator - 9 0\n"
    number = int(ask("STATUS lift").split()[3]) + 1
    with connect() as flooder:
        for verb in ("ROUTE", "GUIDE") * 1500:
            flooder.send(f"f {verb} 0 {CORNER} {CHAIR}".encode().ljust(1200))
            time.sleep(0.0005)
        time.sleep(0.5)  # The mark mustn't be lost to a full socket buffer.
        start = time.monotonic()
        assert ask(signed(f"MARK lift closed {number}")) == f"MARKED lift closed {number}\n"
        print(f"a mark took {time.monotonic() - start:.3f} s during a flood")
        time.sleep(6)  # By now, every search in the flood has had its 5 seconds.
    assert ask(f"ROUTE 0 tower {CHAIR}") == "NO-ROUTE\nCLOSED lift\n"


def reach_center_with_few_rests():
    """slow/few_rests.py tries more maps and trips."""
    rng = random.Random(2)
    grids.write_map(grids.uneven_rows(rng), grids.draw_rests(rng, 0.005))
    with serving_afresh(MAP):
        reply = ask(f"ROUTE 0 {CENTER} {POWER_CHAIR}")
        assert reply.startswith("REST "), reply


def guide_from_corner_to_corner():
    """One place in 50 is a rest. The search is hardest in a packet of middling size."""
    rng = random.Random(3)
    grids.write_map(grids.named_street_rows(rng), grids.draw_rests(rng, 0.02), LONG_ID)
    trip = f"{LONG_ID} {LONG_ID + CORNER} {CHAIR}"
    with serving_afresh(MAP):
        replies = [ask(f"GUIDE {trip}", size) for size in (1200, 600, 400)]
        routed = ask(f"ROUTE {trip}")
    assert all(reply.startswith("REST ") for reply in [*replies, routed]), [*replies, routed]
    lengths = [int(reply.split()[1]) for reply in replies]
    assert lengths == sorted(lengths) and lengths[0] < int(routed.split()[1]), lengths


def name_closures_along_the_longest_way():
    grids.write_map(grids.elevator_line_rows(), rests=set())
    with serving_afresh(MAP):
        closed = range(0, 1000, 10)
        for elevator in closed:
            assert ask(signed(f"MARK e{elevator} closed 1")).startswith("MARKED ")
        expected = "NO-ROUTE\n"
        for line in (f"CLOSED e{elevator} Piso {250 * elevator}\n" for elevator in closed):
            if len(f"t {expected}{line}") > 1200:
                break
            expected += line
        for verb in ("ROUTE", "GUIDE"):
            assert ask(f"{verb} 0 {CORNER} {CHAIR}") == expected
            assert ask(f"{verb} 0 tower {CHAIR}") == "NO-ROUTE\n"


def use_city_with_lift():
    """These share a server, since its map takes seconds to write and load. Only the last leaves `lift` closed."""
    rests, segments = grids.write_city_with_lift()
    with serving_afresh(MAP):
        cross_town(rests, segments)
        close_elevator_during_search("ROUTE")
        close_elevator_during_search("GUIDE")
        take_short_trips_during_flood(addresses=500, per_second=100, seconds=2)  # slow/floods.py has more.
        close_elevator_during_flood()


use_city_with_lift()
reach_center_with_few_rests()
guide_from_corner_to_corner()
name_closures_along_the_longest_way()
