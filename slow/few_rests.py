#!/usr/bin/env python3
"""Draws trips across cities with few resting places. Run it on an idle machine, as in

    stet build && PROGRAM=$PWD/tmp/main PORT=7070 slow/few_rests.py
"""
import os
import random
import sys
import tempfile

sys.path.append(os.path.join(os.path.dirname(os.path.abspath(__file__)), "..", "test"))
from grids import CENTER, CORNER, MAP, draw_rests, uneven_rows, write_map
from harness import CHAIR, POWER_CHAIR, ask, serving_afresh


def answer_however_few_the_rests():
    """RETRY means that the server is busy, so a traveler who is the only one asking never gets it.

    GUIDE has to answer too, wherever ROUTE isn't stopped by a lack of rests.
    """
    rng = random.Random(2)
    rows = uneven_rows(rng)
    endings = []
    for share_of_rests in (0.005, 0.003, 0.002, 0.01):
        write_map(rows, draw_rests(rng, share_of_rests))
        trips = [(0, CENTER, POWER_CHAIR, 1200), (0, CORNER, POWER_CHAIR, 1200)]
        for chair in (CHAIR, POWER_CHAIR):
            trips += [(rng.randint(0, CORNER), rng.randint(0, CORNER), chair, size) for size in (800, 1200)]
        with serving_afresh(MAP):
            for start, end, chair, size in trips:
                routed = ask(f"ROUTE {start} {end} {chair}", size).split()
                ending = routed[0]
                assert ending in ("ARRIVE", "REST", "NO-REST", "NO-ROUTE"), (share_of_rests, start, end, ending)
                endings.append(ending)
                if ending != "NO-REST":
                    guided = ask(f"GUIDE {start} {end} {chair}", size).split()
                    assert guided == routed or float(guided[1]) <= float(routed[1]), (share_of_rests, start, end)
    assert endings[0] == "REST" and "NO-REST" in endings, endings


with tempfile.TemporaryDirectory() as folder:
    os.chdir(folder)
    answer_however_few_the_rests()
