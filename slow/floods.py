#!/usr/bin/env python3
"""Takes short trips under the load that README.md gives. Run it on four idle cores, as in

    stet build && PROGRAM=$PWD/tmp/main PORT=7070 slow/floods.py
"""
import os
import sys
import tempfile
import time

sys.path.append(os.path.join(os.path.dirname(os.path.abspath(__file__)), "..", "test"))
from grids import MAP, write_city_with_lift
from harness import serving_afresh
from load import take_short_trips_during_flood

with tempfile.TemporaryDirectory() as folder:
    os.chdir(folder)
    write_city_with_lift()
    with serving_afresh(MAP):
        for addresses, per_second in [(50, 20), (500, 100), (1000, 200)]:
            take_short_trips_during_flood(addresses, per_second, seconds=20)
            time.sleep(5)  # By now, every search in the flood has had its time.
