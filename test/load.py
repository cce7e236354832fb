"""Puts a server for grids.write_city_with_lift's map under load, for test/city.py and slow/floods.py."""
import threading
import time

from grids import CORNER
from harness import CHAIR, ask, connect


def flood(request, addresses, per_second, is_over):
    """Sends the request steadily, from loopback addresses in rotation."""
    start, sent = time.monotonic(), 0
    while not is_over.wait(start + sent / per_second - time.monotonic()):
        high, low = divmod(sent % addresses, 250)
        with connect(f"127.1.{high}.{low + 1}") as client:
            client.send(f"f {request}".encode().ljust(1200))
        sent += 1


def take_short_trips_during_flood(addresses, per_second, seconds, long_trip=f"ROUTE 0 {CORNER} {CHAIR}"):
    """Each short trip comes from an address of its own, and gets the reply that it does alone."""
    trips = [f"ROUTE 0 tower {CHAIR}", f"GUIDE 125250 135270 {CHAIR}"]
    alone = {trip: ask(trip) for trip in trips}
    assert all(reply.startswith(("ARRIVE ", "REST ")) for reply in alone.values()), alone
    is_over, longest = threading.Event(), 0
    flooder = threading.Thread(target=flood, args=(long_trip, addresses, per_second, is_over))
    flooder.start()
    try:
        time.sleep(3)
        for second in range(seconds):
            for index, trip in enumerate(trips):
                start = time.monotonic()
                reply = ask(trip, source=f"127.2.{second}.{index + 1}")
                assert reply == alone[trip], (addresses, per_second, trip, reply)
                longest = max(longest, time.monotonic() - start)
                time.sleep(max(0, start + 0.5 - time.monotonic()))
    finally:
        is_over.set()
        flooder.join()
    print(f"a short trip took up to {longest:.3f} s, with {addresses} addresses at {per_second} a second")
