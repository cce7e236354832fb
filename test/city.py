#!/usr/bin/env python3
"""Runs the built server on maps the size of a city: 250,000 places and 499,000 segments."""
import contextlib
import hmac
import os
import random
import socket
import subprocess
import threading
import time

SIDE = 500
CORNER = SIDE * SIDE - 1
CENTER = (SIDE + 1) * SIDE // 2
LONG_ID = 1_000_000_000
KEY = "a key that is only for tests"
PORT = int(os.environ["PORT"])
CHAIR = "slope_up=5 slope_down=8 curb_up=20 curb_down=50 width=800 cobbles=flat"
POWER_CHAIR = "slope_up=15 slope_down=15 curb_up=50 curb_down=50 width=900 cobbles=rough"
SEGMENTS_HEADER = "id,from,to,kind,elevator,length,slope_up,slope_down,curb_up,curb_down,width,cobbles,name\n"


def grid_ends():
    ends = [(place, place + 1) for place in range(SIDE * SIDE) if (place + 1) % SIDE]
    return ends + [(place, place + SIDE) for place in range(SIDE * SIDE - SIDE)]


def write_places(rng, share_of_rests, first_id=0):
    """Writes the grid's places, and a tower. Returns the grid's resting places."""
    rests = {place for place in range(SIDE * SIDE) if rng.random() < share_of_rests}
    with open("map/places.csv", "w") as file:
        file.write("id,latitude,longitude,rest\ntower,38.7,-9.2,yes\n")
        for place in range(SIDE * SIDE):
            row, column = divmod(place, SIDE)
            file.write(f"{first_id + place},{38.7 + row / 5000:.4f},{column / 5000 - 9.2:.4f},{place in rests}\n")
    return rests


def write_map():
    """Writes a grid, and a tower that only an elevator reaches. Returns the grid's details."""
    rng = random.Random(1)
    rests = write_places(rng, 0.02)
    segments = [(a, b, rng.randint(5, 60), round(rng.gauss(0, 4))) for a, b in grid_ends()]
    with open("map/segments.csv", "w") as file:
        file.write(SEGMENTS_HEADER + "lift,0,tower,elevator,lift,9,0,0,0,0,900,none,\n")
        for index, (a, b, length, slope) in enumerate(segments):
            file.write(f"{index},{a},{b},sidewalk,,{length},{max(slope, 0)},{max(-slope, 0)},")
            file.write(f"0,0,1500,flat,Rua {a // SIDE}\n")
    return rests, segments


def write_uneven_segments(rng):
    """Their lengths and names vary, so the shortest way to a place seldom has the fewest bytes."""
    with open("map/segments.csv", "w") as file:
        file.write(SEGMENTS_HEADER)
        for index, (a, b) in enumerate(grid_ends()):
            length, slope = 1 + rng.expovariate(1 / 30), round(rng.gauss(0, 4))
            name = "" if rng.random() < 0.6 else "Rua " + "x" * rng.randint(3, 35)
            file.write(f"{index},{a},{b},sidewalk,,{length:.1f},{max(slope, 0)},{max(-slope, 0)},")
            file.write(f"0,0,1500,flat,{name}\n")


def write_named_streets(rng):
    """Each row and column is a street, so most segments can join a line. Ids have 10 digits."""
    with open("map/segments.csv", "w") as file:
        file.write(SEGMENTS_HEADER)
        for index, (a, b) in enumerate(grid_ends()):
            length, slope = rng.randint(5, 60), round(rng.gauss(0, 4))
            name = f"Rua {a // SIDE}" if b == a + 1 else f"Avenida {a % SIDE}"
            file.write(f"{LONG_ID + index},{LONG_ID + a},{LONG_ID + b},sidewalk,,{length},")
            file.write(f"{max(slope, 0)},{max(-slope, 0)},0,0,1500,flat,{name}\n")


def write_elevator_line():
    """One way winds through every place, and every 250 of its segments are one elevator."""
    with open("map/segments.csv", "w") as file:
        file.write(SEGMENTS_HEADER)
        for place in range(CORNER):
            file.write(f"{place},{place},{place + 1},elevator,e{place // 250},9,0,0,0,0,900,none,Piso {place}\n")


@contextlib.contextmanager
def serving(*options):
    subprocess.run("sha256sum places.csv segments.csv > SHA256SUMS", shell=True, cwd="map", check=True)
    command = [os.environ["PROGRAM"], "--listen", f"127.0.0.1:{PORT}", "--map", "map", "--data", "data", *options]
    if not os.path.exists("data"):
        command.append("--first-start")
    server = subprocess.Popen(command, env={**os.environ, "OPERATOR_KEY": KEY}, stdout=subprocess.PIPE)
    try:
        assert server.stdout.readline().startswith(b"listening")
        yield
        server.terminate()
        assert server.wait(10) == 0
    finally:
        server.kill()


def connect(source="127.0.0.1"):
    client = socket.socket(type=socket.SOCK_DGRAM)
    client.bind((source, 0))
    client.connect(("127.0.0.1", PORT))
    client.settimeout(20)
    return client


def ask(request, size=2048, source="127.0.0.1"):
    with connect(source) as client:
        client.send(f"t {request}".encode().ljust(size))
        reply = client.recv(65536)
    assert len(reply) <= min(size, 1200), len(reply)
    return reply.decode().removeprefix("t ")


def signed(mark):
    return f"{mark} {hmac.new(KEY.encode(), mark.encode(), 'sha256').hexdigest()}"


def cross_town(rests, segments):
    here, ending, replies, expected_length = 0, "REST", 0, None
    start = time.monotonic()
    while ending == "REST":
        first, *lines = ask(f"ROUTE {here} {CORNER} {CHAIR}").splitlines()
        assert lines, first
        ending, length_left = first.split()
        assert expected_length in (None, int(length_left)), first
        expected_length = int(length_left)
        for line in lines:
            index, there = map(int, line.split()[:2])
            a, b, length, slope = segments[index]
            assert {here, there} == {a, b} and -8 <= (slope if here == a else -slope) <= 5, line
            here = there
            expected_length -= length
        assert here in rests or ending == "ARRIVE", first
        replies += 1
    assert here == CORNER and expected_length == 0
    print(f"crossed town in {replies} replies and {time.monotonic() - start:.1f} s")


def close_elevator_during_search(verb):
    """A search from the far corner takes about a second. In a scene, it would take no time."""
    route = f"{verb} {CORNER} tower {CHAIR}"
    first = int(ask("STATUS lift").split()[3]) + 1
    for number in range(first, first + 10, 2):
        with connect() as client:  # Replies to one socket show which was sent first.
            client.send(f"r {route}".encode().ljust(1200))
            time.sleep(0.1)
            client.send(f"m {signed(f'MARK lift closed {number}')}".encode().ljust(1200))
            replies = [client.recv(65536).decode() for _ in range(2)]
        stamp = ask("STATUS lift").split()[4]
        assert ask(signed(f"MARK lift open {number + 1} {stamp}")) == f"MARKED lift open {number + 1}\n"
        if replies[0].startswith("m "):
            assert replies == [f"m MARKED lift closed {number}\n", "r NO-ROUTE\nCLOSED lift\n"], replies
            assert ask(route).startswith("REST ")
            return
    raise AssertionError("no mark was saved before its search had ended")


def flood(request, addresses, per_second, is_over):
    """Sends the request steadily, from loopback addresses in rotation."""
    start, sent = time.monotonic(), 0
    while not is_over.wait(start + sent / per_second - time.monotonic()):
        high, low = divmod(sent % addresses, 250)
        with connect(f"127.1.{high}.{low + 1}") as client:
            client.send(f"f {request}".encode().ljust(1200))
        sent += 1


def take_short_trips_during_flood(addresses, per_second, seconds, long_trip=f"ROUTE 0 {CORNER} {CHAIR}"):
    """Each short trip comes from an address of its own, and gets the reply that it does alone."""
    trips = [f"ROUTE 0 tower {CHAIR}", f"GUIDE 125250 135270 {CHAIR}"]
    alone = {trip: ask(trip) for trip in trips}
    assert all(reply.startswith(("ARRIVE ", "REST ")) for reply in alone.values()), alone
    is_over, longest = threading.Event(), 0
    flooder = threading.Thread(target=flood, args=(long_trip, addresses, per_second, is_over))
    flooder.start()
    try:
        time.sleep(3)
        for second in range(seconds):
            for index, trip in enumerate(trips):
                start = time.monotonic()
                reply = ask(trip, source=f"127.2.{second}.{index + 1}")
                assert reply == alone[trip], (addresses, per_second, trip, reply)
                longest = max(longest, time.monotonic() - start)
                time.sleep(max(0, start + 0.5 - time.monotonic()))
    finally:
        is_over.set()
        flooder.join()
    print(f"a short trip took up to {longest:.3f} s, with {addresses} addresses at {per_second} a second")


def close_elevator_during_flood():
    assert ask(f"ROUTE 0 tower {CHAIR}") == "ARRIVE 9\nlift tower elevator - 9 0\n"
    number = int(ask("STATUS lift").split()[3]) + 1
    with connect() as flooder:
        for verb in ("ROUTE", "GUIDE") * 1500:
            flooder.send(f"f {verb} 0 {CORNER} {CHAIR}".encode().ljust(1200))
            time.sleep(0.0005)
        time.sleep(0.5)  # The mark mustn't be lost to a full socket buffer.
        start = time.monotonic()
        assert ask(signed(f"MARK lift closed {number}")) == f"MARKED lift closed {number}\n"
        print(f"a mark took {time.monotonic() - start:.3f} s during a flood")
        time.sleep(6)  # By now, every search in the flood has had its 5 seconds.
    assert ask(f"ROUTE 0 tower {CHAIR}") == "NO-ROUTE\nCLOSED lift\n"


def reach_center_with_few_rests():
    """slow/few_rests.py tries more maps and trips."""
    rng = random.Random(2)
    write_uneven_segments(rng)
    write_places(rng, 0.005)
    with serving("--gone", "lift"):  # It was left closed, and this map has no elevator.
        reply = ask(f"ROUTE 0 {CENTER} {POWER_CHAIR}")
        assert reply.startswith("REST "), reply


def guide_from_corner_to_corner():
    """One place in 50 is a rest. The search is hardest in a packet of middling size."""
    rng = random.Random(3)
    write_named_streets(rng)
    write_places(rng, 0.02, LONG_ID)
    trip = f"{LONG_ID} {LONG_ID + CORNER} {CHAIR}"
    with serving("--gone", "lift"):
        replies = [ask(f"GUIDE {trip}", size) for size in (1200, 600, 400)]
        routed = ask(f"ROUTE {trip}")
    assert all(reply.startswith("REST ") for reply in [*replies, routed]), [*replies, routed]
    lengths = [int(reply.split()[1]) for reply in replies]
    assert lengths == sorted(lengths) and lengths[0] < int(routed.split()[1]), lengths


def name_closures_along_the_longest_way():
    write_elevator_line()
    write_places(random.Random(4), 0)
    with serving("--gone", "lift"):
        closed = range(0, 1000, 10)
        for elevator in closed:
            assert ask(signed(f"MARK e{elevator} closed 1")).startswith("MARKED ")
        expected = "NO-ROUTE\n"
        for line in (f"CLOSED e{elevator} Piso {250 * elevator}\n" for elevator in closed):
            if len(f"t {expected}{line}") > 1200:
                break
            expected += line
        for verb in ("ROUTE", "GUIDE"):
            assert ask(f"{verb} 0 {CORNER} {CHAIR}") == expected
            assert ask(f"{verb} 0 tower {CHAIR}") == "NO-ROUTE\n"


if __name__ == "__main__":
    os.mkdir("map")
    rests, segments = write_map()
    with serving():
        cross_town(rests, segments)
        close_elevator_during_search("ROUTE")
        close_elevator_during_search("GUIDE")
        take_short_trips_during_flood(addresses=500, per_second=100, seconds=2)  # slow/floods.py has more.
        close_elevator_during_flood()
    reach_center_with_few_rests()
    guide_from_corner_to_corner()
    name_closures_along_the_longest_way()
