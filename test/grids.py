"""Writes maps the size of a city: a grid of 250,000 places, with up to 499,000 segments."""
import os
import random
import subprocess

MAP = "map"  # the folder that they're written to
SIDE = 500
CORNER = SIDE * SIDE - 1
CENTER = (SIDE + 1) * SIDE // 2
LONG_ID = 1_000_000_000


def write_map(segment_rows, rests, first_id=0):
    """Writes the grid's places, a tower, these segments and the sums."""
    os.makedirs(MAP, exist_ok=True)
    with open(f"{MAP}/places.csv", "w") as file:
        file.write("id,latitude,longitude,rest\ntower,38.7,-9.2,yes\n")
        for place in range(SIDE * SIDE):
            row, column = divmod(place, SIDE)
            file.write(f"{first_id + place},{38.7 + row / 5000:.4f},{column / 5000 - 9.2:.4f},{place in rests}\n")
    with open(f"{MAP}/segments.csv", "w") as file:
        file.write("id,from,to,kind,elevator,length,slope_up,slope_down,curb_up,curb_down,width,cobbles,name\n")
        file.writelines(segment_rows)
    subprocess.run("sha256sum places.csv segments.csv > SHA256SUMS", shell=True, cwd=MAP, check=True)


def draw_rests(rng, share):
    return {place for place in range(SIDE * SIDE) if rng.random() < share}


def grid_ends():
    ends = [(place, place + 1) for place in range(SIDE * SIDE) if (place + 1) % SIDE]
    return ends + [(place, place + SIDE) for place in range(SIDE * SIDE - SIDE)]


def sidewalk_row(segment, a, b, length, slope, name):
    return f"{segment},{a},{b},sidewalk,,{length},{max(slope, 0)},{max(-slope, 0)},0,0,1500,flat,{name}\n"


def elevator_row(segment, a, b, elevator, name):
    return f"{segment},{a},{b},elevator,{elevator},9,0,0,0,0,900,none,{name}\n"


def uneven_rows(rng):
    """Their lengths and names vary, so the shortest way to a place seldom has the fewest bytes."""
    rows = []
    for index, (a, b) in enumerate(grid_ends()):
        length, slope = 1 + rng.expovariate(1 / 30), round(rng.gauss(0, 4))
        name = "" if rng.random() < 0.6 else "Rua " + "x" * rng.randint(3, 35)
        rows.append(sidewalk_row(index, a, b, f"{length:.1f}", slope, name))
    return rows


def named_street_rows(rng):
    """Each row and column is a street, so most segments can join a line. Ids start at LONG_ID."""
    rows = []
    for index, (a, b) in enumerate(grid_ends()):
        length, slope = rng.randint(5, 60), round(rng.gauss(0, 4))
        name = f"Rua {a // SIDE}" if b == a + 1 else f"Avenida {a % SIDE}"
        rows.append(sidewalk_row(LONG_ID + index, LONG_ID + a, LONG_ID + b, length, slope, name))
    return rows


def elevator_line_rows():
    """One way winds through every place, and every 250 of its segments are one elevator."""
    return [elevator_row(place, place, place + 1, f"e{place // 250}", f"Piso {place}") for place in range(CORNER)]


def write_city_with_lift():
    """Only the elevator `lift` reaches the tower. Returns the rests, and each sidewalk's ends, length and slope."""
    rng = random.Random(1)
    rests = draw_rests(rng, 0.02)
    segments = [(a, b, rng.randint(5, 60), round(rng.gauss(0, 4))) for a, b in grid_ends()]
    rows = [sidewalk_row(index, *segment, f"Rua {segment[0] // SIDE}") for index, segment in enumerate(segments)]
    write_map([elevator_row("lift", 0, "tower", "lift", ""), *rows], rests)
    return rests, segments
