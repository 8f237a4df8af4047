#!/usr/bin/env python3
"""Runs the built program on three batches of estimates, over a grid that's large enough to be shared
among cores. It decodes saved maps, and checks what they show against the formula in Python."""
import json, math, os, pathlib, subprocess, zlib

# The cells are square, since they're at the equator, and each is drawn two pixels wide.
ROWS, COLUMNS, CELLS_PER_DEGREE, NORTH, WEST = 380, 420, 100, 1.9, 100
PANELS_LEFT, PANELS_TOP = (40 + 30, 980 + 30), 170 + 20

SEA, OUTLINE, DRILL_MARK = 0x16263A, 0xFF4FD8, 0x3DDC84
CLASSES = {-math.inf: 0x5C6670, 0.5: 0xAAB8C4, 1.5: 0x00AAFF, 2.5: 0x2F62FF, 3.5: 0xFAE696,
           4.5: 0xFFD800, 5: 0xFF9900, 5.5: 0xFF2800, 6: 0xA50021, 6.5: 0xB400A0}
BANDS = {-math.inf: 0xD7263D, 0.001: 0xF98E52, 5: 0xF7D060, 10: 0x9BD47C, 15: 0x45B5A4,
         20: 0x3787C0, 30: 0x5058A8, 60: 0x5A4A72}

# The regions are three by three islands, with room between them for outlines.
islands = [(range(130 * down, 130 * down + 120), range(143 * across, 143 * across + 134))
           for down in range(3) for across in range(3)]
endings = {10: "end", 30: "cancel", 67: "end"}

# The batches begin at bulletins 1, 35 and 68. Only the strong estimates can reach the threshold.
strong, weak = [2, 11, 31, 34, 66, 68], [12, 35, 70]


def softness(row, column):
    return (100 + (7 * row + 13 * column) % 90) / 100


def estimate(number):
    """Returns the origin time, the epicenter's row and column, the depth and the magnitude."""
    magnitude = 6.5 if number in strong else 4 + number / 100
    row, column = number * 97 % ROWS, number * 151 % COLUMNS
    return number - number % 13, row, column, 10 + number % 20, magnitude


def place(row, column):
    return NORTH - row / CELLS_PER_DEGREE, WEST + column / CELLS_PER_DEGREE


config = json.loads((pathlib.Path(__file__).resolve().parent / "../demo/config.json").read_text())
config["grid"] = dict(north=NORTH, west=WEST, cell_height_arcsec=36, cell_width_arcsec=36)
pathlib.Path("config.json").write_text(json.dumps(config))
with open("grid.csv", "w") as file:
    file.write("row,column,softness,region\n")
    file.writelines(f"{row},{column},{softness(row, column)},r{region}\n"
                    for region, (rows, columns) in enumerate(islands)
                    for row in rows for column in columns)
with open("bulletins.csv", "w") as file:
    file.write("time,kind,origin_time,latitude,longitude,depth_km,magnitude\n")
    for number in range(1, 71):
        origin, row, column, *size = estimate(number)
        values = [""] * 5 if number in endings else [origin, *place(row, column), *size]
        print(number, endings.get(number, "estimate"), *values, sep=",", file=file)

command = [os.environ["PROGRAM"], "config.json", "grid.csv", "bulletins.csv", "--out", "out"]
subprocess.run(command, check=True, capture_output=True)


def read_map(number):
    """Returns the rows of a map's colors."""
    data, at, chunks = pathlib.Path(f"out/map-{number:03}.png").read_bytes(), 8, {}
    while at < len(data):
        end = at + 8 + int.from_bytes(data[at:at + 4], "big")
        chunks[data[at + 4:at + 8]] = data[at + 8:end]
        at = end + 4
    colors = [int.from_bytes(chunks[b"PLTE"][at:at + 3], "big")
              for at in range(0, len(chunks[b"PLTE"]), 3)]
    filtered, row, picture = zlib.decompress(chunks[b"IDAT"]), [0] * 1920, []
    for at in range(0, len(filtered), 1921):
        assert filtered[at] == 2, "each row is given as its difference from the one above"
        row = [(above + change) & 255 for above, change in zip(row, filtered[at + 1:at + 1921])]
        picture.append([colors[index] for index in row])
    return picture


def point(row, column, depth):
    north, east = map(math.radians, place(row, column))
    ring = (6371 - depth) * math.cos(north)
    return ring * math.cos(east), ring * math.sin(east), (6371 - depth) * math.sin(north)


def colors_for(scale, value, places, slack):
    """Returns the color of a value once it's rounded, or two if it's within `slack` of both."""
    return {scale[max(start for start in scale if start <= round(near, places))]
            for near in (value - slack, value + slack)}


def check_map(number, picture, announced):
    """Checks each cell and each outline, having added the regions that this bulletin announces."""
    origin, quake_row, quake_column, depth, magnitude = estimate(number)
    fading, hypocenter = config["fading"], point(quake_row, quake_column, depth)
    base = fading["constant"] + fading["magnitude"] * magnitude + fading["depth"] * depth
    near = fading["near_km"] * 10 ** (fading["near_growth"] * magnitude)

    def shown(row, column):
        return [picture[PANELS_TOP + 2 * row][left + 2 * column] for left in PANELS_LEFT]

    def is_under_arm(row, column):
        down, across = 2 * abs(row - quake_row), 2 * abs(column - quake_column)
        return 10 < down <= 20 and 10 < across <= 20 and abs(down - across) <= 4

    for region, (rows, columns) in enumerate(islands):
        for row in rows:
            for column in columns:
                km = math.dist(hypocenter, point(row + 0.5, column + 0.5, 0))
                intensity = (base + fading["softness"] * math.log10(softness(row, column))
                             - fading["spreading"] * math.log10(max(km + near, 1))
                             - fading["absorption"] * km)
                if round(intensity, 2) >= config["threshold"]:
                    announced.add(region)
                if is_under_arm(row, column):
                    continue
                travel = km / config["wave_speed_km_s"]
                left, right = shown(row, column)

                # The slack is README.md's tolerance, less the rounding that it includes.
                assert left in colors_for(CLASSES, intensity, 2, 0.001), (number, row, column)
                assert right in colors_for(BANDS, origin + travel - number, 3, (1 + travel) * 1e-6)

        coast = [(row, column) for row in (rows[0] - 1, rows[-1] + 1) for column in columns]
        coast += [(row, column) for row in rows for column in (columns[0] - 1, columns[-1] + 1)]
        around = {color for cell in coast if not is_under_arm(*cell) for color in shown(*cell)}
        assert around == {OUTLINE if region in announced else SEA}, (number, region)

    for row in (quake_row - 8, quake_row + 8):
        for column in (quake_column - 8, quake_column + 8):
            assert shown(row, column) == [0xFFFFFF] * 2
    assert {color for row in picture[30:96] for color in row[40:254]} == {DRILL_MARK, 0x000000}


announced = set()
for number in sorted([*endings, *strong, *weak]):
    if number in endings:
        announced.clear()
    else:
        check_map(number, read_map(number), announced)
        assert 0 < len(announced) < len(islands), number
