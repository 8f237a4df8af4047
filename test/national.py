#!/usr/bin/env python3
"""Runs the built program on a grid as large as Japan's land at 1 km, and checks its real vector
instructions against the formula in Python, and its maps against Python's zlib."""
import json, math, os, pathlib, re, struct, subprocess, zlib

demo = pathlib.Path(__file__).resolve().parent.parent / "demo"
config = json.loads((demo / "config.json").read_text())
config["grid"] = dict(north=46, west=128, cell_height_arcsec=30, cell_width_arcsec=45)
cells = [
    (row, column, round(1.4 + 0.7 * math.sin(row / 13) * math.cos(column / 11), 2),
     f"地域{row // 70}-{column // 61}")
    for row in range(1800)
    for column in range(1200 - row // 2, 1411 - row // 2)
]
# Each is (time, latitude, longitude, depth, magnitude). The last shrinks and moves.
estimates = [(5, 38.1, 138.9, 10, 6.6), (8, 38.2, 139.3, 30, 8.1), (11, 36.0, 137.5, 60, 7.0)]

pathlib.Path("config.json").write_text(json.dumps(config))
with open("grid.csv", "w", encoding="utf-8") as file:
    file.write("row,column,softness,region\n")
    file.writelines("%s,%s,%s,%s\n" % cell for cell in cells)
with open("bulletins.csv", "w") as file:
    file.write("kind,origin_time,time,latitude,longitude,depth_km,magnitude\n")
    file.writelines("estimate,0,%s,%s,%s,%s,%s\n" % estimate for estimate in estimates)
    file.write("end,,60,,,,\n")

command = [os.environ["PROGRAM"], "config.json", "grid.csv", "bulletins.csv", "--out", "out"]
reports = subprocess.check_output(command, encoding="utf-8").split("\nBulletin ")[1:]


def point(latitude, longitude, depth):
    north, east, radius = math.radians(latitude), math.radians(longitude), 6371 - depth
    ring = radius * math.cos(north)
    return ring * math.cos(east), ring * math.sin(east), radius * math.sin(north)


def forecast(latitude, longitude, depth, magnitude):
    """Returns each region's highest intensity and earliest arrival."""
    fading, hypocenter, regions = config["fading"], point(latitude, longitude, depth), {}
    base = fading["constant"] + fading["magnitude"] * magnitude + fading["depth"] * depth
    near = fading["near_km"] * 10 ** (fading["near_growth"] * magnitude)
    for row, column, softness, region in cells:
        km = math.dist(hypocenter, point(46 - (row + 0.5) / 120, 128 + (column + 0.5) / 80, 0))
        intensity = (base + fading["softness"] * math.log10(softness)
                     - fading["spreading"] * math.log10(max(km + near, 1))
                     - fading["absorption"] * km)
        highest, earliest = regions.get(region, (-math.inf, math.inf))
        regions[region] = max(highest, intensity), min(earliest, km / config["wave_speed_km_s"])
    return regions


def check_png(path):
    data, at, chunks = pathlib.Path(path).read_bytes(), 8, {}
    assert data[:8] == b"\x89PNG\r\n\x1a\n"
    while at < len(data):
        end = at + 8 + int.from_bytes(data[at:at + 4], "big")
        assert zlib.crc32(data[at + 4:end]) == int.from_bytes(data[end:end + 4], "big")
        chunks[data[at + 4:at + 8]] = data[at + 8:end]
        at = end + 4
    assert struct.unpack(">II", chunks[b"IHDR"][:8]) == (1920, 1080)
    assert len(zlib.decompress(chunks[b"IDAT"])) == 1921 * 1080


announced = set()
for number, (time, *quake) in enumerate(estimates, 1):
    regions = forecast(*quake)
    new = {name for name, (peak, _) in regions.items() if round(peak, 2) >= 4.5} - announced
    announced |= new
    lines = re.findall(r"^  (NEW|   ) .*\((.*)\) +(arrived|\d+ s)  (.*)$", reports[number - 1], re.M)
    assert new and {line[3] for line in lines[:len(new)]} == new
    assert sorted(line[3] for line in lines) == sorted(announced)
    for mark, intensity, countdown, name in lines:
        peak, arrival = regions[name]
        assert (mark == "NEW") == (name in new)
        assert abs(float(intensity) - peak) <= 0.006, name
        left = round(arrival, 3) - time
        assert countdown == (f"{math.floor(left)} s" if left > 0 else "arrived"), name
    check_png(f"out/map-{number:03}.png")

assert reports[3] == "4 at 60 s: ended\n  nothing to announce\n"
