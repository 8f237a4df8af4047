"""Writes a day's national drills to a folder: make_day.py FOLDER

They're ten alerts of 30 estimates each, over 6 million cells, which is Japan's land at 250 m."""
import json, math, pathlib, random, sys

folder = pathlib.Path(sys.argv[1])
folder.mkdir(parents=True, exist_ok=True)
random.seed(1)
ROWS, COLUMNS, NORTH, WEST = 6600, 4800, 45.0, 130.0

config = json.loads((pathlib.Path(__file__).parent / "../demo/config.json").read_text())
config["grid"] = dict(north=NORTH, west=WEST, cell_height_arcsec=7.5, cell_width_arcsec=11.25)
(folder / "config.json").write_text(json.dumps(config))


def coasts(row):
    """Returns the first column of land, and the one after the last."""
    middle = 600 + 3620 * math.cos(row / ROWS * math.pi / 2) ** 0.8
    west = middle - 455 - 70 * math.sin(row / 170) - 20 * math.sin(row / 23)
    east = middle + 455 + 80 * math.sin(row / 230) + 25 * math.sin(row / 17)
    return max(int(west), 0), min(int(east), COLUMNS)


names = [f"{a}{b}県{part}" for a in "青岩宮秋山福茨栃" for b in "森手城田形島木川"
         for part in ["西部", "中部", "沿岸北部"]]
with open(folder / "grid.csv", "w", encoding="utf-8") as file:
    file.write("row,column,softness,region\n")
    for row in range(ROWS):
        west, east = coasts(row)
        for column in range(west, east):
            belt = min(max(int((row + 40 * math.sin(column / 90)) * 64 / ROWS), 0), 63)
            region = names[3 * belt + 3 * (column - west) // (east - west)]
            softness = 1.5 + 0.5 * math.sin(row / 53) * math.cos(column / 41)
            file.write(f"{row},{column},{softness + random.uniform(-0.4, 0.4):.2f},{region}\n")

with open(folder / "bulletins.csv", "w") as file:
    file.write("time,kind,origin_time,latitude,longitude,depth_km,magnitude\n")
    for alert in range(10):
        row = 300 + 650 * alert
        column = coasts(row)[1] + random.uniform(-700, 400)
        origin, depth, peak = 3000 * alert + 10, random.uniform(15, 60), random.uniform(7, 9)
        time = origin + 2
        for k in range(30):
            time += random.uniform(1.5, 4.5)
            shift = lambda most: random.uniform(-most, most)
            file.write(f"{time:.1f},estimate,{origin + shift(1):.1f},"
                       f"{NORTH - row / 480 + shift(0.15):.2f},"
                       f"{WEST + column / 320 + shift(0.15):.2f},{depth + shift(10):.0f},"
                       f"{6 + (peak - 6) * (k / 29) ** 0.6:.1f}\n")
        file.write(f"{time + 60:.1f},{'cancel' if alert % 4 == 3 else 'end'},,,,,\n")
