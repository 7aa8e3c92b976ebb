#!/usr/bin/env python3
# Runs the built program on many pictures, and on very large ones.
import glob
import itertools
import os
import random
import subprocess
import time

from common import keepers_by_removal, save


def stretched(pixels, times):
    return b"".join(bytes([level]) * times for level in pixels)


random.seed(1)
expected = {}
for n in range(20_000):
    pixels = random.randbytes(256)
    save(f"many/{n}.pgm", 16, 16, pixels)
    if n % 10 == 0:
        save(f"many/{n}-turned.pgm", 16, 16, pixels[::-1])
        expected[f"many/{n}-turned.pgm"] = f"many/{n}.pgm"
assert keepers_by_removal("many") == expected

# Those as originals, over many rounds. They all stay, and take the copies that have shorter paths.
expected = {}
for n in range(1, 20_000, 10):
    with open(f"many/{n}.pgm", "rb") as file:
        save(f"e/{n}.pgm", 16, 16, file.read()[-256:])
    expected[f"e/{n}.pgm"] = f"many/{n}.pgm"
assert keepers_by_removal("--originals", "many", "e") == expected

rows = [random.randbytes(60) for _ in range(40)]
save("large/small.pgm", 60, 40, b"".join(rows))
save("large/full.pgm", 6000, 4000, b"".join(stretched(row, 100) * 100 for row in rows))
strip = stretched(rows[0], 100_000)
save("large/tall.pgm", 1, len(strip), strip)
save("large/wide.pgm", len(strip), 1, strip)
assert keepers_by_removal("large") == {
    "large/small.pgm": "large/full.pgm",
    "large/wide.pgm": "large/tall.pgm",
}

# A fixed camera's frames, over several rounds. Each has two specks and one copy, and is alike enough
# to all the others to reach the second check.
view = [60 + x // 8 * 20 + y // 8 * 10 for y in range(32) for x in range(32)]
expected = {}
places = [32 * y + x for y in range(0, 32, 3) for x in range(0, 32, 3)]
for n, cells in enumerate(random.sample(list(itertools.combinations(places, 2)), 2500)):
    frame = list(view)
    for cell in cells:
        frame[cell] += 100
    save(f"frames/{n}.pgm", 32, 32, bytes(frame))
    save(f"frames/{n}-copy.pgm", 32, 32, bytes(frame))
    expected[f"frames/{n}-copy.pgm"] = f"frames/{n}.pgm"
assert keepers_by_removal("frames") == expected


# Tens of thousands of moves take seconds, and a kill in the middle of them loses nothing.
def files_in(folder):
    return {
        os.path.relpath(path, folder): os.stat(path).st_ino
        for path in glob.glob(f"{folder}/**/*.pgm", recursive=True)
    }


for n in range(25_000):
    save(f"moves/p/{n % 50}/{n % 1000}/{n}.pgm", 16, 16, random.Random(n % 100).randbytes(256))
before = files_in("moves")
move = [os.environ["PROGRAM"], "--move-to", "aside", "p"]
put_back = [os.environ["PROGRAM"], "--put-back", "aside", "p"]
output = subprocess.check_output(move, cwd="moves", text=True, timeout=60)
assert output.endswith("Moved 24,900 copies (6,698,100 bytes) to aside.\n")
assert len(files_in("moves/p")) == 100
assert subprocess.check_output(put_back, cwd="moves", timeout=60) == b"Put back 24,900 files.\n"
assert files_in("moves") == before

with subprocess.Popen(move, cwd="moves", stdout=subprocess.DEVNULL) as running:
    while running.poll() is None and not os.listdir("moves/aside/p/0/0"):
        time.sleep(0.001)
    running.kill()
subprocess.check_output(put_back, cwd="moves", timeout=60)
assert files_in("moves") == before
