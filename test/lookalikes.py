#!/usr/bin/env python3
# Runs the built program on full-size pictures whose thumbnails can't tell them apart.
import math
import random

from common import keepers_by_removal, save


def box(pixels, width, x, y, across, down, level):
    for row in range(y, y + down):
        pixels[row * width + x:row * width + x + across] = bytes([level]) * across


# The names in each group, whichever of them is kept.
def groups(*args):
    found = {}
    for removal, keeper in keepers_by_removal(*args).items():
        found.setdefault(keeper, [keeper]).append(removal)
    return sorted(map(sorted, found.values()))


def lighter(pixels, levels):
    return bytes(pixels).translate(bytes(min(255, level + levels) for level in range(256)))


# A short letter, scanned with the dark bed showing.
def letter(seed):
    rng, page = random.Random(seed), bytearray([20]) * (1240 * 1754)
    box(page, 1240, 60, 40, 1120, 1670, 240)
    for line in range(5):
        x = 120
        while x < 1000:
            for _ in range(rng.randint(2, 9)):
                height = rng.choice([11, 11, 17])
                box(page, 1240, x, 250 + 30 * line - height, 3, height, 30)
                x += 9
            x += 9
    return page


for n in range(12):
    save(f"letters/{n}.pgm", 1240, 1754, letter(n))
assert groups("letters") == []

# Each copy goes with its own letter.
rng = random.Random(0)
page = letter(3)
halved = b"".join(page[y * 1240:(y + 1) * 1240:2] for y in range(0, 1754, 2))
save("copies/3.pgm", 620, 877, halved)
save("copies/4.pgm", 1240, 1754, letter(4)[::-1])
save("copies/5.pgm", 1240, 1754, lighter(letter(5), 20))
save("copies/6.pgm", 1240, 1754, [level + rng.randrange(-12, 13) for level in letter(6)])
page = letter(7)
for gap in [1, 1240]:
    page = bytes(sum(near) // 5 for near in zip(*(page[n * gap:] + page[:n * gap] for n in range(-2, 3))))
save("copies/7.pgm", 1240, 1754, page)
assert groups("letters", "copies") == [[f"copies/{n}.pgm", f"letters/{n}.pgm"] for n in range(3, 8)]

for n in range(12):
    rng = random.Random(n)
    sky = bytearray(b"".join(bytes([10 + y // 40]) * 1600 for y in range(1200)))
    for _ in range(400):
        box(sky, 1600, rng.randrange(1597), rng.randrange(1197), 2, 2, rng.randint(120, 255))
    save(f"skies/{n}.pgm", 1600, 1200, sky)
assert groups("skies") == []

# One backup has lost a disk block to zeros, and another to junk.
photo = bytes(
    round(120 + 70 * math.sin(x / 70) * math.cos(y / 50) + 20 * math.sin(x / 5 + y / 7))
    for y in range(1200)
    for x in range(1600)
)
save("damage/photo.pgm", 1600, 1200, photo)
save("damage/zeros.pgm", 1600, 1200, photo[:819200] + bytes(4096) + photo[823296:])
save("damage/junk.pgm", 1600, 1200, photo[:409600] + rng.randbytes(512) + photo[410112:])
assert groups("damage") == []


# The top has a pale weave, which is pure white in the larger copy.
def woven(x, y):
    if y < 200:
        return round(242 + 12 * math.sin(x / 2) * math.cos(y / 2))
    return max(0, round(50 + 70 * math.sin(x / 30) * math.cos(y / 30)))


save("burnt/photo.pgm", 640, 480, [woven(x, y) for y in range(480) for x in range(640)])
enlarged = bytes(woven(x // 2, y // 2) for y in range(960) for x in range(1280))
save("burnt/burnt.pgm", 1280, 960, lighter(enlarged, 30))
assert groups("burnt") == []

# The backdrop was white already, and nothing is burnt out.
for n in range(40):
    rng, photo = random.Random(n), bytearray([255]) * (640 * 480)
    for _ in range(30):
        x, y = rng.randrange(540), rng.randrange(380)
        box(photo, 640, x, y, rng.randint(5, 100), rng.randint(5, 100), rng.randrange(40, 220))
    save(f"white/{n}.pgm", 640, 480, photo)
    save(f"white/{n}b.pgm", 640, 480, lighter(photo, 20))
assert groups("white") == sorted([f"white/{n}.pgm", f"white/{n}b.pgm"] for n in range(40))
