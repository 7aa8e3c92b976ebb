#!/usr/bin/env python3
# Runs the built program on 3,000 pages whose thumbnails are all the same, so that every pair gets
# the third check. It takes a minute or two.
#
#     stet build -o tmp/dupes && slow/pages.py tmp/dupes
import random
import subprocess
import sys
import tempfile

GLYPHS = ["###.#..#.", "#.#.#.#.#", "##.#..##.", "#..#..###", ".##..#.##", ".#.###.#."]


def page(seed):
    rng, pixels = random.Random(seed), bytearray([65]) * (128 * 128)
    for y in range(4, 124):
        pixels[y * 128 + 8:y * 128 + 120] = bytes([243]) * 112
    for top in range(16, 64, 8):
        for left in range(16, 112, 4):
            for n, dot in enumerate(rng.choice(GLYPHS)):
                if dot == "#":
                    pixels[(top + n // 3) * 128 + left + n % 3] = 70
    return pixels


with tempfile.TemporaryDirectory() as folder:
    for n in range(3100):  # The last hundred are copies of the first.
        with open(f"{folder}/{n}.pgm", "wb") as file:
            file.write(b"P5 128 128 255\n" + page(n % 3000))
    report = subprocess.check_output([sys.argv[1], folder], text=True, timeout=600)

assert "Found 100 copies in 100 groups" in report
