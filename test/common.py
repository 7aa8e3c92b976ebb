# What the scripts in this folder share.
import os
import subprocess


def save(path, width, height, pixels):
    os.makedirs(os.path.dirname(path), exist_ok=True)
    with open(path, "wb") as file:
        file.write(b"P5 %d %d 255\n" % (width, height) + bytes(pixels))


# Runs the built program, and maps the name of each picture that it lists to its keeper's.
def keepers_by_removal(*args):
    report = subprocess.check_output([os.environ["PROGRAM"], *args], text=True)
    found = {}
    for words in map(str.split, report.splitlines()):
        if words[:1] == ["keep"]:
            keeper = words[4]
        elif words[:1] == ["remove"]:
            found[words[4]] = keeper
    return found
