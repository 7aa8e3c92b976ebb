# Reviews

## 2027-01-07, of commit bb05236

### Bugs, worst first
The Python for each input follows this start. Run each in an empty folder.

```python
import math, os, random
def save(name, w, h, pixels):
    os.makedirs(os.path.dirname(name), exist_ok=True)
    open(name, "wb").write(b"P5 %d %d 255\n" % (w, h) + bytes(pixels))
def box(pixels, width, x, y, w, h, level):
    for row in range(y, y + h): pixels[row * width + x:row * width + x + w] = bytes([level]) * w
```

**1. Full-size pages with wholly different text are called copies, and are set aside.** These are
twelve short letters, scanned with the dark bed showing:

```python
for n in range(12):
    r, page = random.Random(n), bytearray([20]) * (1240 * 1754)
    box(page, 1240, 60, 40, 1120, 1670, 240)
    for line in range(5):
        x = 120
        while x < 1000:  # a word, with a stroke for each letter
            for _ in range(r.randint(2, 9)):
                h = r.choice([11, 11, 17])
                box(page, 1240, x, 250 + 30 * line - h, 3, h, 30)
                x += 9
            x += 9
    save(f"p/{n}.pgm", 1240, 1754, page)
```

- Right: `dupes p` finds no copies. None is a resized, brightened or turned version of another.
  README.md's warning is about "one word on a form", mostly in small pictures, and not every word.
- Seen: `Found 11 copies in 1 group`, 0 to 2 bits apart, with exit status 0.
- Sets of twelve, drawn in real fonts, went the same way:

  | Pictures | Listed for removal |
  |-|-|
  | Monthly statements, 1240x1754, with a dark heading and 45 striped rows, every amount different | 11 |
  | Screenshots of one window, 1920x1080, each with 8 different lines of text | 11 |
  | Letters of 10 lines on a dark bed, 1240x1754, or of 5 lines at 2480x3508 | 10 |
  | Slides with one different line in large type, 1920x1080 | 2 |
  | Letters of 20 or 45 lines, and full pages of prose or figures on plain white | 0 |

  `--move-to` moved all 11 statements. With January's as an original, five other months were listed
  under it.

**2. A picture is removed for a larger copy that's burnt out.** The top 200 rows have a pale weave,
from level 230 to 254. In the copy they're all pure white.

```python
def level(x, y):
    if y < 200: return round(242 + 12 * math.sin(x / 2) * math.cos(y / 2))
    return max(0, round(50 + 70 * math.sin(x / 30) * math.cos(y / 30)))
save("p/photo.pgm", 640, 480, [level(x, y) for y in range(480) for x in range(640)])
save("p/burnt.pgm", 1280, 960,
     [min(255, level(x // 2, y // 2) + 30) for y in range(960) for x in range(1280)])
```

- Right: `dupes p` finds no copies. NOTES.md: "A burnt-out or blacked-out copy and a smaller picture
  that still shows the lost parts both stay."
- Seen: `keep p/burnt.pgm`, `remove p/photo.pgm`.
- A real video frame was also removed for a copy of its own size that was 30 levels brighter, where
  pure white had grown from 3% of the samples to 17%.

**3. With `--originals`, a darkened edit isn't listed, though the plain search says that it matches.**

```python
r, photo = random.Random(0), bytearray([30]) * (640 * 480)
for _ in range(150):
    box(photo, 640, r.randrange(540), r.randrange(380), r.randint(5, 100), r.randint(5, 100),
        r.randrange(256))
save("camera/a.pgm", 640, 480, photo)
save("web/a.pgm", 640, 480, [round(255 * (v / 255) ** 1.5) for v in photo])
```

- Right: `dupes camera web` keeps web/a.pgm and removes camera/a.pgm. That's the ticket's complaint,
  so `dupes --originals camera web` should keep camera/a.pgm and remove web/a.pgm. They're equal in
  size and depth.
- Seen: `Found no copies.` Nothing is lost. It happened for 10 of 360 such pairs (gamma 1.2, 1.5 and
  1.8), and for the video frame, enlarged, at gamma 1.5 and 1.8.

**4. Many FOLDERs with many named files take over a minute.**

```python
for n in range(365): os.makedirs(f"camera/2024/{n}")
for n in range(20000): save(f"web/{n}.pgm", 2, 2, b"0Hdz")
```

- Right: `dupes $(printf -- '--originals %s ' camera/2024/*) web/*` takes about as long as
  `dupes --originals camera web/*`, which gives the same answer in 1 s.
- Seen: 70 s. On the benchmark's pictures, 180 FOLDERs and 20,000 named files took 41 s, against
  4.5 s with those folders as PATHs.

**5. A file is counted as both compared and passed over.**

```python
save("p/scan", 2, 2, b"0Hdz")
```

- Right: `dupes p p/scan` prints `Compared 1 picture.`, since there's only one file.
- Seen: `Compared 1 picture, and passed over 1 other file.`

### For the owner to decide
README.md or NOTES.md allows each of these. I saw each happen.

1. **Should a later search be able to keep a picture that was set aside?** Take identical p/a.pgm and
   p/bb.pgm. `dupes --originals cam --move-to cam/aside p` moves bb.pgm. Then
   `dupes --originals cam p` says to keep cam/aside/p/bb.pgm and remove p/a.pgm. Do that and empty
   ASIDE, and the picture is gone. With `--move-to a2`, both end up set aside, with no warning. An
   ASIDE inside a PATH does the same if it holds a sharper edit of an original, and the later search
   lacks `--originals`.
2. **Should a linked album in a FOLDER hold originals?** With camera/2019 a link to a folder elsewhere,
   `dupes --originals camera --move-to aside camera/*/` moved camera/2019/s.pgm out of its album.
3. **Should an ASIDE that's one of a FOLDER's albums be refused?** With `--originals cam --move-to
   cam/2019 w`, the pictures in cam/2019 aren't originals, and a hard link to one was moved out of w.
4. **Should `--put-back` notice a different spelling?** After `--move-to a "$PWD/p"`, `--put-back a p`
   prints `Put back 0 files.` and exits with 0. `--put-back a .` prints `Put back 1 file.`, but has
   put it in a new tree below `.`, and not in p.
5. **Should a slightly larger edit go with its original?** This is NOTES.md's open question. A 606x416
   version of a 600x412 original gives `Found no copies.`, with no hint that they match.
6. **Is it all right that plainly darkened copies can be missed?** The video frame at gamma 1.2 wasn't
   matched, with or without `--originals`. README.md only warns of burnt-out or roughly shrunk ones.

### Tried, with no fault
- Originals: nested and overlapping FOLDERs, hard links, links and `..` in a FOLDER's path, and the
  refusals. No picture that a FOLDER's search finds was listed or moved.
- Edits of one real picture: all eight orientations, grain, gain from 0.15 to 1.3, and sizes down to
  64x44 were found under their original. Recolored and gray versions stayed.
- Moving and putting back: invalid UTF-8, a path of 8,000 bytes, an ASIDE on another disk or spelled
  with `..`, and a closed or full output. On the 100,000-picture benchmark, two runs at once and a
  kill midway both put back to the same files.
- Reading: thousands of odd or damaged files, huge headers, a pipe, and the report written into the
  searched folder. Nothing panicked. The benchmark took 5 s.

I ran as root, so denied permissions weren't tried.

## 2027-01-07, second review, of commit c2cd1d0
The code is the same as above. This review looked at which copy is kept, pictures on white, denied
permissions, odd PATHs and other processors.

### Bugs, worst first
The Python follows the same start as above. The numbers go on from there.

**6. A damaged or pixelated copy is kept, and the intact picture is set aside.** One backup has lost
a 4 kB disk block to zeros. Another was shrunk to 160x120 and blown up again in blocks.

```python
def level(x, y):
    return round(120 + 70 * math.sin(x / 70) * math.cos(y / 50) + 20 * math.sin(x / 5 + y / 7))
photo = bytes(level(x, y) for y in range(1200) for x in range(1600))
save("p/photo.pgm", 1600, 1200, photo)
save("p/damaged.pgm", 1600, 1200, photo[:819200] + bytes(4096) + photo[823296:])
save("q/photo.pgm", 1600, 1200, photo)
save("q/blocky.pgm", 1600, 1200,
     [level(x // 10 * 10 + 5, y // 10 * 10 + 5) for y in range(1200) for x in range(1600)])
```

- Right: `dupes p` and `dupes q` each keep photo.pgm. SPEC.md keeps the "sharpest", and blocky.pgm has
  a hundredth of the detail. NOTES.md says that noise raises the score, but no owner would choose the
  copy with a black stripe across it.
- Seen: `keep p/damaged.pgm` and `keep q/blocky.pgm`, with `remove` for photo.pgm, and exit status 0.
  `--move-to` moves photo.pgm. `--originals` helps only if the user already knows which is intact.
- With 512 or 4,096 bytes of zeros or junk at a random place, the damaged copy was kept in 60 of 60
  pairs. Twenty of those were of a real video frame, enlarged.
- With blocks of 2 to 20 pixels, the blocky copy was kept in 41 of 42 drawn pairs, and the other pair
  wasn't matched. Of 16 real icons, charts, screenshots and video frames, it was kept for 9 when it
  was made by taking every fourth pixel, and for 1 when it was made by averaging.

**7. Different photos of the sky are called copies.** This is bug 1 in photos, which README.md's
warning about pages doesn't cover. No two of these have their stars in the same places.

```python
for n in range(12):
    r = random.Random(n)
    sky = bytearray(b"".join(bytes([10 + y // 40]) * 1600 for y in range(1200)))  # a faint glow
    for _ in range(400):
        box(sky, 1600, r.randrange(1597), r.randrange(1197), 2, 2, r.randint(120, 255))
    save(f"p/{n}.pgm", 1600, 1200, sky)
```

- Right: `dupes p` finds no copies. None is a version of another, and SPEC.md's rule for nearly blank
  pictures is there to protect ones like these.
- Seen: `Found 11 copies in 1 group`, 4 to 12 bits apart.
- So were 11 of twelve 4000x3000 shots of a graded sky, each with a dark 30x15 bird somewhere else.

**8. A brightened copy of a picture on white isn't found.** The copy is 20 levels lighter. The backdrop
was white already, and no other pixel reaches 240, so nothing is burnt out.

```python
r, photo = random.Random(8), bytearray([255]) * (640 * 480)
for _ in range(30):
    box(photo, 640, r.randrange(540), r.randrange(380), r.randint(5, 100), r.randint(5, 100),
        r.randrange(40, 220))
save("camera/a.pgm", 640, 480, photo)
save("web/a.pgm", 640, 480, [min(255, v + 20) for v in photo])
```

- Right: `dupes camera web` finds one copy. Finding brightened copies is in SPEC.md's first line, and
  README.md only excuses those that are "badly burnt out".
- Seen: `Found no copies.` Nothing is lost. Unlike in bug 3, `--originals camera web` does find it.
- Over 40 seeds, it missed 13 at 20 levels and 23 at 30 levels.
- Of 13 real icons, charts and screenshots, it missed 11 at 10 levels and 12 at 5% brighter. In some
  of those, the palest parts did turn white.

**9. A picture in a FOLDER is listed and moved under its other name, if the FOLDER's search missed it.**

```python
save("camera/scan", 2, 2, b"0Hdz")
save("web/a.pgm", 2, 2, b"0Hdz")
os.link("camera/scan", "web/scan.pgm")
```

- Right: `dupes --originals camera --move-to aside web` leaves web/scan.pgm. NOTES.md: "A picture in a
  FOLDER is an original even if only a PATH leads to it", and rule 14, "under any of its names".
- Seen: `remove web/scan.pgm`, and it's moved, with exit status 0. camera/scan itself stays.
- A hard link to a .pgm in a subfolder of camera that can't be listed is moved too, with exit status 1.

**10. A missing ASIDE isn't made if its name ends in `/.`.**

```python
save("p/a.pgm", 2, 2, b"0Hdz")
```

- Right: `dupes --move-to aside/. p` makes aside. README.md: "ASIDE is made if it's missing."
- Seen: `dupes: "aside/.": the path or the operation is invalid`, and exit status 2. It works once
  aside exists.

### For the owner to decide
README.md or NOTES.md allows each of these. I saw each happen.

7. **Should a blurry enlargement win over the picture that it came from?** I shrank 16 real pictures to
   a tenth, and enlarged those to 10% over the first size. For 10, the blur was kept and the sharp
   picture listed for removal, since it has fewer pixels. Question 5 guards only originals from this.
8. **Should a lossy or brightened version win?** Of the same 16, a version that had been through JPEG
   at quality 90 was kept over its source for 5, and one cut to 16 levels for 7. One brightened by a
   gamma of 0.8 was kept for 10, though NOTES.md says that the darker is usually kept.
9. **Should a private folder stay private in ASIDE?** A copy with mode 644 in p/priv, of mode 700, went
   to aside/p/priv, of mode 755, where any user who can reach ASIDE may read it.
10. **Is it all right that look-alikes take minutes?** 3,000 small pages with one layout took 8 s, and
    12,000 took 105 s, with nothing printed meanwhile.

### Tried, with no fault
- Denied permissions, by running without root's right to override them: unreadable files, folders that
  can't be listed, entered or written, and the same for ASIDE, both ways. Each failure had its message
  and exit status, and no file was lost. `dupes p p` names a denied folder twice.
- 1,500 drawn trees, moved and put back. Their PATHs, FOLDERs and ASIDE had control characters, invalid
  UTF-8, backslashes, leading dashes, and extra slashes and dots. Apart from bug 10, the right files
  stayed and every file came back. So did a tree 1,500 folders deep, with 256 open files allowed.
- Of the 16 real pictures, all copies that were shrunk to 90%, a half or a quarter, or blurred, were
  listed under their source. Crops of 2% or 4% from each side stayed, though four of 1% were matched.
- 3,000 of the benchmark's pictures gave the same report on one core, and without AVX-512 (in valgrind).
- A 4.9 GB picture, ones of 100,000,000x1 and 1x100,000,000, 50,000 identical symmetric pictures, and a
  slowly changing series of 12,000 each took 5 s or less.

Not tried: a second real user, or a network disk. The only real photo was the video frame, which is
three of the 16 pictures: as it is, gray and enlarged.
