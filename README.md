# dupes

Finds resized, brightened, rotated or mirrored copies among binary PPM and PGM pictures, recommends
which to keep, and totals the space that the rest waste. It only reads: removing is up to you.

    stet build -o tmp/dupes
    mkdir -p tmp/demo
    printf 'P5 2 2 255\n0Hdz' > tmp/demo/small.pgm
    printf 'P5 4 4 255\ndd00dd00zzHHzzHH' > tmp/demo/large.pgm
    tmp/dupes tmp/demo

prints

    Group 1 wastes 15 B
      keep          4x4      27 B  tmp/demo/large.pgm
      remove        2x2      15 B  tmp/demo/small.pgm  (smaller, turned left, 0 bits apart)

    Compared 2 pictures.
    Found 1 copy in 1 group, wasting 15 B (15 bytes).

Name any number of files and folders. Folders are searched to any depth for .ppm, .pgm and .pnm
files. It exits with 0 whether or not there are copies, with 1 if it had to skip something that it
couldn't read, and with 2 for a wrong command line, or a path that it can't find or list.

## How it works
1. Each picture is shrunk to a 32x32 color thumbnail, which gives a 256-bit fingerprint of its light
   and dark areas. A large picture is streamed, so it's never held whole.
2. The pictures are ranked by size and then by sharpness, and settled about 2,000 at a time. Those
   that are kept are laid out in all eight orientations, and SIMD counts the differing bits between
   them and each picture below, 512 at a time. Pairs that can't change the result aren't counted:
   most of those with different proportions, and those with a picture that's already settled as a copy.
3. A pair within 40 bits matches if it has the same proportions, and one brightness curve turns one
   thumbnail into the other. Quick bounds on that curve rule out nearly all look-alikes before it's
   fitted. Nearly blank pictures are compared by the SHA-256 of their pixels.

bench/collection.c writes 100,000 pictures like those that years of backups leave, 9 GB in all. From
the disk's cache, on four cores with AVX-512, they take 2.6 s and 350 MB, or 5.2 s with AVX2. Nearly
all of that memory is the thumbnails.

**Look before you remove.** A difference that's too small to show in a thumbnail, such as a blink or
one word on a form, isn't seen. Copies that are badly burnt out or roughly shrunk may be missed.

## What's proved
- The distance that's reported for a copy is counted by a function that equals a count of the bits
  one at a time. Turning the fingerprints, and the vector code that picks out the close pairs, are
  only tested against a plain count.
- The ranking is by pixels and then by sharpness score.
- A picture that was judged nearly blank matches only another with the same dimensions and digest.
  Judging and hashing it are only tested.
- Parsing a header and rescaling samples can't panic.

Three rules are checked on every run, and it's proved that no removal gets past those checks without
meeting them: each removal passes the match rule directly against its keeper, the keeper is ranked
above it, and no keeper is chosen for removal. If the search ever broke one, the program would panic
and print no report. It's also proved that nothing is chosen twice.

The rest is only tested: that the match rule and the sharpness score agree with the eye, that copies
are found and the quick bounds lose none, that a file with several names counts once, and the report
with its totals. src/plain.tests has the rules in their plain form, which the tests compare the fast
code with. The limits in package.stet, which are enforced as the program runs, let it read only the
paths it's given.
