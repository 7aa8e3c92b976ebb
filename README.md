# dupes

Finds resized, brightened, rotated or mirrored copies among binary PPM and PGM pictures, recommends
which to keep, and totals the space that the rest waste. It only reads: removing is up to you.

    stet build -o tmp/dupes
    mkdir -p tmp/demo
    printf 'P5 2 2 255\n0Hdz' > tmp/demo/small.pgm
    printf 'P5 4 4 255\ndd00dd00zzHHzzHH' > tmp/demo/large.pgm
    tmp/dupes tmp/demo

prints

    Group 1 wastes 15 B
      keep          4x4      27 B  tmp/demo/large.pgm
      remove        2x2      15 B  tmp/demo/small.pgm  (smaller, turned left, 0 bits apart)

    Compared 2 pictures.
    Found 1 copy in 1 group, wasting 15 B (15 bytes).

Name any number of files and folders. Folders are searched to any depth for .ppm, .pgm and .pnm
files. It exits with 0 whether or not there are copies, with 1 if it had to skip something that it
couldn't read, and with 2 for a wrong command line, or a path that it can't find or list.

## How it works
1. Each picture is streamed into a 32x32 color thumbnail, which gives a 256-bit fingerprint of its
   light and dark areas in each of eight orientations.
2. The pictures are ranked by size and then by sharpness. SIMD counts the differing bits between
   each one and all those above it, 32 at a time, until it finds a match that's being kept.
3. A pair within 40 bits matches if it has the same proportions, and one brightness curve turns one
   thumbnail into the other. Nearly blank pictures are compared by the SHA-256 of their pixels.

On four cores with AVX-512, 100,000 small unrelated pictures take 8 s and 360 MB, or 18 s with AVX2.
Twenty-four photos of 24 megapixels take under a second from the disk's cache.

**Look before you remove.** A difference that's too small to show in a thumbnail, such as a blink or
one word on a form, isn't seen. Copies that are badly burnt out or roughly shrunk may be missed.

## What's proved
- The vector code's distance for each of its 32 lanes equals a count of the bits one at a time.
  Putting the fingerprints in lanes and picking out the close ones is only tested.
- Each removal that's chosen passes the match rule directly against its keeper. No keeper is chosen
  for removal, and nothing is chosen twice.
- The ranking is by pixels and then by sharpness score, and a keeper is ranked above its removals.
- A picture that was judged nearly blank matches only another with the same dimensions and digest.
  Judging and hashing it are only tested.
- Parsing a header and rescaling samples can't panic.

The rest is only tested: that the match rule and the sharpness score agree with the eye, that copies
are found, that a file with several names counts once, and the report with its totals. The limits in
package.stet, which are enforced as the program runs, let it read only the paths it's given.
