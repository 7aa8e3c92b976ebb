# dupes

Finds resized, brightened, rotated or mirrored copies among binary PPM and PGM pictures, recommends
which to keep, and totals the space that the rest waste. It can set the copies aside in one folder,
and put them back. It never deletes: removing is up to you.

    stet build -o tmp/dupes
    mkdir -p tmp/demo
    printf 'P5 2 2 255\n0Hdz' > tmp/demo/small.pgm
    printf 'P5 4 4 255\ndd00dd00zzHHzzHH' > tmp/demo/large.pgm
    tmp/dupes tmp/demo

prints

    Group 1 wastes 15 B
      keep          4x4      27 B  tmp/demo/large.pgm
      remove        2x2      15 B  tmp/demo/small.pgm  (smaller, turned left, 0 bits apart)

    Compared 2 pictures.
    Found 1 copy in 1 group, wasting 15 B (15 bytes).

Name any number of files and folders. Folders are searched to any depth for .ppm, .pgm and .pnm
files. A symbolic link to a file is passed over even if you name it, and one to a folder is followed
only if you name it. It exits with 0 whether or not there are copies, with 1 if it had to skip
something that it couldn't read, and with 2 for a wrong command line, or a path that it can't find or
list, such as a named link that leads nowhere.

The better of two pictures is the one with more pixels, then the deeper, then the sharper. A picture
is never suggested for removal under a shallower one, so a 16-bit master and its 8-bit enlargement
both stay. Depth is the maximum value in the header, so 4095 is deeper than 1023. **The header alone
decides:** an 8-bit picture that was saved again at 16 bits counts as 16-bit.

## When two pictures aren't copies
**Two pictures both stay if they differ starkly somewhere,** in a way that resizing, blur, grain or a
change of brightness doesn't explain. So pages with other text stay, and so do skies with other
stars, and a photo and its backup with a black stripe. These differences may still pass:

- **Faint ones,** of under 32 of the 256 levels of lightness. That limit rises by a third of the height
  of any edge that both pictures have nearby, and to as much as 96 in heavy grain. A change of color
  alone, or one that's spread softly over more than about 8 pixels, has to show in a thumbnail.
- **Small ones.** Away from such edges, and at 110 levels or more, a line of 3x60 pixels or a speck of
  8x8 is seen. If the pictures are otherwise identical, and have some detail, so is one of 1x60 or 4x4.
  A mark that's smaller or fainter may be taken for something that a blur wiped out.
- **Those that the smaller picture is too small to show.** The sizes above are in its pixels. So a
  thin stripe in a full-size backup may pass against an intact half-size copy, which is then listed,
  and a page that's shrunk until you can't read it may go with another page.

**A blocky copy may score as sharper** than the picture that it was made from, and be kept in its
place. So may a grainy one, one from a JPEG, or one that's damaged within those limits. A blurry
enlargement may win by having more pixels. `--originals` guards against all of these.

**A picture stays beside a copy that has burnt out what it shows.** Take the areas where the copy is
pure white (253 or more). The loss counts if over 1 in 200 of the picture's pixels lie there, and
outside the one band of 10 levels that holds most of them. The same goes for black (2 or less). It's
measured in squares of 4x4 pixels, leaving out an area's rim, so an area under about 16 pixels across
may not count. A square in which the picture has some pure white itself counts as all white, and one
color that burns out alone doesn't count.

In doubt both stay, so some true copies are missed: those with crisp detail that's been blurred over
more than about 7 pixels, darkened and grainy ones of a picture on white, and those that are badly
burnt out, roughly shrunk or changed in gamma. A picture on white that's 30 levels lighter may be too.

## Saying where your originals are
A darkened or grainy edit often scores as sharper than the picture that it was made from. To keep
your own files whatever they score, name their folders:

    tmp/dupes --originals camera --originals scans web backups

Each FOLDER is searched first, in that order, and may lie inside a PATH. Every picture in one is an
original, whatever other names its file has. But the search has to find it there, or a PATH has to
name it there. If it has no picture's extension, or its subfolder can't be listed, a hard link to it
elsewhere can still be listed and moved. A link in a FOLDER to another folder isn't followed.

- An original is never listed for removal or moved. Originals that match each other all stay.
- A picture elsewhere that matches an original is listed under it, even if it's sharper or has a
  shorter path. If it matches several, it goes with the best. The rest are grouped as usual.
- **No picture is listed under an original that has fewer pixels or less depth.** Both stay.
- It works with `--move-to`, where each FOLDER has to meet a PATH's conditions, below. ASIDE can't lie
  inside a FOLDER, however either is spelled: that exits with 2, and does nothing.
- It exits with 2 and does nothing if a FOLDER is missing or isn't a folder, if there's no PATH, or
  if you also give `--put-back`. A named link to a folder is followed.
- Hundreds of FOLDERs with thousands of named files can take over a minute. Name folders instead.

## Setting the copies aside
    tmp/dupes --move-to tmp/aside tmp/demo

prints the same report, moves tmp/demo/small.pgm to tmp/aside/tmp/demo/small.pgm, and ends with

    Moved 1 copy (15 bytes) to tmp/aside.

Look through that folder, ASIDE, and delete what you don't want. Then

    tmp/dupes --put-back tmp/aside tmp/demo

moves back the pictures that ASIDE still holds for the named folders, and prints `Put back 1 file.`
Name a subfolder to get back only what came from there. Spell the folders as you did before, since a
file's place in ASIDE is its reported path, without any leading slash or `.` parts.

**A symbolic link to a moved copy is left leading nowhere,** until the copy is put back.

**Keep ASIDE outside your collection.** A later search can't recognize an earlier ASIDE. It may keep a
picture that it finds there and list the one in your album, and emptying that ASIDE then loses both.

- ASIDE is made if it's missing, unless its name ends in `/.`. It may lie inside a PATH, and
  `--move-to` doesn't search it. Its folders aren't private, even if those that the copies came from
  are.
- A copy with hard links moves under every picture name that the search finds for it.
- A copy stays if it or its keeper has gone or changed since it was read.
- Nothing is replaced, and nothing is copied, so ASIDE has to be on the pictures' disk. A file that
  can't be moved stays, with the message `dupes: left NAME: REASON` and exit status 1.
- Each move is one rename, so you can stop either command at any time. 50,000 take a second or two.
  They aren't synced, so a power cut may undo the latest. On a disk such as NFS, which can't rename
  without replacing, a kill may leave a file under both names.
- Each PATH has to be a folder outside ASIDE, with no `..` part, and they have to be all absolute or
  all relative. Otherwise it exits with 2 and does nothing, as it does if you give both `--move-to`
  and `--put-back`, if ASIDE isn't a folder, or if there's no ASIDE to put back from.

## How it works
1. Each picture is shrunk to a 32x32 color thumbnail, which gives a 256-bit fingerprint of its light
   and dark areas. A large picture is streamed, so it's never held whole.
2. The pictures are ranked by size, depth and sharpness, with any originals first, and settled about
   2,000 at a time. Those that are kept are laid out in all eight orientations, and SIMD counts the
   differing bits between them and each picture below, 512 at a time. Pairs that can't change the
   result aren't counted: most of those with different proportions, those of two originals, and those
   with a picture that's already settled as a copy.
3. A pair within 40 bits matches if it has the same proportions, one brightness curve turns one
   thumbnail into the other, and each of their 16 patches has the same detail. Quick bounds on that
   curve rule out nearly all look-alikes before it's fitted. Nearly blank pictures are compared by
   the SHA-256 of their pixels.
4. Both files of a matching pair are read again, a part at a time, and compared pixel by pixel at the
   smaller one's size. This *third check* looks for a stark difference, and measures what's burnt out.

bench/collection.c writes 100,000 pictures like those that years of backups leave, 9 GB in all. From
the disk's cache, on four cores with AVX-512, they take about 6 s and 380 MB. Nearly all of that
memory is the thumbnails. Reading the copies again is a quarter of that time, and over half of it if
they're full-size photos and a third of the collection. Pictures that differ only in fine detail are
slower, since every pair has to be checked: 3,000 scanned pages that are laid out alike take two or
three minutes, and twice as many take four times as long.

**Look before you remove.** The limits above let some different pictures through, such as two shots
of a burst. That's likeliest in pictures of a few hundred pixels or less. On bench/collection.c it
wrongly suggests removing about 3,500 shots of bursts, 53 of a fixed camera's 4,000 frames, and one
unrelated picture.

## What's proved
The proofs start from what was read of each picture: its header, fingerprint, thumbnail, sharpness
score and file size, and whether it's marked as an original. Getting those right is only tested.

Below, one picture *matches* another if it passes the check in step 3 above, and the third check
doesn't refuse the pair. **Nothing proves that matching pictures are really copies, or that real copies
match. What the third check sees, and so the rules on stark differences and burning out, are only
tested.** A match may also hold in one direction only.

- **Distances.** The fast count picks just the pairs that counting one bit at a time would. A
  removal's distance is that count, with the keeper turned as the removal says, and is at most 40.
- **Removals are direct.** Each removed picture matches its own keeper, and is removed only once.
  The keeper isn't removed, and has at least as many pixels and as much depth. If they're equal in
  both, the keeper is an original or scores at least as sharp. A thumbnail with any color is never
  grouped with one that has none. Unless they're nearly blank, the third check was asked about that
  very pair, and passed it.
- **Matches are found.** A picture that isn't an original is removed if it matches a kept one that
  ranks higher and is at least as large and deep. It goes with the highest ranked of those.
- **Originals.** No picture that's marked as an original is listed for removal. Any other that matches
  an original with at least its pixels and depth goes with the best such original. **That just the
  files in the FOLDERs are marked, by whichever name they're found, is only tested.**
- **One shortcut is only tested.** The last two rules suppose that the quick bounds on the brightness
  curve never rule out a match (`is_misjudged` in src/screen.stet). If they did, a copy would stay, or
  go with another picture that it matches.
- **Nearly blank pictures.** A picture is nearly blank just when 31/32 of its thumbnail lies within
  12 levels of lightness. It's then grouped only with one that has the same dimensions, depth and
  hash. Hashing its pixels is only tested.
- **Wasted space.** The number of bytes that ends the report is the sum of the removed pictures'
  file sizes, each counted once. Each removal is in its keeper's group. The report's other text, such
  as its names and rounded sizes, is only tested.
- **Files with several names** are put on the list to read just once. Listing the folders, passing
  over symbolic links and collecting what was read are only tested.
- **Comparing thumbnails always ends, and never crashes,** unless memory runs out. The search around
  that can't crash either, and takes a limited number of rounds and passes. Parsing a header can't
  crash, and the sums that use wrapping operators for speed never wrap. The third check, the rest of
  reading a picture, and writing the report keep some checks at run time, and aren't proved to end.
- **Without `--move-to` or `--put-back`,** no file is moved and no folder is made. With them, the
  program can only make folders, and rename without replacing.
- **ASIDE isn't made, and nothing is moved,** until its real path has been found to lie outside each
  FOLDER. Finding real paths is only tested, and a folder that's mounted twice counts as two.
- **Setting aside** works from a list of removals that holds no keeper and no original. Each file and
  its keeper are checked before the move, and it only counts as moved if the keeper is checked again
  afterward. **That the files moved are the ones that the report names, and that the check (of inode,
  size and times) shows a change, are only tested.** So are where each file goes, leaving ASIDE out
  of the search, the refusals, the counts, surviving a kill, and that putting back restores every file.

The limits in package.stet, which are enforced as it runs, let it reach only the paths it's given.

src/plain.tests has the rules in their plain form, which the tests compare the fast code with. It
leaves out the third check, which is tested on drawn marks and edits. Lemmas are in src/proofs/, and
`stet prove --list-claims` lists the claims.
