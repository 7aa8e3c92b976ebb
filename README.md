# dupes

Years of backups leave a picture collection full of copies. dupes finds the resized, brightened,
rotated or mirrored copies among binary PPM and PGM pictures, recommends which to keep, and totals the
space that the rest waste. It can set the copies aside in one folder, and put them back. It never
deletes anything, so removing them is up to you.

## Finding copies
Run these commands in the project's folder. They build the program, make two tiny pictures and search
them.

    stet build -o tmp/dupes
    mkdir -p tmp/demo
    printf 'P5 2 2 255\n0Hdz' > tmp/demo/small.pgm
    printf 'P5 4 4 255\ndd00dd00zzHHzzHH' > tmp/demo/large.pgm
    tmp/dupes tmp/demo

The last one prints this report:

    Group 1 wastes 15 B
      keep          4x4      27 B  tmp/demo/large.pgm
      remove        2x2      15 B  tmp/demo/small.pgm  (smaller, turned left, 0 bits apart)

    Compared 2 pictures.
    Found 1 copy in 1 group, wasting 15 B (15 bytes).

Each group has one picture to keep, its *keeper*, and the copies that are listed under it. The bits say
how far apart two pictures' fingerprints are, out of 256.

You can name any number of files and folders, each of which is called a PATH. Folders are searched to
any depth for .ppm, .pgm and .pnm files. A symbolic link to a file is passed over even if you name it,
and one to a folder is followed only if you name it.

The exit status is 0 whether or not there are copies, and 1 if something couldn't be read and was
skipped. It's 2 for a wrong command line, or for a path that can't be found or listed, such as a named
link that leads nowhere.

## Look before you remove
The report is advice, and it can be wrong in three ways.

- **Different pictures can pass for copies,** as two shots of a burst often do. That's likeliest in
  pictures of a few hundred pixels or less. Among the benchmark's 100,000 pictures, it wrongly suggests
  removing about 3,500 shots of bursts, 53 of a fixed camera's 4,000 frames, and one unrelated picture.
- **The worse copy can be the one that's kept.** A blocky copy may score as sharper than the picture
  that it was made from. So may a grainy one, one from a JPEG, one that's been cut to a few levels, or
  one that's slightly damaged. A blurry enlargement may win by having more pixels. `--originals` guards
  against all of these.
- **Color that burns out short of pure white doesn't count as lost, even across a whole sky.** If a
  brightened copy has turned a cloudy sky to flat cyan, the photo that still shows the clouds can be
  listed under it.

"What it can miss", below, gives the limits in full.

## Setting the copies aside
The safe way to act on a report is to move the copies into one folder, called ASIDE.

    tmp/dupes --move-to tmp/aside tmp/demo

This prints the same report, moves tmp/demo/small.pgm to tmp/aside/tmp/demo/small.pgm, and ends with
`Moved 1 copy (15 bytes) to tmp/aside.` Look through ASIDE, and delete what you don't want.

    tmp/dupes --put-back tmp/aside tmp/demo

This moves back the pictures that ASIDE still holds for the named folders, and prints
`Put back 1 file.` Name a subfolder to get back only what came from there.

**Spell the folders as you did before,** since a file's place in ASIDE is its reported path, without
any leading slash or `.` parts. Another spelling gets no warning. If you moved copies out of an absolute
path, its relative form puts back 0 files, and `.` puts them in a new tree below the current folder.

**Keep ASIDE outside your collection.** A later search can't recognize an earlier ASIDE. It may keep a
picture that it finds there, and list the one in your album or set that aside too. Emptying that ASIDE
then loses both.

**A symbolic link to a moved copy is left leading nowhere,** until the copy is put back.

- ASIDE is made if it's missing, unless its name ends in `/.`. It may lie inside a PATH, and
  `--move-to` doesn't search it. New folders get the usual permissions, so they aren't private even if
  those that the copies came from are.
- A copy with hard links moves under every picture name that the search finds for it.
- A copy stays if it or its keeper has gone or changed since it was read.
- Nothing is replaced, and nothing is copied, so ASIDE has to be on the pictures' disk. A file that
  can't be moved stays, with the message `dupes: left NAME: REASON` and exit status 1.
- Each move is one rename, so you can stop either command at any time, and 50,000 moves take a second
  or two. They aren't synced, so a power cut may undo the latest. On a disk such as NFS, which can't
  rename without replacing, a kill may leave a file under both names.
- Each PATH has to be a folder outside ASIDE, with no `..` part, and they have to be all absolute or
  all relative. Otherwise it exits with 2 and does nothing, as it does if you give both `--move-to`
  and `--put-back`, if ASIDE isn't a folder, or if there's no ASIDE to put back from.

## Saying where your originals are
A darkened or grainy edit often scores as sharper than the picture that it was made from. To keep your
own files whatever they score, give `--originals FOLDER` for each folder that holds them.

    mkdir -p tmp/camera
    cp tmp/demo/large.pgm tmp/camera
    tmp/dupes --originals tmp/camera tmp/demo

This keeps tmp/camera/large.pgm, and lists both of the pictures in tmp/demo under it.

Each FOLDER is searched first, in the order that you give them, and may lie inside a PATH. Every
picture in one is an *original*, whatever other names its file has. But the search has to find it
there, or a PATH has to name it there. If it has no picture's extension, or its subfolder can't be
listed, a hard link to it elsewhere can still be listed and moved.

**A link in a FOLDER to another folder isn't followed,** so the pictures behind it aren't originals. If
a PATH leads to them, even through that link, they can be listed and moved.

- An original is never listed for removal or moved. Originals that match each other all stay.
- A picture elsewhere that matches an original is listed under it, even if it's sharper or has a
  shorter path. If it matches several, it goes with the best. The rest are grouped as usual.
- **No picture is listed under an original that has fewer pixels or less depth.** Both stay, even if
  the edit is only a few pixels larger, and the report gives no hint that they match.
- It works with `--move-to`, where each FOLDER has to meet a PATH's conditions, above. ASIDE can't lie
  inside a FOLDER, however either is spelled. If it does, the command exits with 2 and does nothing.
- It also exits with 2 and does nothing if a FOLDER is missing or isn't a folder, if there's no PATH,
  or if you give `--put-back` too. A named link to a folder is followed.
- Hundreds of FOLDERs with thousands of named files can take over a minute. Name folders instead.

## How it decides
The better of two pictures is the one with more pixels, then the deeper, then the sharper. A picture
is never suggested for removal under a shallower one, so a 16-bit master and its 8-bit enlargement
both stay. Depth is the maximum value in the header, so 4095 is deeper than 1023. **The header alone
decides,** so an 8-bit picture that was saved again at 16 bits counts as 16-bit.

Each picture is shrunk to a 32x32 color thumbnail, which gives a 256-bit fingerprint of its light and
dark areas. One picture *matches* another if, in one of the eight orientations, it passes three checks.

1. **The first check compares fingerprints,** which have to be within 40 bits of each other.
2. **The second check compares thumbnails.** The pictures need the same proportions, one brightness
   curve has to turn one thumbnail into the other, and each of their 16 patches needs the same detail.
3. **The third check compares pixels.** Both files are read again, and compared at the smaller one's
   size. It looks for a stark difference, and measures what the keeper has burnt out.

Nearly blank pictures all look alike once they're shrunk, so they're compared by the SHA-256 of their
pixels instead.

## What it can miss
### Differences that may pass
Two pictures both stay if they differ starkly somewhere, in a way that resizing, blur, grain or a
change of brightness doesn't explain. So pages with other text stay, and so do skies with other stars,
and a photo and its backup with a black stripe. But three kinds of difference may still pass, and a
copy that's damaged in one of these ways may be the one that's kept.

- **Faint differences may pass,** which are those of under 32 of the 256 levels of lightness. That
  limit rises by a third of the height of any edge that both pictures have nearby, and to as much as 96
  in heavy grain. A change of color alone, or one that's spread softly over more than about 8 pixels,
  has to show in a thumbnail.
- **Small differences may pass.** Away from such edges, and at 110 levels or more, a line of 3x60
  pixels or a speck of 8x8 is seen. If the pictures are otherwise identical, and have some detail, so is
  one of 1x60 or 4x4. A mark that's smaller or fainter may be taken for something that a blur wiped out.
- **A difference passes if the smaller picture is too small to show it.** The sizes above are in its
  pixels. So a thin stripe in a full-size backup may pass against an intact half-size copy, which is
  then listed, and a page that's shrunk until you can't read it may go with another page.

### Burning out that may pass
A picture stays beside a copy that has burnt out what it shows, but only the areas where the copy is
pure white count, which means a lightness of 253 or more. The loss counts if over 1 in 200 of the
picture's pixels lie there, and outside the one band of 10 levels that holds most of them. The same goes
for black, which is 2 or less.

One or two colors that burn out alone don't count, however large the area. The loss is measured in
squares of 4x4 pixels, leaving out an area's rim, so an area under about 16 pixels across may not
count. A square in which the picture has some pure white itself counts as all white.

### Copies that may not be found
In doubt both pictures stay, so some true copies are missed. They include those with crisp detail
that's been blurred over more than about 7 pixels, darkened and grainy ones of a picture on white, and
those that are badly burnt out, roughly shrunk or changed in gamma. A picture on white that's 30 levels
lighter may be missed too, and so may an icon, chart or screenshot that's only 10 levels lighter.

## How long it takes
bench/collection.c writes the benchmark, which is 100,000 pictures like those that years of backups
leave, 9 GB in all. From the disk's cache, on four cores with AVX-512, they take about 6 s and 380 MB.
Nearly all of that memory is the thumbnails, since a large picture is read a part at a time.

Reading the copies again for the third check is a quarter of that time. It costs more if they're
full-size photos. If a third of those are copies, and all are in the disk's cache, the search takes two
to three times as long as it would without reading them again.

Pictures that differ only in fine detail are slower, since every pair has to be checked. 3,000 scanned
pages that are laid out alike take two or three minutes, and twice as many take four times as long.
Nothing is printed until the search ends.

## What's proved, and what's only tested
The compiler proves the rules below for every input, apart from what each says is only tested. The
proofs start from what was read of each picture: its header, fingerprint, thumbnail, sharpness score
and file size, and whether it's marked as an original. Getting those right is only tested.

Here a pair *matches* if it passes the first two checks, and the third doesn't refuse it. A match may
hold in one direction only. **Nothing proves that matching pictures are really copies, or that real
copies match. What the third check sees, and so the rules on stark differences and burning out, are
only tested.**

- **Distances are exact.** The fast count picks just the pairs that counting one bit at a time would. A
  removal's distance is that count, with the keeper turned as the removal says, and is at most 40.
- **Removals are direct.** Each removed picture matches its own keeper, and is removed only once.
  The keeper isn't removed, and has at least as many pixels and as much depth. If they're equal in
  both, the keeper is an original or scores at least as sharp. A thumbnail with any color is never
  grouped with one that has none. Unless they're nearly blank, the third check was asked about that
  very pair, and passed it.
- **Matches are found.** The pictures are ranked best first, with any originals ahead of the rest. One
  that isn't an original is removed if it matches a kept one that ranks higher and is at least as large
  and deep. It goes with the highest ranked of those.
- **Originals stay.** No picture that's marked as an original is listed for removal. Any other that
  matches an original with at least its pixels and depth goes with the best such original. **That just
  the files in the FOLDERs are marked, by whichever name they're found, is only tested.**
- **One shortcut is only tested.** Quick bounds on the brightness curve rule out most look-alikes
  before it's fitted. The last two rules suppose that those never rule out a match (`is_misjudged` in
  src/screen.stet). If they did, a copy would stay, or go with another picture that it matches.
- **Nearly blank pictures have to be identical.** A picture is nearly blank just when 31/32 of its
  thumbnail lies within 12 of the 256 levels of lightness. It's then grouped only with one that has the
  same dimensions, depth and hash. Hashing its pixels is only tested.
- **The wasted space adds up.** The number of bytes that ends the report is the sum of the removed
  pictures' file sizes, each counted once. Each removal is in its keeper's group. The report's other
  text, such as its names and rounded sizes, is only tested.
- **Files with several names** are put on the list to read just once. Listing the folders, passing
  over symbolic links and collecting what was read are only tested.
- **Comparing thumbnails always ends, and never crashes,** unless memory runs out. The search around
  that can't crash either, and takes a limited number of rounds and passes. Parsing a header can't
  crash, and the sums that use wrapping operators for speed never wrap. The third check, the rest of
  reading a picture, and writing the report keep some checks at run time, and aren't proved to end.
- **Without `--move-to` or `--put-back`,** no file is moved and no folder is made. With them, the
  program can only make folders, and rename without replacing.
- **ASIDE isn't made, and nothing is moved,** until its real path has been found to lie outside each
  FOLDER. Finding real paths, by following links and `..`, is only tested, and a folder that's mounted
  twice counts as two.
- **Setting aside** works from a list of removals that holds no keeper and no original. Each file and
  its keeper are checked before the move, and it only counts as moved if the keeper is checked again
  afterward. **That the files moved are the ones that the report names, and that the check (of inode,
  size and times) shows a change, are only tested.** So are where each file goes, leaving ASIDE out
  of the search, the refusals, the counts, surviving a kill, and that putting back restores every file.

The limits in package.stet, which are enforced as it runs, let it reach only the paths it's given.

The tests and the benchmark use drawn pictures, and only one real photo has been tried. The program
hasn't been tried on a network disk, or on another user's files.

## Finding your way in the code
`stet prove --thorough` proves the claims, and `stet test --thorough --scripts` runs the tests. NOTES.md
has the rules that a change has to keep.

- src/collection.stet finds and reads the pictures, and src/groups.stet ranks them.
- src/search.stet settles them in rounds of about 2,000, so nothing is compared with a picture that an
  earlier round removed. src/roster.stet lays a round out in all eight orientations, and SIMD counts the
  differing bits 512 at a time. Most pairs with different proportions aren't counted, and nor are two
  originals.
- src/picture.stet defines the first two checks, and src/closeup.stet is the third.
- Each module's tests are beside it. Those in src/end_to_end/ run the whole command on a simulated
  machine, and the scripts in test/ and slow/ run the built program.
- src/plain.tests has the rules in their plain form, which the tests compare the fast code with. It
  leaves out the third check, which src/matching.tests tries on drawn marks and edits.
- The lemmas are in src/proofs/, and `stet prove --list-claims` lists the claims.
