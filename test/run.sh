#!/bin/sh
# Runs the built program on real files, links and pipes.
set -eu

mkdir -p album/old
printf 'P5 2 2 255\n0Hdz' > album/a.pgm
printf 'P5 2 2 255\nd0zH' > "album/old/$(printf 'odd\n\377').pgm"
printf 'P5 2 2 255\n0' > album/cut.pgm
ln album/a.pgm album/hard.pgm
ln -s a.pgm album/soft.pgm
ln -s .. album/old/loop
mkfifo album/pipe.pgm

code=0
"$PROGRAM" album album/old > out 2> err || code=$?
test "$code" = 1
echo 'dupes: skipped album/cut.pgm: it ends too soon' | diff - err
diff - out <<'END'
Group 1 wastes 15 B
  keep          2x2      15 B  album/a.pgm
  remove        2x2      15 B  "album/old/odd\n\xff.pgm"  (turned right, 0 bits apart)

Compared 2 pictures, and passed over 3 other files.
Found 1 copy in 1 group, wasting 15 B (15 bytes).
END

# A link counts once, whether it's named or found, and even if it leads out of its folder.
printf 'P5 2 2 255\n0Hdz' > outside.pgm
ln -s ../outside.pgm album/away.pgm
ln -s album alias
rm album/cut.pgm album/old/odd*
"$PROGRAM" album/soft.pgm album/away.pgm alias alias/soft.pgm > out
diff - out <<'END'
Compared 1 picture, and passed over 4 other files.
Found no copies.
END

ln -s nowhere broken.pgm
code=0
"$PROGRAM" album broken.pgm 2> err || code=$?
test "$code" = 2
echo 'dupes: "broken.pgm": no such file or folder' | diff - err

# A link to a pipe is reported, as the pipe is.
ln -s album/pipe.pgm piped.pgm
code=0
"$PROGRAM" piped.pgm > out 2> err || code=$?
test "$code" = 1
echo "dupes: skipped piped.pgm: it's a pipe, a socket or a device that can't be used here" | diff - err

# Copies are set aside and put back through named links, even those that lead out of a named folder.
# Their permissions, times and hard links stay as they were.
mkdir -p moves/p/a moves/p/b moves/q moves/r
cd moves
printf 'P5 4 4 255\n00HH00HHddzzddzz' > p/large.pgm
printf 'P5 2 2 255\n0Hdz' > p/a/small.pgm
printf 'P5 2 2 255\n0Hdz' > "q/$(printf 'odd\n\377').pgm"
chmod 400 p/a/small.pgm
ln p/a/small.pgm p/b/small.pgm
ln -s a/small.pgm p/best.pgm
ln -s ../q p/to-q
ln -s ../r p/to-r
files() { find . ! -type d -printf '%p %i %m %n %s %T@\n' | sort; }
files > ../before
"$PROGRAM" p/to-q p > ../report
"$PROGRAM" --move-to p/to-r p/to-q p > ../out
echo 'Moved 2 copies (30 bytes) to p/to-r.' | cat ../report - | diff - ../out
test r/p/a/small.pgm -ef r/p/b/small.pgm
test "$(find p q -type f)" = p/large.pgm
test "$("$PROGRAM" --put-back p/to-r p/to-q p p/a)" = 'Put back 3 files.'
files | diff ../before -

# Nothing is moved if the report can't be written.
code=0
"$PROGRAM" --move-to aside p > /dev/full 2> ../err || code=$?
test "$code" = 1
files | diff ../before -

# An original stays under all its names, even if its FOLDER is a link that leads out of a PATH.
ln q/odd* p/0.pgm
files > ../before
"$PROGRAM" --originals p/to-q --move-to aside p > ../out
diff - ../out <<'END'
Group 1 wastes 15 B
  keep          2x2      15 B  "p/to-q/odd\n\xff.pgm"
  remove        2x2      15 B  p/a/small.pgm  (0 bits apart)

Compared 3 pictures, and passed over 3 other files.
Found 1 copy in 1 group, wasting 15 B (15 bytes).
Moved 1 copy (15 bytes) to aside.
END
test "$("$PROGRAM" --put-back aside p)" = 'Put back 2 files.'
files | diff ../before -

# A pipe isn't a FOLDER, and nothing waits for it.
code=0
"$PROGRAM" --originals ../album/pipe.pgm p > ../out 2> ../err || code=$?
test "$code" = 2
test ! -s ../out
echo "dupes: \"../album/pipe.pgm\": it isn't a folder" | diff - ../err

# Where ASIDE really lies decides whether it's in a FOLDER, and not how it's spelled.
for aside in p/to-q/new q/new "$PWD/q"; do
  code=0
  "$PROGRAM" --originals p/to-q --move-to "$aside" p > ../out 2> ../err || code=$?
  test "$code" = 2
  test ! -s ../out
  test ! -e q/new
  grep -qF "$aside" ../err
done
files | diff ../before -
"$PROGRAM" --originals p --move-to p/to-r/new q > ../out
test -d r/new
