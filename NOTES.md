# Notes

## Open questions
- Does "twice the time" have to hold for every collection? It does for bench/collection.c, at about 1.4
  times. Each copy and its keeper are now read again, so full-size photos that are already in the
  disk's cache, a third of them copies, take two to three times as long as they did.

## Rules that must always hold
1. A bit distance is exactly what I'd get by counting the differing bits one at a time.
2. Every picture that I'm told to remove directly matches the one that I'm told to keep, and is
   within 40 bits of it. A chain of slight differences never condemns an unrelated picture.
3. Nearly blank pictures are grouped only when their pixels are identical.
4. If I remove all that's suggested, I still have every picture: no file is both kept and removed.
5. The copy that I keep is the best in its group: it has the most pixels, then the most depth, and
   then the most sharpness. An original needn't be the sharpest.
6. The wasted space is the total size of the suggested removals, with each file counted once.
7. Without `--move-to` or `--put-back`, no file is changed. A damaged one is reported without
   stopping the search, and isn't set aside.
8. A picture that matches a better one that's kept, and at least as deep, is suggested for removal,
   unless it's an original. No shortcut in the search changes the answer.
9. Every picture that I'm told to remove is listed under one that's at least as deep.
10. No file that I'm told to keep or remove is a symbolic link.
11. Setting aside never costs me a picture. Only reported copies move, and each leaves its keeper in
    place outside ASIDE. A copy stays if it or its keeper has gone or changed since it was read.
12. Nothing is ever replaced, removed or copied between disks. Even if a command is killed midway,
    every file is whole at its old path or its new one.
13. If I move copies to an empty ASIDE and then put them back with the same PATHs, every file is
    where it was, with its bytes, permissions, modification time and hard links.
14. No original is ever listed for removal or moved, under any of its names. README.md says which
    pictures in a FOLDER may not be known as originals.
15. Without `--originals`, no picture is an original, and the option costs no time.
16. A run never sets anything aside inside one of its FOLDERs.
17. A picture is never listed for removal under one that differs starkly from it, or has burnt out what
    it shows, within the limits that README.md gives.

## Other rules
- A stretched, cropped, recolored or black-and-white version isn't a copy, though a very slight
  change of color passes for one.
- A burnt-out or blacked-out copy and a smaller picture that still shows the lost parts both stay,
  by README.md's measure. So do two of one size, if the copy ranks higher.
- A copy with just a part blurred or painted out isn't a copy, if that changes it by more than a
  faint amount and the rest is identical.
- A picture is nearly blank if 31/32 of its thumbnail lies within 12 of the 256 levels of lightness.
- Identical pixels means the same width, height, channels, depth and samples, so a turned blank
  picture isn't a copy. Comments in the header don't matter.
- A copy's proportions may be off by 2%, and by the rounding of its sides.
- A picture with any color in its thumbnail is never grouped with one that has none.
- Sharpness is the difference between neighboring pixels, relative to the picture's contrast. Noise
  raises it, and areas of pure black or white lower it by up to a sixth.
- Of copies that differ only in brightness, the darker is usually kept, even if it's the edited one,
  unless the other is an original. After a change of gamma, or on a white backdrop, it's often the
  lighter.
- Of equally large, deep and sharp copies, the one with the shortest path is kept, and then the first
  by its bytes.
- A picture that matches several better, kept ones goes with the best that's at least as deep.
- A picture that matches an original with at least its pixels and depth goes with the best such
  original, even if it also matches a better picture elsewhere.
- A picture in a FOLDER is an original even if only a PATH leads to it, as when it's named and has
  no picture's extension. A symbolic link in a FOLDER doesn't make its target an original.
- Links and `..` are followed to tell whether ASIDE is inside a FOLDER. A folder that's mounted in two
  places counts as two.
- A group's removals are listed best first.
- Groups are listed with the most wasteful first. Space is the files' lengths, and a kB is 1,000 bytes.
- A file with several names is listed once, by the first that's found. Its space is only freed when
  its hard links are all gone.
- A picture with no picture's extension that's both named and in a named folder is counted as compared,
  and as passed over too.
- A symbolic link that's passed over counts as one other file, however often it's named or found.
- A named link to a pipe or a device is skipped with a message, as the pipe or device would be.
- A file with anything after its pixels is skipped with a message, since that may be a second picture.
- A name with control characters or invalid UTF-8 is shown in quotes, with escapes.
- A file that has gone or changed when it's read again for a closer look is skipped with a message,
  and that pair isn't a match. It still counts as compared.
- A file counts as changed even if only its permissions, owner or names have.
- If one name of a copy can't be moved, its other names still are.
- If a copy or its keeper changes during the move itself, the copy is moved back.
- ASIDE is made before the search, even if there are no copies. If it can't be made or opened, or is
  a link that leads nowhere, the exit status is 2.
- If the report can't be written, as when its pipe has closed, nothing is moved.
- ASIDE may be a link to a folder, but no move follows a link below ASIDE or below a PATH. So what
  was set aside through a named link only comes back if that link is named again.
- A folder in ASIDE that can't be listed is reported as left.
- New folders get the usual permissions, and not those of the folders that the files came from.
