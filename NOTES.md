# Notes

## Open questions
None.

## Rules that must always hold
1. A bit distance is exactly what I'd get by counting the differing bits one at a time.
2. Every picture that I'm told to remove directly matches the one that I'm told to keep, and is
   within 40 bits of it. A chain of slight differences never condemns an unrelated picture.
3. A picture is never listed for removal under one that differs starkly from it, or has burnt out or
   blacked out what it shows, within the limits that README.md gives. Both stay, even if that one is
   larger or ranks higher.
4. Nearly blank pictures are grouped only when their pixels are identical.
5. If I remove all that's suggested, I still have every picture: no file is both kept and removed.
6. The copy that I keep is the best in its group: it has the most pixels, then the most depth, and
   then the most sharpness. An original needn't be the sharpest. No picture is listed under one that's
   shallower, even if that's larger.
7. A picture that isn't an original is listed for removal if it matches an original, or a better
   picture that's kept, with at least its pixels and depth. It goes with the best such original, or
   failing that with the best of the others. No shortcut in the search changes the answer.
8. No original is ever listed for removal or moved, under any of its names. README.md says which
   pictures in a FOLDER may not be known as originals.
9. No file that I'm told to keep or remove is a symbolic link.
10. The wasted space is the total size of the suggested removals, with each file counted once.
11. Without `--move-to` or `--put-back`, no file is changed. A damaged one is reported without
    stopping the search, and isn't set aside.
12. Setting aside never costs me a picture. Only reported copies move, and each leaves its keeper in
    place outside ASIDE. A copy stays if it or its keeper has gone or changed since it was read.
13. A run never sets anything aside inside one of its FOLDERs.
14. Nothing is ever replaced, removed or copied between disks. Even if a command is killed midway,
    every file is whole at its old path or its new one.
15. If I move copies to an empty ASIDE and then put them back with the same PATHs, every file is
    where it was, with its bytes, permissions, modification time and hard links.

## Other rules
What counts as a copy:
- A stretched, cropped, recolored or black-and-white version isn't a copy, though a very slight
  change of color passes for one. So may a crop of 1% from each side, or a little more in a picture
  with no fine detail.
- A copy's proportions may be off by 2%, and by the rounding of its sides.
- A copy with just a part blurred or painted out isn't a copy, if that changes it by more than a
  faint amount and the rest is identical.
- Identical pixels means the same width, height, channels, depth and samples, so a turned blank
  picture isn't a copy. Comments in the header don't matter.

Which copy is kept:
- Sharpness is the difference between neighboring pixels, relative to the picture's contrast. Noise
  raises it, and areas of pure black or white lower it by up to a sixth.
- Of copies that differ only in brightness, the darker is usually kept, even if it's the edited one,
  unless the other is an original. After a change of gamma, or on a white backdrop, it's often the
  lighter.
- Of equally large, deep and sharp copies, the one with the shortest path is kept, and then the first
  by its bytes.
- A symbolic link in a FOLDER doesn't make its target an original.

The report and its messages:
- Groups are listed with the most wasteful first, and a group's removals best first.
- Space is the files' lengths, and a kB is 1,000 bytes.
- A file with several names is listed once, by the first that's found. Its space is only freed when
  its hard links are all gone.
- A picture with no picture's extension that's both named and in a named folder is counted as compared,
  and as passed over too.
- A symbolic link that's passed over counts as one other file, however often it's named or found.
- A named link to a pipe or a device is skipped with a message, as the pipe or device would be.
- A file with anything after its pixels is skipped with a message, since that may be a second picture.
- A file that has gone or changed when it's read again for the third check is skipped with a message,
  and that pair isn't a match. It still counts as compared.
- A folder that can't be listed is reported once for each PATH that leads to it.
- A name with control characters or invalid UTF-8 is shown in quotes, with escapes.

Setting aside and putting back:
- A file counts as changed even if only its permissions, owner or names have.
- If one name of a copy can't be moved, its other names still are.
- If a copy or its keeper changes during the move itself, the copy is moved back.
- ASIDE is made before the search, even if there are no copies. If it can't be made or opened, or is
  a link that leads nowhere, the exit status is 2.
- If the report can't be written, as when its pipe has closed, nothing is moved.
- ASIDE may be a link to a folder, but no move follows a link below ASIDE or below a PATH. So what
  was set aside through a named link only comes back if that link is named again.
- A folder in ASIDE that can't be listed is reported as left.
