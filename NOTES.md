# Notes

## Open questions
- **Which "simple pixel format"?** We read binary PGM and PPM (P5 and P6), at any depth.
- **Is a stretched, cropped, recolored or black-and-white version a copy?** The spec doesn't list
  them, so we say no. A missed copy wastes a little space, while a wrong one loses a picture.
- **What if the largest copy isn't the sharpest?** The one with the most pixels is kept, and
  sharpness only breaks ties. So an enlargement is kept in place of its original.
- **What if the largest copy was brightened until much of it is plain white?** A smaller one that
  still shows those parts isn't suggested for removal, so both stay.

## Rules that must always hold
1. A bit distance is exactly what I'd get by counting the differing bits one at a time.
2. Every picture that I'm told to remove directly matches the one that I'm told to keep. A chain of
   slight differences never condemns an unrelated picture.
3. Nearly blank pictures are grouped only when their pixels are identical.
4. If I remove all that's suggested, I still have every picture: no file is both kept and removed.
5. The copy that I keep is the largest in its group, and the sharpest of that size.
6. The wasted space is the total size of the suggested removals, with each file counted once.
7. My files are never changed, and a damaged one is reported without stopping the search.
