part of screen

spec fn is_ruled_out(after: Study, before: Study) -> Bool {
  likeness.has_clash(after, before)
    or any lead: Run? { estimate_rules_out_from(after, before, lead) }
}

// The screen turns the duplicate back, where the second check turns the keeper.
proof fn copies_are_not_ruled_out(
  photos: [Photo],
  duplicate: Size,
  entry: Entry,
  mine_back: Study,
  theirs_back: Study,
) {
  require duplicate < photos.size, entry.position < photos.size
  require mine_back.is_of(photos[duplicate].picture, entry.way.inverse())
  require theirs_back.is_of(photos[entry.position].picture, :same)
  claim if is_findable(photos, duplicate, entry) {
    not is_ruled_out(mine_back, theirs_back) or not is_ruled_out(theirs_back, mine_back)
  }

  if is_findable(photos, duplicate, entry) {
    (picture, keeper, way) = (photos[duplicate].picture, photos[entry.position].picture, entry.way)
    (mine, theirs) = (Study(picture, :same), Study(keeper, way))
    likeness.studies_are_alike(mine_back, Study(picture, way.inverse()), picture, way.inverse())
    likeness.studies_are_alike(theirs_back, Study(keeper, :same), keeper, :same)

    // The screen's pair is the rule's pair with both turned back.
    likeness.studies_turn(mine_back, mine, picture, way.inverse())
    likeness.studies_turn(theirs, theirs_back, keeper, way)

    // So a clash in the screen's pair is one in the rule's, in either direction.
    likeness.clashes_turn(mine, theirs, mine_back, theirs_back, way.inverse())
    likeness.clashes_turn(theirs, mine, theirs_back, mine_back, way.inverse())
  }
}
