// Puts many pairs through the second check, far faster than one at a time, by reusing what it has
// worked out about each picture. It passes every pair that the check itself does, and few others
// that no brightness curve fits. It leaves textures to the check.
part proofs/screen

import ./estimate { Estimate }
import ./likeness { Study }
import ./orientation { Orientation }
import ./picture { Photo, Picture, is_detailed }
import ./roster { Entry }
import ./witness { Run, run_size }

// The photos that others are compared with, which are at most a round apart.
pub type Lineup { from: Size = 0, studies: List<Box<Study>> = [] }

pub spec fn Lineup.has(self, photos: [Photo], at: Int) -> Bool {
  opaque

  @from <= at < photos.size
    and at - @from < @studies.size
    and @studies[at - @from].value.is_of(photos[at].picture, :same)
}

pub fn Lineup.new() -> Lineup { Lineup {} }

// Replaces the photos with those at `positions`, which are in order.
pub fn Lineup.fill(edit self, photos: [Photo], positions: [Size]) {
  proved require every at in positions {
    is_detailed(photos, at) and positions[0] <= at <= positions[positions.size - 1]
  }

  claim never panics
  claim terminates
  claim every at in positions { @has(photos, at) }

  @from = positions.first() else return
  while @studies.size <= positions[positions.size - 1] - @from { @studies.push(Box.of(Study {})) }
  var is_wanted = List.filled(@studies.size, false)
  for at in positions {
    invariant every j, wanted in is_wanted { not wanted or is_detailed(photos, @from + j) }

    is_wanted[at - @from] = true
  }

  from = @from
  @studies.parallel_each((i, edit study) => {
    invariant every done in 0..i {
      if is_wanted[done] {
        from + done < photos.size and @studies[done].value.is_of(photos[from + done].picture, :same)
      }
    }

    if is_wanted[i] { study.value.examine(photos[from + i].picture, :same) }
  })
}

// A picture's lead is the run of samples that last set it apart from another, which is tried first.
pub type Screen {
  mine: Study = Study {},
  examined: (Size, Orientation)? = none,
  my_lead: Run? = none,
  their_leads: List<Run?>,
}

// What it remembers is about these photos.
pub spec fn Screen.is_for(self, photos: [Photo], lineup: Lineup) -> Bool {
  opaque

  if @their_leads.size != lineup.studies.size { return false }
  (at, way) = @examined else return true
  at < photos.size and @mine.is_of(photos[at].picture, way.inverse())
}

pub fn Screen.new(lineup: Lineup) -> Screen {
  claim never panics
  claim terminates
  claim every photos: List<Photo> { result.is_for(photos, lineup) }

  Screen { their_leads: List<Run?>.filled(lineup.studies.size, none) }
}

fn estimate_rules_out(after: Study, before: Study, edit lead: Run?) -> Bool {
  guess = if after.clipped.total() == 0 {
    Estimate(after, before)
  } else {
    Estimate.exactly(likeness.fit(before, after))
  }

  guess.rules_out(after, before, edit lead)
}

fn estimate_rules_out_from(after: Study, before: Study, lead: Run?) -> Bool {
  var moved: Run? = lead
  estimate_rules_out(after, before, edit moved)
}

fn is_ever_ruled_out(after: Study, before: Study) -> Bool {
  claim result or every lead: Run? { not estimate_rules_out_from(after, before, lead) }

  if estimate_rules_out_from(after, before, none) { return true }
  for run in 0..witness.run_count {
    invariant every done: Run {
      done >= run or not estimate_rules_out_from(after, before, done)
    }

    if estimate_rules_out_from(after, before, Run(run)) { return true }
  }

  false
}

// Whether the estimate could rule out a direction in which the second check accepts this pair. Its
// bounds on rounding are meant to make this always false. That's the one thing that the proofs
// about finding copies leave to the tests. The program never calls it.
pub fn is_misjudged(duplicate: Picture, keeper: Picture, way: Orientation) -> Bool {
  claim never panics
  claim terminates

  if duplicate.look is :blank(_) or keeper.look is :blank(_) { return false }

  (mine, theirs) = (Study(duplicate, :same), Study(keeper, way))
  (mine_back, theirs_back) = (Study(duplicate, way.inverse()), Study(keeper, :same))
  (likeness.is_derived(mine, theirs) and is_ever_ruled_out(mine_back, theirs_back))
    or (likeness.is_derived(theirs, mine) and is_ever_ruled_out(theirs_back, mine_back))
}

// The entry can replace the photo at `duplicate`, and the estimate doesn't misjudge them.
pub spec fn is_findable(photos: [Photo], duplicate: Size, entry: Entry) -> Bool {
  entry.can_replace(photos, duplicate)
    and not is_misjudged(photos[duplicate].picture, photos[entry.position].picture, entry.way)
}

fn may_be_derived(after: Study, before: Study, edit lead: Run?) -> Bool {
  claim never panics
  claim result or is_ruled_out(after, before)

  drift = likeness.edge_drift(after, before)
  if lead is some(run) and witness.rules_out_at(after, before, drift, run) { return false }
  if after.clipped.total() != 0 and witness.rules_out(after, before, drift, edit lead) {
    return false
  }

  not estimate_rules_out(after, before, edit lead)
}

// False only if the entry can't replace the photo at `duplicate`, or the estimate misjudges them.
pub fn Screen.passes(
  edit self,
  photos: [Photo],
  lineup: Lineup,
  duplicate: Size,
  entry: Entry,
) -> Bool {
  proved require @is_for(photos, lineup), lineup.has(photos, entry.position)
  proved require is_detailed(photos, duplicate)
  claim never panics
  claim terminates
  claim @is_for(photos, lineup)
  claim if is_findable(photos, duplicate, entry) { result }

  if @examined != (duplicate, entry.way) {
    @mine.examine(photos[duplicate].picture, entry.way.inverse())
    (@examined, @my_lead) = ((duplicate, entry.way), none)
  }

  theirs = lineup.studies[entry.position - lineup.from].value
  proof copies_are_not_ruled_out(photos, duplicate, entry, @mine, theirs)
  may_be_derived(@mine, theirs, edit @my_lead)
    or may_be_derived(theirs, @mine, edit @their_leads[entry.position - lineup.from])
}

// Starts loading an entry that's about to be screened.
pub fn Screen.prefetch(self, _photos: [Photo], lineup: Lineup, entry: Entry) {
  proved require @is_for(_photos, lineup), lineup.has(_photos, entry.position)
  claim never panics
  claim terminates

  at = entry.position - lineup.from
  study = lineup.studies[at].value
  study.basis.prefetch()
  for lead in [@my_lead, @their_leads[at]] {
    run = lead else return study.small.prefetch()
    study.small.samples.prefetch(run_size * Int(run))
    study.edges.prefetch(run_size * Int(run))
  }
}
