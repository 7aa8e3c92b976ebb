// Puts many pairs through the second check, far faster than one at a time, by reusing what it has
// worked out about each picture. It passes every pair that the check itself does, and hardly any
// other.
import ./estimate { Estimate }
import ./likeness { Study }
import ./orientation { Orientation }
import ./picture { Photo }
import ./roster { Entry }
import ./witness { Run, run_size }

// The photos that others are compared with, which are at most a round apart.
pub type Lineup { from: Size = 0, studies: List<Box<Study>> = [] }

pub fn Lineup.new() -> Lineup { Lineup {} }

// Replaces the photos with those at `positions`, which are in order and not nearly blank.
pub fn Lineup.fill(edit self, photos: [Photo], positions: [Size]) {
  @from = positions.first() else return
  while @studies.size <= positions[positions.size - 1] - @from { @studies.push(Box.of(Study {})) }
  var is_wanted = List.filled(@studies.size, false)
  for at in positions { is_wanted[at - @from] = true }
  from = @from
  @studies.parallel_each((i, edit study) => {
    if is_wanted[i] { study.value.examine(photos[from + i].picture, :same) }
  })
}

pub type Screen {
  mine: Study = Study {},
  examined: (Size, Orientation)? = none,
  my_lead: Run? = none,
  their_leads: List<Run?>,
}

pub fn Screen.new(lineup: Lineup) -> Screen {
  Screen { their_leads: List<Run?>.filled(lineup.studies.size, none) }
}

fn may_be_derived(after: Study, before: Study, edit lead: Run?) -> Bool {
  drift = likeness.edge_drift(after, before)
  if lead is some(run) and witness.rules_out_at(after, before, drift, run) { return false }
  if after.clipped == 0 {
    return not Estimate(after, before).rules_out(after, before, edit lead)
  }

  not witness.rules_out(after, before, drift, edit lead)
    and not Estimate.exactly(likeness.fit(before, after)).rules_out(after, before, edit lead)
}

// False only if the photo at `duplicate` isn't a copy of the entry.
pub fn Screen.passes(
  edit self,
  photos: [Photo],
  lineup: Lineup,
  duplicate: Size,
  entry: Entry,
) -> Bool {
  if @examined != (duplicate, entry.way) {
    @mine.examine(photos[duplicate].picture, entry.way.inverse())
    (@examined, @my_lead) = ((duplicate, entry.way), none)
  }

  theirs = lineup.studies[entry.position - lineup.from].value
  may_be_derived(@mine, theirs, edit @my_lead)
    or (theirs.clipped <= @mine.clipped
      and may_be_derived(theirs, @mine, edit @their_leads[entry.position - lineup.from]))
}

// Starts loading an entry that's about to be screened.
pub fn Screen.prefetch(self, lineup: Lineup, entry: Entry) {
  at = entry.position - lineup.from
  study = lineup.studies[at].value
  study.basis.prefetch()
  for lead in [@my_lead, @their_leads[at]] {
    run = lead else return study.small.prefetch()
    study.small.samples.prefetch(run_size * Int(run))
    study.edges.prefetch(run_size * Int(run))
  }
}
