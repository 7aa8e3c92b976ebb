// The third check as the search sees it, and a record of its answers for the claims to go by.
import ./closeup { Telltales }
import ./roster { Entry }

// Whether the photo at a position passes against a keeper. The program answers with
// `closeup.agree`, which reads both files, so the search only asks about pairs that pass the other
// two checks.
pub type ThirdCheck = concurrent fn(Size, Entry, edit Telltales) -> Bool

// A claim can't ask a check that reads files, so it goes by these. Each has a duplicate's position,
// a keeper, and whether they passed. One only gets on record by being given, and none is ever
// stored.
pub type Answers { given: ProofOnly<List<(Size, Entry, Bool)>> = proof_only([]) }

pub fn Answers.new() -> Answers { Answers {} }

pub spec fn Answers.has(self, at: Size, entry: Entry, agrees: Bool) -> Bool {
  @given.has((at, entry, agrees))
}

pub spec fn Answers.includes(self, earlier: Answers) -> Bool {
  every answer in earlier.given { @given.has(answer) }
}

pub fn Answers.ask(
  edit self,
  check: ThirdCheck,
  at: Size,
  entry: Entry,
  edit telltales: Telltales,
) -> Bool {
  claim @includes(old self) and @has(at, entry, result)

  agrees = check(at, entry, edit telltales)
  @given = proof_only(@given + [(at, entry, agrees)])
  agrees
}

pub fn Answers.add_all(edit self, others: Answers) {
  claim @includes(old self) and @includes(others)

  @given = proof_only(@given + others.given)
}
