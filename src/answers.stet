// What the third check has said, for the claims about a search to go by.
//
// That check reads files, so a claim can't ask it. An answer only gets on record by being given.
import ./closeup { Telltales }
import ./roster { Entry }

// Each has a duplicate's position, a keeper, and whether they agreed. None of it is ever stored.
pub type Answers { given: ProofOnly<List<(Size, Entry, Bool)>> = proof_only([]) }

pub fn Answers.new() -> Answers { Answers {} }

pub spec fn Answers.has(self, at: Size, entry: Entry, agrees: Bool) -> Bool {
  @given.has((at, entry, agrees))
}

pub spec fn Answers.includes(self, earlier: Answers) -> Bool {
  every answer in earlier.given { @given.has(answer) }
}

pub fn Answers.ask(
  edit self,
  at: Size,
  entry: Entry,
  edit telltales: Telltales,
  third_check: fn(Size, Entry, edit Telltales) -> Bool,
) -> Bool {
  claim @includes(old self) and @has(at, entry, result)

  agrees = third_check(at, entry, edit telltales)
  @given = proof_only(@given + [(at, entry, agrees)])
  agrees
}

pub fn Answers.add_all(edit self, others: Answers) {
  claim @includes(old self) and @includes(others)

  @given = proof_only(@given + others.given)
}
