// Values that several modules' tests build.
import ./durability { CommitNumber, LogNumber, Needs }
import ./transaction { Commit, Write }

pub fn needing(commits: [(LogNumber, CommitNumber)]) -> Needs {
  var needs = Needs.nothing()
  for (log, number) in commits { needs.add(log, number) }
  needs
}

// A commit that sets `key` to its own number, and depends on `sources`.
pub fn commit(
  number: CommitNumber,
  log: LogNumber = 0,
  key: Str = "x",
  sources: [Commit] = [],
) -> Commit {
  var needs = needing([(log, number)])
  for source in sources { needs.add_all(source.needs) }
  Commit { number, session: "ann", needs, writes: [Write { key, value: "{number}" }] }
}
