// How a learner is getting on with one part.

pub table Outcome | label: Str {
  held            | "Held it"
  not_yet         | "Not yet"
}

// `latest` has the last few outcomes, oldest first.
pub data Progress { held: Int = 0, total: Int = 0, latest: List<Outcome> = [] }

const latest_shown = 5
const run_that_looks_ready = 3

// Takes every outcome of a part, oldest first.
pub fn Progress.new(outcomes: [Outcome]) -> Progress {
  Progress {
    held: outcomes.count(it => it is :held),
    total: outcomes.size,
    latest: outcomes[max(0, outcomes.size - latest_shown)..],
  }
}

// This is only a hint. The teacher decides who is steady.
pub fn Progress.looks_ready(self) -> Bool {
  start = @latest.size - run_that_looks_ready
  start >= 0 and @latest[start..].all(it => it is :held)
}

test "a learner looks ready after three held turns in a row, and only until they slip" {
  expect not Progress([]).looks_ready() and not Progress([:held, :held]).looks_ready()
  expect Progress([:not_yet, :held, :held, :held]).looks_ready()
  expect not Progress([:held, :held, :held, :not_yet, :held, :held]).looks_ready()
}

test "the counts cover every turn, though only the last five are kept" {
  expect Progress([:held, :not_yet, :held, :held, :not_yet, :not_yet])
    == Progress { held: 3, total: 6, latest: [:not_yet, :held, :held, :not_yet, :not_yet] }
}
