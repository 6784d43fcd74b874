import ./helpers/sample_rows { Member, learner, state_of, steady_in, today }

// The trios for the first member's middle voice. "1 0 2" has 1 on top and 2 in the bass.
fn trios_of(members: [Member]) -> List<Text> {
  trios = possible(state_of(members), today, Part { singer: "0", song: "0", voice: :middle })
  trios.map(trio => "{trio.singers.top} {trio.singers.middle} {trio.singers.bass}")
}

test "every pair of steady singers makes a trio, once" {
  (top, bass, both) = (steady_in([:top]), steady_in([:bass]), steady_in([:top, :bass]))
  expect trios_of([learner, top, bass, bass]) == ["1 0 2", "1 0 3"]
  expect trios_of([learner, both, both]) == ["1 0 2", "2 0 1"]
}

test "nobody sings two voices at once, even the learner" {
  expect trios_of([learner, steady_in([:top, :bass])]).is_empty()
  versatile = Member { songs: [ByVoice { top: :steady, middle: :learning, bass: :steady }] }
  expect trios_of([versatile, steady_in([:bass])]).is_empty()
}

test "a supporter has to be there, and steady in that very voice" {
  (top, bass) = (steady_in([:top]), steady_in([:bass]))
  no_help = each(
    Member { ..bass, attendance: :away },
    Member { ..bass, attendance: :unanswered },
    Member { ..bass, has_left: true },
    Member { songs: [ByVoice { top: :steady, middle: :steady, bass: :learning }] },
  )
  expect trios_of([learner, top, no_help]).is_empty()
}

test "the learner has to be there, and learning" {
  not_practicing =
    each(Member { ..learner, attendance: :away }, steady_in([:middle]), steady_in([]))
  expect trios_of([not_practicing, steady_in([:top]), steady_in([:bass])]).is_empty()
}
