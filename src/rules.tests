// These tests break each rule on purpose. The mutations never do, so nothing else would notice if a
// rule were weakened or removed.

fn sample_state() -> State {
  var sample = State {}
  for id in ["tamar", "ana", "nino", "gio"] { sample.singers.put(id, Singer { name: "Someone" }) }
  sample.songs.put("song", Song { details: SongDetails { title: "Tsintskaro" } })
  sample
}

// Returns whether the rules let `user_id` make this edit to the sample. Tamar is the teacher.
fn is_allowed(user_id: Str, make_edit: fn(edit State)) -> Bool {
  role: Role = if user_id == "tamar" { :teacher } else { :singer }
  before = sample_state()
  var after = copy before, tx = saved_state.fake_tx(user_id, Moment.epoch(), role.rank())
  make_edit(edit after)
  saved_state.run_rules(before, after, edit tx)
  tx.broken_rule is none
}

test "a singer changes only their own name" {
  renamed = Singer { name: "Anano" }
  expect is_allowed(each("ana", "tamar"), db => db.singers.put("ana", renamed))
  expect not is_allowed("gio", db => db.singers.put("ana", renamed))
}

test "only a teacher changes the songs" {
  song = Song { details: SongDetails { title: "Chakrulo" } }
  id = each("song", "another")
  expect is_allowed("tamar", db => db.songs.put(id, song))
  expect not is_allowed("ana", db => db.songs.put(id, song))
  expect not is_allowed("ana", db => db.songs.remove("song"))
}
