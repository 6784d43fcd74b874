import server/access_test { Customer }
import server/scenarios { anonymous }
import server/two_worlds
import ./account { joined, signed_in }
import ./main { play }
import ./my_rehearsals
import ./people { invited }
import ./rehearsals { march, schedule_on }
import ./songs { add_song }

// This fails if a singer can see or change what's another's, or use what's only for teachers. It
// finds each export by itself. What everyone is meant to share is listed here.
test "each route keeps users apart" with scenarios {
  set_time_limit(5m)
  access_test.run(play, set_up_users, [
    :shared("/_calls/account/join"),
    :shared("/_calls/reset/*"),
    :shared_reply("/_calls/my_parts/list"),
    :shared_input("/_calls/my_parts/*", "song_id"),
    :shared("/_calls/songs/one"),
    :shared_reply("/_calls/my_rehearsals/list"),
    :shared_input("/_calls/my_rehearsals/answer", "day"),
  ])
}

// The test above lets a `:shared` route send anything. This one plays a scene twice, changing only
// a secret, and fails if any route then sends an outsider something different.
test "only a teacher can tell what a singer's email address is" with scenarios {
  set_time_limit(5m)
  two_worlds.run(play, worlds => {
    (tamar, (bo, _)) = (signed_in("tamar"), invited("bo"))
    _ = worlds.secretly_either(
      owner: tamar,
      outsiders: [bo, anonymous()],
      () => tamar.post_call(Server.people.invite("Ann", "ann@example.com", :singer)),
      () => tamar.post_call(Server.people.invite("Ann", "amy@example.com", :singer)),
    )
  })
}

// This is called for each of two users, on one server. If the test can't make an export work, it
// prints a line to add here, and a release waits for that.
fn set_up_users(name: Str) -> Customer {
  (singer, signed_out, tamar) = (joined(name), joined("old-{name}"), signed_in("tamar"))
  expect signed_out.post("/_calls/sign_out", "").status() == 204
  (leaver, leaver_id) = invited("left-{name}", :teacher)
  _ = add_song(tamar, "Song of {name}")
  first = if name == access_test.names[0] { 1 } else { 2 }
  (day, spare_day) = (schedule_on(tamar, march(first)), schedule_on(tamar, march(first + 7)))
  tamar.send(Server.rehearsals.set_canceled(day, false))
  tamar.send(Server.rehearsals.set_canceled(spare_day, true))
  tamar.send(Server.rehearsals.remove(spare_day))
  singer.send(Server.my_rehearsals.answer(day, :coming))
  Customer {
    people: [singer],
    staff: [copy tamar],
    staff_only: [
      "/_calls/board/*",
      "/_calls/people/*",
      "/_calls/turns/* except /_calls/turns/mine",
      "/_calls/standings/*",
      "/_calls/rehearsals/*",
      "/_calls/songs/* except /_calls/songs/one",
    ],
    refused: [(signed_out, "/_calls/account/me")],
    leavers: [(leaver, tamar.new_call(Server.people.set_disabled(leaver_id, true)))],
  }
}
