import calls { Seen }
import time { Date }
import server/access_test { Customer }
import server/request_search
import server/scenarios { TestClient, anonymous }
import server/two_worlds
import ../share/progress { Outcome }
import ../share/voices { Trio, by_voice }
import ./board
import ./helpers/accounts { id_of, invited, joined, signed_in }
import ./helpers/dates { march }
import ./helpers/sample_choir { Choir, anas_trio, gather }
import ./helpers/sample_class { enroll }
import ./helpers/sample_namesakes { Namesakes, two_ninos }
import ./helpers/teaching { add_song, mark, schedule_on, seen_move }
import ./main { play }
import ./moves { Move, Place }
import ./my_parts
import ./my_rehearsals
import ./orders
import ./people
import ./rehearsals
import ./roles { Role }
import ./standings { Mark }
import ./turns

// This fails if a singer can see or change what's another's, or use what's only for teachers. It
// finds each export by itself. What everyone is meant to share is listed here.
test "each route keeps users apart" with scenarios {
  set_time_limit(5m)
  access_test.run(play_on_a_rehearsal_day, set_up_users, [
    :shared("/_calls/account/join"),
    :shared("/_calls/reset/*"),
    :shared_reply("/_calls/my_parts/list"),
    :shared_input("/_calls/my_parts/*", "song_id"),
    :shared("/_calls/songs/one"),
    :shared_reply("/_calls/my_rehearsals/list"),
    :shared_input("/_calls/my_rehearsals/answer", "day"),
  ])
}

test "no request breaks a rule" (seed: request_search.Seed) with scenarios {
  set_time_limit(5m)
  request_search.run(play_on_a_rehearsal_day, seed, set_up_users, requests: 150)
}

fn play_on_a_rehearsal_day(scene: fn()) {
  play(() => {
    _ = schedule_on(signed_in("tamar"), march(1))
    scene()
  })
}

// This is called for each of two singers, on one server. It sends the requests that the tests
// couldn't make up by themselves.
fn set_up_users(name: Str) -> Customer {
  (singer, signed_out, tamar) = (joined(name), joined("old-{name}"), signed_in("tamar"))
  tamar.send(Server.people.invite("Guest of {name}", "guest-{name}@example.com", :singer))
  (leaver, leaver_id) = invited("left-{name}", :teacher)
  for role in [Role.singer, Role.teacher] {
    _ = tamar.send(Server.people.set_role(leaver_id, role))
  }

  day = march(1)
  singer.send(Server.my_rehearsals.answer(day, :coming))
  supporters = [id_of(signed_out), copy leaver_id]
  sing_a_turn(tamar, name, id_of(singer), supporters, :middle, :held)
  sing_a_turn(tamar, name, id_of(singer), supporters, :bass, :not_yet)
  expect signed_out.post("/_calls/sign_out", "").status() == 204

  leave_a_slot_waiting(tamar, name, id_of(singer), supporters)

  spare_day = schedule_on(tamar, march(if name == access_test.names[0] { 8 } else { 9 }))
  tamar.send(Server.orders.plan(spare_day, 1, 1, false))
  tamar.send(Server.rehearsals.set_canceled(day, false))
  tamar.send(Server.rehearsals.set_canceled(spare_day, true))
  tamar.send(Server.rehearsals.remove(spare_day))
  Customer {
    people: [singer],
    staff: [copy tamar],
    staff_only: [
      "/_calls/board/*",
      "/_calls/orders/*",
      "/_calls/people/*",
      "/_calls/turns/* except /_calls/turns/mine",
      "/_calls/standings/*",
      "/_calls/rehearsals/*",
      "/_calls/songs/* except /_calls/songs/one",
    ],
    refused: [(signed_out, "/_calls/account/me")],
    leavers: [(leaver, tamar.new_call(Server.people.set_disabled(leaver_id, true)))],
  }
}

// The learner sings one turn in `learning`, in a song of its own, between the two supporters.
fn sing_a_turn(
  teacher: TestClient,
  name: Str,
  learner: Str,
  supporters: [Text],
  learning: Voice,
  outcome: Outcome,
) {
  trio = form_trio(teacher, name, learner, supporters, learning)
  teacher.send(Server.turns.record(march(1), trio, outcome, "A note for {name}"))
}

fn leave_a_slot_waiting(teacher: TestClient, name: Str, learner: Str, supporters: [Text]) {
  _ = form_trio(teacher, name, learner, supporters, :top)
  teacher.send(Server.orders.plan(march(1), 3, 1, true))
  teacher.send(Server.orders.repair(march(1)))
  teacher.send(Server.orders.move(march(1), seen_move(teacher, march(1), (1, 1), (3, 1))))
}

fn form_trio(
  teacher: TestClient,
  name: Str,
  learner: Str,
  supporters: [Text],
  learning: Voice,
) -> Trio {
  song = add_song(teacher, "{learning.label} song of {name}")
  var in_order = List<Text>() + supporters
  in_order.insert(Int(learning), learner)
  singers = by_voice(voice => in_order[Int(voice)])
  for voice in Voice.all {
    standing: Standing = if voice == learning { :learning } else { :steady }
    teacher.send(Server.board.set_attendance(singers.of(voice), march(1), :coming))
    mark(teacher, singers.of(voice), song, voice, standing)
  }

  Trio { song, learning, singers }
}

// ## Secrets
// The first test lets a `:shared` route send anything. Each of these plays a scene twice, changing
// only a secret, and fails if any route then sends an outsider something different.

// No outsider can call these. Two are only for teachers, as the first test checks, and the last
// takes a mailed code.
const closed_writes: [Str] = [
  "POST /_calls/rehearsals/schedule",
  "POST /_calls/rehearsals/update",
  "POST /_calls/reset/set_password",
]

// two_worlds can't always make up a move, whose refusal might give something away.
fn try_moving(singer: TestClient, day: Date, place: Place) {
  call = Server.orders.move(day, Seen.of(Move { source: place, target: place }))
  for client in [copy singer, anonymous()] { _ = client.post_call(call) }
}

test "only a teacher can tell what a singer's email address is" with scenarios {
  set_time_limit(5m)
  two_worlds.run(play, worlds => {
    (tamar, (bo, _)) = (signed_in("tamar"), invited("bo"))
    _ = worlds.secretly_either(
      owner: tamar,
      outsiders: [bo, anonymous()],
      () => tamar.post_call(Server.people.invite("Ann", "ann@example.com", :singer)),
      () => tamar.post_call(Server.people.invite("Ann", "amy@example.com", :singer)),
    )
  }, except: closed_writes)
}

test "a learner can't tell the address of a supporter whose name is shared" with scenarios {
  set_time_limit(5m)
  two_worlds.run(play, worlds => {
    Namesakes { tamar, ana, gio, suliko, .. } = two_ninos()
    _ = worlds.secretly_either(
      owner: tamar,
      outsiders: [copy ana.client, anonymous()],
      () => tamar.post_call(Server.people.invite("Nino", "nino.a@example.com", :singer)),
      () => tamar.post_call(Server.people.invite("Nino", "nino.z@example.com", :singer)),
    )

    invitee = copy tamar.send(Server.standings.in_song(suliko))[4].singer.id
    sing_a_turn(tamar, "Ana", ana.id, [invitee, copy gio.id], :middle, :held)
    try_moving(ana.client, march(1), Place { round: 1, room: 1, trio: none })
  }, except: closed_writes)
}

test "another singer can't tell what Ana has asked to learn, or whether she's coming"
    with scenarios {
  set_time_limit(5m)
  is_request = each(true, false)
  two_worlds.run(play, worlds => {
    Choir { ana, gio, suliko, day, .. } = gather()
    secret = if is_request {
      Server.my_parts.ask(suliko, :top)
    } else {
      Server.my_rehearsals.answer(day, :away)
    }

    _ = worlds.secretly(
      owner: ana.client,
      outsiders: [gio.client, anonymous()],
      () => ana.client.post_call(secret),
    )
  }, except: closed_writes)
}

test "another singer can't tell that Ana is steady" with scenarios {
  set_time_limit(5m)
  two_worlds.run(play, worlds => {
    Choir { tamar, ana, gio, suliko, .. } = gather()
    seen = Seen.of(Mark {
      part: Part { singer: ana.id, song: suliko, voice: :middle },
      standing: :learning,
    })

    _ = worlds.secretly(
      owner: ana.client,
      outsiders: [gio.client],
      () => tamar.post_call(Server.standings.set(seen, :steady)),
    )
  }, except: closed_writes)
}

test "even a supporter can't read how Ana's turn went" with scenarios {
  set_time_limit(5m)
  two_worlds.run(play, worlds => {
    choir = gather()
    _ = worlds.secretly_either(
      owner: choir.ana.client,
      outsiders: [choir.gio.client, anonymous()],
      () => choir.tamar.post_call(
        Server.turns.record(choir.day, anas_trio(choir), :held, "Lovely")
      ),
      () => choir.tamar.post_call(
        Server.turns.record(choir.day, anas_trio(choir), :not_yet, "Flat")
      ),
    )
  }, except: closed_writes)
}

test "a singer can't tell who else is in their slots" with scenarios {
  set_time_limit(5m)
  two_worlds.run(play, worlds => {
    class = enroll()
    _ = worlds.secretly_either(
      owner: class.tamar,
      outsiders: [copy class.ana.client, anonymous()],
      () => class.tamar.post_call(Server.board.set_attendance(class.gio.id, class.day, :coming)),
      () => class.tamar.post_call(Server.board.set_attendance(class.luka.id, class.day, :away)),
    )

    // Ana's fourth round has Luka in the bass, or else Gio.
    class.plan(4, 1)
    guess = class.in_suliko(class.ana, class.eka, class.luka)
    try_moving(class.ana.client, class.day, Place { round: 4, room: 1, trio: guess })
  }, except: closed_writes)
}

test "the order doesn't tell a supporter how a turn went, even once it's planned again"
    with scenarios {
  set_time_limit(5m)
  is_planned_again = each(false, true)
  two_worlds.run(play, worlds => {
    class = enroll()
    class.plan(4, 1)
    trio = class.in_chakrulo(class.ana)
    _ = worlds.secretly_either(
      owner: class.ana.client,
      outsiders: [copy class.gio.client],
      () => class.tamar.post_call(Server.turns.record(class.day, trio, :held, "Lovely")),
      () => class.tamar.post_call(Server.turns.record(class.day, trio, :not_yet, "Flat")),
    )

    if is_planned_again { class.plan(4, 2) }
  }, except: closed_writes)
}
