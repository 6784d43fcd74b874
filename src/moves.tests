import tasks
import test_tabs { BrowserTab, css }
import server/scenarios { TestClient, kill, start, wait }
import ./board
import ./helpers/accounts { rename, signed_in }
import ./helpers/sample_choir { rounds_of }
import ./helpers/sample_class { Class, enroll, four_rounds, open_order }
import ./helpers/screens { left_out, rooms_in, rounds }
import ./helpers/teaching { seen_move }
import ./main { play }
import ./my_rehearsals
import ./my_slots
import ./orders
import ./rehearsals
import ./turns

fn move(class: Class, source: (Int, Int), target: (Int, Int)) {
  class.tamar.send(Server.orders.move(class.day, seen_move(class.tamar, class.day, source, target)))
}

// Says why Tamar's move is refused, and checks that it changes nothing.
fn refusal(class: Class, seen: Seen<Move>) -> Text {
  before = class.tamar.send(Server.board.on_day(class.day))
  class.tamar.send(Server.orders.move(class.day, seen)) catch e {
    expect class.tamar.send(Server.board.on_day(class.day)) == before
    return "{e.message}"
  }

  "It wasn't refused."
}

fn why_not(class: Class, source: (Int, Int), target: (Int, Int)) -> Text {
  refusal(class, seen_move(class.tamar, class.day, source, target))
}

const dato_first: List<Text> = [
  "1.1 Dato/Suliko (Eka, Luka)",
  "2.1 Beka/Chakrulo (Nino, Gio)",
  "3.1 Ana/Chakrulo (Nino, Gio)",
  "4.1 Ana/Suliko (Eka, Luka)",
]

const just_changed = "The running order has just changed, so nothing was moved."

test "two slots change places, which outlasts a restart but not planning again" with scenarios {
  play(() => {
    class = enroll()
    Class { ana, dato, gio, .. } = class
    class.plan(4, 1)
    move(class, (3, 1), (1, 1))
    if each(false, true) {
      kill()
      start([])
    }

    expect class.slots() == dato_first
    expect class.order()?.next_round == 1 and class.left_out() == []
    expect rounds_of(dato) == [1] and rounds_of(ana) == [3, 4] and rounds_of(gio) == [2, 3]
    class.plan(4, 1)
    expect class.slots() == four_rounds
  })
}

test "a slot goes to any round that was planned, and to no other place" with scenarios {
  play(() => {
    class = enroll()
    class.plan(6, 1)
    for source in [(1, 1), (6, 1)] {
      move(class, source, (6, 1))
      expect class.slots() == four_rounds[1..] + ["6.1 Ana/Chakrulo (Nino, Gio)"]
      expect class.order()?.next_round == 2
    }

    for (round, room) in [(0, 1), (7, 1), (6, 2), (6, 0)] {
      expect why_not(class, (6, 1), (round, room))
        == "This running order has no round {round}, room {room}."
    }

    expect why_not(class, (1, 1), (2, 1)) == "There's no slot there to move."
    move(class, (6, 1), (1, 1))
    expect class.slots() == four_rounds
  })
}

test "slots move between the rooms of a round" with scenarios {
  play(() => {
    class = enroll()
    class.plan(2, 3)
    move(class, (1, 2), (1, 3))
    move(class, (2, 1), (2, 2))
    expect class.slots() == [
      "1.1 Ana/Chakrulo (Nino, Gio)",
      "1.3 Dato/Suliko (Eka, Luka)",
      "2.1 Ana/Suliko (Eka, Luka)",
      "2.2 Beka/Chakrulo (Nino, Gio)",
    ]
    expect class.luka.client.send(Server.my_slots.list()).map(it => (it.round, it.room))
      == [(1, 3), (2, 1)]
  })
}

test "a sung or broken slot doesn't move, and nothing takes its place" with scenarios {
  play(() => {
    class = enroll()
    class.plan(5, 1)
    class.record(class.in_chakrulo(class.ana))
    class.luka.client.send(Server.my_rehearsals.answer(class.day, :away))
    for (round, why) in [(1, "has been sung"), (3, "is broken")] {
      reason = "The slot in round {round}, room 1 {why}, so it stays where it is."
      expect why_not(class, (2, 1), (round, 1)) == reason
      for target in [2, 5, round] { expect why_not(class, (round, 1), (target, 1)) == reason }
    }
  })
}

test "a repair mends slots where they've been moved to, and fills no room that a move emptied"
    with scenarios {
  play(() => {
    class = enroll()
    class.plan(4, 1)
    move(class, (3, 1), (1, 1))
    class.luka.client.send(Server.my_rehearsals.answer(class.day, :away))
    class.repair()
    expect class.slots() == dato_first.map(it => it.replace("Luka", "Gio"))

    class.luka.client.send(Server.my_rehearsals.answer(class.day, :coming))
    class.plan(5, 1)
    move(class, (1, 1), (5, 1))
    class.luka.client.send(Server.my_rehearsals.answer(class.day, :away))
    class.repair()
    expect class.slots() == [
      "2.1 Beka/Chakrulo (Nino, Gio)",
      "3.1 Dato/Suliko (Eka, Gio)",
      "4.1 Ana/Suliko (Eka, Gio)",
      "5.1 Ana/Chakrulo (Nino, Gio)",
    ]
  })
}

test "only a teacher moves a slot, and only while she could plan" with scenarios {
  play(() => {
    class = enroll(today: 14)
    Class { tamar, dato, day, .. } = class
    expect why_not(class, (3, 1), (1, 1)) == "That rehearsal has no running order."
    class.plan(4, 1)
    move(class, (3, 1), (1, 1))
    back = seen_move(tamar, day, (1, 1), (3, 1))
    expect dato.client.send(Server.orders.move(day, back)) fails e and e.kind is :forbidden

    tamar.send(Server.rehearsals.set_canceled(day, true))
    expect refusal(class, back) == "That rehearsal has been canceled."
    tamar.send(Server.rehearsals.set_canceled(day, false))
    expect class.slots() == dato_first
    wait(48h)
    expect refusal(class, back) == "That rehearsal is over."
  })
}

// ## Nobody is in two rooms at once

test "a move is refused if either slot would share a singer with its new round" with scenarios {
  play(() => {
    class = enroll()
    class.plan(2, 3)
    expect why_not(class, (2, 1), (1, 3)) == "Nino would be planned into two rooms in round 1."

    // Dato's trio would fit in round 2, but Ana's Suliko would come back to meet her Chakrulo.
    expect why_not(class, (1, 2), (2, 2)) == "Ana would be planned into two rooms in round 1."
    rename(class.dato.client, "Nino")
    expect why_not(class, (2, 1), (1, 3))
      == "Nino (Nino@example.com) would be planned into two rooms in round 1."
  })
}

test "the planned three of a sung or broken slot aren't free in its round" with scenarios {
  play(() => {
    class = enroll()
    class.plan(2, 3)
    if each(true, false) {
      class.record(class.in_suliko(class.dato, class.nino, class.gio))
    } else {
      class.dato.client.send(Server.my_rehearsals.answer(class.day, :away))
    }

    expect why_not(class, (2, 2), (1, 1)) == "Eka would be planned into two rooms in round 1."
  })
}

// ## At the same time

test "a move is refused if another teacher has just changed either place" with scenarios {
  play(() => {
    class = enroll()
    eka = class.make_eka_a_teacher()
    class.plan(4, 1)
    tamars = seen_move(class.tamar, class.day, (3, 1), (1, 1))
    round = each(3, 1)
    eka.send(Server.orders.move(class.day, seen_move(eka, class.day, (round, 1), (round + 1, 1))))
    expect refusal(class, tamars) == just_changed
  })
}

test "a place has changed if it's been filled, emptied or repaired, but others don't matter"
    with scenarios {
  play(() => {
    class = enroll()
    Class { tamar, luka, day, .. } = class
    class.plan(6, 1)
    [to_filled, to_emptied, from_emptied, repaired, untouched] = [
      (1, 5), (1, 2), (2, 1), (3, 1), (1, 6),
    ].map(((source, target)) => seen_move(tamar, day, (source, 1), (target, 1)))
      else panic("there are five")
    move(class, (2, 1), (5, 1))
    luka.client.send(Server.my_rehearsals.answer(day, :away))
    class.repair()
    for seen in [to_filled, to_emptied, from_emptied, repaired] {
      expect refusal(class, seen) == just_changed
    }

    tamar.send(Server.orders.move(day, untouched))
    expect class.slots()[3] == "6.1 Ana/Chakrulo (Nino, Gio)"
  })
}

test "of two moves at once that would together double-book someone, one is refused" with scenarios {
  play(() => {
    class = enroll()
    teachers = [copy class.tamar, class.make_eka_a_teacher()]
    class.plan(3, 2)
    calls_made = [1, 2].map(n => {
      Server.orders.move(class.day, seen_move(class.tamar, class.day, (n, 1), (3, n)))
    })

    simulate(only: [], () => {
      statuses = tasks.map_index(2, i => teachers[i].post_call(calls_made[i]).status())
      expect statuses.sorted() == [200, 400]
      expect class.slots().filter(it => it.starts_with("3."))
        == if statuses[0] == 200 {
          ["3.1 Ana/Chakrulo (Nino, Gio)"]
        } else {
          ["3.2 Beka/Chakrulo (Nino, Gio)"]
        }
    })
  })
}

test "a move that races with its slot's turn is either made first or refused" with scenarios {
  play(() => {
    class = enroll()
    Class { tamar, ana, day, .. } = class
    class.plan(4, 1)
    calls_made = [
      Server.orders.move(day, seen_move(tamar, day, (3, 1), (1, 1))),
      Server.turns.record(day, class.in_chakrulo(ana), :held, ""),
    ]
    simulate(only: [], () => {
      statuses = tasks.map_index(2, i => tamar.post_call(calls_made[i]).status())
      expect statuses == [200, 200] or statuses == [400, 200]
      expect class.slots()
        == (if statuses[0] == 200 { dato_first } else { four_rounds }).map(it => {
          if it.contains("Ana/Chakrulo") { "{it} Held it" } else { it }
        })
    })
  })
}

// ## The dialog

fn choose(tab: BrowserTab, source: (Int, Int), target: (Int, Int)) {
  tab.click("Move round {source.0}, room {source.1}")
  tab.type("To round", "{target.0}")
  tab.type("To room", "{target.1}")
}

fn in_dialog(tab: BrowserTab) -> List<Text> {
  tab.texts(css(".move-dialog :is(.slot-summary > *, .preview > p:not(.slot-summary))"))
}

fn is_open(tab: BrowserTab) -> Bool { tab.count(css(".move-dialog")) == 1 }

test "Tamar is shown which slot Dato's will change places with, and his own screen follows"
    with scenarios, test_tabs {
  play(() => {
    class = enroll(today: each(14, 15))
    class.plan(4, 1)
    (tab, datos) = (open_order(class), class.dato.client.open_tab("/"))
    choose(tab, (3, 1), (1, 1))
    expect in_dialog(tab) == [
      "Dato, middle in Suliko",
      "Round 3, room 1, with Eka and Luka",
      "It will change places with:",
      "Ana, top in Chakrulo",
      "Round 1, room 1, with Nino and Gio",
    ]
    tab.click("Cancel")
    expect class.slots() == four_rounds and not is_open(tab)

    tab.click("Move round 3, room 1")
    expect (tab.value("To round"), tab.value("To room")) == ("3", "1")
    tab.type("To round", "1")
    tab.set_network(each(:ok, :lost_reply(1)))
    tab.click("Move it")
    wait(1m)
    expect class.slots() == dato_first and not is_open(tab)
    expect tab.texts(css(".slot .learner strong")) == ["Dato", "Beka", "Ana", "Ana"]
    expect rounds(tab)[0] == "Round 1 Next" and left_out(tab) == "Nobody is left out."
    expect datos.texts(css(".my-slots strong")) == ["Round 1, room 1"]
  })
}

test "the empty rounds at the end are offered, and are shown once one has a slot"
    with scenarios, test_tabs {
  play(() => {
    class = enroll()
    class.plan(6, 1)
    tab = open_order(class)
    four: List<Text> = ["Round 1 Next", "Round 2", "Round 3", "Round 4"]
    expect rounds(tab) == four
    for (source, preview) in [(1, "That place is empty."), (6, "That's where it is now.")] {
      choose(tab, (source, 1), (6, 1))
      expect tab.texts(css("dialog option")) == ["1", "2", "3", "4", "5", "6", "1"]
      expect in_dialog(tab)[2..] == [preview]
      tab.click("Move it")
      expect rounds(tab) == ["Round 1", "Round 2 Next", "Round 3", "Round 4", "Round 5", "Round 6"]
      expect [1, 5, 6].map(round => rooms_in(tab, round))
        == ["Room 1 is empty", "Room 1 is empty", "Room 1 · Chakrulo, Move, Sing, Ana, Nino, Gio"]
    }

    choose(tab, (6, 1), (1, 1))
    tab.click("Move it")
    expect rounds(tab) == four and class.slots() == four_rounds
  })
}

test "the dialog says who would be in two rooms, and stays open for another choice"
    with scenarios, test_tabs {
  play(() => {
    class = enroll()
    class.plan(2, 3)
    tab = open_order(class)
    choose(tab, (1, 2), (2, 3))
    tab.click("Move it")
    reason = "Eka would be planned into two rooms in round 2."
    expect tab.has_text(css("dialog"), reason)
    tab.type("To round", "1")
    expect not tab.has_text(css("dialog"), reason)
    tab.click("Move it")
    expect rooms_in(tab, 1)
      == "Room 1 · Chakrulo, Move, Sing, Ana, Nino, Gio, Room 2 is empty, Room 3 · Suliko, Move, Sing, Eka, Dato, Luka"
  })
}

test "only a waiting slot offers Move, and none does after the day" with scenarios, test_tabs {
  play(() => {
    class = enroll()
    class.plan(4, 1)
    class.record(class.in_chakrulo(class.ana))
    class.luka.client.send(Server.my_rehearsals.answer(class.day, :away))
    tab = open_order(class)
    expect tab.texts(css(".slot button")) == ["Move", "Sing"]
    for (round, why) in [(1, "has been sung"), (3, "is broken")] {
      choose(tab, (2, 1), (round, 1))
      expect in_dialog(tab)[2..]
        == ["The slot in round {round}, room 1 {why}, so it stays where it is."]
      expect tab.is_disabled("Move it")
      tab.click("Cancel")
    }

    tab.close()
    wait(24h)
    expect open_order(class).texts(css(".slot button")) == ["Sing"]
  })
}

test "a press is refused if Eka has changed either place, whether or not the page has heard"
    with scenarios, test_tabs {
  play(() => {
    class = enroll()
    eka = class.make_eka_a_teacher()
    class.plan(4, 1)
    tab = open_order(class)
    choose(tab, (3, 1), (1, 1))
    (round, has_heard) = (each(3, 1), each(false, true))
    if not has_heard {
      tab.set_network(:late_request(5s))
      tab.click("Move it")
    }

    eka.send(Server.orders.move(class.day, seen_move(eka, class.day, (round, 1), (round + 1, 1))))
    as_eka_left_it = class.slots()
    tab.set_network(:ok)
    wait(20s)
    if has_heard { tab.click("Move it") }
    expect class.slots() == as_eka_left_it and as_eka_left_it != four_rounds
    reason = if has_heard { "this has changed since you opened it" } else { just_changed }
    expect tab.has_text(css("dialog"), reason)
    expect in_dialog(tab)[1] == "Round {if round == 3 { 4 } else { 3 }}, room 1, with Eka and Luka"
    expect in_dialog(tab)[3] == "{if round == 3 { "Ana" } else { "Beka" }}, top in Chakrulo"

    // She has now been shown how things stand.
    tab.click("Move it")
    expect class.slots()[0] == dato_first[0]
  })
}

test "an open dialog says when its slot has broken or gone, and closes with a canceled rehearsal"
    with scenarios, test_tabs {
  play(() => {
    class = enroll()
    Class { tamar, dato, day, .. } = class
    class.plan(4, 1)
    tab = open_order(class)
    choose(tab, (3, 1), (1, 1))
    dato.client.send(Server.my_rehearsals.answer(day, :away))
    wait(5s)
    expect in_dialog(tab)[2..]
      == ["The slot in round 3, room 1 is broken, so it stays where it is."]
    class.repair()
    wait(5s)
    expect in_dialog(tab) == ["That slot is no longer in the running order."]
    expect tab.is_disabled("Move it")
    for is_canceled in [true, false] {
      tamar.send(Server.rehearsals.set_canceled(day, is_canceled))
      wait(5s)
      expect not is_open(tab)
    }
  })
}
