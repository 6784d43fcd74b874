import test_tabs { BrowserTab, css }
import server/scenarios { kill, start, wait }
import ../share/attendance { Attendance }
import ./board
import ./helpers/accounts { rename }
import ./helpers/sample_class { Class, enroll, four_rounds, open_order }
import ./helpers/screens { left_out, rooms_in, rounds }
import ./helpers/teaching { mark, schedule_on }
import ./main { play }
import ./my_rehearsals
import ./orders
import ./people
import ./rehearsals
import ./songs

test "a slot says why it's broken, and is waiting again once that's put right" with scenarios {
  play(() => {
    class = enroll()
    Class { tamar, dato, eka, luka, suliko, day, .. } = class
    class.plan(3, 1)
    third = four_rounds[2]
    for (answer, why) in [
      (Attendance.away, "isn't coming"),
      (:unanswered, "isn't marked as coming"),
    ] {
      tamar.send(Server.board.set_attendance(luka.id, day, answer))
      expect class.slots()[2] == "{third} Luka {why}."
    }

    tamar.send(Server.board.set_attendance(luka.id, day, :coming))
    _ = tamar.send(Server.people.set_disabled(dato.id, true))
    expect class.slots()[2] == "{third} Dato has left."
    _ = tamar.send(Server.people.set_disabled(dato.id, false))
    mark(tamar, eka.id, suliko, :top, :learning)
    expect class.slots()[2] == "{third} Eka isn't steady in the top voice of this song."
    mark(tamar, eka.id, suliko, :top)
    tamar.send(Server.songs.set_put_away(suliko, true))
    expect class.slots()[2] == "{third} Suliko has been put away."
    tamar.send(Server.songs.set_put_away(suliko, false))
    expect class.slots() == four_rounds[..3]
  })
}

test "a broken slot names who is away first, and a refused turn names the highest voice first"
    with scenarios {
  play(() => {
    class = enroll()
    Class { tamar, dato, eka, luka, suliko, day, .. } = class
    class.plan(4, 1)
    tamar.send(Server.board.set_attendance(eka.id, day, :unanswered))
    tamar.send(Server.board.set_attendance(luka.id, day, :away))
    trio = class.in_suliko(dato, eka, luka)
    expect class.slots() == four_rounds[..2] + four_rounds[2..].map(it => "{it} Luka isn't coming.")
    expect class.record(trio) fails e and e.message == "Eka isn't marked as coming."

    tamar.send(Server.songs.set_put_away(suliko, true))
    expect class.slots()[2..] == four_rounds[2..].map(it => "{it} Suliko has been put away.")
    expect class.record(trio) fails e and e.message == "That song has been put away for now."
  })
}

test "a sung slot shows its latest turn, whatever has become of its trio" with scenarios {
  play(() => {
    class = enroll()
    Class { tamar, dato, eka, gio, luka, nino, suliko, .. } = class
    class.plan(3, 1)
    class.record(class.in_suliko(dato, eka, luka), :held)
    class.record(class.in_suliko(dato, nino, gio), :not_yet)
    mark(tamar, dato.id, suliko, :middle)
    tamar.send(Server.songs.set_put_away(suliko, true))
    expect class.slots()[2] == "3.1 Dato/Suliko (Nino, Gio) Not yet"
  })
}

test "the order has labels, and only a sung slot says (left)" with scenarios {
  play(() => {
    class = enroll()
    Class { tamar, ana, dato, gio, nino, .. } = class
    class.plan(2, 1)
    class.record(class.in_chakrulo(ana))
    for client in [copy dato.client, copy gio.client, copy class.eka.client] {
      rename(client, "Nino")
    }

    _ = tamar.send(Server.people.set_disabled(nino.id, true))
    (ninos, gios) = ("Nino (Nino@example.com)", "Nino (Gio@example.com)")
    expect class.slots() == [
      "1.1 Ana/Chakrulo (Nino (left), {gios}) Held it",
      "2.1 Beka/Chakrulo ({ninos}, {gios}) {ninos} has left.",
    ]
    expect class.left_out() == ["Beka (lacking support)", "Nino (Dato@example.com)"]
  })
}

// ## The tab

fn plan_by_form(tab: BrowserTab, rounds: Int, rooms: Int) {
  tab.type("Rounds", "{rounds}")
  tab.type("Rooms", "{rooms}")
  tab.click("Plan")
}

test "a teacher plans two rounds in three rooms, and is asked before planning again"
    with scenarios, test_tabs {
  play(() => {
    class = enroll()
    tab = open_order(class)
    expect tab.is_visible("No running order has been planned for this rehearsal.")
    cards = class.tamar.send(Server.board.on_day(class.day)).cards
    tab.click("Plan the evening")
    plan_by_form(tab, 31, 0)
    expect tab.is_visible("Choose from 1 to 30 rounds.")
      and tab.is_visible("Choose from 1 to 6 rooms.")
    plan_by_form(tab, 2, 3)
    expect rounds(tab) == ["Round 1 Next", "Round 2"] and left_out(tab) == "Nobody is left out."
    expect rooms_in(tab, 1)
      == "Room 1 · Chakrulo, Move, Sing, Ana, Nino, Gio, Room 2 · Suliko, Move, Sing, Eka, Dato, Luka, Room 3 is empty"
    expect rooms_in(tab, 2)
      == "Room 1 · Chakrulo, Move, Sing, Beka, Nino, Gio, Room 2 · Suliko, Move, Sing, Eka, Ana, Luka, Room 3 is empty"
    expect tab.texts(css(".slot .learner strong")) == ["Ana", "Dato", "Beka", "Ana"]
    expect class.tamar.send(Server.board.on_day(class.day)).cards == cards

    tab.click("Plan again")
    expect (tab.value("Rounds"), tab.value("Rooms")) == ("2", "3")
    plan_by_form(tab, 2, 1)
    tab.click("Keep it")
    expect class.slots().size == 4
    tab.click("Plan")
    tab.click("Replace")
    expect class.slots() == four_rounds[..2] and left_out(tab) == "Left out: Dato"
  })
}

test "a card names who could stand in, and a slot doesn't" with scenarios, test_tabs {
  play(() => {
    class = enroll()
    class.plan(4, 1)
    tab = open_order(class)
    expect tab.texts(css(".slot .stave dd > *")) == [
      "Ana", "learner", "Nino", "Gio",
      "Beka", "learner", "Nino", "Gio",
      "Eka", "Dato", "learner", "Luka",
      "Eka", "Ana", "learner", "Luka",
    ]

    tab.click("Trios")
    expect tab.texts(css(".song-trios:last-child .stave dd > *")) == [
      "Eka", "or Nino", "Ana", "is learning", "Luka", "or Gio",
      "Eka", "or Nino", "Dato", "is learning", "Luka", "or Gio",
    ]
  })
}

test "the form plans the numbers that it offered, and asks, though another teacher has planned"
    with scenarios, test_tabs {
  is_planned = each(true, false)
  play(() => {
    class = enroll()
    eka = class.make_eka_a_teacher()
    if is_planned { class.plan(4, 1) }
    tab = open_order(class)
    tab.click(if is_planned { "Plan again" } else { "Plan the evening" })
    eka.send(Server.orders.plan(class.day, 2, 3, true))
    wait(1m)
    offered = if is_planned { 4 } else { 12 }
    expect (tab.value("Rounds"), tab.value("Rooms")) == ("{offered}", "1")
    tab.click("Plan")
    expect tab.is_visible("Replace the running order?") and class.order()?.rooms == 3
    tab.click("Replace")
    expect class.order()?.rounds == offered and class.order()?.rooms == 1
    expect class.slots() == four_rounds
  })
}

test "a learner who has no trio is left out too, and is marked as lacking support"
    with scenarios, test_tabs {
  play(() => {
    class = enroll()
    Class { beka, nino, day, .. } = class
    nino.client.send(Server.my_rehearsals.answer(day, :away))
    class.plan(4, 1)
    tab = open_order(class)
    expect class.slots() == ["1.1 Ana/Suliko (Eka, Gio)", "2.1 Dato/Suliko (Eka, Luka)"]
    expect left_out(tab) == "Left out: Beka (lacking support)"
    class.plan(1, 1)
    wait(5s)
    expect left_out(tab) == "Left out: Beka (lacking support), Dato"
    beka.client.send(Server.my_rehearsals.answer(day, :away))
    wait(5s)
    expect left_out(tab) == "Left out: Dato"
  })
}

test "a learner who is left out is only marked if none of their parts has a trio"
    with scenarios, test_tabs {
  play(() => {
    class = enroll()
    Class { tamar, dato, nino, chakrulo, suliko, day, .. } = class
    mark(tamar, dato.id, chakrulo, :top, :learning)
    nino.client.send(Server.my_rehearsals.answer(day, :away))
    class.plan(1, 1)
    expect class.slots() == ["1.1 Ana/Suliko (Eka, Gio)"]
    expect tamar.open_tab("/").texts(css(".shortage h3")) == ["Ana", "Beka", "Dato"]
    expect left_out(open_order(class)) == "Left out: Beka (lacking support), Dato"

    tamar.send(Server.songs.set_put_away(suliko, true))
    expect class.left_out() == ["Ana", "Beka", "Dato"].map(name => "{name} (lacking support)")
  })
}

test "when nobody can sing, each learner who hasn't had a turn is left out"
    with scenarios, test_tabs {
  play(() => {
    class = enroll()
    class.plan(4, 1)
    class.record(class.in_chakrulo(class.ana))
    for leaver in [copy class.nino, copy class.eka] {
      leaver.client.send(Server.my_rehearsals.answer(class.day, :away))
    }

    class.repair()
    expect left_out(open_order(class)) == "Left out: Beka (lacking support), Dato (lacking support)"
  })
}

test "slots follow the turns, however those are recorded or removed" with scenarios, test_tabs {
  play(() => {
    class = enroll()
    class.plan(30, 1)
    tab = open_order(class)
    tab.click("Sing round 1, room 1")
    tab.click("Held it")
    tab.click("Trios")
    tab.click("Sing with Dato, middle in Suliko")
    for choice in ["Eka sings top", "Gio sings bass", "Not yet"] { tab.click(choice) }
    tab.click("Running order")
    expect rounds(tab) == ["Round 1", "Round 2 Next", "Round 3", "Round 4"]
    expect rooms_in(tab, 1) == "Room 1 · Chakrulo, Held it, Ana, Nino, Gio"
    expect rooms_in(tab, 3) == "Room 1 · Suliko, Not yet, Eka, Dato, Gio"

    for button in ["Turns", "Remove Dato's turn", "Remove", "Running order"] { tab.click(button) }
    expect rooms_in(tab, 3) == "Room 1 · Suliko, Move, Sing, Eka, Dato, Luka"
  })
}

test "a slot opens the turn's dialog with its own supporters, and not the card's"
    with scenarios, test_tabs {
  play(() => {
    class = enroll()
    card = copy class.tamar.send(Server.board.on_day(class.day)).cards.ready[3]
    expect card.part.singer == class.dato.id and card.suggested.bass.label == "Luka"
    class.record(class.in_chakrulo(class.beka))
    for _ in 0..2 {
      class.record(class.in_suliko(class.ana, class.eka, class.luka))
    }

    class.plan(1, 1)
    tab = open_order(class)
    tab.click("Sing round 1, room 1")
    expect tab.texts(css("dialog :is(h2, .choice[aria-pressed=true])"))
      == ["Dato's turn", "Nino", "Gio"]
    tab.click("Luka sings bass")
    tab.click("Held it")
    expect class.slots() == ["1.1 Dato/Suliko (Nino, Luka) Held it"] and rounds(tab) == ["Round 1"]
  })
}

test "an order outlasts a restart, a cancellation and its day" with scenarios, test_tabs {
  play(() => {
    class = enroll(today: 14)
    Class { tamar, day, .. } = class
    class.plan(30, 1)
    kill()
    start([])
    expect class.slots() == four_rounds
    tab = open_order(class)
    expect rooms_in(tab, 1) == "Room 1 · Chakrulo, Move, Ana, Nino, Gio"
      and tab.texts(css(".slot button")) == ["Move", "Move", "Move", "Move"]

    tamar.send(Server.rehearsals.set_canceled(day, true))
    wait(5s)
    expect class.order() is none and tab.count(css(".order :is(.round, button)")) == 0
    expect class.plan(2, 1) fails e and e.message == "That rehearsal has been canceled."
    expect class.repair() fails e and e.message == "That rehearsal has been canceled."
    tamar.send(Server.rehearsals.set_canceled(day, false))
    expect class.slots() == four_rounds
    tab.close()

    wait(48h)
    expect class.plan(2, 1) fails e and e.message == "That rehearsal is over."
    expect class.repair() fails e and e.message == "That rehearsal is over."
    tamar.send(Server.board.set_attendance(class.beka.id, day, :away))
    late = open_order(class)
    expect rounds(late).size == 4 and late.count(css(".slot.broken")) == 1
    expect not late.is_visible("Plan again") and not late.is_visible("Repair")
    late.click("Sing round 3, room 1")
    late.click("Held it")
    expect class.slots()[2] == "{four_rounds[2]} Held it"
  })
}

test "a rehearsal that's removed and scheduled again has no order, and may get an empty one"
    with scenarios, test_tabs {
  play(() => {
    class = enroll()
    Class { tamar, day, .. } = class
    class.plan(30, 1)
    tamar.send(Server.rehearsals.set_canceled(day, true))
    tamar.send(Server.rehearsals.remove(day))
    _ = schedule_on(tamar, day)
    expect class.order() is none
    expect class.repair() fails e and e.message == "That rehearsal has no running order."
    class.plan(30, 1)
    expect open_order(class).is_visible("This running order has no slots.")
  })
}
