import tasks
import test_tabs { css }
import server/scenarios { wait }
import ./board
import ./helpers/accounts { invited }
import ./helpers/dates { march }
import ./helpers/sample_class { Class, enroll, four_rounds, open_order }
import ./helpers/screens { left_out, rooms_in, rounds }
import ./helpers/teaching { mark, schedule_on }
import ./main { play }
import ./my_rehearsals
import ./people
import ./turns

test "30 rounds in one room give just four, and two rounds leave Dato out" with scenarios {
  play(() => {
    class = enroll()
    expect class.order() is none
    class.plan(30, 1)
    expect class.slots() == four_rounds
    expect class.order()?.next_round == 1 and class.left_out() == []
    class.plan(2, 1)
    expect class.slots() == four_rounds[..2] and class.left_out() == ["Dato"]
  })
}

test "0 or 31 rounds, and 0 or 7 rooms, are refused, and leave the order as it was" with scenarios {
  play(() => {
    class = enroll()
    class.plan(4, 1)
    for (round_count, rooms, status) in [
      (0, 1, 400), (31, 1, 400), (1, 0, 400), (1, 7, 400), (30, 6, 200),
    ] {
      expect class.slots() == four_rounds
      body = `{"day": "2027-03-15", "may_replace": true, `
        + "\"rounds\": {round_count}, \"rooms\": {rooms}}"
      expect class.tamar.post("/_calls/orders/plan", body).status() == status
    }
  })
}

test "three rooms hold two trios at a time" with scenarios {
  play(() => {
    class = enroll()
    class.plan(2, 3)
    expect class.slots() == [
      "1.1 Ana/Chakrulo (Nino, Gio)",
      "1.2 Dato/Suliko (Eka, Luka)",
      "2.1 Beka/Chakrulo (Nino, Gio)",
      "2.2 Ana/Suliko (Eka, Luka)",
    ]
  })
}

test "whoever has waited longest for a turn goes first" with scenarios {
  play(() => {
    class = enroll(today: 1)
    Class { tamar, ana, beka, gio, nino, .. } = class
    for (day, learner) in [(march(1), beka), (march(8), ana)] {
      _ = schedule_on(tamar, day)
      for id in [copy learner.id, copy nino.id, copy gio.id] {
        tamar.send(Server.board.set_attendance(id, day, :coming))
      }

      tamar.send(Server.turns.record(day, class.in_chakrulo(learner), :held, ""))
      wait(24h * 7)
    }

    class.plan(4, 1)
    expect class.slots() == [
      "1.1 Dato/Suliko (Eka, Gio)",
      "2.1 Beka/Chakrulo (Nino, Gio)",
      "3.1 Ana/Suliko (Eka, Luka)",
      "4.1 Ana/Chakrulo (Nino, Gio)",
    ]
  })
}

test "planning again leaves out the parts that have been sung" with scenarios {
  play(() => {
    class = enroll()
    class.plan(30, 1)
    class.record(class.in_chakrulo(class.ana))
    class.record(class.in_suliko(class.dato, class.eka, class.gio), :not_yet)
    class.plan(30, 1)
    expect class.slots() == ["1.1 Beka/Chakrulo (Nino, Gio)", "2.1 Ana/Suliko (Eka, Luka)"]
    expect class.left_out() == []
  })
}

test "a singer can't plan, repair or read the whole order" with scenarios {
  play(() => {
    Class { luka, day, .. } = enroll()
    expect luka.client.send(Server.orders.plan(day, 2, 3, true)) fails e and e.kind is :forbidden
    expect luka.client.send(Server.orders.repair(day)) fails e and e.kind is :forbidden
    expect luka.client.send(Server.board.on_day(day)) fails e and e.kind is :forbidden
  })
}

// ## Repairing

test "when Luka drops out his slots break, and a repair gives them to Gio"
    with scenarios, test_tabs {
  play(() => {
    class = enroll()
    Class { luka, day, .. } = class
    class.plan(30, 1)
    luka.client.send(Server.my_rehearsals.answer(day, :away))
    tab = open_order(class)
    expect rooms_in(tab, 3) == "Room 1 · Suliko, Eka, Dato, Luka, Luka isn't coming."
    expect rooms_in(tab, 4) == "Room 1 · Suliko, Eka, Ana, Luka, Luka isn't coming."
    expect left_out(tab) == "Left out: Dato" and tab.has_text(css(".repair"), "2 slots are broken.")

    luka.client.send(Server.my_rehearsals.answer(day, :coming))
    wait(5s)
    expect class.slots() == four_rounds and not tab.is_visible("Repair")
    luka.client.send(Server.my_rehearsals.answer(day, :away))
    wait(5s)
    tab.click("Repair")
    mended = four_rounds[..2] + ["3.1 Dato/Suliko (Eka, Gio)", "4.1 Ana/Suliko (Eka, Gio)"]
    expect class.slots() == mended and left_out(tab) == "Nobody is left out."
    class.repair()
    expect class.slots() == mended
  })
}

test "a room is emptied if its only bass is in another, even in a slot that's been sung"
    with scenarios, test_tabs {
  play(() => {
    class = enroll()
    class.plan(2, 3)
    is_sung = each(false, true)
    if is_sung { class.record(class.in_chakrulo(class.ana)) }
    _ = class.tamar.send(Server.people.set_disabled(class.luka.id, true))
    class.repair()
    first = if is_sung { "{four_rounds[0]} Held it" } else { four_rounds[0] }
    expect class.slots() == [first, four_rounds[1]] and class.left_out() == ["Dato"]
    expect rooms_in(open_order(class), 2)
      == "Room 1 · Chakrulo, Move, Sing, Beka, Nino, Gio, Room 2 is empty, Room 3 is empty"
  })
}

test "once Ana is steady on top, a repair gives her slot to her other part" with scenarios {
  play(() => {
    class = enroll()
    class.plan(2, 1)
    mark(class.tamar, class.ana.id, class.chakrulo, :top)
    expect class.slots()[0] == "{four_rounds[0]} Ana isn't learning the top voice of this song."
    expect class.order()?.next_round == 2 and class.left_out() == ["Ana", "Dato"]
    class.repair()
    expect class.slots() == ["1.1 Ana/Suliko (Eka, Luka)", four_rounds[1]]
    expect class.order()?.next_round == 1 and class.left_out() == ["Dato"]
  })
}

test "a round that a repair empties is still shown, unless it's at the end"
    with scenarios, test_tabs {
  play(() => {
    class = enroll()
    class.plan(4, 1)
    class.ana.client.send(Server.my_rehearsals.answer(class.day, :away))
    class.repair()
    tab = open_order(class)
    expect rounds(tab) == ["Round 1", "Round 2 Next", "Round 3"]
    expect rooms_in(tab, 1) == "Room 1 is empty"

    class.ana.client.send(Server.my_rehearsals.answer(class.day, :coming))
    class.repair()
    expect class.slots() == four_rounds[1..3] and class.left_out() == ["Ana"]
  })
}

// ## At the same time

test "of two teachers who plan at once, neither replaces the other's order unasked" with scenarios {
  play(() => {
    class = enroll()
    teachers = [copy class.tamar, invited("keti", :teacher).0]
    simulate(only: [], () => {
      calls_made = [
        Server.orders.plan(class.day, 2, 1, false),
        Server.orders.plan(class.day, 4, 1, false),
      ]
      statuses = tasks.map_index(2, i => teachers[i].post_call(calls_made[i]).status())
      expect statuses.sorted() == [200, 400]
      expect class.slots() == four_rounds[..if statuses[0] == 200 { 2 } else { 4 }]
    })
  })
}

test "two repairs and a turn that are sent at once act as if sent in some order" with scenarios {
  play(() => {
    class = enroll()
    Class { tamar, dato, gio, luka, nino, day, .. } = class
    class.plan(4, 1)
    luka.client.send(Server.my_rehearsals.answer(day, :away))
    simulate(only: [], () => {
      calls_made = [
        Server.orders.repair(day),
        Server.turns.record(day, class.in_suliko(dato, nino, gio), :held, ""),
        Server.orders.repair(day),
      ]
      expect tasks.map_index(3, i => tamar.post_call(calls_made[i]).status()) == [200, 200, 200]
      expect class.slots()
        == four_rounds[..2] + ["3.1 Dato/Suliko (Nino, Gio) Held it", "4.1 Ana/Suliko (Eka, Gio)"]
    })
  })
}
