import server/scenarios { wait }
import ./board
import ./main { play }
import ./rehearsals { march, schedule_on }
import ./sample_class { Class, enroll, four_rounds }
import ./turns

test "30 rounds in one room give just four, and two rounds leave Dato out" with scenarios {
  play(() => {
    class = enroll()
    expect class.order() is none
    class.plan(30, 1)
    expect class.slots() == four_rounds
    expect class.order()?.next_round == 1 and class.left_out() == []
    class.plan(2, 1)
    expect class.slots() == four_rounds[..2] and class.left_out() == ["Dato"]
  })
}

test "0 or 31 rounds, and 0 or 7 rooms, are refused, and leave the order as it was" with scenarios {
  play(() => {
    class = enroll()
    class.plan(4, 1)
    for (rounds, rooms, status) in [
      (0, 1, 400), (31, 1, 400), (1, 0, 400), (1, 7, 400), (30, 6, 200),
    ] {
      expect class.slots() == four_rounds
      body =
        `{"day": "2027-03-15", "may_replace": true, ` + "\"rounds\": {rounds}, \"rooms\": {rooms}}"
      expect class.tamar.post("/_calls/orders/plan", body).status() == status
    }
  })
}

test "three rooms hold two trios at a time" with scenarios {
  play(() => {
    class = enroll()
    class.plan(2, 3)
    expect class.slots() == [
      "1.1 Ana/Chakrulo (Nino, Gio)",
      "1.2 Dato/Suliko (Eka, Luka)",
      "2.1 Beka/Chakrulo (Nino, Gio)",
      "2.2 Ana/Suliko (Eka, Luka)",
    ]
  })
}

test "whoever has waited longest for a turn goes first" with scenarios {
  play(() => {
    class = enroll(today: 1)
    Class { tamar, ana, beka, gio, nino, .. } = class
    for (day, learner) in [(march(1), beka), (march(8), ana)] {
      _ = schedule_on(tamar, day)
      for id in [copy learner.id, copy nino.id, copy gio.id] {
        tamar.send(Server.board.set_attendance(id, day, :coming))
      }

      tamar.send(Server.turns.record(day, class.in_chakrulo(learner), :held, ""))
      wait(24h * 7)
    }

    class.plan(4, 1)
    expect class.slots() == [
      "1.1 Dato/Suliko (Eka, Gio)",
      "2.1 Beka/Chakrulo (Nino, Gio)",
      "3.1 Ana/Suliko (Eka, Luka)",
      "4.1 Ana/Chakrulo (Nino, Gio)",
    ]
  })
}

test "planning again leaves out the parts that have been sung" with scenarios {
  play(() => {
    class = enroll()
    class.plan(30, 1)
    class.record(class.in_chakrulo(class.ana))
    class.record(class.in_suliko(class.dato, class.eka, class.gio), :not_yet)
    class.plan(30, 1)
    expect class.slots() == ["1.1 Beka/Chakrulo (Nino, Gio)", "2.1 Ana/Suliko (Eka, Luka)"]
    expect class.left_out() == []
  })
}

test "a singer can't plan, or read the whole order" with scenarios {
  play(() => {
    Class { luka, day, .. } = enroll()
    expect luka.client.send(Server.orders.plan(day, 2, 3, true)) fails e and e.kind is :forbidden
    expect luka.client.send(Server.board.on_day(day)) fails e and e.kind is :forbidden
  })
}
