import server/scenarios
import ../share/attendance { Attendance }
import ./main { play }
import ./board
import ./labels { rename }
import ./people
import ./sample_class { Class, enroll, four_rounds }
import ./songs
import ./standings { mark }

test "a slot says why it's broken, and is waiting again once that's put right" with scenarios {
  play(() => {
    class = enroll()
    Class { tamar, dato, eka, luka, suliko, day, .. } = class
    class.plan(3, 1)
    third = four_rounds[2]
    for (answer, why) in [
      (Attendance.away, "isn't coming"),
      (:unanswered, "isn't marked as coming"),
    ] {
      tamar.send(Server.board.set_attendance(luka.id, day, answer))
      expect class.slots()[2] == "{third} Luka {why}."
    }

    tamar.send(Server.board.set_attendance(luka.id, day, :coming))
    tamar.send(Server.people.set_disabled(dato.id, true))
    expect class.slots()[2] == "{third} Dato has left."
    tamar.send(Server.people.set_disabled(dato.id, false))
    mark(tamar, eka.id, suliko, :top, :learning)
    expect class.slots()[2] == "{third} Eka isn't steady in the top voice of this song."
    mark(tamar, eka.id, suliko, :top)
    tamar.send(Server.songs.set_put_away(suliko, true))
    expect class.slots()[2] == "{third} Suliko has been put away."
    tamar.send(Server.songs.set_put_away(suliko, false))
    expect class.slots() == four_rounds[..3]
  })
}

test "a sung slot shows its latest turn, whatever has become of its trio" with scenarios {
  play(() => {
    class = enroll()
    Class { tamar, dato, eka, gio, luka, nino, suliko, .. } = class
    class.plan(3, 1)
    class.record(class.in_suliko(dato, eka, luka), :held)
    class.record(class.in_suliko(dato, nino, gio), :not_yet)
    mark(tamar, dato.id, suliko, :middle)
    tamar.send(Server.songs.set_put_away(suliko, true))
    expect class.slots()[2] == "3.1 Dato/Suliko (Nino, Gio) Not yet"
  })
}

test "the order has labels, and only a sung slot says (left)" with scenarios {
  play(() => {
    class = enroll()
    Class { tamar, ana, dato, gio, nino, .. } = class
    class.plan(2, 1)
    class.record(class.in_chakrulo(ana))
    for client in [copy dato.client, copy gio.client, copy class.eka.client] {
      rename(client, "Nino")
    }

    tamar.send(Server.people.set_disabled(nino.id, true))
    (ninos, gios) = ("Nino (Nino@example.com)", "Nino (Gio@example.com)")
    expect class.slots() == [
      "1.1 Ana/Chakrulo (Nino (left), {gios}) Held it",
      "2.1 Beka/Chakrulo ({ninos}, {gios}) {ninos} has left.",
    ]
    expect class.left_out() == ["Nino (Dato@example.com)"]
  })
}
