// A class of seven with two songs, for any scene that needs several learners or a running order.
import test_tabs { BrowserTab }
import time { Date }
import server/scenarios { TestClient, wait }
import ../../share/progress { Outcome }
import ../../share/voices { ByVoice, Trio }
import ../board
import ../orders { Rooms, Rounds }
import ../people
import ../running_order { RunningOrder }
import ../turns
import ./accounts { signed_in }
import ./dates { march }
import ./sample_choir { Singer, coming }
import ./teaching { add_song, mark, schedule_on }

pub data Class {
  tamar: TestClient,
  ana: Singer,
  beka: Singer,
  dato: Singer,
  eka: Singer,
  gio: Singer,
  luka: Singer,
  nino: Singer,
  chakrulo: Text,
  suliko: Text,
  day: Date,
}

// Tamar teaches, and the other seven are coming on March 15. In Chakrulo, Ana and Beka are learning
// the top, Nino is steady in the middle, and Gio in the bass. In Suliko, Ana and Dato are learning
// the middle, Eka and Nino are steady on top, and Gio and Luka in the bass.
pub fn enroll(today: Int = 15) -> Class {
  wait(24h * (today - 1))
  tamar = signed_in("tamar")
  day = schedule_on(tamar, march(15))

  // These are added backward, so that their ids aren't in the order of their names.
  (suliko, chakrulo) = (add_song(tamar, "Suliko"), add_song(tamar, "Chakrulo"))
  [nino, luka, gio, eka, dato, beka, ana] = [
    "Nino", "Luka", "Gio", "Eka", "Dato", "Beka", "Ana",
  ].map(name => coming(name, day)) else panic("there are seven")
  for id in [copy ana.id, copy beka.id] { mark(tamar, id, chakrulo, :top, :learning) }
  mark(tamar, nino.id, chakrulo, :middle)
  mark(tamar, gio.id, chakrulo, :bass)
  for id in [copy ana.id, copy dato.id] { mark(tamar, id, suliko, :middle, :learning) }
  for id in [copy eka.id, copy nino.id] { mark(tamar, id, suliko, :top) }
  for id in [copy gio.id, copy luka.id] { mark(tamar, id, suliko, :bass) }
  Class { tamar, ana, beka, dato, eka, gio, luka, nino, chakrulo, suliko, day }
}

// Returns Eka's client.
pub fn Class.make_eka_a_teacher(self) -> TestClient {
  _ = @tamar.send(Server.people.set_role(@eka.id, :teacher))
  @eka.client
}

pub fn Class.plan(self, rounds: Rounds, rooms: Rooms) {
  @tamar.send(Server.orders.plan(@day, rounds, rooms, true))
}

pub fn Class.repair(self) { @tamar.send(Server.orders.repair(@day)) }

pub fn Class.order(self) -> RunningOrder? { @tamar.send(Server.board.on_day(@day)).order }

// As in "2.1 Beka/Chakrulo (Nino, Gio)", for round 2 and room 1. One that isn't waiting says why.
pub fn Class.slots(self) -> List<Text> {
  order = @order() else return []
  order.slots.map(slot => {
    learner = slot.singers.of(slot.part.voice).label
    supporters = slot.part.voice.others().map(voice => slot.singers.of(voice).label).join(", ")
    line = "{slot.round}.{slot.room} {learner}/{slot.song.label} ({supporters})"
    match slot.status {
      :sung(outcome) => "{line} {outcome.label}"
      :broken(why) => "{line} {why}"
      :waiting => line
    }
  })
}

pub fn Class.left_out(self) -> List<Text> {
  (@order()?.left_out else []).map(it => {
    if it.lacks_support { "{it.person.label} (lacking support)" } else { it.person.label }
  })
}

pub fn Class.in_chakrulo(self, learner: Singer) -> Trio {
  singers = ByVoice { top: learner.id, middle: @nino.id, bass: @gio.id }
  Trio { song: @chakrulo, learning: :top, singers }
}

pub fn Class.in_suliko(self, learner: Singer, top: Singer, bass: Singer) -> Trio {
  singers = ByVoice { top: top.id, middle: learner.id, bass: bass.id }
  Trio { song: @suliko, learning: :middle, singers }
}

pub fn Class.record(self, trio: Trio, outcome: Outcome = :held) {
  @tamar.send(Server.turns.record(@day, trio, outcome, ""))
}

pub fn open_order(class: Class) -> BrowserTab {
  tab = class.tamar.open_tab("/rehearsals/{class.day}")
  tab.click("Running order")
  tab
}

// What 4 or more rounds in one room give.
pub const four_rounds: List<Text> = [
  "1.1 Ana/Chakrulo (Nino, Gio)",
  "2.1 Beka/Chakrulo (Nino, Gio)",
  "3.1 Dato/Suliko (Eka, Luka)",
  "4.1 Ana/Suliko (Eka, Luka)",
]
