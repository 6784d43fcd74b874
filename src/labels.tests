import calls { Edit }
import test_tabs { BrowserTab, css }
import time { Date }
import server/scenarios { TestClient, wait }
import ../share/voices { ByVoice, Trio, Voice }
import ./account { signed_in }
import ./main { play }
import ./my_parts
import ./my_rehearsals
import ./people { id_of }
import ./rehearsals { march, schedule_on }
import ./sample_choir { Singer, coming }
import ./songs { add_song }
import ./standings { mark }
import ./turns

pub data Class {
  tamar: TestClient,
  ana: Singer,
  gio: Singer,
  nino_k: Singer,
  nino_b: Singer,
  suliko: Text,
  day: Date,
}

// In Suliko, Ana is learning the middle, Gio is steady in the bass, and two who are called Nino are
// steady on top. All four are coming today.
pub fn two_ninos() -> Class {
  tamar = signed_in("tamar")
  (suliko, day) = (add_song(tamar, "Suliko"), schedule_on(tamar, march(1)))
  (ana, gio) = (coming_as("ana", "Ana", day), coming_as("gio", "Gio", day))
  (nino_k, nino_b) = (coming_as("nino.k", "Nino", day), coming_as("nino.b", "Nino", day))
  ana.client.send(Server.my_parts.ask(suliko, :middle))
  mark(tamar, gio.id, suliko, :bass)
  for id in [copy nino_k.id, copy nino_b.id] { mark(tamar, id, suliko, :top) }
  Class { tamar, ana, gio, nino_k, nino_b, suliko, day }
}

fn coming_as(mailbox: Str, name: Str, day: Date) -> Singer {
  singer = coming(mailbox, day)
  rename(singer.client, name)
  singer
}

pub fn rename(person: TestClient, name: Str) {
  _ = person.send(Server.account.rename(Edit.of(person.send(Server.account.me()).name, name)))
}

const k_label = "Nino (nino.k@example.com)"
const b_label = "Nino (nino.b@example.com)"
const sing = "Sing with Ana, middle in Suliko"

fn card(tab: BrowserTab) -> List<Text> {
  tab.click("Trios")
  tab.texts(css(".trio-card .stave :is(strong, small)"))
}

fn roll(tab: BrowserTab) -> List<Text> {
  tab.click("Who's coming")
  tab.texts(css(".roll li > div")).map(it => it.replace("No answer yet", "").trim())
}

fn turn_lines(tab: BrowserTab) -> List<Text> { tab.texts(css(".turn-title, .turns small")) }

test "a teacher tells two Ninos apart by their addresses, which a singer is never sent"
    with scenarios, test_tabs {
  play(() => {
    Class { tamar, ana, suliko, .. } = two_ninos()
    tab = tamar.open_tab("/")
    expect card(tab) == [k_label, "or {b_label}", "Ana", "is learning", "Gio"]
    tab.click(sing)
    expect tab.texts(css("dialog :is(strong, .choice)")) == [k_label, b_label, "Ana", "Gio"]
    tab.click("{b_label} sings top")
    tab.click("Held it")
    expect roll(tab) == ["Ana", "Gio", k_label, b_label, "Teacher"]
    tab.click("Turns")
    expect turn_lines(tab) == ["Ana · Middle in Suliko", "Mar 1, 2027, with {b_label} and Gio"]
    tab.visit("/songs/{suliko}")
    expect tab.texts(css("td a")) == ["Ana", "Gio", k_label, b_label, "Teacher"]

    anas = ana.client.open_tab("/rehearsals")
    for address in [Text("/"), "/songs/{suliko}"] {
      anas.visit(address)
      expect turn_lines(anas) == ["Middle in Suliko", "Mar 1, 2027, with Nino and Gio"]
    }

    expect anas.received_text().contains("Nino") and not anas.received_text().contains("nino.")
  })
}

// ## Everywhere that a teacher looks

// Everyone is called Nino, even the teacher, and there's something for each part of a screen to
// show.
fn all_called_nino() -> Class {
  class = two_ninos()
  Class { tamar, ana, gio, nino_k, nino_b, suliko, day } = class
  for person in [copy tamar, copy ana.client, copy gio.client] { rename(person, "Nino") }
  singers = ByVoice { top: nino_k.id, middle: ana.id, bass: gio.id }
  trio = Trio { song: suliko, learning: :middle, singers }
  for _ in 0..3 { tamar.send(Server.turns.record(day, trio, :held, "")) }

  // The teacher has had a turn too, and then gone home.
  mark(tamar, id_of(tamar), suliko, :middle, :learning)
  tamar.send(Server.my_rehearsals.answer(day, :coming))
  own_trio = Trio { ..trio, singers: ByVoice { ..singers, middle: id_of(tamar) } }
  tamar.send(Server.turns.record(day, own_trio, :held, ""))
  tamar.send(Server.my_rehearsals.answer(day, :away))

  // In Nana, one singer is all there is for two voices, and the teacher could be called.
  nana = add_song(tamar, "Nana")
  mark(tamar, nino_b.id, nana, :top, :learning)
  for voice in [Voice.middle, Voice.bass] { mark(tamar, gio.id, nana, voice) }
  mark(tamar, id_of(tamar), nana, :bass)
  class
}

// Calls `look` on each screen, dialog, question and notice that names a singer to a teacher.
fn tour(class: Class, tab: BrowserTab, look: fn()) {
  open_turn = css(".trio-card footer button")
  look()
  tab.click(open_turn)
  look()
  class.gio.client.send(Server.my_rehearsals.answer(class.day, :away))
  tab.click("Held it")
  expect tab.has_text(css("dialog"), "isn't marked as coming.")
  look()
  class.gio.client.send(Server.my_rehearsals.answer(class.day, :coming))
  wait(5s)
  tab.click("Held it")
  expect tab.has_text(css(".toasts"), "turn has been recorded.")
  look()
  wait(1m)
  tab.click(css(".looks-ready button"))
  expect tab.has_text(css(".toasts"), "is now steady.")
  look()
  wait(1m)
  tab.click("Who's coming")
  look()
  tab.click("Turns")
  look()
  tab.click(css(".turns li:last-child button"))
  look()
  tab.click("Cancel")
  for address in ["/songs/{class.suliko}", "/singers/{class.ana.id}"] {
    tab.visit(address)
    expect tab.count(css(".turns")) == 1
    look()
  }
}

test "no screen, question or notice shows a teacher a shared name without its address"
    with scenarios, test_tabs {
  set_time_limit(2m)
  play(() => {
    class = all_called_nino()
    tab = class.tamar.open_tab("/")
    tour(class, tab, () => {
      // `screen` has what a screen reader says too. The link to one's own account is for no choice.
      shown = "{tab.title()} {tab.screen()}".replace("[Your account: NNino]", "")
      after_names = shown.replace("St Nino's", "").split_text("Nino").list()[1..]
      expect not after_names.is_empty()
      expect after_names.all(it => it.starts_with(" (") and it.cut(')').0.ends_with("@example.com"))
    })
  })
}
