import calls { Edit }
import test_tabs { BrowserTab, css }
import server/scenarios { TestClient, anonymous, wait }
import ../share/voices { ByVoice, Trio, Voice }
import ./account
import ./helpers/accounts { id_of, is_teacher, rename, signed_in }
import ./helpers/old_data { before_names }
import ./helpers/sample_class { Class, enroll, open_order }
import ./helpers/sample_namesakes { Namesakes, two_ninos }
import ./helpers/screens { roll, rooms_in }
import ./helpers/teaching { add_song, mark, schedule_on }
import ./helpers/unseen_characters { direction_controls, unseen }
import ./main { play, play_on }
import ./my_rehearsals
import ./orders
import ./people
import ./standings
import ./turns

const k_label = "Nino (nino.k@example.com)"
const b_label = "Nino (nino.b@example.com)"
const sing = "Sing with Ana, middle in Suliko"

fn card(tab: BrowserTab) -> List<Text> {
  tab.click("Trios")
  tab.texts(css(".trio-card .stave :is(strong, small)"))
}

fn turn_headings(tab: BrowserTab) -> List<Text> { tab.texts(css(".turn-title, .turns small")) }

test "a teacher tells two Ninos apart by their addresses, which a singer is never sent"
    with scenarios, test_tabs {
  play(() => {
    Namesakes { tamar, ana, suliko, .. } = two_ninos()
    tab = tamar.open_tab("/")
    expect card(tab) == [k_label, "or {b_label}", "Ana", "is learning", "Gio"]
    tab.click(sing)
    expect tab.texts(css("dialog :is(strong, .choice)")) == [k_label, b_label, "Ana", "Gio"]
    tab.click("{b_label} sings top")
    tab.click("Held it")
    expect roll(tab) == ["Ana", "Gio", k_label, b_label, "Teacher"]
    tab.click("Turns")
    expect turn_headings(tab) == ["Ana · Middle in Suliko", "Mar 1, 2027, with {b_label} and Gio"]
    tab.visit("/songs/{suliko}")
    expect tab.texts(css("td a")) == ["Ana", "Gio", k_label, b_label, "Teacher"]

    anas = ana.client.open_tab("/rehearsals")
    for address in [Text("/"), "/songs/{suliko}"] {
      anas.visit(address)
      expect turn_headings(anas) == ["Middle in Suliko", "Mar 1, 2027, with Nino and Gio"]
    }

    expect anas.received_text().contains("Nino") and not anas.received_text().contains("nino.")
  })
}

test "the Singers screen's menus and questions say which Nino they're about"
    with scenarios, test_tabs {
  play(() => {
    Namesakes { tamar, nino_k, nino_b, .. } = two_ninos()
    tamar.send(Server.people.invite("Nino", "nino.z@example.com", :singer))
    tab = tamar.open_tab("/singers")
    expect tab.texts(css(".account-name a")) == ["Ana", "Gio", "Nino", "Nino", "Nino", "Teacher"]
    expect tab.is_visible("Account of Ana")

    tab.click("Account of {b_label}")
    tab.click("Make a teacher")
    expect tab.is_visible("Make {b_label} a teacher?")
    tab.click("Yes, make them one")
    expect [nino_k, nino_b].map(it => is_teacher(it.client)) == [false, true]

    tab.click("Account of Nino (nino.z@example.com)")
    tab.click("Withdraw the invitation")
    expect tab.is_visible("Withdraw Nino (nino.z@example.com)'s invitation?")
  })
}

// ## Everywhere that a teacher looks

// Everyone is called Nino, even the teacher, and there's something for each part of a screen to
// show.
fn all_called_nino(mailbox_end: Str = "", typed: Str = "Nino") -> Namesakes {
  choir = two_ninos(mailbox_end)
  Namesakes { tamar, ana, gio, nino_k, nino_b, suliko, day } = choir
  for person in [copy tamar, copy ana.client, copy gio.client] { rename(person, typed) }
  singers = ByVoice { top: nino_k.id, middle: ana.id, bass: gio.id }
  trio = Trio { song: suliko, learning: :middle, singers }
  for _ in 0..3 { tamar.send(Server.turns.record(day, trio, :held, "")) }

  // The teacher has had a turn too, and then gone home.
  mark(tamar, id_of(tamar), suliko, :middle, :learning)
  tamar.send(Server.my_rehearsals.answer(day, :coming))
  own_trio = Trio { ..trio, singers: ByVoice { ..singers, middle: id_of(tamar) } }
  tamar.send(Server.turns.record(day, own_trio, :held, ""))
  tamar.send(Server.my_rehearsals.answer(day, :away))

  // In Nana, one singer is all there is for two voices, and the teacher could be called.
  nana = add_song(tamar, "Nana")
  mark(tamar, nino_b.id, nana, :top, :learning)
  for voice in [Voice.middle, Voice.bass] { mark(tamar, gio.id, nana, voice) }
  mark(tamar, id_of(tamar), nana, :bass)
  choir
}

// Calls `look` on each screen, dialog, question and notice that names a singer to a teacher.
fn tour(choir: Namesakes, tab: BrowserTab, look: fn()) {
  open_turn = css(".trio-card footer button")
  look()
  tab.click(open_turn)
  look()
  choir.gio.client.send(Server.my_rehearsals.answer(choir.day, :away))
  tab.click("Held it")
  expect tab.has_text(css("dialog"), "isn't marked as coming.")
  look()
  choir.gio.client.send(Server.my_rehearsals.answer(choir.day, :coming))
  wait(5s)
  tab.click("Held it")
  expect tab.has_text(css(".toasts"), "turn has been recorded.")
  look()
  wait(1m)
  tab.click(css(".looks-ready button"))
  expect tab.has_text(css(".toasts"), "is now steady.")
  look()
  wait(1m)
  tab.click("Who's coming")
  look()
  tab.click("Turns")
  look()
  tab.click(css(".turns li:last-child button"))
  look()
  tab.click("Cancel")
  for address in ["/songs/{choir.suliko}", "/singers/{choir.ana.id}"] {
    tab.visit(address)
    expect tab.count(css(".turns")) == 1
    look()
  }

  tour_order(choir, tab, look)
}

// Two Ninos' slots are shown for a move. Then one has a slot, which is waiting, then broken and
// then sung, and the other is left out.
fn tour_order(choir: Namesakes, tab: BrowserTab, look: fn()) {
  Namesakes { tamar, ana, gio, nino_k, nino_b, day, .. } = choir
  chakrulo = add_song(tamar, "Chakrulo")
  for id in [copy nino_k.id, copy nino_b.id] { mark(tamar, id, chakrulo, :top, :learning) }
  mark(tamar, ana.id, chakrulo, :middle)
  mark(tamar, gio.id, chakrulo, :bass)
  tamar.send(Server.orders.plan(day, 2, 2, false))
  tab.visit("/")
  for button in ["Running order", "Move round 1, room 1"] { tab.click(button) }
  tab.type("To round", "2")
  expect tab.count(css(".slot-summary")) == 2
  look()
  tab.type("To room", "2")
  tab.click("Move it")
  expect tab.has_text(css("dialog"), "would be planned into two rooms")
  look()
  tab.click("Cancel")

  tamar.send(Server.orders.plan(day, 1, 1, true))
  wait(5s)
  expect tab.has_text(css(".left-out"), "Left out: Nino")
  look()
  gio.client.send(Server.my_rehearsals.answer(day, :away))
  wait(5s)
  expect tab.has_text(css(".slot"), "isn't coming.")
  look()
  gio.client.send(Server.my_rehearsals.answer(day, :coming))
  wait(5s)
  for button in ["Sing round 1, room 1", "Held it"] {
    tab.click(button)
    look()
  }
}

fn starts_with_address(text: Str) -> Bool {
  text.starts_with(" (") and text.cut(')').0.ends_with("@example.com")
}

test "no screen, question or notice shows a teacher a shared name without its address"
    with scenarios, test_tabs {
  set_time_limit(2m)
  play(() => {
    choir = all_called_nino(typed: each("Nino", "\u{202e}Ni\u{2800}no"))
    tab = choir.tamar.open_tab("/")
    tour(choir, tab, () => {
      // `screen` has what a screen reader says too. The link to one's own account has a plain name.
      shown = "{tab.title()} {tab.screen()}".replace("Your account: NNino", "")
      after_names = shown.replace("St Nino's", "").split_text("Nino").list()[1..]
      expect not after_names.is_empty()
      expect after_names.filter(it => not starts_with_address(it)) == []
      expect unseen.filter(it => shown.contains(it)) == []
    })
  })
}

test "long addresses fit a phone's width, wherever they're shown" with scenarios, test_tabs {
  set_time_limit(2m)
  play(() => {
    choir = all_called_nino("w".repeat(54))
    tab = choir.tamar.open_tab("/")
    tab.resize(360, 800)
    tour(choir, tab, () => {
      for part in [css("html"), css("dialog"), css(".toasts"), css(".voice-table")] {
        expect tab.count(part) != 1 or not tab.overflows_horizontally(part)
      }

      boxes = tab.bounding_boxes(css("main a, main button, .toast, .toast *"))
      expect boxes.filter(box => box.x < 0.0 or box.x + box.width > 360.0) == []
    })
  })
}

// ## Coming and going

test "a teacher is told to ask each Nino by her own address" with scenarios, test_tabs {
  play(() => {
    Namesakes { tamar, nino_k, nino_b, day, .. } = two_ninos()
    for nino in [nino_k, nino_b] { nino.client.send(Server.my_rehearsals.answer(day, :away)) }
    expect tamar.open_tab("/").texts(css(".shortage > *")) == [
      "Ana",
      "Middle in Suliko",
      "Needs a steady top",
      "Top: ask {k_label} (away) or {b_label} (away).",
    ]
  })
}

test "addresses come and go as people rename themselves, and nobody can imitate a label"
    with scenarios, test_tabs {
  play(() => {
    Namesakes { tamar, ana, gio, nino_b, .. } = two_ninos()
    tab = tamar.open_tab("/")
    rename(nino_b.client, "Nino B")
    wait(5s)
    expect roll(tab) == ["Ana", "Gio", "Nino", "Nino B", "Teacher"]
    rename(gio.client, " NINO ")
    wait(5s)
    expect roll(tab) == ["Ana", "NINO (gio@example.com)", k_label, "Nino B", "Teacher"]
    rename(ana.client, k_label)
    wait(5s)
    expect roll(tab)
      == ["NINO (gio@example.com)", k_label, "{k_label} (ana@example.com)", "Nino B", "Teacher"]
  })
}

fn record_with_nino_b(choir: Namesakes) {
  singers = ByVoice { top: choir.nino_b.id, middle: choir.ana.id, bass: choir.gio.id }
  trio = Trio { song: choir.suliko, learning: :middle, singers }
  choir.tamar.send(Server.turns.record(choir.day, trio, :held, ""))
}

test "a Nino who has left is marked so in a teacher's turns, until she comes back"
    with scenarios, test_tabs {
  play(() => {
    choir = two_ninos()
    Namesakes { tamar, ana, nino_b, .. } = choir
    record_with_nino_b(choir)
    _ = tamar.send(Server.people.set_disabled(nino_b.id, true))
    tab = tamar.open_tab("/")
    expect roll(tab) == ["Ana", "Gio", "Nino", "Teacher"]
    expect card(tab) == ["Nino", "Ana", "is learning", "Gio"]
    tab.click("Turns")
    expect turn_headings(tab)[1] == "Mar 1, 2027, with Nino (left) and Gio"
    expect turn_headings(ana.client.open_tab("/"))[1] == "Mar 1, 2027, with Nino and Gio"
    expect tamar.send(Server.standings.of_singer(nino_b.id)).singer.label == b_label

    _ = tamar.send(Server.people.set_disabled(nino_b.id, false))
    wait(5s)
    expect turn_headings(tab)[1] == "Mar 1, 2027, with {b_label} and Gio"
    expect roll(tab) == ["Ana", "Gio", k_label, b_label, "Teacher"]
    expect card(tab) == [k_label, "or {b_label}", "Ana", "is learning", "Gio"]
  })
}

test "an open invitation shares a name, and a withdrawn one doesn't" with scenarios {
  play(() => {
    Namesakes { tamar, ana, suliko, .. } = two_ninos()
    tamar.send(Server.people.invite("ana", "ana.t@example.com", :singer))
    listed = tamar.send(Server.standings.in_song(suliko)).map(it => it.singer)
    expect listed[..2].map(it => it.label) == ["Ana (ana@example.com)", "ana (ana.t@example.com)"]

    tamar.send(Server.people.withdraw(listed[1].id))
    expect tamar.send(Server.standings.of_singer(ana.id)).singer.label == "Ana"
    expect tamar.send(Server.standings.of_singer(listed[1].id)).singer.label == "ana (left)"
  })
}

test "a turn's dialog follows the names while it's open, and keeps its trio"
    with scenarios, test_tabs {
  play(() => {
    Namesakes { tamar, gio, nino_b, .. } = two_ninos()
    tab = tamar.open_tab("/")
    tab.click(sing)
    tab.click("{b_label} sings top")
    rename(nino_b.client, "Ana")
    _ = tamar.send(Server.people.set_disabled(gio.id, true))
    wait(5s)
    (learner, supporter) = ("Ana (ana@example.com)", "Ana (nino.b@example.com)")
    expect tab.texts(css("dialog :is(h2, strong, .choice)"))
      == ["{learner}'s turn", "Nino", supporter, learner, "Gio"]
    expect tab.texts(css(".choice[aria-pressed=true]")) == [supporter, "Gio"]
  })
}

// ## Characters that don't show

const ninos_label = "Nino (Nino@example.com)"
const bekas_label = "Nino (Beka@example.com)"

test "a blank braille cell makes no new name, and an override doesn't turn one around"
    with scenarios, test_tabs {
  play(() => {
    class = enroll()
    rename(class.beka.client, "Nino\u{2800}")
    rename(class.dato.client, "\u{202e}oniN")
    class.plan(4, 1)
    tab = open_order(class)
    expect rooms_in(tab, 2) == "Room 1 · Chakrulo, Move, Sing, {bekas_label}, {ninos_label}, Gio"
    expect rooms_in(tab, 3) == "Room 1 · Suliko, Move, Sing, Eka, oniN, Luka"
    expect roll(tab) == ["Ana", "Eka", "Gio", "Luka", ninos_label, bekas_label, "oniN", "Teacher"]

    class.record(class.in_chakrulo(class.ana))
    anas = class.ana.client.open_tab("/")
    expect turn_headings(anas)[1] == "Mar 15, 2027, with Nino and Gio"
    expect not anas.received_text().contains("@example.com")
  })
}

test "someone who calls himself No name is shown with his address, except to himself"
    with scenarios, test_tabs {
  play(() => {
    Class { tamar, beka, dato, .. } = enroll()
    rename(beka.client, "No name")
    rename(dato.client, "Ni\u{200b}no")
    (datos, bekas) = ("Ni\u{200b}no (Dato@example.com)", "No name (Beka@example.com)")
    expect roll(tamar.open_tab("/"))
      == ["Ana", "Eka", "Gio", "Luka", ninos_label, datos, bekas, "Teacher"]
    expect beka.client.send(Server.account.me()).name == "No name"
  })
}

test "names in other scripts read as they were typed" with scenarios, test_tabs {
  play(() => {
    Namesakes { tamar, ana, .. } = two_ninos()
    tab = tamar.open_tab("/")

    // The last has a non-joiner, which doesn't show but changes the shape of its neighbors.
    for name in ["ნინო", "Zoë", "نینو", "علی\u{200c}رضا"] {
      rename(ana.client, name)
      wait(5s)
      expect roll(tab).has(name) and ana.client.send(Server.account.me()).name == name
    }
  })
}

test "an address can't set the direction of text, or have a blank braille cell" with scenarios {
  play(() => {
    tamar = signed_in("tamar")
    for hidden in direction_controls + ["\u{2800}"] {
      expect tamar.send(Server.people.invite("Zaza", "{hidden}z@example.com", :singer)) fails e
        and e.kind is :invalid
    }
  })
}

test "an invitation can be sent again under the name that the teacher is shown" with scenarios {
  play(() => {
    tamar = signed_in("tamar")
    for name in [each("Zaza K\u{2800}", "\u{202e}Zaza K", "Zaza  K"), "Zaza K"] {
      tamar.send(Server.people.invite(name, "zaza@example.com", :singer))
    }

    expect tamar.send(Server.people.list()).size == 2
  })
}

test "names that were already saved are shown in the same way, and can be changed"
    with scenarios, test_tabs {
  play_on(before_names, () => {
    wait(24h * 14 + 1h)
    (tab, lukas) = (signed_in("tamar").open_tab("/"), "No name (Luka@example.com)")
    expect tab.texts(css(".stats dd")) == ["7 of 8", "4", "0", "1 of 1"]
    expect roll(tab) == ["Ana", "Eka", "Gio", ninos_label, bekas_label, lukas, "oniN", "Teacher"]
    tab.click("Running order")
    expect rooms_in(tab, 1) == "Room 1 · Chakrulo, Held it, Ana, {ninos_label}, Gio"
    expect rooms_in(tab, 3) == "Room 1 · Suliko, Move, Sing, Eka, oniN, {lukas}"

    for name in ["Beka", "Dato", "Luka"] {
      own = signed_in(name).open_tab("/account")
      own.type("Your name", name)
      own.click("Save name")
    }

    wait(5s)
    expect roll(tab) == ["Ana", "Beka", "Dato", "Eka", "Gio", "Luka", "Nino", "Teacher"]
  })
}
