import calls { Edit }
import test_tabs { BoundingBox, BrowserTab, css }
import server/scenarios { anonymous, becomes_true, wait }
import ../share/voices { ByVoice, Trio }
import ./account
import ./helpers/accounts { id_of, rename }
import ./helpers/dates { march }
import ./helpers/sample_choir { Choir, coming, gather, open_board, record_turn }
import ./helpers/teaching { add_song, mark, schedule_on }
import ./main { play }
import ./my_parts
import ./my_rehearsals
import ./people
import ./rehearsals
import ./turns

// Three names for each trio, from the top down.
fn trio_names(tab: BrowserTab) -> List<Text> { tab.texts(css(".trio-card .stave strong")) }

fn shortage_lines(tab: BrowserTab) -> List<Text> { tab.texts(css(".shortage > *")) }
fn figures(tab: BrowserTab) -> List<Text> { tab.texts(css(".stats dd"))[..3] }

test "the board has each song's trios, the others who could support, and who lacks support"
    with scenarios, test_tabs {
  play(() => {
    choir = gather(march(4))
    Choir { tamar, ana, nino, gio, luka, .. } = choir
    (chakrulo, nana) = (add_song(tamar, "Chakrulo"), add_song(tamar, "Nana"))
    luka.client.send(Server.my_parts.ask(chakrulo, :top))
    mark(tamar, ana.id, chakrulo, :middle)
    mark(tamar, nino.id, chakrulo, :bass)
    gio.client.send(Server.my_parts.ask(nana, :top))
    mark(tamar, id_of(tamar), nana, :middle)

    tab = open_board(choir)
    expect figures(tab) == ["4 of 5", "2", "1"]
    expect tab.texts(css(".song-trios h2")) == ["Chakrulo", "Suliko"]
    expect trio_names(tab) == ["Luka", "Ana", "Nino", "Nino", "Ana", "Gio"]
    expect tab.texts(css(".learner strong")) == ["Luka", "Ana"]
    expect tab.texts(css(".stave small")) == ["is learning", "is learning", "or Luka"]
    expect tab.is_visible("1 possible trio") and tab.is_visible("2 possible trios")
    expect shortage_lines(tab) == [
      "Gio",
      "Top in Nana",
      "Needs a steady middle and a steady bass",
      "Middle: ask Teacher (no answer).",
      "Nobody else is steady in the bass voice.",
    ]
  })
}

test "a long list of others who could support is cut short until it's asked for"
    with scenarios, test_tabs {
  play(() => {
    choir = gather()
    for name in ["Beka", "Dato", "Zaza"] {
      mark(choir.tamar, coming(name, choir.day).id, choir.suliko, :bass)
    }

    tab = open_board(choir)
    expect tab.texts(css(".stave small"))[1] == "or Beka, Dato, Luka and 1 more"
    tab.click("and 1 more")
    expect tab.texts(css(".stave small"))[1] == "or Beka, Dato, Luka, Zaza"
  })
}

test "the board follows the singers' answers, and the teacher's corrections"
    with scenarios, test_tabs {
  play(() => {
    choir = gather()
    tab = open_board(choir)
    expect tab.is_visible("Every learner who is coming has a trio.")
    choir.gio.client.send(Server.my_rehearsals.answer(choir.day, :away))
    expect becomes_true(5s, () => trio_names(tab) == ["Nino", "Ana", "Luka"])

    tab.click("Who's coming")
    tab.click("Luka is away")
    expect tab.texts(css(".roll [aria-pressed=true]")) == ["Coming", "Away", "Away", "Coming"]
    tab.click("Trios")
    expect figures(tab) == ["2 of 5", "0", "1"]
    expect shortage_lines(tab)[2..]
      == ["Needs a steady bass", "Bass: ask Gio (away) or Luka (away)."]

    mark(choir.tamar, choir.nino.id, choir.suliko, :bass)
    expect becomes_true(5s, () => tab.is_visible("Nino can't sing both top and bass"))
  })
}

test "someone who has left is in no trio, and a canceled rehearsal has none"
    with scenarios, test_tabs {
  play(() => {
    choir = gather()
    _ = choir.tamar.send(Server.people.set_disabled(choir.gio.id, true))
    tab = open_board(choir)
    expect trio_names(tab) == ["Nino", "Ana", "Luka"] and figures(tab) == ["3 of 4", "1", "0"]
    choir.tamar.send(Server.rehearsals.set_canceled(choir.day, true))
    expect becomes_true(
      5s,
      () => tab.is_visible("This rehearsal has been canceled, so it has no trios."),
    )
    expect figures(tab) == ["3 of 4", "0", "0"]
  })
}

test "only a teacher sees the board, or answers for someone else" with scenarios, test_tabs {
  play(() => {
    Choir { ana, gio, day, .. } = gather()
    expect ana.client.send(Server.board.on_day(day)) fails e and e.kind is :forbidden
    expect anonymous().send(Server.board.on_day(day)) fails e and e.kind is :signed_out
    expect ana.client.send(Server.board.set_attendance(gio.id, day, :away)) fails e
      and e.kind is :forbidden
    expect ana.client.open_tab("/rehearsals/{day}").texts(css("h1"))
      == ["You don't have permission to do that."]
  })
}

// ## Turns

const sing = "Sing with Ana, middle in Suliko"

fn turn_lines(tab: BrowserTab) -> List<Text> {
  tab.texts(css(".turn-title, .turns small, .turns q, .outcome"))
}

test "a teacher records turns with the supporters that they choose, and removes one"
    with scenarios, test_tabs {
  play(() => {
    tab = open_board(gather())
    expect tab.is_visible("No turns yet")
    tab.click(sing)
    tab.click("Luka sings bass")
    tab.type("A note for Ana, if you like", "Listen to the bass")
    tab.click("Not yet")
    for _ in 0..2 {
      tab.click(sing)
      tab.click("Held it")
    }

    expect tab.texts(css(".trio-card footer small")) == ["Held 2 of 3", "2 possible trios · 3 sung"]
    expect tab.name_of(css(".dots")) == "Latest turns: Not yet, Held it, Held it"
    expect tab.count(css(".dots [data-outcome=held]")) == 2
    expect tab.texts(css(".stats dd"))[3] == "2 of 3"

    tab.click("Turns")
    title = "Ana · Middle in Suliko"
    expect turn_lines(tab)[..3] == [title, "Mar 1, 2027, with Nino and Gio", "Held it"]
    expect turn_lines(tab)[6..]
      == [title, "Mar 1, 2027, with Nino and Luka", "Listen to the bass", "Not yet"]
    tab.click(css(".turns li:last-child button"))
    tab.click("Remove")
    expect tab.texts(css(".outcome")) == ["Held it", "Held it"]
  })
}

test "a teacher records a bass learner's turn, which that learner then sees"
    with scenarios, test_tabs {
  play(() => {
    choir = gather()
    Choir { tamar, ana, luka, suliko, .. } = choir
    mark(tamar, ana.id, suliko, :middle)
    mark(tamar, luka.id, suliko, :bass, :learning)
    tab = open_board(choir)
    expect trio_names(tab) == ["Nino", "Ana", "Luka"]
    tab.click("Sing with Luka, bass in Suliko")
    tab.type("A note for Luka, if you like", "Keep the drone")
    tab.click("Not yet")
    expect tab.texts(css(".trio-card footer small")) == ["Held 0 of 1", "1 possible trio · 1 sung"]

    tab.click("Turns")
    expect turn_lines(tab)
      == ["Luka · Bass in Suliko", "Mar 1, 2027, with Nino and Ana", "Keep the drone", "Not yet"]
    expect luka.client.open_tab("/").texts(css(".learning-card > *"))
      == ["Suliko", "Bass · bani", "Held 0 of 1", "Keep the drone"]
  })
}

test "choosing one singer for both voices moves someone else into the other"
    with scenarios, test_tabs {
  play(() => {
    choir = gather()
    mark(choir.tamar, choir.nino.id, choir.suliko, :bass)
    mark(choir.tamar, choir.gio.id, choir.suliko, :top)
    tab = open_board(choir)
    tab.click(sing)
    expect tab.texts(css(".choice[aria-pressed=true]")) == ["Nino", "Gio"]
    tab.click("Nino sings bass")
    expect tab.texts(css(".choice[aria-pressed=true]")) == ["Gio", "Nino"]
  })
}

test "the chosen supporter's button is level with the one beside it" with scenarios, test_tabs {
  play(() => {
    tab = open_board(gather())
    tab.click(sing)
    (chosen, other) = (tab.bounding_box("Gio sings bass"), tab.bounding_box("Luka sings bass"))
    expect (chosen.y, chosen.height) == (other.y, other.height)
  })
}

// The pairs of buttons that are side by side, but whose middles aren't at the same height.
fn crooked_buttons(tab: BrowserTab, buttons: Str) -> List<(BoundingBox, BoundingBox)> {
  boxes = tab.bounding_boxes(css(buttons))
  boxes.flat_map(one => boxes.map(other => (one, other))).filter(((one, other)) => {
    gap = ((one.y + one.height / 2.0) - (other.y + other.height / 2.0)).abs()
    0.1 < gap < (one.height + other.height) / 2.0
  })
}

test "buttons that are side by side are level, whichever is chosen" with scenarios, test_tabs {
  set_time_limit(2m)
  play(() => {
    choir = gather()
    for name in ["Beka", "Dato", "Zaza"] {
      mark(choir.tamar, coming(name, choir.day).id, choir.suliko, :bass)
    }

    tab = open_board(choir)
    tab.resize(each(360, 1280), 800)
    tab.click(sing)
    for name in ["Beka", "Dato", "Gio", "Luka", "Zaza"] {
      tab.click("{name} sings bass")
      expect crooked_buttons(tab, "dialog button") == []
    }

    tab.click("Cancel")
    tab.click("Who's coming")
    expect crooked_buttons(tab, ".roll button") == []
  })
}

test "on a phone, a supporter's long name fits in the turn's dialog" with scenarios, test_tabs {
  play(() => {
    choir = gather()
    rename(choir.nino.client, "Nino Gvaramadze-Mchedlishvili")
    tab = open_board(choir)
    tab.resize(360, 800)
    tab.click(sing)
    expect not tab.overflows_horizontally(css("dialog"))
  })
}

test "the longest names, title and note fit a phone's width, on each screen that shows them"
    with scenarios, test_tabs {
  set_time_limit(2m)
  play(() => {
    choir = gather()
    Choir { tamar, ana, nino, gio, luka, suliko, .. } = choir
    for singer in [copy ana, nino, gio, luka] {
      rename(singer.client, singer.client.send(Server.account.me()).name.pad_end(60, 'w'))
    }

    long_song = add_song(tamar, "W".repeat(80))
    ana.client.send(Server.my_parts.ask(long_song, :top))
    record_turn(choir, :held, "w".repeat(300))

    teacher = open_board(choir)
    teacher.resize(360, 800)
    teacher.click(css(".trio-card footer button"))
    expect not teacher.overflows_horizontally(css("dialog"))
    teacher.click("Cancel")
    for section in ["Trios", "Who's coming", "Turns"] {
      teacher.click(section)
      expect not teacher.overflows_horizontally(css("html"))
    }

    singer = ana.client.open_tab("/")
    singer.resize(360, 800)
    for address in [
      Text("/"),
      "/songs",
      "/songs/{long_song}",
      "/songs/{suliko}",
      "/singers",
      "/singers/{ana.id}",
    ] {
      for tab in [copy teacher, copy singer] {
        tab.visit(address)
        expect not tab.overflows_horizontally(css("html"))
      }
    }
  })
}

test "if a supporter leaves in mid-song, the teacher is told, and keeps the note"
    with scenarios, test_tabs {
  play(() => {
    choir = gather()
    tab = open_board(choir)
    tab.click(sing)
    tab.type("A note for Ana, if you like", "Lovely")
    choir.gio.client.send(Server.my_rehearsals.answer(choir.day, :away))
    wait(5s)
    tab.click("Held it")
    expect tab.is_visible("Gio isn't marked as coming.")
    tab.click("Luka sings bass")
    tab.click("Held it")
    turn = copy choir.ana.client.send(Server.turns.mine())[0]
    expect turn.names.bass == "Luka" and turn.note == "Lovely"
  })
}

test "a note that was begun for one learner isn't offered for another" with scenarios, test_tabs {
  play(() => {
    choir = gather()
    choir.luka.client.send(Server.my_parts.ask(choir.suliko, :middle))
    tab = open_board(choir)
    tab.click(sing)
    tab.type("A note for Ana, if you like", "Flat throughout")
    wait(2s)
    if each(true, false) { tab.reload() } else { tab.click("Cancel") }
    tab.click("Sing with Luka, middle in Suliko")
    expect tab.value("A note for Luka, if you like") == ""
  })
}

test "a turn is recorded once, whatever the network does" with scenarios, test_tabs {
  play(() => {
    choir = gather()
    tab = open_board(choir)
    tab.click(sing)
    tab.set_network(each(:lost_request(1), :lost_reply(1), :repeat(5s)))
    tab.click("Held it")
    wait(45s)
    expect choir.ana.client.send(Server.turns.mine()).size == 1 and not tab.is_visible("Cancel")
  })
}

test "after three held turns in one part, the teacher can mark its learner steady, and undo that"
    with scenarios, test_tabs {
  play(() => {
    choir = gather()
    for _ in 0..2 { record_turn(choir) }

    // Her turn in another voice doesn't count.
    choir.ana.client.send(Server.my_parts.ask(choir.suliko, :top))
    mark(choir.tamar, choir.nino.id, choir.suliko, :middle)
    singers = ByVoice { top: choir.ana.id, middle: choir.nino.id, bass: choir.gio.id }
    on_top = Trio { song: choir.suliko, learning: :top, singers }
    choir.tamar.send(Server.turns.record(choir.day, on_top, :held, ""))

    (tab, button) = (open_board(choir), "Mark steady: Ana, middle in Suliko")
    expect tab.texts(css(".progress small")) == ["Held 1 of 1", "Held 2 of 2"]
    expect tab.texts(css(".trio-count"))
      == ["2 possible trios · 1 sung", "2 possible trios · 2 sung"]
    expect not tab.is_visible(button)
    tab.click(sing)
    tab.click("Held it")
    tab.click(button)
    expect choir.ana.client.send(Server.my_parts.list())[0].voices.middle is :steady
    expect not tab.is_visible(sing)
    tab.click("Undo")
    expect tab.is_visible(sing)
  })
}

// ## The teacher's first screen

test "the first screen is the next rehearsal that's on, and follows the clock with no reload"
    with scenarios, test_tabs {
  play(() => {
    choir = gather(march(2))
    choir.tamar.send(Server.rehearsals.set_canceled(schedule_on(choir.tamar, march(1)), true))
    wait(14h + 50m)
    tab = choir.tamar.open_tab("/")
    expect tab.texts(css("h1")) == ["Tuesday, Mar 2"]
    expect trio_names(tab) == ["Nino", "Ana", "Gio"] and not tab.is_visible(sing)
    wait(16m)
    expect tab.texts(css("h1")) == ["Tuesday, Mar 2 Today"] and tab.is_visible(sing)

    tab.close()
    wait(24h)
    expect choir.tamar.open_tab("/").texts(css("h1")) == ["No rehearsal is coming up"]
  })
}

test "earlier rehearsals are listed with who came and what was sung" with scenarios, test_tabs {
  play(() => {
    choir = gather()
    record_turn(choir, :not_yet)
    record_turn(choir, :held)
    choir.luka.client.send(Server.my_rehearsals.answer(choir.day, :away))
    for day in 2..=4 { _ = schedule_on(choir.tamar, march(day)) }
    choir.tamar.send(Server.rehearsals.set_canceled(march(2), true))
    wait(72h)

    tab = choir.tamar.open_tab("/rehearsals")
    expect tab.texts(css("td :is(a, .badge, button), td:not(:first-child)")) == [
      "Wednesday, March 3, 2027", "0", "0", "Tuesday, March 2, 2027", "Canceled", "Remove", "", "",
      "Monday, March 1, 2027", "3", "2",
    ]
    tab.click("Monday, March 1, 2027")
    expect tab.texts(css(".stats dd")) == ["3 of 5", "1 of 2"]
    expect tab.texts(css(".outcome")) == ["Held it", "Not yet"]

    // The list and the board still agree once someone has left.
    _ = choir.tamar.send(Server.people.set_disabled(choir.gio.id, true))
    expect becomes_true(5s, () => tab.texts(css(".stats dd")) == ["2 of 4", "1 of 2"])
    expect choir.tamar.send(Server.board.earlier())[2].came == 2
    expect choir.ana.client.send(Server.board.earlier()) fails e and e.kind is :forbidden
  })
}
