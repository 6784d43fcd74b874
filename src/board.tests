import test_tabs { BrowserTab, css }
import server/scenarios { anonymous, becomes_true }
import ./main { play }
import ./my_parts
import ./my_rehearsals
import ./people { id_of }
import ./rehearsals { march }
import ./sample_choir { Choir, gather }
import ./songs { add_song }
import ./standings { mark }

pub fn open_board(choir: Choir) -> BrowserTab { choir.tamar.open_tab("/rehearsals/{choir.day}") }

// Three names for each trio, from the top down.
fn trio_names(tab: BrowserTab) -> List<Text> { tab.texts(css(".trio-card .stave strong")) }

fn shortage_lines(tab: BrowserTab) -> List<Text> { tab.texts(css(".shortage > *")) }
fn figures(tab: BrowserTab) -> List<Text> { tab.texts(css(".stats dd"))[..3] }

test "the board has each song's trios, the others who could support, and who lacks support"
    with scenarios, test_tabs {
  play(() => {
    choir = gather(march(4))
    Choir { tamar, ana, nino, gio, luka, .. } = choir
    (chakrulo, nana) = (add_song(tamar, "Chakrulo"), add_song(tamar, "Nana"))
    luka.client.send(Server.my_parts.ask(chakrulo, :top))
    mark(tamar, ana.id, chakrulo, :middle)
    mark(tamar, nino.id, chakrulo, :bass)
    gio.client.send(Server.my_parts.ask(nana, :top))
    mark(tamar, id_of(tamar), nana, :middle)

    tab = open_board(choir)
    expect figures(tab) == ["4 of 5", "2", "1"]
    expect tab.texts(css(".song-trios h2")) == ["Chakrulo", "Suliko"]
    expect trio_names(tab) == ["Luka", "Ana", "Nino", "Nino", "Ana", "Gio"]
    expect tab.texts(css(".learner strong")) == ["Luka", "Ana"]
    expect tab.texts(css(".stave small")) == ["is learning", "is learning", "or Luka"]
    expect tab.is_visible("1 possible trio") and tab.is_visible("2 possible trios")
    expect shortage_lines(tab) == [
      "Gio",
      "Top in Nana",
      "Needs a steady middle and a steady bass",
      "Middle: ask Teacher (no answer).",
      "Nobody else is steady in the bass voice.",
    ]
  })
}

test "the board follows the singers' answers, and the teacher's corrections"
    with scenarios, test_tabs {
  play(() => {
    choir = gather()
    tab = open_board(choir)
    expect tab.is_visible("Every learner who is coming has a trio.")
    choir.gio.client.send(Server.my_rehearsals.answer(choir.day, :away))
    expect becomes_true(5s, () => trio_names(tab) == ["Nino", "Ana", "Luka"])

    tab.click("Who's coming")
    tab.click("Luka is away")
    expect tab.texts(css(".roll [aria-pressed=true]")) == ["Coming", "Away", "Away", "Coming"]
    tab.click("Trios")
    expect figures(tab) == ["2 of 5", "0", "1"]
    expect shortage_lines(tab)[2..]
      == ["Needs a steady bass", "Bass: ask Gio (away) or Luka (away)."]

    mark(choir.tamar, choir.nino.id, choir.suliko, :bass)
    expect becomes_true(5s, () => tab.is_visible("Nino can't sing both top and bass"))
  })
}

test "someone who has left is in no trio, and a canceled rehearsal has none"
    with scenarios, test_tabs {
  play(() => {
    choir = gather()
    choir.tamar.send(Server.people.set_disabled(choir.gio.id, true))
    tab = open_board(choir)
    expect trio_names(tab) == ["Nino", "Ana", "Luka"] and figures(tab) == ["3 of 4", "1", "0"]
    choir.tamar.send(Server.rehearsals.set_canceled(choir.day, true))
    expect becomes_true(
      5s,
      () => tab.is_visible("This rehearsal has been canceled, so it has no trios."),
    )
    expect figures(tab) == ["3 of 4", "0", "0"]
  })
}

test "only a teacher sees the board, or answers for someone else" with scenarios, test_tabs {
  play(() => {
    Choir { ana, gio, day, .. } = gather()
    expect ana.client.send(Server.board.on_day(day)) fails e and e.kind is :forbidden
    expect anonymous().send(Server.board.on_day(day)) fails e and e.kind is :signed_out
    expect ana.client.send(Server.board.set_attendance(gio.id, day, :away)) fails e
      and e.kind is :forbidden
    expect ana.client.open_tab("/rehearsals/{day}").texts(css("h1"))
      == ["You don't have permission to do that."]
  })
}
