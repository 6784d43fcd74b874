import tasks
import test_tabs { css, role }
import server/scenarios { TestClient, becomes_true }
import ../share/voices { Voice }
import ./helpers/accounts { id_of, joined, signed_in }
import ./helpers/screens { shown_standings }
import ./helpers/teaching { add_song, mark }
import ./main { play }
import ./my_parts

fn own_standing(singer: TestClient, voice: Voice) -> Standing {
  singer.send(Server.my_parts.list())[0].voices.of(voice)
}

test "a teacher sees a request and marks the singer steady, and the singer sees that"
    with scenarios, test_tabs {
  play(() => {
    (tamar, ana, gio) = (signed_in("tamar"), joined("ana"), joined("gio"))
    (suliko, other) = (add_song(tamar, "Suliko"), add_song(tamar, "Chakrulo"))
    mark(tamar, id_of(gio), suliko, :bass)
    mark(tamar, id_of(gio), other, :top)
    singer = ana.open_tab("/songs/{suliko}")
    singer.click("Ask to learn bass in Suliko")

    teacher = tamar.open_tab("/songs/{suliko}")
    covers = css(".voice-card .standing")
    expect teacher.texts(covers) == ["Nobody steady", "Nobody steady", "1 steady", "1 learning"]
    teacher.click("ana, bass: Learning")
    teacher.click(role(:menuitemradio, "Steady"))
    expect teacher.texts(covers) == ["Nobody steady", "Nobody steady", "2 steady"]
    expect becomes_true(
      5s,
      () => shown_standings(singer) == ["Ask to learn", "Ask to learn", "Steady"],
    )
    expect not singer.is_visible("Stop learning bass in Suliko")
  })
}

test "a singer can't mark anyone steady, take the mark away, or see who has it" with scenarios {
  play(() => {
    (tamar, ana) = (signed_in("tamar"), joined("ana"))
    suliko = add_song(tamar, "Suliko")
    seen = Mark {
      part: Part { singer: id_of(ana), song: suliko, voice: :top },
      standing: :not_started,
    }

    expect ana.send(Server.standings.set(Seen.of(seen), :steady)) fails e and e.kind is :forbidden
    expect ana.send(Server.standings.in_song(suliko)) fails e and e.kind is :forbidden

    mark(tamar, id_of(ana), suliko, :top)
    for call in [Server.my_parts.ask(suliko, :top), Server.my_parts.withdraw(suliko, :top)] {
      expect ana.send(call) fails e and e.message.contains("has marked you steady")
    }

    expect own_standing(ana, :top) is :steady
  })
}

test "a teacher whose screen is behind doesn't undo a newer mark" with scenarios {
  play(() => {
    (tamar, ana) = (signed_in("tamar"), joined("ana"))
    part = Part { singer: id_of(ana), song: add_song(tamar, "Suliko"), voice: :top }
    mark(tamar, part.singer, part.song, :top)
    stale = Seen.of(Mark { part, standing: :learning })
    expect tamar.send(Server.standings.set(stale, :not_started)) fails e
      and e.code == "changed_elsewhere"
    tamar.send(Server.standings.set(stale, :steady))
    expect own_standing(ana, :top) is :steady
  })
}

test "of a mark and a withdrawal that are sent at once, one is saved and the other is refused"
    with scenarios {
  play(() => {
    simulate(only: [], () => {
      (tamar, ana) = (signed_in("tamar"), joined("ana"))
      part = Part { singer: id_of(ana), song: add_song(tamar, "Suliko"), voice: :top }
      ana.send(Server.my_parts.ask(part.song, :top))
      marking = Server.standings.set(Seen.of(Mark { part, standing: :learning }), :steady)
      calls_made = [(copy tamar, marking), (copy ana, Server.my_parts.withdraw(part.song, :top))]
      is_saved = tasks.map_index(2, i => calls_made[i].0.post_call(calls_made[i].1).status() < 300)
      expect is_saved[0] != is_saved[1]
      expect own_standing(ana, :top)
        == if is_saved[0] { Standing.steady } else { Standing.not_started }
    })
  })
}

test "a teacher sets a singer's standing from their page, and sees how each song is covered"
    with scenarios, test_tabs {
  play(() => {
    (tamar, ana, gio) = (signed_in("tamar"), joined("ana"), joined("gio"))
    (suliko, chakrulo) = (add_song(tamar, "Suliko"), add_song(tamar, "Chakrulo"))
    mark(tamar, id_of(gio), suliko, :bass)
    gio.send(Server.my_parts.ask(chakrulo, :top))
    ana.send(Server.my_parts.ask(chakrulo, :top))

    tab = tamar.open_tab("/singers/{id_of(ana)}")
    tab.click("Suliko, bass: Not started")
    tab.click(role(:menuitemradio, "Steady"))
    none_yet = "Not started"
    expect shown_standings(tab) == ["Learning", none_yet, none_yet, none_yet, none_yet, "Steady"]

    tab.click("Songs")
    nobody = "Nobody steady"
    expect shown_standings(tab)
      == [nobody, "2 learning", nobody, nobody, nobody, nobody, "2 steady"]

    expect ana.send(Server.standings.repertoire()) fails e and e.kind is :forbidden
    expect ana.send(Server.standings.of_singer(id_of(gio))) fails e and e.kind is :forbidden
  })
}
