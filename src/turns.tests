import tasks
import test_tabs { css }
import server/scenarios { TestClient, wait }
import ../share/voices { Standing }
import ./helpers/dates { march }
import ./helpers/sample_choir { Choir, anas_trio, gather, record_turn }
import ./helpers/teaching { add_song, mark }
import ./main { play }
import ./my_parts
import ./my_rehearsals
import ./rehearsals
import ./songs

fn refusal(choir: Choir, trio: Trio? = none) -> Text {
  choir.tamar.send(Server.turns.record(choir.day, trio else anas_trio(choir), :held, "")) catch e {
    return e.message
  }

  "It was recorded."
}

test "a turn is the learner's alone, and holding a part makes nobody steady" with scenarios {
  play(() => {
    choir = gather()
    record_turn(choir, :not_yet, "Listen to the bass")
    for _ in 0..3 { record_turn(choir) }

    anas = choir.ana.client.send(Server.turns.mine())
    expect anas.map(it => it.outcome) == [:held, :held, :held, :not_yet]
    expect anas[3].note == "Listen to the bass"
    expect anas[3].names == ByVoice<Text> { top: "Nino", middle: "Ana", bass: "Gio" }
    expect choir.gio.client.send(Server.turns.mine()).is_empty()
    expect choir.tamar.send(Server.turns.mine()).is_empty()
    expect choir.ana.client.send(Server.my_parts.list())[0].voices.middle is :learning
  })
}

test "a turn in any voice is saved for whoever is learning that voice" with scenarios {
  play(() => {
    Choir { tamar, ana, nino, gio, day, .. } = gather()
    (nana, learning) = (add_song(tamar, "Nana"), each(Voice.top, Voice.middle, Voice.bass))
    line_up = ByVoice { top: nino, middle: ana, bass: gio }
    learner = line_up.of(learning)
    learner.client.send(Server.my_parts.ask(nana, learning))
    for voice in learning.others() { mark(tamar, line_up.of(voice).id, nana, voice) }
    trio = Trio { song: nana, learning, singers: by_voice(voice => line_up.of(voice).id) }
    tamar.send(Server.turns.record(day, trio, :not_yet, "Lower"))

    [turn] = learner.client.send(Server.turns.mine()) else panic("the learner has one turn")
    expect turn.part == Part { singer: learner.id, song: nana, voice: learning }
    expect (turn.outcome, turn.note) == (:not_yet, "Lower")
    expect turn.names == ByVoice<Text> { top: "Nino", middle: "Ana", bass: "Gio" }
    for voice in learning.others() {
      expect line_up.of(voice).client.send(Server.turns.mine()).is_empty()
    }
  })
}

test "a trio that's no longer sound is refused, with the reason" with scenarios {
  play(() => {
    choir = gather()
    Choir { tamar, ana, nino, gio, suliko, day, .. } = choir
    mark(tamar, nino.id, suliko, :bass)
    var doubled = anas_trio(choir)
    doubled.singers.bass = nino.id
    expect refusal(choir, doubled) == "A trio takes three different people."

    gio.client.send(Server.my_rehearsals.answer(day, :away))
    expect refusal(choir) == "Gio isn't marked as coming."
    ana.client.send(Server.my_parts.withdraw(suliko, :middle))
    expect refusal(choir) == "Ana isn't learning the middle voice of this song."
    mark(tamar, nino.id, suliko, :top, :learning)
    expect refusal(choir) == "Nino isn't steady in the top voice of this song."
    tamar.send(Server.songs.set_put_away(suliko, true))
    expect refusal(choir) == "That song has been put away for now."
    tamar.send(Server.rehearsals.set_canceled(day, true))
    expect refusal(choir) == "That rehearsal has been canceled."
  })
}

test "a turn can't be recorded before its day, but can be afterward" with scenarios {
  play(() => {
    choir = gather(march(2))
    expect refusal(choir) == "Turns can be recorded from the day of the rehearsal."
    wait(15h)
    record_turn(choir)
    wait(48h)
    record_turn(choir)
    expect choir.ana.client.send(Server.turns.mine()).map(it => it.day) == [march(2), march(2)]
  })
}

test "a rehearsal that has turns can't be canceled" with scenarios {
  play(() => {
    choir = gather()
    record_turn(choir)
    expect choir.tamar.send(Server.rehearsals.set_canceled(choir.day, true)) fails e
      and e.message == "Turns have been sung at that rehearsal, so it can't be canceled."
  })
}

test "a singer can't record a turn, or remove one" with scenarios {
  play(() => {
    choir = gather()
    record_turn(choir, :not_yet)
    ana = choir.ana.client
    id = copy ana.send(Server.turns.mine())[0].id
    expect ana.send(Server.turns.record(choir.day, anas_trio(choir), :held, "")) fails e
      and e.kind is :forbidden
    expect ana.send(Server.turns.remove(choir.day, id)) fails e and e.kind is :forbidden
  })
}

test "a turn that races a supporter's leaving is either saved or refused for that" with scenarios {
  play(() => {
    choir = gather()
    simulate(only: [], () => {
      results = tasks.map_index(2, i => {
        if i == 0 { return refusal(choir) }
        choir.gio.client.send(Server.my_rehearsals.answer(choir.day, :away))
        Text("")
      })

      saved = choir.ana.client.send(Server.turns.mine()).size
      expect (results[0], saved) == ("It was recorded.", 1)
        or (results[0], saved) == ("Gio isn't marked as coming.", 0)
    })
  })
}

test "of a turn and a cancellation that are sent at once, just one is saved" with scenarios {
  play(() => {
    choir = gather()
    Choir { tamar, day, .. } = choir
    trio = anas_trio(choir)
    simulate(only: [], () => {
      calls_made = [
        Server.turns.record(day, trio, :held, ""),
        Server.rehearsals.set_canceled(day, true),
        Server.rehearsals.remove(day),
      ]
      statuses = tasks.map_index(3, i => tamar.post_call(calls_made[i]).status())
      expect statuses.all(it => it < 500)
      (is_sung, is_canceled, is_removed) = (statuses[0] < 300, statuses[1] < 300, statuses[2] < 300)
      expect is_sung != is_canceled and (is_canceled or not is_removed)

      expect choir.ana.client.send(Server.turns.mine()).size == Int(is_sung)
      listed = tamar.send(Server.my_rehearsals.list()).map(it => it.info.is_canceled)
      expect listed == if is_removed { [] } else { [is_canceled] }
    })
  })
}

test "a turn is saved once, even if the server crashes or its disk fails" with scenarios {
  play(() => {
    choir = gather()
    same_call = choir.tamar.with_header("idempotency-key", "first-turn")
    recording = Server.turns.record(choir.day, anas_trio(choir), :held, "")
    _ = simulate(() => same_call.post_call(recording))
    same_call.send(recording)
    expect choir.ana.client.send(Server.turns.mine()).size == 1
  })
}

// ## A singer's first screen

test "a singer's first screen has their parts, their progress and the latest note"
    with scenarios, test_tabs {
  play(() => {
    choir = gather()
    Choir { tamar, ana, suliko, .. } = choir
    (nana, shelved) = (add_song(tamar, "Nana"), add_song(tamar, "Shelved"))
    for song in [copy suliko, copy shelved] { ana.client.send(Server.my_parts.ask(song, :top)) }
    for voice in [Voice.top, Voice.bass] { mark(tamar, ana.id, nana, voice) }
    tamar.send(Server.songs.set_put_away(shelved, true))
    record_turn(choir, :not_yet, "Listen to the bass")
    record_turn(choir, :not_yet, "Nearly")
    record_turn(choir, :held)

    tab = ana.client.open_tab("/")
    expect tab.texts(css(".learning-card > *")) == [
      "Suliko", "Top · pirveli", "No turns yet",
      "Suliko", "Middle · meore", "Held 1 of 3", "Nearly",
    ]
    expect tab.name_of(css(".dots")) == "Latest turns: Not yet, Not yet, Held it"
    expect tab.texts(css(".steady-in a, .steady-in .standing")) == ["Nana", "Top", "Bass"]
    expect tab.texts(css(".outcome")) == ["Held it", "Not yet", "Not yet"]
    expect not tab.is_visible("Remove Ana's turn") and not tab.is_visible("Singers")
  })
}

test "a long list of turns shows the latest eight, and the rest when asked"
    with scenarios, test_tabs {
  play(() => {
    choir = gather()
    for number in 1..=9 { record_turn(choir, :held, "{number}") }
    tab = choir.ana.client.open_tab("/")
    expect tab.texts(css(".turns q")) == ["9", "8", "7", "6", "5", "4", "3", "2"]
    tab.click("Show all 9 turns")
    expect tab.count(css(".turns q")) == 9
  })
}

test "a song's screen has the singer's turns in it, and a singer's has all of theirs"
    with scenarios, test_tabs {
  play(() => {
    choir = gather()
    record_turn(choir, :held, "Lovely")
    nana = add_song(choir.tamar, "Nana")
    expect choir.ana.client.open_tab("/songs/{choir.suliko}").texts(css(".turns q")) == ["Lovely"]
    expect choir.ana.client.open_tab("/songs/{nana}").count(css(".turns")) == 0
    expect choir.tamar.open_tab("/singers/{choir.ana.id}").texts(css(".turns q")) == ["Lovely"]
    expect choir.tamar.open_tab("/singers/{choir.gio.id}").count(css(".turns")) == 0
  })
}

test "turns in one song don't count toward the same voice of another" with scenarios, test_tabs {
  play(() => {
    choir = gather()
    record_turn(choir)
    choir.ana.client.send(Server.my_parts.ask(add_song(choir.tamar, "Nana"), :middle))
    expect choir.ana.client.open_tab("/").texts(css(".progress")) == ["No turns yet", "Held 1 of 1"]
  })
}
