import test_tabs { css }
import server/scenarios { TestClient, kill, start, wait }
import ./helpers/accounts { joined, signed_in }
import ./helpers/dates { march }
import ./helpers/teaching { schedule_on }
import ./main { play }
import ./rehearsals

fn answers(singer: TestClient) -> List<Attendance> {
  singer.send(Server.my_rehearsals.list()).map(it => it.attendance)
}

test "a singer answers for each rehearsal and changes their mind, which outlasts a restart"
    with scenarios, test_tabs {
  play(() => {
    _ = schedule_on(signed_in("tamar"), march(4), weeks: 3)
    (ana, gio) = (joined("ana"), joined("gio"))
    tab = ana.open_tab("/rehearsals")
    tab.click("I'm coming on Thursday, Mar 4")
    tab.click("I'm coming on Thursday, Mar 11")
    tab.click("I can't come on Thursday, Mar 4")
    expect tab.texts(css("[aria-pressed=true]")) == ["I can't come", "I'm coming"]

    kill()
    start([])
    expect answers(ana) == [:away, :coming, :unanswered]
    expect answers(gio) == [:unanswered, :unanswered, :unanswered]
  })
}

test "an answer that can't be saved goes back, and the singer is told" with scenarios, test_tabs {
  play(() => {
    _ = schedule_on(signed_in("tamar"), march(4))
    tab = joined("ana").open_tab("/rehearsals")
    tab.set_network(:offline)
    tab.click("I'm coming on Thursday, Mar 4")
    expect tab.texts(css("[aria-pressed=true]")) == ["I'm coming"]
    wait(1m)
    expect tab.count(css("[aria-pressed=true]")) == 0
    expect tab.has_text(css("body"), "The server can't be reached")
  })
}

test "nobody answers for a rehearsal that's over, canceled or not scheduled"
    with scenarios, test_tabs {
  play(() => {
    (tamar, ana) = (signed_in("tamar"), joined("ana"))
    _ = schedule_on(tamar, march(1), weeks: 2)
    tamar.send(Server.rehearsals.set_canceled(march(8), true))
    wait(15h)
    refusals = [
      (1, "That rehearsal is over."),
      (8, "That rehearsal has been canceled."),
      (9, "There's no rehearsal on that day."),
    ]
    for (day, reason) in refusals {
      expect ana.send(Server.my_rehearsals.answer(march(day), :coming)) fails e
        and e.message == reason
    }

    expect ana.open_tab("/rehearsals").count(css(".answer")) == 0
  })
}

test "answers are kept while a rehearsal is canceled, and go when it's removed" with scenarios {
  play(() => {
    (tamar, ana) = (signed_in("tamar"), joined("ana"))
    day = schedule_on(tamar, march(4))
    ana.send(Server.my_rehearsals.answer(day, :coming))
    tamar.send(Server.rehearsals.set_canceled(day, true))
    expect answers(ana) == [:coming]
    tamar.send(Server.rehearsals.remove(day))
    _ = schedule_on(tamar, day)
    expect answers(ana) == [:unanswered]
  })
}

test "a singer's first screen asks about the next rehearsal, and says if one before it is canceled"
    with scenarios, test_tabs {
  play(() => {
    (tamar, ana) = (signed_in("tamar"), joined("ana"))
    expect ana.open_tab("/").is_visible("No rehearsal is coming up.")
    _ = schedule_on(tamar, march(4), weeks: 3)
    for day in [4, 18] { tamar.send(Server.rehearsals.set_canceled(march(day), true)) }

    tab = ana.open_tab("/")
    expect tab.texts(css(".alert")) == ["The rehearsal on Thursday, Mar 4 has been canceled."]
    expect tab.texts(css(".next-rehearsal :is(h2, p)"))
      == ["Thursday, Mar 11", "7:30 PM · St Nino's hall"]
    tab.click("I'm coming on Thursday, Mar 11")
    expect answers(ana) == [:unanswered, :coming, :unanswered]
  })
}
