import tasks
import test_tabs { BrowserTab, css, open_blank_tab, role }
import server/scenarios { TestClient, kill, start, wait }
import ../share/voices { ByVoice, Trio }
import ./board
import ./helpers/accounts { invited, joined, sign_in_by_form, signed_in }
import ./helpers/dates { march, wait_until }
import ./helpers/old_data { before_zones }
import ./helpers/sample_choir { coming }
import ./helpers/sample_class { Class, enroll }
import ./helpers/teaching { add_song, mark, schedule_on, seen_move }
import ./main { play, play_on }
import ./my_parts
import ./my_rehearsals
import ./orders
import ./turns

fn timings(person: TestClient) -> List<Timing> {
  person.send(Server.my_rehearsals.list()).map(it => it.info.timing)
}

test "a teacher schedules weekly rehearsals, edits one, and cancels another"
    with scenarios, test_tabs {
  play(() => {
    tab = signed_in("tamar").open_tab("/rehearsals")
    tab.click("Schedule a rehearsal")
    tab.type("Place", "The hall")
    tab.type("Repeat", "Weekly, 2 times")
    tab.click("Schedule")
    tab.click("Change Monday, Mar 1")
    tab.click("Edit")
    tab.type("Starts at", "18:15")
    tab.type("Note for the singers", "Bring bread")
    tab.click("Save")
    tab.click("Change Monday, Mar 8")
    tab.click("Cancel it")

    singer = joined("ana").open_tab("/rehearsals")
    expect singer.texts(css("h3")) == ["Monday, Mar 1 Today", "Monday, Mar 8 Canceled"]
    expect singer.texts(css(".rehearsal-words p"))
      == ["6:15 PM · The hall", "Bring bread", "7:00 PM · The hall"]
    expect not singer.is_visible("Schedule a rehearsal")
      and not singer.is_visible("Change Monday, Mar 1")

    tab.click("Change Monday, Mar 8")
    tab.click("Remove it from the list")
    tab.click("Remove")
    expect tab.count(css("h3")) == 1
  })
}

test "a day that has passed, is far off or is taken is refused, with the rest of its series"
    with scenarios {
  play(() => {
    tamar = signed_in("tamar")
    _ = schedule_on(tamar, march(11))
    expect schedule_on(tamar, Date { year: 2027, month: 2, day: 28 }) fails e
      and e.message == "That day has already passed."
    expect schedule_on(tamar, Date { year: 9999, month: 12, day: 31 }) fails e
      and e.message.contains("more than a year away")
    expect schedule_on(tamar, march(4), weeks: 3) fails e
      and e.message == "There's already a rehearsal on March 11."
    expect schedule_on(tamar, march(4), zone: "Mars/Olympus") fails e and e.kind is :invalid
    expect tamar.send(Server.my_rehearsals.list()).map(it => it.info.day) == [march(11)]
  })
}

test "a rehearsal's day begins and ends at midnight in its own zone" with scenarios {
  play(() => {
    tamar = signed_in("tamar")

    // Tbilisi is four hours ahead of UTC, and Honolulu is ten behind, so it's still February there.
    _ = schedule_on(tamar, Date { year: 2027, month: 2, day: 28 }, zone: "Pacific/Honolulu")
    _ = schedule_on(tamar, march(2), zone: "Asia/Tbilisi")
    expect timings(tamar) == [:today, :upcoming]
    wait(10h + 58m)
    expect timings(tamar) == [:upcoming]
    wait(2m)
    expect timings(tamar) == [:today]
    wait(23h + 58m)
    expect timings(tamar) == [:today]
    wait(2m)
    expect timings(tamar).is_empty()
  })
}

test "a day on which the clocks change still ends at midnight, and so do its answers"
    with scenarios {
  play(() => {
    // New York's clocks go forward on March 14, so that day ends at 04:00 UTC and not at 05:00.
    _ = schedule_on(signed_in("tamar"), march(7), weeks: 2, zone: "America/New_York")
    wait(24h * 13 + 18h + 58m)
    ana = joined("ana")
    expect timings(ana) == [:today]
    ana.send(Server.my_rehearsals.answer(march(14), :coming))
    wait(2m)
    expect timings(ana).is_empty()
    expect ana.send(Server.my_rehearsals.answer(march(14), :away)) fails e
      and e.message == "That rehearsal is over."
  })
}

test "a rehearsal can be a year ahead, but not a day more" with scenarios {
  play(() => {
    tamar = signed_in("tamar")
    _ = schedule_on(tamar, Date { year: 2028, month: 3, day: 1 })
    expect schedule_on(tamar, Date { year: 2028, month: 3, day: 2 }) fails e
      and e.message.contains("more than a year away")
  })
}

test "the first form offers the day and the time zone of the teacher's device"
    with scenarios, test_tabs {
  play(() => {
    tab = open_blank_tab()
    tab.set_time_zone("Pacific/Honolulu")
    tab.visit("/rehearsals")
    sign_in_by_form(tab, "tamar", "a-password")
    tab.click("Schedule a rehearsal")
    tab.click("Schedule")
    expect tab.texts(css("h3")) == ["Sunday, Feb 28 Today"]
  })
}

test "a singer can't change the rehearsals, and one that's on can't be removed" with scenarios {
  play(() => {
    (tamar, ana) = (signed_in("tamar"), joined("ana"))
    day = schedule_on(tamar, march(4))
    seen = copy ana.send(Server.my_rehearsals.list())[0].info.details
    expect schedule_on(ana, march(5)) fails e and e.kind is :forbidden
    expect ana.send(Server.rehearsals.update(day, Edit.of(seen, seen))) fails e
      and e.kind is :forbidden
    expect ana.send(Server.rehearsals.set_canceled(day, true)) fails e and e.kind is :forbidden
    expect ana.send(Server.rehearsals.remove(day)) fails e and e.kind is :forbidden
    expect tamar.send(Server.rehearsals.remove(day)) fails e
      and e.message.contains("Cancel it first")
  })
}

test "removing a canceled rehearsal asks first, since its answers go too"
    with scenarios, test_tabs {
  play(() => {
    (tamar, ana) = (signed_in("tamar"), joined("ana"))
    day = schedule_on(tamar, march(4))
    ana.send(Server.my_rehearsals.answer(day, :coming))
    tamar.send(Server.rehearsals.set_canceled(day, true))

    tab = tamar.open_tab("/rehearsals")
    tab.click("Change Thursday, Mar 4")
    tab.click("Remove it from the list")
    expect ana.send(Server.my_rehearsals.list()).map(it => it.attendance) == [:coming]
    tab.click("Keep it")
    expect ana.send(Server.my_rehearsals.list()).map(it => it.attendance) == [:coming]
  })
}

test "a rehearsal that's both canceled and over is refused as canceled, but its roll can be corrected"
    with scenarios {
  play(() => {
    class = enroll()
    Class { tamar, ana, day, .. } = class
    class.plan(4, 1)
    moving = seen_move(tamar, day, (3, 1), (1, 1))
    tamar.send(Server.rehearsals.set_canceled(day, true))
    wait(24h)

    why = "That rehearsal has been canceled."
    expect class.plan(4, 1) fails e and e.message == why
    expect class.repair() fails e and e.message == why
    expect tamar.send(Server.orders.move(day, moving)) fails e and e.message == why
    expect class.record(class.in_chakrulo(ana)) fails e and e.message == why
    expect ana.client.send(Server.my_rehearsals.answer(day, :away)) fails e and e.message == why

    tamar.send(Server.board.set_attendance(ana.id, day, :away))
    board = tamar.send(Server.board.on_day(day))
    expect board.rehearsal.timing is :past and board.rehearsal.is_canceled
    expect (board.roll[0].person.label, board.roll[0].attendance) == ("Ana", :away)
  })
}

// ## Time zones

// Opens the list of rehearsals on a device of its own.
fn device_in(zone: Str, person: Str) -> BrowserTab {
  tab = open_blank_tab(browser: "{person} in {zone}")
  tab.set_time_zone(zone)
  tab.visit("/rehearsals")
  sign_in_by_form(tab, person, "a-password")
  tab
}

fn choose_zone(tab: BrowserTab, zone: Str) {
  tab.type("Time zone", zone)
  tab.click(role(:option, zone))
}

// Fills in the open form for 7:30 PM, and sends it.
fn schedule_by_form(tab: BrowserTab, day: Date, zone: Str) {
  tab.type("Day", "{day}")
  tab.type("Starts at", "19:30")
  choose_zone(tab, zone)
  tab.click("Schedule")
}

fn times(tab: BrowserTab) -> List<Text> { tab.texts(css(".rehearsal-words .muted")) }

test "a New York class that's scheduled from Tbilisi goes by New York's clock"
    with scenarios, test_tabs {
  play(() => {
    (tab, day) = (device_in("Asia/Tbilisi", "tamar"), march(2))
    tab.click("Schedule a rehearsal")
    expect tab.value("Time zone") == "Asia/Tbilisi"
    schedule_by_form(tab, day, "America/New_York")
    expect times(tab) == ["7:30 PM (America/New_York)"]
    in_new_york = device_in("America/New_York", "tamar")
    expect times(in_new_york) == ["7:30 PM"]
    for open in [tab, in_new_york] { open.close() }

    tamar = signed_in("tamar")
    (ana, nino, gio) = (coming("ana", day), coming("nino", day), coming("gio", day))
    suliko = add_song(tamar, "Suliko")
    ana.client.send(Server.my_parts.ask(suliko, :middle))
    mark(tamar, nino.id, suliko, :top)
    mark(tamar, gio.id, suliko, :bass)
    singers = ByVoice { top: nino.id, middle: ana.id, bass: gio.id }
    recording =
      Server.turns.record(day, Trio { song: suliko, learning: :middle, singers }, :held, "")

    wait_until(day, 4, 59)
    expect tamar.send(recording) fails e
      and e.message == "Turns can be recorded from the day of the rehearsal."
    wait_until(day, 5, 1)
    tamar.send(recording)
    wait_until(march(3), 4, 59)
    ana.client.send(Server.my_rehearsals.answer(day, :away))
    wait_until(march(3), 5, 1)
    expect ana.client.send(Server.my_rehearsals.answer(day, :coming)) fails e
      and e.message == "That rehearsal is over."
  })
}

// When March 14 begins and ends in each place, in UTC. New York's clocks go forward on that day.
table Place  | zone: Str            | begins: (Int, Int) | ends: (Int, Int) {
  kiritimati | "Pacific/Kiritimati" | (13, 10)           | (14, 10)
  tbilisi    | "Asia/Tbilisi"       | (13, 20)           | (14, 20)
  new_york   | "America/New_York"   | (14, 5)            | (15, 4)
  pago_pago  | "Pacific/Pago_Pago"  | (14, 11)           | (15, 11)
}

fn each_place() -> Place { Place.all[each(0..Place.all.size)] }

test "each day of a series goes by the chosen zone, wherever the teacher's device is"
    with scenarios, test_tabs {
  set_time_limit(2m)
  (device, class) = (each_place(), each_place())
  play(() => {
    tab = device_in(device.zone, "tamar")
    tab.click("Schedule a rehearsal")
    tab.type("Repeat", "Weekly, 2 times")
    schedule_by_form(tab, march(7), class.zone)
    tab.close()

    midnights: List<((Int, Int), List<Timing>, List<Timing>)> = [
      (class.begins, [:upcoming], [:today]),
      (class.ends, [:today], []),
    ]
    for ((day, hour), before, after) in midnights {
      wait_until(march(day), hour - 1, 59)
      expect timings(signed_in("tamar")) == before
      wait_until(march(day), hour, 1)
      expect timings(signed_in("tamar")) == after
    }
  })
}

test "a starting time is either by the viewer's own clock, or says whose it's by"
    with scenarios, test_tabs {
  set_time_limit(2m)
  (device, class) = (each_place(), each_place())
  play(() => {
    _ = (schedule_on(signed_in("tamar"), march(4), zone: class.zone), joined("ana"))
    zone = if device == class { "" } else { " ({class.zone})" }
    person = each("tamar", "ana")
    tab = device_in(device.zone, person)
    for address in [Text("/"), "/rehearsals"] {
      tab.visit(address)
      expect tab.is_visible("7:30 PM{zone} · St Nino's hall")
    }

    if person == "ana" { return }
    tab.click("Change Thursday, Mar 4")
    tab.click("Edit")
    expect tab.has_text(css("dialog"), class.zone) == (device != class)
  })
}

fn offered_zone(tab: BrowserTab) -> Text {
  tab.click("Schedule a rehearsal")
  tab.value("Time zone")
}

test "the form offers the zone in which any teacher last scheduled, and no other day moves"
    with scenarios, test_tabs {
  play(() => {
    _ = schedule_on(signed_in("tamar"), march(2), zone: "America/New_York")
    (beka, _) = invited("beka", :teacher)
    kill()
    start([])
    tab = device_in("Europe/London", "beka")
    expect offered_zone(tab) == "America/New_York"
    schedule_by_form(tab, march(2), "Europe/Berlin")
    expect tab.is_visible("There's already a rehearsal on March 2.")
    if each(true, false) { tab.reload() } else { tab.click("Cancel") }
    expect offered_zone(tab) == "America/New_York"
    schedule_by_form(tab, march(9), "Europe/Berlin")
    expect offered_zone(tab) == "Europe/Berlin"
    tab.close()

    wait_until(march(3), 4, 59)
    expect timings(beka) == [:today, :upcoming]
    wait_until(march(3), 5, 1)
    expect timings(beka) == [:upcoming]
    wait_until(march(9), 22, 59)
    expect timings(beka) == [:today]
    wait_until(march(9), 23, 1)
    expect timings(beka).is_empty()
  })
}

test "the last zone is kept when its rehearsal is removed, and an unknown one isn't saved"
    with scenarios {
  play(() => {
    tamar = signed_in("tamar")
    _ = schedule_on(tamar, march(9), zone: "Asia/Tbilisi")
    _ = schedule_on(tamar, march(2), zone: "Europe/Berlin")
    tamar.send(Server.rehearsals.set_canceled(march(2), true))
    tamar.send(Server.rehearsals.remove(march(2)))
    expect schedule_on(tamar, march(4), zone: each("", "Mars/Olympus", "europe/paris")) fails e
      and e.message.contains("isn't one that we know")
    expect tamar.send(Server.rehearsals.zones()).last == "Europe/Berlin"
  })
}

test "of two teachers who schedule one day at once, only the one who gets it saves a zone"
    with scenarios {
  play(() => {
    teachers = [signed_in("tamar"), invited("beka", :teacher).0]
    chosen = ["Asia/Tbilisi", "America/New_York"]
    simulate(only: [], () => {
      is_saved = tasks.map_index(2, i => {
        _ = schedule_on(teachers[i], march(2), zone: chosen[i]) catch _ { return false }
        true
      })

      expect is_saved[0] != is_saved[1]
      zone = chosen[if is_saved[0] { 0 } else { 1 }]
      expect teachers[0].send(Server.rehearsals.zones()).last == zone
      expect teachers[0].send(Server.my_rehearsals.list())[0].info.zone == zone
    })
  })
}

test "the chosen zone says which days are past, and which are too far ahead"
    with scenarios, test_tabs {
  play(() => {
    wait_until(march(1), 21, 0)
    tab = device_in("Asia/Tbilisi", "tamar")
    tab.click("Schedule a rehearsal")
    schedule_by_form(tab, march(1), "Asia/Tbilisi")
    expect tab.is_visible("That day has already passed.")
    choose_zone(tab, "America/New_York")
    tab.click("Schedule")
    expect tab.texts(css("h3")) == ["Monday, Mar 1 Today"]

    // The form begins with today in the zone that it offers.
    expect offered_zone(tab) == "America/New_York" and tab.value("Day") == "2027-03-01"

    (tamar, last_day) = (signed_in("tamar"), Date { year: 2028, month: 3, day: 2 })
    expect schedule_on(tamar, last_day, zone: "America/New_York") fails e
      and e.message.contains("more than a year away")
    _ = schedule_on(tamar, last_day, zone: "Asia/Tbilisi")
  })
}

test "a zone is found by its city, and an open form keeps its own" with scenarios, test_tabs {
  play(() => {
    tamar = signed_in("tamar")
    tab = tamar.open_tab("/rehearsals")
    expect offered_zone(tab) == "UTC"
    _ = schedule_on(tamar, march(9), zone: "Asia/Tbilisi")
    wait(5s)
    expect tab.value("Time zone") == "UTC"
    tab.type("Time zone", "new york")
    expect tab.texts(role(:option)).filter(it => it.contains("/")) == ["America/New_York"]
  })
}

test "the form saves the time and place that it offered, though another teacher has scheduled"
    with scenarios, test_tabs {
  play(() => {
    class = enroll()
    eka = class.make_eka_a_teacher()
    tab = class.tamar.open_tab("/rehearsals")
    tab.click("Schedule a rehearsal")
    tab.type("Day", "2027-03-22")
    tab.type("Note for the singers", "Bring water")

    starts = time.TimeOfDay { hour: 6, minute: 0, second: 0, ms: 0 }
    details = RehearsalDetails { starts, place: "Airport" }
    eka.send(Server.rehearsals.schedule("Asia/Tbilisi", march(29), 1, details))
    wait(1m)
    expect ["Starts at", "Place", "Time zone"].map(field => tab.value(field))
      == ["19:30", "St Nino's hall", "UTC"]
    tab.click("Schedule")
    expect tab.texts(css(".rehearsals li:nth-child(2) :is(h3, p)"))
      == ["Monday, Mar 22", "7:30 PM · St Nino's hall", "Bring water"]

    tab.click("Schedule a rehearsal")
    expect tab.value("Place") == "Airport"
  })
}

test "with no rehearsal coming up, the form offers the last zone, but not its time or place"
    with scenarios, test_tabs {
  play(() => {
    _ = schedule_on(enroll().tamar, march(22), zone: "Asia/Tbilisi")
    wait_until(march(23), 9, 0)
    tab = signed_in("tamar").open_tab("/rehearsals")
    expect tab.is_visible("No rehearsal is coming up.")
    tab.click("Schedule a rehearsal")
    expect ["Day", "Starts at", "Place", "Time zone"].map(field => tab.value(field))
      == ["2027-03-23", "19:00", "", "Asia/Tbilisi"]
  })
}

test "a canceled rehearsal whose day is over is under Earlier, where a teacher can remove it"
    with scenarios, test_tabs {
  play(() => {
    tamar = signed_in("tamar")
    _ = schedule_on(tamar, Date { year: 2027, month: 2, day: 28 }, zone: "Pacific/Honolulu")
    tamar.send(
      Server.rehearsals.set_canceled(schedule_on(tamar, march(1), zone: "Asia/Tbilisi"), true)
    )
    wait_until(march(1), 21, 0)
    tab = device_in("America/New_York", "tamar")
    expect tab.texts(css("td :is(a, .badge, button)"))
      == ["Monday, March 1, 2027", "Canceled", "Remove", "Sunday, February 28, 2027"]

    tab.click("Schedule a rehearsal")
    schedule_by_form(tab, march(1), "America/New_York")
    expect tab.is_visible(
      "There's a canceled rehearsal on March 1. It can be removed, to free that day."
    )
    tab.click("Cancel")
    expect joined("ana").open_tab("/rehearsals").texts(css("main :is(p, h2, h3, td)"))
      == ["No rehearsal is coming up."]

    for (answer, rows) in [("Keep it", 2), ("Remove", 1)] {
      tab.click("Remove Monday, March 1, 2027")
      expect tab.is_visible("Remove the rehearsal on Monday, Mar 1?")
      tab.click(css("dialog button", text: answer))
      expect tab.count(css("tbody tr")) == rows
    }

    tab.click("Schedule a rehearsal")
    schedule_by_form(tab, march(1), "America/New_York")
    tab.visit("/")
    expect tab.texts(css("h1")) == ["Monday, Mar 1 Today"] and tab.is_visible("Running order")
  })
}

test "on a phone, Remove fits beside a canceled rehearsal, and isn't under the row's link"
    with scenarios, test_tabs {
  play(() => {
    tamar = signed_in("tamar")
    tamar.send(Server.rehearsals.set_canceled(schedule_on(tamar, march(3)), true))
    wait(72h)
    tab = tamar.open_tab("/rehearsals")
    tab.resize(360, 800)
    button = tab.bounding_box("Remove Wednesday, March 3, 2027")
    expect button.x + button.width <= 360.0
    tab.tap("Remove Wednesday, March 3, 2027")
    expect tab.is_visible("Remove the rehearsal on Wednesday, Mar 3?")
  })
}

test "a series that meets a canceled rehearsal says so, and adds nothing" with scenarios {
  play(() => {
    tamar = signed_in("tamar")
    tamar.send(Server.rehearsals.set_canceled(schedule_on(tamar, march(11)), true))
    expect schedule_on(tamar, march(4), weeks: 3) fails e
      and e.message
        == "There's a canceled rehearsal on March 11. It can be removed, to free that day."
    expect timings(tamar).size == 1
  })
}

test "a rehearsal that was saved before zones keeps its day, and shows none"
    with scenarios, test_tabs {
  play_on(before_zones, () => {
    wait(1m)
    zone = each("Asia/Tbilisi", "America/New_York")
    tab = device_in(zone, "tamar")
    tab.click("Change Tuesday, Mar 2")
    tab.click("Edit")
    tab.type("Place", "The hall")
    tab.click("Save")
    expect times(tab) == ["7:30 PM · The hall"] and offered_zone(tab) == zone
    tab.close()

    wait_until(march(2), 19, 59)
    expect timings(signed_in("tamar")) == [:today]
    wait_until(march(2), 20, 1)
    expect timings(signed_in("tamar")).is_empty()
  })
}
