import calls { Edit }
import test_tabs { BrowserTab, css }
import server/scenarios { wait }
import ./helpers/accounts { id_of }
import ./helpers/dates { march }
import ./helpers/sample_choir { Singer, rounds_of }
import ./helpers/sample_class { Class, enroll, open_order }
import ./helpers/teaching { schedule_on }
import ./main { play }
import ./my_rehearsals
import ./my_slots
import ./orders
import ./rehearsals
import ./songs { SongDetails }

fn shown(tab: BrowserTab) -> List<Text> { tab.texts(css(".my-slots li > *")) }

test "Ana and Luka see their own slots, and he's sent nobody else's name or id"
    with scenarios, test_tabs {
  play(() => {
    class = enroll()
    Class { tamar, ana, beka, dato, eka, gio, luka, nino, .. } = class
    class.plan(2, 3)
    (anas, lukas) = (ana.client.open_tab("/"), luka.client.open_tab("/"))
    for address in ["/", "/rehearsals"] {
      for tab in [copy anas, copy lukas] { tab.visit(address) }
      expect shown(anas) == [
        "Round 1, room 1", "Learning the top of Chakrulo",
        "Round 2, room 2", "Learning the middle of Suliko",
      ]
      expect shown(lukas) == [
        "Round 1, room 2", "Supporting in the bass of Suliko",
        "Round 2, room 2", "Supporting in the bass of Suliko",
      ]
    }

    sent = lukas.received_text().replace("St Nino's hall", "")
    ids = [ana, beka, dato, eka, gio, nino].map(it => it.id) + [id_of(tamar)]
    for secret in ids + ["Ana", "Beka", "Dato", "Eka", "Gio", "Nino"] {
      expect not sent.contains(secret)
    }

    expect sent.contains("Luka") and sent.contains("is_learning")
  })
}

test "a singer sees no slot that's sung or broken" with scenarios {
  play(() => {
    class = enroll()
    Class { ana, dato, eka, gio, luka, day, .. } = class
    class.plan(30, 1)
    luka.client.send(Server.my_rehearsals.answer(day, :away))
    expect rounds_of(dato) == [] and rounds_of(luka) == [] and rounds_of(ana) == [1]
    luka.client.send(Server.my_rehearsals.answer(day, :coming))
    expect rounds_of(dato) == [3] and rounds_of(luka) == [3, 4]

    class.record(class.in_chakrulo(ana))
    class.record(class.in_suliko(dato, eka, gio), :not_yet)
    expect rounds_of(luka) == [4] and rounds_of(gio) == [2]
  })
}

test "each rehearsal has its own slots, unless it's canceled or over" with scenarios, test_tabs {
  play(() => {
    class = enroll(today: 14)
    Class { tamar, beka, gio, nino, day, .. } = class
    later = schedule_on(tamar, march(22))
    for singer in [copy beka, gio, nino] {
      singer.client.send(Server.my_rehearsals.answer(later, :coming))
    }

    class.plan(30, 1)
    tamar.send(Server.orders.plan(later, 30, 1, false))
    tab = beka.client.open_tab("/rehearsals")
    expect tab.texts(css(".rehearsals h3, .my-slots strong"))
      == ["Monday, Mar 15", "Round 2, room 1", "Monday, Mar 22", "Round 1, room 1"]
    tab.visit("/")
    expect tab.texts(css(".my-slots strong")) == ["Round 2, room 1"]
    tab.close()

    tamar.send(Server.rehearsals.set_canceled(day, true))
    expect rounds_of(beka) == [1]
    tamar.send(Server.rehearsals.set_canceled(day, false))
    expect rounds_of(beka) == [2, 1]
    wait(48h)
    expect rounds_of(beka) == [1]
  })
}

test "the longest title fits a phone's width, in a singer's slots and in the order"
    with scenarios, test_tabs {
  play(() => {
    class = enroll()
    Class { tamar, ana, suliko, .. } = class
    was = tamar.send(Server.songs.one(suliko)).details
    _ = tamar.send(Server.songs.update(suliko, Edit.of(was, SongDetails { title: "W".repeat(80) })))
    class.plan(30, 6)
    for tab in [open_order(class), ana.client.open_tab("/"), ana.client.open_tab("/rehearsals")] {
      tab.resize(360, 800)
      boxes = tab.bounding_boxes(css(".slot *, .my-slots *, [role=tab]"))
      expect not boxes.is_empty() and boxes.filter(box => box.x + box.width > 360.0) == []
    }
  })
}
