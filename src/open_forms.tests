// A form that suggests values has no way to say that they've changed, so they never may. Forms that
// edit a saved value aren't here, since they follow it, and stop the next press.
import calls { Edit }
import test_tabs { BrowserTab }
import time { TimeOfDay }
import server/scenarios { TestClient, move_clock, wait }
import ./helpers/accounts { invited }
import ./helpers/dates { march }
import ./helpers/sample_class { Class, enroll }
import ./helpers/teaching { add_song }
import ./main { play }
import ./orders
import ./people
import ./rehearsals { RehearsalDetails }

// Each is at an address, and is opened by these presses.
const forms: List<(Text, List<Text>)> = [
  ("/rehearsals", ["Schedule a rehearsal"]),
  ("/rehearsals/2027-03-15", ["Running order", "Plan again"]),
  ("/rehearsals/2027-03-15", ["Sing with Dato, middle in Suliko"]),
  ("/singers", ["Invite someone"]),
  ("/songs", ["Add a song"]),
]

// What another teacher may do meanwhile, in an order in which each can be done.
type Meanwhile = schedule | edit_last | remove_last | plan | record | add_song | invite | wait_a_day

fn make_change(class: Class, keti: TestClient, change: Meanwhile) {
  starts = TimeOfDay { hour: 6, minute: 0, second: 0, ms: 0 }
  (day, airport) = (march(29), RehearsalDetails { starts, place: "Airport" })
  match change {
    :schedule => keti.send(Server.rehearsals.schedule("Asia/Tbilisi", day, 1, airport))
    :edit_last => {
      moved = RehearsalDetails { starts: TimeOfDay { ..starts, hour: 8 }, place: "Station" }
      _ = keti.send(Server.rehearsals.update(day, Edit.of(airport, moved)))
    }
    :remove_last => {
      keti.send(Server.rehearsals.set_canceled(day, true))
      keti.send(Server.rehearsals.remove(day))
    }
    :plan => keti.send(Server.orders.plan(class.day, 2, 3, true))
    :record => class.record(class.in_suliko(class.dato, class.nino, class.gio))
    :add_song => _ = add_song(keti, "Nana")
    :invite => keti.send(Server.people.invite("Mari", "mari@example.com", :teacher))
    :wait_a_day => {
      move_clock(24h)
      wait(5m)  // The page asks again this often.
    }
  }
}

// This has the value of each field, so it covers one that's added later.
fn open_dialog(tab: BrowserTab) -> Text {
  Text(tab.screen().cut_text("(dialog: ").1 else panic("the dialog has closed"))
}

test "an open form keeps all that it offered, whatever another teacher does"
    with scenarios, test_tabs {
  set_time_limit(2m)
  (address, presses) = forms[each(0..forms.size)]
  play(() => {
    (class, (keti, _)) = (enroll(), invited("keti", :teacher))
    class.plan(4, 1)
    tab = class.tamar.open_tab(address)
    for press in presses { tab.click(press) }
    offered = open_dialog(tab)
    for change in Meanwhile.all {
      make_change(class, keti, change)
      wait(1m)
      expect open_dialog(tab) == offered
    }
  })
}
