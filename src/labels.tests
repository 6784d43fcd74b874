import calls { Edit }
import test_tabs { BrowserTab, css }
import time { Date }
import server/scenarios { TestClient }
import ./account { signed_in }
import ./main { play }
import ./my_parts
import ./rehearsals { march, schedule_on }
import ./sample_choir { Singer, coming }
import ./songs { add_song }
import ./standings { mark }

pub data Class {
  tamar: TestClient,
  ana: Singer,
  gio: Singer,
  nino_k: Singer,
  nino_b: Singer,
  suliko: Text,
  day: Date,
}

// In Suliko, Ana is learning the middle, Gio is steady in the bass, and two who are called Nino are
// steady on top. All four are coming today.
pub fn two_ninos() -> Class {
  tamar = signed_in("tamar")
  (suliko, day) = (add_song(tamar, "Suliko"), schedule_on(tamar, march(1)))
  (ana, gio) = (coming_as("ana", "Ana", day), coming_as("gio", "Gio", day))
  (nino_k, nino_b) = (coming_as("nino.k", "Nino", day), coming_as("nino.b", "Nino", day))
  ana.client.send(Server.my_parts.ask(suliko, :middle))
  mark(tamar, gio.id, suliko, :bass)
  for id in [copy nino_k.id, copy nino_b.id] { mark(tamar, id, suliko, :top) }
  Class { tamar, ana, gio, nino_k, nino_b, suliko, day }
}

fn coming_as(mailbox: Str, name: Str, day: Date) -> Singer {
  singer = coming(mailbox, day)
  rename(singer.client, name)
  singer
}

pub fn rename(person: TestClient, name: Str) {
  _ = person.send(Server.account.rename(Edit.of(person.send(Server.account.me()).name, name)))
}

const k_label = "Nino (nino.k@example.com)"
const b_label = "Nino (nino.b@example.com)"
const sing = "Sing with Ana, middle in Suliko"

fn card(tab: BrowserTab) -> List<Text> {
  tab.click("Trios")
  tab.texts(css(".trio-card .stave :is(strong, small)"))
}

fn roll(tab: BrowserTab) -> List<Text> {
  tab.click("Who's coming")
  tab.texts(css(".roll li > div")).map(it => it.replace("No answer yet", "").trim())
}

fn turn_lines(tab: BrowserTab) -> List<Text> { tab.texts(css(".turn-title, .turns small")) }

test "a teacher tells two Ninos apart by their addresses, which a singer is never sent"
    with scenarios, test_tabs {
  play(() => {
    Class { tamar, ana, suliko, .. } = two_ninos()
    tab = tamar.open_tab("/")
    expect card(tab) == [k_label, "or {b_label}", "Ana", "is learning", "Gio"]
    tab.click(sing)
    expect tab.texts(css("dialog :is(strong, .choice)")) == [k_label, b_label, "Ana", "Gio"]
    tab.click("{b_label} sings top")
    tab.click("Held it")
    expect roll(tab) == ["Ana", "Gio", k_label, b_label, "Teacher"]
    tab.click("Turns")
    expect turn_lines(tab) == ["Ana · Middle in Suliko", "Mar 1, 2027, with {b_label} and Gio"]
    tab.visit("/songs/{suliko}")
    expect tab.texts(css("td a")) == ["Ana", "Gio", k_label, b_label, "Teacher"]

    anas = ana.client.open_tab("/rehearsals")
    for address in [Text("/"), "/songs/{suliko}"] {
      anas.visit(address)
      expect turn_lines(anas) == ["Middle in Suliko", "Mar 1, 2027, with Nino and Gio"]
    }

    expect anas.received_text().contains("Nino") and not anas.received_text().contains("nino.")
  })
}
