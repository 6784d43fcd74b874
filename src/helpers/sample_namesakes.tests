// A small choir in which two singers share a name, for the scenes about labels.
import time { Date }
import server/scenarios { TestClient }
import ../my_parts
import ./accounts { rename, signed_in }
import ./dates { march }
import ./sample_choir { Singer, coming }
import ./teaching { add_song, mark, schedule_on }

pub data Namesakes {
  tamar: TestClient,
  ana: Singer,
  gio: Singer,
  nino_k: Singer,
  nino_b: Singer,
  suliko: Text,
  day: Date,
}

// In Suliko, Ana is learning the middle, Gio is steady in the bass, and two who are called Nino are
// steady on top. All four are coming today.
pub fn two_ninos(mailbox_end: Str = "") -> Namesakes {
  tamar = signed_in("tamar")
  (suliko, day) = (add_song(tamar, "Suliko"), schedule_on(tamar, march(1)))
  ana = coming_as("ana{mailbox_end}", "Ana", day)
  gio = coming_as("gio{mailbox_end}", "Gio", day)
  nino_k = coming_as("nino.k{mailbox_end}", "Nino", day)
  nino_b = coming_as("nino.b{mailbox_end}", "Nino", day)
  ana.client.send(Server.my_parts.ask(suliko, :middle))
  mark(tamar, gio.id, suliko, :bass)
  for id in [copy nino_k.id, copy nino_b.id] { mark(tamar, id, suliko, :top) }
  Namesakes { tamar, ana, gio, nino_k, nino_b, suliko, day }
}

fn coming_as(mailbox: Str, name: Str, day: Date) -> Singer {
  singer = coming(mailbox, day)
  rename(singer.client, name)
  singer
}
