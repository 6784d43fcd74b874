import test_tabs { css, open_tab }
import server/scenarios { TestClient, anonymous, kill, start }
import ./account { join_by_form, joined, signed_in }
import ./main { play }

// Returns the new song's id.
pub fn add_song(teacher: TestClient, title: Str, region: Str = "") -> Text {
  teacher.send(Server.songs.add(SongDetails { title, region }))
}

test "a teacher adds songs, and a singer who joins sees them in order" with scenarios, test_tabs {
  play(() => {
    teacher = signed_in("tamar").open_tab("/")
    for title in ["Tsintskaro", "chakrulo", "Naduri"] {
      teacher.click("Add a song")
      teacher.type("Title", title)
      teacher.click("Add song")
    }

    singer = open_tab("/", browser: "phone")
    join_by_form(singer, "ana")
    expect singer.texts(css("main li")) == ["chakrulo", "Naduri", "Tsintskaro"]
    expect not singer.is_visible("Add a song")
  })
}

test "two songs may share a title only if their regions differ" with scenarios, test_tabs {
  play(() => {
    tamar = signed_in("tamar")
    _ = add_song(tamar, "Mravalzhamier", "Kakheti")
    tab = tamar.open_tab("/")
    tab.click("Add a song")
    tab.type("Title", "mravalzhamier ")
    tab.type("Region", "Kakheti")
    tab.click("Add song")
    expect tab.is_visible("There's already a song with this title and region.")
    tab.type("Region", "Racha")
    tab.click("Add song")
    expect tamar.send(Server.songs.list()).map(song => song.region) == ["Kakheti", "Racha"]
  })
}

test "a singer can't add a song, and a visitor can't list them" with scenarios {
  play(() => {
    expect add_song(joined("ana"), "Suliko") fails e and e.kind is :forbidden
    expect anonymous().send(Server.songs.list()) fails e and e.kind is :signed_out
  })
}

test "a song is added once, even if it's sent again after the server is killed" with scenarios {
  play(() => {
    tamar = signed_in("tamar")
    same_call = tamar.with_header("idempotency-key", "k1")
    id = add_song(same_call, "Suliko")
    kill()
    start([])
    expect add_song(same_call, "Suliko") == id
    expect tamar.send(Server.songs.list()).size == 1
  })
}
