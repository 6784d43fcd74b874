import test_tabs { css, open_tab }
import server/scenarios { TestClient, anonymous, becomes_true, kill, start, wait }
import ./helpers/accounts { join_by_form, joined, signed_in }
import ./helpers/teaching { add_song }
import ./main { play }
import ./my_parts
import ./people

test "a teacher adds songs, and a singer who joins sees them in order" with scenarios, test_tabs {
  play(() => {
    teacher = signed_in("tamar").open_tab("/songs")
    for title in ["Tsintskaro", "chakrulo", "Naduri"] {
      teacher.click("Add a song")
      teacher.type("Title", title)
      teacher.click("Add song")
    }

    singer = open_tab("/songs", browser: "phone")
    join_by_form(singer, "ana")
    expect singer.texts(css(".song-link a")) == ["chakrulo", "Naduri", "Tsintskaro"]
    expect not singer.is_visible("Add a song")
  })
}

test "two songs may share a title only if their regions differ" with scenarios, test_tabs {
  play(() => {
    tamar = signed_in("tamar")
    _ = add_song(tamar, "Mravalzhamier", "Kakheti")
    tab = tamar.open_tab("/songs")
    tab.click("Add a song")
    tab.type("Title", "mravalzhamier ")
    tab.type("Region", "Kakheti")
    tab.click("Add song")
    expect tab.is_visible("There's already a song with this title and region.")
    tab.type("Region", "Racha")
    tab.click("Add song")
    expect tamar.send(Server.my_parts.list()).map(row => row.song.region) == ["Kakheti", "Racha"]
  })
}

test "a song is named with its region only when another has its title" with scenarios, test_tabs {
  play(() => {
    tamar = signed_in("tamar")
    for (title, region) in [("Nana", "Racha"), ("Nana", "Guria"), ("Lile", "Svaneti")] {
      _ = add_song(tamar, title, region)
    }

    tab = joined("ana").open_tab("/songs")
    expect tab.texts(css(".song-link a")) == ["Lile", "Nana (Guria)", "Nana (Racha)"]
    tab.click("Ask to learn top in Nana (Racha)")
    tab.click("Home")
    expect tab.texts(css(".learning-card h3")) == ["Nana (Racha)"]
  })
}

test "a singer can't add a song, and a visitor can't list them" with scenarios {
  play(() => {
    expect add_song(joined("ana"), "Suliko") fails e and e.kind is :forbidden
    expect anonymous().send(Server.my_parts.list()) fails e and e.kind is :signed_out
  })
}

test "a song is added once, even if it's sent again after the server is killed" with scenarios {
  play(() => {
    tamar = signed_in("tamar")
    same_call = tamar.with_header("idempotency-key", "k1")
    id = add_song(same_call, "Suliko")
    kill()
    start([])
    expect add_song(same_call, "Suliko") == id
    expect tamar.send(Server.my_parts.list()).size == 1
  })
}

test "a teacher edits a song, and a singer reads it but can't change it" with scenarios, test_tabs {
  play(() => {
    (tamar, ana) = (signed_in("tamar"), joined("ana"))
    id = add_song(tamar, "Tsintskaro")
    (teacher, singer) = (tamar.open_tab("/songs/{id}"), ana.open_tab("/songs/{id}"))
    teacher.click("Edit")
    teacher.type("Title in Georgian", "წინწყარო")
    teacher.type("Words and notes", "Tsintskaro chamoviare")
    teacher.type("Link to a recording", "javascript:alert(1)")
    teacher.click("Save")
    expect teacher.is_visible("Enter a link that starts with https://")
    teacher.type("Link to a recording", "https://example.com/tsintskaro")
    teacher.click("Save")

    expect becomes_true(5s, () => singer.is_visible("Tsintskaro chamoviare"))
    expect singer.texts(css("h1")) == ["Tsintskaro წინწყარო"]
    expect singer.attribute("Listen", "href") == "https://example.com/tsintskaro"
    expect not singer.is_visible("Edit") and not singer.is_visible("Put away")

    seen = ana.send(Server.songs.one(id)).details
    expect ana.send(Server.songs.update(id, Edit.of(seen, seen))) fails e and e.kind is :forbidden
    expect ana.send(Server.songs.set_put_away(id, true)) fails e and e.kind is :forbidden
  })
}

test "an edit can't overwrite one that it hasn't seen, or take another song's name" with scenarios {
  play(() => {
    tamar = signed_in("tamar")
    (id, _) = (add_song(tamar, "Nana"), add_song(tamar, "Suliko"))
    (first, second) = (SongDetails { title: "Nana" }, SongDetails { title: "Iavnana" })
    _ = tamar.send(Server.songs.update(id, Edit.of(first, second)))
    expect tamar.send(Server.songs.update(id, Edit.of(first, SongDetails {
      title: "Nanina",
    }))) fails e and e.code == "changed_elsewhere"

    expect tamar.send(Server.songs.update(id, Edit.of(second, SongDetails {
      title: "Suliko",
    }))) fails e and e.message == "There's already a song with this title and region."
  })
}

test "a teacher puts a song away, and brings it back" with scenarios, test_tabs {
  play(() => {
    tamar = signed_in("tamar")
    tab = tamar.open_tab("/songs/{add_song(tamar, "Suliko")}")
    tab.click("Put away")
    expect tab.has_text(css(".alert"), "This song has been put away")
    tab.click("Bring back")
    expect tab.count(css(".alert")) == 0
  })
}

test "the songs can be searched and paged, and the table says when it has none"
    with scenarios, test_tabs {
  play(() => {
    tamar = signed_in("tamar")
    tab = joined("ana").open_tab("/songs")
    expect tab.is_visible("Your teacher hasn't added any songs yet.")
    for number in 1..=26 {
      _ = add_song(tamar, "Song {number}", if number == 7 { "Guria" } else { "" })
    }

    tab.reload()
    expect tab.count(css(".song-link")) == 25
    tab.click("Next page")
    expect tab.texts(css(".song-link a")) == ["Song 26"]
    tab.type("Search", "guria")
    expect becomes_true(2s, () => tab.texts(css(".song-link a")) == ["Song 7"])
  })
}

test "a stray tap beside the form doesn't lose a song's words" with scenarios, test_tabs {
  play(() => {
    tamar = signed_in("tamar")
    tab = tamar.open_tab("/songs")
    tab.click("Add a song")
    tab.type("Title", "Suliko")
    tab.type("Words and notes", "Saqvarlis saplavs vedzebdi")
    tab.point_at(css("dialog"), -10.0, 10.0)
    tab.pointer_down()
    tab.pointer_up()
    expect tab.is_visible("Add song")

    tab.click("Add song")
    id = copy tamar.send(Server.my_parts.list())[0].song.id
    expect tamar.send(Server.songs.one(id)).details.notes == "Saqvarlis saplavs vedzebdi"
  })
}

test "with ten songs to a page, a search that finds fifteen has a second page"
    with scenarios, test_tabs {
  play(() => {
    tamar = signed_in("tamar")
    for number in 1..=30 {
      _ = add_song(tamar, "Song {number}", if number <= 15 { "Guria" } else { "" })
    }

    tab = joined("ana").open_tab("/songs")
    tab.type("Rows per page", "10")
    tab.type("Search", "guria")
    wait(2s)
    tab.click("Next page")
    expect tab.count(css(".song-link")) == 5
  })
}

// Enough songs and singers that their tables offer a choice of page size.
const row_count = 26

test "paging reaches every row that a search finds, in each table and at any page size"
    with scenarios, test_tabs {
  set_time_limit(2m)
  (matches, page_size) = (each(0, 10, 11, 25, 26), each("10", "25", "50"))
  play(() => {
    tamar = signed_in("tamar")
    names = List.filled_by(row_count, i => "{if i < matches { "Wanted" } else { "Other" }} {i}")
    songs = names.map(name => add_song(tamar, name))
    for i, name in names {
      tamar.send(Server.people.invite(name, "s{i}@example.com", :singer))
    }

    tab = tamar.open_tab("/")
    for address in [Text("/songs"), "/songs/{songs[0]}", "/singers"] {
      tab.visit(address)
      tab.type("Rows per page", page_size)
      tab.type("Search", "wanted")
      wait(2s)
      var found = tab.texts(css("tbody a"))
      while tab.is_visible("Next page") and tab.is_enabled("Next page") {
        tab.click("Next page")
        found += tab.texts(css("tbody a"))
      }

      expect found == names[..matches]
    }
  })
}

test "a link that can't be opened, or is too long, is refused with that reason"
    with scenarios, test_tabs {
  play(() => {
    tamar = signed_in("tamar")
    tab = tamar.open_tab(each("/songs", "/songs/{add_song(tamar, "Nana")}"))
    (open, save) = if tab.is_visible("Edit") {
      ("Edit", "Save")
    } else {
      ("Add a song", "Add song")
    }

    tab.click(open)
    tab.type("Title", "Suliko")
    tab.type("Link to a recording", "https://www.example,com/suliko")
    tab.click(save)
    expect tab.is_visible("That link can't be opened. Check it for a typing mistake.")

    // A Georgian letter takes nine characters in a link that's copied from a browser.
    tab.type("Link to a recording", "https://example.com/{"%E1%83%A1".repeat(60)}")
    tab.click(save)
    expect tab.is_visible("That link is too long. Is there a shorter one?")
  })
}
