import test_tabs { BrowserTab, css }
import server/scenarios { anonymous }
import ./helpers/accounts { joined, signed_in }
import ./helpers/screens { shown_standings }
import ./helpers/teaching { add_song }
import ./main { play }
import ./songs

test "a singer asks to learn a voice and withdraws, and nobody else's standing changes"
    with scenarios, test_tabs {
  play(() => {
    (tamar, ana, gio) = (signed_in("tamar"), joined("ana"), joined("gio"))
    for title in ["Suliko", "Chakrulo"] { _ = add_song(tamar, title) }
    (tab, ask) = (ana.open_tab("/songs"), "Ask to learn")
    tab.click("Ask to learn middle in Suliko")
    tab.click("Ask to learn bass in Chakrulo")
    expect shown_standings(tab) == [ask, ask, "Learning", ask, "Learning", ask]
    tab.click("Stop learning bass in Chakrulo")
    expect shown_standings(tab) == [ask, ask, ask, ask, "Learning", ask]
    expect shown_standings(gio.open_tab("/songs")) == [ask, ask, ask, ask, ask, ask]
  })
}

test "a song that's been put away is listed last, and takes no new requests"
    with scenarios, test_tabs {
  play(() => {
    (tamar, ana) = (signed_in("tamar"), joined("ana"))
    (chakrulo, _) = (add_song(tamar, "Chakrulo"), add_song(tamar, "Suliko"))
    ana.send(Server.my_parts.ask(chakrulo, :top))
    tamar.send(Server.songs.set_put_away(chakrulo, true))

    tab = ana.open_tab("/songs")
    expect tab.texts(css(".song-link a")) == ["Suliko", "Chakrulo"]
    expect shown_standings(tab)[3..] == ["Learning", "Not started", "Not started"]
    expect ana.send(Server.my_parts.ask(chakrulo, :bass)) fails e
      and e.message == "That song has been put away for now."
  })
}

test "a request needs an account, and a song that exists" with scenarios {
  play(() => {
    suliko = add_song(signed_in("tamar"), "Suliko")
    expect anonymous().send(Server.my_parts.ask(suliko, :top)) fails e and e.kind is :signed_out
    expect joined("ana").send(Server.my_parts.ask("nothing", :top)) fails e and e.kind is :not_found
  })
}
