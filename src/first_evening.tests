// The example in README.md, step by step. Change the two together.
import test_tabs { css, open_tab, role }
import server/scenarios
import ./helpers/accounts { sign_in_by_form }
import ./main { play }

test "a teacher goes from an empty server to a suggested trio and a recorded turn"
    with scenarios, test_tabs {
  play(() => {
    tab = open_tab("/")
    sign_in_by_form(tab, "tamar", "a-password")

    for button in ["Songs", "Add a song"] { tab.click(button) }
    tab.type("Title", "Suliko")
    tab.click("Add song")

    tab.click("Singers")
    for name in ["Ana", "Nino", "Gio"] {
      tab.click("Invite someone")
      tab.type("Their name", name)
      tab.type("Their email", "{name.lower_ascii()}@example.com")
      tab.click("Invite")
    }

    for link in ["Songs", "Suliko"] { tab.click(link) }
    for (part, standing) in [
      ("Ana, middle", "Learning"), ("Nino, top", "Steady"), ("Gio, bass", "Steady"),
    ] {
      tab.click("{part}: Not started")
      tab.click(role(:menuitemradio, standing))
    }

    for button in ["Rehearsals", "Schedule a rehearsal", "Schedule"] { tab.click(button) }

    for button in ["Home", "Who's coming"] { tab.click(button) }
    for name in ["Ana", "Gio", "Nino"] { tab.click("{name} is coming") }

    tab.click("Trios")
    expect tab.texts(css(".trio-card .stave :is(dt, dd > *)"))
      == ["Top", "Nino", "Middle", "Ana", "is learning", "Bass", "Gio"]

    tab.click("Sing with Ana, middle in Suliko")
    tab.type("A note for Ana, if you like", "Listen to the bass")
    tab.click("Held it")
    expect tab.is_visible("Held 1 of 1")
    tab.click("Turns")
    expect tab.texts(css(".turn-title, .turns q, .outcome"))
      == ["Ana · Middle in Suliko", "Listen to the bass", "Held it"]
  })
}
