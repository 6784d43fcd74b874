import test_tabs { BrowserTab, open_tab }
import server/scenarios {
  Checkpoint, Reply, TestClient, anonymous, as_user, becomes_true, checkpoint, last_as_reply,
}
import ./helpers/accounts {
  invited, joined, mailed_code, post_join, rename, sign_in_by_form, signed_in,
}
import ./main { play }
import ./people

test "signing in takes the right password, which its owner can change" with scenarios, test_tabs {
  play(() => {
    (_, tab) = (joined("ann"), open_tab("/"))
    sign_in_by_form(tab, "ann", "a-wrong-one")
    expect tab.is_visible("Those details don't match an account.")
    sign_in_by_form(tab, "ann", "a-password")
    tab.visit("/account")
    tab.type("Current password", "a-password")
    tab.type("New password", "another-password")
    tab.click("Change password")
    expect tab.is_visible("Your password has been changed.")
  })
}

test "nobody joins without the code that was mailed to their address" with scenarios {
  play(() => {
    since = checkpoint()
    _ = post_join("ann", none)
    code = if anyone_may_join { mailed_code("ann", since) } else { "" }
    refusal = if anyone_may_join { "That code is wrong" } else { "You need an invitation" }
    expect post_join("bo", code).contains(refusal)
    expect anonymous().send(Server.account.sign_in("bo@example.com", "a-password")) fails _
  })
}

test "anyone can change their own name" with scenarios, test_tabs {
  play(() => {
    tamar = signed_in("tamar")
    tab = tamar.open_tab("/account")
    tab.type("Your name", "თამარ")
    tab.click("Save name")
    expect tamar.send(Server.account.me()).name == "თამარ"
  })
}

test "a new name in which nothing shows is refused" with scenarios, test_tabs {
  name = each("\u{2800}", "\u{202e}", " \u{2800}\u{ad}\u{200b}")
  play(() => {
    (tamar, why) = (signed_in("tamar"), "Enter a name of up to 60 characters.")
    expect rename(tamar, name) fails e and e.message == why
    tab = tamar.open_tab("/account")
    tab.type("Your name", name)
    tab.click("Save name")
    expect tab.is_visible(why)
    expect tamar.send(Server.people.invite(name, "zaza@example.com", :singer)) fails e
      and e.message == why
    expect anonymous()
        .send(Server.account.join(name, "zaza@example.com", "a-password", none)) fails e
      and e.message == why
  })
}

test "a name that's too long is refused in the same words as one in which nothing shows"
    with scenarios, test_tabs {
  play(() => {
    tab = signed_in("tamar").open_tab("/account")
    tab.type("Your name", "w".repeat(61))
    tab.click("Save name")
    expect tab.is_visible("Enter a name of up to 60 characters.")
  })
}
