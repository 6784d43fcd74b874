import tasks
import test_tabs { css }
import server/scenarios { Checkpoint, TestClient, anonymous, checkpoint, wait }
import ./board
import ./helpers/accounts { accept, id_of, invited, is_teacher, mailed_code, signed_in }
import ./helpers/sample_class { Class, enroll }
import ./helpers/teaching { add_song, mark }
import ./main { play }
import ./my_parts
import ./people
import ./reset
import ./roles { Role }
import ./standings

test "a teacher invites another, demotes them, and disables them" with scenarios, test_tabs {
  play(() => {
    (tab, since) = (signed_in("tamar").open_tab("/singers"), checkpoint())
    tab.click("Invite someone")
    tab.type("Their name", "ann")
    tab.type("Their email", "ann@example.com")
    tab.type("Their role", "Teacher")
    tab.click("Invite")

    ann = accept("ann", since)
    expect ann.send(Server.people.list()).size == 2
    tab.click("Account of ann")
    tab.click("Make a singer")
    expect ann.send(Server.people.list()) fails e and e.kind is :forbidden
    tab.click("Account of ann")
    tab.click("Disable")
    expect ann.send(Server.people.list()) fails e and e.kind is :signed_out
  })
}

test "a singer can't invite anyone, give a role or disable a teacher" with scenarios {
  play(() => {
    ((ana, ana_id), tamar_id) = (invited("ana"), id_of(signed_in("tamar")))
    inviting = Server.people.invite("cy", "cy@example.com", :teacher)
    expect ana.send(inviting) fails e and e.kind is :forbidden
    expect ana.send(Server.people.set_role(ana_id, :teacher)) fails e and e.kind is :forbidden
    expect ana.send(Server.people.set_disabled(tamar_id, true)) fails e and e.kind is :forbidden
  })
}

test "a teacher can disable another, even the first, but not themselves" with scenarios {
  play(() => {
    ((ann, ann_id), first) = (invited("ann", :teacher), signed_in("tamar"))
    _ = ann.send(Server.people.set_disabled(id_of(first), true))
    expect first.send(Server.people.list()) fails e and e.kind is :signed_out
    expect ann.send(Server.people.set_disabled(ann_id, true)) fails e and e.kind is :forbidden
  })
}

test "the list counts each singer's steady parts, and those that they're learning"
    with scenarios, test_tabs {
  play(() => {
    (tamar, (ana, ana_id)) = (signed_in("tamar"), invited("ana"))
    (suliko, nana) = (add_song(tamar, "Suliko"), add_song(tamar, "Nana"))
    for song in [copy suliko, nana] { mark(tamar, ana_id, song, :top) }
    ana.send(Server.my_parts.ask(suliko, :bass))

    tab = tamar.open_tab("/singers")
    expect tab.texts(css(".account-name a")) == ["ana", "Teacher"]
    expect tab.texts(css("td:nth-child(2), td:nth-child(3)")) == ["2", "1", "0", "0"]
  })
}

test "someone who has left isn't counted, and has their standing again if they come back"
    with scenarios {
  play(() => {
    (tamar, (_, ana_id)) = (signed_in("tamar"), invited("ana"))
    mark(tamar, ana_id, add_song(tamar, "Suliko"), :top)
    for is_disabled in [true, false] {
      _ = tamar.send(Server.people.set_disabled(ana_id, is_disabled))
      expect tamar.send(Server.standings.repertoire())[0].voices.top.steady
        == if is_disabled { 0 } else { 1 }
    }
  })
}

test "an invitee can be marked steady, and goes when the invitation is withdrawn"
    with scenarios, test_tabs {
  play(() => {
    tamar = signed_in("tamar")
    suliko = add_song(tamar, "Suliko")
    tamar.send(Server.people.invite("Keti", "keti@example.com", :singer))
    mark(tamar, tamar.send(Server.standings.in_song(suliko))[0].singer.id, suliko, :top)

    tab = tamar.open_tab("/singers")
    tab.click("Account of Keti")
    tab.click("Withdraw the invitation")
    tab.click("Withdraw")
    expect tab.texts(css(".account-name a")) == ["Teacher"]
    expect tamar.send(Server.standings.repertoire())[0].voices.top.steady == 0
  })
}

test "making someone a teacher asks first" with scenarios, test_tabs {
  play(() => {
    ((ana, _), tab) = (invited("ana"), signed_in("tamar").open_tab("/singers"))
    for (answer, is_made_one) in [("Cancel", false), ("Yes, make them one", true)] {
      tab.click("Account of ana")
      tab.click("Make a teacher")
      tab.click(answer)
      expect is_teacher(ana) == is_made_one
    }
  })
}

test "inviting someone again doesn't bring them back if they've been disabled" with scenarios {
  play(() => {
    tamar = signed_in("tamar")
    (suliko, inviting) =
      (add_song(tamar, "Suliko"), Server.people.invite("Keti", "keti@example.com", :singer))
    tamar.send(inviting)
    _ = tamar.send(
      Server.people.set_disabled(tamar.send(Server.standings.in_song(suliko))[0].singer.id, true)
    )
    expect tamar.send(inviting) fails _
    expect tamar.send(Server.standings.in_song(suliko)).map(row => row.singer.label) == ["Teacher"]
  })
}

fn names_on_lists(teacher: TestClient, song: Str) -> List<Text> {
  teacher.send(Server.standings.in_song(song)).map(row => row.singer.label)
}

test "a change to an account that's refused puts nobody on the lists, and takes nobody off"
    with scenarios {
  play(() => {
    (tamar, (_, ana_id)) = (signed_in("tamar"), invited("ana"))
    suliko = add_song(tamar, "Suliko")
    tamar.send(Server.people.invite("Keti", "keti@example.com", :singer))
    keti_id = copy tamar.send(Server.standings.in_song(suliko))[1].singer.id
    tamar.send(Server.people.withdraw(keti_id))

    expect tamar.send(Server.people.set_disabled(keti_id, false)) fails e and e.kind is :not_found
    expect tamar.send(Server.people.withdraw(ana_id)) fails e and e.code == "in_use"
    expect tamar.send(Server.people.set_disabled(id_of(tamar), true)) fails e
      and e.kind is :forbidden
    expect names_on_lists(tamar, suliko) == ["ana", "Teacher"]
  })
}

test "inviting someone else at an invitee's address is refused, and the invitee keeps their parts"
    with scenarios {
  play(() => {
    (tamar, since) = (signed_in("tamar"), checkpoint())
    suliko = add_song(tamar, "Suliko")
    tamar.send(Server.people.invite("Keti", "family@example.com", :singer))
    code = mailed_code("family", since)
    mark(tamar, tamar.send(Server.standings.in_song(suliko))[0].singer.id, suliko, :top)

    expect tamar.send(Server.people.invite("Gio", "family@example.com", :teacher)) fails e
      and e.message.contains("already been invited as Keti")
    expect names_on_lists(tamar, suliko) == ["Keti", "Teacher"]

    // Her link still works, and her role hasn't changed.
    anonymous().send(Server.reset.set_password(code, "a-password"))
    keti = signed_in("family")
    expect not is_teacher(keti)
    expect keti.send(Server.my_parts.list())[0].voices.top is :steady
  })
}

test "inviting someone again by the same name sends a new link, and keeps their parts"
    with scenarios {
  play(() => {
    tamar = signed_in("tamar")
    suliko = add_song(tamar, "Suliko")
    tamar.send(Server.people.invite("Keti", "keti@example.com", :singer))
    mark(tamar, tamar.send(Server.standings.in_song(suliko))[0].singer.id, suliko, :top)
    wait(24h * 8)

    (keti, _) = invited("keti")
    expect names_on_lists(tamar, suliko) == ["Keti", "Teacher"]
    expect keti.send(Server.my_parts.list())[0].voices.top is :steady
  })
}

// ## Removing a teacher

fn account_at(teacher: TestClient, mailbox: Str) -> Account {
  teacher.send(Server.people.list()).first_where(it => it.email == "{mailbox}@example.com")
    else panic("nobody has that address")
}

// Eka is a teacher too. She has invited a second address of her own as a teacher, and Zaza as a
// singer. Tamar has invited Mari as a teacher, who is steady in the bass of Suliko.
fn with_invitations(first_role: Role = :teacher) -> Class {
  class = enroll()
  Class { tamar, suliko, .. } = class
  eka = class.make_eka_a_teacher()
  tamar.send(Server.people.invite("Mari", "mari@example.com", :teacher))
  mark(tamar, account_at(tamar, "mari").id, suliko, :bass)
  eka.send(Server.people.invite("Eka B", "eka.b@example.com", first_role))
  eka.send(Server.people.invite("Zaza", "zaza@example.com", :singer))
  if first_role is :singer {
    _ = eka.send(Server.people.set_role(account_at(tamar, "eka.b").id, :teacher))
  }

  class
}

test "a teacher who is removed can't get back in by a link that was open"
    with scenarios, test_tabs {
  (removal, first_role) = (each("Disable", "Make a singer"), each(Role.teacher, Role.singer))
  play(() => {
    since = checkpoint()
    Class { tamar, eka, day, .. } = with_invitations(first_role)
    tab = tamar.open_tab("/singers")
    tab.click("Account of Eka")
    tab.click(removal)

    (eka_b, mari, zaza) = (accept("eka.b", since), accept("mari", since), accept("zaza", since))
    expect eka_b.send(Server.people.set_disabled(id_of(tamar), true)) fails e
      and e.kind is :forbidden
    expect eka_b.send(Server.board.on_day(day)) fails e and e.kind is :forbidden
    expect not is_teacher(eka_b) and not is_teacher(mari) and not is_teacher(zaza)
    expect tab.texts(css(".toast")) == ["Eka B and Mari are now invited as singers. ×"]

    expect mari.send(Server.my_parts.list())[1].voices.bass is :steady
    _ = tamar.send(Server.people.set_role(id_of(mari), :teacher))
    _ = tamar.send(Server.people.set_disabled(eka.id, false))
    expect not is_teacher(eka_b) and is_teacher(mari) and not is_teacher(zaza)
  })
}

test "disabling a singer, or changing someone who's only invited, changes nobody else"
    with scenarios, test_tabs {
  (who, change) = each(("Luka", "Disable"), ("Eka B", "Make a singer"), ("Eka B", "Disable"))
  play(() => {
    since = checkpoint()
    tab = with_invitations().tamar.open_tab("/singers")
    tab.click("Account of {who}")
    tab.click(change)
    expect tab.count(css(".toast")) == 0 and is_teacher(accept("mari", since))
  })
}

test "disabling a teacher again changes no invitation, but making her a singer then does"
    with scenarios, test_tabs {
  play(() => {
    class = enroll()
    Class { tamar, eka, .. } = class
    _ = class.make_eka_a_teacher()
    _ = tamar.send(Server.people.set_disabled(eka.id, true))
    for name in ["Zaza", "Mari", "Keti"] {
      tamar.send(Server.people.invite(name, "{name}@example.com", :teacher))
    }

    expect tamar.send(Server.people.set_disabled(eka.id, true)) == []
    tab = tamar.open_tab("/singers")
    tab.click("Account of Eka")
    tab.click("Make a singer")
    expect tab.texts(css(".toast")) == ["Keti, Mari and Zaza are now invited as singers. ×"]
  })
}

test "an account that doesn't exist can't be given a role, or be disabled" with scenarios {
  play(() => {
    tamar = signed_in("tamar")
    for role in [Role.singer, Role.teacher] {
      expect tamar.send(Server.people.set_role("nobody", role)) fails e and e.kind is :not_found
    }

    expect tamar.send(Server.people.set_disabled("nobody", true)) fails e and e.kind is :not_found
  })
}

test "a teacher can't set her own role, even to the one that she has" with scenarios {
  play(() => {
    tamar = signed_in("tamar")
    giving = Server.people.set_role(id_of(tamar), each(Role.singer, Role.teacher))
    expect tamar.send(giving) fails e and e.kind is :forbidden
  })
}

// Eka is a teacher, Luka is a singer, and Keti and Mari are invited to be teachers.
type Who = eka | luka | keti | mari
type Change = invite(Role) | set_role(Role) | disable | enable | accept
type Steps = List<(Who, Change)> where it.size <= 10

// Returns false if the change isn't one that can be made to that account.
fn make_change(tamar: TestClient, account: Account, change: Change, since: Checkpoint) -> Bool {
  match change {
    :invite(role) => {
      if not account.is_invited or account.is_disabled { return false }
      tamar.send(Server.people.invite(account.name, account.email, role))
      wait(1m)
    }
    :set_role(role) => _ = tamar.send(Server.people.set_role(account.id, role))
    :disable | :enable => _ = tamar.send(Server.people.set_disabled(account.id, change is :disable))
    :accept => {
      if not account.is_invited or account.is_disabled { return false }

      // Their link has ended if they were disabled since it was sent.
      _ = accept(account.name, since) catch _ { return false }
    }
  }

  true
}

fn check_roles_through(steps: [(Who, Change)]) {
  play(() => {
    (tamar, since) = (signed_in("tamar"), checkpoint())
    ((eka, _), _) = (invited("eka", :teacher), invited("luka"))
    eka.send(Server.people.invite("keti", "keti@example.com", :teacher))
    tamar.send(Server.people.invite("mari", "mari@example.com", :teacher))
    wait(1m)
    for (who, change) in steps {
      (before, changed) = (tamar.send(Server.people.list()), account_at(tamar, who.name))
      if not make_change(tamar, changed, change, since) { continue }
      removes_a_teacher = changed.role is :teacher
        and not changed.is_invited
        and (change is :set_role(:singer) or (change is :disable and not changed.is_disabled))
      expect tamar.send(Server.people.list()).map(it => it.role) == before.map(it => {
        if it.id == changed.id and change is :invite(role) | :set_role(role) { return role }
        if it.is_invited and removes_a_teacher { Role.singer } else { it.role }
      })
    }
  })
}

test "a role changes just when a teacher chooses it, or it's an invitee's and a teacher is removed" (
  steps: Steps,
) with scenarios {
  set_time_limit(2m)

  // A draw seldom removes a teacher by itself.
  check_roles_through(steps + [(:eka, each(Change.disable, Change.set_role(:singer)))])
}

test "roles are right through every kind of change to a teacher, a singer and an invitee"
    with scenarios {
  check_roles_through([
    (:luka, :set_role(:singer)),
    (:eka, :set_role(:teacher)),
    (:keti, :disable),
    (:eka, :disable),
    (:keti, :enable),
    (:keti, :invite(:teacher)),
    (:eka, :disable),
    (:mari, :set_role(:teacher)),
    (:mari, :accept),
    (:eka, :set_role(:singer)),
    (:keti, :accept),
  ])
}

test "an invitation that's sent as its sender is removed is refused, or is to be a singer"
    with scenarios {
  is_disabling = each(true, false)
  play(() => {
    (tamar, (eka, eka_id)) = (signed_in("tamar"), invited("eka", :teacher))
    simulate(only: [], () => {
      statuses = tasks.map_index(2, i => {
        if i == 0 {
          eka.post_call(Server.people.invite("Eka B", "eka.b@example.com", :teacher)).status()
        } else if is_disabling {
          tamar.post_call(Server.people.set_disabled(eka_id, true)).status()
        } else {
          tamar.post_call(Server.people.set_role(eka_id, :singer)).status()
        }
      })

      invitees = tamar.send(Server.people.list()).filter(it => it.is_invited)
      expect statuses[1] == 200
      expect invitees.map(it => it.role) == if statuses[0] == 200 { [Role.singer] } else { [] }
    })
  })
}

test "the notice gives a shared name's address, and waits to be read, but only by that teacher"
    with scenarios, test_tabs {
  play(() => {
    (tamar, (eka, _), (keti, _)) =
      (signed_in("tamar"), invited("eka", :teacher), invited("keti", :teacher))
    eka.send(Server.people.invite("keti", "eka.b@example.com", :teacher))
    tab = tamar.open_tab("/singers")
    tab.click("Account of eka")
    tab.click("Disable")
    wait(10m)
    expect tab.texts(css(".toast")) == ["keti (eka.b@example.com) is now invited as a singer. ×"]

    _ = keti.send(Server.people.set_disabled(id_of(tamar), true))
    wait(1m)
    expect tab.is_visible("Your session has ended.") and not tab.screen().contains("eka.b@")
  })
}
