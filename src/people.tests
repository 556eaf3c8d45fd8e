import tasks
import test_tabs { css, open_tab }
import server/scenarios { TestClient, anonymous, checkpoint }
import ./account { mailed_code, signed_in }
import ./main { play }
import ./people
import ./reset
import ./roles { Role }
import ./room { log_of }
import ./shelves

// Returns someone whom the admin has invited, and their account's id.
pub fn invited(name: Str, role: Role = :counter, shown_as: Str? = none) -> (TestClient, Text) {
  (admin, since) = (signed_in("admin"), checkpoint())
  admin.send(Server.people.invite(shown_as else name, "{name}@example.com", role))
  anonymous().send(Server.reset.set_password(mailed_code(name, since), "a-password"))
  (signed_in(name), id_of(admin, name))
}

pub fn id_of(staff: TestClient, name: Str) -> Text {
  everyone = staff.send(Server.people.list())
  copy (everyone.first_where(it => it.email == "{name}@example.com") else panic("not listed")).id
}

test "an admin invites a counter, promotes them, and disables them" with scenarios, test_tabs {
  play(() => {
    (office, since) = (signed_in("admin").open_tab("/account"), checkpoint())
    office.click("People")
    office.type("Their name", "ann")
    office.type("Their email", "ann@example.com")
    office.click("Invite")
    anonymous().send(Server.reset.set_password(mailed_code("ann", since), "a-password"))

    ann = signed_in("ann")
    expect ann.send(Server.people.list()) fails e and e.kind is :forbidden
    office.click("Make ann@example.com supervisor")
    office.click("Promote")
    expect ann.send(Server.people.list()).size == 2
    expect not office.is_visible("Make ann@example.com counter")
    office.click("Disable ann@example.com")
    expect ann.send(Server.people.list()) fails e and e.kind is :signed_out
  })
}

test "a supervisor can't give a role, or change their equals or an admin" with scenarios {
  play(() => {
    ((ann, _), _) = (invited("ann", :supervisor), invited("bo", :supervisor))
    inviting = Server.people.invite("cy", "cy@example.com", :supervisor)
    expect ann.send(inviting) fails e and e.kind is :forbidden
    for person in ann.send(Server.people.list()) {
      expect ann.send(Server.people.set_disabled(person.id, true)) fails e and e.kind is :forbidden
    }
  })
}

test "an admin can disable another, even the first, but not themselves" with scenarios {
  play(() => {
    ((ann, ann_id), first) = (invited("ann", :admin), signed_in("admin"))
    ann.send(Server.people.set_disabled(id_of(ann, "admin"), true))
    expect first.send(Server.people.list()) fails e and e.kind is :signed_out
    expect ann.send(Server.people.set_disabled(ann_id, true)) fails e and e.kind is :forbidden
  })
}

test "a supervisor can't be made a counter, even by a second invitation" with scenarios {
  play(() => {
    (admin, (sue, sue_id)) = (signed_in("admin"), invited("sue", each(Role.supervisor, :admin)))
    expect admin.send(Server.people.set_role(sue_id, :counter)) fails e
      and e.message.contains("can't be made a counter")
    expect admin.send(Server.people.invite("sue", "sue@example.com", :counter)) fails _
    expect sue.send(Server.account.me()).role is not :counter
  })
}

test "two admins who promote the same counter make them a supervisor" with scenarios, test_tabs {
  play(() => {
    (admin, (ann, ann_id)) = (signed_in("admin"), invited("ann"))
    tab = admin.open_tab("/people")
    tab.click("Make ann@example.com supervisor")
    invited("al", :admin).0.send(Server.people.set_role(ann_id, :supervisor))
    expect scenarios.becomes_true(1m, () => tab.screen().contains("ann@example.com · supervisor"))
    tab.click("Promote")
    expect ann.send(Server.account.me()).role is :supervisor
  })
}

// ## Names

fn invite_at(staff: TestClient, name: Str, mailbox: Str) {
  staff.send(Server.people.invite(name, "{mailbox}@example.com", :counter))
}

fn names_of_all(staff: TestClient) -> List<Text> {
  staff.send(Server.people.list()).map(it => it.name)
}

test "a name is taken until its invitation is withdrawn" with scenarios, test_tabs {
  play(() => {
    (admin, at_first) = (signed_in("admin"), checkpoint())
    invite_at(admin, "Ann Lee", "ann")
    first_code = mailed_code("ann", at_first)

    (tab, since, log) = (admin.open_tab("/people"), checkpoint(), log_of(admin))
    tab.type("Their name", "ann  lee")
    tab.type("Their email", "ann2@example.com")
    tab.click("Invite")
    expect tab.is_visible(
      "There's already someone named Ann Lee. Add an initial to tell them apart."
    )
    scenarios.wait(1m)
    expect names_of_all(admin) == ["Admin", "Ann Lee"]
    expect since.outgoing_calls("MAIL ann2@example.com").is_empty()
    expect log_of(admin) == log

    invite_at(admin, "Ann Lee", "ann")
    expect mailed_code("ann", since) != first_code
    admin.send(Server.people.withdraw(id_of(admin, "ann")))
    invite_at(admin, "Ann Lee", "ann2")
    expect admin.send(Server.people.list()).map(it => it.email)
      == ["admin@example.com", "ann2@example.com"]
  })
}

test "an active or a disabled account keeps its name, even from someone who is invited again"
    with scenarios {
  play(() => {
    (admin, (_, ann_id), since) = (signed_in("admin"), invited("ann"), checkpoint())
    admin.send(Server.people.set_disabled(ann_id, each(false, true)))
    invite_at(admin, "Bo", "bo")
    code = mailed_code("bo", since)
    expect invite_at(admin, each("Ann", "ADMIN"), each("cy", "bo")) fails e
      and e.message.ends_with("Add an initial to tell them apart.")
    expect names_of_all(admin) == ["Admin", "ann", "Bo"]

    // The refusal hasn't ended the link that Bo already had.
    anonymous().send(Server.reset.set_password(code, "a-password"))
  })
}

test "two people's names clash just when two shelves' would" with scenarios {
  play(() => {
    admin = signed_in("admin")
    (first, second) = each(
      ("Ann Lee-Li", " ANN\u{a0}lee\u{2013}li"),
      ("Ann Lee-Li", "Ann Le\u{200b}e-Li"),
      ("Ann Lee-Li", "Ann B. Lee-Li"),
      ("René", "Rene\u{301}"),
      ("René", "Rene"),
      ("Weiß", "WEIẞ"),
    )

    admin.send(Server.shelves.add(first))
    invite_at(admin, first, "one")
    expect admin.post_call(Server.people.invite(second, "two@example.com", :counter)).status()
      == admin.post_call(Server.shelves.add(second)).status()
  })
}

test "of two people who are invited under one name at once, one is refused" with scenarios {
  play(() => {
    staff = [signed_in("admin"), invited("sue", :supervisor).0]
    replies = simulate(only: [], () => tasks.map_index(2, i => {
      staff[i].post_call(Server.people.invite("Ann", "ann{i}@example.com", :counter))
    }))

    expect replies.map(reply => reply.status()).sorted() == [200, 400]
    expect names_of_all(staff[0]) == ["Admin", "sue", "Ann"]
  })
}

test "an admin who is added at startup may share a name, and both accounts work" with scenarios {
  play(() => {
    invite_at(signed_in("admin"), "Dana", "dana")
    scenarios.start(["ADMIN_NAME=Dana", "ADMIN_EMAIL=boss@example.com"])
    scenarios.wait(1m)
    (boss, since) = (signed_in("boss"), checkpoint())
    expect names_of_all(boss) == ["Admin", "Dana", "Dana"]
    expect invite_at(boss, "Dana", "third") fails e and e.message.contains("Add an initial")

    invite_at(boss, "Dana", "dana")
    anonymous().send(Server.reset.set_password(mailed_code("dana", since), "a-password"))
    expect signed_in("dana").send(Server.account.me()).name == "Dana"
  })
}

// ## The log

test "the log says who gave and took away access, and when" with scenarios, test_tabs {
  play(() => {
    (dana, since) = (invited("dana", :admin).0, checkpoint())
    invite_at(dana, "Cy", "cy")
    anonymous().send(Server.reset.set_password(mailed_code("cy", since), "a-password"))
    cy_id = id_of(dana, "cy")
    scenarios.wait(24h)
    dana.send(Server.people.set_role(cy_id, :supervisor))
    for is_disabled in [true, false, false] {
      dana.send(Server.people.set_disabled(cy_id, is_disabled))
    }

    expect dana.send(Server.people.set_role(cy_id, :counter)) fails _
    tab = dana.open_tab("/log")
    expect tab.texts(css(".log span")) == [
      "Enabled Cy (cy@example.com).",
      "Disabled Cy (cy@example.com).",
      "Made Cy (cy@example.com) a supervisor.",
      "Invited Cy (cy@example.com) as a counter.",
      "Invited dana (dana@example.com) as an admin.",
    ]
    expect tab.texts(css(".log small")).map(it => Text(it.cut(',').0))
      == ["dana · Mar 2", "dana · Mar 2", "dana · Mar 2", "dana · Mar 1", "Admin · Mar 1"]
  })
}

test "an invitation that's sent again or withdrawn is logged" with scenarios {
  play(() => {
    admin = signed_in("admin")
    for _ in 0..2 { invite_at(admin, "Cy", "cy") }
    admin.send(Server.people.invite("Cy Lee", "cy@example.com", :supervisor))
    withdrawing = Server.people.withdraw(id_of(admin, "cy"))
    admin.send(withdrawing)
    expect admin.send(withdrawing) fails _
    invite_at(admin, "Cy", "cy")
    expect log_of(admin) == [
      "Admin: Invited Cy (cy@example.com) as a counter.",
      "Admin: Invited Cy (cy@example.com) again as a counter.",
      "Admin: Invited Cy Lee (cy@example.com) again as a supervisor.",
      "Admin: Withdrew the invitation to Cy Lee (cy@example.com).",
      "Admin: Invited Cy (cy@example.com) as a counter.",
    ]
  })
}

type Request = invite(Role) | withdraw | set_role(Role) | set_disabled(Bool)
data Step { is_by_admin: Bool, is_about_ann: Bool, request: Request }
type Steps = List<Step> where it.size <= 8

test "each request that invites someone or changes their access logs one entry, and no other does" (
  steps: Steps,
) with scenarios {
  set_time_limit(5m)
  play(() => {
    // Ann has joined, and Cy never does.
    (admin, (sue, _), _) = (signed_in("admin"), invited("sue", :supervisor), invited("ann"))
    invite_at(admin, "cy", "cy")
    for step in steps {
      (staff, author) = if step.is_by_admin { (copy admin, "Admin") } else { (copy sue, "sue") }
      name = if step.is_about_ann { "ann" } else { "cy" }
      (before, earlier) = (admin.send(Server.people.list()), log_of(admin))
      id = before.first_where(it => it.name == name)?.id else "gone"
      reply = match step.request {
        :invite(role) => staff.post_call(Server.people.invite(name, "{name}@example.com", role))
        :withdraw => staff.post_call(Server.people.withdraw(id))
        :set_role(role) => staff.post_call(Server.people.set_role(id, role))
        :set_disabled(is_disabled) => staff.post_call(Server.people.set_disabled(id, is_disabled))
      }

      expect reply.status() < 500
      (after, added) = (admin.send(Server.people.list()), log_of(admin)[earlier.size..])
      has_invited = step.request is :invite(_) and reply.status() == 200
      expect added.size == if has_invited or after != before { 1 } else { 0 }
      for entry in added {
        expect entry.starts_with("{author}: ") and entry.contains("{name} ({name}@example.com)")
        if after.first_where(it => it.name == name) is some(person)
            and step.request is :invite(_) | :set_role(_) {
          expect entry.ends_with(" {person.role.name}.")
        }
      }
    }
  })
}
