import test_tabs { css, open_tab }
import server/scenarios { TestClient, anonymous, checkpoint }
import ./account { mail_count, mailed_code, signed_in }
import ./main { play }
import ./people
import ./refusals { name_is_taken }
import ./reset
import ./roles { Role }

// Returns someone whom the admin has invited, and their account's id.
pub fn invited(name: Str, role: Role = :scientist, shown_as: Str? = none) -> (TestClient, Text) {
  (admin, since) = (signed_in("admin"), checkpoint())
  admin.send(Server.people.invite(shown_as else name, "{name}@example.com", role))
  anonymous().send(Server.reset.set_password(mailed_code(name, since), "a-password"))
  (signed_in(name), id_of(admin, name))
}

pub fn id_of(staff: TestClient, name: Str) -> Text {
  everyone = staff.send(Server.people.list())
  copy (everyone.first_where(it => it.email == "{name}@example.com") else panic("not listed")).id
}

test "an admin invites a facilitator, demotes them, and disables them" with scenarios, test_tabs {
  play(() => {
    (office, since) = (signed_in("admin").open_tab("/account"), checkpoint())
    office.click("People")
    office.type("Their name", "ann")
    office.type("Their email", "ann@example.com")
    office.type("Their role", "facilitator")
    office.click("Invite")
    anonymous().send(Server.reset.set_password(mailed_code("ann", since), "a-password"))

    ann = signed_in("ann")
    expect ann.send(Server.people.list()).size == 2
    office.click("Change ann@example.com")
    office.click("Make scientist")
    expect ann.send(Server.people.list()) fails e and e.kind is :forbidden
    office.click("Change ann@example.com")
    office.click("Disable")
    expect ann.send(Server.people.list()) fails e and e.kind is :signed_out
  })
}

test "facilitators can't give a role, or change their equals or an admin" with scenarios {
  play(() => {
    ((ann, _), _) = (invited("ann", :facilitator), invited("bo", :facilitator))
    inviting = Server.people.invite("cy", "cy@example.com", :facilitator)
    expect ann.send(inviting) fails e and e.kind is :forbidden
    for person in ann.send(Server.people.list()) {
      expect ann.send(Server.people.set_disabled(person.id, true)) fails e and e.kind is :forbidden
    }
  })
}

test "an admin can disable another, even the first, but not themselves" with scenarios {
  play(() => {
    ((ann, ann_id), first) = (invited("ann", :admin), signed_in("admin"))
    ann.send(Server.people.set_disabled(id_of(ann, "admin"), true))
    expect first.send(Server.people.list()) fails e and e.kind is :signed_out
    expect ann.send(Server.people.set_disabled(ann_id, true)) fails e and e.kind is :forbidden
  })
}

test "the first admin has the name that the settings give" with scenarios {
  play(() => {
    expect signed_in("admin").send(Server.account.my_name()) == "Ada"
  })
}

test "inviting someone who has already joined doesn't rename her" with scenarios {
  play(() => {
    (ann, _) = invited("ann")
    expect signed_in("admin")
      .send(Server.people.invite("bo", "ann@example.com", :scientist)) fails _
    expect ann.send(Server.account.my_name()) == "ann"
  })
}

test "inviting someone again before she accepts can correct her name" with scenarios {
  play(() => {
    admin = signed_in("admin")
    for name in ["Anne", "Ann"] {
      admin.send(Server.people.invite(name, "ann@example.com", :scientist))
    }

    expect admin.send(Server.people.list()).map(it => it.name) == ["Ada", "Ann"]
  })
}

fn invitation(name: UserName, mailbox: Str) -> calls.ExportCall<()> {
  Server.people.invite(name, "{mailbox}@example.com", :scientist)
}

fn listed_names(staff: TestClient) -> List<Text> {
  staff.send(Server.people.list()).map(it => it.name).sorted()
}

test "a name that's taken is refused on the form, even if its owner is disabled"
    with scenarios, test_tabs {
  play(() => {
    (admin, (_, ana_id)) = (signed_in("admin"), invited("ana", shown_as: "Ana Ruiz"))
    admin.send(Server.people.set_disabled(ana_id, each(false, true)))
    (tab, since) = (admin.open_tab("/people"), checkpoint())
    tab.type("Their name", " ana  RUIZ ")
    tab.type("Their email", "ruiz@example.com")
    tab.click("Invite")
    expect mail_count(since) == 0 and listed_names(admin) == ["Ada", "Ana Ruiz"]
    expect tab.is_visible(name_is_taken)
    expect tab.value("Their name") == " ana  RUIZ "
    expect tab.value("Their email") == "ruiz@example.com"

    tab.type("Their name", "Ana Ruiz (IGN)")
    tab.click("Invite")
    expect not tab.is_visible(name_is_taken)
    expect mail_count(since) == 1 and listed_names(admin) == ["Ada", "Ana Ruiz", "Ana Ruiz (IGN)"]
  })
}

test "an invitation holds its name until it's withdrawn, and a refusal ends nobody's link"
    with scenarios {
  play(() => {
    (admin, at_first) = (signed_in("admin"), checkpoint())
    admin.send(invitation("Ben Okafor", "ben"))
    admin.send(invitation("Cy Tan", "cy"))
    (bens_code, cys_code) = (mailed_code("ben", at_first), mailed_code("cy", at_first))

    since = checkpoint()
    admin.send(invitation("Ben Okafor", "ben"))
    expect mailed_code("ben", since) != bens_code
    expect admin.send(invitation("Ben Okafor", "cy")) fails e and e.message == name_is_taken
    expect mail_count(since) == 1
    anonymous().send(Server.reset.set_password(cys_code, "a-password"))
    expect signed_in("cy").send(Server.account.my_name()) == "Cy Tan"

    admin.send(Server.people.withdraw(id_of(admin, "ben")))
    admin.send(invitation("Ben Okafor", "okafor"))
    expect listed_names(admin) == ["Ada", "Ben Okafor", "Cy Tan"]
  })
}

test "an admin from the settings may share an invitee's name, who can still be invited again"
    with scenarios {
  play(() => {
    signed_in("admin").send(invitation("Ben Okafor", "ben"))
    scenarios.start(["ADMIN_EMAIL=okafor@example.com", "ADMIN_NAME=Ben Okafor"])
    admin = signed_in("okafor")
    admin.send(invitation("Ben Okafor", "Ben"))
    expect listed_names(admin) == ["Ada", "Ben Okafor", "Ben Okafor"]
    admin.send(invitation("Ben OKAFOR", "ben"))
    expect admin.send(invitation("Ben Okafor", "cy")) fails e and e.message == name_is_taken
    expect listed_names(admin) == ["Ada", "Ben OKAFOR", "Ben Okafor"]
  })
}

// Spellings that have the same `meant` are the same name.
table Spelling | typed: UserName  | meant: Str {
  plain        | "Ana Ruiz"       | "ana"
  shouted      | " ana  RUIZ "    | "ana"
  institute    | "Ana Ruiz (IGN)" | "another ana"
  admins       | "ADA"            | "ada"
}

type Mailbox = ann | bo | cy
type Step = invite(Mailbox, Spelling) | withdraw(Mailbox) | set_disabled(Mailbox, Bool) | restart
type Steps = List<Step> where it.size <= 16
data Invitee { spelling: Spelling, is_disabled: Bool = false }

test "an invitation is refused for its name exactly when another account has it" (steps: Steps)
    with scenarios {
  play(() => {
    admin = signed_in("admin")
    var invitees = Map<Mailbox, Invitee>()

    // So that even a short history has a name to clash with.
    opening: List<Step> = [:invite(:ann, :plain)]
    for step in opening + steps + [:invite(:bo, :shouted)] {
      take_step(admin, edit invitees, step)
      listed = admin.send(Server.people.list()).map(it => "{it.email} {it.name}")
      expected = invitees.map((mailbox, it) => "{mailbox.name}@example.com {it.spelling.typed}")
      expect listed.sorted() == (expected + ["admin@example.com Ada"]).sorted()
    }
  })
}

fn take_step(admin: TestClient, edit invitees: Map<Mailbox, Invitee>, step: Step) {
  match step {
    :invite(mailbox, spelling) => {
      call = invitation(spelling.typed, mailbox.name)
      is_taken = spelling is :admins
        or invitees.any((other, it) => other != mailbox and it.spelling.meant == spelling.meant)
      if invitees.get(mailbox)?.is_disabled == true {
        expect admin.send(call) fails e and e.code == "taken"
      } else if is_taken {
        expect admin.send(call) fails e and e.message == name_is_taken
      } else {
        admin.send(call)
        invitees[mailbox] = Invitee { spelling }
      }
    }
    :withdraw(mailbox) => {
      _ = invitees.swap_remove(mailbox) else return
      admin.send(Server.people.withdraw(id_of(admin, mailbox.name)))
    }
    :set_disabled(mailbox, is_disabled) => if edit invitees.get(mailbox) is some(invitee) {
      admin.send(Server.people.set_disabled(id_of(admin, mailbox.name), is_disabled))
      invitee.is_disabled = is_disabled
    }
    :restart => scenarios.start([])
  }
}

test "on a phone, the Disabled badge is clear of the name" with scenarios, test_tabs {
  set_time_limit(2m)  // This needs a layout, so it runs in Chromium.
  name = "Ann Lee"
  play(() => {
    (admin, (_, id)) = (signed_in("admin"), invited("ann", shown_as: name))
    admin.send(Server.people.set_disabled(id, true))
    tab = admin.open_tab("/people")
    tab.resize(390, 800)
    (words, badge) = (tab.bounding_box(css(".name", text: name)), tab.bounding_box(css(".badge")))
    expect badge.x > words.x + words.width
  })
}
