import calls { Edit }
import test_tabs { css, open_tab }
import server/scenarios { TestClient, anonymous, checkpoint, start }
import ./account { email_of, mailed_code, signed_in }
import ./main { play }
import ./people
import ./reset
import ../share/roles { Role }

// Returns someone whom the referee has invited, and their account's id.
pub fn invited(name: Str, role: Role = :coach, club_id: Text? = none) -> (TestClient, Text) {
  (referee, since) = (signed_in("referee"), checkpoint())
  referee.send(Server.people.invite(name, email_of(name), role, club_id))
  anonymous().send(Server.reset.set_password(mailed_code(name, since), "a-password"))
  (signed_in(name), id_of(referee, name))
}

fn id_of(staff: TestClient, name: Str) -> Text {
  everyone = staff.send(Server.people.list())
  copy (everyone.first_where(it => it.email == email_of(name)) else panic("not listed")).id
}

test "the referee invites another, demotes them, and disables them" with scenarios, test_tabs {
  play(() => {
    (desk, since) = (signed_in("referee").open_tab("/"), checkpoint())
    desk.click("People")
    desk.type("Their name", "ann")
    desk.type("Their email", "ann@example.com")
    desk.type("Their role", "Referee")
    desk.click("Invite")
    anonymous().send(Server.reset.set_password(mailed_code("ann", since), "a-password"))

    ann = signed_in("ann")
    expect ann.send(Server.people.list()).size == 2
    desk.type("Role of ann@example.com", "Timing operator")
    expect ann.send(Server.account.me()).role is :referee
    desk.click("Save ann@example.com")
    expect ann.send(Server.people.list()) fails e and e.kind is :forbidden
    desk.click("Disable ann@example.com")
    expect ann.send(Server.people.list()) fails e and e.kind is :signed_out
  })
}

test "deleting an invitation ends its link, and frees its name" with scenarios, test_tabs {
  play(() => {
    (referee, since) = (signed_in("referee"), checkpoint())
    referee.send(Server.people.invite("Ann", email_of("Ann"), :coach))
    (code, tab) = (mailed_code("Ann", since), referee.open_tab("/people"))
    tab.click("Delete ann@example.com")
    expect tab.texts(css(".person small")) == ["referee@example.com"]
    expect anonymous().send(Server.reset.set_password(code, "a-password")) fails e
      and e.message == "This link has been used or has expired."

    referee.send(Server.people.invite("Ann", "lee@example.com", :operator))
    expect referee.send(Server.people.list())
      .any(it => it.name == "Ann" and it.email == "lee@example.com" and it.duty.role is :operator)
  })
}

test "an operator can't invite anyone, change an account or take another name" with scenarios {
  play(() => {
    ((ann, ann_id), (_, bo_id)) = (invited("ann", :operator), invited("bo"))
    inviting = Server.people.invite("cy", "cy@example.com", :coach)
    expect ann.send(inviting) fails e and e.kind is :forbidden
    promotion =
      Edit.of(Duty { role: :operator, club_id: none }, Duty { role: :referee, club_id: none })
    expect ann.send(Server.people.set_duty(ann_id, promotion)) fails e and e.kind is :forbidden
    expect ann.send(Server.people.set_disabled(bo_id, true)) fails e and e.kind is :forbidden
    expect ann.send(Server.account.rename(Edit.of("ann", "Ruth"))) fails e and e.kind is :forbidden
  })
}

test "a referee can disable another, even the first, but not themselves" with scenarios {
  play(() => {
    ((ann, ann_id), first) = (invited("ann", :referee), signed_in("referee"))
    ann.send(Server.people.set_disabled(id_of(ann, "referee"), true))
    expect first.send(Server.people.list()) fails e and e.kind is :signed_out
    expect ann.send(Server.people.set_disabled(ann_id, true)) fails e and e.kind is :forbidden
  })
}

test "the first referee chooses the name that they sign with" with scenarios, test_tabs {
  play(() => {
    referee = signed_in("referee")
    desk = referee.open_tab("/account")
    desk.type("The name that you sign with", "Ruth Okafor")
    desk.click("Save name")
    expect referee.send(Server.account.me()).name == "Ruth Okafor"
  })
}

test "one referee can't sign under another's name" with scenarios {
  play(() => {
    (ruth, _) = invited("Ruth", :referee)
    expect ruth.send(Server.account.rename(Edit.of("Ruth", "Meet referee"))) fails e
      and e.message.starts_with("Someone else already has that name.")
  })
}

test "nobody is invited under a name that's taken, but an invitation can be sent again"
    with scenarios {
  play(() => {
    referee = signed_in("referee")
    for _ in 0..2 {
      referee.send(Server.people.invite("Ann Lee", "ann@example.com", :coach))
    }

    expect referee.send(Server.people.invite("ann  lee", "lee@example.com", :operator)) fails e
      and e.message.starts_with("Someone else already has that name.")
    expect referee.send(Server.people.list()).size == 2
  })
}

test "a referee who is added to recover the register gets a name of their own" with scenarios {
  play(() => {
    start(["ADMIN_EMAIL=spare@example.com"])
    expect signed_in("spare").send(Server.account.me()).name == "Meet referee 2"
  })
}
