import test_tabs { css }
import server/scenarios { anonymous, checkpoint, kill, start }
import ./helpers/accounts { id_of, invited, mailed_code, signed_in }
import ./main { play }
import ./reset
import ./roles { Role }

test "the head invites a deputy, demotes them, and disables them" with scenarios, test_tabs {
  play(() => {
    (office, since) = (signed_in("head").open_tab("/"), checkpoint())
    office.click("Team")
    office.click("Invite someone")
    office.type("Their name", "ann")
    office.type("Their email", "ann@example.com")
    office.type("Their role", "head")
    office.click("Invite")
    expect office.texts(css("td .status")) == ["Invited", "Active"]
    anonymous().send(Server.reset.set_password(mailed_code("ann", since), "a-password"))

    ann = signed_in("ann")
    expect ann.send(Server.people.list()).size == 2
    office.click("Manage ann@example.com")
    office.click("Make a lawyer")
    expect ann.send(Server.people.list()) fails e and e.kind is :forbidden
    office.click("Manage ann@example.com")
    office.click("Disable")
    expect ann.send(Server.people.list()) fails e and e.kind is :signed_out
    expect office.texts(css("td .status")) == ["Disabled", "Active"]
  })
}

test "a lawyer can't invite anyone, give a role or disable an account" with scenarios, test_tabs {
  play(() => {
    ((ann, ann_id), (_, bo_id)) = (invited("ann"), invited("bo"))
    inviting = Server.people.invite("cy", "cy@example.com", :lawyer)
    expect ann.send(inviting) fails e and e.kind is :forbidden
    expect ann.send(Server.people.set_role(ann_id, :head)) fails e and e.kind is :forbidden
    expect ann.send(Server.people.set_disabled(bo_id, true)) fails e and e.kind is :forbidden
    expect not ann.open_tab("/").is_visible("Team")
  })
}

test "a head can disable another, even the first, but not themselves" with scenarios {
  play(() => {
    ((ann, ann_id), first) = (invited("ann", :head), signed_in("head"))
    ann.send(Server.people.set_disabled(id_of(ann, "head"), true))
    expect first.send(Server.people.list()) fails e and e.kind is :signed_out
    expect ann.send(Server.people.set_disabled(ann_id, true)) fails e and e.kind is :forbidden
  })
}

test "someone who is disabled can't sign in until they're enabled again" with scenarios {
  play(() => {
    ((_, ann_id), head) = (invited("ann"), signed_in("head"))
    signing_in = Server.account.sign_in("ann@example.com", "a-password")
    head.send(Server.people.set_disabled(ann_id, true))
    expect anonymous().send(signing_in) fails e and e.message == "That account has been disabled."
    head.send(Server.people.set_disabled(ann_id, false))
    expect signed_in("ann").send(Server.account.me()).name == "ann"
  })
}

test "an invitation that's withdrawn lets nobody in" with scenarios {
  play(() => {
    (head, since) = (signed_in("head"), checkpoint())
    head.send(Server.people.invite("ann", "ann@example.com", :lawyer))
    code = mailed_code("ann", since)
    head.send(Server.people.withdraw(id_of(head, "ann")))
    expect anonymous().send(Server.reset.set_password(code, "a-password")) fails e
      and e.kind is :invalid
    expect head.send(Server.people.list()).size == 1
  })
}

test "someone who has joined isn't changed by inviting them again, or by withdrawing"
    with scenarios {
  play(() => {
    ((_, ann_id), head) = (invited("ann"), signed_in("head"))
    before = head.send(Server.people.list())
    expect head.send(Server.people.invite("Amy", "ANN@example.com", :head)) fails e
      and e.kind is :invalid
    expect head.send(Server.people.withdraw(ann_id)) fails e and e.kind is :invalid
    expect head.send(Server.people.list()) == before
  })
}

test "nobody is invited under a name that's taken, even by someone who has left" with scenarios {
  play(() => {
    ((_, ann_id), head) = (invited("ann"), signed_in("head"))
    head.send(Server.people.set_disabled(ann_id, true))
    expect head.send(Server.people.invite("Ann", "lee@example.com", :lawyer)) fails e
      and e.message.contains("already has that name")
    head.send(Server.people.invite("Ann Lee", "lee@example.com", :lawyer))
  })
}

test "a head who is added by a new ADMIN_EMAIL has a name of their own" with scenarios {
  play(() => {
    kill()
    start(["ADMIN_EMAIL=next@example.com"])
    expect signed_in("next").send(Server.people.list()).map(it => it.name)
      == ["Head of Legal", "Head of Legal 2"]
  })
}

test "a head who has been removed can't come back by an invitation that they sent" with scenarios {
  play(() => {
    ((deputy, deputy_id), head, since) = (invited("deputy", :head), signed_in("head"), checkpoint())
    deputy.send(Server.people.invite("Spare", "spare@example.com", :head))
    code = mailed_code("spare", since)
    if each(true, false) {
      head.send(Server.people.set_disabled(deputy_id, true))
    } else {
      head.send(Server.people.set_role(deputy_id, :lawyer))
    }

    expect anonymous().send(Server.reset.set_password(code, "a-password")) fails e
      and e.code == "bad-link"
  })
}

type Guest = gil | hal
type Head = first | deputy

type TeamChange =
  | invite(Head, Guest, Role)
  | accept(Guest)
  | give_deputy(Role)
  | disable_deputy(Bool)
  | restart

type TeamChanges = List<TeamChange> where it.size <= 8

// The latest link that a guest was mailed.
data Link { code: Text, sender: Head, is_good: Bool = true }

data TeamModel {
  links: Map<Guest, Link> = Map(),
  joined: Set<Guest> = Set(),
  deputy_role: Role = :head,
  is_deputy_disabled: Bool = false,
}

fn TeamModel.is_head(self, head: Head) -> Bool {
  head == :first or (@deputy_role == :head and not @is_deputy_disabled)
}

fn TeamModel.invite(edit self, sender: Head, guest: Guest, role: Role) {
  if not @is_head(sender) or @joined.has(guest) { return }
  (client, since) = (signed_in(if sender == :first { "head" } else { "deputy" }), checkpoint())
  client.send(Server.people.invite(guest.name, "{guest.name}@example.com", role))
  @links[guest] = Link { code: mailed_code(guest.name, since), sender }
}

fn TeamModel.accept(edit self, guest: Guest) {
  link = @links.swap_remove(guest) else return
  reply = anonymous().post_call(Server.reset.set_password(link.code, "a-password"))
  expect reply.status() == if link.is_good { 200 } else { 400 }
  if link.is_good { @joined.add(guest) }
}

test "a link lets someone in just if its sender has been a head ever since" (changes: TeamChanges)
    with scenarios {
  play(() => {
    ((_, deputy_id), first) = (invited("deputy", :head), signed_in("head"))
    var model = TeamModel {}
    model.invite(:deputy, :gil, :lawyer)
    model.invite(:first, :hal, :lawyer)
    for change in changes + [:accept(:gil), :accept(:hal)] {
      match change {
        :invite(sender, guest, role) => model.invite(sender, guest, role)
        :accept(guest) => model.accept(guest)
        :give_deputy(role) => {
          first.send(Server.people.set_role(deputy_id, role))
          model.deputy_role = role
        }
        :disable_deputy(is_disabled) => {
          first.send(Server.people.set_disabled(deputy_id, is_disabled))
          model.is_deputy_disabled = is_disabled
        }
        :restart => {
          kill()
          start([])
        }
      }

      for guest in Guest.all {
        is_sender_a_head = model.is_head(model.links.get(guest)?.sender else continue)
        if not is_sender_a_head { model.links[guest].is_good = false }
      }
    }

    // Whoever has joined stays, and a link that has ended leaves nobody in the list.
    guests = first.send(Server.people.list()).filter_map(it => Guest.from_name(it.name))
    expect Guest.all.all(guest => guests.has(guest) == model.joined.has(guest))
  })
}
