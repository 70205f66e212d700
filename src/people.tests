import tasks
import test_tabs { css }
import server/scenarios { anonymous, checkpoint, kill, start, TestClient, wait }
import ./assignments
import ./main { play }
import ./people
import ./progress
import ./reset
import ./roles { Role }
import ./team
import ./helpers/accounts {
  accept, driver, id_of, invited, mailed_code, owner, send_invitation, signed_in,
}
import ./helpers/map_edits { junction_id }
import ./helpers/village { draw_village }

test "an owner invites another, demotes them, and disables them" with scenarios, test_tabs {
  play(() => {
    (office, since) = (owner().open_tab("/account"), checkpoint())
    office.click("People")
    office.type("Their name", "ann")
    office.type("Their email", "ann@example.com")
    office.type("Their role", "owner")
    office.click("Invite")
    anonymous().send(Server.reset.set_password(mailed_code("ann", since), "a-password"))

    ann = signed_in("ann")
    expect ann.send(Server.people.list()).size == 2
    office.click("Make ann@example.com driver")
    expect ann.send(Server.people.list()) fails e and e.kind is :forbidden
    office.click("Make ann@example.com owner")
    office.click("Make owner")
    expect ann.send(Server.people.list()).size == 2
    office.click("Disable ann@example.com")
    expect ann.send(Server.people.list()) fails e and e.kind is :signed_out
  })
}

test "a withdrawn invitation can't be used, and its address is free again"
    with scenarios, test_tabs {
  play(() => {
    (olive, since) = (owner(), checkpoint())
    draw_village(olive)
    olive.send(Server.people.invite("Ann", "ann@example.com", :driver))
    (id, code) = (id_of(olive, "ann"), mailed_code("ann", since))
    olive.send(Server.assignments.set(id, junction_id(olive, "Mill"), junction_id(olive, "Farm")))

    office = olive.open_tab("/people")
    office.click("Withdraw the invitation to ann@example.com")
    expect office.texts(css(".people small")) == ["olive@example.com"]
    expect anonymous().send(Server.reset.set_password(code, "a-password")) fails _
    expect olive.send(Server.team.overview()).drivers.is_empty()
    expect olive.send(Server.team.driver(id)) fails e and e.kind is :not_found
    expect driver("ann").send(Server.progress.mine()).assigned is none
  })
}

test "only an owner withdraws an invitation, and only until it's accepted" with scenarios {
  play(() => {
    (olive, (ann, ann_id)) = (owner(), invited("ann"))
    olive.send(Server.people.invite("Bo", "bo@example.com", :driver))
    expect ann.send(Server.people.withdraw(id_of(olive, "bo"))) fails e and e.kind is :forbidden
    expect olive.send(Server.people.withdraw(ann_id)) fails e and e.code == "in_use"
    expect olive.send(Server.people.list()).map(it => it.name) == ["Owner", "ann", "Bo"]
    expect ann.send(Server.account.me()).name == "ann"
  })
}

test "an invitation that's accepted as it's withdrawn ends up as just one of those" with scenarios {
  play(() => {
    simulate(only: [], () => {
      (olive, since) = (owner(), checkpoint())
      olive.send(Server.people.invite("Ann", "ann@example.com", :driver))
      (id, code) = (id_of(olive, "ann"), mailed_code("ann", since))
      worked = tasks.map_index(2, i => {
        reply = if i == 0 {
          anonymous().post_call(Server.reset.set_password(code, "a-password"))
        } else {
          olive.post_call(Server.people.withdraw(id))
        }

        reply.status() < 300
      })

      expect worked[0] != worked[1]
      expect olive.send(Server.people.list()).any(it => it.name == "Ann") == worked[0]
    })
  })
}

test "a driver can't invite anyone, give a role or disable anyone" with scenarios {
  play(() => {
    ((ann, ann_id), (_, bo_id)) = (invited("ann"), invited("bo"))
    inviting = Server.people.invite("cy", "cy@example.com", :driver)
    expect ann.send(inviting) fails e and e.kind is :forbidden
    expect ann.send(Server.people.set_role(ann_id, :owner)) fails e and e.kind is :forbidden
    expect ann.send(Server.people.set_disabled(bo_id, true)) fails e and e.kind is :forbidden
  })
}

test "an owner can disable another, even the first, but not themselves" with scenarios {
  play(() => {
    ((ann, ann_id), first) = (invited("ann", :owner), owner())
    _ = ann.send(Server.people.set_disabled(id_of(ann, "olive"), true))
    expect first.send(Server.people.list()) fails e and e.kind is :signed_out
    expect ann.send(Server.people.set_disabled(ann_id, true)) fails e and e.kind is :forbidden
  })
}

test "an owner who is disabled or made a driver loses the invitations that they last sent"
    with scenarios, test_tabs {
  play(() => {
    (olive, (pat, pat_id)) = (owner(), invited("pat", :owner))
    codes = [send_invitation(pat, "quin", :owner), send_invitation(pat, "rae", :driver)]
    accept(send_invitation(pat, "sam", :driver))
    _ = send_invitation(pat, "tess", :driver)
    tess_code = send_invitation(olive, "tess", :driver)
    kill()
    start([])

    office = olive.open_tab("/people")
    office.click(each("Disable pat@example.com", "Make pat@example.com driver"))
    notices = office.screen()
    expect_only_sam_and_tess_are_left(olive, codes)
    expect notices.contains("Withdrew 2 invitations that pat had sent.")
    expect office.count(css(".people li")) == 4

    is_disabled = olive.send(Server.people.list()).any(it => it.is_disabled)
    _ = olive.send(
      if is_disabled {
        Server.people.set_disabled(pat_id, false)
      } else {
        Server.people.set_role(pat_id, :owner)
      }
    )
    expect signed_in("pat").send(Server.account.me()).is_owner
    expect_only_sam_and_tess_are_left(olive, codes)
    accept(tess_code)
    expect signed_in("tess").send(Server.account.me()).name == "tess"
  })
}

fn expect_only_sam_and_tess_are_left(olive: TestClient, withdrawn_codes: [Text]) {
  for code in withdrawn_codes { expect accept(code) fails e and e.code == "bad-link" }

  expect olive.send(Server.people.list()).map(it => it.name) == ["Owner", "pat", "sam", "tess"]
  expect signed_in("sam").send(Server.account.me()).name == "sam"

  // Nobody is sent a second link within ten minutes of the first.
  wait(11m)
  since = checkpoint()
  for name in ["quin", "rae"] {
    anonymous().send(Server.reset.send_link("{name}@example.com"))
  }

  wait(1m)
  expect since.outgoing_calls("MAIL").is_empty()
}

test "an owner who is disabled while inviting, and while a link is used, leaves no way in"
    with scenarios {
  play(() => {
    simulate(only: [], () => {
      (olive, (pat, pat_id)) = (owner(), invited("pat", :owner))
      code = send_invitation(pat, "quin", :owner)
      replies = tasks.map_index(3, i => match i {
        0 => anonymous().post_call(Server.reset.set_password(code, "a-password"))
        1 => pat.post_call(Server.people.invite("rae", "rae@example.com", :owner))
        else => olive.post_call(Server.people.set_disabled(pat_id, true))
      })

      (has_joined, was_sent) = (replies[0].status() < 300, replies[1].status() < 300)
      expect replies.all(reply => reply.status() < 500)
      expect replies[2].int_at("") == [not has_joined, was_sent].count(it => it)
      everyone = olive.send(Server.people.list())
      expect everyone.all(it => not it.is_invited)
      expect everyone.any(it => it.name == "quin") == has_joined
    })
  })
}

// ## Any run of invitations and changes of owner

type Sender = pat | ray
type Guest = ann | bo | cy

type Step =
  | invite(Sender, Guest, Role)
  | accept(Guest)
  | withdraw(Guest)
  | disable_guest(Guest)
  | set_disabled(Sender, Bool)
  | set_role(Sender, Role)
  | restart

type Steps = List<Step> where it.size <= 12

// A plain model of who may get in.
data Firm {
  disabled: Set<Text> = Set(),
  demoted: Set<Sender> = Set(),
  last_senders: Map<Guest, Sender> = Map(),  // of the invitations that are waiting
  joined: Set<Guest> = Set(),
  codes: Map<Guest, Text> = Map(),  // the latest that each was sent, even if it has ended
}

fn Firm.is_active_owner(self, sender: Sender) -> Bool {
  not @disabled.has(sender.name) and not @demoted.has(sender)
}

// Takes the step on both the server and the model, and compares their answers.
fn Firm.take_step(edit self, step: Step, olive: TestClient) {
  var reported = 0
  match step {
    :invite(sender, guest, role) => {
      if not @is_active_owner(sender) or @joined.has(guest) or @disabled.has(guest.name) { return }
      @codes[guest] = send_invitation(signed_in(sender.name), guest.name, role)
      @last_senders[guest] = sender
    }
    :accept(guest) => {
      code = @codes.get(guest) else return
      reply = anonymous().post_call(Server.reset.set_password(code, "a-password"))
      may_join = @last_senders.has(guest) and not @disabled.has(guest.name)
      expect (reply.status() < 300) == may_join
      if may_join {
        @joined.add(guest)
        _ = (@last_senders.swap_remove(guest), @codes.swap_remove(guest))
      }
    }
    :withdraw(guest) => if @last_senders.swap_remove(guest) is not none {
      olive.send(Server.people.withdraw(id_of(olive, guest.name)))
    }
    :disable_guest(guest) => if @last_senders.has(guest) {
      reported = olive.send(Server.people.set_disabled(id_of(olive, guest.name), true))
      @disabled.add(guest.name)
    }
    :set_disabled(sender, is_disabled) => {
      reported = olive.send(Server.people.set_disabled(id_of(olive, sender.name), is_disabled))
      if is_disabled { @disabled.add(sender.name) } else { _ = @disabled.swap_remove(sender.name) }
    }
    :set_role(sender, role) => {
      reported = olive.send(Server.people.set_role(id_of(olive, sender.name), role))
      if role is :driver { @demoted.add(sender) } else { _ = @demoted.swap_remove(sender) }
    }
    :restart => {
      kill()
      start([])
    }
  }

  expect reported == @last_senders.count((_, sender) => not @is_active_owner(sender))
  for guest in Guest.all {
    if @last_senders.get(guest) is some(sender) and not @is_active_owner(sender) {
      _ = @last_senders.swap_remove(guest)
    }

    if not @last_senders.has(guest) { _ = @disabled.swap_remove(guest.name) }
  }
}

test "an invitation lasts just while its last sender stays an active owner" (steps: Steps)
    with scenarios {
  set_time_limit(2m)
  play(() => {
    olive = owner()
    for sender in Sender.all { _ = invited(sender.name, :owner) }
    opening: [Step] = [:invite(:pat, :ann, :owner), :invite(:ray, :bo, :driver)]
    var firm = Firm {}
    for step in opening + steps + Guest.all.map(guest => Step.accept(guest)) {
      firm.take_step(step, olive)
      everyone = olive.send(Server.people.list())
      for guest in Guest.all {
        listed = everyone.first_where(it => it.name == guest.name)
        expect (listed?.is_invited == true) == firm.last_senders.has(guest)
        expect (listed?.is_invited == false) == firm.joined.has(guest)
      }
    }
  })
}
