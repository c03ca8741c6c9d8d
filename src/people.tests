import tasks
import test_tabs { becomes_true, css }
import server/scenarios { anonymous, checkpoint, kill, start }
import ./helpers {
  accepts, address_of, id_of, invite, invited, joined, mailed_code, post_order, set_enabled,
  signed_in,
}
import ./main { play }
import ./orders
import ./roles { Role }

test "an admin invites another, demotes them, and disables them" with scenarios, test_tabs {
  play(() => {
    (office, since) = (signed_in("admin").open_tab("/"), checkpoint())
    office.click("People")
    office.type("Their name or company", "Lee")
    office.type("Their email", "lee@example.com")
    office.type("Their role", "admin")
    office.click("Invite")
    expect accepts(mailed_code("Lee", since))

    lee = signed_in("Lee")
    expect lee.send(Server.people.list()).size == 2
    office.click("Change lee@example.com")
    office.click("Make purchaser")
    office.click("Change role")
    expect lee.send(Server.account.me()).role is :purchaser
    office.click("Change lee@example.com")
    office.click("Disable")
    expect lee.send(Server.people.list()) fails e and e.kind is :signed_out
  })
}

test "a newcomer sees the board once a purchaser approves them" with scenarios, test_tabs {
  play(() => {
    newcomer = joined("mal")
    tab = newcomer.open_tab("/")
    expect tab.has_text(css("main"), "once a purchaser has approved your account")
    expect newcomer.send(Server.people.approve(id_of(signed_in("admin"), "mal"))) fails e
      and e.kind is :forbidden

    office = invited("Pat", :purchaser).0.open_tab("/people")
    expect office.is_visible("1 new")
    office.click("Approve mal")
    expect not office.is_visible("1 new")
    expect becomes_true(15s, () => tab.is_visible("No orders are open."))
    expect not tab.is_visible("People")
    expect newcomer.send(Server.people.list()) fails e and e.kind is :forbidden
  })
}

test "someone who is turned away sees no order, and enabling them only has them wait again"
    with scenarios, test_tabs {
  play(() => {
    (kim, mal) = (invited("Kim", :purchaser).0, joined("Mal"))
    (number, office) = (post_order(kim), kim.open_tab("/people"))
    office.click("Turn away Mal")
    expect not office.is_visible("Waiting for approval") and not office.is_visible("1 new")
    expect office.texts(css("tr:has(.badge) :is(small, .row)"))
      == ["mal@example.com", "waiting Disabled"]
    expect mal.send(Server.orders.get(number)) fails e and e.kind is :signed_out
    signing_in = Server.account.sign_in(address_of("Mal"), "a-password")
    expect anonymous().send(signing_in) fails e and e.kind is :forbidden

    office.click("Change mal@example.com")
    office.click("Enable")
    expect office.is_visible("Approve Mal") and not office.is_visible("Disabled")
    back = signed_in("Mal")
    expect back.send(Server.account.me()).role is :waiting
    expect back.send(Server.orders.get(number)) fails e and e.kind is :forbidden
  })
}

const turned_away = "mal@example.com has been turned away, and must be enabled first."

test "an approval from a stale screen doesn't let in someone who has been turned away"
    with scenarios, test_tabs {
  play(() => {
    (ada, kim, mal) = (signed_in("admin"), invited("Kim", :purchaser).0, joined("Mal"))
    (number, id, office) = (post_order(kim), id_of(ada, "Mal"), ada.open_tab("/people"))
    kim.open_tab("/people").click("Turn away Mal")
    office.click("Approve Mal")
    expect office.has_text(css("body"), turned_away)
    for role in Role.all {
      expect ada.send(Server.people.set_role(id, role)) fails e and e.message == turned_away
    }

    expect mal.send(Server.orders.get(number)) fails e and e.kind is :signed_out
    signing_in = Server.account.sign_in(address_of("Mal"), "a-password")
    expect anonymous().send(signing_in) fails e and e.kind is :forbidden

    set_enabled(kim, "Mal", true)
    back = signed_in("Mal")
    expect back.send(Server.account.me()).role is :waiting
    expect back.send(Server.orders.get(number)) fails e and e.kind is :forbidden
    ada.send(Server.people.approve(id))
    expect back.send(Server.orders.get(number)).number == number
  })
}

test "turning someone away from a stale screen, once they're approved, leaves a disabled supplier"
    with scenarios, test_tabs {
  play(() => {
    (ada, kim, _) = (signed_in("admin"), invited("Kim", :purchaser).0, joined("Mal"))
    office = kim.open_tab("/people")
    ada.send(Server.people.approve(id_of(ada, "Mal")))
    office.click("Turn away Mal")
    expect office.texts(css("tr:has(.badge) :is(small, .row)"))
      == ["mal@example.com", "supplier Disabled"]
  })
}

test "if someone is approved just as they're turned away, they have a role only if that was first"
    with scenarios {
  play(() => {
    (ada, kim, _) = (signed_in("admin"), invited("Kim", :purchaser).0, joined("Mal"))
    id = id_of(ada, "Mal")
    calls_made = [
      ada.new_call(Server.people.approve(id)),
      kim.new_call(Server.people.set_disabled(id, true)),
    ]
    replies = simulate(only: [], () => tasks.map_index(2, i => calls_made[i].send()))
    expect replies[0].status() < 300 or replies[0].contains(turned_away)
    expect ada.send(Server.people.list()).filter(it => it.is_disabled).map(it => it.role)
      == [if replies[0].status() < 300 { Role.supplier } else { Role.waiting }]
  })
}

test "an admin is warned of what the role that they're giving rules out" with scenarios, test_tabs {
  role = each(Role.all.filter(it => Role.waiting.may_become(it)))
  play(() => {
    (_, office) = (joined("mal"), signed_in("admin").open_tab("/people"))
    office.click("Change mal@example.com")
    office.click("Make {role.name}")
    expect office.has_text(css("dialog"), "never become purchasers") == (role is :supplier)
    expect office.has_text(css("dialog"), "never become suppliers") == (role is not :supplier)
  })
}

test "not even an admin can move an account to the other side" with scenarios {
  play(() => {
    (ada, (_, supplier), (_, purchaser)) =
      (signed_in("admin"), invited("ann"), invited("Pat", :purchaser))
    for call in [
      Server.people.set_role(supplier, :purchaser),
      Server.people.set_role(supplier, :admin),
      Server.people.set_role(supplier, :waiting),
      Server.people.set_role(purchaser, :supplier),
      Server.people.set_role(purchaser, :waiting),
      Server.people.approve(purchaser),
    ] {
      expect ada.send(call) fails e and e.message.contains("can't change sides")
    }

    expect invite(ada, "ann", :purchaser) fails _
    expect signed_in("ann").send(Server.account.me()).role is :supplier
  })
}

test "inviting someone again doesn't move them to the other side, but withdrawing lets them start over"
    with scenarios {
  (first, second) = each((Role.supplier, Role.purchaser), (Role.purchaser, Role.supplier))
  play(() => {
    ada = signed_in("admin")
    _ = invite(ada, "Sam", first)
    old_code = invite(ada, "Sam", first)
    expect invite(ada, "Sam", second) fails e and e.message.contains("can't change sides")

    ada.send(Server.people.withdraw(id_of(ada, "Sam")))
    expect ada.send(Server.people.list()).map(it => it.name) == ["Admin"]
    expect not accepts(old_code)
    (sam, sam_id) = invited("Sam", second)
    expect sam.send(Server.account.me()).role == second
    expect ada.send(Server.people.withdraw(sam_id)) fails _
    expect sam.send(Server.account.me()).name == "Sam"
  })
}

test "naming a supplier in ADMIN_EMAIL doesn't make them an admin" with scenarios {
  play(() => {
    _ = invited("ann")
    kill()
    start(["ADMIN_EMAIL=ann@example.com"])
    expect signed_in("ann").send(Server.account.me()).role is :supplier
  })
}

test "a purchaser can't appoint another, or change their equals or an admin" with scenarios {
  play(() => {
    ((kim, _), _) = (invited("Kim", :purchaser), invited("Pat", :purchaser))
    expect invite(kim, "Tess", :purchaser) fails e and e.kind is :forbidden
    for person in kim.send(Server.people.list()) {
      expect kim.send(Server.people.set_disabled(person.id, true)) fails e and e.kind is :forbidden
    }
  })
}

test "someone of any role who is enabled signs in again, as they were" with scenarios {
  role = each(Role.all)
  play(() => {
    ada = signed_in("admin")
    me = (if role is :waiting { joined("Sam") } else { invited("Sam", role).0 }).send(
      Server.account.me()
    )
    everyone = ada.send(Server.people.list())
    set_enabled(ada, "Sam", false)
    signing_in = Server.account.sign_in(address_of("Sam"), "a-password")
    expect anonymous().send(signing_in) fails e and e.kind is :forbidden
    set_enabled(ada, "Sam", true)
    expect signed_in("Sam").send(Server.account.me()) == me
    expect ada.send(Server.people.list()) == everyone
  })
}

test "an admin can disable another, even the first, but not themselves" with scenarios {
  play(() => {
    ((lee, lee_id), ada) = (invited("Lee", :admin), signed_in("admin"))
    lee.send(Server.people.set_disabled(id_of(lee, "admin"), true))
    expect ada.send(Server.people.list()) fails e and e.kind is :signed_out
    expect lee.send(Server.people.set_disabled(lee_id, true)) fails e and e.kind is :forbidden
  })
}
