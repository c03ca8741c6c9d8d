// An invitation to be a purchaser or an admin lasts only as long as its sender is an enabled admin.
import calls
import tasks
import server/scenarios { TestClient, anonymous, checkpoint, kill, set_peer, start, wait }
import ./helpers {
  accepts, add_to, address_of, id_of, invite, invited, listed_for, post_for, set_enabled, signed_in,
  works,
}
import ./main { play }
import ./reset
import ./roles { Role }

with scenarios

fn names_listed(staff: TestClient) -> List<Text> {
  staff.send(Server.people.list()).map(it => it.name).sorted()
}

type Way = disabling | demoting

fn set_in_office(admin: TestClient, name: Str, way: Way, is_in_office: Bool) {
  role: Role = if is_in_office { :admin } else { :purchaser }
  match way {
    :disabling => set_enabled(admin, name, is_in_office)
    :demoting => admin.send(Server.people.set_role(id_of(admin, name), role))
  }
}

test "an admin who is disabled or demoted loses their invitations, except those to suppliers" {
  way = each(Way.all)
  play(() => {
    (ada, lee, kim) = (signed_in("admin"), invited("Lee", :admin).0, invited("Kim", :purchaser).0)
    _ = invited("Harlow")
    number = post_for(kim, ["Harlow"], open_for: 20m)
    (sam, tess) = (invite(lee, "Sam", :admin), invite(lee, "Tess", :purchaser))
    uma = invite(lee, "Uma", :supplier)
    expect accepts(invite(lee, "Vic", :purchaser))
    add_to(kim, number, ["Uma"])
    kill()
    start([])

    set_in_office(ada, "Lee", way, false)
    expect not accepts(sam) and not accepts(tess)
    expect names_listed(ada) == ["Admin", "Harlow", "Kim", "Lee", "Uma", "Vic"]
    wait(11m)  // Nobody is sent two links within ten minutes.
    since = checkpoint()
    for name in ["Sam", "Tess"] { anonymous().send(Server.reset.send_link(address_of(name))) }
    wait(1m)
    for name in ["Sam", "Tess"] { expect since.outgoing_calls("MAIL {address_of(name)}") == [] }
    expect signed_in("Vic").send(Server.account.me()).role is :purchaser
    expect accepts(uma) and listed_for(signed_in("Uma")) == [number]

    set_in_office(ada, "Lee", way, true)
    expect not accepts(sam)
  })
}

test "an ex-admin's invitation ends even if it's disabled, or its mail is still held up" {
  play(() => {
    (ada, lee) = (signed_in("admin"), invited("Lee", :admin).0)
    _ = invite(lee, "Sam", :admin)
    set_enabled(ada, "Sam", false)
    set_peer("smtp", :down)
    lee.send(Server.people.invite("Tess", address_of("Tess"), :purchaser))
    wait(5s)
    set_enabled(ada, "Lee", false)
    since = checkpoint()
    set_peer("smtp", :ok)
    wait(30m)
    expect names_listed(ada) == ["Admin", "Lee"] and since.outgoing_calls("MAIL") == []
  })
}

test "someone whom a purchaser invited with no role is only appointed once an admin invites them" {
  play(() => {
    (ada, kim) = (signed_in("admin"), invited("Kim", :purchaser).0)
    _ = invite(kim, "Sam", :waiting)
    expect ada.send(Server.people.set_role(id_of(ada, "Sam"), :admin)) fails e
      and e.message.ends_with("invite them again.")
    expect accepts(invite(ada, "Sam", :admin))
    expect signed_in("Sam").send(Server.account.me()).role is :admin
  })
}

test "whether an ex-admin's invitation stands goes by the role that its guest has by then" {
  play(() => {
    (ada, lee, kim) = (signed_in("admin"), invited("Lee", :admin).0, invited("Kim", :purchaser).0)
    tess = invite(lee, "Tess", :purchaser)
    (uma, sam) = (invite(lee, "Uma", :waiting), invite(lee, "Sam", :waiting))
    ada.send(Server.people.set_role(id_of(ada, "Tess"), :admin))
    kim.send(Server.people.approve(id_of(kim, "Uma")))
    set_enabled(ada, "Lee", false)
    expect names_listed(ada) == ["Admin", "Kim", "Lee", "Sam", "Uma"] and not accepts(tess)
    expect accepts(uma) and signed_in("Uma").send(Server.account.me()).role is :supplier

    appointing = Server.people.set_role(id_of(ada, "Sam"), :purchaser)
    expect ada.send(appointing) fails e
      and e.message == "Their invitation isn't from an enabled admin, so invite them again."
    expect accepts(sam)
    ada.send(appointing)
    expect signed_in("Sam").send(Server.account.me()).role is :purchaser
  })
}

test "an invitation belongs to whoever last sent it" {
  (is_last_by_lee, role) = (each(false, true), each(Role.purchaser, :admin))
  play(() => {
    (ada, lee) = (signed_in("admin"), invited("Lee", :admin).0)
    _ = invite(if is_last_by_lee { ada } else { lee }, "Tess", role)
    code = invite(if is_last_by_lee { lee } else { ada }, "Tess", role)
    set_enabled(ada, "Lee", false)
    expect accepts(code) == not is_last_by_lee
    if not is_last_by_lee {
      expect signed_in("Tess").send(Server.account.me()).role == role
    }
  })
}

test "someone who accepts just as their sender is disabled has an account only if they were first" {
  play(() => {
    (ada, (lee, lee_id)) = (signed_in("admin"), invited("Lee", :admin))
    calls_made = [
      anonymous().new_call(Server.reset.set_password(invite(lee, "Sam", :admin), "a-password")),
      ada.new_call(Server.people.set_disabled(lee_id, true)),
    ]

    replies = simulate(only: [], () => tasks.map_index(2, i => calls_made[i].send()))
    expect replies[1].status() < 300
    if replies[0].status() < 300 {
      expect signed_in("Sam").send(Server.account.me()).role is :admin
    } else {
      expect replies[0].contains("bad-link") and names_listed(ada) == ["Admin", "Lee"]
    }
  })
}

test "an invitation that's sent just as its sender is disabled or demoted doesn't outlast them" {
  way = each(Way.all)
  play(() => {
    (ada, (lee, lee_id)) = (signed_in("admin"), invited("Lee", :admin))
    calls_made = [
      lee.new_call(Server.people.invite("Sam", address_of("Sam"), :purchaser)),
      ada.new_call(match way {
        :disabling => Server.people.set_disabled(lee_id, true)
        :demoting => Server.people.set_role(lee_id, :purchaser)
      }),
    ]

    _ = simulate(only: [], () => tasks.map_index(2, i => calls_made[i].send()))
    expect names_listed(ada) == ["Admin", "Lee"]
  })
}

// ## Against a plain model

type Sender = lee | max
type Guest = sam | tess

// The page doesn't offer to invite someone as a newcomer, but a caller can.
type Step =
  | invite(Sender, Guest, Role)
  | give(Guest, Role)
  | accept(Guest)
  | switch(Sender, Way)
  | withdraw(Guest)
  | restart

type Steps = List<Step> where 4 <= it.size <= 14

data Sent { sender: Sender, role: Role, code: Text, is_accepted: Bool = false }

fn is_buyer(role: Role) -> Bool { role is :purchaser | :admin }

const refusals: List<calls.CallErrorKind> = [:invalid, :forbidden, :not_found, :signed_out]

test "whatever happens, only an enabled admin's invitation makes a purchaser or an admin" (
  steps: Steps,
) {
  set_time_limit(2m)
  (first_role, last_way) = (each(Role.waiting, :purchaser, :admin), each(Way.all))
  play(() => {
    (ada, senders, guests) = (signed_in("admin"), ["Lee", "Max"], ["Sam", "Tess"])
    var clients = senders.map(name => invited(name, :admin).0)
    var is_enabled = [true, true], is_admin = [true, true]
    var model: List<Sent?> = [none, none]
    ending = Sender.all.map(sender => Step.switch(sender, last_way))
    for step in [Step.invite(:lee, :sam, first_role)] + steps + ending {
      match step {
        :invite(sender, guest, role) => {
          var code = ""
          if works(refusals, () => code = invite(clients[Int(sender)], guests[Int(guest)], role)) {
            model[Int(guest)] = Sent { sender, role, code }
          }
        }
        :give(guest, role) => if edit model[Int(guest)] is some(sent) {
          id = id_of(ada, guests[Int(guest)])
          is_backed = is_enabled[Int(sent.sender)] and is_admin[Int(sent.sender)]
          is_given = works(refusals, () => ada.send(Server.people.set_role(id, role)))
          expect is_given
            == ((sent.role == role or sent.role.may_become(role))
              and (sent.is_accepted or is_backed or not is_buyer(role)))
          if is_given { sent.role = role }
        }
        :accept(guest) => if edit model[Int(guest)] is some(sent) and not sent.is_accepted {
          expect accepts(sent.code)
          sent.is_accepted = true
        }
        :switch(sender, way) => {
          at = Int(sender)
          edit is_on = if way is :disabling { is_enabled[at] } else { is_admin[at] }
          is_on = not is_on
          set_in_office(ada, senders[at], way, is_on)
          if is_enabled[at] { clients[at] = signed_in(senders[at]) }
        }
        :withdraw(guest) => if model[Int(guest)]?.is_accepted == false {
          ada.send(Server.people.withdraw(id_of(ada, guests[Int(guest)])))
          model[Int(guest)] = none
        }
        :restart => {
          kill()
          start([])
        }
      }

      listed = ada.send(Server.people.list())
      for i, name in guests {
        if model[i] is some(sent) and is_buyer(sent.role) and not sent.is_accepted {
          if not is_enabled[Int(sent.sender)] or not is_admin[Int(sent.sender)] {
            expect not accepts(sent.code)
            model[i] = none
          }
        }

        expect listed.first_where(it => it.name == name)?.role == model[i]?.role
      }
    }
  })
}
