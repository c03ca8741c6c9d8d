// What becomes of an order when a bidder, or whoever posted it, is disabled.
import tasks
import test_tabs { BrowserTab, css }
import server/scenarios { checkpoint, wait }
import ./account
import ./bidding
import ./cast { Cast, cast_with_bids }
import ./helpers {
  accepts, award_to, bring_to, choice_of, headlines, id_of, invite, invited, joined, mail_from,
  positions, post_order, set_enabled, sign, signed_in, status_of,
}
import ./main { catch_up, play }
import ./order { Status }
import ./people
import ./questions
import ./standings

with scenarios

const advice = "Harlow is disabled. Enable them under People, or set their bid aside."

// ## A disabled bidder

test "a disabled leader keeps first place, and nobody is awarded the order until they're set aside" {
  play(() => {
    Cast { kim, birch, coastal, .. } = cast_with_bids()
    since = checkpoint()
    set_enabled(kim, "Harlow", false)
    expect positions([birch, coastal], 101) == [:place(2), :place(3)]
    wait(1m)
    before = kim.send(Server.standings.of(101))
    expect award_to(kim, 101, "Harlow") fails e and e.message == advice
    expect award_to(kim, 101, "Birch") fails e and e.message.contains("isn't in first place")
    wait(5s)
    expect kim.send(Server.standings.of(101)) == before and status_of(kim, 101) is :closed
    for name in ["Harlow", "Birch", "Coastal"] { expect headlines(since, name) == [] }

    kim.send(Server.standings.set_aside(choice_of(kim, 101, "Harlow"), "Your account is shut."))
    award_to(kim, 101, "Birch")
    wait(5s)
    winner = kim.send(Server.standings.of(101)).bidders[0]
    expect winner.name == "Birch" and winner.cost == 19_430 and winner.choice.standing is :won
    expect headlines(since, "Birch") == ["You have won."]
    expect headlines(since, "Coastal") == ["The order went to another supplier."]
    expect headlines(since, "Harlow") == []
  })
}

test "an award is refused if the leader is disabled while it's being confirmed" with test_tabs {
  play(() => {
    Cast { kim, pat, .. } = cast_with_bids()
    wait(1m)
    (tab, since) = (kim.open_tab("/orders/101/standings"), checkpoint())
    tab.click("Award the order")
    set_enabled(pat, "Harlow", false)
    wait(each(0s, catch_up + 2s))
    tab.click("Award")
    expect tab.has_text(css("body"), advice) and status_of(kim, 101) is :closed
    wait(5s)
    expect since.outgoing_calls("MAIL") == []
  })
}

test "if one purchaser awards an order as another disables its leader, only an earlier award stands" {
  play(() => {
    Cast { kim, pat, .. } = cast_with_bids()
    wait(1m)
    (purchasers, since) = ([kim, pat], checkpoint())
    presses = [
      Server.standings.award(choice_of(kim, 101, "Harlow")),
      Server.people.set_disabled(id_of(pat, "Harlow"), true),
    ]

    replies = simulate(only: [], () => tasks.map_index(2, i => purchasers[i].post_call(presses[i])))
    expect replies[1].status() < 300
    wait(5s)

    // An award that got as far as `State.rules` after the disabling would have a 500.
    if replies[0].status() < 300 {
      expect status_of(kim, 101) is :awarded
      expect headlines(since, "Birch") == ["The order went to another supplier."]
    } else {
      expect replies[0].contains(advice) and status_of(kim, 101) is :closed
      expect since.outgoing_calls("MAIL") == []
    }
  })
}

// ## The marks

// Returns the name beside each "Disabled" on the screen, and where it is.
fn marks(tab: BrowserTab) -> List<Text> {
  places = [
    ("banner", ".leader:has(.badge) > :first-child .name"),
    ("standings", ".supplier:has(.badge) strong"),
    ("board", ".strip:has(.badge) strong:not(.cost)"),
  ]

  found = places.flat_map(((place, names)) => tab.texts(css(names)).map(it => "{place}: {it}"))
  expect tab.count(css(".badge", text: "Disabled")) == found.size
  found
}

test "a leader is marked on a purchaser's open screens for as long as they're disabled"
    with test_tabs {
  play(() => {
    Cast { kim, birch, .. } = cast_with_bids()
    screens = [kim.open_tab("/orders/101/standings"), kim.open_tab("/")]
    rivals = [birch.open_tab("/orders/101"), birch.open_tab("/")]
    set_enabled(kim, "Harlow", false)
    wait(5s)
    expect screens.flat_map(marks) == ["banner: Harlow", "standings: Harlow", "board: Harlow"]
    expect screens[0].texts(css(".supplier :is(.plaque, strong)"))
      == ["1st", "Harlow", "2nd", "Birch", "3rd", "Coastal"]
    expect sign(rivals[0]) == "You are currently second" and rivals.flat_map(marks) == []

    set_enabled(kim, "Harlow", true)
    wait(5s)
    expect screens.flat_map(marks) == []
  })
}

test "a leader who is enabled again can win, and the award outlasts their account" with test_tabs {
  play(() => {
    Cast { kim, .. } = cast_with_bids()
    set_enabled(kim, "Harlow", false)
    tab = kim.open_tab("/people")
    tab.click("Change harlow@example.com")
    tab.click("Enable")
    for address in ["/people", "/", "/orders/101/standings"] {
      tab.visit(address)
      expect marks(tab) == []
    }

    harlow = signed_in("Harlow")
    expect harlow.send(Server.account.me()).role is :supplier
    mine = harlow.send(Server.bidding.mine(101))
    expect mine.position == :place(1) and mine.offers.map(it => it.terms.price) == [18_000]

    wait(1m)
    expect mail_from(() => award_to(kim, 101, "Harlow")) == [
      "Birch: The order went to another supplier.",
      "Coastal: The order went to another supplier.",
      "Harlow: You have won.",
    ]

    expect mail_from(() => set_enabled(kim, "Harlow", false)) == []
    expect tab.is_visible("Awarded to") and marks(tab) == []
    expect tab.texts(css(".leader .name")) == ["Harlow", "$18,930.00"]
  })
}

test "whoever is disabled is marked wherever they're shown, but only until the order is decided"
    with test_tabs {
  disabled: List<Text> = each(["Harlow"], ["Birch"], ["Harlow", "Birch", "Coastal"])
  (status, is_harlow_aside) = (each(Status.all), each(false, true))
  play(() => {
    Cast { kim, pat, .. } = cast_with_bids()
    var listed: List<Text> = ["Harlow", "Birch", "Coastal"]
    if is_harlow_aside {
      kim.send(Server.standings.set_aside(choice_of(kim, 101, "Harlow"), "No."))
      listed = ["Birch", "Coastal", "Harlow"]
    }

    bring_to(kim, 101, status, leader: listed[0])
    for name in disabled { set_enabled(kim, name, false) }

    marked = listed.filter(name => disabled.has(name) and status is :open | :closed)
    leading = marked.filter(name => name == listed[0])
    expect marks(pat.open_tab("/orders/101/standings"))
      == leading.map(name => "banner: {name}") + marked.map(name => "standings: {name}")
    expect marks(pat.open_tab("/")) == leading.map(name => "board: {name}")
    expect status_of(pat, 101) == status
  })
}

// ## A disabled poster

test "the other purchasers hear about an order once its poster is disabled" {
  play(() => {
    Cast { birch, .. } = cast_with_bids()
    ada = signed_in("admin")
    _ = invite(ada, "Tess", :purchaser)
    asking = Server.questions.ask(101, "Will spruce do?")
    expect mail_from(() => birch.send(asking)) == ["Kim: A supplier has a question."]
    set_enabled(ada, "Kim", false)
    expect mail_from(() => birch.send(asking))
      == ["Admin: A supplier has a question.", "Pat: A supplier has a question."]
    expect mail_from(() => wait(1m)) == ["Admin: Bidding has closed.", "Pat: Bidding has closed."]
  })
}

type Buyer = kim | lee | tess
type Step = switch(Buyer) | tess_accepts | ask
type Steps = List<Step> where 3 <= it.size <= 10

test "whoever has been disabled or enabled, a question and the closing reach those who can act" (
  steps: Steps,
) {
  set_time_limit(2m)
  play(() => {
    (ada, names) = (signed_in("admin"), ["Kim", "Lee", "Tess"])
    _ = invite(ada, "Tess", :purchaser)
    (kim, ann) = (invited("Kim", :purchaser).0, invited("Ann").0)
    _ = (invited("Lee", :admin), invited("Bo"), joined("Mal"))
    number = post_order(kim, open_for: 5m)
    var is_enabled = [true, true, true], has_accepted = [true, true, false]
    for step in steps {
      match step {
        :switch(who) => {
          is_enabled[Int(who)] = not is_enabled[Int(who)]
          set_enabled(ada, names[Int(who)], is_enabled[Int(who)])
        }
        :tess_accepts => if is_enabled[2] and not has_accepted[2] {
          // Being disabled may have ended the first link.
          expect accepts(invite(ada, "Tess", :purchaser))
          has_accepted[2] = true
        }
        :ask => expect mail_from(() => ann.send(Server.questions.ask(number, "Why?")))
          == hearers(is_enabled, has_accepted).map(name => "{name}: A supplier has a question.")
      }
    }

    expect mail_from(() => wait(5m))
      == hearers(is_enabled, has_accepted).map(name => "{name}: Bidding has closed.")
  })
}

// Kim posted the order. The lists are about Kim, Lee and Tess.
fn hearers(is_enabled: [Bool], has_accepted: [Bool]) -> List<Text> {
  if is_enabled[0] { return ["Kim"] }
  var found: List<Text> = ["Admin"]
  for i, name in ["Kim", "Lee", "Tess"] {
    if is_enabled[i] and has_accepted[i] { found.push(name) }
  }

  found
}
