import json
import test_tabs { becomes_true, css }
import server/scenarios { wait }
import ./cast { Cast, cast_with_bids, contest }
import ./helpers { bring_to, first_question, invited, joined, post_order, signed_in }
import ./main { catch_up, play }
import ./order { Status }

with scenarios

test "a rival sees the purchaser's wording of a question, and not the asker's" with test_tabs {
  play(() => {
    (ada, ann, bo) = (signed_in("admin"), invited("Ann").0, invited("Bo").0)
    number = post_order(ada)
    (asker, rival) = (ann.open_tab("/orders/{number}"), bo.open_tab("/orders/{number}"))
    asker.type("Ask the purchaser", "Ann here. Will spruce do?")
    asker.click("Ask")
    expect asker.is_visible("You've asked this, and it's waiting for an answer.")

    office = ada.open_tab("/orders/{number}/standings")
    expect office.is_visible("Ann asks, in private")
    expect office.texts(css(".exchange p")) == ["Ann here. Will spruce do?"]
    office.type("The question, in your words", "Will spruce do?")
    office.type("Your answer", "Yes.")
    office.click("Publish the answer")
    for tab in [office, asker, rival] {
      expect becomes_true(
        catch_up,
        () => tab.texts(css(".exchange p")) == ["Will spruce do?", "Yes."],
      )
    }

    expect not rival.received_text().contains("Ann here")
  })
}

test "a purchaser who types only the answer doesn't publish the asker's words" with test_tabs {
  play(() => {
    (ada, ann, bo) = (signed_in("admin"), invited("Ann").0, invited("Bo").0)
    number = post_order(ada)
    ann.send(Server.questions.ask(number, "Ann here. At $9,000, will spruce do?"))
    office = ada.open_tab("/orders/{number}/standings")
    office.type("Your answer", "Yes.")
    office.click("Publish the answer")
    expect bo.send(Server.questions.list(number)).answered == []
    expect office.value("Your answer") == "Yes."
  })
}

test "the longest question reaches the purchaser unchanged, and a longer one is refused"
    with test_tabs {
  play(() => {
    Cast { kim, harlow, birch, .. } = cast_with_bids()
    longest = "Is the café framed in 2×6?\n{"é×".repeat(478)}. Will spruce do?"
    expect longest.char_count() == 1_000
    asker = birch.open_tab("/orders/101")
    asker.type("Ask the purchaser", "x{longest}")
    asker.click("Ask")
    expect asker.is_visible("Write up to 1,000 characters.")
    too_long = json.fill(`{"number": ?, "text": ?}`, 101, "x{longest}")
    refusal = birch.post("/_calls/questions/ask", too_long)
    expect refusal.status() == 400 and refusal.contains("Write up to 1,000 characters.")

    asker.type("Ask the purchaser", longest)
    asker.click("Ask")
    for reader in [birch, kim] {
      expect reader.send(Server.questions.list(101)).unanswered.map(it => it.text) == [longest]
    }

    for tab in [asker, kim.open_tab("/orders/101/standings")] {
      expect tab.texts(css(".exchange p")) == [longest.replace("\n", " ")]
    }

    expect harlow.send(Server.questions.list(101)) == Questions { answered: [], unanswered: [] }
    expect not harlow.open_tab("/orders/101").received_text().contains("spruce")
  })
}

test "a question is settled once, by a purchaser" with test_tabs {
  play(() => {
    (ada, ann) = (signed_in("admin"), invited("Ann").0)
    number = post_order(ada)
    ann.send(Server.questions.ask(number, "Who else is bidding?"))
    id = first_question(ann, number)
    answering = Server.questions.answer(id, "Who?", "Nobody.")
    expect ann.send(answering) fails e and e.kind is :forbidden
    expect ann.send(Server.questions.decline(id)) fails e and e.kind is :forbidden
    ada.open_tab("/orders/{number}/standings").click("Don't answer")
    expect ada.send(answering) fails e and e.message == "That question has already been declined."
    expect ann.open_tab("/orders/{number}").is_visible("The purchaser didn't answer this.")
  })
}

test "only suppliers ask, up to twenty times, and questions end with the bidding" {
  play(() => {
    (ada, ann, mal) = (signed_in("admin"), invited("Ann").0, joined("Mal"))
    number = post_order(ada)
    asking = Server.questions.ask(number, "Why?")
    expect ada.send(asking) fails e and e.kind is :forbidden
    expect mal.send(asking) fails e and e.kind is :forbidden
    expect mal.send(Server.questions.list(number)) fails e and e.kind is :forbidden
    for _ in 0..20 { ann.send(asking) }
    expect ann.send(asking) fails e and e.message.contains("up to 20 questions")
    wait(2h)
    expect ann.send(asking) fails e and e.message.contains("Bidding has ended")
    expect ada.send(
      Server.questions.answer(first_question(ada, number), "Why?", "Because.")
    ) fails e and e.message.contains("Bidding has ended")
  })
}

test "a supplier whose question was never answered is told so after the deadline" with test_tabs {
  play(() => {
    (number, ann) = (post_order(signed_in("admin")), invited("Ann").0)
    ann.send(Server.questions.ask(number, "Our price is for spruce. Will that do?"))
    wait(3h)
    expect ann.open_tab("/orders/{number}").is_visible("The purchaser didn't answer this.")
  })
}

test "a question stays on its asker's and the purchaser's screens, whatever becomes of it or the order"
    with test_tabs {
  (outcome, status) = (each(Outcome.all), each(Status.all))
  play(() => {
    ada = signed_in("admin")
    (number, all) = contest(ada)
    all[0].send(Server.questions.ask(number, "Will spruce do?"))
    id = first_question(ada, number)
    if outcome is :answered { ada.send(Server.questions.answer(id, "Which wood?", "Any.")) }
    if outcome is :declined { ada.send(Server.questions.decline(id)) }
    bring_to(ada, number, status, leader: "Cy")

    office = ada.open_tab("/orders/{number}/standings")
    (asker, rival) = (all[0].open_tab("/orders/{number}"), all[1].open_tab("/orders/{number}"))
    shown = [office, asker, rival].map(tab => tab.texts(css(".exchange p")).join(" "))
    if outcome is :answered {
      expect shown == ["Which wood? Any.", "Which wood? Any.", "Which wood? Any."]
    } else {
      expect shown == ["Will spruce do?", "Will spruce do?", ""]
    }

    is_waiting = outcome is :waiting and status is :open
    expect office.is_visible("Publish the answer") == is_waiting
    expect asker.is_visible("You've asked this, and it's waiting for an answer.") == is_waiting
  })
}
