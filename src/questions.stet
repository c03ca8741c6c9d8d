// A supplier asks about an order in private, and the purchaser answers to everyone, so that they
// all bid on the same facts.
import calls
import server/backend { Staff, Tx, User }
import server/private_rows { Private }
import ./access
import ./account
import ./brief
import ./notices
import ./order { Order }
import ./question { Clarification, Message, Outcome, Question }
import ./recipients
import ./state { State }

// `count` is 1 for a supplier's first question on that order.
pub data QuestionId { number: Int, supplier_id: Text, count: Int }

pub data Unanswered { key id: QuestionId, asker: Text, text: Text, is_declined: Bool }
pub data Answered { question: Text, answer: Text, at: Moment }

// A supplier's `unanswered` has only their own.
pub data Questions { answered: List<Answered>, unanswered: List<Unanswered> }

export query list(user: User, db: State, number: Int) -> Questions {
  published = access.clarifications(db, user, number)
  unanswered = access.questions(db, user, number).filter(((_, it)) => it.outcome is not :answered)
  Questions {
    answered: published.map(it => Answered { question: it.question, answer: it.answer, at: it.at }),
    unanswered: unanswered.map(((key, it)) => Unanswered {
      id: QuestionId { number, supplier_id: key.1, count: key.2 },
      asker: account.name_of(db, key.1),
      text: it.text,
      is_declined: it.outcome is :declined,
    }),
  }
}

const most_questions = 20

export mutation ask(user: User, edit db: State, edit tx: Tx, number: Int, text: Message) {
  claim if succeeds {
    key = (number, user.id, (old db).questions.count_under((number, user.id)) + 1)
    db.questions.row(key) is some(stored)
      and brief.inside(stored) == Question { text, outcome: :waiting }
      and db.questions.differs_only_at((old db).questions, key)
  }

  claim never uses notices.tell except [recipients.tell_poster]
  claim before recipients.tell_poster(_, poster_id, _, _) {
    poster_id == (old db).orders.row(number)?.posted_by
  }

  saved = access.order_as_supplier(db, user, number)
  check_is_open(saved, tx.now)
  count = db.questions.count_under((number, user.id)) + 1
  if count > most_questions {
    fail calls.invalid("You can ask up to {most_questions} questions about one order.")
  }

  db.questions.insert((number, user.id, count), Private(user.id, Question { text }))
  recipients.tell_poster(edit tx, saved.posted_by, :asked, number)
}

export mutation answer(
  staff: Staff,
  edit db: State,
  edit tx: Tx,
  id: QuestionId,
  question: Message,
  answer: Message,
) {
  claim identical(db.names, (old db).names) and identical(db.orders, (old db).orders)

  // Every supplier reads this, so it has only what the purchaser typed, and not the asker's words.
  claim if succeeds {
    key = (id.number, (old db).clarifications.count_under(id.number) + 1)
    db.clarifications.row(key) == Clarification { question, answer, at: tx.now }
      and db.clarifications.differs_only_at((old db).clarifications, key)
  }

  check_is_open(access.order_to_manage(db, staff, id.number), tx.now)
  settle(staff, edit db, id, :answered)
  count = db.clarifications.count_under(id.number) + 1
  db.clarifications.insert((id.number, count), Clarification { question, answer, at: tx.now })
  notices.tell(edit tx, id.supplier_id, :answered, id.number)
  recipients.tell_bidders(db, edit tx, :answered, id.number, except: id.supplier_id)
}

export mutation decline(staff: Staff, edit db: State, id: QuestionId) {
  claim brief.keeps_names_and_answers(old db, db) and identical(db.orders, (old db).orders)

  settle(staff, edit db, id, :declined)
}

// An answer that came after the deadline would change what the bids were for.
fn check_is_open(saved: Order, now: Moment) {
  if not saved.takes_bids(now) {
    fail calls.invalid("Bidding has ended, and so have questions.")
  }
}

fn settle(staff: Staff, edit db: State, id: QuestionId, outcome: Outcome) {
  key = (id.number, id.supplier_id, id.count)
  saved = access.question_to_answer(db, staff, key)
  if saved.outcome is not :waiting {
    fail calls.invalid("That question has already been {saved.outcome.name}.")
  }

  db.questions.put(key, Private(id.supplier_id, Question { ..saved, outcome }))
}
