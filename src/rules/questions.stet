// Questions, and their answers.
part of rules

pub fn check_questions(before: State, after: State, edit tx: Tx) {
  own_questions = tx.keeps_rule(
    "only a supplier asks, in their own name and before the deadline",
    after.questions.all_changes(before.questions, (key, was, next) => {
      if was is not none { return true }
      next?.owner == key.1 and speaks_for_self_in_time(before.orders.get(key.0), key.1, tx)
    }),
  )
  proved require own_questions

  questions_settled_once = tx.keeps_rule(
    "only a purchaser settles a question, once, and its words never change",
    after.questions.all_changes(before.questions, (_, was, next) => {
      if was is none { return true }
      earlier = opened(was) else return false
      later = opened(next) else return false
      is_by_purchaser(tx)
        and was?.owner == next?.owner
        and earlier.outcome is :waiting
        and later.text == earlier.text
    }),
  )
  proved require questions_settled_once

  answers_stand = tx.keeps_rule(
    "a purchaser publishes an answer before the deadline, and it never changes",
    after.clarifications.all_changes(before.clarifications, (key, was, _) => {
      was is none and is_by_purchaser(tx) and bidding_is_open(before.orders.get(key.0), tx.now)
    }),
  )
  proved require answers_stand
}
