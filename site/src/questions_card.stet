// An order's questions and answers, and the forms for asking and answering.
import locale
import ../../src/orders { Details }
import ../../src/questions { Answered, Questions, Unanswered }

pub view SupplierQuestions(order: Details, questions: Questions) {
  live is_open = order.status is :open

  if not @is_open and has_none(questions) { return }
  <div class="card stack">
    <h2>"Questions"</h2>
    <Answers answered={questions.answered}/>
    for it in questions.unanswered {
      <div class="exchange">
        <p class="written">{it.text}</p>
        <small class="muted">
          if is_waiting(it, order) {
            "You've asked this, and it's waiting for an answer."
          } else {
            "The purchaser didn't answer this."
          }
        </small>
      </div>
    }
    if @is_open { <AskForm number={order.number}/> }
  </div>
}

view AskForm(number: Int) {
  <form
    on.submit={
      await Server.questions.ask(number, form)
      form.reset()
    }
  >
    <div>
      <label>
        "Ask the purchaser"
        <textarea name="text" rows="2" aria-label="Ask the purchaser" required></textarea>
        <small>"The answer goes to every supplier who can bid, without your name."</small>
      </label>
    </div>
    <button>"Ask"</button>
  </form>
}

pub view PurchaserQuestions(order: Details, questions: Questions) {
  live waiting = questions.unanswered.filter(it => is_waiting(it, order))

  if has_none(questions) { return }
  <div class="card stack" class.attention={not @waiting.is_empty()}>
    <h2>"Questions"</h2>
    for it in @waiting { <AnswerForm question={it}/> }
    <Answers answered={questions.answered}/>
    for it in questions.unanswered if not is_waiting(it, order) {
      <div class="exchange">
        <p class="written">{it.text}</p>
        <small class="muted">"{it.asker} asked this in private, and it wasn't answered."</small>
      </div>
    }
  </div>
}

fn has_none(questions: Questions) -> Bool {
  questions.answered.is_empty() and questions.unanswered.is_empty()
}

fn is_waiting(question: Unanswered, order: Details) -> Bool {
  order.status is :open and not question.is_declined
}

// The question's field starts blank, since the asker's own words may give them away.
view AnswerForm(question: Unanswered) {
  <form class="exchange" on.submit={await Server.questions.answer(question.id, form)}>
    <div>
      <small class="muted">"{question.asker} asks, in private"</small>
      <p class="written">{question.text}</p>
    </div>
    <div>
      <label>
        "The question, in your words"
        <textarea
          name="question"
          rows="2"
          aria-label="The question, in your words"
          required
        ></textarea>
        <small>
          "Everyone who is asked will read this, so don't hint at who asked, or at their bid."
        </small>
      </label>
    </div>
    <div><label>"Your answer" <textarea name="answer" rows="2" required></textarea></label></div>
    <div class="row">
      <button>"Publish the answer"</button>
      <button type="button" class="ghost" on.click={await Server.questions.decline(question.id)}>
        "Don't answer"
      </button>
    </div>
  </form>
}

view Answers(answered: List<Answered>) {
  for i, it in answered key i {
    <div class="exchange answered">
      <p class="written"><strong>{it.question}</strong></p>
      <p class="written">{it.answer}</p>
      <small class="muted">"Answered {locale.date_time(it.at)}"</small>
    </div>
  }
}
