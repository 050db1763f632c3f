// How a form's paper is saved or removed, and what the clerk is asked or told on the way.
import widgets/dialog
import widgets/toasts
import ../rules/changes { Change }
import ../rules/journal { Event }
import ../rules/question { Question, Yeses }
import ../rules/refusal { Refusal, Slip, refuse_if_changed }
import ../store

// Does the work, and gives what stopped it in words for the clerk, if anything did.
pub fn problem_in(work: fn() fails Slip | Refusal) -> Text? {
  work() catch e {
    return match e {
      Slip(slip) => slip.message
      Refusal(refusal) => refusal.message()
    }
  }

  none
}

// A paper that has been read from its form. `news` is anything more to tell once it's saved.
pub data Filled { paper: Event, number: Text, news: Text = "" }

// Saves the form of a delivery or a credit note. `corrects` is the id of one that has been entered
// already, and `rests_on` is the id of any other paper that the form is about.
pub helper saver(corrects: Int?, rests_on: Int? = none, on.close) {
  pub var opened = saved(corrects)
  var basis = saved(rests_on)
  pub var problem: Text? = none

  pub fn clear_problem() { @problem = none }

  // This reads the books itself, since a parameter wouldn't change while a question is open.
  pub fn refuse_if_stale() {
    refuse_if_changed(@opened, saved(corrects))
    refuse_if_changed(@basis, saved(rests_on))
  }

  pub fn save(read_form: fn() -> Filled fails Slip | Refusal) {
    @problem = none
    var is_saved = false
    @problem = await problem_in(() => { is_saved = await enter_with_yeses(read_form) })
    if is_saved { await on.close() }
  }

  // Returns false at a no. Another tab may change the books while a question is open, so a yes
  // starts the checks again.
  fn enter_with_yeses(read_form: fn() -> Filled fails Slip | Refusal) -> Bool {
    var yeses = Yeses {}
    while enter(read_form(), yeses) is some(question) {
      if not await ask(question) { return false }
      yeses.say_yes(question)
    }

    true
  }

  // Gives the question that has to be answered first, if there is one.
  fn enter(filled: Filled, yeses: Yeses) -> Question? {
    refuse_if_stale()
    change = Change.saving(filled.paper, corrects)
    store.commit(change, "entering {filled.number}", yeses: yeses) catch refusal {
      :unanswered(question) = refusal else fail refusal
      return question
    }

    toasts.show("Entered {filled.number}.{filled.news}", kind: :success)
    none
  }

  pub fn remove(id: Int, number: Str) {
    @problem = problem_in(() => {
      refuse_if_stale()
      store.commit(:remove(id), "removing {number}")
    })

    if @problem is not none { return }
    toasts.show("Removed {number}.", kind: :success)
    on.close()
  }
}

fn saved(id: Int?) -> Event? { store.journal.events.get(try id) }

// A destructive question starts on its no, so a second Enter isn't a yes.
fn ask(question: Question) -> Bool {
  await dialog.confirm(
    question.title(),
    "{question.facts()} {question.risk()}",
    accept: "Save it",
    decline: "Don’t save",
    is_destructive: true,
  )
}
