// Changes that are made at the press of a button, and what the clerk is told of each.
import widgets/dialog
import widgets/toasts
import ./rules/changes { Change }
import ./rules/journal { Payment }
import ./rules/money { dollars }
import ./rules/refusal { Refusal }
import ./sample
import ./store

// Returns whether the books took the change. `deed` names it for Undo.
pub fn attempt(change: Change, deed: Str, news: Str) -> ignorable Bool {
  store.commit(change, deed) catch refusal {
    show_refusal(refusal)
    return false
  }

  toasts.show(news, kind: :success)
  true
}

pub fn show_refusal(refusal: Refusal) {
  toasts.show(refusal.message(), kind: :error, duration: 10s)
}

pub fn pay(invoices: List<Int>) {
  run = store.run_for(invoices)
  if run.payments.is_empty() { return }
  amount = run.amount()
  deduction = if run.deducted() > 0 { ", after deducting {dollars(run.deducted())}" } else { "" }
  attempt(
    :pay(invoices, store.today()),
    "paying {dollars(amount)}",
    "Recorded {dollars(amount)} as paid{deduction}.",
  )
}

pub fn may_take_back(name: Str, payments: [Payment]) -> Bool {
  deductions = if payments.any(it => it.amount < 0) {
    ", and what was deducted will be owed back"
  } else {
    ""
  }

  await dialog.confirm(
    "Take back {name}?",
    "Do this only if the money never went. These amounts will be payable again{deductions}.",
    accept: "Take it back",
    is_destructive: true,
  )
}

pub fn may_replace_draft() -> Bool {
  store.draft.is_blank()
    or await dialog.confirm(
      "Replace what’s in the grid?",
      "That invoice hasn’t been posted.",
      accept: "Replace",
    )
}

// A sample invoice that hasn't been changed can go without a question.
pub fn may_replace_own_draft() -> Bool {
  sample.is_example(store.draft) or await may_replace_draft()
}
