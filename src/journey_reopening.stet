// Proves that a closing leaves no trace once it's undone. `close` and `reopen` change nothing but
// `closed_at`, and these cover what carriers do in between. Nothing calls this code.
part of journey

// Returns false if the milestone is a repeat or is refused.
fn accepts(edit journey: Journey, new: Milestone, now: Moment) -> Bool {
  if journey.repeat_of(new) is not none { return false }
  journey.record(new, now) catch _ { return false }
  true
}

pub fn posting_ignores_a_closing(take closed: Journey, new: Milestone, now: Moment) -> Bool {
  claim result

  var open = copy closed
  open.reopen()
  is_same_answer = accepts(edit closed, new, now) == accepts(edit open, new, now)
  closed.reopen()
  is_same_answer and closed == open
}

pub fn withdrawing_ignores_a_closing(take closed: Journey, wrong: Milestone) -> Bool {
  claim result

  var open = copy closed
  open.reopen()
  open.withdraw(wrong)
  closed.withdraw(wrong)
  closed.reopen()
  closed == open
}
