// The terms and lemmas for the claims about stays.
part of stays

spec fn is_at(milestone: Milestone, stage: Stage) -> Bool {
  milestone.kind == stage.kind and milestone.place == stage.place
}

// A delivery is no stage. Nor is what's reported in a port less than a day after sailing from it.
spec fn counts_for_stays(milestone: Milestone, actuals: [Milestone]) -> Bool {
  match milestone.kind {
    :delivered => false
    :sailed => true
    :discharged | :transferred | :loaded => every other in actuals {
      if other.kind is :sailed and other.place == milestone.place {
        milestone.at <= other.at or milestone.at - other.at >= 24h
      }
    }
  }
}

spec fn enters(actuals: [Milestone], stage: Stage, since: Moment) -> Bool {
  actuals.any(each => is_at(each, stage) and counts_for_stays(each, actuals) and each.at == since)
    and actuals.all(
      each => not is_at(each, stage) or not counts_for_stays(each, actuals) or each.at >= since
    )
}

spec fn are_entries(entries: [Milestone], timeline: [Milestone], actuals: [Milestone]) -> Bool {
  is_by_time(entries)
    and entries.all(entry => counts_for_stays(entry, actuals) and timeline.has(entry))
    and timeline.all(
      each => not counts_for_stays(each, actuals)
        or entries.any(entry => entry.is_same_event(each) and entry.at <= each.at)
    )
    and has_no_repeats(entries)
}

spec fn has_no_repeats(entries: [Milestone]) -> Bool {
  every later in 0..entries.size {
    every earlier in 0..later { not entries[earlier].is_same_event(entries[later]) }
  }
}

proof fn lengths_add_up(stays: [Stay]) {
  require every at in 1..stays.size {
    stays[at - 1].here.time == stays[at].since - stays[at - 1].since
  }

  claim if stays.last() is some(last) {
    stays.sum(stay => stay.here.time.micros())
      == last.since.micros() - stays[0].since.micros() + last.here.time.micros()
  }
}

proof fn only_the_last_waits(stays: [Stay]) {
  require every at in 0..stays.size - 1 { stays[at].here.is_complete }
  claim stays.count(stay => not stay.here.is_complete and not stay.is_closed)
    == if stays.last() is some(last) and not last.here.is_complete and not last.is_closed {
      1
    } else {
      0
    }
}
