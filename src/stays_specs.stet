// The terms and lemmas for the claims about stays.
part of stays

spec fn is_at(milestone: Milestone, stage: Stage) -> Bool {
  milestone.kind == stage.kind and milestone.place == stage.place
}

spec fn enters(milestones: [Milestone], stage: Stage, since: Moment) -> Bool {
  stage.kind is not :delivered
    and milestones.any(each => is_at(each, stage) and each.at == since)
    and milestones.all(each => not is_at(each, stage) or each.at >= since)
}

spec fn are_entries(entries: [Milestone], timeline: [Milestone]) -> Bool {
  is_by_time(entries)
    and entries.all(entry => entry.kind is not :delivered and timeline.has(entry))
    and timeline.all(
      each => each.kind is :delivered
        or entries.any(entry => entry.is_same_event(each) and entry.at <= each.at)
    )
    and has_no_repeats(entries)
}

spec fn has_no_repeats(entries: [Milestone]) -> Bool {
  every later in 0..entries.size {
    every earlier in 0..later { not entries[earlier].is_same_event(entries[later]) }
  }
}

proof fn lengths_add_up(stays: [Stay]) {
  require every at in 1..stays.size {
    stays[at - 1].here.time == stays[at].since - stays[at - 1].since
  }

  claim if stays.last() is some(last) {
    stays.sum(stay => stay.here.time.micros())
      == last.since.micros() - stays[0].since.micros() + last.here.time.micros()
  }
}

proof fn only_the_last_waits(stays: [Stay]) {
  require every at in 0..stays.size - 1 { stays[at].here.arrived }
  claim stays.count(stay => not stay.here.arrived and not stay.is_closed)
    == if stays.last() is some(last) and not last.here.arrived and not last.is_closed {
      1
    } else {
      0
    }
}
