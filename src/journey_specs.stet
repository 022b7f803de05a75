// The rules for milestones and closings as README.md and NOTES.md give them. They share no helper
// and no limit with the code, so that one slip can't change both.
part of journey

spec fn says_the_same(a: Milestone, b: Milestone) -> Bool {
  a.carrier == b.carrier
    and a.kind == b.kind
    and a.place == b.place
    and a.at == b.at
    and a.estimated == b.estimated
}

spec fn Journey.times_reported(self, milestone: Milestone) -> Int {
  @actuals.count(other => says_the_same(other, milestone))
    + @estimates.count(other => says_the_same(other, milestone))
}

spec fn is_revised_by(estimate: Milestone, new: Milestone) -> Bool {
  estimate.carrier == new.carrier and estimate.kind == new.kind and estimate.place == new.place
}

spec fn Journey.is_valid_next(self, new: Milestone, now: Moment) -> Bool {
  is_in_calendar(new.at)
    and (new.kind is not :delivered or new.place == @destination)
    and @has_room_for(new)
    and (new.estimated or (new.at <= now and @would_end_with_delivery(new)))
}

// Moments count from 1970. That's 30 years before 2000, and 7 of them were leap years.
const days_to_2000 = 30 * 365 + 7

// The years 2000 to 9999 are 20 of the calendar's cycles of 146,097 days.
spec fn is_in_calendar(at: Moment) -> Bool {
  days_to_2000 * 24h.micros() <= at.micros() < (days_to_2000 + 20 * 146_097) * 24h.micros()
}

spec fn Journey.has_room_for(self, new: Milestone) -> Bool {
  if new.estimated {
    @estimates.count(other => other.carrier == new.carrier and not is_revised_by(other, new)) < 100
  } else {
    @actuals.count(other => other.carrier == new.carrier) < 100
  }
}

spec fn Journey.would_end_with_delivery(self, new: Milestone) -> Bool {
  every other in @actuals {
    (other.kind is not :delivered or new.at <= other.at)
      and (new.kind is not :delivered or other.at <= new.at)
  }
}

spec fn Journey.is_valid_closing(self, at: Moment, now: Moment) -> Bool {
  at.micros() >= days_to_2000 * 24h.micros()
    and at <= now
    and (@closed_at is not none or not @actuals.is_empty())
    and every actual in @actuals { actual.kind is not :delivered and actual.at <= at }
}

spec fn Journey.is_reopened_by(self, new: Milestone) -> Bool {
  @closed_at is some(closing) and not new.estimated and (new.kind is :delivered or new.at > closing)
}

// Whether all the other carriers' milestones are as they were.
spec fn Journey.only_differs_for(self, before: Journey, carrier: Str) -> Bool {
  @actuals.filter(other => other.carrier != carrier)
      == before.actuals.filter(other => other.carrier != carrier)
    and @estimates.filter(other => other.carrier != carrier)
      == before.estimates.filter(other => other.carrier != carrier)
}

// Dropping some of one carrier's milestones leaves the other carriers' alone.
proof fn others_stay(milestones: [Milestone], carrier: Str, is_kept: fn(Milestone) -> Bool) {
  require every other in milestones { other.carrier == carrier or is_kept(other) }
  claim milestones.filter(is_kept).filter(other => other.carrier != carrier)
    == milestones.filter(other => other.carrier != carrier)
}
