// What the carriers have reported about one shipment, and when its tracking ended if staff have
// closed it.
part journey_reopening, journey_specs, journey_v1

import json { Json }
import server/store
import ./routes { Code, Lane, Place }

// Milestones at the same place and moment are taken to have happened in this order.
pub type Kind = discharged | transferred | loaded | sailed | delivered
pub Kind is Json

pub data Milestone {
  id: Text,
  carrier: Code,
  kind: Kind,
  place: Place,
  at: Moment,
  estimated: Bool,
}

pub type Journey {
  pub readonly origin: Place,
  pub readonly destination: Place,
  pub readonly actuals: List<Milestone> = [],
  pub readonly estimates: List<Milestone> = [],
  pub readonly closed_at: Moment? = none,
}
  claim every actual in @actuals { not actual.estimated }
  claim every estimate in @estimates { estimate.estimated }
  // A journey ends with its delivery, so that a transit time can't be negative or cut short.
  // allow(slow-guard): the inner loop only runs for a delivery, and a carrier has few milestones.
  claim every delivery in @actuals {
    if delivery.kind is :delivered {
      delivery.place == @destination and every actual in @actuals { actual.at <= delivery.at }
    }
  }
  // It's never both closed and delivered.
  claim @closed_at is none or every actual in @actuals { actual.kind is not :delivered }
  // A closing never hides a day that a carrier has reported.
  claim if @closed_at is some(closing) {
    every actual in @actuals { actual.at <= closing }
  }

pub Journey is store.Row {
  version = 2
  fn upgrade(take old: JourneyV1) -> Journey { upgraded(old) }
}

pub Journey is Equal

pub fn Journey.new(origin: Place, destination: Place) -> Journey { Journey { origin, destination } }

// How many actual milestones one carrier may have on a shipment, and how many estimates.
const max_per_carrier = 100

// The start of 2000. Anything older is an unset clock or a slip, and would ruin a route's curve.
const earliest = Moment.from_seconds(946_684_800)

// The start of the year 10000, which RFC 3339 can't write.
const end_of_calendar = Moment.from_seconds(253_402_300_800)

pub type Refusal =
  | bad_year
  | in_future
  | not_destination
  | after_delivery
  | before_other_milestones
  | too_many

pub fn Milestone.is_same_event(self, other: Milestone) -> Bool {
  @kind == other.kind and @place == other.place
}

// Returns the milestone that says just what this one does, if its carrier has already sent it.
pub fn Journey.repeat_of(self, new: Milestone) -> Milestone? {
  claim (result is none) == (@times_reported(new) == 0)
  claim if result is some(first) {
    says_the_same(first, new) and (@actuals.has(first) or @estimates.has(first))
  }

  known = if new.estimated { @estimates } else { @actuals }
  known.first_where(other => other == Milestone { ..new, id: other.id })
}

// Milestones may come in any order. A carrier's estimate replaces its last one for the same event.
pub fn Journey.record(edit self, new: Milestone, now: Moment) {
  // Callers answer a repeat with `repeat_of`, so nothing is counted twice.
  proved require @times_reported(new) == 0
  claim if succeeds { @times_reported(new) == 1 }

  // Every valid milestone is accepted, and no other.
  claim succeeds == (old self).is_valid_next(new, now)

  claim @origin == old @origin and @destination == old @destination
  claim @only_differs_for(old self, new.carrier)
  claim if new.estimated or fails { @actuals == old @actuals }
  claim if succeeds and not new.estimated { @actuals == old @actuals + [new] and new.at <= now }
  claim if not new.estimated or fails { @estimates == old @estimates }
  claim if succeeds and new.estimated {
    @estimates == (old @estimates).filter(other => not is_revised_by(other, new)) + [new]
  }

  claim @closed_at
    == if succeeds and (old self).is_reopened_by(new) { none } else { old @closed_at }

  if not (earliest <= new.at < end_of_calendar) { fail Refusal.bad_year }
  if new.kind is :delivered and new.place != @destination { fail Refusal.not_destination }
  proof others_stay(@estimates, new.carrier, other => not is_revised_by(other, new))
  if new.estimated { @record_estimate(new) } else { @record_actual(new, now) }
}

fn Journey.record_estimate(edit self, new: Milestone) {
  proved require new.estimated

  var kept =
    @estimates.filter(other => other.carrier != new.carrier or not other.is_same_event(new))
  check_room(kept, new.carrier)
  kept.push(new)
  @estimates = kept
}

fn Journey.record_actual(edit self, new: Milestone, now: Moment) {
  proved require not new.estimated and (new.kind is not :delivered or new.place == @destination)

  if new.at > now { fail Refusal.in_future }
  if @actuals.any(other => other.kind is :delivered and other.at < new.at) {
    fail Refusal.after_delivery
  }

  if new.kind is :delivered and @actuals.any(other => other.at > new.at) {
    fail Refusal.before_other_milestones
  }

  check_room(@actuals, new.carrier)
  if new.kind is :delivered or (@closed_at is some(closing) and new.at > closing) {
    @closed_at = none
  }

  @actuals.push(new)
}

fn check_room(milestones: [Milestone], carrier: Str) {
  if milestones.count(other => other.carrier == carrier) >= max_per_carrier {
    fail Refusal.too_many
  }
}

pub fn Journey.lane(self) -> Lane { Lane { origin: @origin, destination: @destination } }

pub fn Journey.milestones(self) -> List<Milestone> { @actuals + @estimates }

// When it was actually delivered, if it has been.
pub fn Journey.delivery(self) -> Moment? {
  claim (result is none) == not @actuals.any(actual => actual.kind is :delivered)
  claim if result is some(at) {
    @actuals.any(actual => actual.kind is :delivered and not actual.estimated and actual.at == at)
  }

  @actuals.first_where(actual => actual.kind is :delivered)?.at
}

pub type Status = booked | underway | delivered | closed
pub Status is Json

pub fn Journey.status(self) -> Status {
  claim (result is :delivered) == @actuals.any(actual => actual.kind is :delivered)
  claim (result is :closed) == (@closed_at is not none)
  claim (result is :booked) == (@actuals.is_empty() and @closed_at is none)

  if @closed_at is not none { return :closed }
  if @delivery() is not none { return :delivered }
  if @actuals.is_empty() { :booked } else { :underway }
}

pub type ClosingRefusal =
  | bad_year
  | in_future
  | not_started
  | already_delivered
  | before_other_milestones

// Says that its tracking ended at this time, in place of any that was given before.
pub fn Journey.close(edit self, at: Moment, now: Moment) {
  claim succeeds == (old self).is_valid_closing(at, now)
  claim identical(self, if succeeds { Journey { ..old self, closed_at: at } } else { old self })

  if at < earliest { fail ClosingRefusal.bad_year }
  if at > now { fail ClosingRefusal.in_future }
  match @status() {
    :booked => fail ClosingRefusal.not_started
    :delivered => fail ClosingRefusal.already_delivered
    :underway | :closed => {}
  }

  if @actuals.any(actual => actual.at > at) { fail ClosingRefusal.before_other_milestones }
  @closed_at = at
}

pub fn Journey.reopen(edit self) {
  claim identical(self, Journey { ..old self, closed_at: none })

  @closed_at = none
}

// Takes back a milestone that was sent by mistake.
pub fn Journey.withdraw(edit self, wrong: Milestone) {
  // That one is gone, and every other stays as it was.
  claim @actuals == (old @actuals).filter(actual => actual != wrong)
  claim @estimates == (old @estimates).filter(estimate => estimate != wrong)
  claim @origin == old @origin and @destination == old @destination and @closed_at == old @closed_at
  claim @only_differs_for(old self, wrong.carrier)

  proof others_stay(@actuals, wrong.carrier, milestone => milestone != wrong)
  proof others_stay(@estimates, wrong.carrier, milestone => milestone != wrong)
  @actuals.retain(milestone => milestone != wrong)
  @estimates.retain(milestone => milestone != wrong)
}
