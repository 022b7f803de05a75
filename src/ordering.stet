// Puts a journey's milestones in order. They go by time, but feeds that only have dates give many
// ties, and those are settled so that the journey doesn't double back.
import ./journey { Journey, Milestone }
import ./routes { Lane }

// The order of actual milestones, which the legs and the stays both follow.
pub fn as_traveled(actuals: [Milestone], lane: Lane) -> List<Milestone> {
  in_order(actuals, lane, traveled_turn)
}

// The order on a journey that never turns back, which is how estimates are read.
pub fn as_one_way(milestones: [Milestone], lane: Lane) -> List<Milestone> {
  in_order(milestones, lane, one_way_turn)
}

// All of a journey's milestones, as they're shown. Each estimate has its position in the one-way
// order, and the actual ones fill the other positions as they were traveled. Both orders are by
// time, so each position is filled from its own moment, and the whole list stays in time order.
pub fn listing(journey: Journey) -> List<Milestone> {
  var listed = as_one_way(journey.milestones(), journey.lane()), position = 0
  for actual in take as_traveled(journey.actuals, journey.lane()) {
    while listed[position].estimated { position += 1 }
    listed[position] = actual
    position += 1
  }

  listed
}

// What's known about a milestone that may share its moment with others.
data Clues {
  is_delivery: Bool,
  is_at_origin: Bool,
  is_at_destination: Bool,
  was_there_before: Bool,
  is_there_next: Bool,
}

// The milestones at one moment take their turns in this order.
type Turn = already_there | passing | staying_on | final

// A shipment can be sent on or sent back, so its origin and destination are like any other port.
fn traveled_turn(clues: Clues) -> Turn {
  if clues.is_delivery { return :final }
  if clues.was_there_before { return :already_there }
  if clues.is_there_next { :staying_on } else { :passing }
}

// On a one-way journey nothing follows the destination, and nothing leads back to the origin.
fn one_way_turn(clues: Clues) -> Turn {
  if clues.is_delivery or clues.is_at_destination { return :final }
  if clues.was_there_before { return :already_there }
  if clues.is_there_next and not clues.is_at_origin { :staying_on } else { :passing }
}

// Among places that share a turn, the origin is first and the destination last. Then one where the
// shipment got further, as by sailing, is earlier. The rest is alphabetical.
fn rank_within_turn(clues: Clues, last_there: Milestone) -> (Int, Int, Str) {
  along_the_way = if clues.is_at_origin { 0 } else if clues.is_at_destination { 2 } else { 1 }
  (along_the_way, -Int(last_there.kind), last_there.place[..])
}

fn in_order(milestones: [Milestone], lane: Lane, turn_of: fn(Clues) -> Turn) -> List<Milestone> {
  claim every milestone in result { milestones.has(milestone) }
  claim is_permutation(result, milestones) and is_by_time(result)

  // Sorts are stable, so the milestones at one place and moment stay in the order of their kinds.
  by_time = milestones.sorted_by(milestone => (milestone.at, Int(milestone.kind)))
  moments = by_time.chunks_by(milestone => milestone.at)
  var ordered = List<Milestone>()
  prove is_by_time(by_time)
  prove identical(moments.flat_map(run => run), by_time)
  for at, tied in moments {
    invariant is_permutation(ordered, moments[..at].flat_map(run => run))
    invariant ordered.map(each => each.at)
      == moments[..at].flat_map(run => run).map(each => each.at)

    previous_place = ordered.last()?.place else lane.origin

    // A delivery is last of all, so it doesn't show where the shipment went next.
    next = (moments.get(at + 1) else []).filter(milestone => milestone.kind is not :delivered)
    next_places = Set.of(next.map(milestone => milestone.place))
    by_place = tied.group_by(milestone => milestone.place)
    in_turn = tied.sorted_by(milestone => {
      clues = Clues {
        is_delivery: milestone.kind is :delivered,
        is_at_origin: milestone.place == lane.origin,
        is_at_destination: milestone.place == lane.destination,
        was_there_before: milestone.place == previous_place,
        is_there_next: next_places.has(milestone.place),
      }

      last_there = by_place[milestone.place].last() else panic("no group is empty")
      (Int(turn_of(clues)), rank_within_turn(clues, last_there))
    })

    prove every each in tied { each.at == tied[0].at }
    prove every each in in_turn { each.at == tied[0].at }
    prove in_turn.map(each => each.at) == tied.map(each => each.at)
    ordered.append(in_turn)
  }

  prove ordered.map(each => each.at) == by_time.map(each => each.at)
  prove every at, each in ordered { each.at == by_time[at].at }

  ordered
}

pub spec fn is_by_time(milestones: [Milestone]) -> Bool {
  every later in 0..milestones.size {
    every earlier in 0..later { milestones[earlier].at <= milestones[later].at }
  }
}
