// The handler that compares a lane's routes.
part of forecasts

data RouteTimes is Json {
  route: Text,
  via: List<Text>,
  shipments: Counts,
  percentiles: List<Percentile>,
}

data LaneReply is Json {
  origin: Text,
  destination: Text,
  as_of: Moment,
  shipments: Counts,
  percentiles: List<Percentile>,
  routes: List<RouteTimes>,
}

// Gives the times of the whole lane, and of each of its routes.
fn show_lane(
  caller: SignedIn<Text>,
  request: Request,
  origin: Str,
  destination: Str,
  wanted: Wanted,
) -> LaneReply {
  now = Clock.now()
  database.read(request, state => {
    access.viewer_for(state, caller).permit(:compare)
    error.found(lane_reply(state, origin, destination, wanted, now))
  })
}

// Returns none if no route serves the lane.
fn lane_reply(
  state: State,
  origin: Str,
  destination: Str,
  wanted: Wanted,
  now: Moment,
) -> LaneReply? {
  spec codes = state.routes_on(origin, destination)
  spec on_lane = codes.flat_map(code => access.standings_on(state, code, now))
  claim (result is none) == codes.is_empty()
  claim if result is some(lane) {
    lane.routes.map(times => times.route) == codes
      and on_lane.size <= Size.max_items()
      and lane.shipments == count(on_lane)
      and lane.percentiles == percentiles_of(on_lane, wanted)
  }

  claim if result is some(lane) {
    every times in lane.routes {
      times.shipments == count(access.standings_on(state, times.route, now))
        and times.percentiles
          == percentiles_of(access.standings_on(state, times.route, now), wanted)
    }
  }

  var routes = List<RouteTimes>(), whole_lane = List<Standing>()
  for at, code in state.routes_on(origin, destination) {
    invariant whole_lane == codes[..at].flat_map(done => access.standings_on(state, done, now))

    route = state.routes.get(code) else panic("the index has just found it")
    standings = access.standings_on(state, code, now)
    percentiles = percentiles_of(standings, wanted)
    via = route.via.map(place => Text(place))
    routes.push(RouteTimes { route: code, via, shipments: count(standings), percentiles })
    whole_lane.extend(standings)
  }

  if routes.is_empty() { return none }
  percentiles = percentiles_of(whole_lane, wanted)
  LaneReply { origin, destination, as_of: now, shipments: count(whole_lane), percentiles, routes }
}

fn percentiles_of(standings: [Standing], wanted: Wanted) -> List<Percentile> {
  claim result == wanted.read_off(curve.estimate(transit.observations(standings)))

  wanted.read_off(curve.estimate(transit.observations(standings)))
}
