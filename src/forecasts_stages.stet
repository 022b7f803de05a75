// The handler that shows where a route's days go.
part of forecasts

data StageTimes {
  kind: Kind,
  place: Text,
  ended: Int,
  waiting: Int,
  percentiles: List<Percentile>,
  overdue: List<Text>?,
}

StageTimes is Json { writes_null = true }

data RouteStages is Json { route: Text, as_of: Moment, stages: List<StageTimes> }

fn route_stages(
  caller: SignedIn<Text>,
  request: Request,
  code: Str,
  wanted: Wanted,
) -> RouteStages {
  now = Clock.now()
  database.read(request, state => {
    access.viewer_for(state, caller).permit(:compare)
    route = error.found(state.routes.get(code))
    on_route = access.stays_on(state, code, now)
    RouteStages { route: code, as_of: now, stages: times_by_stage(on_route, route, wanted) }
  })
}

fn times_by_stage(on_route: [Stay], route: Route, wanted: Wanted) -> List<StageTimes> {
  by_stage = on_route.group_by(stay => stay.stage)
  stages.in_order(by_stage.keys(), route).map(stage => times_at(stage, by_stage[stage], wanted))
}

fn times_at(stage: Stage, at_stage: [Stay], wanted: Wanted) -> StageTimes {
  points = stages.curve_of(at_stage)
  StageTimes {
    kind: stage.kind,
    place: stage.place,
    ended: at_stage.count(stay => not stay.is_waiting()),
    waiting: at_stage.count(stay => stay.is_waiting()),
    percentiles: wanted.read_off(points, verb: "move on"),
    overdue: stages.longest_usual_wait(points).map(limit => stages.overdue(at_stage, limit)),
  }
}
