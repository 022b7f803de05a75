// The handler that shows where a route's days go.
part of forecasts

data StageTimes {
  kind: Kind,
  place: Place,
  ended: Int,
  waiting: Int,
  closed: Int,
  percentiles: List<Percentile>,
  overdue: List<Text>?,
}

StageTimes is Json { writes_null = true }

spec fn StageTimes.stage(self) -> Stage { Stage { kind: @kind, place: @place } }

data StagesReply is Json { route: Text, as_of: Moment, stages: List<StageTimes> }

fn show_stages(caller: SignedIn<Text>, request: Request, code: Str, wanted: Wanted) -> StagesReply {
  now = Clock.now()
  database.read(request, state => {
    access.viewer_for(state, caller).permit(:compare)
    route = error.found(state.routes.get(code))
    stages_reply(state, code, route, wanted, now)
  })
}

fn stages_reply(state: State, code: Str, route: Route, wanted: Wanted, now: Moment) -> StagesReply {
  on_route = access.stays_on(state, code, now)
  StagesReply { route: code, as_of: now, stages: times_by_stage(on_route, route, wanted) }
}

fn times_by_stage(on_route: [Stay], route: Route, wanted: Wanted) -> List<StageTimes> {
  // Each stage that has been entered is listed, and is timed from all of its stays and no others.
  claim every stay in on_route { result.any(times => times.stage() == stay.stage) }
  claim every times in result {
    on_route.any(stay => stay.stage == times.stage())
      and times
        == times_at(times.stage(), on_route.filter(stay => stay.stage == times.stage()), wanted)
  }

  by_stage = on_route.group_by(stay => stay.stage)
  entered = stages.in_order(by_stage.keys(), route)
  prove every stage in entered {
    identical(by_stage[stage], on_route.filter(stay => stay.stage == stage))
  }

  entered.map(stage => times_at(stage, by_stage[stage], wanted))
}

fn times_at(stage: Stage, at_stage: [Stay], wanted: Wanted) -> StageTimes {
  spec lengths = curve.estimate(at_stage.map(stay => stay.here))
  claim result.stage() == stage and result.ended + result.waiting + result.closed == at_stage.size
  claim result.ended == at_stage.count(stay => stay.here.is_complete)
  claim result.closed == at_stage.count(stay => stay.is_closed)
  claim result.percentiles == wanted.read_off(lengths, verb: "move on")
  claim result.overdue
    == curve.percentile(lengths, 80).map(days => stages.overdue(at_stage, days * 24h))

  points = stages.curve_of(at_stage)
  StageTimes {
    kind: stage.kind,
    place: stage.place,
    ended: at_stage.count(stay => stay.here.is_complete),
    waiting: at_stage.count(stay => stay.is_waiting()),
    closed: at_stage.count(stay => stay.is_closed),
    percentiles: wanted.read_off(points, verb: "move on"),
    overdue: stages.longest_usual_wait(points).map(limit => stages.overdue(at_stage, limit)),
  }
}
