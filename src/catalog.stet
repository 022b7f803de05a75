// The handlers for the shipping routes that are on offer.
import error
import json { Json }
import server/http { Created, Reply, Request, Response, Staff }
import server/verbs { Verbs }
import ./routes { Code, Place, Route, Stops }
import ./state { database }

pub fn add_routes(edit router: http.Router<Text>) { router.write("POST /routes", create) }

data NamedRoute is Json { code: Code, origin: Place, via: Stops = [], destination: Place }

fn create(caller: Staff<Text>, request: Request, new: NamedRoute) -> Response {
  database.write(request, caller, (state, _) => {
    if new.origin == new.destination {
      fail error.bad_request("A route can't end where it begins.", code: "same_place")
    }

    if state.routes.has(new.code) { fail error.conflict("That code is in use.", code: "taken") }
    route = Route { origin: new.origin, via: new.via, destination: new.destination }
    state.routes.insert(new.code, route)
    Created(new).respond()
  })
}
