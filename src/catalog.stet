// The handlers for the shipping routes that are on offer.
import error
import json { Json }
import server/http { Created, Reply, Request, Response, SignedIn }
import server/verbs { Verbs }
import ./access
import ./paging { Page, Paging }
import ./routes { Code, Place, Route, Stops }
import ./state { database }

pub fn add_routes(edit router: http.Router<Text>) {
  router.write("POST /routes", create)
  router.read("GET /routes", list)
  router.write("DELETE /routes/:code", remove)
}

data NamedRoute is Json { code: Code, origin: Place, via: Stops = [], destination: Place }

fn create(caller: SignedIn<Text>, request: Request, new: NamedRoute) -> Response {
  database.write(request, caller, (state, tx) => {
    access.writer_for(state, tx).permit(:plan)
    if new.origin == new.destination {
      fail error.bad_request("A route can't end where it begins.", code: "same_place")
    }

    if state.routes.has(new.code) { fail error.conflict("That code is in use.", code: "taken") }
    route = Route { origin: new.origin, via: new.via, destination: new.destination }
    state.routes.insert(new.code, route)
    Created(new).respond()
  })
}

fn list(caller: SignedIn<Text>, request: Request, paging: Paging) -> Page<NamedRoute> {
  database.read(request, state => {
    access.viewer_for(state, caller).permit(:plan)
    page = state.routes.all().page(paging.from, paging.limit, (code, route) => {
      NamedRoute { code, origin: route.origin, via: route.via, destination: route.destination }
    })

    Page { items: page.items, next: page.next }
  })
}

fn remove(caller: SignedIn<Text>, request: Request, code: Str) -> Response {
  database.write(request, caller, (state, tx) => {
    access.writer_for(state, tx).permit(:plan)
    if not state.routes.has(code) { fail error.not_found() }
    if state.shipments.count_by(it => it.route, code) > 0 {
      fail error.conflict("Shipments are booked on that route.", code: "in_use")
    }

    state.routes.remove(code)
    http.empty(204)
  })
}
