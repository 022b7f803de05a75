// The handlers that book shipments, close them and show them.
import error
import json { Json }
import server/http { Created, Reply, Request, Response, SignedIn }
import server/private_rows { Private }
import server/verbs { Verbs }
import ./access
import ./journey { ClosingRefusal, Journey }
import ./paging { Page, Paging }
import ./routes { Code }
import ./state { Carriers, database, Shipment, State }
import ./views { ShipmentView }

pub fn add_routes(edit router: http.Router<Text>) {
  router.write("POST /shipments", book)
  router.read("GET /shipments", list)
  router.read("GET /shipments/:reference", show)
  router.write("PATCH /shipments/:reference", amend)
  router.write("POST /shipments/:reference/close", close)
  router.write("DELETE /shipments/:reference/close", reopen)
}

data Booking is Json { reference: Code, customer: Code, route: Code, carriers: Carriers }

fn book(caller: SignedIn<Text>, request: Request, booking: Booking) -> Response {
  database.write(request, caller, (state, tx) => {
    viewer = access.writer_for(state, tx)
    viewer.permit(:plan)
    if state.shipments.has(booking.reference) {
      fail error.conflict("That reference is in use.", code: "taken")
    }

    journey = new_journey(state, booking.route)
    shipment = Shipment { route: booking.route, carriers: booking.carriers, journey }
    state.shipments.insert(booking.reference, Private(booking.customer, shipment))
    Created(views.shipment(access.shipment(state, viewer, booking.reference))).respond()
  })
}

fn new_journey(state: State, route_code: Str) -> Journey {
  route = state.routes.get(route_code)
    else fail error.bad_request("There is no such route.", code: "unknown_route")
  Journey(route.origin, route.destination)
}

data Amendment { customer: Code?, route: Code?, carriers: Carriers? }
Amendment is Json { null_is_none = false }

fn amend(
  caller: SignedIn<Text>,
  request: Request,
  reference: Str,
  amendment: Amendment,
) -> Response {
  database.write(request, caller, (state, tx) => {
    viewer = access.writer_for(state, tx)
    viewer.permit(:plan)
    var shipment = access.shipment(state, viewer, reference).shipment
    if amendment.carriers is some(carriers) { shipment.carriers = carriers }

    if amendment.route is some(route) and route != shipment.route {
      if not shipment.journey.actuals.is_empty() {
        fail error.conflict("A shipment keeps the route that it set out on.", code: "has_started")
      }

      shipment.journey = new_journey(state, route)
      shipment.route = route
    }

    state.save_shipment(reference, shipment, amendment.customer)
    http.json_of(200, views.shipment(access.shipment(state, viewer, reference)))
  })
}

data Closing is Json { at: Moment }

fn close(caller: SignedIn<Text>, request: Request, reference: Str, closing: Closing) -> Response {
  database.write(request, caller, (state, tx) => {
    viewer = access.writer_for(state, tx)
    viewer.permit(:plan)
    var shipment = access.shipment(state, viewer, reference).shipment
    shipment.journey.close(closing.at, tx.now) catch refusal { fail explain(refusal) }
    state.save_shipment(reference, shipment)
    http.json_of(200, views.shipment(access.shipment(state, viewer, reference)))
  })
}

fn explain(refusal: ClosingRefusal) -> error.Error {
  match refusal {
    :bad_year => error.bad_request("Tracking can't have ended before 2000.", code: "bad_year")
    :in_future => error.bad_request("Tracking can't have ended in the future.", code: "in_future")
    :not_started => error.conflict("The shipment hasn't set out.", code: "not_started")
    :already_delivered =>
      error.conflict("The shipment has been delivered.", code: "already_delivered")
    :before_other_milestones =>
      error.conflict("The shipment has a later actual milestone.", code: "before_other_milestones")
  }
}

fn reopen(caller: SignedIn<Text>, request: Request, reference: Str) -> Response {
  database.write(request, caller, (state, tx) => {
    viewer = access.writer_for(state, tx)
    viewer.permit(:plan)
    var shipment = access.shipment(state, viewer, reference).shipment
    shipment.journey.reopen()
    state.save_shipment(reference, shipment)
    http.json_of(200, views.shipment(access.shipment(state, viewer, reference)))
  })
}

fn show(caller: SignedIn<Text>, request: Request, reference: Str) -> ShipmentView {
  database.read(request, state => {
    views.shipment(access.shipment(state, access.viewer_for(state, caller), reference))
  })
}

fn list(caller: SignedIn<Text>, request: Request, paging: Paging) -> Page<ShipmentView> {
  database.read(request, state => {
    page = access.shipments(state, access.viewer_for(state, caller), paging)
    Page { items: page.items.map(seen => views.shipment(seen)), next: page.next }
  })
}
