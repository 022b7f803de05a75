// The handlers through which carriers report on a shipment.
import error
import json { Json }
import server/http { Created, Reply, Request, Response, SignedIn }
import server/verbs { Verbs }
import ./access
import ./journey { Kind, Milestone, Refusal }
import ./routes { Place }
import ./state { database }
import ./views

pub fn add_routes(edit router: http.Router<Text>) {
  router.write("POST /shipments/:reference/milestones", post)
  router.write("DELETE /shipments/:reference/milestones/:id", withdraw)
}

// `estimated` has no default, so that an estimate can't pass for a fact by leaving it out.
data Report is Json { kind: Kind, place: Place, at: Moment, estimated: Bool }

fn post(caller: SignedIn<Text>, request: Request, reference: Str, report: Report) -> Response {
  database.write(request, caller, (state, tx) => {
    viewer = access.writer_for(state, tx)
    carrier = viewer.as_carrier()
    var shipment = access.shipment(state, viewer, reference).shipment
    Report { kind, place, at, estimated } = report
    milestone = Milestone { id: tx.new_id(), carrier, kind, place, at, estimated }
    if shipment.journey.repeat_of(milestone) is some(first) {
      return http.json_of(200, views.milestone(first))
    }

    shipment.journey.record(milestone, tx.now) catch refusal { fail explain(refusal) }
    state.save_shipment(reference, shipment)
    Created(views.milestone(milestone)).respond()
  })
}

fn explain(refusal: Refusal) -> error.Error {
  match refusal {
    :bad_year => error.bad_request("The year has to be 2000 to 9999.", code: "bad_year")
    :in_future => error.bad_request("Only an estimate can be in the future.", code: "in_future")
    :not_destination =>
      error.bad_request("A delivery has to be at the route's destination.", code: "not_destination")
    :after_delivery =>
      error.conflict("The shipment was delivered before that.", code: "after_delivery")
    :before_other_milestones =>
      error.conflict("The shipment has a later actual milestone.", code: "before_other_milestones")
    :too_many =>
      error.conflict("You have too many milestones on this shipment.", code: "too_many_milestones")
  }
}

fn withdraw(caller: SignedIn<Text>, request: Request, reference: Str, id: Str) -> Response {
  database.write(request, caller, (state, tx) => {
    viewer = access.writer_for(state, tx)
    var shipment = access.shipment(state, viewer, reference).shipment
    milestones = shipment.journey.milestones()
    wrong = error.found(milestones.first_where(milestone => milestone.id == id))
    viewer.permit_withdrawing(wrong)
    shipment.journey.withdraw(wrong)
    state.save_shipment(reference, shipment)
    http.empty(204)
  })
}
