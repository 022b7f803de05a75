// Who may do what. Handlers look inside shipments only through these functions, and don't test the
// caller themselves.
part access_privacy

import error
import server/http
import server/private_rows { Private }
import server/saved_state { Tx }
import ./journey { Journey, Milestone }
import ./routes { Code }
import ./paging { Page, Paging }
import ./state { contents, Party, Shipment, State }
import ./stays { Stay }
import ./transit { Standing }

// Who is asking. The field is private, so that handlers can't test a role themselves.
pub check Viewer { party: Party }

pub fn viewer_for(state: State, caller: http.SignedIn<Text>) -> Viewer {
  viewer_of(state, caller.id, caller.role)
}

// Who a change is for, which a handler can't set.
pub fn writer_for(state: State, tx: Tx) -> Viewer { viewer_of(state, tx.user_id, tx.role) }

fn viewer_of(state: State, id: Str, role: Int) -> Viewer {
  claim if succeeds { state.party_of(id, role) == result.party }

  Viewer { party: state.party_of(id, role) else fail error.forbidden(code: "not_allowed") }
}

pub type Action = plan | compare | forecast

table may(party: Party, action: Action) -> Bool {
  :admin or :sales | :plan or :compare or :forecast => true
  :customer(_)     | :forecast                      => true
  _                | _                              => false
}

pub fn Viewer.permit(self, action: Action) {
  // A route's curve has counts, so it's only for staff.
  claim succeeds == (@party is :admin | :sales or (@party is :customer(_) and action is :forecast))

  if not may(@party, action) { fail error.forbidden(code: "not_allowed") }
}

// The company in whose name the viewer posts milestones.
pub fn Viewer.as_carrier(self) -> Code {
  claim if succeeds { @party == :carrier(result) }

  :carrier(company) = @party else fail error.forbidden(code: "not_allowed")
  company
}

// Sales staff can't, since they gain from a route that looks fast.
pub fn Viewer.permit_withdrawing(self, milestone: Milestone) {
  if @party is not :admin and @party != :carrier(milestone.carrier) {
    fail error.forbidden(code: "not_allowed")
  }
}

// A shipment as one viewer sees it. A carrier isn't told who the customer is.
pub data Seen { reference: Text, customer: Text?, shipment: Shipment }

spec fn may_see(party: Party, stored: Private<Shipment>) -> Bool {
  match party {
    :admin | :sales => true
    :customer(company) => stored.owner == company
    :carrier(company) => contents(stored) is some(shipment) and shipment.carriers.has(company)
  }
}

spec fn Seen.is_view_of(self, party: Party, reference: Str, stored: Private<Shipment>) -> Bool {
  @reference == reference
    and identical(contents(stored), some(@shipment))
    and if party is :carrier(_) { @customer is none } else { @customer == stored.owner }
}

spec fn Seen.is_visible_in(self, state: State, party: Party) -> Bool {
  state.shipments.row(@reference) is some(stored)
    and may_see(party, stored)
    and @is_view_of(party, @reference, stored)
}

// This opens anyone's row, so it has to stay private. The claim in main.stet lists the functions
// that may lead here.
fn open(stored: Private<Shipment>) -> read Shipment {
  stored.read(private_rows.read_as(stored.owner)) else panic("that's its owner")
}

// Returns none if the viewer may not see this shipment.
pub fn read_shipment(viewer: Viewer, reference: Str, stored: Private<Shipment>) -> Seen? {
  claim (result is not none) == may_see(viewer.party, stored)
  claim if result is some(seen) { seen.is_view_of(viewer.party, reference, stored) }

  shipment = open(stored)
  match viewer.party {
    :admin | :sales => Seen { reference, customer: stored.owner, shipment }
    :customer(company) if company == stored.owner => Seen {
      reference,
      customer: stored.owner,
      shipment,
    }
    :carrier(company) if shipment.carriers.has(company) => Seen {
      reference,
      customer: none,
      shipment,
    }
    :customer(_) | :carrier(_) => none
  }
}

// Someone else's shipment gets 404, as if it didn't exist.
pub fn shipment(state: State, viewer: Viewer, reference: Str) -> Seen {
  claim succeeds
    == (state.shipments.row(reference) is some(stored) and may_see(viewer.party, stored))
  claim if succeeds {
    result.is_visible_in(state, viewer.party) and result.reference == reference
  }

  error.found(read_shipment(viewer, reference, error.found(state.shipments.get(reference))))
}

pub fn shipments(state: State, viewer: Viewer, paging: Paging) -> Page<Seen> {
  claim if succeeds {
    every seen in result.items { seen.is_visible_in(state, viewer.party) }
  }

  Paging { from, limit } = paging
  page = match viewer.party {
    :admin | :sales =>
      state.shipments.all().page(from, limit, (key, row) => read_shipment(viewer, key, row))
    :customer(company) => state.shipments
      .all_with_key(it => it.customer, company)
      .page(from, limit, (key, row) => read_shipment(viewer, key, row))
    :carrier(company) => state.shipments
      .all_with_key(it => it.carrier, company)
      .page(from, limit, (key, row) => read_shipment(viewer, key, row))
  }

  Page { items: page.items, next: page.next }
}

// This reads every customer's shipments on the route, so it only returns how long they've taken.
pub fn standings_on(state: State, route: Str, now: Moment) -> List<Standing> {
  spec references = state.references_on(route)
  claim result.size == references.size
  claim every at, reference in references {
    state.booked(reference) is some(shipment)
      and result[at] == transit.standing(shipment.journey, now)
  }

  state.references_on(route).map(reference => {
    read_journey(state, reference, journey => transit.standing(journey, now))
  })
}

// This reads every customer's shipments on the route, so only staff may be shown the references.
pub fn stays_on(state: State, route: Str, now: Moment) -> List<Stay> {
  claim result == state.references_on(route).flat_map(reference => {
    if state.booked(reference) is some(shipment) {
      stays.of(reference, shipment.journey, now)
    } else {
      []
    }
  })

  state.references_on(route).flat_map(reference => {
    read_journey(state, reference, journey => stays.of(reference, journey, now))
  })
}

// Reads a journey where it's stored, since copying each of a route's would be slow. Like `open`,
// this doesn't ask who's looking, so it has to stay private.
fn read_journey<T: Owned>(state: State, reference: Str, summarize: fn(Journey) -> T) -> T {
  state.shipments.read(reference, stored => summarize(open(stored).journey))
    else panic("the index has just found it")
}
