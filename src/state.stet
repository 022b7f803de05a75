// The stored data, and the rules that every change to it has to pass.
import server/private_rows { Private }
import server/saved_state { Tx }
import server/store
import ./journey { Journey, Milestone }
import ./routes { Code, Route }

// Who an account acts for. A carrier or a customer is a company, which may have many accounts.
pub type Party = admin | sales | carrier(Code) | customer(Code)

// The first admin's role in server/members. Each later admin has a higher one.
pub const admin_role = 1

pub data RouteIndexes { lane: store.Index<(Text, Text)> }

pub RouteIndexes is store.Indexes<Text, Route> {
  fn add_keys(edit self, _code: Text, route: Route) { @lane.add((route.origin, route.destination)) }
}

pub type Carriers = List<Code> where 1 <= it.size <= 20, "must have 1 to 20 carriers"

// `carriers` are the companies that may report on it. Its customer is the owner of its row.
pub data Shipment { route: Code, carriers: Carriers, journey: Journey }

// What's in a row, for claims.
pub spec fn contents(stored: Private<Shipment>) -> Shipment? {
  stored.read(private_rows.read_as(stored.owner))
}

pub data ShipmentIndexes {
  customer: store.Index<Text>,
  carrier: store.Index<Text>,
  route: store.Index<Text>,
}

pub ShipmentIndexes is store.Indexes<Text, Private<Shipment>> {
  fn add_keys(edit self, _reference: Text, stored: Private<Shipment>) {
    claim every code: Text {
      @route.has(code) == ((old @route).has(code) or contents(stored)?.route == code)
    }

    shipment = stored.read_for_index(@route)
    @customer.add(stored.owner)
    @route.add(shipment.route)
    for carrier in shipment.carriers { @carrier.add(carrier) }
  }
}

pub type State {
  pub parties: store.Table<Text, Party> = store.Table(),  // by member id
  pub routes: store.Table<Text, Route, store.InMemory, RouteIndexes> = store.Table(),  // by code

  // By reference. Handlers can only look inside a row through access.stet. The rules and indexes
  // in this file open rows for themselves.
  pub shipments: store.Table<Text, Private<Shipment>, store.InMemory, ShipmentIndexes> =
    store.Table(),
}

pub State is store.Tables

pub const database = saved_state.Database<State>.new()

pub fn State.party_of(self, member_id: Str, role: Int) -> Party? {
  // The rules and the handlers both call this, so no rule would notice a mistake in it.
  claim result == if role >= 1 { some(Party.admin) } else { @parties.row(member_id) }

  if role >= admin_role { :admin } else { @parties.get(member_id) }
}

// The shipment that has this reference, for claims.
pub spec fn State.booked(self, reference: Str) -> Shipment? {
  contents(try @shipments.row(reference))
}

pub fn State.references_on(self, route: Str) -> List<Text> {
  // Each shipment that's booked on the route comes once, and no other does.
  claim every reference: Text {
    result.has(reference) == (@booked(reference)?.route == route)
  }

  claim has_no_repeats(result)

  @shipments.all_with_key(it => it.route, route).keys()
}

pub fn State.routes_on(self, origin: Str, destination: Str) -> List<Text> {
  // Each route that serves the lane comes once, and no other does.
  claim every code: Text {
    result.has(code)
      == (@routes.row(code) is some(route)
        and route.origin == origin
        and route.destination == destination)
  }

  claim has_no_repeats(result)

  @routes.all_with_key(it => it.lane, (origin, destination)).keys()
}

spec fn has_no_repeats(keys: [Text]) -> Bool {
  every later in 0..keys.size {
    every earlier in 0..later { keys[earlier] != keys[later] }
  }
}

// Replaces a shipment that's already booked. It stays with its customer unless another is given.
pub fn State.save_shipment(
  edit self,
  reference: Str,
  take shipment: Shipment,
  customer: Str? = none,
) {
  claim @shipments.differs_only_at(old @shipments, reference)
  claim (old @shipments).row(reference) is some(earlier)
    and @shipments.row(reference) is some(saved)
    and identical(contents(saved), some(old shipment))
    and saved.owner == (customer else earlier.owner)

  stored = @shipments.get(reference) else panic("the shipment was read in this change")
  @shipments.put(reference, Private(customer else stored.owner, shipment))
}

pub State is saved_state.Stored {
  keeps_members = true

  fn rules(before: State, after: State, edit tx: Tx) {
    // A new table won't compile until it's listed here.
    State { parties, routes, shipments } = after

    author = before.party_of(tx.user_id, tx.role)

    admin_manages_accounts =
      parties.all_changes(before.parties, (_, _, _) => author is some(:admin))
    kept_admin_manages_accounts =
      tx.keeps_rule("only an admin manages accounts", admin_manages_accounts)
    proved require kept_admin_manages_accounts

    staff_plan_routes =
      routes.all_changes(before.routes, (_, _, _) => author is some(:admin | :sales))
    kept_staff_plan_routes = tx.keeps_rule("only staff plan routes", staff_plan_routes)
    proved require kept_staff_plan_routes

    used_routes_are_fixed = routes.all_changes(before.routes, (code, _, _) => {
      before.shipments.count_by(it => it.route, code) == 0
    })

    tx.guard_rule("a route that has shipments never changes", used_routes_are_fixed)

    none_removed = shipments.all_changes(before.shipments, (_, _, row) => row is not none)
    kept_none_removed = tx.keeps_rule("nobody removes a shipment", none_removed)
    proved require kept_none_removed

    staff_book = shipments.all_changes(before.shipments, (_, old_row, new_row) => {
      (none, some(saved)) = (old_row, new_row) else return true
      journey = open(saved).journey
      author is some(:admin | :sales)
        and journey.milestones().is_empty()
        and journey.closed_at is none
    })

    kept_staff_book = tx.keeps_rule(
      "only staff book a shipment, and it starts open, with no milestones",
      staff_book,
    )
    proved require kept_staff_book

    // Otherwise it could count for a lane that it doesn't travel.
    follows_route = shipments.all_changes(before.shipments, (_, _, new_row) => {
      shipment = open(new_row else return true)
      routes.get(shipment.route) is some(route)
        and route.origin == shipment.journey.origin
        and route.destination == shipment.journey.destination
    })

    tx.guard_rule("a shipment goes from its route's origin to its destination", follows_route)

    // Moving late shipments off a route would make it look faster than it is.
    keeps_route = shipments.all_changes(before.shipments, (_, old_row, new_row) => {
      (some(stored), some(saved)) = (old_row, new_row) else return true
      open(stored).journey.actuals.is_empty() or open(saved).route == open(stored).route
    })

    kept_keeps_route = tx.keeps_rule("a shipment keeps the route that it set out on", keeps_route)
    proved require kept_keeps_route

    within_rights = shipments.all_changes(before.shipments, (_, old_row, new_row) => {
      (some(stored), some(saved)) = (old_row, new_row) else return true
      party = author else return false
      may_edit(party, open(stored), open(saved), keeps_customer: saved.owner == stored.owner)
    })

    kept_within_rights =
      tx.keeps_rule("staff amend a shipment, and its carriers report on it", within_rights)
    proved require kept_within_rights

    // The two rules that use `guard_rule` are proved here, as they rest on the rows saved earlier.
    if not tx.skips_proof {
      proved require if before.is_valid() { after.is_valid() }
      proved require if before.is_valid() { used_routes_are_fixed }
      proved require if before.is_valid() { follows_route }
    }
  }
}

// Every shipment's route exists, and has the same ends as its journey.
spec fn State.is_valid(self) -> Bool {
  every reference: Text {
    if @booked(reference) is some(shipment) {
      @routes.row(shipment.route) is some(route)
        and route.origin == shipment.journey.origin
        and route.destination == shipment.journey.destination
    }
  }
}

pub proof fn new_state_is_valid() { claim State {}.is_valid() }

// This is only for the rules. The claim in main.stet keeps other code from calling it.
fn open(stored: Private<Shipment>) -> read Shipment {
  claim identical(contents(stored), some(result))

  stored.read(private_rows.read_as(stored.owner)) else panic("that's its owner")
}

fn may_edit(party: Party, before: Shipment, after: Shipment, keeps_customer: Bool) -> Bool {
  (was, now) = (before.journey, after.journey)
  match party {
    :admin => adds_nothing(was.actuals, now.actuals) and adds_nothing(was.estimates, now.estimates)
    :sales => now.actuals == was.actuals
      and (now.estimates == was.estimates
        or (after.route != before.route and now.estimates.is_empty()))
    :carrier(company) => before.carriers.has(company)
      and keeps_customer
      and after == Shipment { ..before, journey: now }
      and (now.closed_at == was.closed_at or is_closing_canceled(was, now))
      and of_others(now.actuals, company) == of_others(was.actuals, company)
      and of_others(now.estimates, company) == of_others(was.estimates, company)
    :customer(_) => false
  }
}

// Whether it's open again because it has been delivered, or has moved since its closing.
fn is_closing_canceled(was: Journey, now: Journey) -> Bool {
  closing = was.closed_at else return false
  now.closed_at is none
    and now.actuals.any(actual => actual.kind is :delivered or actual.at > closing)
}

fn adds_nothing(before: [Milestone], after: [Milestone]) -> Bool {
  after == before or after.all(milestone => before.has(milestone))
}

fn of_others(milestones: [Milestone], company: Str) -> List<Milestone> {
  claim result == milestones.filter(other => other.carrier != company)

  milestones.filter(milestone => milestone.carrier != company)
}
