// Proves that asking for a shipment gives nothing away, even by a refusal. Nothing calls this code.
part of access

type Outcome = shown(Seen) | refused(error.Error)

fn outcome_of(state: State, viewer: Viewer, reference: Str) -> Outcome {
  :shown(shipment(state, viewer, reference) catch refusal { return :refused(refusal) })
}

// Whatever shipment an outsider asks for, they get what they would if the hidden one didn't exist.
pub fn hidden_shipment_changes_nothing(
  edit state: State,
  viewer: Viewer,
  asked: Str,
  hidden: Str,
) -> ProofOnly<Bool> fails nothing {
  claim result

  stored = state.shipments.get(hidden) else return proof_only(true)
  before = outcome_of(state, viewer, asked)
  state.shipments.remove(hidden)
  after = outcome_of(state, viewer, asked)
  proof_only(may_see(viewer.party, stored) or identical(before, after))
}

// Whatever shipment a carrier asks for, it makes no difference who any shipment's customer is.
pub fn customer_changes_nothing_for_a_carrier(
  edit state: State,
  viewer: Viewer,
  asked: Str,
  reference: Str,
  other: Private<Shipment>,
) -> ProofOnly<Bool> fails nothing {
  claim result

  if viewer.party is not :carrier(_) { return proof_only(true) }
  stored = state.shipments.get(reference) else return proof_only(true)
  before = outcome_of(state, viewer, asked)
  state.shipments.put(reference, other)
  after = outcome_of(state, viewer, asked)
  proof_only(not identical(contents(other), contents(stored)) or identical(before, after))
}
