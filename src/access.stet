// Who may do what. Handlers don't test the caller themselves.
import error
import server/http
import server/saved_state { Tx }
import ./state { Party, State }

// Who is asking. The field is private, so that handlers can't test a role themselves.
pub check Viewer { party: Party }

pub fn viewer_for(state: State, caller: http.SignedIn<Text>) -> Viewer {
  viewer_of(state, caller.id, caller.role)
}

// Who a change is for, which a handler can't set.
pub fn writer_for(state: State, tx: Tx) -> Viewer { viewer_of(state, tx.user_id, tx.role) }

fn viewer_of(state: State, id: Str, role: Int) -> Viewer {
  Viewer { party: state.party_of(id, role) else fail error.forbidden(code: "not_allowed") }
}

pub type Action = plan

table may(party: Party, action: Action) -> Bool {
  :admin or :sales | :plan => true
  _                | _     => false
}

pub fn Viewer.permit(self, action: Action) {
  if not may(@party, action) { fail error.forbidden(code: "not_allowed") }
}
