// The stored data, and the rules that every change to it has to pass.
import server/saved_state { Tx }
import server/store
import ./routes { Route }

pub type State {
  pub routes: store.Table<Text, Route> = store.Table(),  // by code
}

pub State is store.Tables

pub const database = saved_state.Database<State>.new()

pub State is saved_state.Stored {
  keeps_members = true

  fn rules(before: State, after: State, edit tx: Tx) {
    State { routes } = after  // A new table won't compile until it's listed here.

    routes_are_fixed = routes.all_old_rows(before.routes, _ => false)
    tx.guard_rule("a route never changes", routes_are_fixed)
  }
}
