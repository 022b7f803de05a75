// The stored data, and the rules that every change to it has to pass.
import server/saved_state { Tx }
import server/store
import ./routes { Code, Route }

// Who an account acts for. A carrier or a customer is a company, which may have many accounts.
pub type Party = admin | sales | carrier(Code) | customer(Code)

// The role that server/members gives to the admins who are named in the environment.
pub const admin_role = 1

pub type State {
  pub parties: store.Table<Text, Party> = store.Table(),  // by member id
  pub routes: store.Table<Text, Route> = store.Table(),   // by code
}

pub State is store.Tables

pub const database = saved_state.Database<State>.new()

pub fn State.party_of(self, member_id: Str, role: Int) -> Party? {
  if role >= admin_role { :admin } else { @parties.get(member_id) }
}

pub State is saved_state.Stored {
  keeps_members = true

  fn rules(before: State, after: State, edit tx: Tx) {
    State { parties, routes } = after  // A new table won't compile until it's listed here.

    author = before.party_of(tx.user_id, tx.role)

    admin_manages_accounts =
      parties.all_changes(before.parties, (_, _, _) => author is some(:admin))
    tx.guard_rule("only an admin manages accounts", admin_manages_accounts)

    staff_plan_routes =
      routes.all_changes(before.routes, (_, _, _) => author is some(:admin | :sales))
    tx.guard_rule("only staff plan routes", staff_plan_routes)

    routes_are_fixed = routes.all_old_rows(before.routes, _ => false)
    tx.guard_rule("a route never changes", routes_are_fixed)
  }
}
