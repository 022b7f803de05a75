// Logging in, and the accounts that an admin hands out. Nobody can join by themselves.
import error
import json { Json }
import server/account
import server/http { Anyone, Created, NoLimit, Reply, Request, Response, SignedIn, Staff }
import server/members
import server/verbs { Verbs }
import ./paging { Page, Paging }
import ./routes { Code }
import ./state { admin_role, database, Party }

pub fn add_routes(edit router: http.Router<Text>) {
  router.write("POST /logout", log_out)
  router.read("GET /accounts", list)
  router.write("DELETE /accounts/:id", remove)

  // These hash a password, so they get a longer time limit.
  router.with(members.slow, group => {
    group.write("POST /login", log_in)
    group.write("POST /password", change_password)
    group.write("POST /accounts", create)
  })
}

// Adds the admin who's named in the environment, unless that name has been an admin's before. Their
// role is higher than everyone else's, which is what lets them remove the earlier admins.
pub fn add_admin_from_env() {
  role = match database.members().list().items.map(member => member.role).max() {
    some(highest) if highest >= admin_role => highest + 1
    else => admin_role
  }

  members.add_admin_from_env("ADMIN_NAME", "ADMIN_PASSWORD", database, role)
}

// server/members limits the attempts itself.
fn log_in(_: Anyone<NoLimit>, request: Request) -> Response {
  members.log_in_by_name(request, database)
}

fn log_out(caller: SignedIn<Text>, request: Request) -> Response {
  members.log_out(request, caller, database)
}

data PasswordChange is Json { old_password: account.Password, new_password: account.Password }

fn change_password(caller: SignedIn<Text>, request: Request, form: PasswordChange) -> Response {
  members.new_password(
    request,
    caller,
    form.old_password,
    form.new_password,
    database,
    (_, member) => { member.to_response() },
  )
}

type Role = sales | carrier | customer

data NewAccount is Json { name: Text, password: Text, role: Role, company: Code? }

fn NewAccount.party(self) -> Party {
  match (@role, @company) {
    (:sales, none) => :sales
    (:carrier, some(company)) => :carrier(company)
    (:customer, some(company)) => :customer(company)
    else => fail error.bad_request(
      "A carrier or a customer has a company, and sales staff don't.",
      code: "bad_company",
    )
  }
}

data AccountReply is Json { id: Text, name: Text, role: Text, company: Text? }

fn account_reply(id: Str, name: Str, party: Party) -> AccountReply {
  match party {
    :admin => AccountReply { id, name, role: "admin", company: none }
    :sales => AccountReply { id, name, role: "sales", company: none }
    :carrier(company) => AccountReply { id, name, role: "carrier", company }
    :customer(company) => AccountReply { id, name, role: "customer", company }
  }
}

fn create(caller: Staff<Text>, request: Request, new: NewAccount) -> Response {
  party = new.party()
  password = members.hash_password(new.password, database)
  database.write(request, caller, (state, tx) => {
    member = members.add_account(edit tx, new.name, password, database)
    state.parties.insert(member.id, party)
    Created(account_reply(member.id, member.name, party)).respond()
  })
}

fn list(_: Staff<Text>, paging: Paging) -> Page<AccountReply> {
  (state, everyone) = (database.state(), database.members())
  page = everyone.list(paging.from, paging.limit)
  items = page.items.filter_map(member => {
    // An account has no party here if it was made between those two reads.
    party = try state.party_of(member.id, member.role)
    account_reply(member.id, member.name, party)
  })

  Page { items, next: page.next }
}

// Shipments and milestones belong to a company, so they outlast its accounts.
fn remove(caller: Staff<Text>, request: Request, id: Str) -> Response {
  database.write(request, caller, (state, tx) => {
    if tx.members.get(id) is none { fail error.not_found() }

    // `as_staff` gives 403 unless the account's role is lower than the caller's. So the caller
    // stays, and there's always an admin left.
    members.remove_account(edit tx, id, members.as_staff(caller), database)
    state.parties.remove(id)
    http.empty(204)
  })
}
