// Accounts, passwords and sessions.
import server/scenarios { anonymous, as_user, wait }
import ../main { with_server }
import ./helpers { accounts_in, add_admin, log_in, new_account }

with scenarios

test "an account has a company unless it's for sales staff" {
  with_server(() => {
    for rest in [`"role":"customer"}`, `"role":"carrier"}`, `"role":"sales","company":"acme"}`] {
      reply = log_in("admin").post("/accounts", `{"name":"x","password":"x password",` + rest)
      expect reply.text_at("error") == "bad_company"
    }
  })
}

test "admins and other accounts are listed together in pages" {
  with_server(() => {
    _ = new_account("cal", "carrier", "blue")
    admin = add_admin("second").client
    _ = new_account("sam", "sales")
    page = admin.get("/accounts?limit=2")
    last = admin.get("/accounts?limit=2&from={page.text_at("next")}")
    expect accounts_in(page) == ["admin admin", "cal carrier blue"]
    expect accounts_in(last) == ["second admin", "sam sales"] and last.json_at("next") == "null"
  })
}

test "a token lasts 30 days" {
  with_server(() => {
    sam = new_account("sam", "sales")
    wait(30 * 24h - 1h)
    expect sam.get("/routes").status() == 200
    wait(2h)
    expect sam.get("/routes").status() == 401
  })
}

test "logging out ends just that session, and the health check needs none" {
  with_server(() => {
    (first, second) = (new_account("sam", "sales"), log_in("sam"))
    _ = first.post("/logout", "")
    expect first.get("/routes").status() == 401 and second.get("/routes").status() == 200
    expect anonymous().get("/healthz").status() == 200
  })
}

test "a new password or a removal ends an account's sessions" {
  with_server(() => {
    (admin, sam) = (log_in("admin"), new_account("sam", "sales"))
    change = `{"old_password":"sam password","new_password":"a better password"}`
    renewed = as_user("sam").with_login(sam.post("/password", change))
    expect sam.get("/routes").status() == 401 and renewed.get("/routes").status() == 200

    id = admin.get("/accounts").text_at("items.1.id")
    expect admin.delete("/accounts/{id}").status() == 204
    expect renewed.get("/routes").status() == 401
    expect accounts_in(admin.get("/accounts")) == ["admin admin"]
  })
}
