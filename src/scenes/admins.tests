// Adding and removing admins.
import tasks
import server/scenarios { move_clock, start, wait }
import ../main { with_server, with_stopped_server }
import ./helpers { Admin, accounts_in, add_admin, restart_with_admin, try_login }

with scenarios

test "an admin is removed for good by one who was added later" {
  with_stopped_server(files: [], () => {
    (first, second) = (add_admin("first"), add_admin("second"))
    expect first.client.delete(second.path).status() == 403
    expect [first, second].all(admin => admin.client.delete(admin.path).status() == 403)
    expect accounts_in(first.client.get("/accounts")) == ["first admin", "second admin"]

    expect second.client.delete(first.path).status() == 204
    expect first.client.get("/routes").status() == 401 and try_login("first").status() == 401

    restart_with_admin("first")
    expect first.client.get("/routes").status() == 401 and try_login("first").status() == 401
    expect accounts_in(second.client.get("/accounts")) == ["second admin"]
  })
}

// There are few names, so that the server is often started with one that it has had before. A
// removal picks its two from all who were ever added.
type AdminName = al | bea | cy | dot
type AdminStep = start(AdminName) | remove(u8, u8) | set_clock_back

test "in any history, an admin removes just those added earlier, who then have no way in" (
  steps: [AdminStep; 16],
) {
  set_time_limit(5m)
  with_server(() => {
    var added: List<Admin> = [add_admin("admin")], removed = Set<Text>()
    for step in steps {
      match step {
        :start(who) if added.any(admin => admin.name == who.name) => restart_with_admin(who.name)
        :start(who) => added.push(add_admin(who.name))
        :remove(one, other) => {
          (caller, target) = (Int(one) % added.size, Int(other) % added.size)
          status = removal_status(
            removed.has(added[caller].name),
            removed.has(added[target].name),
            target < caller,
          )
          expect added[caller].client.delete(added[target].path).status() == status
          if status == 204 { removed.add(added[target].name) }
        }
        :set_clock_back => move_clock(-1h)
      }

      left = added.filter(admin => not removed.has(admin.name))
      expect not left.is_empty()
      for admin in added {
        listed = admin.client.get("/accounts")
        if removed.has(admin.name) {
          expect listed.status() == 401
        } else {
          expect accounts_in(listed).sorted() == left.map(other => "{other.name} admin").sorted()
        }
      }
    }

    for admin in added {
      expect try_login(admin.name).status() == if removed.has(admin.name) { 401 } else { 200 }
    }
  })
}

table removal_status(is_caller_gone: Bool, is_target_gone: Bool, is_target_earlier: Bool) -> Int {
  true | _    | _    => 401
  _    | true | _    => 404
  _    | _    | true => 204
  _    | _    | _    => 403
}

test "when all the admins try to remove each other at once, just the newest is left" {
  with_server(() => {
    admins = ["admin", "second", "third"].map(name => add_admin(name))
    statuses = simulate(only: [], () => tasks.map_index(9, i => {
      admins[i / 3].client.delete(admins[i % 3].path).status()
    }))

    expect statuses.count(status => status == 204) == 2
    expect accounts_in(admins[2].client.get("/accounts")) == ["third admin"]
  })
}

test "a request that an admin began before their removal saves nothing" {
  with_server(() => {
    (first, second) = (add_admin("admin"), add_admin("second"))
    way_back = `{"name":"x","password":"x password","role":"sales"}`

    // A short request is refused as it saves. The server cuts a long one off before that.
    (sending, refusal) = each((200ms, 401), (4s, 503))
    statuses = tasks.map_index(2, i => {
      if i == 0 {
        return first.client.with_slow_body(sending).post("/accounts", way_back).status()
      }

      wait(sending / 4)
      second.client.delete(first.path).status()
    })

    expect statuses == [refusal, 204]
    expect accounts_in(second.client.get("/accounts")) == ["second admin"]
    expect second.client.with_slow_body(sending).post("/accounts", way_back).status() == 201
  })
}

test "whatever fails, an admin whose removal was acknowledged stays out" {
  with_server(() => {
    (first, second) = (add_admin("admin"), add_admin("second"))
    restart_with_admin("admin")  // So each start after a crash names them too.
    if simulate(() => second.client.delete(first.path)).end is :status(204) {
      expect first.client.get("/routes").status() == 401 and try_login("admin").status() == 401
    }
  })
}
