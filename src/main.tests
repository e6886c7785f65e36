// Who may call the server. Each module's own routes are tested beside it.
import server/access_test { Customer }
import server/scenarios { anonymous }
import ./scenes { add_manager, admin, save, server_keys, with_server }

with scenarios
with Keys, KeyChecks = server_keys()

test "only staff hand out tokens, and a new token ends the last one" {
  with_server(() => {
    ann = add_manager("ann")
    expect ann.get("/items").status() == 200 and anonymous().get("/items").status() == 401
    expect ann.post("/accounts/2/token", "").status() == 403
    expect ann.get("/accounts").status() == 403
    expect admin().get("/accounts").json_at("items.1") == `{"id":2,"name":"ann","role":"manager"}`
    expect admin().post("/accounts/2/token", "").status() == 201
    expect ann.get("/items").status() == 401
  })
}

fn set_up_manager(name: Str) -> Customer {
  manager = add_manager(name)
  scenes.add_catalog(manager)
  _ = scenes.ship(manager, "INV-1", "hanoi", "2026-09-01", [("SERUM", 100)])
  _ = scenes.report(manager, "hanoi", "2026-09-01", "2026-09-30", [("S1", 10)])
  Customer { people: [manager], staff: [admin()], staff_only: ["/accounts/*"] }
}

// This finds each route by itself, including any that are added later.
test "every route needs an account, and only staff manage accounts" {
  set_time_limit(5m)
  access_test.run(with_server, set_up_manager, [
    :shared("/sell-through"),
    :shared("/items/*"),
    :shared("/markets/*"),
    :shared("/shipments/*"),
    :shared("/distributors/*"),
  ])
}
