// Who may call the server. Each module's own routes are tested beside it.
import keys { FakeKeys }
import sql
import tasks
import server/access_test { Customer }
import server/db { Schema }
import server/scenarios { TestClient, anonymous, run_command, wait }
import server/test_db
import ./scenes { add_account, add_manager, admin, save, server_keys, with_server, with_token }

with scenarios
with Keys, KeyChecks = server_keys()

test "only staff hand out tokens, and a new token ends the last one" {
  with_server(() => {
    ann = add_manager("ann")
    expect ann.get("/items").status() == 200 and anonymous().get("/items").status() == 401
    expect ann.post("/accounts/2/token", "").status() == 403
    expect ann.get("/accounts").status() == 403
    expect admin().get("/accounts").json_at("items.1") == `{"id":2,"name":"ann","role":"manager"}`

    bo = add_manager("bo")
    expect admin().post("/accounts/2/token", "").status() == 201
    expect ann.get("/items").status() == 401 and bo.get("/items").status() == 200
  })
}

test "staff can't get a token for the admin, which only ADMIN_TOKEN is" {
  with_server(() => {
    expect add_account("bo", "staff").post("/accounts/1/token", "").status() == 409
    expect admin().get("/accounts").status() == 200
  })
}

test "whoever asks for a new token, each account is left with exactly one that works" {
  with_server(() => {
    holders = [admin(), add_manager("ann"), add_account("bo", "staff")]
    (asker, at) = (each(0..holders.size), each(0..holders.size))
    reply = holders[asker].post("/accounts/{at + 1}/token", "")
    is_replaced = reply.status() == 201
    for other, holder in holders {
      expect holder.get("/items").status() == if is_replaced and other == at { 401 } else { 200 }
    }

    if is_replaced {
      expect with_token("new", reply.text_at("token")).get("/items").status() == 200
    }
  })
}

test "an upgrade ends a token that was stored for the admin, and no other" {
  inserts: List<Sql> = [
    "update account set token_hash = sha256('the old second token')",
    "insert into account values (2, 'bo', 'staff', sha256('the token that bo has'))",
  ]
  test_db.run(main, database.Migrations.steps[..12], inserts: inserts, () => {
    expect with_token("admin", "the old second token").get("/items").status() == 401
    expect with_token("bo", "the token that bo has").get("/items").status() == 200
  })
}

// Sends a request slowly, and ends the token of account 2 before the body is all in.
fn status_if_ended_midway(client: TestClient, method: Str, path: Str, body: Str) -> Int {
  (late, ending) = tasks.all(
    () => client.with_slow_body(1s).call(method, path, body),
    () => {
      wait(200ms)
      admin().post("/accounts/2/token", "")
    },
  )

  expect ending.status() == 201
  late.status()
}

test "staff whose token is ended can't get another from a request that they'd begun" {
  with_server(() => {
    bo = add_account("bo", "staff")
    expect status_if_ended_midway(bo, "POST", "/accounts/2/token", "\{      }") == 401
  })
}

// This finds each route by itself, including any that are added later.
test "no route carries on once its caller's token has ended" {
  with_server(() => {
    _ = add_account("bo", "staff")
    routes = scenarios.served_routes().filter(((_, path)) => path != "/healthz")
    expect routes.size > 20
    carried_on = routes.filter(((method, pattern)) => {
      bo = with_token("bo", admin().post("/accounts/2/token", "").text_at("token"))
      parts = pattern.split('/').map(part => if part.starts_with(":") { "2" } else { part })
      status_if_ended_midway(bo, method, parts.join("/"), "\{      }") != 401
    })

    expect carried_on == []
  })
}

test "a wrong token isn't let in, even while an account has none" {
  with_server(() => {
    expect admin().post("/accounts", `{"name":"bo","role":"staff"}`).status() == 201
    for token in ["", "x", "the admin's token for test", "the admin's token for tests!"] {
      stranger = anonymous().with_header("authorization", "Bearer {token}")
      expect stranger.get("/sell-through").status() == 401
    }
  })
}

test "the server won't start without an admin's token"
    with Keys, KeyChecks = FakeKeys.with_keys([("DATABASE_URL", "".bytes)]) {
  expect_no_start("it isn't set")
}

test "the server won't start with an admin's token that could be guessed"
    with Keys, KeyChecks = FakeKeys.with_keys([("ADMIN_TOKEN", "fifteen letters".bytes)]) {
  expect_no_start("under 16 bytes")
}

fn expect_no_start(reason: Str) {
  scenarios.run(main, autostart: false, () => {
    ended = run_command("")
    expect ended.exit_code == 2 and ended.stderr.contains(reason)
  })
}

fn set_up_manager(name: Str) -> Customer {
  manager = add_manager(name)
  scenes.add_catalog(manager)
  _ = scenes.ship(manager, "INV-1", "hanoi", "2026-09-01", [("SERUM", 100)])
  _ = scenes.report(manager, "hanoi", "2026-09-01", "2026-09-30", [("S1", 10)])
  Customer { people: [manager], staff: [admin()], staff_only: ["/accounts/*"] }
}

// This finds each route by itself, including any that are added later.
test "every route needs an account, and only staff manage accounts" {
  set_time_limit(5m)
  access_test.run(with_server, set_up_manager, [
    :shared("/sell-through"),
    :shared("/items/*"),
    :shared("/markets/*"),
    :shared("/shipments/*"),
    :shared("/distributors/*"),
  ])
}
