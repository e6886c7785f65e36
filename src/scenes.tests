// Helpers for tests that run the real server beside an empty database, on a simulated network and
// clock. The clock starts on 2027-03-01.
import json
import keys { FakeKeys }
import random { Rng }
import server/db { Schema }
import server/scenarios { TestClient, as_user }
import server/test_db
import ./database
import ./main

const admin_token: Str = "the admin's token for tests"

// The test database accepts any client, so its password is empty.
pub fn server_keys() -> FakeKeys {
  FakeKeys.with_keys([("DATABASE_URL", "".bytes), ("ADMIN_TOKEN", admin_token.bytes)])
}

pub fn with_server(scene: fn()) { test_db.run(main.main, database.Migrations.steps, scene) }

// Runs a scene on a new server for each of the first `count` seeds.
pub fn with_servers(count: Size, scene: fn(Size, edit Rng)) {
  for seed in 0..count {
    var rng = random.new(seed)
    with_server(() => scene(seed, edit rng))
  }
}

pub fn with_token(name: Str, token: Str) -> TestClient {
  as_user(name).with_header("authorization", "Bearer {token}")
}

pub fn admin() -> TestClient { with_token("admin", admin_token) }

pub fn add_manager(name: Str) -> TestClient { add_account(name, "manager") }

pub fn add_account(name: Str, role: Str) -> TestClient {
  body = json.object().text("name", name).text("role", role).finish()
  id = admin().post("/accounts", body).int_at("id")
  with_token(name, admin().post("/accounts/{id}/token", "").text_at("token"))
}

// Sends a PUT that has to succeed.
pub fn save(client: TestClient, path: Str, body: Str) {
  expect client.put(path, body).status() == 204
}

// Runs a scene in the market VN, whose distributor hanoi has traded since 2026-09-01.
pub fn with_catalog(scene: fn(TestClient)) { with_server(() => scene(manager_with_catalog())) }

// The same, on a new server for each of the first `count` seeds.
pub fn with_catalogs(count: Size, scene: fn(TestClient, edit Rng)) {
  with_servers(count, (_, rng) => scene(manager_with_catalog(), edit rng))
}

fn manager_with_catalog() -> TestClient {
  ann = add_manager("ann")
  add_catalog(ann)
  ann
}

pub fn add_catalog(manager: TestClient) {
  save(manager, "/items/SERUM", `{"name":"Serum"}`)
  save(manager, "/items/MASK", `{"name":"Sheet mask"}`)
  save(manager, "/markets/VN", `{"name":"Vietnam"}`)
  add_distributor(manager, "hanoi", "VN", "2026-09-01")
}

// It sells a serum as S1, and a serum with five masks as GIFT.
pub fn add_distributor(manager: TestClient, code: Str, market: Str, first_day: Str) {
  body = json.object().text("name", code).text("market", market).text("first_day", first_day)
  save(manager, "/distributors/{code}", body.finish())
  save(manager, "/distributors/{code}/products/S1", `{"contents":[{"item":"SERUM","quantity":1}]}`)
  gift = `{"contents":[{"item":"SERUM","quantity":1},{"item":"MASK","quantity":5}]}`
  save(manager, "/distributors/{code}/products/GIFT", gift)
}

// Adds an item, which the distributor sells under its SKU.
pub fn add_item(manager: TestClient, distributor: Str, sku: Str) {
  save(manager, "/items/{sku}", `{"name":"Item"}`)
  contents = "\{\"contents\":[\{\"item\":\"{sku}\",\"quantity\":1}]}"
  save(manager, "/distributors/{distributor}/products/{sku}", contents)
}

// Adds or replaces a distributor in VN that began on 2026-01-01, and returns the reply's status.
pub fn put_distributor(
  manager: TestClient,
  code: Str,
  transit_days: Int = 0,
  last_day: Str? = none,
) -> Int {
  body = json.object().text("name", code).text("market", "VN").text("first_day", "2026-01-01")
  terms = body.int("transit_days", transit_days).put("last_day", last_day)
  manager.put("/distributors/{code}", terms.finish()).status()
}

// Replaces a distributor's opening stock with these (item, units) lines.
pub fn set_opening_stock(manager: TestClient, distributor: Str, lines: [(Str, Int)]) {
  body = "\{\"lines\":{lines_json("item", lines)}}"
  save(manager, "/distributors/{distributor}/opening-stock", body)
}

pub fn lines_json(key: Str, lines: [(Str, Int)]) -> Text {
  objects = lines.map(((code, units)) => json.object().text(key, code).int("units", units).finish())
  "[{objects.join(",")}]"
}

// Records a shipment of (item, units) lines, and returns the reply's status.
pub fn ship(
  manager: TestClient,
  reference: Str,
  distributor: Str,
  day: Str,
  lines: [(Str, Int)],
  arrives_on: Str? = none,
) -> Int {
  arrival = if arrives_on is some(own) { ",\"arrives_on\":\"{own}\"" } else { "" }
  body = "\{\"distributor\":\"{distributor}\",\"shipped_on\":\"{day}\"{arrival},\"lines\":{lines_json("item", lines)}}"
  manager.put("/shipments/{reference}", body).status()
}

// Files a report of (product, units) lines, and returns the reply's status.
pub fn report(
  manager: TestClient,
  distributor: Str,
  first_day: Str,
  last_day: Str,
  lines: [(Str, Int)],
) -> Int {
  body = "\{\"last_day\":\"{last_day}\",\"lines\":{lines_json("product", lines)}}"
  manager.put("/distributors/{distributor}/reports/{first_day}", body).status()
}
