// Draws records at random, gives each to both the server and the model, and compares their figures.
import json
import random { Rng }
import time { Date, YearMonth }
import server/scenarios { TestClient }
import ./dates { date, days_after }
import ./model { Distributor, Lines, Market, Records, Report, Shipment }
import ./scenes { lines_json, report, save, ship }

const skus: List<Text> = ["CREAM", "MASK", "SERUM"]
const markets: List<Text> = ["TH", "VN"]

// Every distributor has these codes, with contents of its own.
const codes: List<Text> = ["GIFT", "S1"]

const today: Str = "2027-03-01"

fn pick<T: Copy>(edit rng: Rng, choices: [T]) -> T { choices[rng.below(choices.size)] }

// Lines for at least one of `keys`, each with 1 to `most` units.
fn some_lines(edit rng: Rng, keys: [Text], most: Int) -> Lines {
  always = pick(edit rng, keys)
  chosen = keys.filter(key => key == always or rng.below(2) == 0)
  Map.of(chosen, key => (key, 1 + rng.below(most)))
}

fn pairs(lines: Lines) -> List<(Str, Int)> { lines.map((key, units) => (key[..], units)) }

// ## Sending a record
// A function that returns a status leaves the model to its caller.

fn send_distributor(client: TestClient, at: Distributor) -> Int {
  body = json.object().text("name", at.code).text("market", at.market)
  days = body.put("first_day", at.first_day).put("last_day", at.last_day)
  client.put("/distributors/{at.code}", days.int("transit_days", at.transit_days).finish()).status()
}

fn send_report(client: TestClient, distributor: Str, new: Report) -> Int {
  report(client, distributor, "{new.first_day}", "{new.last_day}", pairs(new.lines))
}

fn send_shipment(client: TestClient, reference: Str, new: Shipment) -> Int {
  arrives_on = new.arrives_on.map(day => "{day}")
  ship(client, reference, new.distributor, "{new.day}", pairs(new.lines), arrives_on)
}

fn set_limits(client: TestClient, edit records: Records, code: Str, edit rng: Rng) {
  short = pick(edit rng, [0, 6, 12])
  over = short + pick(edit rng, [0, 10, 20])
  body = json.object().text("name", code).int("short_below_weeks", short)
  save(client, "/markets/{code}", body.int("overstocked_above_weeks", over).finish())
  records.markets[code] = Market { short_below_weeks: short, overstocked_above_weeks: over }
}

fn set_contents(client: TestClient, edit at: Distributor, code: Str, edit rng: Rng) {
  at.products[code] = some_lines(edit rng, skus, 3)
  contents = lines_json("item", pairs(at.products[code])).replace("units", "quantity")
  save(client, "/distributors/{at.code}/products/{code}", "\{\"contents\":{contents}}")
}

fn set_opening_stock(client: TestClient, edit at: Distributor, edit rng: Rng) {
  at.opening_stock = if rng.below(2) == 0 { Lines() } else { some_lines(edit rng, skus, 900) }
  scenes.set_opening_stock(client, at.code, pairs(at.opening_stock))
}

// ## Drawing a history

// Whether shipments take no account of sales, or only just meet them, so that shelves often empty.
pub type Supply = unplanned | hand_to_mouth

// Sends up to ten months of three distributors, who are each in either market.
pub fn records(client: TestClient, edit rng: Rng, supply: Supply = :unplanned) -> Records {
  var records = Records {}
  for sku in skus { save(client, "/items/{sku}", `{"name":"Item"}`) }
  for code in markets { set_limits(client, edit records, code, edit rng) }
  for code in ["a", "b", "c"] {
    var at = Distributor {
      code,
      market: pick(edit rng, markets),
      first_day: some_first_day(edit rng),
      last_day: some_last_day(edit rng),
    }

    expect send_distributor(client, at) == 204
    for product in codes { set_contents(client, edit at, product, edit rng) }
    match supply {
      :unplanned => {
        set_opening_stock(client, edit at, edit rng)
        trade(client, edit at, edit records.shipments, edit rng)
      }
      :hand_to_mouth => trade_hand_to_mouth(client, edit at, edit records.shipments, edit rng)
    }

    records.distributors.push(at)
  }

  records
}

fn some_first_day(edit rng: Rng) -> Date {
  date(pick(edit rng, ["2026-05-01", "2026-05-01", "2026-06-17", "2026-11-30"]))
}

fn some_last_day(edit rng: Rng) -> Date? {
  if rng.below(2) == 0 { return none }
  date(pick(edit rng, ["2026-12-30", "2026-12-31", "2027-01-01", "2027-06-30"]))
}

// Each distributor has its own pace of sales and shipments, and loses its own share of reports.
fn trade(
  client: TestClient,
  edit at: Distributor,
  edit shipments: Map<Text, Shipment>,
  edit rng: Rng,
) {
  daily = pick(edit rng, [0, 1, 4, 4, 4])
  largest_shipment = pick(edit rng, [0, 200, 900, 900, 2000])
  lost_percent = pick(edit rng, [0, 0, 10, 10, 60])
  end = min(at.last_day else date(today), date(today))

  var first_day = at.first_day
  while first_day <= end {
    last_day = min(days_after(first_day, pick(edit rng, [0, 6, 6, 13, 29, 44])), end)
    days = first_day.through(last_day)
    if rng.below(100) >= lost_percent {
      lines = if daily == 0 { Lines() } else { some_lines(edit rng, codes, daily * days.size) }
      sales = Report { first_day, last_day, lines }
      expect send_report(client, at.code, sales) == 204
      at.reports.push(sales)
    }

    if largest_shipment > 0 and rng.below(2) == 0 {
      day = pick(edit rng, [first_day, last_day])
      lines = some_lines(edit rng, skus, largest_shipment)
      shipment = Shipment { distributor: at.code, day, lines }
      expect send_shipment(client, "{at.code}-{day}", shipment) == 204
      shipments["{at.code}-{day}"] = shipment
    }

    first_day = days_after(last_day, 1)
  }
}

// What a report sells is shipped on some day of it, or else before or after it. Now and then that's
// a unit out, or the report is lost.
fn trade_hand_to_mouth(
  client: TestClient,
  edit at: Distributor,
  edit shipments: Map<Text, Shipment>,
  edit rng: Rng,
) {
  end = min(at.last_day else date(today), date(today))
  var first_day = at.first_day
  while first_day <= end {
    last_day = min(days_after(first_day, pick(edit rng, [0, 6, 6, 13, 29, 44])), end)
    lines = if rng.below(2) == 0 { Lines() } else { some_lines(edit rng, codes, 60) }
    sales = Report { first_day, last_day, lines }
    if rng.below(10) > 0 {
      expect send_report(client, at.code, sales) == 204
      at.reports.push(sales)
    }

    for sku in skus.filter(sku => at.sold_in(sales, sku) > 0) {
      day = days_after(first_day, rng.below(sales.days().size) + pick(edit rng, [0, 0, 0, -9, 9]))
      error = if rng.below(12) == 0 { pick(edit rng, [-1, 1]) } else { 0 }
      shipment = Shipment {
        distributor: at.code,
        day: min(max(day, at.first_day), end),
        lines: Map.of_pairs([(sku, max(at.sold_in(sales, sku) + error, 1))]),
      }

      expect send_shipment(client, "{at.code}-{sku}-{first_day}", shipment) == 204
      shipments["{at.code}-{sku}-{first_day}"] = shipment
    }

    first_day = days_after(last_day, 1)
  }
}

// ## New distributors

// Adds one to `market` that begins on one of the 100 days up to the end of `month`.
fn sign(
  client: TestClient,
  code: Str,
  market: Str,
  month: YearMonth,
  edit rng: Rng,
) -> Distributor {
  first_day = days_after(month.last_day(), -rng.below(100))
  at = Distributor { code, market, first_day, last_day: none }
  expect send_distributor(client, at) == 204
  at
}

// Gives each market a new distributor that trades as the others do.
pub fn sign_trading(client: TestClient, edit records: Records, month: YearMonth, edit rng: Rng) {
  for market in markets {
    var at = sign(client, "new-{market}", market, month, edit rng)
    for product in codes { set_contents(client, edit at, product, edit rng) }
    set_opening_stock(client, edit at, edit rng)
    trade(client, edit at, edit records.shipments, edit rng)
    records.distributors.push(at)
  }
}

// Gives each market a new distributor with no goods or sales, which has reported all of its days.
// The model isn't told.
pub fn sign_idle(client: TestClient, month: YearMonth, edit rng: Rng) {
  for market in markets {
    at = sign(client, "idle-{market}-{month}", market, month, edit rng)
    nothing = Report { first_day: at.first_day, last_day: month.last_day(), lines: Lines() }
    expect send_report(client, at.code, nothing) == 204
  }
}

// ## Time in transit

fn some_transit_days(edit rng: Rng) -> Int { pick(edit rng, [0, 1, 21, 21, 35, 180]) }

// Gives each distributor transit days. Most shipments then leave sooner, to arrive when they did
// before, so that shelves still empty exactly. The rest arrive later.
pub fn add_transit(client: TestClient, edit records: Records, edit rng: Rng) {
  for edit at in records.distributors {
    at.transit_days = some_transit_days(edit rng)
    for reference in records.shipments.keys() {
      edit shipment = records.shipments[reference]
      if shipment.distributor != at.code { continue }
      due = shipment.day
      match rng.below(8) {
        0 => {}
        1 => shipment.arrives_on = days_after(due, pick(edit rng, [0, 1, 14, 400]))
        2 | 3 => {
          shipment.day = max(days_after(due, -rng.below(120)), at.first_day)
          shipment.arrives_on = due
        }
        else => shipment.day = max(days_after(due, -at.transit_days), at.first_day)
      }

      if not at.can_receive(shipment) { shipment.arrives_on = at.last_day }
      expect send_shipment(client, reference, shipment) == 204
    }

    expect send_distributor(client, at) == 204
  }
}

// Sends each distributor that can take it a shipment that's in transit at the end of `month`.
pub fn ship_past(client: TestClient, edit records: Records, month: YearMonth, edit rng: Rng) {
  for at in records.distributors {
    if at.first_day > month.last_day() { continue }
    new = Shipment {
      distributor: at.code,
      day: pick(edit rng, at.first_day.through(month.last_day())),
      arrives_on: days_after(month.last_day(), pick(edit rng, [1, 1, 9, 60])),
      lines: some_lines(edit rng, skus, 100_000),
    }

    if not at.can_receive(new) { continue }
    expect send_shipment(client, "{at.code}-past-{month}", new) == 204
    records.shipments["{at.code}-past-{month}"] = new
  }
}

// ## Corrections

pub type Correction =
  | file_report
  | correct_report
  | delete_report
  | correct_shipment
  | delete_shipment
  | correct_distributor
  | correct_contents
  | correct_opening_stock
  | change_limits

// Makes a correction of this kind. The server has to accept it just when the rules allow it.
pub fn correct(client: TestClient, edit records: Records, kind: Correction, edit rng: Rng) {
  edit at = records.distributors[rng.below(records.distributors.size)]
  day = days_after(date("2026-04-25"), rng.below(300))
  match kind {
    :file_report => put_report(client, edit at, day, edit rng)
    :correct_report =>
      put_report(client, edit at, rng.choice(at.reports)?.first_day else day, edit rng)
    :delete_report => {
      first_day = rng.choice(at.reports)?.first_day else return
      expect client.delete("/distributors/{at.code}/reports/{first_day}").status() == 204
      at.reports.retain(each => each.first_day != first_day)
    }
    :correct_shipment => {
      reference = copy (rng.choice(records.shipments.keys()) else "NEW")
      var new = Shipment { distributor: at.code, day, lines: some_lines(edit rng, skus, 900) }
      if rng.below(2) == 0 { new.arrives_on = days_after(day, rng.below(90)) }
      expect send_shipment(client, reference, new) == if at.can_receive(new) { 204 } else { 409 }
      if at.can_receive(new) { records.shipments[reference] = new }
    }
    :delete_shipment => {
      reference = copy (rng.choice(records.shipments.keys()) else return)
      expect client.delete("/shipments/{reference}").status() == 204
      _ = records.shipments.swap_remove(reference)
    }
    :correct_distributor => put_distributor(client, edit at, records.shipments.values(), edit rng)
    :correct_contents => set_contents(client, edit at, pick(edit rng, codes), edit rng)
    :correct_opening_stock => set_opening_stock(client, edit at, edit rng)
    :change_limits => set_limits(client, edit records, pick(edit rng, markets), edit rng)
  }
}

fn put_report(client: TestClient, edit at: Distributor, first_day: Date, edit rng: Rng) {
  last_day = min(days_after(first_day, pick(edit rng, [0, 6, 7, 29])), date(today))
  new = Report { first_day, last_day, lines: some_lines(edit rng, codes, 60) }
  others = Distributor { ..at, reports: at.reports.filter(each => each.first_day != first_day) }
  is_allowed = new.days().all(day => at.trades_on(day) and not others.has_reported(day))
  expect send_report(client, at.code, new) == if is_allowed { 204 } else { 409 }
  if is_allowed { at.reports = others.reports + [new] }
}

fn put_distributor(client: TestClient, edit at: Distributor, shipments: [Shipment], edit rng: Rng) {
  var new = Distributor { ..at, market: pick(edit rng, markets) }
  if rng.below(2) == 0 { new.first_day = some_first_day(edit rng) }
  if rng.below(2) == 0 { new.last_day = some_last_day(edit rng) }
  if rng.below(2) == 0 { new.transit_days = some_transit_days(edit rng) }

  is_allowed = at.reports.all(each => each.days().all(day => new.trades_on(day)))
    and shipments.all(each => each.distributor != at.code or new.can_receive(each))
  expect send_distributor(client, new) == if is_allowed { 204 } else { 409 }
  if is_allowed { at = new }
}

// ## Lines of 0 units

fn padded(lines: Lines, keys: [Text]) -> Lines { Map.of(keys, key => (key, lines.get(key) else 0)) }

// Sends the records again as a spreadsheet would have them, with a line for every item or product.
// That includes one that nobody has had, and a shipment of nothing to each distributor.
pub fn send_with_zeros(client: TestClient, records: Records, edit rng: Rng) {
  (all_skus, all_codes) = (skus + ["UNUSED"], codes + ["UNUSED"])
  for at in records.distributors {
    scenes.add_item(client, at.code, "UNUSED")
    scenes.set_opening_stock(client, at.code, pairs(padded(at.opening_stock, all_skus)))
    for sales in at.reports {
      lines = padded(sales.lines, all_codes)
      expect send_report(client, at.code, Report { ..sales, lines }) == 204
    }

    day = pick(edit rng, at.first_day.through(at.last_day else date(today)))
    var nothing = Shipment { distributor: at.code, day, lines: padded(Lines(), all_skus) }
    if not at.can_receive(nothing) { nothing.arrives_on = at.last_day }
    expect send_shipment(client, "{at.code}-nothing", nothing) == 204
  }

  for reference, shipment in records.shipments {
    lines = padded(shipment.lines, all_skus)
    expect send_shipment(client, reference, Shipment { ..shipment, lines }) == 204
  }
}

// ## Comparing

pub fn expect_monthly_tables(client: TestClient, records: Records, month: YearMonth) {
  for market in markets {
    path = "/markets/{market}/months?month={month}"
    expect client.get(path).json_at("months") == records.monthly_table(market, skus, month)
    for sku in skus {
      expect client.get("{path}&item={sku}").json_at("months")
        == records.monthly_table(market, [sku], month)
    }
  }
}

// Compares every figure in the overview and in each market's detail, and returns the details.
pub fn expect_summaries(client: TestClient, records: Records, month: YearMonth) -> List<Text> {
  overview = client.get("/sell-through?month={month}")
  List.filled_by(markets.size, at => {
    expected = records.detail(markets[at], skus, month)
    reply = client.get("/markets/{markets[at]}/sell-through?month={month}")
    expect reply.json_at("summary") == expected.summary
    expect overview.json_at("items.{at}.summary") == expected.summary
    for (list, rows) in [("distributors", expected.distributors), ("items", expected.items)] {
      expect reply.int_at("{list}.size") == rows.size
      for index, row in rows { expect reply.json_at("{list}.{index}") == row }
    }

    reply.body
  })
}
