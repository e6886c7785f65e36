// Compares the whole server with a model that just writes down what happened on each day.
import keys
import random
import time { Date }
import server/scenarios { Reply, TestClient }
import ./dates { date, days_after }
import ./model
import ./scenes { add_distributor, lines_json, report, save, server_keys, ship, with_catalogs }

with scenarios
with Keys, keys.KeyChecks = server_keys()

// One day at one distributor, in single items. `sold` is none if no report covers it.
data ModelDay { distributor: Text, day: Date, shipped: Int, sold: Int? }

// Sends half a year of shipments and reports of mixed lengths, and loses some of the reports. Each
// report sells the same on all of its days, so the model needs no rounding.
fn trade(client: TestClient, distributor: Str, edit rng: random.Rng) -> List<ModelDay> {
  var days = List<ModelDay>(), first_day = date("2026-09-01")
  while first_day < date("2027-03-01") {
    length = [7, 7, 7, 1, 30][rng.below(5)]
    last_day = min(days_after(first_day, length - 1), date("2027-03-01"))
    covered = first_day.through(last_day)
    (serums, gifts, is_lost) = (rng.below(9), rng.below(4), rng.below(7) == 0)
    if not is_lost {
      lines = [("S1", serums * covered.size), ("GIFT", gifts * covered.size)]
      expect report(client, distributor, "{first_day}", "{last_day}", lines) == 204
    }

    shipped = rng.below(300)
    shipment = [("SERUM", shipped), ("MASK", 2 * shipped)]
    expect ship(client, "{distributor}-{last_day}", distributor, "{last_day}", shipment) == 204

    for day in covered {
      days.push(ModelDay {
        distributor,
        day,
        shipped: if day == last_day { 3 * shipped } else { 0 },
        sold: if is_lost { none } else { serums + 6 * gifts },
      })
    }

    first_day = days_after(last_day, 1)
  }

  days.filter(each => each.day < date("2027-03-01"))
}

fn sales_on(days: [ModelDay]) -> List<Int> { days.filter_map(each => each.sold) }

fn expect_months(client: TestClient, days: [ModelDay]) {
  reply = client.get("/markets/VN/months")
  expect reply.int_at("months.size") == 6
  for at, month in dates.month("2026-09").through(dates.month("2027-02")) {
    in_month = days.filter(each => each.day.year_month() == month)
    sales = sales_on(in_month)
    expect reply.int_at("months.{at}.shipped") == in_month.sum(each => each.shipped)
    expect reply.int_at("months.{at}.reported_days") == sales.size
    expect reply.json_at("months.{at}.sold")
      == if sales.size == in_month.size { "{sales.sum()}" } else { "null" }
    expect reply.json_at("months.{at}.reported_sold")
      == if sales.is_empty() { "null" } else { "{sales.sum()}" }
  }
}

fn expect_summary(client: TestClient, days: [ModelDay]) {
  reply = client.get("/markets/VN/sell-through")
  expect reply.int_at("summary.supplied") == days.sum(each => each.shipped)
  expect reply.int_at("summary.reported_sold") == sales_on(days).sum()

  recent = ["hanoi", "saigon"].map(code => {
    sales_on(days.filter(each => each.distributor == code and each.day >= date("2026-12-01")))
  })

  is_covered = recent.all(sales => sales.size >= 72)
  expect (reply.text_at("summary.status") != "not_enough_reports") == is_covered
  if not is_covered { return }

  weekly = recent.map(sales => 7.0 * F64(sales.sum()) / F64(sales.size))
  shown = reply.json_at("summary.weekly_sales").to_float() else panic("it's a number")
  expect (shown - weekly[0] - weekly[1]).abs() < 0.006

  // Every unit that was supplied is accounted for. Shipments here are well ahead of sales.
  sold = reply.int_at("summary.reported_sold") + reply.int_at("summary.estimated_sold")
  expect reply.int_at("summary.stock") == reply.int_at("summary.supplied") - sold
}

test "the figures agree with a day-by-day model" {
  set_time_limit(2m)
  var statuses = Set<Text>()
  with_catalogs(6, (ann, rng) => {
    add_distributor(ann, "saigon", "VN", "2026-09-01")
    days = trade(ann, "hanoi", edit rng) + trade(ann, "saigon", edit rng)
    expect_months(ann, days)
    expect_summary(ann, days)
    statuses.add(ann.get("/markets/VN/sell-through").text_at("summary.status"))
  })

  // The seeds have to fall on both sides of the coverage rule.
  expect statuses.has("overstocked") and statuses.has("not_enough_reports")
}

// ## Items that come and go
// Here each item is followed by itself, as it's launched, sells out, lies unsold or is shipped
// again, while reports stop and start.

// One day of one item at one distributor. `sold` is none if no report covers it.
data ShelfDay { day: Date, shipped: Int, sold: Int? }
data Shelf { distributor: Text, item: Text, opening_stock: Int, days: List<ShelfDay> }

fn Shelf.held(self) -> Int {
  @opening_stock + @days.sum(each => each.shipped - (each.sold else 0))
}

fn Shelf.through(self, last_day: Date) -> Shelf {
  Shelf { ..self, days: @days.filter(each => each.day <= last_day) }
}

// Sends half a year of two items, each sold under its own SKU. Only short reports are lost, so
// there are usually enough for a flag. A report that crosses months has no sales to round.
fn come_and_go(client: TestClient, distributor: Str, edit rng: random.Rng) -> List<Shelf> {
  var shelves = ["MASK", "SERUM"].map(item => {
    Shelf { distributor, item, opening_stock: [0, 0, 40][rng.below(3)], days: [] }
  })

  for shelf in shelves {
    contents = "\{\"contents\":[\{\"item\":\"{shelf.item}\",\"quantity\":1}]}"
    save(client, "/distributors/{distributor}/products/{shelf.item}", contents)
  }

  opening = lines_json("item", shelves.map(shelf => (shelf.item[..], shelf.opening_stock)))
  save(client, "/distributors/{distributor}/opening-stock", "\{\"lines\":{opening}}")

  var first_day = date("2026-09-01")
  while first_day < date("2027-03-01") {
    month_end = first_day.year_month().last_day()
    last_day = if days_after(first_day, 10) < month_end {
      days_after(month_end, [0, -1, -6, -6][rng.below(4)])
    } else {
      days_after(month_end, [0, 0, 1][rng.below(3)])
    }

    covered = first_day.through(last_day)
    is_reported = covered.size > 10 or rng.below(3) == 0
    for edit shelf in shelves {
      shipped_on = if rng.below(5) == 0 { some([first_day, last_day][rng.below(2)]) } else { none }
      units = [0, 1, 500, 500][rng.below(4)]
      if shipped_on is some(day) {
        reference = "{distributor}-{shelf.item}-{day}"
        expect ship(client, reference, distributor, "{day}", [(shelf.item, units)]) == 204
      }

      // When it sells, it sells out, or misses that by one unit either way.
      held = shelf.held() + if shipped_on is none { 0 } else { units }
      sells = last_day <= month_end and held > 0 and rng.below(3) == 0
      sold = if sells { held + [0, 0, -1, 1][rng.below(4)] } else { 0 }
      shelf.days.append(covered.map(day => ShelfDay {
        day,
        shipped: if shipped_on == day { units } else { 0 },
        sold: if not is_reported { none } else if day == last_day { sold } else { 0 },
      }))
    }

    if is_reported {
      lines = shelves.map(shelf => (shelf.item[..], shelf.days.last()?.sold else 0))
      expect report(client, distributor, "{first_day}", "{last_day}", lines) == 204
    }

    first_day = days_after(last_day, 1)
  }

  shelves
}

// What model.tests estimates for its missing days, given a report for each of the others.
fn Shelf.estimated_sold(self) -> Int {
  var records = model.Records {}
  var at = model.Distributor {
    code: @distributor,
    market: "VN",
    first_day: @days[0].day,
    last_day: none,
    products: Map.of_pairs([(@item, @lines(1))]),
    opening_stock: @lines(@opening_stock),
  }

  for each in @days {
    shipment = model.Shipment { distributor: at.code, day: each.day, lines: @lines(each.shipped) }
    if each.shipped > 0 { records.shipments["{each.day}"] = shipment }
    lines = @lines(each.sold else continue)
    at.reports.push(model.Report { first_day: each.day, last_day: each.day, lines })
  }

  records.estimated_sold(at, @item, @days[@days.size - 1].day.year_month())
}

fn Shelf.lines(self, units: Int) -> model.Lines { Map.of_pairs([(@item, units)]) }

// What the reports can tell of a shelf on its last day.
type Evidence =
  | selling
  | unsold  // A report saw goods on it, and none has sold lately.
  | empty
  | unseen  // It was empty at the last report, allowing for missing ones, and has had goods since.

fn Shelf.evidence(self, recent_from: Date) -> Evidence {
  if @days.any(each => each.day >= recent_from and (each.sold else 0) > 0) { return :selling }
  last_reported = @days.last_where(each => each.sold is not none) else panic("long reports come")
  held_then = @through(last_reported.day).held()
  if @held() > held_then and held_then <= @estimated_sold() { return :unseen }
  if held_then > 0 { :unsold } else { :empty }
}

// Checks the summary at `path`, which is of these shelves.
fn expect_evidence(reply: Reply, path: Str, shelves: [Evidence]) {
  is_unknown = shelves.has(:unseen)
  for field in ["estimated_sold", "stock", "weekly_sales"] {
    expect (reply.json_at("{path}.{field}") == "null") == is_unknown
  }

  status = reply.text_at("{path}.status")
  if is_unknown {
    expect status == "not_enough_reports" and reply.text_at("{path}.growth") == status
    for field in ["share_sold_percent", "weeks_of_stock", "trend"] {
      expect reply.json_at("{path}.{field}") == "null"
    }

    return
  }

  coverage = reply.json_at("{path}.coverage_percent").to_float() else panic("it's a number")
  expect (status == "not_enough_reports") == (coverage < 80.0)
  expect (reply.json_at("{path}.weekly_sales") == "0.00") == not shelves.has(:selling)
}

test "goods count as unsold once a report could have seen them, and no sooner" {
  set_time_limit(2m)
  var met = Set<Evidence>()
  with_catalogs(30, (ann, rng) => {
    add_distributor(ann, "saigon", "VN", "2026-09-01")
    shelves = come_and_go(ann, "hanoi", edit rng) + come_and_go(ann, "saigon", edit rng)
    for month in dates.month("2026-09").through(dates.month("2027-02")) {
      recent_from = (month.plus_months(-2) else panic("that's a month")).first_day()
      found = shelves.map(shelf => (shelf, shelf.through(month.last_day()).evidence(recent_from)))
      met.extend(found.map(each => each.1))

      reply = ann.get("/markets/VN/sell-through?month={month}")
      expect_evidence(reply, "summary", found.map(each => each.1))
      for (list, key) in [("distributors", "distributor"), ("items", "item")] {
        for at in 0..reply.int_at("{list}.size") {
          name = reply.text_at("{list}.{at}.{key}")
          included = found.filter(((shelf, _)) => name == shelf.distributor or name == shelf.item)
          expect_evidence(reply, "{list}.{at}.summary", included.map(each => each.1))
        }
      }

      expect ann.get("/sell-through?month={month}").json_at("items.0.summary")
        == reply.json_at("summary")
    }
  })

  expect met.size == Evidence.all.size
}

// ## Shelves that run empty
// Here shoppers buy 10 serums a day for as long as there are any, so the model knows what the lost
// reports would have said.

// Sends half a year of it, and returns the records, what's really left, and the last day of each
// report, lost or not.
fn run_empty(client: TestClient, edit rng: random.Rng) -> (Shelf, Int, Set<Date>) {
  var ends = Set<Date>()
  var days = List<ShelfDay>(), left = 0, first_day = date("2026-09-01")
  while first_day < date("2027-03-01") {
    last_day = min(days_after(first_day, [2, 6, 6, 29][rng.below(4)]), date("2027-02-28"))
    is_lost = rng.below(if left == 0 { 3 } else { 12 }) == 0
    var total = 0
    for day in first_day.through(last_day) {
      shipped = if rng.below(40) == 0 { [5, 100, 900][rng.below(3)] } else { 0 }
      if shipped > 0 {
        expect ship(client, "{day}", "hanoi", "{day}", [("SERUM", shipped)]) == 204
      }

      sold = min(left + shipped, 10)
      left += shipped - sold
      total += sold
      days.push(ShelfDay { day, shipped, sold: if is_lost { none } else { sold } })
    }

    if not is_lost {
      expect report(client, "hanoi", "{first_day}", "{last_day}", [("S1", total)]) == 204
    }

    ends.add(last_day)
    first_day = days_after(last_day, 1)
  }

  (Shelf { distributor: "hanoi", item: "SERUM", opening_stock: 0, days }, left, ends)
}

test "missing days never sell more than was there, so those with an empty shelf cost no stock" {
  set_time_limit(2m)
  var had_goods = Set<Bool>()
  with_catalogs(40, (ann, rng) => {
    (shelf, left, _) = run_empty(ann, edit rng)
    reply = ann.get("/markets/VN/sell-through")
    missing = shelf.days.filter(each => each.sold is none)
    most = missing.map(each => shelf.through(each.day).held()).max() else return
    if reply.json_at("summary.stock") == "null" { return }

    expect reply.int_at("summary.estimated_sold") <= most
    if most == 0 { expect reply.int_at("summary.stock") == left }
    had_goods.add(most > 0)
  })

  // The seeds have to reach both kinds of gap.
  expect had_goods.size == 2
}

// Its runs of missing days, split at each month's end.
fn Shelf.gaps(self) -> List<List<Date>> {
  runs = @days.chunks_by(each => (each.day.year_month(), each.sold is none))
  runs.filter(run => run[0].sold is none).map(run => run.map(each => each.day))
}

test "only the gaps that end with goods on the shelf sell any" {
  set_time_limit(2m)
  with_catalogs(80, (ann, rng) => {
    (shelf, _, _) = run_empty(ann, edit rng)
    reply = ann.get("/markets/VN/sell-through")
    if reply.json_at("summary.stock") == "null" { return }

    stocked = shelf.gaps().filter(gap => shelf.through(gap[gap.size - 1]).held() > 0)
    expect reply.int_at("summary.estimated_sold") <= 10 * stocked.sum(gap => gap.size)
  })
}

test "reported and estimated sales together never pass what had arrived" {
  set_time_limit(2m)
  with_catalogs(40, (ann, rng) => {
    (shelf, _, ends) = run_empty(ann, edit rng)
    reply = ann.get("/markets/VN/sell-through")
    if reply.json_at("summary.stock") == "null" { return }

    // What the later missing days can't have sold was estimated by the end of each gap or report.
    for at, each in shelf.days {
      if not ends.has(each.day) { continue }
      later = 10 * shelf.days[at + 1..].count(other => other.sold is none)
      expect reply.int_at("summary.estimated_sold") - later <= shelf.through(each.day).held()
    }
  })
}

// ## Waiting for goods
// Shoppers buy 10 serums on every day that there are any, so the true pace is 70 a week. A report
// ends with its month, or on the day that the shelf empties, so it can show when that was.

// Sends half a year of it, and returns the days on which there were serums to buy.
fn stop_and_start(client: TestClient, edit rng: random.Rng) -> List<Date> {
  var stocked = List<Date>(), left = 0, first_day = date("2026-09-01"), sold = 0
  for day in date("2026-09-01").through(date("2027-02-28")) {
    if rng.below(30) == 0 {
      shipped = [10, 100, 400][rng.below(3)]
      expect ship(client, "{day}", "hanoi", "{day}", [("SERUM", shipped)]) == 204
      left += shipped
    }

    sells_out = left == 10
    if left > 0 {
      stocked.push(day)
      left -= 10
      sold += 10
    }

    if sells_out or day == day.year_month().last_day() or rng.below(14) == 0 {
      product = ["S1", "GIFT"][rng.below(2)]
      expect report(client, "hanoi", "{first_day}", "{day}", [(product, sold)]) == 204
      first_day = days_after(day, 1)
      sold = 0
    }
  }

  stocked
}

test "an item that's back on the shelf shows its true pace, however long it waited" {
  set_time_limit(2m)
  var had_a_week = Set<Bool>()
  with_catalogs(20, (ann, rng) => {
    stocked = stop_and_start(ann, edit rng)
    for month in dates.month("2026-09").through(dates.month("2027-02")) {
      if not stocked.has(month.last_day()) { continue }
      days = stocked.count(day => 0 <= day.year_month().months_until(month) < 3)
      reply = ann.get("/markets/VN/sell-through?month={month}")
      serum = "items.{reply.int_at("items.size") - 1}"
      expect reply.json_at("{serum}.summary.weekly_sales") == "{10 * min(days, 7)}.00"
      had_a_week.add(days >= 7)
    }
  })

  // The seeds have to reach items with under a week on the shelf, and with more.
  expect had_a_week.size == 2
}

// ## Slow items
// Each item sells a few units a month from ample stock, and each month's report misses a few days
// at either end.

// Sends half a year of it, and returns what the missing days sell at each month's rate, unrounded.
fn sell_slowly(client: TestClient, distributor: Str, edit rng: random.Rng) -> F64 {
  skus = List.filled_by(1 + rng.below(30), at => "SHADE-{at}")
  for sku in skus { scenes.add_item(client, distributor, sku) }
  expect ship(client, distributor, distributor, "2026-09-01", skus.map(sku => (sku[..], 99))) == 204

  var exact = 0.0
  for month in dates.month("2026-09").through(dates.month("2027-02")) {
    (late, early) = (rng.below(3), rng.below(3))
    (first_day, last_day) =
      (days_after(month.first_day(), late), days_after(month.last_day(), -early))
    lines = skus.map(sku => (sku[..], rng.below(5)))
    expect report(client, distributor, "{first_day}", "{last_day}", lines) == 204
    exact += F64(lines.sum(line => line.1) * (late + early)) / F64(first_day.through(last_day).size)
  }

  exact
}

test "rounding adds less than a unit to an estimate, however many items and gaps it has" {
  set_time_limit(2m)
  with_catalogs(10, (ann, rng) => {
    add_distributor(ann, "saigon", "VN", "2026-09-01")
    (hanoi, saigon) = (sell_slowly(ann, "hanoi", edit rng), sell_slowly(ann, "saigon", edit rng))
    reply = ann.get("/markets/VN/sell-through")
    for (path, exact) in [("summary", hanoi + saigon), ("distributors.0.summary", hanoi)] {
      // There are at most 720 gaps' estimates, and each loses under a ten-thousandth.
      expect exact - 0.072 < F64(reply.int_at("{path}.estimated_sold")) < exact + 1.0

      sold = reply.int_at("{path}.reported_sold") + reply.int_at("{path}.estimated_sold")
      expect sold + reply.int_at("{path}.stock") == reply.int_at("{path}.supplied")
    }
  })
}
