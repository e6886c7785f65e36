// Estimates keep their fractions until a summary adds them up, but reported sales are whole units.
import keys
import server/scenarios { TestClient }
import ../dates
import ../replies { by_month }
import ../scenes { report, server_keys, ship, with_catalog }
import ../year { december, estimated, sign, with_year }

with scenarios
with Keys, keys.KeyChecks = server_keys()

test "a trend's sales go to the nearest unit, and a half goes up" {
  (sold, figures) = each((14, "1 85 14"), (15, "1 84 16"))
  with_year([("01-01", 100)], [("01-01", "11-30", 0), ("12-01", "12-30", sold)], ann => {
    expect december(ann, "summary", "estimated_sold stock trend.sold.recent") == figures
  })
}

// ## Many slow items

// hanoi has traded since January, and opened with `opening` of each of `count` shades. It sells
// each under its SKU.
fn with_shades(count: Size, opening: Int, scene: fn(TestClient, [Text])) {
  with_catalog(ann => {
    shades = List.filled_by(count, at => "SHADE-{at}")
    for sku in shades { scenes.add_item(ann, "hanoi", sku) }
    sign(ann, "hanoi", "01-01", of_each(shades, opening))
    scene(ann, shades)
  })
}

fn of_each(shades: [Text], units: Int) -> List<(Str, Int)> { shades.map(sku => (sku[..], units)) }

// Files these lines for each month of 2026. From `first_short` on, each ends a day early.
fn report_monthly(client: TestClient, lines: [(Str, Int)], first_short: Str) {
  for month in dates.month("2026-01").through(dates.month("2026-12")) {
    last_day =
      dates.days_after(month.last_day(), if month < dates.month(first_short) { 0 } else { -1 })
    expect report(client, "hanoi", "{month.first_day()}", "{last_day}", lines) == 204
  }
}

test "one missing day doesn't sell a unit of every slow item" {
  set_time_limit(2m)
  with_shades(300, opening: 24, (ann, shades) => {
    expect ship(ann, "A", "hanoi", "2026-07-01", of_each(shades, 6)) == 204
    expect ship(ann, "B", "hanoi", "2026-10-01", of_each(shades, 8)) == 204
    report_monthly(ann, of_each(shades, 2), first_short: "2026-12")
    growth = "trend.sold.earlier trend.sold.recent growth"
    expect december(ann, "summary", estimated) == `20 4180 30.2 "overstocked"`
    expect december(ann, "summary", growth) == `1800 1820 "stock_piling_up"`
    expect december(ann, "items.299.summary", "estimated_sold stock {growth}")
      == `1 13 6 6 "stock_piling_up"`
  })
}

test "a year of missing days sells as much of many slow items as of one fast one" {
  set_time_limit(2m)
  (count, opening, monthly) = each((300, 38, 2), (1, 11_400, 600))
  with_shades(count, opening, (ann, shades) => {
    report_monthly(ann, of_each(shades, monthly), first_short: "2026-01")
    expect december(ann, "summary", estimated) == `245 3955 27.9 "overstocked"`
  })
}

test "small lines in long reports are all rounded into the same months" {
  set_time_limit(2m)
  with_shades(300, opening: 10, (ann, shades) => {
    expect report(ann, "hanoi", "2026-01-01", "2026-06-30", of_each(shades, 3)) == 204
    expect report(ann, "hanoi", "2026-07-01", "2026-12-31", of_each(shades, 3)) == 204
    expect by_month(ann, "month=2026-12", "sold") == "300 0 300 0 300 0 300 300 0 300 0 0"
    expect december(ann, "summary", "stock weeks_of_stock status") == `1200 52.6 "overstocked"`
    expect december(ann, "summary.trend.sold", "earlier recent") == "600 300"
  })
}
