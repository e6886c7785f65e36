// Two distributors report by the day, the week or the month, with gift sets, and lose some reports.
import keys
import random { Rng }
import server/scenarios { TestClient }
import ../dates { date, days_after }
import ../scenes { add_distributor, report, server_keys, ship, with_catalogs }
import ./trade_diary { DiaryDay }

with scenarios
with Keys, keys.KeyChecks = server_keys()

// Sends half a year of shipments and reports of mixed lengths, and loses some of the reports. Each
// report sells the same on all of its days, so the diary needs no rounding.
fn trade(client: TestClient, distributor: Str, edit rng: Rng) -> List<DiaryDay> {
  var days = List<DiaryDay>(), first_day = date("2026-09-01")
  while first_day < date("2027-03-01") {
    length = [7, 7, 7, 1, 30][rng.below(5)]
    last_day = min(days_after(first_day, length - 1), date("2027-03-01"))
    covered = first_day.through(last_day)
    (serums, gifts, is_lost) = (rng.below(9), rng.below(4), rng.below(7) == 0)
    if not is_lost {
      lines = [("S1", serums * covered.size), ("GIFT", gifts * covered.size)]
      expect report(client, distributor, "{first_day}", "{last_day}", lines) == 204
    }

    shipped = rng.below(300)
    shipment = [("SERUM", shipped), ("MASK", 2 * shipped)]
    expect ship(client, "{distributor}-{last_day}", distributor, "{last_day}", shipment) == 204

    for day in covered {
      days.push(DiaryDay {
        day,
        shipped: if day == last_day { 3 * shipped } else { 0 },
        sold: if is_lost { none } else { serums + 6 * gifts },
      })
    }

    first_day = days_after(last_day, 1)
  }

  days.filter(each => each.day < date("2027-03-01"))
}

fn sales_on(days: [DiaryDay]) -> List<Int> { days.filter_map(each => each.sold) }

fn expect_months(client: TestClient, days: [DiaryDay]) {
  reply = client.get("/markets/VN/months")
  expect reply.int_at("months.size") == 6
  for at, month in dates.month("2026-09").through(dates.month("2027-02")) {
    in_month = days.filter(each => each.day.year_month() == month)
    sales = sales_on(in_month)
    expect reply.int_at("months.{at}.shipped") == in_month.sum(each => each.shipped)
    expect reply.int_at("months.{at}.reported_days") == sales.size
    expect reply.json_at("months.{at}.sold")
      == if sales.size == in_month.size { "{sales.sum()}" } else { "null" }
    expect reply.json_at("months.{at}.reported_sold")
      == if sales.is_empty() { "null" } else { "{sales.sum()}" }
  }
}

fn expect_summary(client: TestClient, hanoi: [DiaryDay], saigon: [DiaryDay]) {
  days = hanoi + saigon
  reply = client.get("/markets/VN/sell-through")
  expect reply.int_at("summary.supplied") == days.sum(each => each.shipped)
  expect reply.int_at("summary.reported_sold") == sales_on(days).sum()

  recent = [hanoi, saigon].map(its => sales_on(its.filter(each => each.day >= date("2026-12-01"))))
  is_covered = recent.all(sales => sales.size >= 72)
  expect (reply.text_at("summary.status") != "not_enough_reports") == is_covered
  if not is_covered { return }

  weekly = recent.map(sales => 7.0 * F64(sales.sum()) / F64(sales.size))
  shown = reply.json_at("summary.weekly_sales").to_float() else panic("it's a number")
  expect (shown - weekly[0] - weekly[1]).abs() < 0.006

  // Every unit that was supplied is accounted for. Shipments here are well ahead of sales.
  sold = reply.int_at("summary.reported_sold") + reply.int_at("summary.estimated_sold")
  expect reply.int_at("summary.stock") == reply.int_at("summary.supplied") - sold
}

test "the figures agree with a day-by-day diary" {
  set_time_limit(2m)
  var statuses = Set<Text>()
  with_catalogs(6, (ann, rng) => {
    add_distributor(ann, "saigon", "VN", "2026-09-01")
    (hanoi, saigon) = (trade(ann, "hanoi", edit rng), trade(ann, "saigon", edit rng))
    expect_months(ann, hanoi + saigon)
    expect_summary(ann, hanoi, saigon)
    statuses.add(ann.get("/markets/VN/sell-through").text_at("summary.status"))
  })

  // The seeds have to fall on both sides of the coverage rule.
  expect statuses.has("overstocked") and statuses.has("not_enough_reports")
}
