// Each item is followed by itself, as it's launched, sells out, lies unsold or is shipped again,
// while reports stop and start.
import keys
import random { Rng }
import time { Date }
import server/scenarios { Reply, TestClient }
import ../dates { date, days_after }
import ../model
import ../scenes { add_distributor, report, server_keys, ship, with_catalogs }
import ./trade_diary { Diary, DiaryDay }

with scenarios
with Keys, keys.KeyChecks = server_keys()

// Sends half a year of two items, each sold under its own SKU. Only short reports are lost, so
// there are usually enough for a flag. A report that crosses months has no sales to round.
fn come_and_go(client: TestClient, distributor: Str, edit rng: Rng) -> List<Diary> {
  var diaries = ["MASK", "SERUM"].map(item => {
    Diary { distributor, item, opening_stock: [0, 0, 40][rng.below(3)], days: [] }
  })

  for diary in diaries { scenes.add_item(client, distributor, diary.item) }
  opening = diaries.map(diary => (diary.item[..], diary.opening_stock))
  scenes.set_opening_stock(client, distributor, opening)

  var first_day = date("2026-09-01")
  while first_day < date("2027-03-01") {
    month_end = first_day.year_month().last_day()
    last_day = if days_after(first_day, 10) < month_end {
      days_after(month_end, [0, -1, -6, -6][rng.below(4)])
    } else {
      days_after(month_end, [0, 0, 1][rng.below(3)])
    }

    covered = first_day.through(last_day)
    is_reported = covered.size > 10 or rng.below(3) == 0
    for edit diary in diaries {
      shipped_on = if rng.below(5) == 0 { some([first_day, last_day][rng.below(2)]) } else { none }
      units = [0, 1, 500, 500][rng.below(4)]
      if shipped_on is some(day) {
        reference = "{distributor}-{diary.item}-{day}"
        expect ship(client, reference, distributor, "{day}", [(diary.item, units)]) == 204
      }

      // When it sells, it sells out, or misses that by one unit either way.
      held = diary.held() + if shipped_on is none { 0 } else { units }
      sells = last_day <= month_end and held > 0 and rng.below(3) == 0
      sold = if sells { held + [0, 0, -1, 1][rng.below(4)] } else { 0 }
      diary.days.append(covered.map(day => DiaryDay {
        day,
        shipped: if shipped_on == day { units } else { 0 },
        sold: if not is_reported { none } else if day == last_day { sold } else { 0 },
      }))
    }

    if is_reported {
      lines = diaries.map(diary => (diary.item[..], diary.days.last()?.sold else 0))
      expect report(client, distributor, "{first_day}", "{last_day}", lines) == 204
    }

    first_day = days_after(last_day, 1)
  }

  diaries
}

// What model.tests estimates for its missing days, given a report for each of the others.
fn Diary.estimated_sold(self) -> Int {
  var records = model.Records {}
  var at = model.Distributor {
    code: @distributor,
    market: "VN",
    first_day: @days[0].day,
    last_day: none,
    products: Map.of_pairs([(@item, @lines(1))]),
    opening_stock: @lines(@opening_stock),
  }

  for each in @days {
    shipment = model.Shipment { distributor: at.code, day: each.day, lines: @lines(each.shipped) }
    if each.shipped > 0 { records.shipments["{each.day}"] = shipment }
    lines = @lines(each.sold else continue)
    at.reports.push(model.Report { first_day: each.day, last_day: each.day, lines })
  }

  records.estimated_sold(at, @item, @days[@days.size - 1].day.year_month())
}

fn Diary.lines(self, units: Int) -> model.Lines { Map.of_pairs([(@item, units)]) }

// What the reports can tell of a shelf on its last day.
type Evidence =
  | selling
  | unsold  // A report saw goods on it, and none has sold lately.
  | empty
  | unseen  // It was empty at the last report, allowing for missing ones, and has had goods since.

fn Diary.evidence(self, recent_from: Date) -> Evidence {
  if @days.any(each => each.day >= recent_from and (each.sold else 0) > 0) { return :selling }
  last_reported = @days.last_where(each => each.sold is not none) else panic("long reports come")
  held_then = @through(last_reported.day).held()
  if @held() > held_then and held_then <= @estimated_sold() { return :unseen }
  if held_then > 0 { :unsold } else { :empty }
}

// Checks the summary at `path`, given the evidence on each of its items at each distributor.
fn expect_evidence(reply: Reply, path: Str, evidence: [Evidence]) {
  is_unknown = evidence.has(:unseen)
  for field in ["estimated_sold", "stock", "weekly_sales"] {
    expect (reply.json_at("{path}.{field}") == "null") == is_unknown
  }

  status = reply.text_at("{path}.status")
  if is_unknown {
    expect status == "not_enough_reports" and reply.text_at("{path}.growth") == status
    for field in ["share_sold_percent", "weeks_of_stock", "trend"] {
      expect reply.json_at("{path}.{field}") == "null"
    }

    return
  }

  coverage = reply.json_at("{path}.coverage_percent").to_float() else panic("it's a number")
  expect (status == "not_enough_reports") == (coverage < 80.0)
  expect (reply.json_at("{path}.weekly_sales") == "0.00") == not evidence.has(:selling)
}

test "goods count as unsold once a report could have seen them, and no sooner" {
  set_time_limit(2m)
  var met = Set<Evidence>()
  with_catalogs(30, (ann, rng) => {
    add_distributor(ann, "saigon", "VN", "2026-09-01")
    diaries = come_and_go(ann, "hanoi", edit rng) + come_and_go(ann, "saigon", edit rng)
    for month in dates.month("2026-09").through(dates.month("2027-02")) {
      recent_from = (month.plus_months(-2) else panic("that's a month")).first_day()
      found = diaries.map(diary => (diary, diary.through(month.last_day()).evidence(recent_from)))
      met.extend(found.map(each => each.1))

      reply = ann.get("/markets/VN/sell-through?month={month}")
      expect_evidence(reply, "summary", found.map(each => each.1))
      for (list, key) in [("distributors", "distributor"), ("items", "item")] {
        for at in 0..reply.int_at("{list}.size") {
          name = reply.text_at("{list}.{at}.{key}")
          included = found.filter(((diary, _)) => name == diary.distributor or name == diary.item)
          expect_evidence(reply, "{list}.{at}.summary", included.map(each => each.1))
        }
      }

      expect ann.get("/sell-through?month={month}").json_at("items.0.summary")
        == reply.json_at("summary")
    }
  })

  expect met.size == Evidence.all.size
}
