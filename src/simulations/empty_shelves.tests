// Shoppers buy 10 serums a day for as long as there are any, so the tests know what the lost
// reports would have said.
import keys
import random { Rng }
import time { Date }
import server/scenarios { TestClient }
import ../dates { date, days_after }
import ../scenes { report, server_keys, ship, with_catalogs }
import ./trade_diary { Diary, DiaryDay }

with scenarios
with Keys, keys.KeyChecks = server_keys()

// Sends half a year of it, and returns the records, what's really left, and the last day of each
// report, lost or not.
fn run_empty(client: TestClient, edit rng: Rng) -> (Diary, Int, Set<Date>) {
  var ends = Set<Date>()
  var days = List<DiaryDay>(), left = 0, first_day = date("2026-09-01")
  while first_day < date("2027-03-01") {
    last_day = min(days_after(first_day, [2, 6, 6, 29][rng.below(4)]), date("2027-02-28"))
    is_lost = rng.below(if left == 0 { 3 } else { 12 }) == 0
    var total = 0
    for day in first_day.through(last_day) {
      shipped = if rng.below(40) == 0 { [5, 100, 900][rng.below(3)] } else { 0 }
      if shipped > 0 {
        expect ship(client, "{day}", "hanoi", "{day}", [("SERUM", shipped)]) == 204
      }

      sold = min(left + shipped, 10)
      left += shipped - sold
      total += sold
      days.push(DiaryDay { day, shipped, sold: if is_lost { none } else { sold } })
    }

    if not is_lost {
      expect report(client, "hanoi", "{first_day}", "{last_day}", [("S1", total)]) == 204
    }

    ends.add(last_day)
    first_day = days_after(last_day, 1)
  }

  (Diary { distributor: "hanoi", item: "SERUM", opening_stock: 0, days }, left, ends)
}

test "missing days never sell more than was there, so those with an empty shelf cost no stock" {
  set_time_limit(2m)
  var had_goods = Set<Bool>()
  with_catalogs(40, (ann, rng) => {
    (diary, left, _) = run_empty(ann, edit rng)
    reply = ann.get("/markets/VN/sell-through")
    missing = diary.days.filter(each => each.sold is none)
    most = missing.map(each => diary.through(each.day).held()).max() else return
    if reply.json_at("summary.stock") == "null" { return }

    expect reply.int_at("summary.estimated_sold") <= most
    if most == 0 { expect reply.int_at("summary.stock") == left }
    had_goods.add(most > 0)
  })

  // The seeds have to reach both kinds of gap.
  expect had_goods.size == 2
}

// Its runs of missing days, split at each month's end.
fn Diary.gaps(self) -> List<List<Date>> {
  runs = @days.chunks_by(each => (each.day.year_month(), each.sold is none))
  runs.filter(run => run[0].sold is none).map(run => run.map(each => each.day))
}

test "only the gaps that end with goods on the shelf sell any" {
  set_time_limit(2m)
  with_catalogs(80, (ann, rng) => {
    (diary, _, _) = run_empty(ann, edit rng)
    reply = ann.get("/markets/VN/sell-through")
    if reply.json_at("summary.stock") == "null" { return }

    stocked = diary.gaps().filter(gap => diary.through(gap[gap.size - 1]).held() > 0)
    expect reply.int_at("summary.estimated_sold") <= 10 * stocked.sum(gap => gap.size)
  })
}

test "reported and estimated sales together never pass what had arrived" {
  set_time_limit(2m)
  with_catalogs(40, (ann, rng) => {
    (diary, _, ends) = run_empty(ann, edit rng)
    reply = ann.get("/markets/VN/sell-through")
    if reply.json_at("summary.stock") == "null" { return }

    // What the later missing days can't have sold was estimated by the end of each gap or report.
    for at, each in diary.days {
      if not ends.has(each.day) { continue }
      later = 10 * diary.days[at + 1..].count(other => other.sold is none)
      expect reply.int_at("summary.estimated_sold") - later <= diary.through(each.day).held()
    }
  })
}
