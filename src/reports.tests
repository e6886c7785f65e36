import json
import keys
import tasks
import server/scenarios
import ./scenes { add_distributor, report, server_keys, with_catalog }

with scenarios
with Keys, keys.KeyChecks = server_keys()

const reports = "/distributors/hanoi/reports"

test "a week that spans two months is stored in both" {
  with_catalog(ann => {
    expect report(ann, "hanoi", "2026-12-28", "2027-01-03", [("S1", 10), ("GIFT", 0)]) == 204
    shown = ann.get("{reports}/2026-12-28")
    expect shown.int_at("lines.0.units") == 0 and shown.int_at("lines.1.units") == 10
    expect shown.json_at("lines.1.months")
      == `[{"month":"2026-12","units":6},{"month":"2027-01","units":4}]`
    expect ann.delete("/distributors/hanoi/products/S1").text_at("code") == "in_use"
  })
}

test "a correction replaces a report, and a refused one leaves it as it was" {
  with_catalog(ann => {
    expect report(ann, "hanoi", "2026-10-01", "2026-10-07", [("GIFT", 5)]) == 204
    expect report(ann, "hanoi", "2026-10-01", "2026-10-14", [("S1", 8)]) == 204
    expect report(ann, "hanoi", "2026-10-15", "2026-10-21", []) == 204
    expect report(ann, "hanoi", "2026-10-01", "2026-10-15", [("S1", 9)]) == 409

    overlap = ann.put("{reports}/2026-10-21", `{"last_day":"2026-10-27","lines":[]}`)
    expect overlap.text_at("code") == "overlap"

    shown = ann.get("{reports}/2026-10-01")
    expect shown.text_at("last_day") == "2026-10-14"
    expect shown.int_at("lines.size") == 1 and shown.int_at("lines.0.units") == 8
    expect ann.delete("{reports}/2026-10-01").status() == 204
    expect ann.get(reports).json_at("items")
      == `[{"first_day":"2026-10-15","last_day":"2026-10-21"}]`
  })
}

test "a report reads back with its own lines, whatever else is filed" {
  with_catalog(ann => {
    add_distributor(ann, "saigon", "VN", "2026-09-01")
    expect report(ann, "saigon", "2026-10-01", "2026-10-31", [("S1", 100)]) == 204
    expect ann.get("{reports}/2026-10-01").status() == 404
    expect ann.delete("{reports}/2026-10-01").status() == 404
    expect ann.get(reports).int_at("items.size") == 0

    for (day, units) in [("2026-09-30", 1), ("2026-10-01", 2), ("2026-10-02", 4)] {
      expect report(ann, "hanoi", day, day, [("S1", units)]) == 204
    }

    expect ann.get("{reports}/2026-10-01").json_at("lines")
      == `[{"product":"S1","units":2,"months":[{"month":"2026-10","units":2}]}]`
  })
}

test "a report with anything wrong is refused whole" {
  with_catalog(ann => {
    add_distributor(ann, "saigon", "VN", "2020-01-01")
    scenes.save(
      ann,
      "/distributors/saigon/products/X",
      `{"contents":[{"item":"MASK","quantity":1}]}`,
    )
    expect report(ann, "hanoi", "2026-10-01", "2026-10-07", [("S1", 1), ("X", 1)]) == 400
    expect report(ann, "hanoi", "2026-10-01", "2026-10-07", [("S1", 1), ("S1", 1)]) == 400
    expect report(ann, "hanoi", "2026-10-01", "2026-10-07", [("S1", -1)]) == 400
    expect report(ann, "hanoi", "2026-10-01", "2026-09-30", []) == 400
    expect report(ann, "hanoi", "2027-02-24", "2027-03-02", []) == 400
    expect report(ann, "hanoi", "2026-08-31", "2026-09-06", []) == 409
    expect report(ann, "saigon", "2025-01-01", "2026-01-02", []) == 400
    expect report(ann, "nobody", "2026-10-01", "2026-10-07", []) == 404
    expect ann.put("{reports}/2026-10-01", `{"last_day":"2026-10-07"}`).status() == 400
    expect ann.put("{reports}/2026-10-01", `{"last_day":"2026-10-07","lines":null}`).status() == 400
    expect ann.get(reports).int_at("items.size") == 0
  })
}

test "a report's lines and units are limited" {
  with_catalog(ann => {
    for (lines, units, reason) in [
      (5001, 1, "more than 5000"),
      (11, 10_000_000, "100000000 units"),
    ] {
      line = json.object().text("product", "S1").int("units", units).finish()
      body = "\{\"last_day\":\"2026-10-07\",\"lines\":[{List.filled(lines, line).join(",")}]}"
      expect ann.put("{reports}/2026-10-01", body).text_at("problems.0.reason").contains(reason)
    }
  })
}

test "a distributor's days can't shrink to leave a report outside them" {
  with_catalog(ann => {
    expect report(ann, "hanoi", "2026-10-01", "2026-10-07", []) == 204
    ended = `{"name":"Hanoi","market":"VN","first_day":"2026-09-01","last_day":"2026-10-06"}`
    expect ann.put("/distributors/hanoi", ended).status() == 409
    expect ann.put("/distributors/hanoi", ended.replace("10-06", "10-07")).status() == 204
  })
}

test "of overlapping reports that are sent at once, only one is kept" {
  with_catalog(ann => {
    statuses =
      tasks.map_index(3, i => report(ann, "hanoi", "2026-10-0{i + 1}", "2026-10-07", [("S1", 7)]))
    expect statuses.sorted() == [204, 409, 409]
    expect ann.get(reports).int_at("items.size") == 1
  })
}

test "corrections that are sent at once aren't mixed" {
  with_catalog(ann => {
    codes = ["S1", "GIFT"]
    statuses =
      tasks.map_index(2, i => report(ann, "hanoi", "2026-10-01", "2026-10-07", [(codes[i], 7)]))
    expect statuses == [204, 204]
    expect ann.get("{reports}/2026-10-01").int_at("lines.size") == 1
  })
}

test "a report that's sent again after a lost reply counts once" {
  with_catalog(ann => {
    path = "{reports}/2026-12-28"
    body = `{"last_day":"2027-01-03","lines":[{"product":"S1","units":10}]}`
    _ = simulate(only: [:lost_reply], () => ann.put(path, body))
    expect ann.put(path, body).status() == 204
    expect ann.get(path).int_at("lines.0.units") == 10
  })
}

test "figures that are read during a correction have the old report or the new one" {
  with_catalog(ann => {
    expect report(ann, "hanoi", "2026-09-01", "2026-09-30", [("S1", 30)]) == 204
    (status, month) = simulate(
      only: [],
      () => tasks.all(
        () => report(ann, "hanoi", "2026-09-01", "2026-09-10", [("GIFT", 1)]),
        () => ann.get("/markets/VN/months?month=2026-09"),
      ),
    )

    expect status == 204
    seen = (month.int_at("months.0.reported_days"), month.int_at("months.0.reported_sold"))
    expect seen == (30, 30) or seen == (10, 6)
  })
}
