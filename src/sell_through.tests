import keys
import server/scenarios { TestClient }
import ./scenes { add_distributor, report, save, server_keys, ship, with_catalog }

with scenarios
with Keys, keys.KeyChecks = server_keys()

// One field of every month of VN, as in "10 null 0".
fn by_month(client: TestClient, query: Str, field: Str) -> Text {
  reply = client.get("/markets/VN/months?{query}")
  List.filled_by(reply.int_at("months.size"), at => reply.json_at("months.{at}.{field}")).join(" ")
}

test "weekly and monthly reports meet in single items and calendar months" {
  with_catalog(ann => {
    add_distributor(ann, "saigon", "VN", "2026-09-28")
    expect ship(ann, "A", "hanoi", "2026-09-30", [("SERUM", 500), ("MASK", 900)]) == 204
    expect ship(ann, "B", "saigon", "2026-10-01", [("SERUM", 40)]) == 204
    expect ship(ann, "C", "saigon", "2026-11-01", [("SERUM", 1)]) == 204
    expect report(ann, "hanoi", "2026-09-01", "2026-09-30", [("S1", 100), ("GIFT", 10)]) == 204

    // 3 of the 8 sets fall in September. The masks follow their sets, and aren't split 17 to 23.
    expect report(ann, "saigon", "2026-09-28", "2026-10-04", [("GIFT", 8)]) == 204

    expect by_month(ann, "month=2026-10", "shipped") == "1400 40"
    expect by_month(ann, "month=2026-10", "sold") == "178 null"
    expect by_month(ann, "month=2026-10&item=MASK", "reported_sold") == "65 25"
    expect by_month(ann, "month=2026-09&item=SERUM", "sold") == "113"
    expect by_month(ann, "month=2026-10", "expected_days") == "33 62"
    expect by_month(ann, "month=2026-10", "reported_days") == "33 4"
  })
}

test "a missing report isn't a report of no sales" {
  with_catalog(ann => {
    expect report(ann, "hanoi", "2026-10-01", "2026-10-31", []) == 204
    expect by_month(ann, "", "sold") == "null 0 null null null null"
    expect by_month(ann, "", "reported_sold") == "null 0 null null null null"
    expect ann.delete("/distributors/hanoi/reports/2026-10-01").status() == 204
    expect by_month(ann, "month=2026-10", "sold") == "null null"
  })
}

test "correcting a gift set's contents corrects past months" {
  with_catalog(ann => {
    expect report(ann, "hanoi", "2026-09-01", "2026-09-30", [("GIFT", 10)]) == 204
    save(ann, "/distributors/hanoi/products/GIFT", `{"contents":[{"item":"MASK","quantity":7}]}`)
    expect by_month(ann, "month=2026-09", "sold") == "70"
  })
}

test "figures are only given for a known market and item, and a month that has ended" {
  with_catalog(ann => {
    expect ann.get("/markets/JP/months").status() == 404
    for query in ["item=SOAP", "month=2027-03", "month=0000-01", "month=2027"] {
      expect ann.get("/markets/VN/months?{query}").status() == 400
    }

    expect by_month(ann, "month=2026-08", "sold") == ""
  })
}
