import keys
import sql
import tasks
import server/db { Schema }
import server/scenarios { TestClient }
import server/test_db
import ./database
import ./main
import ./scenes { admin, add_distributor, put_distributor, save, server_keys, ship, with_catalog }
import ./year { with_year }

with scenarios
with Keys, keys.KeyChecks = server_keys()

test "a shipment that's sent again replaces the first" {
  with_catalog(ann => {
    expect ship(ann, "INV-1", "hanoi", "2026-09-10", [("SERUM", 100), ("MASK", 50)]) == 204
    expect ship(ann, "INV-1", "hanoi", "2026-09-11", [("SERUM", 90)]) == 204
    expect ann.get("/shipments?distributor=hanoi").int_at("items.size") == 1
    expect ann.get("/shipments?distributor=other").int_at("items.size") == 0
    expect ann.get("/shipments/INV-1").body
      == `{"distributor":"hanoi","shipped_on":"2026-09-11","arrives_on":null,"lines":[{"item":"SERUM","units":90}]}`
    expect ann.delete("/shipments/INV-1").status() == 204
    expect ann.get("/shipments/INV-1").status() == 404
  })
}

test "a shipment has known items, for a known distributor" {
  with_catalog(ann => {
    expect ship(ann, "INV-1", "nobody", "2026-09-10", [("SERUM", 1)]) == 400
    expect ship(ann, "INV-1", "hanoi", "2026-09-10", [("SOAP", 1)]) == 400
    expect ship(ann, "INV-1", "hanoi", "2026-09-10", [("SERUM", -1)]) == 400
    expect ship(ann, "INV-1", "hanoi", "2026-09-10", []) == 400
    expect ann.get("/shipments").int_at("items.size") == 0
  })
}

test "a line has up to 10 million units, and a day is in the years 2000 to 2199" {
  with_catalog(ann => {
    expect ship(ann, "INV-1", "hanoi", "2199-12-31", [("SERUM", 10_000_000)]) == 204
    expect ship(ann, "INV-1", "hanoi", "2199-12-31", [("SERUM", 10_000_001)]) == 400
    expect ship(ann, "INV-1", "hanoi", "2200-01-01", [("SERUM", 1)]) == 400
    expect ship(ann, "INV-1", "hanoi", "1999-12-31", [("SERUM", 1)]) == 400
  })
}

test "no shipment falls outside its distributor's days, whichever of them changes" {
  with_catalog(ann => {
    expect ship(ann, "INV-1", "hanoi", "2026-08-31", [("SERUM", 1)]) == 409
    expect ship(ann, "INV-1", "hanoi", "2026-09-01", [("SERUM", 1)]) == 204
    later = `{"name":"Hanoi","market":"VN","first_day":"2026-09-02"}`
    expect ann.put("/distributors/hanoi", later).status() == 409

    ended = `{"name":"Hanoi","market":"VN","first_day":"2026-09-01","last_day":"2026-09-30"}`
    save(ann, "/distributors/hanoi", ended)
    expect ship(ann, "INV-2", "hanoi", "2026-10-01", [("SERUM", 1)]) == 409
  })
}

test "opening stock is replaced as a whole" {
  with_catalog(ann => {
    (path, masks) = ("/distributors/hanoi/opening-stock", `{"lines":[{"item":"MASK","units":7}]}`)
    save(ann, path, `{"lines":[{"item":"SERUM","units":5}]}`)
    save(ann, path, masks)
    expect ann.put(path, masks.replace("MASK", "SOAP")).text_at("problems.0.field")
      == "lines[0].item"
    expect ann.get(path).body == masks
    save(ann, path, `{"lines":[]}`)
    expect ann.get(path).int_at("lines.size") == 0
  })
}

test "a shipment or an opening stock reads back with its own lines" {
  with_catalog(ann => {
    add_distributor(ann, "saigon", "VN", "2026-09-01")
    lines = `[{"item":"MASK","units":7}]`
    save(ann, "/distributors/saigon/opening-stock", "\{\"lines\":{lines}}")
    expect ann.get("/distributors/hanoi/opening-stock").json_at("lines") == "[]"

    expect ship(ann, "A", "hanoi", "2026-09-10", [("SERUM", 100)]) == 204
    expect ship(ann, "B", "hanoi", "2026-09-10", [("MASK", 7)]) == 204
    expect ann.get("/shipments/B").json_at("lines") == lines
  })
}

test "a shipment that's sent again after a lost reply counts once" {
  with_catalog(ann => {
    body = `{"distributor":"hanoi","shipped_on":"2026-09-10","lines":[{"item":"SERUM","units":90}]}`
    _ = simulate(only: [:lost_reply], () => ann.put("/shipments/INV-1", body))
    save(ann, "/shipments/INV-1", body)
    expect ann.get("/sell-through").int_at("items.0.summary.supplied") == 90
  })
}

test "versions of a shipment that are sent at once aren't added up or mixed" {
  with_catalog(ann => {
    versions = [("2026-09-10", "SERUM", 100), ("2026-10-10", "MASK", 7)]
    statuses = simulate(only: [], () => tasks.map_index(2, i => {
      (day, item, units) = versions[i]
      ship(ann, "INV-1", "hanoi", day, [(item, units)])
    }))

    expect statuses == [204, 204]
    months = ann.get("/markets/VN/months")
    shipped = (months.int_at("months.0.shipped"), months.int_at("months.1.shipped"))
    expect shipped == (100, 0) or shipped == (0, 7)
  })
}

test "a distributor can't stop before a shipment that's sent at the same time" {
  with_catalog(ann => {
    ended = `{"name":"Hanoi","market":"VN","first_day":"2026-09-01","last_day":"2026-09-30"}`
    statuses = simulate(only: [], () => tasks.map_index(2, i => {
      if i == 0 {
        return ship(ann, "INV-1", "hanoi", "2026-10-01", [("SERUM", 5)])
      }

      ann.put("/distributors/hanoi", ended).status()
    }))

    expect statuses.sorted() == [204, 409]
    supplied = ann.get("/sell-through").int_at("items.0.summary.supplied")
    expect supplied == if statuses[0] == 204 { 5 } else { 0 }
  })
}

// ## Arrival days

const serums: List<(Str, Int)> = [("SERUM", 900)]

fn arrivals(client: TestClient, query: Str = "") -> Text {
  reply = client.get("/shipments?{query}")
  List.filled_by(reply.int_at("items.size"), at => reply.text_at("items.{at}.arrival")).join(" ")
}

test "a shipment arrives on its own day, or else after its distributor's transit days" {
  with_year([], [], transit_days: 21, ann => {
    add_distributor(ann, "saigon", "VN", "2026-01-01")
    expect ship(ann, "A", "hanoi", "2026-12-20", serums) == 204
    expect ship(ann, "B", "hanoi", "2026-12-21", serums, arrives_on: "2026-12-21") == 204
    expect ship(ann, "C", "saigon", "2026-12-22", serums) == 204
    expect arrivals(ann) == "2027-01-10 2026-12-21 2026-12-22"
    expect ann.get("/shipments/A").json_at("arrives_on") == "null"
    expect ann.get("/shipments/B").text_at("arrives_on") == "2026-12-21"
    expect ann.get("/distributors").int_at("items.0.transit_days") == 21
    expect ann.get("/distributors").int_at("items.1.transit_days") == 0

    expect put_distributor(ann, "hanoi", transit_days: 180) == 204
    expect arrivals(ann, "distributor=hanoi") == "2027-06-18 2026-12-21"
    next = ann.get("/shipments?limit=1").text_at("next")
    expect arrivals(ann, "after={next.percent_encode()}") == "2026-12-21 2026-12-22"

    // What's read back can be sent again, and a field that's left out is cleared.
    save(ann, "/shipments/A", ann.get("/shipments/A").body)
    expect ship(ann, "B", "hanoi", "2026-12-21", serums) == 204
    expect arrivals(ann) == "2027-06-18 2027-06-19 2026-12-22"
    add_distributor(ann, "hanoi", "VN", "2026-01-01")
    expect arrivals(ann) == "2026-12-20 2026-12-21 2026-12-22"
  })
}

test "the last day that can be shipped on has an arrival too" {
  with_year([], [], transit_days: 21, ann => {
    expect ship(ann, "A", "hanoi", "2199-12-31", serums) == 204
    expect arrivals(ann) == "2200-01-21"
  })
}

test "a bad arrival day or number of transit days is refused by name" {
  with_year([], [], transit_days: 21, ann => {
    shipment = `{"distributor":"hanoi","shipped_on":"2026-12-20","arrives_on":BAD,"lines":[{"item":"SERUM","units":1}]}`
    for bad in [`"2026-12-19"`, `"2200-01-01"`, `"2027-02-30"`, "21"] {
      reply = ann.put("/shipments/A", shipment.replace("BAD", bad))
      expect reply.status() == 400 and reply.text_at("problems.0.field") == "arrives_on"
    }

    distributor = `{"name":"Hanoi","market":"VN","first_day":"2026-01-01","transit_days":BAD}`
    for bad in ["-1", "181", "1.5", `"soon"`, "null"] {
      reply = ann.put("/distributors/hanoi", distributor.replace("BAD", bad))
      expect reply.status() == 400 and reply.text_at("problems.0.field") == "transit_days"
    }

    expect arrivals(ann) == "" and ann.get("/distributors").int_at("items.0.transit_days") == 21
  })
}

test "no write puts an arrival after its distributor's last day" {
  with_year([], [], transit_days: 21, ann => {
    expect ship(ann, "A", "hanoi", "2026-12-20", serums) == 204
    expect put_distributor(ann, "hanoi", transit_days: 21, last_day: "2026-12-31") == 409
    expect ann.get("/distributors").json_at("items.0.last_day") == "null"
    expect ship(ann, "A", "hanoi", "2026-12-20", serums, arrives_on: "2026-12-31") == 204
    expect put_distributor(ann, "hanoi", transit_days: 21, last_day: "2026-12-31") == 204
    expect ship(ann, "B", "hanoi", "2026-12-10", serums) == 204
    add_distributor(ann, "saigon", "VN", "2026-01-01")
    expect ship(ann, "C", "saigon", "2026-12-21", serums) == 204

    paths = ["/distributors", "/shipments", "/shipments/A", "/shipments/B", "/shipments/C"]
    before = paths.map(path => ann.get(path).body)
    expect put_distributor(ann, "hanoi", transit_days: 22, last_day: "2026-12-31") == 409
    expect ship(ann, "B", "hanoi", "2026-12-11", [("MASK", 1)]) == 409
    expect ship(ann, "A", "hanoi", "2026-12-20", serums, arrives_on: "2027-01-01") == 409
    expect ship(ann, "A", "hanoi", "2026-12-20", serums) == 409
    expect ship(ann, "C", "hanoi", "2026-12-21", serums) == 409
    expect paths.map(path => ann.get(path).body) == before
  })
}

test "a refusal says whether it's the shipping day or the arrival that's too late" {
  with_year([], [], transit_days: 21, ann => {
    expect put_distributor(ann, "hanoi", transit_days: 21, last_day: "2026-12-31") == 204
    body = `{"distributor":"hanoi","shipped_on":"DAY","lines":[{"item":"SERUM","units":1}]}`
    expect ann.put("/shipments/A", body.replace("DAY", "2026-12-31")).text_at("error")
      == "A shipment has to arrive by its distributor's last day."
    expect ann.put("/shipments/A", body.replace("DAY", "2027-01-01")).text_at("error")
      == "A shipment has to be between its distributor's first and last days."
  })
}

test "transit days can't grow past the last day for a shipment that's sent at the same time" {
  with_year([], [], transit_days: 21, ann => {
    expect put_distributor(ann, "hanoi", transit_days: 21, last_day: "2026-12-31") == 204
    statuses = simulate(only: [], () => tasks.map_index(2, i => {
      if i == 0 { return ship(ann, "A", "hanoi", "2026-12-10", serums) }
      put_distributor(ann, "hanoi", transit_days: 22, last_day: "2026-12-31")
    }))

    expect statuses.sorted() == [204, 409]
    expect arrivals(ann) == if statuses[0] == 204 { "2026-12-31" } else { "" }
  })
}

test "after an upgrade, the shipments that were stored arrive on the day that they were shipped" {
  inserts: List<Sql> = [
    "insert into item values ('SERUM', 'Serum')",
    "insert into market values ('VN', 'Vietnam')",
    "insert into distributor values ('hanoi', 'Hanoi', 'VN', '2026-01-01', '2026-12-31')",
    "insert into shipment values ('A', 'hanoi', '2026-12-31')",
    "insert into shipment_line values ('A', 'SERUM', 900)",
  ]
  test_db.run(main.main, database.Migrations.steps[..13], inserts: inserts, () => {
    expect arrivals(admin()) == "2026-12-31"
    expect admin().get("/shipments/A").json_at("arrives_on") == "null"
    expect admin().get("/distributors").int_at("items.0.transit_days") == 0
    reply = admin().get("/markets/VN/sell-through?month=2026-12")
    expect reply.int_at("summary.supplied") == 900 and reply.int_at("summary.in_transit") == 0
  })
}
