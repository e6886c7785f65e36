import keys
import tasks
import server/scenarios
import ./scenes { add_distributor, save, server_keys, ship, with_catalog }

with scenarios
with Keys, keys.KeyChecks = server_keys()

test "a shipment that's sent again replaces the first" {
  with_catalog(ann => {
    expect ship(ann, "INV-1", "hanoi", "2026-09-10", [("SERUM", 100), ("MASK", 50)]) == 204
    expect ship(ann, "INV-1", "hanoi", "2026-09-11", [("SERUM", 90)]) == 204
    expect ann.get("/shipments?distributor=hanoi").int_at("items.size") == 1
    expect ann.get("/shipments?distributor=other").int_at("items.size") == 0
    expect ann.get("/shipments/INV-1").body
      == `{"distributor":"hanoi","shipped_on":"2026-09-11","lines":[{"item":"SERUM","units":90}]}`
    expect ann.delete("/shipments/INV-1").status() == 204
    expect ann.get("/shipments/INV-1").status() == 404
  })
}

test "a shipment has known items, for a known distributor" {
  with_catalog(ann => {
    expect ship(ann, "INV-1", "nobody", "2026-09-10", [("SERUM", 1)]) == 400
    expect ship(ann, "INV-1", "hanoi", "2026-09-10", [("SOAP", 1)]) == 400
    expect ship(ann, "INV-1", "hanoi", "2026-09-10", [("SERUM", -1)]) == 400
    expect ship(ann, "INV-1", "hanoi", "2026-09-10", []) == 400
    expect ann.get("/shipments").int_at("items.size") == 0
  })
}

test "a line has up to 10 million units, and a day is in the years 2000 to 2199" {
  with_catalog(ann => {
    expect ship(ann, "INV-1", "hanoi", "2199-12-31", [("SERUM", 10_000_000)]) == 204
    expect ship(ann, "INV-1", "hanoi", "2199-12-31", [("SERUM", 10_000_001)]) == 400
    expect ship(ann, "INV-1", "hanoi", "2200-01-01", [("SERUM", 1)]) == 400
    expect ship(ann, "INV-1", "hanoi", "1999-12-31", [("SERUM", 1)]) == 400
  })
}

test "no shipment falls outside its distributor's days, whichever of them changes" {
  with_catalog(ann => {
    expect ship(ann, "INV-1", "hanoi", "2026-08-31", [("SERUM", 1)]) == 409
    expect ship(ann, "INV-1", "hanoi", "2026-09-01", [("SERUM", 1)]) == 204
    later = `{"name":"Hanoi","market":"VN","first_day":"2026-09-02"}`
    expect ann.put("/distributors/hanoi", later).status() == 409

    ended = `{"name":"Hanoi","market":"VN","first_day":"2026-09-01","last_day":"2026-09-30"}`
    save(ann, "/distributors/hanoi", ended)
    expect ship(ann, "INV-2", "hanoi", "2026-10-01", [("SERUM", 1)]) == 409
  })
}

test "opening stock is replaced as a whole" {
  with_catalog(ann => {
    (path, masks) = ("/distributors/hanoi/opening-stock", `{"lines":[{"item":"MASK","units":7}]}`)
    save(ann, path, `{"lines":[{"item":"SERUM","units":5}]}`)
    save(ann, path, masks)
    expect ann.put(path, masks.replace("MASK", "SOAP")).text_at("problems.0.field")
      == "lines[0].item"
    expect ann.get(path).body == masks
    save(ann, path, `{"lines":[]}`)
    expect ann.get(path).int_at("lines.size") == 0
  })
}

test "a shipment or an opening stock reads back with its own lines" {
  with_catalog(ann => {
    add_distributor(ann, "saigon", "VN", "2026-09-01")
    lines = `[{"item":"MASK","units":7}]`
    save(ann, "/distributors/saigon/opening-stock", "\{\"lines\":{lines}}")
    expect ann.get("/distributors/hanoi/opening-stock").json_at("lines") == "[]"

    expect ship(ann, "A", "hanoi", "2026-09-10", [("SERUM", 100)]) == 204
    expect ship(ann, "B", "hanoi", "2026-09-10", [("MASK", 7)]) == 204
    expect ann.get("/shipments/B").json_at("lines") == lines
  })
}

test "a shipment that's sent again after a lost reply counts once" {
  with_catalog(ann => {
    body = `{"distributor":"hanoi","shipped_on":"2026-09-10","lines":[{"item":"SERUM","units":90}]}`
    _ = simulate(only: [:lost_reply], () => ann.put("/shipments/INV-1", body))
    save(ann, "/shipments/INV-1", body)
    expect ann.get("/sell-through").int_at("items.0.summary.supplied") == 90
  })
}

test "versions of a shipment that are sent at once aren't added up or mixed" {
  with_catalog(ann => {
    versions = [("2026-09-10", "SERUM", 100), ("2026-10-10", "MASK", 7)]
    statuses = simulate(only: [], () => tasks.map_index(2, i => {
      (day, item, units) = versions[i]
      ship(ann, "INV-1", "hanoi", day, [(item, units)])
    }))

    expect statuses == [204, 204]
    months = ann.get("/markets/VN/months")
    shipped = (months.int_at("months.0.shipped"), months.int_at("months.1.shipped"))
    expect shipped == (100, 0) or shipped == (0, 7)
  })
}

test "a distributor can't stop before a shipment that's sent at the same time" {
  with_catalog(ann => {
    ended = `{"name":"Hanoi","market":"VN","first_day":"2026-09-01","last_day":"2026-09-30"}`
    statuses = simulate(only: [], () => tasks.map_index(2, i => {
      if i == 0 {
        return ship(ann, "INV-1", "hanoi", "2026-10-01", [("SERUM", 5)])
      }

      ann.put("/distributors/hanoi", ended).status()
    }))

    expect statuses.sorted() == [204, 409]
    supplied = ann.get("/sell-through").int_at("items.0.summary.supplied")
    expect supplied == if statuses[0] == 204 { 5 } else { 0 }
  })
}
