import keys
import server/scenarios
import ./scenes { save, server_keys, ship, with_catalog }

with scenarios
with Keys, keys.KeyChecks = server_keys()

test "a shipment that's sent again replaces the first" {
  with_catalog(ann => {
    expect ship(ann, "INV-1", "hanoi", "2026-09-10", [("SERUM", 100), ("MASK", 50)]) == 204
    expect ship(ann, "INV-1", "hanoi", "2026-09-11", [("SERUM", 90)]) == 204
    expect ann.get("/shipments?distributor=hanoi").int_at("items.size") == 1
    expect ann.get("/shipments?distributor=other").int_at("items.size") == 0
    expect ann.get("/shipments/INV-1").body
      == `{"distributor":"hanoi","shipped_on":"2026-09-11","lines":[{"item":"SERUM","units":90}]}`
    expect ann.delete("/shipments/INV-1").status() == 204
    expect ann.get("/shipments/INV-1").status() == 404
  })
}

test "a shipment has known items, for a known distributor" {
  with_catalog(ann => {
    expect ship(ann, "INV-1", "nobody", "2026-09-10", [("SERUM", 1)]) == 400
    expect ship(ann, "INV-1", "hanoi", "2026-09-10", [("SOAP", 1)]) == 400
    expect ship(ann, "INV-1", "hanoi", "2026-09-10", [("SERUM", -1)]) == 400
    expect ship(ann, "INV-1", "hanoi", "2026-09-10", []) == 400
    expect ann.get("/shipments").int_at("items.size") == 0
  })
}

test "no shipment falls outside its distributor's days, whichever of them changes" {
  with_catalog(ann => {
    expect ship(ann, "INV-1", "hanoi", "2026-08-31", [("SERUM", 1)]) == 409
    expect ship(ann, "INV-1", "hanoi", "2026-09-01", [("SERUM", 1)]) == 204
    later = `{"name":"Hanoi","market":"VN","first_day":"2026-09-02"}`
    expect ann.put("/distributors/hanoi", later).status() == 409

    ended = `{"name":"Hanoi","market":"VN","first_day":"2026-09-01","last_day":"2026-09-30"}`
    save(ann, "/distributors/hanoi", ended)
    expect ship(ann, "INV-2", "hanoi", "2026-10-01", [("SERUM", 1)]) == 409
  })
}

test "opening stock is replaced as a whole" {
  with_catalog(ann => {
    (path, masks) = ("/distributors/hanoi/opening-stock", `{"lines":[{"item":"MASK","units":7}]}`)
    save(ann, path, `{"lines":[{"item":"SERUM","units":5}]}`)
    save(ann, path, masks)
    expect ann.get(path).body == masks
    save(ann, path, `{"lines":[]}`)
    expect ann.get(path).int_at("lines.size") == 0
  })
}
