import keys
import server/scenarios
import ./scenes { add_manager, save, server_keys, with_server }

with scenarios
with Keys, keys.KeyChecks = server_keys()

test "a distributor needs a known market, and days that make sense" {
  with_server(() => {
    ann = add_manager("ann")
    body = `{"name":"Hanoi Beauty","market":"VN","first_day":"2026-09-01"}`
    expect ann.put("/distributors/hanoi", body).text_at("problems.0.field") == "market"

    save(ann, "/markets/VN", `{"name":"Vietnam"}`)
    ends_early = body.replace("}", `,"last_day":"2026-08-31"}`)
    expect ann.put("/distributors/hanoi", ends_early).text_at("problems.0.field") == "last_day"
    expect ann.put("/distributors/hanoi", body.replace("2026", "0026")).status() == 400

    save(ann, "/distributors/hanoi", body)
    expect ann.get("/distributors").json_at("items.0.last_day") == "null"
    save(ann, "/distributors/hanoi", body.replace("}", `,"last_day":"2026-09-01"}`))
    expect ann.get("/distributors").text_at("items.0.last_day") == "2026-09-01"
  })
}

test "a market can't be deleted while it has a distributor" {
  with_server(() => {
    ann = add_manager("ann")
    save(ann, "/markets/VN", `{"name":"Vietnam"}`)
    save(ann, "/distributors/hanoi", `{"name":"Hanoi","market":"VN","first_day":"2026-09-01"}`)
    expect ann.delete("/markets/VN").status() == 409
    expect ann.delete("/distributors/hanoi").status() == 204
    expect ann.delete("/markets/VN").status() == 204
    expect ann.get("/markets").int_at("items.size") == 0
  })
}

test "deleting a distributor, a market or an item leaves the others" {
  with_server(() => {
    ann = add_manager("ann")
    save(ann, "/markets/VN", `{"name":"Vietnam"}`)
    for (list, body) in [
      ("/items", `{"name":"Item"}`),
      ("/markets", `{"name":"Market"}`),
      ("/distributors", `{"name":"Shop","market":"VN","first_day":"2026-09-01"}`),
    ] {
      save(ann, "{list}/A", body)
      save(ann, "{list}/C", body)
      others = ann.get(list).body
      save(ann, "{list}/B", body)
      expect ann.delete("{list}/B").status() == 204
      expect ann.get(list).body == others
    }
  })
}

test "a market's limits are 6 and 26 weeks unless it sets them" {
  with_server(() => {
    ann = add_manager("ann")
    save(ann, "/markets/VN", `{"name":"Vietnam","short_below_weeks":1,"overstocked_above_weeks":2}`)
    save(ann, "/markets/VN", `{"name":"Vietnam"}`)
    expect ann.get("/markets").json_at("items.0")
      == `{"code":"VN","name":"Vietnam","short_below_weeks":6,"overstocked_above_weeks":26}`
  })
}
