import keys
import server/scenarios
import ./scenes { add_distributor, save, server_keys, with_catalog }

with scenarios
with Keys, keys.KeyChecks = server_keys()

test "a distributor's code may be any text, and its contents can be corrected" {
  with_catalog(ann => {
    path = "/distributors/hanoi/products/{"Tết 1/2".percent_encode()}"
    save(ann, path, `{"contents":[{"item":"SERUM","quantity":2}]}`)
    save(ann, path, `{"contents":[{"item":"MASK","quantity":3}]}`)
    expect ann.get("/distributors/hanoi/products").json_at("items.2")
      == `{"code":"Tết 1/2","contents":[{"item":"MASK","quantity":3}]}`
    expect ann.delete(path).status() == 204
    expect ann.get("/distributors/hanoi/products").int_at("items.size") == 2
    expect ann.get("/distributors/nobody/products").status() == 404
  })
}

test "a product holds known items, each listed once" {
  with_catalog(ann => {
    path = "/distributors/hanoi/products/GIFT"
    (mask, soap) = (`{"item":"MASK","quantity":1}`, `{"item":"SOAP","quantity":1}`)
    refused = ann.put(path, "\{\"contents\":[{mask},{soap},{mask}]}")
    expect refused.status() == 400
    expect refused.json_at("problems.0") == `{"field":"contents[1].item","reason":"isn't known"}`
    expect refused.json_at("problems.1")
      == `{"field":"contents[2].item","reason":"is listed twice"}`
    expect ann.put(path, `{"contents":[]}`).text_at("problems.0.field") == "contents"

    none_of_it = ann.put(path, `{"contents":[{"item":"MASK","quantity":0}]}`)
    expect none_of_it.json_at("problems.0")
      == `{"field":"contents[0].quantity","reason":"must be 1 to 1000"}`
    expect ann.get("/distributors/hanoi/products").int_at("items.0.contents.size") == 2
    expect ann.delete("/items/MASK").status() == 409
  })
}

test "deleting a code leaves another distributor's alone" {
  with_catalog(ann => {
    add_distributor(ann, "saigon", "VN", "2026-09-01")
    expect ann.delete("/distributors/hanoi/products/GIFT").status() == 204
    expect ann.get("/distributors/hanoi/products").int_at("items.size") == 1
    expect ann.get("/distributors/saigon/products").int_at("items.size") == 2
  })
}

test "a product holds up to 1,000 items in all" {
  with_catalog(ann => {
    path = "/distributors/hanoi/products/CASE"
    body = `{"contents":[{"item":"MASK","quantity":999},{"item":"SERUM","quantity":1}]}`
    save(ann, path, body)
    expect ann.put(path, body.replace("999", "1000")).text_at("problems.0.field") == "contents"
  })
}
