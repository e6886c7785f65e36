import keys
import server/scenarios
import ./scenes { add_manager, save, server_keys, with_server }

with scenarios
with Keys, keys.KeyChecks = server_keys()

test "an item that's sent again is renamed" {
  with_server(() => {
    ann = add_manager("ann")
    save(ann, "/items/SERUM", `{"name":"Serum"}`)
    save(ann, "/items/SERUM", `{"name":"달팽이 세럼"}`)
    expect ann.get("/items").json_at("items") == `[{"sku":"SERUM","name":"달팽이 세럼"}]`
    expect ann.put("/items/SERUM", `{"name":""}`).status() == 400
  })
}
