// The exporter's catalog of single items, which everything else is counted in.
import json { Json }
import sql { Row }
import server/db { Page, Tx }
import server/http
import server/verbs { Verbs }
import ./access { Login, Manager }
import ./fields { Code, Name, Paging }
import ./problems

pub fn add_routes(edit router: http.Router<Login>) {
  router.read("GET /items", list_items)
  router.change("PUT /items/:sku", put_item)
  router.change("DELETE /items/:sku", delete_item)
}

data Item is Json, Row { sku: Text, name: Text }

fn list_items(manager: Manager, paging: Paging) -> Page<Item> {
  db.page<Item>(access.items(manager), "sku", paging.page())
}

data ItemInput is Json { name: Name }

fn put_item(manager: Manager, edit tx: Tx, sku: Code, input: ItemInput) {
  tx.execute("""
    insert into {access.items(manager)} (sku, name) values ({sku}, {input.name})
    on conflict (sku) do update set name = excluded.name
    """)
}

// Foreign keys refuse this, with 409, while anything has the item in it.
fn delete_item(manager: Manager, edit tx: Tx, sku: Code) {
  tx.must_change("delete from {access.items(manager)} where sku = {sku}")
}

pub fn exists(manager: Manager, edit tx: Tx, sku: Str) -> Bool {
  tx.one<Text>("select sku from {access.items(manager)} where sku = {sku}") is not none
}

// Fails with 400 unless the entries of the request's `list` each name a different, known item.
pub fn check_skus(manager: Manager, edit tx: Tx, list: Str, skus: [Text]) {
  known = tx.all<Text>("select sku from {access.items(manager)} where sku = any({skus})")
  problems.check_codes(list, "item", skus, Set.of(known))
}
