// Each distributor's own product codes, and the single items that they stand for.
import error
import json { Json }
import sql { Row }
import server/db { Page, Tx }
import server/http { WithSlashes }
import server/verbs { Verbs }
import ./access { Login, Manager }
import ./distributors
import ./fields { Code, Paging }
import ./gift_sets { Content }
import ./items
import ./problems

pub fn add_routes(edit router: http.Router<Login>) {
  router.query("GET /distributors/:distributor/products", list_products)
  router.change("PUT /distributors/:distributor/products/:code*", put_product)
  router.change("DELETE /distributors/:distributor/products/:code*", delete_product)
}

// A distributor chooses these, so they may be in any script, with spaces and slashes.
pub type ProductCode = Text where 1 <= it.char_count() <= 100

data ProductRow is Row { code: Text }
data ContentRow is Row { product: Text, content: Content }
data NewContent is Row { distributor: Text, row: ContentRow }

// The contents of some of a distributor's products, by code.
pub fn contents_of(
  manager: Manager,
  edit tx: Tx,
  distributor: Str,
  codes: [Text],
) -> Map<Text, List<Content>> {
  var contents = Map<Text, List<Content>>()
  for row in tx.all<ContentRow>("""
    select * from {access.contents(manager)}
    where distributor = {distributor} and product = any({codes}) order by product, item
    """) {
    contents.get_or_insert(row.product, []).push(row.content)
  }

  contents
}

// The codes of a distributor's products that hold any of `skus`.
pub fn holding(manager: Manager, edit tx: Tx, distributor: Str, skus: [Text]) -> List<Text> {
  tx.all<Text>("""
    select distinct product from {access.contents(manager)}
    where distributor = {distributor} and item = any({skus})
    """)
}

// Fails with 400 unless a report's lines each name a different one of the distributor's products.
pub fn check_codes(manager: Manager, edit tx: Tx, distributor: Str, codes: [Text]) {
  known = tx.all<Text>("""
    select code from {access.products(manager)} where distributor = {distributor} and code = any({codes})
    """)
  problems.check_codes("lines", "product", codes, Set.of(known))
}

data Product is Json { code: Text, contents: List<Content> }

fn list_products(
  manager: Manager,
  edit tx: Tx,
  distributor: Code,
  paging: Paging,
) -> Page<Product> {
  _ = distributors.get(manager, edit tx, distributor)
  rows = access.products(manager).where("distributor = {distributor}")
  page = tx.page<ProductRow>(rows, "code", paging.page())
  contents = contents_of(manager, edit tx, distributor, page.items.map(row => row.code))
  Page {
    items: page.items.map(row => Product { code: row.code, contents: contents[row.code] }),
    next: page.next,
  }
}

const max_items_in_product = 1000

data ProductInput is Json { contents: List<Content> }

// Reports keep the distributor's codes, so new contents correct every report that has the code.
fn put_product(
  manager: Manager,
  edit tx: Tx,
  distributor: Code,
  code: WithSlashes,
  input: ProductInput,
) {
  _ = distributors.get(manager, edit tx, distributor)
  product = error.check_field("code", ProductCode.of(code.text), "must have 1 to 100 characters")
  if not (1 <= input.contents.sum(content => content.quantity) <= max_items_in_product) {
    fail fields.invalid("contents", "must come to between 1 and {max_items_in_product} items")
  }

  items.check_skus(manager, edit tx, "contents", input.contents.map(content => content.item))

  tx.execute("""
    insert into {access.products(manager)} (distributor, code) values ({distributor}, {product})
    on conflict do nothing
    """)
  tx.execute("""
    delete from {access.contents(manager)} where distributor = {distributor} and product = {product}
    """)
  _ = tx.insert_all(
    access.contents(manager),
    input.contents.map(content => NewContent { distributor, row: ContentRow { product, content } }),
  )
}

// A foreign key refuses this, with 409, while a report has the code.
fn delete_product(manager: Manager, edit tx: Tx, distributor: Code, code: WithSlashes) {
  tx.must_change("""
    delete from {access.products(manager)} where distributor = {distributor} and code = {code.text}
    """)
}
