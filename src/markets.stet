// The markets that the exporter sells in, such as countries.
import json { Json }
import sql { Row }
import server/db { Page, Tx }
import server/http
import server/verbs { Verbs }
import ./access { Manager }
import ./fields { Code, Name, Paging }

pub fn add_routes(edit router: http.Router<Text>) {
  router.read("GET /markets", list_markets)
  router.change("PUT /markets/:code", put_market)
  router.change("DELETE /markets/:code", delete_market)
}

pub data Market is Json, Row { code: Text, name: Text }

pub fn find(manager: Manager, edit tx: Tx, code: Str) -> Market? {
  tx.one<Market>("select * from {access.markets(manager)} where code = {code}")
}

fn list_markets(manager: Manager, paging: Paging) -> Page<Market> {
  db.page<Market>(access.markets(manager), "code", paging.page())
}

data MarketInput is Json { name: Name }

fn put_market(manager: Manager, edit tx: Tx, code: Code, input: MarketInput) {
  tx.execute("""
    insert into {access.markets(manager)} (code, name) values ({code}, {input.name})
    on conflict (code) do update set name = excluded.name
    """)
}

// A foreign key refuses this, with 409, while the market has a distributor.
fn delete_market(manager: Manager, edit tx: Tx, code: Code) {
  tx.must_change("delete from {access.markets(manager)} where code = {code}")
}
