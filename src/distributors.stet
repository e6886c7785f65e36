// The distributors, who each buy from the exporter and sell in one market.
import error
import json { Json }
import sql { Row }
import time { Date }
import server/db { Page, Tx }
import server/http
import server/verbs { Verbs }
import ./access { Login, Manager }
import ./fields { Code, Day, Name, Paging }
import ./markets

pub fn add_routes(edit router: http.Router<Login>) {
  router.read("GET /distributors", list_distributors)
  router.change("PUT /distributors/:code", put_distributor)
  router.change("DELETE /distributors/:code", delete_distributor)
}

// It owes a report for every day from its first to its last. It has no last day while it trades.
pub data Distributor is Row {
  code: Text,
  name: Text,
  market: Text,
  first_day: Date,
  last_day: Date?,
  transit_days: Int,  // How long its shipments take, unless they have an arrival day of their own.
}

pub Distributor is Json { writes_null = true }

pub fn find(manager: Manager, edit tx: Tx, code: Str) -> Distributor? {
  tx.one<Distributor>("select * from {access.distributors(manager)} where code = {code}")
}

// Fails with 404 if there's no such distributor.
pub fn get(manager: Manager, edit tx: Tx, code: Str) -> Distributor {
  error.found(find(manager, edit tx, code))
}

fn list_distributors(manager: Manager, paging: Paging) -> Page<Distributor> {
  db.page<Distributor>(access.distributors(manager), "code", paging.page())
}

type TransitDays = Int where 0 <= it <= 180

data DistributorInput is Json {
  name: Name,
  market: Code,
  first_day: Day,
  last_day: Day?,
  transit_days: TransitDays = 0,
}

fn put_distributor(manager: Manager, edit tx: Tx, code: Code, input: DistributorInput) {
  market = error.check_field("market", markets.find(manager, edit tx, input.market), "isn't known")
  if input.last_day is some(last_day) and last_day < input.first_day {
    fail fields.invalid("last_day", "is before first_day")
  }

  tx.execute("""
    insert into {access.distributors(manager)} (code, name, market, first_day, last_day, transit_days)
    values ({code}, {input.name}, {market.code}, {input.first_day}, {input.last_day}, {input.transit_days})
    on conflict (code) do update set name = excluded.name, market = excluded.market,
      first_day = excluded.first_day, last_day = excluded.last_day, transit_days = excluded.transit_days
    """)
}

// Foreign keys refuse this, with 409, while anything is recorded for the distributor.
fn delete_distributor(manager: Manager, edit tx: Tx, code: Code) {
  tx.must_change("delete from {access.distributors(manager)} where code = {code}")
}
