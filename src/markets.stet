// The markets that the exporter sells in, such as countries.
import json { Json }
import sql { Row }
import server/db { Page, Tx }
import server/http
import server/verbs { Verbs }
import ./access { Login, Manager }
import ./fields { Code, Name, Paging }
import ./flags { Limits, WeekLimit }

pub fn add_routes(edit router: http.Router<Login>) {
  router.read("GET /markets", list_markets)
  router.change("PUT /markets/:code", put_market)
  router.change("DELETE /markets/:code", delete_market)
}

pub data Market is Json, Row {
  code: Text,
  name: Text,
  short_below_weeks: WeekLimit,
  overstocked_above_weeks: WeekLimit,
}

pub fn Market.limits(self) -> Limits {
  Limits {
    short_below_weeks: @short_below_weeks,
    overstocked_above_weeks: @overstocked_above_weeks,
  }
}

pub fn find(manager: Manager, edit tx: Tx, code: Str) -> Market? {
  tx.one<Market>("select * from {access.markets(manager)} where code = {code}")
}

fn list_markets(manager: Manager, paging: Paging) -> Page<Market> {
  db.page<Market>(access.markets(manager), "code", paging.page())
}

data MarketInput is Json {
  name: Name,
  short_below_weeks: WeekLimit = 6,
  overstocked_above_weeks: WeekLimit = 26,
}

fn put_market(manager: Manager, edit tx: Tx, code: Code, input: MarketInput) {
  if input.short_below_weeks > input.overstocked_above_weeks {
    fail fields.invalid("short_below_weeks", "is more than overstocked_above_weeks")
  }

  tx.execute("""
    insert into {access.markets(manager)} (code, name, short_below_weeks, overstocked_above_weeks)
    values ({code}, {input.name}, {input.short_below_weeks}, {input.overstocked_above_weeks})
    on conflict (code) do update set name = excluded.name,
      short_below_weeks = excluded.short_below_weeks,
      overstocked_above_weeks = excluded.overstocked_above_weeks
    """)
}

// A foreign key refuses this, with 409, while the market has a distributor.
fn delete_market(manager: Manager, edit tx: Tx, code: Code) {
  tx.must_change("delete from {access.markets(manager)} where code = {code}")
}
