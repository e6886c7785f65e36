// The routes that compare shipments with sales. Each reads one snapshot of the database, and works
// its figures out afresh, so a late report or a correction shows at once.
import error
import json { Json }
import time { YearMonth }
import server/db { Tx }
import server/http
import server/verbs { Verbs }
import ./access { Manager }
import ./fields { Code }
import ./items
import ./loading
import ./markets
import ./monthly { MonthRow }

pub fn add_routes(edit router: http.Router<Text>) {
  router.query("GET /markets/:code/months", show_months)
}

// The month that the figures run to. It has to have ended, or its days to come would be missing.
data AsOf is http.Query { month: YearMonth? }

fn AsOf.checked(self) -> YearMonth {
  latest =
    time.date(Clock.now()).year_month().plus_months(-1) else panic("the clock is past year 0")
  month = @month else latest
  if month > latest { fail fields.invalid("month", "hasn't ended") }
  if month.year < 2000 { fail fields.invalid("month", "is before 2000") }
  month
}

data ItemFilter is http.Query { item: Code? }
data Months is Json { market: Text, months: List<MonthRow> }

fn show_months(
  manager: Manager,
  edit tx: Tx,
  code: Code,
  as_of: AsOf,
  filter: ItemFilter,
) -> Months {
  market = error.found(markets.find(manager, edit tx, code))
  if filter.item is some(sku) and not items.exists(manager, edit tx, sku) {
    fail fields.invalid("item", "isn't known")
  }

  histories = loading.histories(manager, edit tx, code, as_of.checked())
  Months { market: market.code, months: monthly.compare(histories, filter.item) }
}
