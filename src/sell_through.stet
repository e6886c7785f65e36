// The routes that compare shipments with sales. Each reads one snapshot of the database, and works
// its figures out afresh, so a late report or a correction shows at once.
import error
import json { Json }
import time { YearMonth }
import server/db { Tx }
import server/http
import server/verbs { Verbs }
import ./access { Login, Manager }
import ./bookkeeping { Book }
import ./fields { Code, Paging }
import ./items
import ./loading
import ./markets { Market }
import ./monthly { MonthRow }
import ./periods { Period }
import ./summaries { Summary }

pub fn add_routes(edit router: http.Router<Login>) {
  // A long history of thousands of items takes more than a request's usual share.
  router.with(http.Options { cpu: 10s, memory: 1 << 30, time_limit: 2m }, group => {
    group.query("GET /sell-through", list_markets)
    group.query("GET /markets/:code/sell-through", show_market)
    group.query("GET /markets/:code/months", show_months)
  })
}

// The month that the figures run to. It has to have ended, or its days to come would be missing.
data AsOf is http.Query { month: YearMonth? }

fn AsOf.checked(self) -> YearMonth {
  latest =
    time.date(Clock.now()).year_month().plus_months(-1) else panic("the clock is past year 0")
  month = @month else latest
  if month > latest { fail fields.invalid("month", "hasn't ended") }
  if month.year < 2000 { fail fields.invalid("month", "is before 2000") }
  month
}

fn books_of(manager: Manager, edit tx: Tx, market: Str, through: YearMonth) -> List<Book> {
  loading.distributors_begun(manager, edit tx, market, through).filter_map(distributor => {
    history = try loading.history_if_trading(manager, edit tx, distributor, through)
    bookkeeping.book(history, through)
  })
}

data MarketRow { market: Text, name: Text, summary: Summary }
data Overview { month: YearMonth, recent_period: Period, items: List<MarketRow>, next: Text? }
Overview is Json { writes_null = true }

fn list_markets(manager: Manager, edit tx: Tx, as_of: AsOf, paging: Paging) -> Overview {
  month = as_of.checked()
  page = tx.page<Market>(access.markets(manager), "code", paging.page())
  rows = page.items.map(market => {
    books = books_of(manager, edit tx, market.code, month)
    summary = summaries.summarize(books, none, market.limits(), :days_owed)
    MarketRow { market: market.code, name: market.name, summary }
  })

  Overview { month, recent_period: bookkeeping.recent_period(month), items: rows, next: page.next }
}

data DistributorRow { distributor: Text, missing_reports: List<Period>, summary: Summary }
data ItemRow { item: Text, summary: Summary }

data MarketDetail is Json {
  market: Text,
  month: YearMonth,
  recent_period: Period,
  summary: Summary,
  distributors: List<DistributorRow>,
  items: List<ItemRow>,
}

fn show_market(manager: Manager, edit tx: Tx, code: Code, as_of: AsOf) -> MarketDetail {
  market = error.found(markets.find(manager, edit tx, code))
  (month, limits) = (as_of.checked(), market.limits())
  books = books_of(manager, edit tx, code, month)
  skus = Set.of(books.flat_map(book => book.items.keys())).keys().sorted()
  MarketDetail {
    market: market.code,
    month,
    recent_period: bookkeeping.recent_period(month),
    summary: summaries.summarize(books, none, limits, :days_owed),
    distributors: books.map(book => DistributorRow {
      distributor: book.distributor,
      missing_reports: book.missing,
      summary: summaries.summarize([book], none, limits, :whole_period),
    }),
    items: skus.map(sku => ItemRow {
      item: sku,
      summary: summaries.summarize(books, sku, limits, :days_owed),
    }),
  }
}

data ItemFilter is http.Query { item: Code? }
data Months is Json { market: Text, months: List<MonthRow> }

fn show_months(
  manager: Manager,
  edit tx: Tx,
  code: Code,
  as_of: AsOf,
  filter: ItemFilter,
) -> Months {
  market = error.found(markets.find(manager, edit tx, code))
  if filter.item is some(sku) and not items.exists(manager, edit tx, sku) {
    fail fields.invalid("item", "isn't known")
  }

  through = as_of.checked()
  entries = loading.distributors_begun(manager, edit tx, code, through).flat_map(distributor => {
    monthly.entries_of(loading.all_months(manager, edit tx, distributor, through), filter.item)
  })

  Months { market: market.code, months: monthly.compare(entries) }
}
