// Reads distributors' histories from the database. A large market's don't all fit in memory, so
// each is read by itself, for the caller to sum up before it reads the next.
part loading/months, loading/balances, loading/waiting_days

import sql { Row }
import time { Date, YearMonth }
import server/db { Tx }
import ./access { Manager }
import ./distributors { Distributor }
import ./gift_sets { ItemUnits, units_of }
import ./history { History, Month }
import ./ledgers { Ledger }
import ./periods { Period }
import ./products
import ./shipments
import ./stock
import ./waiting

// A market's distributors that had begun trading by the end of `through`.
pub fn distributors_begun(
  manager: Manager,
  edit tx: Tx,
  market: Str,
  through: YearMonth,
) -> List<Distributor> {
  tx.all<Distributor>("""
    select * from {access.distributors(manager)}
    where market = {market} and first_day <= {through.last_day()} order by code
    """)
}

// Returns none for a distributor that stopped before the end of `through`, since its leftover stock
// isn't its market's.
pub fn history_if_trading(
  manager: Manager,
  edit tx: Tx,
  distributor: Distributor,
  through: YearMonth,
) -> History? {
  claim if succeeds {
    (result is none) == (distributor.last_day is some(day) and day < through.last_day())
  }

  if distributor.last_day is some(last_day) and last_day < through.last_day() { return none }
  Source(manager, edit tx, distributor, through).history(edit tx)
}

// Just the months of its history, even if it has stopped.
pub fn all_months(
  manager: Manager,
  edit tx: Tx,
  distributor: Distributor,
  through: YearMonth,
) -> List<Month> {
  Source(manager, edit tx, distributor, through).months(edit tx)
}

// ## One distributor's records

// Whose records to read, up to which day, and for which caller.
data Source {
  manager: read Manager,
  distributor: Str,
  trading: Period,        // Its days, up to the end of the month that was asked about.
  reports: List<Period>,  // Those that begin on one of them, in order.
}

fn Source.new(
  manager: Manager,
  edit tx: Tx,
  distributor: Distributor,
  through: YearMonth,
) -> Source {
  trading = trading_days(distributor, through)
  reports = tx.all<Period>("""
    select * from {access.reports(manager)}
    where distributor = {distributor.code} and first_day <= {trading.last_day} order by first_day
    """)
  Source { manager, distributor: distributor.code, trading, reports }
}

fn trading_days(distributor: Distributor, through: YearMonth) -> Period {
  last_day = min(distributor.last_day else through.last_day(), through.last_day())
  Period { first_day: distributor.first_day, last_day }
}

fn Source.last_month(self) -> YearMonth { @trading.last_day.year_month() }

fn Source.history(self, edit tx: Tx) -> History {
  opening_stock = @opening_stock(edit tx)
  months = @months(edit tx)
  missing = @trading.runs_outside(@reports)
  next_arrivals = @next_arrivals(edit tx)
  History {
    distributor: @distributor,
    arrived_since_reports: match missing.last() {
      some(run) if run.last_day == @trading.last_day => @arrived_in(edit tx, run)
      else => ItemUnits()
    },
    waiting_days: @waiting_days(edit tx, low_items(opening_stock, months, next_arrivals.keys())),
    ledger: @ledger(edit tx),
    opening_stock,
    months,
    missing,
    next_arrivals,
  }
}

data ItemTotal is Row { item: Text, units: Int }

fn Source.opening_stock(self, edit tx: Tx) -> ItemUnits {
  rows = tx.all<ItemTotal>(
    "select * from {access.opening_stock(@manager)} where distributor = {@distributor}"
  )
  Map.of(rows, row => (row.item, row.units))
}

fn Source.arrived_in(self, edit tx: Tx, days: Period) -> ItemUnits {
  rows = tx.all<ItemTotal>("""
    select item, sum(units)::bigint as units
    from {shipments.lines_to(@manager, @distributor)} line
    where arrival between {days.first_day} and {days.last_day}
    group by item
    """)
  Map.of(rows, row => (row.item, row.units))
}

data Due is Row { item: Text, arrival: Date }

// For each item that's in transit at the history's end, the first day that any of it arrives.
fn Source.next_arrivals(self, edit tx: Tx) -> Map<Text, Date> {
  rows = tx.all<Due>("""
    select item, min(arrival) as arrival
    from {shipments.lines_to(@manager, @distributor)} line
    where shipped_on <= {@trading.last_day} and arrival > {@trading.last_day} and units > 0
    group by item
    """)
  Map.of(rows, row => (row.item, row.arrival))
}
