// What the exporter supplies to distributors, in single items.
import error
import json { Json }
import sql { Row }
import time { Date }
import server/db { Page, Tx }
import server/http
import server/verbs { Verbs }
import ./access { Login, Manager }
import ./distributors
import ./fields { Code, Day, Paging, Units }
import ./items

pub fn add_routes(edit router: http.Router<Login>) {
  router.read("GET /shipments", list_shipments)
  router.query("GET /shipments/:reference", show_shipment)
  router.change("PUT /shipments/:reference", put_shipment)
  router.change("DELETE /shipments/:reference", delete_shipment)
  router.query("GET /distributors/:distributor/opening-stock", show_opening_stock)
  router.change("PUT /distributors/:distributor/opening-stock", put_opening_stock)
}

data Line is Json, Row { item: Code, units: Units }

// ## Shipments

data Heading is Json, Row { reference: Text, distributor: Text, shipped_on: Date, arrival: Date }

// Every shipment, with its arrival day. That isn't stored, so it follows a change of transit days.
fn with_arrivals(manager: Manager) -> sql.Rows<Heading> {
  """
    select reference, shipment.distributor, shipped_on,
      coalesce(arrives_on, shipped_on + transit_days) as arrival
    from {access.shipments(manager)} join {access.distributors(manager)} on code = shipment.distributor
    """
}

pub data DatedLine is Row { shipped_on: Date, arrival: Date, item: Text, units: Int }

// Every line of a distributor's shipments, with the days that it leaves and arrives on.
pub fn lines_to(manager: Manager, distributor: Str) -> sql.Rows<DatedLine> {
  """
    select shipped_on, arrival, item, units
    from {with_arrivals(manager)} heading join {access.shipment_lines(manager)} on shipment_line.shipment = reference
    where distributor = {distributor}
    """
}

data Filter is http.Query { distributor: Code? }

fn list_shipments(manager: Manager, filter: Filter, paging: Paging) -> Page<Heading> {
  var rows = with_arrivals(manager)
  if filter.distributor is some(code) { rows = rows.where("distributor = {code}") }
  db.page<Heading>(rows, "shipped_on, reference", paging.page())
}

data Shipment { distributor: Code, shipped_on: Day, arrives_on: Day?, lines: List<Line> }
Shipment is Json { writes_null = true }

data ShipmentLine is Row { shipment: Text, line: Line }
data Destination is Row { distributor: Code, shipped_on: Day, arrives_on: Day? }

fn show_shipment(manager: Manager, edit tx: Tx, reference: Code) -> Shipment {
  found = error.found(tx.one<Destination>("""
    select * from {access.shipments(manager)} where reference = {reference}
    """))
  lines = tx.all<Line>("""
    select * from {access.shipment_lines(manager)} where shipment = {reference} order by item
    """)
  Shipment {
    distributor: found.distributor,
    shipped_on: found.shipped_on,
    arrives_on: found.arrives_on,
    lines,
  }
}

// This replaces any shipment that has the reference, so sending one again doesn't count it twice.
fn put_shipment(manager: Manager, edit tx: Tx, reference: Code, shipment: Shipment) {
  distributor = error.check_field(
    "distributor",
    distributors.find(manager, edit tx, shipment.distributor),
    "isn't known",
  )
  if shipment.arrives_on is some(arrives_on) and arrives_on < shipment.shipped_on {
    fail fields.invalid("arrives_on", "is before shipped_on")
  }

  if shipment.lines.is_empty() { fail fields.invalid("lines", "can't be empty") }
  items.check_skus(manager, edit tx, "lines", shipment.lines.map(line => line.item))

  tx.execute("""
    insert into {access.shipments(manager)} (reference, distributor, shipped_on, arrives_on)
    values ({reference}, {distributor.code}, {shipment.shipped_on}, {shipment.arrives_on})
    on conflict (reference) do update
    set distributor = excluded.distributor, shipped_on = excluded.shipped_on, arrives_on = excluded.arrives_on
    """)
  tx.execute("delete from {access.shipment_lines(manager)} where shipment = {reference}")
  lines = shipment.lines.map(line => ShipmentLine { shipment: reference, line })
  _ = tx.insert_all(access.shipment_lines(manager), lines)
}

fn delete_shipment(manager: Manager, edit tx: Tx, reference: Code) {
  tx.must_change("delete from {access.shipments(manager)} where reference = {reference}")
}

// ## Opening stock
// What a distributor already held on its first day. It's kept apart from shipments, so that it
// doesn't look like growth.

data OpeningStock is Json { lines: List<Line> }
data OpeningLine is Row { distributor: Text, line: Line }

fn show_opening_stock(manager: Manager, edit tx: Tx, distributor: Code) -> OpeningStock {
  _ = distributors.get(manager, edit tx, distributor)
  lines = tx.all<Line>("""
    select * from {access.opening_stock(manager)} where distributor = {distributor} order by item
    """)
  OpeningStock { lines }
}

fn put_opening_stock(manager: Manager, edit tx: Tx, distributor: Code, stock: OpeningStock) {
  _ = distributors.get(manager, edit tx, distributor)
  items.check_skus(manager, edit tx, "lines", stock.lines.map(line => line.item))
  tx.execute("delete from {access.opening_stock(manager)} where distributor = {distributor}")
  lines = stock.lines.map(line => OpeningLine { distributor, line })
  _ = tx.insert_all(access.opening_stock(manager), lines)
}
