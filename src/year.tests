// Helpers for scenes that are set in the market VN in 2026. They take a day without its year, as in
// "12-31".
import server/scenarios { TestClient }
import ./replies
import ./scenes {
  add_distributor, put_distributor, report, save, set_opening_stock, ship, with_catalog,
}

// A report's first day, its last day, and the serums that it sold.
pub type Sales = (Str, Str, Int)

// Both of these sell 10 serums a day, but the second stops on 16 December.
pub const steady: List<Sales> = [("01-01", "09-30", 2730), ("10-01", "12-31", 920)]
pub const steady_but_late: List<Sales> = [("01-01", "09-30", 2730), ("10-01", "12-16", 770)]

// Runs a scene in which hanoi has traded since January, with these shipments, reports and opening
// stock of serums. A shipment's day is also its reference.
pub fn with_year(
  shipments: [(Str, Int)],
  reports: [Sales],
  scene: fn(TestClient),
  opening_stock: Int = 0,
  transit_days: Int = 0,
) {
  with_catalog(ann => {
    sign(ann, "hanoi", "01-01", if opening_stock > 0 { [("SERUM", opening_stock)] } else { [] })
    for (day, units) in shipments {
      expect ship(ann, day, "hanoi", "2026-{day}", [("SERUM", units)]) == 204
    }

    for (first_day, last_day, units) in reports {
      expect report(ann, "hanoi", "2026-{first_day}", "2026-{last_day}", [("S1", units)]) == 204
    }

    if transit_days > 0 { expect put_distributor(ann, "hanoi", transit_days) == 204 }
    scene(ann)
  })
}

// Adds or replaces a distributor that opens with `stock` on this day. It also sells a mask as M1.
pub fn sign(client: TestClient, code: Str, day: Str, stock: [(Str, Int)]) {
  add_distributor(client, code, "VN", "2026-{day}")
  save(client, "/distributors/{code}/products/M1", `{"contents":[{"item":"MASK","quantity":1}]}`)
  set_opening_stock(client, code, stock)
}

// These fields of one of December's summaries. Where both are listed, masks come before serums.
pub fn december(client: TestClient, path: Str, fields: Str) -> Text {
  replies.summary(client, fields, "2026-12", path)
}

// The fields that are most often read together.
pub const estimated: Str = "estimated_sold stock weeks_of_stock status"
pub const pace: Str = "weekly_sales stock weeks_of_stock status"
pub const flagged: Str = "coverage_percent stock weeks_of_stock status"
