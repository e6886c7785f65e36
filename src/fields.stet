// Types that several routes read, with the limits that are checked as a request comes in.
import error
import time { Date }
import server/owned

// The exporter's own name for an item, a market, a distributor or a shipment. It's safe in a path.
pub type Code = Text where is_code(it), "must be 1 to 64 letters, digits, dots, - or _"

pub type Name = Text where 1 <= it.char_count() <= 200

// The range catches a mistyped year, which would otherwise add centuries of missing reports.
pub type Day = Date where 2000 <= it.year <= 2199, "must be in the years 2000 to 2199"

// The units on one line of a shipment or a report.
pub type Units = Int where 0 <= it <= 10_000_000

// Reads a list's `after` and `limit` from the query string.
pub type Paging = owned.Wanted<100>

// A 400 that names the field at fault.
pub fn invalid(field: Str, take reason: error.Sentence) -> error.Error {
  error.with_field(error.bad_request(reason), field)
}

fn is_code(text: Str) -> Bool {
  1 <= text.size <= 64
    and not text.starts_with(".")
    and text.bytes.all(byte => byte.is_letter() or byte.is_digit() or byte is '.' | '-' | '_')
}

expect is_code("SERUM-30.v2") and not is_code("") and not is_code("..") and not is_code("a/b")
