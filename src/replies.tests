// Helpers that read the figures of the market VN from the server's replies.
import server/scenarios { TestClient }

// One field of every month in its monthly table, as in "10 null 0".
pub fn by_month(client: TestClient, query: Str, field: Str) -> Text {
  reply = client.get("/markets/VN/months?{query}")
  List.filled_by(reply.int_at("months.size"), at => reply.json_at("months.{at}.{field}")).join(" ")
}

// These fields of the summary at `path` in its detail, as in `850 "balanced"`. If that's the
// market's own, the overview has to show the same one, as its first.
pub fn summary(client: TestClient, fields: Str, month: Str? = none, path: Str = "summary") -> Text {
  query = if month is some(name) { "?month={name}" } else { "" }
  detail = client.get("/markets/VN/sell-through{query}")
  if path == "summary" {
    overview = client.get("/sell-through{query}")
    expect overview.json_at("items.0.summary") == detail.json_at("summary")
  }

  fields.words().map(field => detail.json_at("{path}.{field}")).join(" ")
}
