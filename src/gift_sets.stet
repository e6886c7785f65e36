// Turns the products that a distributor sells into the exporter's single items. A product is a list
// of contents, so a single item is just a gift set of one.
import json { Json }
import sql { Row }
import ./fields { Code }

pub type Quantity = Int where 1 <= it <= 1000

pub data Content is Json, Row { item: Code, quantity: Quantity }

// Units of single items, by SKU. An item that isn't listed has none.
pub type ItemUnits = Map<Text, Int>

pub fn units_of(totals: ItemUnits, item: Str) -> Int { totals.get(item) else 0 }

spec fn quantity_of(contents: [Content], item: Str) -> Int {
  contents.sum(content => if content.item == item { content.quantity } else { 0 })
}

// Adds the items in `sold` units of one product to `totals`.
pub fn unpack(edit totals: ItemUnits, contents: [Content], sold: Size) {
  // Each item goes up by exactly what those products hold of it, so no other item changes.
  claim every item: Text {
    units_of(totals, item) == units_of(old totals, item) + sold * quantity_of(contents, item)
  }

  for at, content in contents {
    invariant every item: Text {
      units_of(totals, item)
        == units_of(old totals, item) + sold * quantity_of(contents[..at], item)
    }

    totals.get_or_insert(content.item, 0) += sold * content.quantity
  }
}

test "gift sets and single items add up" {
  var totals = ItemUnits()
  unpack(
    edit totals,
    [Content { item: "SERUM", quantity: 1 }, Content { item: "MASK", quantity: 5 }],
    10,
  )
  unpack(edit totals, [Content { item: "MASK", quantity: 1 }], 7)
  expect totals == Map.of_pairs([("SERUM", 10), ("MASK", 57)])
  expect units_of(totals, "CREAM") == 0
}
