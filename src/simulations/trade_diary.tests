// Each simulation in this folder makes up one kind of trade, sends it to the whole service, and
// checks the replies against what it knows to have happened. Several write that down in a diary.
import time { Date }

// One day at one distributor, in single items. `sold` is none if no report covers it.
pub data DiaryDay { day: Date, shipped: Int, sold: Int? }

// The days of one item at one distributor.
pub data Diary { distributor: Text, item: Text, opening_stock: Int, days: List<DiaryDay> }

// What its reports leave in stock.
pub fn Diary.held(self) -> Int {
  @opening_stock + @days.sum(each => each.shipped - (each.sold else 0))
}

pub fn Diary.through(self, last_day: Date) -> Diary {
  Diary { ..self, days: @days.filter(each => each.day <= last_day) }
}
