// What a branch can legally be. Anything but an office has a price: an answer that it has to give
// whenever it's asked, and a day of each week that's lost to its new duties.
import json { Json }
import ./answers { Answer }
import ./calendar { Weekday, weekday_of }

pub table Classification | label: Str    | oath: Answer?  | lost_day: Weekday? {
  office                 | "an office"   | none           | none
  ship                   | "a ship"      | :at_sea        | :wednesday
  museum                 | "a museum"    | :bronze_age    | :monday
  monastery              | "a monastery" | :contemplation | :friday
  wetland                | "a wetland"   | :migratory     | :thursday
}

pub Classification is Json

claim every it: Classification {
  (it.oath is none) == (it == :office) and (it.lost_day is none) == (it == :office)
}

pub fn Classification.loses(self, day: Int) -> Bool {
  claim result == (@lost_day is some(weekday) and (day - 1 - Int(weekday)) % 5 == 0)

  @lost_day == weekday_of(day)
}

// The next day on which the fax machine can be used.
pub fn Classification.day_after(self, day: Int) -> Int {
  claim result > day and not @loses(result)
  claim every skipped in day + 1..result { @loses(skipped) }

  if @loses(day + 1) { day + 2 } else { day + 1 }
}

expect Classification.office.day_after(2) == 3
expect Classification.ship.day_after(1) == 2 and Classification.ship.day_after(2) == 4
expect Classification.museum.day_after(5) == 7
