// Finds the part of a program that `--day` asks for.
import time { Date }
import ./syntax { Item }

// Both ends are included.
pub data Dates { first: Date, last: Date }

// Reads "DATE" or "FIRST..LAST".
pub fn Dates.parse(text: Str) -> Dates? {
  (first, last) = text.cut_text("..")
  Dates { first: try Date.parse(first), last: try Date.parse(last else first) }
}

// Some whole days: the dates of the first and the last, and the range of their items.
pub data Span { dates: Dates, start: Size, end: Size } where start < end

// Whether the item at that position would be the first of a day, or there are no more.
pub fn is_between_days(items: [Item], at: Size) -> Bool {
  at == items.size or (at < items.size and items[at] is :day(_))
}

spec fn are_in_order(items: [Item]) -> Bool {
  every at in 0..items.size, later in at + 1..items.size {
    if items[at] is :day(one) and items[later] is :day(other) { one.date < other.date }
  }
}

// Returns none if no day of the program is among those wanted.
pub fn covered(items: [Item], wanted: Dates) -> Span? {
  claim if result is some(span) {
    is_between_days(items, span.start) and is_between_days(items, span.end)
  }

  // It has every day that's wanted, and no other.
  claim if are_in_order(items) {
    every at, item in items {
      if item is :day(day) {
        (wanted.first <= day.date <= wanted.last)
          == (result is some(span) and span.start <= at < span.end)
      }
    }
  }

  start = try items.find_where(item => item is :day(day) and day.date >= wanted.first)
  end = items.find_where(item => item is :day(day) and day.date > wanted.last) else items.size
  if end <= start { return none }

  dates = items[start..end].filter_map(item => if item is :day(day) { day.date } else { none })
  Span { dates: Dates { first: dates[0], last: dates[dates.size - 1] }, start, end }
}
