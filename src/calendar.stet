// Years and their quarters.
import time { Date }

pub type Year = Int where 2000 <= it <= 2999
pub type Quarter = Int where 1 <= it <= 4
pub type QuarterCount = Int where 0 <= it <= 4

pub const all_quarters: [Quarter; 4] = [1, 2, 3, 4]

pub fn quarter_of(day: Date) -> Quarter {
  claim 3 * result - 2 <= day.month <= 3 * result

  (Int(day.month) + 2) / 3
}

// A quarter has ended once its last day is over.
pub fn quarters_ended(year: Year, today: Date) -> QuarterCount {
  claim every quarter in 1..=4 {
    (quarter <= result) == (today.year > year or (today.year == year and today.month > 3 * quarter))
  }

  if today.year > year { 4 } else if today.year < year { 0 } else { quarter_of(today) - 1 }
}
