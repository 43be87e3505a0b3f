// Why someone asks for a packet, and how long a promise may run.
import time

pub type Purpose = grow | save_seed(due: time.Date)

// Seed takes time to grow, so a promise is neither due nor kept sooner than this after its gift.
pub const days_to_grow = 60

// A biennial, such as a beet, sets no seed until its second summer.
pub const longest_promise_years = 3

// Returned seed has to stay listed this long, or be shared, for its promise to stay kept.
pub const days_to_stay_listed = 90

pub fn is_too_close(day: time.Date, gift_day: time.Date) -> Bool {
  time.days_between(gift_day, day) < days_to_grow
}

pub fn latest_due(today: time.Date) -> time.Date {
  // It's the same day three years on, or the 28th for a February 29th.
  claim if today.year <= 9996 {
    (result.year - 3, result.month) == (Int(today.year), today.month)
      and result.day == if (today.month, today.day) == (2, 29) { 28 } else { today.day }
  }

  today.plus_months(12 * longest_promise_years) else today
}

// The date that a form suggests: the end of the first November that's a whole season away.
pub fn usual_due(today: time.Date) -> time.Date {
  time.Date.of(if today.month <= 5 { today.year } else { today.year + 1 }, 11, 30) else today
}

expect [5, 6].map(month => "{usual_due(time.Date { year: 2027, month, day: 1 })}")
  == ["2027-11-30", "2028-11-30"]
