// Why someone asks for a packet, and how long a promise may run.
import time

pub type Purpose = grow | save_seed(due: time.Date)

// A biennial, such as a beet, sets no seed until its second summer.
pub const longest_promise_years = 3

pub fn latest_due(today: time.Date) -> time.Date {
  today.plus_months(12 * longest_promise_years) else today
}
