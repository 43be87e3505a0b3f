// Following a packet from its gift to the asker's mailbox.
import calls
import time
import server/backend { Tx, User }
import ./access
import ./rows { Request }
import ./state { State }

// How long an asker waits for a packet to be mailed, and then for it to come.
pub const days_to_wait = 21

export mutation mark_arrived(user: User, edit db: State, edit tx: Tx, id: Text) {
  gift = access.request(db, user, id, :asker)
  if gift.status is :arrived { return }
  if not gift.status.counts_as_given() { fail calls.invalid("That packet hasn't been given.") }
  db.requests.put(id, gift.moved_to(:arrived, tx.now))
}

// Returns the first day that a packet can be reported lost, or none if it isn't in the mail.
pub fn lost_from(gift: Request) -> time.Date? {
  if gift.status is :mailed { time.date(gift.since).plus_days(days_to_wait) } else { none }
}

export mutation report_lost(user: User, edit db: State, edit tx: Tx, id: Text) {
  gift = access.request(db, user, id, :asker)
  if gift.status is :lost { return }
  first_day = lost_from(gift) else fail calls.invalid("That packet isn't in the mail.")
  if time.date(tx.now) < first_day {
    fail calls.invalid("You can report it lost from {days_to_wait} days after it was mailed.")
  }

  db.requests.put(id, gift.moved_to(:lost, tx.now))
}
