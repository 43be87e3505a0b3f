// Following a packet from its gift to the asker's mailbox.
import calls { Edit }
import time
import server/backend { Tx, User }
import server/private_rows { Private }
import ./access
import ./account
import ./rows { Address, Request }
import ./state { State, database }

// How long an asker waits for a packet to be mailed, and then for it to come.
pub const days_to_wait = 21

// Returns the ids of the user's unsent gifts whose other side is disabled. A query that reads the
// accounts can't take `db`, and the page polls it, so this is kept apart from the lists of gifts.
export query with_disabled(user: User) -> List<Text> {
  everyone = database.members()
  gifts = access.unsent_with(database.state(), user)
  gifts.filter(((_, other_id)) => account.is_disabled(everyone, other_id)).map(((id, _)) => id)
}

// Each correction is emailed to the giver.
const max_corrections = 3

pub data Destination { address: Address }

pub fn corrections_left(gift: Request) -> Int { max_corrections - gift.corrections }

export mutation correct_address(
  user: User,
  edit db: State,
  id: Text,
  change: Edit<Destination>,
) -> Destination {
  gift = access.unsent_gift(db, user, id, :asker)
  if corrections_left(gift) <= 0 {
    fail calls.invalid("You've already corrected this address {max_corrections} times.")
  }

  address = access.address(db, user, id) else panic("a request is saved with its address")
  corrected = change.over(Destination { address })
  if corrected.address != address {
    db.addresses.put(id, Private(user.id, corrected.address))
    db.requests.put(id, Request { ..gift, corrections: gift.corrections + 1 })
  }

  corrected
}

export mutation mark_arrived(user: User, edit db: State, edit tx: Tx, id: Text) {
  gift = access.request(db, user, id, :asker)
  if gift.status is :arrived { return }
  if gift.status is not (:mailed | :lost) and access.why_not_unsent(gift.status) is some(reason) {
    fail calls.invalid(reason)
  }

  db.requests.put(id, gift.moved_to(:arrived, tx.now))
}

// Returns the first day that a packet can be reported lost, or none if it isn't in the mail.
pub fn lost_from(gift: Request) -> time.Date? {
  if gift.status is :mailed { time.date(gift.since).plus_days(days_to_wait) } else { none }
}

export mutation report_lost(user: User, edit db: State, edit tx: Tx, id: Text) {
  gift = access.request(db, user, id, :asker)
  if gift.status is :lost { return }
  first_day = lost_from(gift) else fail calls.invalid("That packet isn't in the mail.")
  if time.date(tx.now) < first_day {
    fail calls.invalid("You can report it lost from {days_to_wait} days after it was mailed.")
  }

  db.requests.put(id, gift.moved_to(:lost, tx.now))
}
