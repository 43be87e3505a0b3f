// Calling off a gift that hasn't been sent.
import calls { Seen }
import time
import server/backend { Tx, User }
import ./access
import ./account
import ./delivery { days_to_wait }
import ./listings
import ./promises
import ./records
import ./rows { CallOff, Promise, Request }
import ./state { State }
import ./stock

// Returns why neither side can call off this unsent gift, or none if its giver can.
pub fn refusal(db: State, id: Str) -> Text? {
  is_kept = db.promises.get(id)?.outcome is some(:kept(_))
  if is_kept {
    "Its promise has been kept, so the gift can't be called off."
  } else {
    none
  }
}

// Returns the first day that an asker has waited long enough. A gift that an earlier release saved
// has no such day.
pub fn askers_first_day(gift: Request) -> time.Date? {
  time.date(try gift.given_at).plus_days(days_to_wait)
}

// Returns why its asker can't call off this unsent gift today, or none if they can.
pub fn askers_refusal(
  db: State,
  id: Str,
  gift: Request,
  is_giver_disabled: Bool,
  today: time.Date,
) -> Text? {
  if refusal(db, id) is some(reason) { return reason }
  if is_giver_disabled { return none }
  first_day = askers_first_day(gift) else return "Only its giver can call off this gift."
  if today < first_day {
    "You can call it off from {days_to_wait} days after the gift."
  } else {
    none
  }
}

export mutation by_asker(user: User, edit db: State, edit tx: Tx, id: Text) {
  gift = access.unsent_gift(db, user, id, :asker)
  is_giver_disabled = account.is_disabled(tx.members, gift.giver_id)
  if askers_refusal(db, id, gift, is_giver_disabled, time.date(tx.now)) is some(reason) {
    fail calls.invalid(reason)
  }

  call_off(edit db, id, gift, :by_asker, tx.now)
}

// What a giver is told before they call off a gift. If it changes, they're asked to look again.
pub data Stakes {
  key id: Text,
  put_back_refusal: Text?,
  holds_promise: Bool,  // whether their own promise would be open again without this packet
}

pub fn Stakes.new(db: State, id: Str, gift: Request, today: time.Date) -> Stakes {
  Stakes {
    id,
    put_back_refusal: listings.put_back_refusal(db, gift.listing_id),
    holds_promise: promises.would_reopen(db, gift.listing_id, 1, today),
  }
}

export mutation by_giver(
  user: User,
  edit db: State,
  edit tx: Tx,
  seen: Seen<Stakes>,
  puts_back: Bool,
) {
  id = seen.value.id
  gift = access.unsent_gift(db, user, id, :giver)
  if refusal(db, id) is some(reason) { fail calls.invalid(reason) }
  stakes = Stakes(db, id, gift, time.date(tx.now))
  if puts_back and stakes.put_back_refusal is some(reason) {
    fail calls.invalid("The packet can't go back. {reason}")
  }

  seen.check_unchanged(stakes)
  call_off(edit db, id, gift, if puts_back { :put_back } else { :by_giver }, tx.now)
}

fn call_off(edit db: State, id: Text, gift: Request, how: CallOff, now: Moment) {
  today = time.date(now)
  db.requests.put(id, gift.moved_to(:called_off(how), now))
  if how is :put_back { stock.put_back(edit db, gift.listing_id, gift.giver_id) }

  // The packet no longer counts as given, which matters if its listing kept a promise.
  promises.revise(edit db, gift.giver_id, [gift.listing_id], today)
  if db.promises.get(id) is some(promise) and promise.outcome is :open {
    spec revised = db.promises
    db.promises.put(id, Promise { ..promise, outcome: :called_off(today) })

    // This tells the proofs of the rules that ending it leaves no listing spare.
    prove every listing_id: Text {
      records.is_in_use(db.promises, listing_id) == records.is_in_use(revised, listing_id)
    }
  }
}
