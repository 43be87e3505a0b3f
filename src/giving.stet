// Answering the requests for one's own packets.
import calls { Seen }
import time
import server/backend { Tx, User }
import ../share/purposes { Purpose, days_to_grow }
import ../share/scarcity { Asker, Obstacle }
import ./access
import ./account
import ./records
import ./rows { Promise, Request, Variety }
import ./state { State }
import ./stock

// What a giver decides on. If the asker changes it first, the giver is asked to look again.
pub data Offer { key id: Text, purpose: Purpose, message: Text }

pub fn Offer.new(id: Str, request: Request) -> Offer {
  Offer { id, purpose: request.purpose, message: request.message }
}

// Changes are made one at a time, so the total that this reads is still true when it's saved. Of
// two givers who act at once, the second sees what the first has left.
export mutation give(user: User, edit db: State, edit tx: Tx, seen: Seen<Offer>) {
  id = seen.value.id
  request = access.waiting_request(db, user, id, :giver)
  seen.check_unchanged(Offer(id, request))
  if refusal(db, user, id, time.date(tx.now)) is some(reason) { fail calls.invalid(reason) }
  hand_over(edit db, user, request.listing_id, [id], tx.now)
}

// Gives one of this listing's packets to each of these requests, which `refusal` has allowed.
pub fn hand_over(edit db: State, user: User, listing_id: Text, ids: [Text], now: Moment) {
  listing = access.listing(db, user, listing_id, :give)
  for id in ids {
    request = access.waiting_request(db, user, id, :giver)
    if listing.variety_id != request.variety_id { panic("a listing's variety never changes") }
    db.requests.put(id, Request { ..request.moved_to(:given, now), given_at: now })
    if request.purpose is :save_seed(due) {
      Request { asker_id, giver_id, variety_id, .. } = request
      made_on = time.date(now)
      db.promises.insert(id, Promise { grower_id: asker_id, giver_id, variety_id, made_on, due })
    }
  }

  stock.give_away(edit db, listing_id, ids.size, now)
}

// Returns why the user can't give a packet to this request today, or none if they can.
// `gifts_ahead` is how many of the variety's packets go to others first, in the same change.
pub fn refusal(db: State, user: User, id: Str, today: time.Date, gifts_ahead: Size = 0) -> Text? {
  request = access.waiting_request(db, user, id, :giver)
  variety = access.variety(db, request.variety_id)
  asker = Asker {
    own_packets: stock.packets_of(db, request.asker_id, request.variety_id),
    has_overdue: access.has_overdue(db, user, request.asker_id, today),
    has_open_promise: access.has_open_promise(db, user, request.asker_id, request.variety_id),
  }

  packets_left = stock.packets_left(db, request.variety_id) - gifts_ahead
  obstacle =
    try scarcity.obstacle(packets_left, variety.scarce_level, request.purpose, asker, today)
  explain(obstacle, variety, account.name_of(db, request.asker_id), asker.own_packets)
}

fn explain(obstacle: Obstacle, variety: Variety, asker: Str, own_packets: Int) -> Text {
  gift = if own_packets > 0 { "Not counting {asker}'s own packets, this gift" } else { "This gift" }
  too_few = "{gift} would leave {variety.name} below its scarce level of {variety.scarce_level}"
  match obstacle {
    :date_has_passed =>
      "The date that {asker} promised has passed, so they need to choose a new one."
    :date_too_close => "The date that {asker} promised is less than {days_to_grow} days off, so they need to choose a new one."
    :date_too_far =>
      "The date that {asker} promised is too far off, so they need to choose a new one."
    :no_promise => "{too_few}, and {asker} hasn't promised seed."
    :overdue_promise => "{too_few}, and {asker} has an overdue promise."
    :open_promise => "{too_few}, and {asker} already has an open promise for {variety.name}."
  }
}

export mutation decline(user: User, edit db: State, edit tx: Tx, seen: Seen<Offer>) {
  id = seen.value.id
  request = access.waiting_request(db, user, id, :giver)
  seen.check_unchanged(Offer(id, request))
  db.requests.put(id, request.moved_to(:declined, tx.now))
}

// Where a giver has mailed a packet. If the asker has corrected it, the giver is asked to look
// again.
pub data Envelope { key id: Text, address: Text? }

export mutation mark_mailed(user: User, edit db: State, edit tx: Tx, seen: Seen<Envelope>) {
  id = seen.value.id
  if access.request(db, user, id, :giver).status is :mailed { return }
  request = access.unsent_gift(db, user, id, :giver)
  seen.check_unchanged(
    Envelope { id, address: access.address(db, user, id) },
    message: "The address has been corrected. Check that the packet is going to the new one.",
  )

  db.requests.put(id, request.moved_to(:mailed, tx.now))
}
