// Answering the requests for one's own packets.
import calls { Seen }
import time
import server/backend { Tx, User }
import ../share/purposes { Purpose, days_to_grow }
import ../share/scarcity { Asker, Obstacle }
import ./access
import ./account
import ./records
import ./rows { Promise, Request, Variety }
import ./rules
import ./state { State }
import ./stock

// What a giver decides on. If the asker changes it first, the giver is asked to look again.
pub data Offer { key id: Text, purpose: Purpose, message: Text }

pub fn Offer.new(id: Str, request: Request) -> Offer {
  Offer { id, purpose: request.purpose, message: request.message }
}

// Changes are made one at a time, so the total that this reads is still true when it's saved. Of
// two givers who act at once, the second sees what the first has left.
export mutation give(user: User, edit db: State, edit tx: Tx, seen: Seen<Offer>) {
  id = seen.value.id
  request = access.waiting_request(db, user, id, :giver)
  seen.check_unchanged(Offer(id, request))
  if refusal(db, user, id, time.date(tx.now)) is some(reason) { fail calls.invalid(reason) }
  hand_over(edit db, user, request.listing_id, [id], tx.now)
}

// Gives one of this listing's packets to each of these requests, which `refusal` has allowed.
pub fn hand_over(edit db: State, user: User, listing_id: Text, ids: [Text], now: Moment) {
  proved require ids.strictly_sorted((a, b) => a < b)
  proved require every id in ids { db.requests.row(id)?.listing_id == listing_id }
  claim if succeeds {
    every id: Text {
      if ids.has(id) {
        is_given(old db, db, user.id, id, now)
      } else {
        db.promises.row(id) == (old db).promises.row(id)
          and (db.requests.row(id) == (old db).requests.row(id)
            or ((old db).requests.row(id) is some(was)
              and was.status is :waiting
              and db.listings.row(was.listing_id) is none
              and db.requests.row(id) == was.moved_to(:lapsed, now)))
      }
    }
  }

  claim if succeeds and rules.gifts_from((old db).requests, db.requests, listing_id) returns found {
    found == ids
  }

  spec original = db
  listing = access.listing(db, user, listing_id, :give)
  for done, id in ids {
    invariant every other: Text {
      if ids[..done].has(other) {
        is_given(original, db, user.id, other, now)
      } else {
        db.requests.row(other) == original.requests.row(other)
          and db.promises.row(other) == original.promises.row(other)
      }
    }

    request = access.waiting_request(db, user, id, :giver)
    if listing.variety_id != request.variety_id { panic("a listing's variety never changes") }
    db.requests.put(id, as_gift(request, now))
    if request.purpose is :save_seed(due) { db.promises.insert(id, promise_of(request, due, now)) }
  }

  stock.give_away(edit db, listing_id, ids.size, now)

  // These tell the proofs of the rules that only this listing has changed, and by just these gifts.
  prove db.listings.differs_only_at(original.listings, listing_id)
  prove ids.has(ids[0]) and db.requests.row(ids[0])?.status == :given
  prove every id: Text {
    rules.is_gift_from(original.requests, db.requests, listing_id, id) == ids.has(id)
  }

  proof rules.gifts_are(original.requests, db.requests, listing_id, ids)
}

spec fn is_given(before: State, after: State, giver_id: Text, id: Text, now: Moment) -> Bool {
  before.requests.row(id) is some(was)
    and was.status is :waiting
    and was.giver_id == giver_id
    and before.listings.row(was.listing_id)?.variety_id == was.variety_id
    and after.requests.row(id) == as_gift(was, now)
    and if was.purpose is :save_seed(due) {
      before.promises.row(id) is none and after.promises.row(id) == promise_of(was, due, now)
    } else {
      after.promises.row(id) == before.promises.row(id)
    }
}

fn as_gift(request: Request, now: Moment) -> Request {
  Request { ..request.moved_to(:given, now), given_at: now }
}

fn promise_of(request: Request, due: time.Date, now: Moment) -> Promise {
  Request { asker_id, giver_id, variety_id, .. } = request
  Promise { grower_id: asker_id, giver_id, variety_id, made_on: time.date(now), due }
}

// What the proofs of the rules know about a request that `refusal` has allowed.
pub spec fn may_give(db: State, id: Text, today: time.Date, gifts_ahead: Int) -> Bool {
  db.requests.row(id) is some(request)
    and request.status is :waiting
    and db.varieties.row(request.variety_id) is some(variety)
    and if request.purpose is :save_seed(due) {
      time.days_between(today, due) >= 60 and due <= purposes.latest_due(today)
    }
    and (stock.packets_left(db, request.variety_id)
          - gifts_ahead
          - 1
          - stock.packets_of(db, request.asker_id, request.variety_id)
        >= variety.scarce_level
      or (request.purpose is :save_seed(_)
        and not records.has_overdue(db, request.asker_id, today)
        and not records.has_open_promise(db, request.asker_id, request.variety_id)))
}

// Returns why the user can't give a packet to this request today, or none if they can.
// `gifts_ahead` is how many of the variety's packets go to others first, in the same change.
pub fn refusal(db: State, user: User, id: Str, today: time.Date, gifts_ahead: Size = 0) -> Text? {
  claim if succeeds and result is none { may_give(db, id, today, gifts_ahead) }

  request = access.waiting_request(db, user, id, :giver)
  variety = access.variety(db, request.variety_id)
  asker = Asker {
    own_packets: stock.packets_of(db, request.asker_id, request.variety_id),
    has_overdue: access.has_overdue(db, user, request.asker_id, today),
    has_open_promise: access.has_open_promise(db, user, request.asker_id, request.variety_id),
  }

  packets_left = stock.packets_left(db, request.variety_id) - gifts_ahead
  obstacle =
    try scarcity.obstacle(packets_left, variety.scarce_level, request.purpose, asker, today)
  explain(obstacle, variety, account.name_of(db, request.asker_id), asker.own_packets)
}

fn explain(obstacle: Obstacle, variety: Variety, asker: Str, own_packets: Int) -> Text {
  gift = if own_packets > 0 { "Not counting {asker}'s own packets, this gift" } else { "This gift" }
  too_few = "{gift} would leave {variety.name} below its scarce level of {variety.scarce_level}"
  match obstacle {
    :date_has_passed =>
      "The date that {asker} promised has passed, so they need to choose a new one."
    :date_too_close => "The date that {asker} promised is less than {days_to_grow} days off, so they need to choose a new one."
    :date_too_far =>
      "The date that {asker} promised is too far off, so they need to choose a new one."
    :no_promise => "{too_few}, and {asker} hasn't promised seed."
    :overdue_promise => "{too_few}, and {asker} has an overdue promise."
    :open_promise => "{too_few}, and {asker} already has an open promise for {variety.name}."
  }
}

export mutation decline(user: User, edit db: State, edit tx: Tx, seen: Seen<Offer>) {
  id = seen.value.id
  request = access.waiting_request(db, user, id, :giver)
  seen.check_unchanged(Offer(id, request))
  db.requests.put(id, request.moved_to(:declined, tx.now))
}

// Where a giver has mailed a packet. If the asker has corrected it, the giver is asked to look
// again.
pub data Envelope { key id: Text, address: Text? }

export mutation mark_mailed(user: User, edit db: State, edit tx: Tx, seen: Seen<Envelope>) {
  id = seen.value.id
  if access.request(db, user, id, :giver).status is :mailed { return }
  request = access.unsent_gift(db, user, id, :giver)
  seen.check_unchanged(
    Envelope { id, address: access.address(db, user, id) },
    message: "The address has been corrected. Check that the packet is going to the new one.",
  )

  db.requests.put(id, request.moved_to(:mailed, tx.now))
}
