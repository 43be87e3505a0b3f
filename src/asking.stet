// Asking for a packet, and following what becomes of the request.
import calls { Edit }
import time
import server/backend { Now, Tx, User }
import server/private_rows { Private }
import ../share/purposes { Purpose }
import ./access
import ./account
import ./call_offs
import ./delivery
import ./records
import ./rows { Address, Note, Request, Status }
import ./state { Requests, State }
import ./varieties { Summary }

// What the asker fills in.
pub data Terms { purpose: Purpose, message: Note = "", address: Address }

// What the asker of an unsent gift is told.
pub data Unsent {
  corrections_left: Int,
  is_kept: Bool,              // whether its promise is, so that nobody can call it off
  call_off_from: time.Date?,  // or sooner, if its giver is disabled
}

pub data MyRequest {
  key id: Text,
  listing_id: Text,
  variety: Summary,
  giver_name: Text,
  terms: Terms,
  status: Status,
  since: Moment,
  unsent: Unsent?,
  lost_from: time.Date?,  // while it's in the mail
}

// Each request is emailed to a giver, so one member mustn't be able to make any number.
const max_per_day = 20

fn terms_of(db: State, user: User, id: Str, request: Request) -> Terms {
  address = access.address(db, user, id) else panic("a request is saved with its address")
  Terms { purpose: request.purpose, message: request.message, address }
}

fn unsent(db: State, id: Str, gift: Request) -> Unsent {
  Unsent {
    corrections_left: delivery.corrections_left(gift),
    is_kept: call_offs.refusal(db, id) is not none,
    call_off_from: call_offs.askers_first_day(gift),
  }
}

// The newest comes first.
export query mine(user: User, db: State) -> List<MyRequest> {
  access.requests_by(db, user).map(((id, request)) => MyRequest {
    id,
    listing_id: request.listing_id,
    variety: varieties.summary(db, request.variety_id),
    giver_name: account.name_of(db, request.giver_id),
    terms: terms_of(db, user, id, request),
    status: request.status,
    since: request.since,
    unsent: if request.status is :given { unsent(db, id, request) } else { none },
    lost_from: delivery.lost_from(request),
  })
}

// What a form needs to know about the member who is asking.
pub data Standing {
  today: time.Date,
  has_overdue: Bool,
  promised_varieties: List<Text>,  // those that they have an open promise for
  own_packets: Map<Text, Size>,    // by variety
  last_address: Address?,
}

export query standing(user: User, now: Now, db: State) -> Standing {
  today = time.date(now)
  last_address = if access.requests_by(db, user).first() is some((id, _)) {
    access.address(db, user, id)
  } else {
    none
  }

  var own_packets = Map<Text, Size>()
  for listing in db.listings.all_with_key(it => it.owner, user.id).values() {
    own_packets.get_or_insert(listing.variety_id, 0) += listing.packets
  }

  has_overdue = access.has_overdue(db, user, user.id, today)
  promised_varieties = access.own_promised_varieties(db, user)
  Standing { today, has_overdue, promised_varieties, own_packets, last_address }
}

export mutation ask(
  user: User,
  edit db: State,
  edit tx: Tx,
  listing_id: Text,
  terms: Terms,
) -> Text {
  listing = access.listing(db, user, listing_id, :ask)
  check_room_to_ask(db, user, listing.variety_id, tx.now)
  check_date(terms.purpose, time.date(tx.now))

  id = tx.new_id()
  db.addresses.insert(id, Private(user.id, terms.address))
  db.requests.insert(id, Request {
    asker_id: user.id,
    giver_id: listing.owner_id,
    listing_id,
    variety_id: listing.variety_id,
    purpose: terms.purpose,
    message: terms.message,
    asked_at: tx.now,
    status: :waiting,
    since: tx.now,
  })

  id
}

export mutation change(
  user: User,
  edit db: State,
  edit tx: Tx,
  id: Text,
  change: Edit<Terms>,
) -> Terms {
  saved = access.waiting_request(db, user, id, :asker)
  terms = change.over(terms_of(db, user, id, saved))
  check_date(terms.purpose, time.date(tx.now))
  db.addresses.put(id, Private(user.id, terms.address))
  db.requests.put(id, Request { ..saved, purpose: terms.purpose, message: terms.message })
  terms
}

export mutation withdraw(user: User, edit db: State, edit tx: Tx, id: Text) {
  saved = access.waiting_request(db, user, id, :asker)
  db.requests.put(id, saved.moved_to(:withdrawn, tx.now))
}

// For a member who has left, so that nobody gives them a packet for a promise that they can't keep.
pub fn withdraw_all(edit requests: Requests, asker_id: Str, now: Moment) {
  original = copy requests
  for id in original.all_with_key(it => it.asker, asker_id).keys() {
    // This tells the proofs of the rules that nothing else happens to any request.
    invariant every other: Text {
      requests.row(other) == original.row(other)
        or (original.row(other) is some(was)
          and was.status is :waiting
          and requests.row(other) == was.moved_to(:withdrawn, now))
    }

    request = original.get(id) else panic("the index has just found it")
    if request.status is :waiting { requests.put(id, request.moved_to(:withdrawn, now)) }
  }
}

fn check_room_to_ask(db: State, user: User, variety_id: Str, now: Moment) {
  earlier = access.requests_by(db, user).map(((_, request)) => request)
  if earlier.any(request => request.variety_id == variety_id and request.status is :waiting) {
    fail calls.invalid("You're already waiting for this variety. Withdraw that request first.")
  }

  if earlier.count(request => request.asked_at > now - 24h) >= max_per_day {
    fail calls.invalid("You've made {max_per_day} requests in a day. Please come back tomorrow.")
  }
}

fn check_date(purpose: Purpose, today: time.Date) {
  :save_seed(due) = purpose else return
  if purposes.is_too_close(due, today) {
    message = "Choose a date that's at least {purposes.days_to_grow} days off."
    fail calls.invalid(message, field: "purpose.save_seed")
  }

  if due > purposes.latest_due(today) {
    message = "Choose a date within {purposes.longest_promise_years} years."
    fail calls.invalid(message, field: "purpose.save_seed")
  }
}
