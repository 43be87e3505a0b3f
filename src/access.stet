// Who may see and do what. Queries and mutations get their rows from these functions, and don't
// test the user themselves.
import calls
import time
import server/backend { User }
import server/private_rows
import ./records { Entry }
import ./roles { Role }
import ./rows { Address, Listing, Promise, Request, Status, Variety }
import ./state { State }

pub fn is_curator(user: User) -> Bool { user.role >= Role.curator.rank() }

// Every member may read every variety.
pub fn variety(db: State, id: Str) -> Variety {
  db.varieties.get(id) else fail calls.not_found("That variety isn't in the catalog.")
}

// ## Listings
// Every member may read every listing.

pub type ListingAction = ask | give | change | take_down

// Returns why `user` may not do `action` to this listing, or none if they may.
pub fn listing_refusal(user: User, saved: Listing, action: ListingAction) -> Str? {
  listing_rules(action, is_owner: saved.owner_id == user.id, is_curator: is_curator(user))
}

// The first row that matches wins.
table listing_rules(action: ListingAction, is_owner: Bool, is_curator: Bool) -> Str? {
  :ask       | true  | _    => "Those are your own packets."
  :ask       | false | _    => none
  _          | true  | _    => none
  :take_down | false | true => none
  _          | false | _    => "Those aren't your packets."
}

pub fn listing(db: State, user: User, id: Str, action: ListingAction) -> Listing {
  saved = db.listings.get(id) else fail calls.not_found("Those packets are no longer listed.")
  if listing_refusal(user, saved, action) is some(reason) { fail calls.forbidden(reason) }
  saved
}

// ## Requests
// A request is between its asker and its giver. To anyone else, it doesn't exist.

pub type Party = asker | giver

// The user's own requests, newest first.
pub fn requests_by(db: State, user: User) -> List<(Text, Request)> {
  db.requests.all_with_key(it => it.asker, user.id).reversed().to_list()
}

// The requests for the user's packets, oldest first.
pub fn requests_to(db: State, user: User) -> List<(Text, Request)> {
  db.requests.all_with_key(it => it.giver, user.id).to_list()
}

// The id of each unsent gift to or from the user, and that of the member on its other side.
pub fn unsent_with(db: State, user: User) -> List<(Text, Text)> {
  gifts = db.requests.all_with_key(it => it.unsent_of, user.id).to_list()
  gifts.map(
    ((id, gift)) => (id, if gift.asker_id == user.id { gift.giver_id } else { gift.asker_id })
  )
}

pub fn is_waiting_for(db: State, user: User, listing_id: Str) -> Bool {
  waiting = db.requests.all_with_key(it => it.waiting_for, listing_id).values()
  waiting.any(asked => asked.asker_id == user.id)
}

pub fn request(db: State, user: User, id: Str, party: Party) -> Request {
  if db.requests.get(id) is some(saved) {
    party_id = if party is :asker { saved.asker_id } else { saved.giver_id }
    if party_id == user.id { return saved }
  }

  fail calls.not_found("That isn't one of your requests.")
}

pub fn waiting_request(db: State, user: User, id: Str, party: Party) -> Request {
  saved = request(db, user, id, party)
  if why_closed(saved.status) is some(reason) { fail calls.invalid(reason) }
  saved
}

pub table why_closed(status: Status) -> Str? {
  :waiting   => none
  :withdrawn => "That request has been withdrawn."
  :declined  => "That request has already been declined."
  :lapsed    => "That request is closed, since the packets are no longer listed."
  else       => "That packet has already been given."
}

pub fn unsent_gift(db: State, user: User, id: Str, party: Party) -> Request {
  saved = request(db, user, id, party)
  if why_not_unsent(saved.status) is some(reason) { fail calls.invalid(reason) }
  saved
}

pub table why_not_unsent(status: Status) -> Str? {
  :given           => none
  :mailed or :lost => "That packet has already been mailed."
  :arrived         => "That packet has already arrived."
  :called_off(_)   => "That gift has been called off."
  else             => "That packet hasn't been given."
}

// Returns where a request's packet goes, or none if the user may not know.
pub fn address(db: State, user: User, request_id: Str) -> Address? {
  claim if result is not none {
    db.requests.row(request_id) is some(asked)
      and (user.id == asked.asker_id or (user.id == asked.giver_id and asked.status is :given))
  }

  saved = try db.requests.get(request_id)
  has_to_mail = saved.giver_id == user.id and saved.status is :given
  if saved.asker_id != user.id and not has_to_mail { return none }
  stored = try db.addresses.get(request_id)
  copy try stored.read(private_rows.read_as(saved.asker_id))
}

// ## Promises

// A member's record is seen by them, by curators, and by a giver whose answer they're waiting for.
// This doesn't call the functions that the queries do, so a slip in one can't change the rule too.
pub spec fn may_see_record(db: State, user: User, member_id: Str) -> Bool {
  user.id == member_id or user.role >= Role.curator.rank() or any id: Text {
    db.requests.row(id) is some(asked)
      and asked.status is :waiting
      and asked.asker_id == member_id
      and asked.giver_id == user.id
  }
}

// Exports show a promise, or ask whether it's open or overdue, only through the next four, as
// main.stet claims. Each caller has to prove that its user may know.
pub fn entry(db: State, user: User, id: Str, promise: Promise, today: time.Date) -> Entry {
  proved require promise.giver_id == user.id or may_see_record(db, user, promise.grower_id)

  records.entry(db, id, promise, today)
}

pub fn has_overdue(db: State, user: User, member_id: Str, today: time.Date) -> Bool {
  proved require may_see_record(db, user, member_id)

  records.has_overdue(db, member_id, today)
}

pub fn has_open_promise(db: State, user: User, member_id: Str, variety_id: Str) -> Bool {
  proved require may_see_record(db, user, member_id)

  records.has_open_promise(db, member_id, variety_id)
}

pub fn own_overdue_count(db: State, user: User, today: time.Date) -> Int {
  records.promises_by(db, user.id).count(((_, promise)) => promise.is_overdue(today))
}

// The ids of the varieties that the user has an open promise for.
pub fn own_promised_varieties(db: State, user: User) -> List<Text> {
  promises = db.promises.all_with_key(it => it.grower, user.id).values()
  promises.filter(promise => promise.outcome is :open).map(promise => promise.variety_id)
}

// A giver sees all of an asker's promises, but only until the request is answered.
pub fn askers_record(db: State, user: User, request_id: Str, today: time.Date) -> List<Entry> {
  found = records.promises_by(db, waiting_request(db, user, request_id, :giver).asker_id)
  found.map(((id, promise)) => entry(db, user, id, promise, today))
}

// After that, they see just the promise that was made for their own gift.
pub fn entry_for_gift(db: State, user: User, request_id: Str, today: time.Date) -> Entry? {
  saved = try db.promises.get(request_id)
  if saved.giver_id == user.id { entry(db, user, request_id, saved, today) } else { none }
}

pub fn own_open_promise(db: State, user: User, id: Str) -> Promise {
  saved = db.promises.get(id) else fail calls.not_found()
  if saved.grower_id != user.id { fail calls.not_found() }
  if saved.outcome is not :open { fail calls.invalid("That promise is no longer open.") }
  saved
}

// Returns why this curator may not release this promise, or none if they may.
pub fn release_refusal(curator_id: Str, promise: Promise) -> Str? {
  if promise.grower_id == curator_id { return "Another curator has to release your own promise." }
  if promise.outcome is :open { none } else { "That promise is no longer open." }
}

pub fn promise_to_release(db: State, curator_id: Str, id: Str) -> Promise {
  saved = db.promises.get(id) else fail calls.not_found()
  if release_refusal(curator_id, saved) is some(reason) { fail calls.forbidden(reason) }
  saved
}
