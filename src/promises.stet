// Keeping a promise, and being released from one.
import time
import server/backend { Now, Staff, Tx, User }
import ../share/purposes { days_to_stay_listed }
import ./access
import ./account
import ./records { Entry }
import ./rows { Harvest, Listing, Promise, Reason, Release }
import ./state { State }

// A promise as its grower or a curator sees it.
pub data ShownPromise {
  entry: Entry,
  grower_name: Text,
  giver_name: Text,
  appeal: Text?,  // while the promise is open
  release_reason: Text?,
  may_release: Bool,
}

fn shown(db: State, user: User, id: Str, promise: Promise, now: Moment) -> ShownPromise {
  ShownPromise {
    entry: records.entry(db, id, promise, time.date(now)),
    grower_name: account.name_of(db, promise.grower_id),
    giver_name: account.name_of(db, promise.giver_id),
    appeal: if promise.outcome is :open { db.appeals.get(id) } else { none },
    release_reason: if promise.outcome is :released(release) { release.reason } else { none },
    may_release: access.is_curator(user) and access.release_refusal(user.id, promise) is none,
  }
}

// The open ones come first, by their dates.
export query mine(user: User, now: Now, db: State) -> List<ShownPromise> {
  records.promises_by(db, user.id).map(((id, promise)) => shown(db, user, id, promise, now))
}

export query everyones(staff: Staff, now: Now, db: State) -> List<ShownPromise> {
  user = User.of_staff(staff)
  db.promises.all().to_list().map(((id, promise)) => shown(db, user, id, promise, now))
}

// Asks the curators for a release. The promise stands, and can fall overdue, until one agrees.
export mutation appeal(user: User, edit db: State, id: Text, reason: Reason) {
  _ = access.own_open_promise(db, user, id)
  db.appeals.put(id, reason)
}

export mutation release(_: Staff, edit db: State, edit tx: Tx, id: Text, reason: Reason) {
  promise = access.promise_to_release(db, tx.user_id, id)
  outcome = Release { on: time.date(tx.now), curator_id: tx.user_id, reason }
  db.promises.put(id, Promise { ..promise, outcome: :released(outcome) })
}

// Marks as kept the promise that a new listing fulfills, and returns whether there was one.
pub fn keep_with(edit db: State, listing_id: Str, listing: Listing, today: time.Date) -> Bool {
  candidates = records.promises_by(db, listing.owner_id)
  (id, promise) =
    candidates.first_where(((_, it)) => is_fulfilled_by(it, listing)) else return false
  harvest = Harvest { on: today, listing_id, packets: listing.packets }
  db.promises.put(id, Promise { ..promise, outcome: :kept(harvest) })
  true
}

fn is_fulfilled_by(promise: Promise, listing: Listing) -> Bool {
  promise.outcome is :open
    and (promise.grower_id, promise.variety_id) == (listing.owner_id, listing.variety_id)
    and listing.source is :home_saved
    and listing.year >= promise.made_on.year
}

// Returns the id of the promise that would be open again if this listing were taken down today.
// Otherwise someone could clear an overdue promise by listing a packet and taking it straight back.
pub fn resting_on(db: State, listing_id: Str, listing: Listing, today: time.Date) -> Text? {
  (id, _) = try records.promises_by(db, listing.owner_id).first_where(((_, promise)) => {
    promise.outcome is :kept(harvest)
      and harvest.listing_id == listing_id
      and time.days_between(harvest.on, today) < days_to_stay_listed
  })

  requests = db.requests.all_with_key(it => it.giver, listing.owner_id).values()
  is_shared =
    requests.any(request => request.listing_id == listing_id and request.status is :given | :mailed)
  if is_shared { none } else { copy id }
}

// Undoes the keeping of a promise, if it was this listing that kept it.
pub fn reopen(edit db: State, id: Str, listing_id: Str) {
  promise = db.promises.get(id) else return
  if promise.outcome is :kept(harvest) and harvest.listing_id == listing_id {
    db.promises.put(id, Promise { ..promise, outcome: :open })
  }
}
