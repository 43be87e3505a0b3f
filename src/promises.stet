// Keeping a promise, and being released from one.
import time
import server/backend { Now, Staff, Tx, User }
import ../share/purposes { days_to_stay_listed }
import ./access
import ./account
import ./records { Entry }
import ./roles { Role }
import ./rows { Harvest, Listing, Outcome, Packets, Promise, Reason, Release }
import ./state { Listings, Promises, Requests, State }

// A promise as its grower or a curator sees it.
pub data ShownPromise {
  entry: Entry,
  grower_name: Text,
  giver_name: Text,
  appeal: Text?,  // while the promise is open
  release_reason: Text?,
  may_release: Bool,
}

fn shown(db: State, user: User, id: Str, promise: Promise, now: Moment) -> ShownPromise {
  // Not even its giver sees a promise's appeal, or the reason for its release.
  proved require user.id == promise.grower_id or user.role >= Role.curator.rank()

  ShownPromise {
    entry: access.entry(db, user, id, promise, time.date(now)),
    grower_name: account.name_of(db, promise.grower_id),
    giver_name: account.name_of(db, promise.giver_id),
    appeal: if promise.outcome is :open { db.appeals.get(id) } else { none },
    release_reason: if promise.outcome is :released(release) { release.reason } else { none },
    may_release: access.is_curator(user) and access.release_refusal(user.id, promise) is none,
  }
}

// The open ones come first, by their dates.
export query mine(user: User, now: Now, db: State) -> List<ShownPromise> {
  records.promises_by(db, user.id).map(((id, promise)) => shown(db, user, id, promise, now))
}

export query everyones(staff: Staff, now: Now, db: State) -> List<ShownPromise> {
  user = User.of_staff(staff)
  roles.check_at_least(user.role, :curator)  // A query's proofs aren't told what Staff means.
  db.promises.all().to_list().map(((id, promise)) => shown(db, user, id, promise, now))
}

// Asks the curators for a release. The promise stands, and can fall overdue, until one agrees.
export mutation appeal(user: User, edit db: State, id: Text, reason: Reason) {
  _ = access.own_open_promise(db, user, id)
  db.appeals.put(id, reason)
}

export mutation release(_: Staff, edit db: State, edit tx: Tx, id: Text, reason: Reason) {
  promise = access.promise_to_release(db, tx.user_id, id)
  outcome = Release { on: time.date(tx.now), curator_id: tx.user_id, reason }
  db.promises.put(id, Promise { ..promise, outcome: :released(outcome) })
}

// Marks as kept the promise that a new listing fulfills, and returns whether there was one.
pub fn keep_with(edit db: State, listing_id: Str, listing: Listing, today: time.Date) -> Bool {
  candidates = records.promises_by(db, listing.owner_id)
  (id, promise) = candidates.first_where(
    ((_, it)) => it.outcome is :open
      and not it.is_too_early(today)
      and is_promised_seed(listing, it)
  ) else return false
  harvest = Harvest { on: today, listing_id, packets: listing.packets }
  db.promises.put(id, Promise { ..promise, outcome: :kept(harvest) })
  true
}

fn is_promised_seed(listing: Listing, promise: Promise) -> Bool {
  (promise.grower_id, promise.variety_id) == (listing.owner_id, listing.variety_id)
    and listing.source is :home_saved
    and listing.year >= promise.made_on.year
}

// ## The first 90 days
// A promise follows the listing that kept it. Otherwise someone could clear an overdue promise, or
// pad their record, by listing packets and taking them straight back.

fn is_on_trial(harvest: Harvest, today: time.Date) -> Bool {
  time.days_between(harvest.on, today) < days_to_stay_listed
}

// Whether the promise with this harvest needs its listing to stay up.
fn needs_its_listing(db: State, harvest: Harvest, today: time.Date) -> Bool {
  is_on_trial(harvest, today) and records.packets_given_from(db.requests, harvest.listing_id) == 0
}

// Returns the id of the grower's first listing since this harvest that could keep the promise in
// its place. It may have ended, if it was shared.
fn spare_seed(db: State, promise: Promise, harvest: Harvest) -> Text? {
  theirs = (copy promise.grower_id, copy promise.variety_id)
  listed = db.listings.all_with_key(it => it.owner_and_variety, theirs).to_list()
  ended = db.ended_listings.all_with_key(it => it.owner_and_variety, theirs).to_list()
  spares = (listed + ended).filter(((id, listing)) => is_spare(db, id, listing, promise, harvest))
  spares.map(((id, _)) => id).min()
}

fn is_spare(db: State, id: Text, listing: Listing, promise: Promise, harvest: Harvest) -> Bool {
  id > harvest.listing_id  // Later ids sort after earlier ones.
    and is_promised_seed(listing, promise)
    and db.promises.count_by(it => it.kept_with, id) == 0
}

// Whether a promise would be open again if this listing were taken down today.
pub fn would_reopen(db: State, listing_id: Text, today: time.Date) -> Bool {
  db.promises.all_with_key(it => it.kept_with, listing_id).values().any(promise => {
    promise.outcome is :kept(harvest)
      and needs_its_listing(db, harvest, today)
      and spare_seed(db, promise, harvest) is none
  })
}

// Call this once these listings of the member's have been taken down, and before `revise`. A
// promise keeps its day, and the one that's due first has the first pick.
pub fn pass_to_spare_seed(edit db: State, owner_id: Str, removed_ids: [Text], today: time.Date) {
  for (id, promise) in records.promises_by(db, owner_id) {
    :kept(first) = promise.outcome else continue
    if not (needs_its_listing(db, first, today) and removed_ids.has(first.listing_id)) { continue }
    listing_id = spare_seed(db, promise, first) else continue
    count = listed_or_given(db.listings, db.requests, listing_id)
    harvest = Harvest { on: first.on, listing_id, packets: min(first.packets, count) }
    db.promises.put(id, Promise { ..promise, outcome: :kept(harvest) })
  }
}

fn listed_or_given(listings: Listings, requests: Requests, id: Text) -> Int {
  (listings.get(id)?.packets else 0) + records.packets_given_from(requests, id)
}

// Returns how many packets are still listed or have been given, if the promise counts more.
fn lower_count(
  promise: Promise,
  listings: Listings,
  requests: Requests,
  listing_ids: [Text],
  today: time.Date,
) -> Int? {
  :kept(harvest) = promise.outcome else return none
  id = harvest.listing_id
  if not (is_on_trial(harvest, today) and listing_ids.has(id)) { return none }
  count = listed_or_given(listings, requests, id)
  if count < harvest.packets { count } else { none }
}

// With no packets to count, a promise is open again.
fn counting(outcome: Outcome, count: Int) -> Outcome {
  (:kept(harvest), some(packets)) = (outcome, Packets.of(count)) else return :open
  :kept(Harvest { ..harvest, packets })
}

// Call this once these listings of the member's have been recounted or taken down.
pub fn revise(
  edit promises: Promises,
  listings: Listings,
  requests: Requests,
  owner_id: Str,
  listing_ids: [Text],
  today: time.Date,
) {
  claim every id: Text {
    if (old promises).row(id) is some(was)
        and was.grower_id == owner_id
        and lower_count(was, listings, requests, listing_ids, today) is some(count) {
      promises.row(id) == Promise { ..was, outcome: counting(was.outcome, count) }
    } else {
      promises.row(id) == (old promises).row(id)
    }
  }

  original = copy promises
  ids = original.all_with_key(it => it.grower, owner_id).keys()
  for done, id in ids {
    invariant every other: Text {
      if original.row(other) is some(was)
          and ids[..done].has(other)
          and lower_count(was, listings, requests, listing_ids, today) is some(count) {
        promises.row(other) == Promise { ..was, outcome: counting(was.outcome, count) }
      } else {
        promises.row(other) == original.row(other)
      }
    }

    promise = original.get(id) else panic("the index has just found it")
    if lower_count(promise, listings, requests, listing_ids, today) is some(count) {
      promises.put(id, Promise { ..promise, outcome: counting(promise.outcome, count) })
    }
  }
}
