// Keeping a promise, and being released from one.
import time
import server/backend { Now, Staff, Tx, User }
import ../share/purposes { days_to_stay_listed }
import ./access
import ./account
import ./records { Entry }
import ./roles { Role }
import ./rows { Harvest, Listing, Outcome, Packets, Promise, Reason, Release }
import ./state { Promises, State }

// A promise as its grower or a curator sees it.
pub data ShownPromise {
  entry: Entry,
  grower_name: Text,
  giver_name: Text,
  appeal: Text?,  // while the promise is open
  release_reason: Text?,
  may_release: Bool,
}

pub fn shown(db: State, user: User, id: Str, promise: Promise, now: Moment) -> ShownPromise {
  // Not even its giver sees a promise's appeal, or the reason for its release.
  proved require user.id == promise.grower_id or user.role >= Role.curator.rank()

  ShownPromise {
    entry: access.entry(db, user, id, promise, time.date(now)),
    grower_name: account.name_of(db, promise.grower_id),
    giver_name: account.name_of(db, promise.giver_id),
    appeal: if promise.outcome is :open { db.appeals.get(id) } else { none },
    release_reason: if promise.outcome is :released(release) { release.reason } else { none },
    may_release: access.is_curator(user) and access.release_refusal(user.id, promise) is none,
  }
}

// The open ones come first, by their dates.
export query mine(user: User, now: Now, db: State) -> List<ShownPromise> {
  records.promises_by(db, user.id).map(((id, promise)) => shown(db, user, id, promise, now))
}

export query everyones(staff: Staff, now: Now, db: State) -> List<ShownPromise> {
  user = User.of_staff(staff)
  roles.check_at_least(user.role, :curator)  // A query's proofs aren't told what Staff means.
  db.promises.all().to_list().map(((id, promise)) => shown(db, user, id, promise, now))
}

// Asks the curators for a release. The promise stands, and can fall overdue, until one agrees.
export mutation appeal(user: User, edit db: State, id: Text, reason: Reason) {
  _ = access.own_open_promise(db, user, id)
  db.appeals.put(id, reason)
}

export mutation release(_: Staff, edit db: State, edit tx: Tx, id: Text, reason: Reason) {
  promise = access.promise_to_release(db, tx.user_id, id)
  outcome = Release { on: time.date(tx.now), curator_id: tx.user_id, reason }
  db.promises.put(id, Promise { ..promise, outcome: :released(outcome) })
}

// Marks as kept the promise that a new listing fulfills, and returns whether there was one.
pub fn keep_with(edit db: State, listing_id: Str, listing: Listing, today: time.Date) -> Bool {
  candidates = records.promises_by(db, listing.owner_id)
  (id, promise) = candidates.first_where(
    ((_, it)) => it.outcome is :open
      and not it.is_too_early(today)
      and is_promised_seed(listing, it)
  ) else return false
  harvest = Harvest { on: today, listing_id, packets: listing.packets }
  db.promises.put(id, Promise { ..promise, outcome: :kept(harvest) })
  true
}

fn is_promised_seed(listing: Listing, promise: Promise) -> Bool {
  (promise.grower_id, promise.variety_id) == (listing.owner_id, listing.variety_id)
    and listing.source is :home_saved
    and listing.year >= promise.made_on.year
}

// ## The first 90 days
// A promise follows the listing that kept it. Otherwise someone could clear an overdue promise, or
// pad their record, by listing packets and taking them straight back.

fn is_on_trial(harvest: Harvest, today: time.Date) -> Bool {
  time.days_between(harvest.on, today) < days_to_stay_listed
}

fn listed_or_given(db: State, listing_id: Text) -> Int {
  (db.listings.get(listing_id)?.packets else 0)
    + records.packets_given_from(db.requests, listing_id)
}

// Whether this listing came after the one that kept the promise, and could have kept it instead. It
// may have ended, if it was shared.
fn is_later_seed(db: State, id: Text, promise: Promise, first: Harvest) -> Bool {
  id > first.listing_id  // Later ids sort after earlier ones.
    and listed_or_given(db, id) > 0
    and (db.listings.get(id) is some(listing) and is_promised_seed(listing, promise)
      or db.ended_listings.get(id) is some(ended) and is_promised_seed(ended, promise))
}

// Returns the id of the first such listing that keeps no promise.
fn spare_seed(db: State, promise: Promise, first: Harvest) -> Text? {
  claim if result is some(id) {
    is_later_seed(db, id, promise, first) and not records.is_in_use(db.promises, id)
  } else {
    every id: Text {
      if is_later_seed(db, id, promise, first) { records.is_in_use(db.promises, id) }
    }
  }

  theirs = (copy promise.grower_id, copy promise.variety_id)
  listed = db.listings.all_with_key(it => it.owner_and_variety, theirs).keys()
  ended = db.ended_listings.all_with_key(it => it.owner_and_variety, theirs).keys()
  prove every id: Text {
    if is_later_seed(db, id, promise, first) { listed.has(id) or ended.has(id) }
  }

  ids = (listed + ended).sorted()
  prove every id: Text {
    if is_later_seed(db, id, promise, first) { ids.has(id) }
  }

  ids.first_where(id => {
    is_later_seed(db, id, promise, first) and not records.keeps_a_promise(db.promises, id)
  })
}

// Whether a promise would be open again if this many of a listing's packets were taken back today.
pub fn would_reopen(db: State, listing_id: Text, packets: Int, today: time.Date) -> Bool {
  db.promises.all_with_key(it => it.kept_with, listing_id).values().any(promise => {
    promise.outcome is :kept(harvest)
      and is_on_trial(harvest, today)
      and listed_or_given(db, listing_id) == packets
      and spare_seed(db, promise, harvest) is none
  })
}

// Returns the promise's harvest, if one of these listings has fewer packets than it counts.
fn overcounted(db: State, promise: Promise, listing_ids: [Text], today: time.Date) -> Harvest? {
  :kept(harvest) = promise.outcome else return none
  is_short = is_on_trial(harvest, today)
    and listing_ids.has(harvest.listing_id)
    and listed_or_given(db, harvest.listing_id) < harvest.packets
  if is_short { harvest } else { none }
}

// The promise as this listing keeps it, on the same day and with no more packets. If it has none to
// count, the promise is open again.
fn resting_on(db: State, promise: Promise, first: Harvest, listing_id: Text) -> Promise {
  count = min(first.packets, listed_or_given(db, listing_id))
  packets = Packets.of(count) else return Promise { ..promise, outcome: :open }
  Promise { ..promise, outcome: :kept(Harvest { on: first.on, listing_id, packets }) }
}

// Call this once these listings of the member's have been recounted or taken down, or a gift from
// one has been called off. The promise that's due first has the first pick of their later seed.
pub fn revise(edit db: State, owner_id: Str, listing_ids: [Text], today: time.Date) {
  claim identical(db, State { ..old db, promises: db.promises })
  claim every id: Text {
    if (old db).promises.row(id) is some(was)
        and was.grower_id == owner_id
        and overcounted(old db, was, listing_ids, today) is some(first) {
      db.promises.row(id) is some(now) and is_revised(old db, was, first, now)
    } else {
      db.promises.row(id) == (old db).promises.row(id)
    }
  }

  claim every id: Text {
    if db.promises.row(id) is some(promise)
        and promise.grower_id == owner_id
        and promise.outcome is :kept(harvest)
        and listing_ids.has(harvest.listing_id)
        and is_on_trial(harvest, today) {
      harvest.packets <= listed_or_given(db, harvest.listing_id)
    }
  }

  claim shares_no_spare((old db).promises, db.promises)
  claim wastes_no_spare(old db, db.promises)

  spec original = db
  ids = records.promises_by(db, owner_id).map(((id, _)) => id)
  prove every id: Text {
    ids.has(id) == (original.promises.row(id)?.grower_id == owner_id)
  }

  for done, id in ids {
    invariant every other: Text {
      if original.promises.row(other) is some(was)
          and ids[..done].has(other)
          and overcounted(original, was, listing_ids, today) is some(first) {
        db.promises.row(other) is some(now) and is_revised(original, was, first, now)
      } else {
        db.promises.row(other) == original.promises.row(other)
      }
    }

    invariant every other: Text {
      if ids[..done].has(other)
          and db.promises.row(other)?.outcome is some(:kept(harvest))
          and listing_ids.has(harvest.listing_id)
          and is_on_trial(harvest, today) {
        harvest.packets <= listed_or_given(original, harvest.listing_id)
      }
    }

    invariant stays_in_use(original, original.promises, db.promises)
    invariant shares_no_spare(original.promises, db.promises)
    invariant wastes_no_spare(original, db.promises)

    promise = db.promises.get(id) else panic("the index has just found it")
    first = overcounted(db, promise, listing_ids, today) else continue
    is_gone = listed_or_given(db, first.listing_id) == 0
    spare_id = if is_gone { spare_seed(db, promise, first) } else { none }
    spec earlier = db.promises
    prove original.promises.row(id) == promise
    db.promises.put(id, resting_on(db, promise, first, spare_id else first.listing_id))
    prove stays_in_use(original, earlier, db.promises)
  }
}

// ## What the proofs of the rules know about `revise`

spec fn is_revised(db: State, was: Promise, first: Harvest, now: Promise) -> Bool {
  if listed_or_given(db, first.listing_id) > 0 {
    now == resting_on(db, was, first, first.listing_id)
  } else if now.outcome is :kept(harvest) {
    now == resting_on(db, was, first, harvest.listing_id)
      and is_later_seed(db, harvest.listing_id, was, first)
      and not records.is_in_use(db.promises, harvest.listing_id)
  } else {
    now == Promise { ..was, outcome: :open }
  }
}

// A listing that has packets to count goes on keeping a promise.
spec fn stays_in_use(db: State, before: Promises, after: Promises) -> Bool {
  every id: Text {
    if listed_or_given(db, id) > 0 and records.is_in_use(before, id) {
      records.is_in_use(after, id)
    }
  }
}

// No two promises pass to one listing.
spec fn shares_no_spare(before: Promises, after: Promises) -> Bool {
  every id: Text, other_id: Text {
    if after.row(id)?.outcome is some(:kept(harvest))
        and after.row(other_id)?.outcome is some(:kept(other))
        and harvest.listing_id == other.listing_id {
      id == other_id or records.is_in_use(before, harvest.listing_id)
    }
  }
}

// A promise is reopened only if all of its grower's later seed keeps others.
spec fn wastes_no_spare(db: State, after: Promises) -> Bool {
  every id: Text, listing_id: Text {
    if db.promises.row(id) is some(was)
        and was.outcome is :kept(first)
        and after.row(id)?.outcome == :open
        and is_later_seed(db, listing_id, was, first) {
      records.is_in_use(after, listing_id)
    }
  }
}
