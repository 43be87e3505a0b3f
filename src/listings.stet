// The spare packets that members have listed.
import calls { Edit, Seen }
import time
import server/backend { Now, Tx, User }
import ../share/crops { Crop }
import ./access
import ./account
import ./history
import ./promises
import ./records
import ./rows { Listing, Note, Packets, Promise, Source, Year }
import ./state { State }
import ./stock

// What a member fills in to list packets.
pub data NewListing { packets: Packets, source: Source, year: Year, note: Note = "" }

// What they can correct afterward.
pub data Count { packets: Packets, note: Note }

pub data ShownListing {
  key id: Text,
  variety_id: Text,
  variety_name: Text,
  crop: Crop,
  owner_name: Text,
  count: Count,
  source: Source,
  year: Int,
  is_mine: Bool,
  is_asked_for: Bool,  // by this user, who is still waiting
  may_take_down: Bool,
  holds_promise: Bool,  // whether taking it down would reopen a promise, for those who may
}

// Everyone loads all of a variety's listings, and disabling a member removes all of theirs at once.
const max_per_variety = 10
const max_per_member = 2_000

fn Count.new(listing: Listing) -> Count { Count { packets: listing.packets, note: listing.note } }

fn shown(db: State, user: User, id: Str, listing: Listing, now: Moment) -> ShownListing {
  may_take_down = access.listing_refusal(user, listing, :take_down) is none
  variety = access.variety(db, listing.variety_id)
  ShownListing {
    id,
    variety_id: listing.variety_id,
    variety_name: variety.name,
    crop: variety.crop,
    owner_name: account.name_of(db, listing.owner_id),
    count: Count(listing),
    source: listing.source,
    year: listing.year,
    is_mine: access.listing_refusal(user, listing, :change) is none,
    is_asked_for: access.is_waiting_for(db, user, id),
    may_take_down,
    holds_promise: may_take_down and promises.would_reopen(db, id, listing.packets, time.date(now)),
  }
}

// The freshest seed comes first.
export query of_variety(user: User, now: Now, db: State, variety_id: Text) -> List<ShownListing> {
  found = db.listings.all_with_key(it => it.variety, variety_id).to_list()
  found
    .map(((id, listing)) => shown(db, user, id, listing, now))
    .sorted_by(listing => -listing.year)
}

export query mine(user: User, now: Now, db: State) -> List<ShownListing> {
  found = db.listings.all_with_key(it => it.owner, user.id).reversed().to_list()
  found.map(((id, listing)) => shown(db, user, id, listing, now))
}

// Returns whether the listing has kept one of the member's promises.
export mutation add(
  user: User,
  edit db: State,
  edit tx: Tx,
  variety_id: Text,
  new: NewListing,
) -> Bool {
  (id, today) = (tx.new_id(), time.date(tx.now))
  _ = access.variety(db, variety_id)
  NewListing { packets, source, year, note } = new
  if year > today.year {
    fail calls.invalid("That year hasn't come yet.", field: "year")
  }

  if why_no_room(db, user.id, variety_id) is some(reason) { fail calls.invalid(reason) }
  history.check_room(db, user.id, tx.now)
  listing = Listing { owner_id: user.id, variety_id, packets, source, year, note }
  stock.add_listing(edit db, id, listing)
  promises.keep_with(edit db, id, listing, today)
}

fn why_no_room(db: State, owner_id: Text, variety_id: Text) -> Text? {
  if db.listings.count_by(it => it.owner_and_variety, (owner_id, variety_id)) >= max_per_variety {
    return "You have {max_per_variety} listings of this variety. Take one down first."
  }

  if db.listings.count_by(it => it.owner, owner_id) >= max_per_member {
    return "You have {max_per_member} listings. Take one down first."
  }

  none
}

// Returns why a packet that was given from this listing can't go back on it, or none if it can.
pub fn put_back_refusal(db: State, id: Str) -> Text? {
  if db.listings.get(id) is some(listing) {
    has_room = Packets.of(listing.packets + 1) is not none
    return if has_room { none } else { "Its listing is full, with {listing.packets} packets." }
  }

  if not db.run_out.has(id) { return "Its listing was taken down." }
  ended = db.ended_listings.get(id) else panic("a listing that has run out was shared")
  why_no_room(db, ended.owner_id, ended.variety_id)
}

// The Edit keeps a form that was opened before a gift from putting that packet back.
export mutation recount(
  user: User,
  edit db: State,
  edit tx: Tx,
  id: Text,
  change: Edit<Count>,
) -> Count {
  saved = access.listing(db, user, id, :change)
  count = change.over(Count(saved))
  if count.packets != saved.packets { history.check_room(db, user.id, tx.now) }
  stock.replace_listing(edit db, id, Listing { ..saved, packets: count.packets, note: count.note })
  promises.revise(edit db, saved.owner_id, [id], time.date(tx.now))
  count
}

// `was_warned` is whether the confirmation said that a promise would be open again.
export mutation take_down(
  user: User,
  edit db: State,
  edit tx: Tx,
  id: Text,
  seen: Seen<Count>,
  was_warned: Bool = false,
) {
  claim if succeeds and not was_warned {
    every promise_id: Text {
      if (old db).promises.row(promise_id)?.outcome is some(:kept(_)) {
        db.promises.row(promise_id)?.outcome is some(:kept(_))
      }
    }
  }

  saved = access.listing(db, user, id, :take_down)
  seen.check_unchanged(Count(saved))
  kept_ids = db.promises.all_with_key(it => it.kept_with, id).keys()
  stock.remove_listing(edit db, id, tx.now)
  promises.revise(edit db, saved.owner_id, [id], time.date(tx.now))

  // A refusal saves nothing, so this can go by what has really become of the promise.
  if not was_warned and kept_ids.any(it => db.promises.get(it)?.outcome == :open) {
    fail calls.invalid(
      "Nothing was taken down, since that would now reopen a promise. To go ahead anyway, press “Take down” again."
    )
  }
}

// For a member who has left. Their packets can't be had, so they mustn't hide that a variety is
// scarce.
pub fn take_down_all(edit db: State, owner_id: Str, now: Moment) {
  spec original = db
  ids = db.listings.all_with_key(it => it.owner, owner_id).keys()
  for done, id in ids {
    // These tell the proofs of the rules all that can have happened to a listing or a request.
    invariant every other: Text {
      db.listings.row(other)
        == if ids[..done].has(other) { none } else { original.listings.row(other) }
    }

    invariant every other: Text {
      if ids[..done].has(other) and records.is_shared(original.requests, other) {
        db.ended_listings.row(other) == original.listings.row(other)
      } else {
        db.ended_listings.row(other) == original.ended_listings.row(other)
      }
    }

    invariant every other: Text {
      db.requests.row(other) == original.requests.row(other)
        or (original.requests.row(other) is some(was)
          and was.status is :waiting
          and db.listings.row(was.listing_id) is none
          and db.requests.row(other) == was.moved_to(:lapsed, now))
    }

    prove records.is_shared(db.requests, id) == records.is_shared(original.requests, id)
    stock.remove_listing(edit db, id, now)
  }

  // These two steps show that no promise still counts the packets of a listing that has gone.
  prove every id: Text {
    if db.listings.row(id) != original.listings.row(id) {
      ids.has(id) and original.listings.row(id)?.owner_id == owner_id
    }
  }

  promises.revise(edit db, owner_id, ids, time.date(now))
  prove every id: Text {
    if db.promises.row(id) is some(promise)
        and promise.outcome is :kept(harvest)
        and original.listings.row(harvest.listing_id)?.owner_id == promise.grower_id
        and db.listings.row(harvest.listing_id) != original.listings.row(harvest.listing_id)
        and time.days_between(harvest.on, time.date(now)) < 90 {
      harvest.packets <= records.packets_given_from(db.requests, harvest.listing_id)
    }
  }
}
