// Every change to the number of packets goes through here, which keeps each variety's total in step
// with its listings.
import ./records
import ./rows { Listing, Packets }
import ./state { Requests, State }

pub fn packets_left(db: State, variety_id: Str) -> Size { db.totals.get(variety_id) else 0 }

// How many packets of a variety this member has listed.
pub fn packets_of(db: State, owner_id: Text, variety_id: Text) -> Size {
  // The gift and its rule both call this, so only these claims would notice a mistake in it.
  claim every id: Text {
    if db.listings.row(id) is some(it) and (it.owner_id, it.variety_id) == (owner_id, variety_id) {
      result >= it.packets
    }
  }

  tested claim result == db.listings.sum(it => {
    if (it.owner_id, it.variety_id) == (owner_id, variety_id) { it.packets } else { 0 }
  })

  theirs = db.listings.all_with_key(it => it.owner_and_variety, (owner_id, variety_id)).values()
  theirs.sum(listing => listing.packets)
}

pub fn add_listing(edit db: State, id: Str, listing: Listing) {
  db.listings.insert(id, listing)
  add_to_total(edit db, listing.variety_id, listing.packets)
}

// Saves `listing` in place of the one that has this id.
pub fn replace_listing(edit db: State, id: Str, listing: Listing) {
  saved = db.listings.get(id) else panic("the caller has just read it")
  db.listings.put(id, listing)
  add_to_total(edit db, saved.variety_id, listing.packets - saved.packets)
}

pub fn give_away(edit db: State, id: Str, count: Packets, now: Moment) {
  saved = db.listings.get(id) else panic("the caller has just read it")
  if count > saved.packets { panic("the caller has just counted them") }
  if Packets.of(saved.packets - count) is some(packets) {
    replace_listing(edit db, id, Listing { ..saved, packets })
  } else {
    remove_listing(edit db, id, now)
    db.run_out.put(id, ())
  }
}

// A listing that had run out returns under its own id, so it's never taken for later seed.
pub fn put_back(edit db: State, id: Str, owner_id: Str) {
  saved = db.listings.get(id) else db.ended_listings.get(id) else panic("it wasn't taken down")
  if saved.owner_id != owner_id { panic("a gift comes from its giver's own listing") }
  if db.listings.has(id) {
    replace_listing(edit db, id, Listing { ..saved, packets: saved.packets + 1 })
  } else {
    db.ended_listings.remove(id)
    db.run_out.remove(id)
    add_listing(edit db, id, Listing { ..saved, packets: 1 })
  }
}

// Also closes the requests that were waiting for it, so that their askers can look elsewhere.
pub fn remove_listing(edit db: State, id: Str, now: Moment) {
  saved = db.listings.get(id) else panic("the caller has just read it")
  db.listings.remove(id)
  if records.packets_given_from(db.requests, id) > 0 { db.ended_listings.put(id, saved) }
  add_to_total(edit db, saved.variety_id, -saved.packets)
  lapse_requests(edit db.requests, id, now)
}

fn lapse_requests(edit requests: Requests, listing_id: Str, now: Moment) {
  original = copy requests
  for id in original.all_with_key(it => it.waiting_for, listing_id).keys() {
    // This tells the proofs of the rules that nothing else happens to any request.
    invariant every other: Text {
      requests.row(other) == original.row(other)
        or (original.row(other) is some(was)
          and was.status is :waiting
          and was.listing_id == listing_id
          and requests.row(other) == was.moved_to(:lapsed, now))
    }

    request = original.get(id) else panic("the index has just found it")
    requests.put(id, request.moved_to(:lapsed, now))
  }
}

fn add_to_total(edit db: State, variety_id: Str, change: Int) {
  db.totals.put(variety_id, packets_left(db, variety_id) + change)
}
