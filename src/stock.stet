// Every change to the number of packets goes through here, which keeps each variety's total in step
// with its listings.
import ./rows { Listing }
import ./state { State }

pub fn packets_left(db: State, variety_id: Str) -> Size { db.totals.get(variety_id) else 0 }

pub fn add_listing(edit db: State, id: Str, listing: Listing) {
  db.listings.insert(id, listing)
  add_to_total(edit db, listing.variety_id, listing.packets)
}

// Saves `listing` in place of the one that has this id.
pub fn replace_listing(edit db: State, id: Str, listing: Listing) {
  saved = db.listings.get(id) else panic("the caller has just read it")
  db.listings.put(id, listing)
  add_to_total(edit db, saved.variety_id, listing.packets - saved.packets)
}

// Also closes the requests that were waiting for it, so that their askers can look elsewhere.
pub fn remove_listing(edit db: State, id: Str, now: Moment) {
  saved = db.listings.get(id) else panic("the caller has just read it")
  db.listings.remove(id)
  add_to_total(edit db, saved.variety_id, -saved.packets)
  for request_id in db.requests.all_with_key(it => it.waiting_for, id).keys() {
    request = db.requests.get(request_id) else panic("the index has just found it")
    db.requests.put(request_id, request.moved_to(:lapsed, now))
  }
}

fn add_to_total(edit db: State, variety_id: Str, change: Int) {
  db.totals.put(variety_id, packets_left(db, variety_id) + change)
}
