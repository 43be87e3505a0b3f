// Every change to the number of packets goes through here, which keeps each variety's total in step
// with its listings.
import ./rows { Listing }
import ./state { State }

pub fn packets_left(db: State, variety_id: Str) -> Size { db.totals.get(variety_id) else 0 }

pub fn add_listing(edit db: State, id: Str, listing: Listing) {
  db.listings.insert(id, listing)
  add_to_total(edit db, listing.variety_id, listing.packets)
}

// Saves `listing` in place of the one that has this id.
pub fn replace_listing(edit db: State, id: Str, listing: Listing) {
  saved = db.listings.get(id) else panic("the caller has just read it")
  db.listings.put(id, listing)
  add_to_total(edit db, saved.variety_id, listing.packets - saved.packets)
}

pub fn remove_listing(edit db: State, id: Str) {
  saved = db.listings.get(id) else panic("the caller has just read it")
  db.listings.remove(id)
  add_to_total(edit db, saved.variety_id, -saved.packets)
}

fn add_to_total(edit db: State, variety_id: Str, change: Int) {
  db.totals.put(variety_id, packets_left(db, variety_id) + change)
}
