// Who may see and do what. Queries and mutations get their rows from these functions, and don't
// test the user themselves.
import calls
import server/backend { User }
import ./roles { Role }
import ./rows { Listing, Variety }
import ./state { State }

pub fn is_curator(user: User) -> Bool { user.role >= Role.curator.rank() }

// Every member may read every variety.
pub fn variety(db: State, id: Str) -> Variety {
  db.varieties.get(id) else fail calls.not_found("That variety isn't in the catalog.")
}

// ## Listings
// Every member may read every listing.

pub type ListingAction = change | take_down

// Returns why `user` may not do `action` to this listing, or none if they may.
pub fn listing_refusal(user: User, saved: Listing, action: ListingAction) -> Str? {
  listing_rules(action, is_owner: saved.owner_id == user.id, is_curator: is_curator(user))
}

// The first row that matches wins.
table listing_rules(action: ListingAction, is_owner: Bool, is_curator: Bool) -> Str? {
  _          | true  | _    => none
  :take_down | false | true => none
  _          | false | _    => "Those aren't your packets."
}

pub fn listing(db: State, user: User, id: Str, action: ListingAction) -> Listing {
  saved = db.listings.get(id) else fail calls.not_found("Those packets are no longer listed.")
  if listing_refusal(user, saved, action) is some(reason) { fail calls.forbidden(reason) }
  saved
}
