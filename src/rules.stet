// What every change to the saved data has to satisfy. Each function compares the State before a
// change with the one after it, and `State.rules` gives it a name and enforces it.
import ./state { State }

// Whoever is making the change.
pub data Actor { id: Text, is_curator: Bool }

pub fn curators_keep_catalog(before: State, after: State, actor: Actor) -> Bool {
  actor.is_curator or after.varieties.all_changes(before.varieties, (_, _, _) => false)
}

// A curator may remove someone's listing, and do nothing else to it.
pub fn owners_keep_listings(before: State, after: State, actor: Actor) -> Bool {
  after.listings.all_changes(before.listings, (_, was, now) => match (was, now) {
    (some(listing), none) => listing.owner_id == actor.id or actor.is_curator
    (_, some(listing)) => listing.owner_id == actor.id and (was?.owner_id else actor.id) == actor.id
    (none, none) => true
  })
}

pub fn totals_add_up(before: State, after: State) -> Bool {
  after.listings.totals_match(
    before.listings,
    key: listing => listing.variety_id,
    amount: listing => listing.packets,
    totals: after.totals,
    totals_before: before.totals,
    total: total => total,
  )
}

pub fn listed_varieties_exist(before: State, after: State) -> Bool {
  after.totals.all_changes(before.totals, (id, _, _) => after.varieties.has(id))
    and after.varieties.all_changes(
      before.varieties,
      (id, _, now) => now is not none or not after.totals.has(id),
    )
}
