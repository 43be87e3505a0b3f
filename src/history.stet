// Each variety's history. Nobody can check that listed packets exist, so every change to a total is
// shown to all members under the name of whoever made it. It doesn't say who was given a packet.
import calls
import server/backend { Now, User }
import server/saved_state { Tx }
import ./account
import ./rows { Cause, Listing, Movement }
import ./state { State }

pub data ShownMovement {
  key id: Text,
  at: Moment,
  owner_name: Text,
  cause: Cause,
  change: Int,
  total: Int,
}

// A page of movements, oldest first.
pub data History { movements: List<ShownMovement>, has_earlier: Bool, until: Moment }

const max_shown = 200

// A movement is never erased, so one member mustn't be able to add any number.
const max_per_day = 3_000

// Returns the latest movements, or the latest before the one with this id. Every one has to be
// within reach, or someone could bury a false listing under a heap of small changes.
export query of_variety(
  _user: User,
  now: Now,
  db: State,
  variety_id: Text,
  before: Text? = none,
) -> History {
  end = before.map(id => (variety_id, id))
  latest = db.history.all().under(variety_id).before(end).reversed().limit(max_shown + 1).to_list()
  movements = latest[..min(latest.size, max_shown)].reversed().map(((key, movement)) => {
    Movement { at, owner_id, cause, change, total } = movement
    ShownMovement { id: key.1, at, owner_name: account.name_of(db, owner_id), cause, change, total }
  })

  History { movements, has_earlier: latest.size > max_shown, until: now }
}

// Call this before a listing or a recount. Nothing else is ever held up.
pub fn check_room(db: State, owner_id: Str, now: Moment) {
  entered = db.history.all_by(it => it.entered).under(owner_id)
  if entered.after((owner_id, now - 24h)).count() >= max_per_day {
    fail calls.invalid(
      "You've listed or recounted {max_per_day} times in a day. Please come back tomorrow."
    )
  }
}

// The store calls this at the end of every change, so no mutation can leave a movement out.
pub fn add_movements(before: State, edit after: State, edit tx: Tx) {
  has_gift = not after.requests.all_changes(before.requests, (_, _, now) => now?.status != :given)
  has_call_off = not after.requests.all_changes(
    before.requests,
    (_, _, now) => now?.status is not some(:called_off(_)),
  )
  var totals = Map<Text, Int>()
  for (was, now) in changed_listings(before, after) {
    listing = now else was else continue
    change = (now?.packets else 0) - (was?.packets else 0)
    if change == 0 { continue }
    edit total =
      totals.get_or_insert(listing.variety_id, before.totals.get(listing.variety_id) else 0)
    cause: Cause = if has_gift {
      :given
    } else if has_call_off {
      :put_back
    } else {
      cause_of(was, now, tx.user_id)
    }

    // Each gift has a line of its own, even if several are made at once.
    steps: List<Int> = if has_gift and change < 0 { List.filled(-change, -1) } else { [change] }
    for step in steps {
      total += step
      movement = Movement { at: tx.now, owner_id: listing.owner_id, cause, change: step, total }
      after.history.insert((listing.variety_id, tx.new_id()), movement)
    }
  }
}

fn changed_listings(before: State, after: State) -> List<(Listing?, Listing?)> {
  var changes = List<(Listing?, Listing?)>()
  _ = after.listings.all_changes(before.listings, (_, was, now) => {
    changes.push((was, now))
    true
  })

  changes
}

fn cause_of(was: Listing?, now: Listing?, actor_id: Str) -> Cause {
  match (was, now) {
    (none, _) => if now?.source == :home_saved { :harvested } else { :listed }
    (some(_), some(_)) => :recounted
    (some(listing), none) => if listing.owner_id == actor_id { :taken_back } else { :taken_down }
  }
}
