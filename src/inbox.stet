// What a giver sees: the requests for their packets, and the gifts that they've made.
import time
import server/backend { Now, User }
import ./access
import ./account
import ./call_offs { Stakes }
import ./giving { Offer }
import ./records { Entry }
import ./rows { Request, Source, Status }
import ./state { State }
import ./varieties { Summary }

pub data Waiting {
  offer: Offer,
  listing_id: Text,
  variety: Summary,
  seed_year: Int,  // This tells the giver which of their listings it's for.
  asker_name: Text,
  asked_at: Moment,
  record: List<Entry>,
  obstacle: Text?,  // why it can't be given today
}

// This tells a giver which of their listings a gift is from.
pub data Seed { source: Source, year: Int }

pub data Gift {
  key id: Text,
  variety: Summary,
  seed: Seed?,  // while it's unsent
  asker_name: Text,
  status: Status,
  since: Moment,
  address: Text?,  // while it's unsent
  promise: Entry?,
  stakes: Stakes?,  // while it can be called off
}

// The oldest comes first, after any that can't be given today have been moved to the end.
export query waiting(user: User, now: Now, db: State) -> List<Waiting> {
  today = time.date(now)
  access.requests_to(db, user)
    .filter(((_, request)) => request.status is :waiting)
    .map(((id, request)) => Waiting {
      offer: Offer(id, request),
      listing_id: request.listing_id,
      variety: varieties.summary(db, request.variety_id),
      seed_year: access.listing(db, user, request.listing_id, :give).year,
      asker_name: account.name_of(db, request.asker_id),
      asked_at: request.asked_at,
      record: access.askers_record(db, user, id, today),
      obstacle: giving.refusal(db, user, id, today),
    })
    .sorted_by(request => request.obstacle is not none)
}

// The most recent comes first.
export query gifts(user: User, now: Now, db: State) -> List<Gift> {
  access.requests_to(db, user)
    .filter(((_, request)) => request.status.counts_as_given() or request.status is :called_off(_))
    .map(((id, request)) => gift(db, user, id, request, time.date(now)))
    .sorted_by(it => -it.since.ms())
}

fn gift(db: State, user: User, id: Str, request: Request, today: time.Date) -> Gift {
  may_call_off = request.status is :given and call_offs.refusal(db, id) is none
  Gift {
    id,
    variety: varieties.summary(db, request.variety_id),
    seed: if request.status is :given { seed_of(db, request.listing_id) } else { none },
    asker_name: account.name_of(db, request.asker_id),
    status: request.status,
    since: request.since,
    address: access.address(db, user, id),
    promise: access.entry_for_gift(db, user, id, today),
    stakes: if may_call_off { Stakes(db, id, request, today) } else { none },
  }
}

// Returns none if the listing ended under an earlier release, which didn't remember it.
fn seed_of(db: State, listing_id: Str) -> Seed? {
  listing = db.listings.get(listing_id) else try db.ended_listings.get(listing_id)
  Seed { source: listing.source, year: listing.year }
}

// The numbers that the navigation shows.
pub data ToDo { to_answer_or_mail: Int, overdue: Int }

export query to_do(user: User, now: Now, db: State) -> ToDo {
  ToDo {
    to_answer_or_mail: access.requests_to(db, user)
      .count(((_, it)) => it.status is :waiting | :given),
    overdue: access.own_overdue_count(db, user, time.date(now)),
  }
}
