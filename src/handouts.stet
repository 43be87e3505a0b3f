// Saying yes to everyone who's waiting for a listing.
import calls
import time
import server/backend { Tx, User }
import ./access
import ./account
import ./giving { Offer }
import ./rows { Request }
import ./state { State }

pub data PassedOver { key id: Text, asker_name: Text, reason: Text }

// What the giver is told afterward.
pub data Handout { given: Int, passed_over: List<PassedOver>, has_run_out: Bool }

// `shown` has the requests as the confirmation showed them. Unlike a single gift, this goes ahead
// without any that have changed.
export mutation give(user: User, edit db: State, edit tx: Tx, shown: List<Offer>) -> Handout {
  // A packet goes only to a request that was waiting just as it was shown. So a second call, which
  // finds the first's requests answered, gives none of them another.
  claim if succeeds {
    every id: Text {
      if db.requests.row(id) != (old db).requests.row(id)
          and db.requests.row(id)?.status != :lapsed {
        (old db).requests.row(id) is some(was)
          and was.status is :waiting
          and shown.has(Offer { id, purpose: was.purpose, message: was.message })
      }
    }
  }

  offers = shown.sorted_by(offer => offer.id[..])  // Later ids sort after earlier ones.
  listing_id = common_listing(db, user, offers)
  (chosen, passed_over) = choose(db, user, offers, time.date(tx.now))
  if not chosen.is_empty() { giving.hand_over(edit db, user, listing_id, chosen, tx.now) }
  Handout { given: chosen.size, passed_over, has_run_out: db.run_out.has(listing_id) }
}

// Returns the id of the listing that all of these are for. It may have ended since they were shown.
fn common_listing(db: State, user: User, offers: [Offer]) -> Text {
  claim if succeeds {
    every offer in offers { db.requests.row(offer.id)?.listing_id == result }
  }

  claim if succeeds {
    every i in 1..offers.size { offers[i].id != offers[i - 1].id }
  }

  first = offers.first() else fail calls.invalid("There's nobody to give a packet to.")
  listing_id = access.request(db, user, first.id, :giver).listing_id
  for i in 1..offers.size {
    if access.request(db, user, offers[i].id, :giver).listing_id != listing_id {
      fail calls.invalid("Those requests aren't all for the same packets.")
    }

    if offers[i].id == offers[i - 1].id { fail calls.invalid("A request is named twice.") }
  }

  listing_id
}

// Returns the ids of the requests that get a packet, and why each of the others doesn't.
fn choose(
  db: State,
  user: User,
  offers: [Offer],
  today: time.Date,
) -> (List<Text>, List<PassedOver>) {
  proved require offers.strictly_sorted((a, b) => a.id < b.id)
  claim if succeeds { are_chosen_fairly(db, offers, result.0, today) }

  var chosen = List<Text>(), passed_over = List<PassedOver>(), askers = Set<Text>()
  for done, offer in offers {
    invariant are_chosen_fairly(db, offers[..done], chosen, today)
    invariant every id in chosen { db.requests.row(id) is some(it) and askers.has(it.asker_id) }

    request = access.request(db, user, offer.id, :giver)
    if why_not(db, user, offer, request, chosen.size, today) is some(reason) {
      asker_name = account.name_of(db, request.asker_id)
      passed_over.push(PassedOver { id: offer.id, asker_name, reason })
    } else {
      if askers.has(request.asker_id) { panic("a member waits for one packet of a variety") }
      askers.add(request.asker_id)
      chosen.push(offer.id)
    }
  }

  (chosen, passed_over)
}

spec fn are_chosen_fairly(db: State, offers: [Offer], ids: [Text], today: time.Date) -> Bool {
  ids.strictly_sorted((a, b) => a < b) and every turn in 0..ids.size {
    db.requests.row(ids[turn]) is some(request)
      and offers.has(Offer(ids[turn], request))
      and giving.may_give(db, ids[turn], today, turn)
      and every earlier in 0..turn { db.requests.row(ids[earlier])?.asker_id != request.asker_id }
  }
}

// Returns why this request gets no packet after the gifts that are ahead of it, or none if it does.
fn why_not(
  db: State,
  user: User,
  shown: Offer,
  request: Request,
  gifts_ahead: Size,
  today: time.Date,
) -> Text? {
  if request.status is :lapsed { return how_it_ended(db, request.listing_id) }
  if access.why_closed(request.status) is some(reason) { return reason }
  if Offer(shown.id, request) != shown { return "That request has changed since you saw it." }
  if gifts_ahead >= access.listing(db, user, request.listing_id, :give).packets { return none_left }

  giving.refusal(db, user, shown.id, today, gifts_ahead: gifts_ahead)
}

const none_left = "No packet was left for them."

// A listing that's there again had run out, since one that's taken down never returns.
fn how_it_ended(db: State, listing_id: Str) -> Text {
  has_run_out = db.run_out.has(listing_id) or db.listings.has(listing_id)
  if has_run_out { none_left } else { "The listing has been taken down." }
}
