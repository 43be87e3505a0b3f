// What every change to the saved data has to satisfy. Each function compares the State before a
// change with the one after it, and `State.rules` gives it a name and enforces it.
import time
import ./records
import ./rows { CallOff, Harvest, Listing, Promise, Request }
import ./state { Requests, State }
import ./stock

// Whoever is making the change.
pub data Actor { id: Text, is_curator: Bool }

pub fn curators_keep_catalog(before: State, after: State, actor: Actor) -> Bool {
  actor.is_curator or after.varieties.all_changes(before.varieties, (_, _, _) => false)
}

// A curator may remove someone's listing, and do nothing else to it.
pub fn owners_keep_listings(before: State, after: State, actor: Actor) -> Bool {
  after.listings.all_changes(before.listings, (_, was, now) => match (was, now) {
    (some(listing), none) => listing.owner_id == actor.id or actor.is_curator
    (_, some(listing)) => listing.owner_id == actor.id and (was?.owner_id else actor.id) == actor.id
    (none, none) => true
  })
}

// Otherwise seed that had kept a promise could become another variety, or the company's.
pub fn listings_keep_their_seed(before: State, after: State) -> Bool {
  after.listings.all_changes(before.listings, (_, was, now) => {
    (some(old_listing), some(listing)) = (was, now) else return true
    (listing.variety_id, listing.source, listing.year)
      == (old_listing.variety_id, old_listing.source, old_listing.year)
  })
}

// Otherwise seed that someone has had could be forgotten, or seed that nobody had be credited.
pub fn shared_listings_are_remembered(before: State, after: State) -> Bool {
  after.listings.all_changes(before.listings, (id, was, now) => {
    now is not none
      or records.packets_given_from(after.requests, id) == 0
      or after.ended_listings.get(id) == was
  })
    and after.ended_listings.all_changes(before.ended_listings, (id, _, now) => {
      if now is none { return is_put_back_on(before, after, id) }
      now == before.listings.get(id)
        and not after.listings.has(id)
        and records.packets_given_from(after.requests, id) > 0
    })
}

// A listing is marked as run out by the gift of its last packet, and only until it returns.
pub fn only_gifts_run_listings_out(before: State, after: State) -> Bool {
  after.run_out.all_changes(before.run_out, (id, _, now) => {
    now is none or (is_given_from(before, after, id) and not after.listings.has(id))
  })
}

// Everyone loads all of a variety's listings, and disabling a member removes all of theirs in one
// change. The numbers are written out, so that a slip in the code's own constants breaks the rule.
pub fn listings_are_within_limits(before: State, after: State) -> Bool {
  after.listings.all_changes(before.listings, (_, was, now) => {
    (none, some(listing)) = (was, now) else return true
    after.listings.count_by(it => it.owner, listing.owner_id) <= 2_000
      and after.listings.count_by(
        it => it.owner_and_variety,
        (listing.owner_id, listing.variety_id),
      ) <= 10
  })
}

// ## Requests

pub fn requests_go_in_order(before: State, after: State, actor: Actor) -> Bool {
  after.requests.all_changes(before.requests, (_, was, now) => match (was, now) {
    (none, some(request)) => is_fair_to_ask(before, request, actor)
    (some(old_request), some(request)) =>
      keeps_terms(old_request, request) and may_move(after, old_request, request, actor)
    (_, none) => false
  })
}

fn is_fair_to_ask(before: State, request: Request, actor: Actor) -> Bool {
  listing = before.listings.get(request.listing_id) else return false
  request.status is :waiting
    and request.asker_id == actor.id
    and request.giver_id != actor.id
    and (request.giver_id, request.variety_id) == (listing.owner_id, listing.variety_id)
}

// What was asked for never changes, and why it was asked for changes only while it waits.
fn keeps_terms(was: Request, now: Request) -> Bool {
  if was.status is :given and now.status is :given {
    return now == Request { ..was, corrections: now.corrections }
      and now.corrections > was.corrections
  }

  given_at = if now.status is :given { now.given_at } else { was.given_at }
  kept = Request { ..was, status: now.status, since: now.since, given_at }
  now == kept
    or (now.status is :waiting
      and now == Request { ..kept, purpose: now.purpose, message: now.message })
}

fn may_move(after: State, was: Request, now: Request, actor: Actor) -> Bool {
  match (was.status, now.status) {
    (:waiting, :waiting) | (:given, :given) => actor.id == was.asker_id
    (:waiting, :withdrawn) => actor.id == was.asker_id or actor.is_curator
    (:waiting, :declined | :given) | (:given, :mailed) => actor.id == was.giver_id
    (:given | :mailed | :lost, :arrived) | (:mailed, :lost) => actor.id == was.asker_id
    (:given, :called_off(:by_asker)) => actor.id == was.asker_id
    (:given, :called_off(_)) => actor.id == was.giver_id
    (:waiting, :lapsed) => not after.listings.has(was.listing_id)
    else => false
  }
}

pub fn losses_wait_for_the_mail(before: State, after: State, time_now: Moment) -> Bool {
  after.requests.all_changes(before.requests, (_, was, now) => {
    (some(old_gift), some(gift)) = (was, now) else return true
    match gift.status {
      :mailed => gift.since == time_now
      :lost => time.days_between(time.date(old_gift.since), time.date(time_now)) >= 21
      else => true
    }
  })
}

pub fn askers_keep_addresses(before: State, after: State, actor: Actor) -> Bool {
  after.addresses.all_changes(before.addresses, (id, _, now) => {
    now?.owner == actor.id and after.requests.get(id)?.asker_id == actor.id
  })
}

pub fn corrections_are_counted(before: State, after: State) -> Bool {
  after.addresses.all_changes(before.addresses, (id, _, _) => {
    request = after.requests.get(id) else return false
    request.status is :waiting
      or (request.status is :given
        and before.requests.get(id) is some(was)
        and was.corrections < request.corrections <= 3)
  })
}

// ## Gifts

// Whether `rule` is true of each request that this change has given a packet to.
fn every_gift(before: State, after: State, rule: fn(Text, Request) -> Bool) -> Bool {
  after.requests.all_changes(before.requests, (id, was, now) => {
    request = now else return true
    request.status is not :given or was?.status == :given or rule(id, request)
  })
}

// The ids of the requests that were given this listing's packets, in the order that they asked.
pub fn gifts_from(before: Requests, after: Requests, listing_id: Text) -> List<Text> {
  claim result.strictly_sorted((a, b) => a < b)
  claim every id: Text {
    result.has(id) == is_gift_from(before, after, listing_id, id)
  }

  was_waiting = before.all_with_key(it => it.waiting_for, listing_id).keys()
  was_waiting.filter(id => after.get(id)?.status == :given)
}

pub spec fn is_gift_from(before: Requests, after: Requests, listing_id: Text, id: Text) -> Bool {
  before.row(id) is some(request)
    and request.status is :waiting
    and request.listing_id == listing_id
    and after.row(id)?.status == :given
}

// The rules find the same gifts as the code has made, in the same order.
pub proof fn gifts_are(before: Requests, after: Requests, listing_id: Text, ids: [Text]) {
  require ids.strictly_sorted((a, b) => a < b)
  require every id: Text { ids.has(id) == is_gift_from(before, after, listing_id, id) }
  claim if gifts_from(before, after, listing_id) returns found { found == ids }

  if gifts_from(before, after, listing_id) returns found {
    prove every id in found { ids.has(id) }
    prove every id in ids { found.has(id) }
    same_members_sorted(found, ids, (a, b) => a < b)
  }
}

// Whether `rule` is true of each listing that this change has given from, and the ids of its gifts.
// That covers every gift, since other rules have each one answer a waiting request, and change its
// listing.
fn every_handout(before: State, after: State, rule: fn(Text, [Text]) -> Bool) -> Bool {
  after.listings.all_changes(before.listings, (listing_id, _, _) => {
    ids = gifts_from(before.requests, after.requests, listing_id)
    ids.is_empty() or rule(listing_id, ids)
  })
}

// A gift is judged by what it leaves, which includes the packets for those who asked later.
pub fn scarce_gifts_go_to_savers(before: State, after: State, today: time.Date) -> Bool {
  every_handout(before, after, (_, ids) => List.filled_by(ids.size, turn => turn).all(turn => {
    gift = after.requests.get(ids[turn]) else return false
    left = (after.totals.get(gift.variety_id) else 0) + (ids.size - 1 - turn)
    may_leave(before, gift, left, today)
  }))
}

fn may_leave(before: State, gift: Request, left: Int, today: time.Date) -> Bool {
  variety = before.varieties.get(gift.variety_id) else return false
  left - stock.packets_of(before, gift.asker_id, gift.variety_id) >= variety.scarce_level
    or (gift.purpose is :save_seed(_)
      and not records.has_overdue(before, gift.asker_id, today)
      and not records.has_open_promise(before, gift.asker_id, gift.variety_id))
}

// Otherwise the rule above would miss the promise that someone's first packet had just begun.
pub fn nobody_gets_two_at_once(before: State, after: State) -> Bool {
  every_handout(before, after, (listing_id, ids) => {
    have_different_askers(after.requests, ids)
      and every_gift(before, after, (_, gift) => gift.listing_id == listing_id)
  })
}

fn have_different_askers(requests: Requests, ids: [Text]) -> Bool {
  claim result == every j in 0..ids.size {
    every i in 0..j {
      requests.row(ids[i])?.asker_id != requests.row(ids[j])?.asker_id
    }
  }

  askers = ids.map(id => requests.get(id)?.asker_id)
  for turn, asker in askers {
    if askers[..turn].has(asker) { return false }
  }

  true
}

pub fn gifts_come_from_owners(before: State, after: State, actor: Actor) -> Bool {
  are_owners = every_gift(before, after, (_, gift) => {
    listing = before.listings.get(gift.listing_id) else return false
    listing.owner_id == actor.id
      and listing.variety_id == gift.variety_id
      and packets_taken(before, after, gift.listing_id) > 0
  })

  are_owners
    and every_handout(before, after, (id, ids) => packets_taken(before, after, id) == ids.size)
}

fn packets_taken(before: State, after: State, listing_id: Text) -> Int {
  (before.listings.get(listing_id)?.packets else 0)
    - (after.listings.get(listing_id)?.packets else 0)
}

pub fn gifts_begin_promises(before: State, after: State, today: time.Date) -> Bool {
  every_gift(before, after, (id, gift) => {
    :save_seed(due) = gift.purpose else return true
    Request { asker_id, giver_id, variety_id, .. } = gift
    promise = Promise { grower_id: asker_id, giver_id, variety_id, made_on: today, due }
    due >= today and after.promises.get(id) == promise
  })
}

// ## Call-offs

// Whether `rule` is true of each gift that this change has called off.
fn every_call_off(before: State, after: State, rule: fn(Text, Request, CallOff) -> Bool) -> Bool {
  after.requests.all_changes(before.requests, (id, _, now) => {
    gift = now else return true
    :called_off(how) = gift.status else return true
    rule(id, gift, how)
  })
}

// The days count from `given_at`, so this also sees to it that a gift records its time.
pub fn askers_wait_to_call_off(
  before: State,
  after: State,
  time_now: Moment,
  is_disabled: fn(Text) -> Bool,
) -> Bool {
  every_gift(before, after, (_, gift) => gift.given_at == time_now)
    and every_call_off(before, after, (_, gift, how) => {
      how is not :by_asker
        or is_disabled(gift.giver_id)
        or (gift.given_at is some(at)
          and time.days_between(time.date(at), time.date(time_now)) >= 21)
    })
}

pub fn call_offs_end_promises(before: State, after: State, today: time.Date) -> Bool {
  every_call_off(before, after, (id, _, _) => match before.promises.get(id)?.outcome {
    some(:kept(_)) => false
    some(:open) => after.promises.get(id)?.outcome is some(:called_off(day)) and day == today
    else => after.promises.get(id) == before.promises.get(id)
  })
}

// The harm: someone owes seed for a packet that they'll never have, then or at any later time.
pub fn called_off_gifts_owe_nothing(before: State, after: State) -> Bool {
  after.requests.all_changes(before.requests, (id, _, _) => owes_nothing_new(before, after, id))
    and after.promises.all_changes(
      before.promises,
      (id, _, _) => owes_nothing_new(before, after, id),
    )
}

// A proof starts from any rows at all, so it's only shown that no change brings this about.
fn owes_nothing_new(before: State, after: State, id: Text) -> Bool {
  not owes_for_call_off(after, id) or owes_for_call_off(before, id)
}

// A kept promise counts, since it could be reopened.
fn owes_for_call_off(db: State, id: Text) -> Bool {
  db.requests.get(id)?.status is some(:called_off(_))
    and db.promises.get(id)?.outcome is some(:open | :kept(_))
}

// A call-off is final, so its packet goes back once at most.
pub fn only_givers_put_packets_back(before: State, after: State) -> Bool {
  every_call_off(before, after, (_, gift, how) => {
    changes_no_other = after.listings.all_changes(
      before.listings,
      (id, _, _) => how is :put_back and id == gift.listing_id,
    )
    changes_no_other and (how is not :put_back or has_one_more(before, after, gift.listing_id))
  })
}

fn has_one_more(before: State, after: State, id: Text) -> Bool {
  listing = after.listings.get(id) else return false
  if before.listings.get(id) is some(was) {
    return listing.packets == was.packets + 1
      and listing == Listing { ..was, packets: listing.packets }
  }

  before.run_out.has(id)
    and not after.run_out.has(id)
    and not after.ended_listings.has(id)
    and before.ended_listings.get(id) is some(ended)
    and listing == Listing { ..ended, packets: 1 }
}

fn is_put_back_on(before: State, after: State, listing_id: Text) -> Bool {
  not every_call_off(
    before,
    after,
    (_, gift, how) => how is not :put_back or gift.listing_id != listing_id,
  )
}

pub fn call_offs_are_taken_back(before: State, after: State, today: time.Date) -> Bool {
  every_call_off(before, after, (_, gift, _) => {
    count = listed_or_given(after, gift.listing_id)
    not counts_more_than(after, gift.listing_id, gift.giver_id, count, today)
  })
}

// ## Promises

// Seed takes time to grow, and with no limit, a promise need never fall overdue. A date is tested
// when it's offered, and again when its promise begins.
pub fn dates_are_within_limit(before: State, after: State, today: time.Date) -> Bool {
  are_offers_fair = after.requests.all_new_values(
    before.requests,
    request => request.purpose,
    purpose => {
      :save_seed(due) = purpose else return true
      is_fair_date(due, today)
    },
  )

  are_offers_fair
    and after.promises.all_new_values(
      before.promises,
      promise => promise.due,
      due => is_fair_date(due, today),
    )
}

// This doesn't use share/purposes.stet, so that a slip there breaks the rule.
fn is_fair_date(due: time.Date, today: time.Date) -> Bool {
  time.days_between(today, due) >= 60
    and (due.year - 3, due.month, due.day) <= (Int(today.year), today.month, today.day)
}

// This holds of a new promise, and from then on. One that an earlier release saved may be due or
// kept sooner, but no change can make it so.
pub fn seed_takes_time_to_grow(before: State, after: State) -> Bool {
  after.promises.all_changes(before.promises, (_, was, now) => {
    promise = now else return true
    has_time_to_grow(promise) or (was is some(old_promise) and not has_time_to_grow(old_promise))
  })
}

fn has_time_to_grow(promise: Promise) -> Bool {
  time.days_between(promise.made_on, promise.due) >= 60
    and not (promise.outcome is :kept(harvest)
      and time.days_between(promise.made_on, harvest.on) < 60)
}

pub fn promises_stand(before: State, after: State, actor: Actor, today: time.Date) -> Bool {
  after.promises.all_changes(before.promises, (id, was, now) => {
    promise = now else return false
    old_promise = was else return is_new_gift_for_seed(before, after, id)
    promise == Promise { ..old_promise, outcome: promise.outcome }
      and match (old_promise.outcome, promise.outcome) {
        (:open, :kept(harvest)) => harvest.on == today
          and is_new_seed(before, after, promise, harvest)
          and keeps_no_other(before, after, id, harvest.listing_id)
        (:open, :released(release)) => actor.is_curator
          and actor.id != promise.grower_id
          and (release.curator_id, release.on) == (actor.id, today)
        (:open, :called_off(_)) => before.requests.get(id)?.status == :given
          and after.requests.get(id)?.status is some(:called_off(_))
        (:kept(first), :kept(harvest)) if harvest.listing_id == first.listing_id =>
          is_lowered_count(after, first, harvest, today)
        (:kept(first), :kept(harvest)) => is_removed_too_soon(before, after, first, today)
          and is_spare_seed(before, after, promise, first, harvest.listing_id)
          and keeps_no_other(before, after, id, harvest.listing_id)
          and harvest.on == first.on
          and harvest.packets == min(first.packets, listed_or_given(after, harvest.listing_id))
        (:kept(harvest), :open) => is_removed_too_soon(before, after, harvest, today)
        else => false
      }
  })
}

fn is_new_gift_for_seed(before: State, after: State, request_id: Str) -> Bool {
  before.requests.get(request_id)?.status == :waiting
    and after.requests.get(request_id) is some(gift)
    and gift.status is :given
    and gift.purpose is :save_seed(_)
}

fn is_new_seed(before: State, after: State, promise: Promise, harvest: Harvest) -> Bool {
  not before.listings.has(harvest.listing_id)
    and not is_put_back_on(before, after, harvest.listing_id)
    and after.listings.get(harvest.listing_id) is some(listing)
    and is_promised_seed(listing, promise)
    and listing.packets == harvest.packets
}

fn is_lowered_count(after: State, first: Harvest, harvest: Harvest, today: time.Date) -> Bool {
  is_recent(first, today)
    and harvest.on == first.on
    and harvest.packets < first.packets
    and harvest.packets == listed_or_given(after, harvest.listing_id)
}

// Whether this listing came after the one that kept the promise, and could have kept it instead.
fn is_spare_seed(before: State, after: State, promise: Promise, first: Harvest, id: Text) -> Bool {
  id > first.listing_id
    and listed_or_given(after, id) > 0
    and (after.listings.get(id) is some(listing) and is_promised_seed(listing, promise)
      or after.ended_listings.get(id) is some(ended) and is_promised_seed(ended, promise))
    and not records.keeps_a_promise(before.promises, id)
}

fn is_promised_seed(listing: Listing, promise: Promise) -> Bool {
  listing.owner_id == promise.grower_id
    and listing.variety_id == promise.variety_id
    and listing.source is :home_saved
    and listing.year >= promise.made_on.year
}

// The listing is new or spare, so only the promises in this change need looking at.
fn keeps_no_other(before: State, after: State, promise_id: Str, listing_id: Str) -> Bool {
  after.promises.all_changes(before.promises, (id, _, now) => {
    id == promise_id
      or not (now?.outcome is some(:kept(harvest)) and harvest.listing_id == listing_id)
  })
}

// A grower whose new seed is still listed, or was shared, mustn't be treated as if they hadn't
// returned any.
pub fn listed_seed_keeps_promises(before: State, after: State) -> Bool {
  after.promises.all_changes(before.promises, (_, was, now) => {
    (some(:kept(first)), some(promise)) = (was?.outcome, now) else return true
    if promise.outcome is not :open { return true }
    theirs = (copy promise.grower_id, copy promise.variety_id)
    listed = after.listings.all_with_key(it => it.owner_and_variety, theirs).keys()
    ended = after.ended_listings.all_with_key(it => it.owner_and_variety, theirs).keys()
    not (listed + ended).any(id => {
      is_spare_seed(before, after, promise, first, id)
        and not records.keeps_a_promise(after.promises, id)
    })
  })
}

// The other half of reopening: a promise can't stay kept by seed that was taken straight back.
pub fn early_removals_reopen_promises(before: State, after: State, today: time.Date) -> Bool {
  after.listings.all_changes(before.listings, (id, was, now) => {
    (some(listing), none) = (was, now) else return true
    records.packets_given_from(after.requests, id) > 0
      or not counts_more_than(after, id, listing.owner_id, 0, today)
  })
}

// A record can't go on counting packets that were taken straight back. A gift takes none back.
pub fn records_count_real_packets(before: State, after: State, today: time.Date) -> Bool {
  after.listings.all_changes(before.listings, (id, was, _) => {
    listing = was else return true
    is_given_from(before, after, id)
      or not counts_more_than(after, id, listing.owner_id, listed_or_given(after, id), today)
  })
}

// The claims on these two split that rule's proof.
fn is_given_from(before: State, after: State, listing_id: Text) -> Bool {
  claim result == any id: Text {
    before.requests.row(id) is some(request)
      and request.status is :waiting
      and request.listing_id == listing_id
      and after.requests.row(id)?.status == :given
  }

  was_waiting = before.requests.all_with_key(it => it.waiting_for, listing_id).keys()
  was_waiting.any(id => after.requests.get(id)?.status == :given)
}

fn counts_more_than(
  db: State,
  listing_id: Text,
  owner_id: Text,
  count: Int,
  today: time.Date,
) -> Bool {
  claim result == any id: Text {
    db.promises.row(id) is some(promise)
      and promise.grower_id == owner_id
      and promise.outcome is :kept(harvest)
      and harvest.listing_id == listing_id
      and time.days_between(harvest.on, today) < 90
      and harvest.packets > count
  }

  db.promises.all_with_key(it => it.kept_with, listing_id).values().any(promise => {
    promise.grower_id == owner_id
      and promise.outcome is :kept(harvest)
      and is_recent(harvest, today)
      and harvest.packets > count
  })
}

fn listed_or_given(db: State, listing_id: Text) -> Int {
  (db.listings.get(listing_id)?.packets else 0)
    + records.packets_given_from(db.requests, listing_id)
}

// Whether a take-down or a call-off has just left the listing with no packet to count.
fn is_removed_too_soon(before: State, after: State, harvest: Harvest, today: time.Date) -> Bool {
  listed_or_given(before, harvest.listing_id) > 0
    and not after.listings.has(harvest.listing_id)
    and records.packets_given_from(after.requests, harvest.listing_id) == 0
    and is_recent(harvest, today)
}

// The number is written out, so that a slip in the code's own constant breaks the rule.
fn is_recent(harvest: Harvest, today: time.Date) -> Bool {
  time.days_between(harvest.on, today) < 90
}

pub fn growers_keep_appeals(before: State, after: State, actor: Actor) -> Bool {
  after.appeals.all_changes(
    before.appeals,
    (id, _, _) => after.promises.get(id)?.grower_id == actor.id,
  )
}

// ## History

// Each gift, and each other change to a listing's count, adds one movement, of that size and under
// its owner's name. No other movement is added. This shares no code with history.add_movements,
// which it checks.
pub fn movements_match_changes(before: State, after: State, time_now: Moment) -> Bool {
  var unrecorded = Map<(Text, Text, Int), Int>()  // by variety, owner and change
  _ = after.listings.all_changes(before.listings, (id, was, now) => {
    change = (now?.packets else 0) - (was?.packets else 0)
    if change != 0 and (was else now) is some(listing) {
      are_gifts = change < 0 and is_given_from(before, after, id)
      (size, count) = if are_gifts { (-1, -change) } else { (change, 1) }
      unrecorded.get_or_insert((listing.variety_id, listing.owner_id, size), 0) += count
    }

    true
  })

  _ = after.history.all_changes(before.history, (key, _, now) => {
    if now is some(movement) {
      unrecorded.get_or_insert((key.0, movement.owner_id, movement.change), 0) -= 1
    }

    true
  })

  unrecorded.all((_, count) => count == 0)
    and after.history.all_new_values(before.history, movement => movement.at, at => at == time_now)
}

// A movement is never erased. Gifts, call-offs and take-downs aren't limited, since each uses up
// something that is.
pub fn movements_are_within_limit(before: State, after: State, time_now: Moment) -> Bool {
  after.history.all_changes(before.history, (_, _, now) => {
    movement = now else return true
    entered = after.history.all_by(it => it.entered).under(movement.owner_id)
    movement.cause is :given | :put_back | :taken_back | :taken_down
      or entered.after((movement.owner_id, time_now - 24h)).count() <= 3_000
  })
}

// Each movement starts from the total that the one before it left, and the last leaves today's.
pub fn history_leads_to_totals(before: State, after: State) -> Bool {
  after.totals.all_changes(before.totals, (id, _, _) => ends_at_total(after, id))
    and after.history.all_changes(before.history, (key, _, now) => {
      movement = now else return false
      earlier = after.history.all().under(key.0).before(key).reversed().limit(1).values()
      movement.total == (earlier.first()?.total else 0) + movement.change
        and ends_at_total(after, key.0)
    })
}

fn ends_at_total(db: State, variety_id: Str) -> Bool {
  latest = db.history.all().under(variety_id).reversed().limit(1).values()
  latest.first()?.total == db.totals.get(variety_id)
}

// ## How rows agree

pub fn totals_add_up(before: State, after: State) -> Bool {
  after.listings.totals_match(
    before.listings,
    key: listing => listing.variety_id,
    amount: listing => listing.packets,
    totals: after.totals,
    totals_before: before.totals,
    total: total => total,
  )
}

pub fn listed_varieties_exist(before: State, after: State) -> Bool {
  after.totals.all_changes(before.totals, (id, _, _) => after.varieties.has(id))
    and after.varieties.all_changes(
      before.varieties,
      (id, _, now) => now is not none or not after.totals.has(id),
    )
}

// The rules find rows by the same indexes as the code, so a slip in one would get past both.
pub proof fn indexes_find_their_rows(db: State, id: Text, owner_id: Text, other_id: Text) {
  claim db.promises.all_with_key(it => it.kept_with, other_id).keys().has(id)
    == (db.promises.row(id)?.outcome is some(:kept(harvest)) and harvest.listing_id == other_id)
  claim db.requests.all_with_key(it => it.waiting_for, other_id).keys().has(id)
    == (db.requests.row(id) is some(it) and it.status is :waiting and it.listing_id == other_id)
  claim db.requests.all_with_key(it => it.given_from, other_id).keys().has(id)
    == (db.requests.row(id) is some(it)
      and it.status is :given | :mailed | :lost | :arrived
      and it.listing_id == other_id)
  claim db.listings.all_with_key(it => it.owner, owner_id).keys().has(id)
    == (db.listings.row(id)?.owner_id == owner_id)
  claim db.listings.all_with_key(it => it.owner_and_variety, (owner_id, other_id)).keys().has(id)
    == (db.listings.row(id) is some(it) and (it.owner_id, it.variety_id) == (owner_id, other_id))
  claim db.ended_listings
      .all_with_key(it => it.owner_and_variety, (owner_id, other_id))
      .keys()
      .has(id)
    == (db.ended_listings.row(id) is some(it)
      and (it.owner_id, it.variety_id) == (owner_id, other_id))
}
