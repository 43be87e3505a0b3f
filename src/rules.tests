// These tests break each rule on purpose. The mutations never do, so nothing else would notice if a
// rule were weakened or removed.
import time
import server/private_rows { Private }
import server/saved_state
import ./asking { promising }
import ./call_offs
import ./promises
import ./roles { Role }
import ./rows { Listing, Movement, Outcome, Release, Status, Variety }
import ./stock

const today = time.Date { year: 2027, month: 3, day: 1 }
const yesterday = time.Date { year: 2027, month: 2, day: 28 }
const in_60_days = time.Date { year: 2027, month: 4, day: 30 }
const now = today.start_of_day()

const bean = Variety {
  name: "Lazy Wife",
  crop: :bean,
  last_sold: 2011,
  description: "",
  saving_tips: "",
  scarce_level: 3,
}

fn beans(owner_id: Str, packets: Int) -> Listing {
  Listing { owner_id, variety_id: "bean", packets, source: :company, year: 2024, note: "" }
}

fn request_by(asker_id: Str) -> Request {
  Request {
    asker_id,
    giver_id: "ann",
    listing_id: "anns",
    variety_id: "bean",
    purpose: :grow,
    message: "",
    asked_at: now,
    status: :waiting,
    since: now,
  }
}

fn move(edit db: State, request_id: Str, status: Status) {
  _ = db.requests.update(request_id, request => { request.status = status })
}

fn promise_by(grower_id: Str, due: time.Date) -> Promise {
  Promise { grower_id, giver_id: "ann", variety_id: "bean", made_on: today, due }
}

// Makes a gift with none of the mutation's checks.
fn force_gift(edit db: State, request_id: Str) {
  request = db.requests.get(request_id) else never
  db.requests.put(request_id, Request { ..request, status: :given, given_at: now })
  stock.give_away(edit db, request.listing_id, 1, now)
  if request.purpose is :save_seed(due) {
    db.promises.put(request_id, promise_by(request.asker_id, due))
  }
}

// Adds a movement to the end of the bean's history. Its id sorts before any that the store makes.
fn record(edit db: State, owner_id: Str, change: Int) {
  db.history.insert(("bean", "00{db.history.size()}"), Movement {
    at: now,
    owner_id,
    cause: :recounted,
    change,
    total: stock.packets_left(db, "bean"),
  })
}

// Ann has listed three packets of the bean, which is its scarce level. Bo is waiting for one to
// grow, and she has declined an earlier request of his. Cy, Di and Ed have offered promises, but Di
// has one that's overdue, and Ed's date has passed.
fn sample() -> State {
  var db = State {}
  db.varieties.insert("bean", bean)
  stock.add_listing(edit db, "anns", beans("ann", 3))
  record(edit db, "ann", 3)
  db.requests.insert("bo", request_by("bo"))
  db.requests.insert("declined", request_by("bo").moved_to(:declined, now))
  for (name, due) in [("cy", in_60_days), ("di", in_60_days), ("ed", yesterday)] {
    db.requests.insert(name, Request { ..request_by(name), purpose: :save_seed(due) })
  }

  db.promises.insert("overdue", promise_by("di", yesterday))
  db.promises.insert("second", promise_by("di", today))
  db.promises.insert("coras", promise_by("cora", today))
  db
}

// Returns the name of the rule that stops `user_id` from making this edit to the sample, or "" if
// none does. Cora is a curator, and everyone else is a member.
fn broken_by(user_id: Str, make_edit: fn(edit State)) -> Text {
  broken_from(sample(), user_id, make_edit)
}

fn broken_from(before: State, user_id: Str, make_edit: fn(edit State)) -> Text {
  role: Role = if user_id == "cora" { :curator } else { :member }
  var after = copy before, tx = saved_state.fake_tx(user_id, now, role.rank())
  make_edit(edit after)
  saved_state.run_rules(before, after, edit tx)
  if tx.broken_rule is some(rule) { "{rule.text()}" } else { "" }
}

test "only a curator can set someone else's name" {
  expect broken_by(each("ann", "cora"), db => db.names.put("ann", "Ann")) == ""
  expect broken_by("bo", db => db.names.put("ann", "Ann")).contains("someone else's name")
}

test "only a curator can change the catalog or a scarce level" {
  lowered = Variety { ..bean, scarce_level: 1 }
  expect broken_by("cora", db => db.varieties.put("bean", lowered)) == ""
  expect broken_by("ann", db => db.varieties.put("bean", lowered)).contains("the catalog")
  expect broken_by("ann", db => db.varieties.remove("bean")).contains("change the catalog")
}

test "only its owner can add or change a listing" {
  rule = "only its owner can add or change a listing"
  other = each("bo", "cora")
  expect broken_by("ann", db => stock.replace_listing(edit db, "anns", beans("ann", 9))) == ""
  expect broken_by(other, db => stock.replace_listing(edit db, "anns", beans("ann", 9))) == rule
  expect broken_by(other, db => stock.replace_listing(edit db, "anns", beans(other, 3))) == rule
  expect broken_by(other, db => stock.add_listing(edit db, "more", beans("ann", 1))) == rule
  expect broken_by("bo", db => stock.remove_listing(edit db, "anns", now)) == rule
  expect broken_by("cora", db => stock.remove_listing(edit db, "anns", now)) == ""
}

test "a listing's variety, source and year never change" {
  was = beans("ann", 3)
  altered = each(
    Listing { ..was, variety_id: "pea" },
    Listing { ..was, source: :home_saved },
    Listing { ..was, year: 2027 },
  )

  expect broken_by("ann", db => db.listings.put("anns", Listing { ..was, note: "Dry" })) == ""
  expect broken_by("ann", db => db.listings.put("anns", altered)).contains("source and year")
}

test "a member has up to 2,000 listings, and up to 10 of one variety" {
  (variety_id, most) = each(("bean", 10), ("pea", 2_000))
  is_full = each(false, true)
  var before = sample()  // It has one listing of Ann's.
  for i in 1..(if is_full { most } else { most - 1 }) {
    before.listings.insert("{i}", Listing { ..beans("ann", 1), variety_id })
  }

  var after = copy before
  stock.add_listing(edit after, "bos", beans("bo", 1))
  stock.replace_listing(edit after, "anns", beans("ann", 9))
  expect listings_are_within_limits(before, after)
  stock.add_listing(edit after, "more", beans("ann", 1))
  expect listings_are_within_limits(before, after) == not is_full
}

const in_order = "a request is made by its asker, and answered once by its giver"

test "a request is made by its asker, and answered once by its giver" {
  rule = in_order
  expect broken_by("zed", db => db.requests.put("new", request_by("zed"))) == ""
  expect broken_by("bo", db => db.requests.put("new", request_by("zed"))) == rule
  expect broken_by("ann", db => db.requests.put("new", request_by("ann"))) == rule
  expect broken_by("zed", db => db.requests.put("new", Request {
    ..request_by("zed"),
    giver_id: "bo",
  })) == rule

  reworded = Request { ..request_by("bo"), message: "Please" }
  expect broken_by("bo", db => db.requests.put("bo", reworded)) == ""
  expect broken_by("ann", db => db.requests.put("bo", reworded)) == rule
  expect broken_by("ann", db => db.requests.put("bo", reworded.moved_to(:declined, now))) == rule

  expect broken_by("ann", db => move(edit db, "bo", :declined)) == ""
  expect broken_by(each("bo", "cora"), db => move(edit db, "bo", each(:declined, :given))) == rule
  expect broken_by("ann", db => move(edit db, "bo", each(:withdrawn, :lapsed, :mailed))) == rule
  expect broken_by(each("ann", "bo"), db => move(edit db, "declined", each(:waiting, :given)))
    == rule
  expect broken_by("bo", db => db.requests.remove("bo")) == rule
}

// The sample, with a gift from Ann to Flo that got this status some days ago.
fn with_gift(status: Status, days_ago: Int) -> State {
  var db = sample()
  since = now - 24h * days_ago
  db.requests.insert("gift", Request { ..request_by("flo"), status, since, given_at: since })
  db
}

fn move_gift(edit db: State, status: Status) {
  db.requests.put("gift", (db.requests.get("gift") else never).moved_to(status, now))
}

test "only its asker marks a packet arrived or lost, and an arrival is final" {
  (was, status) = (each(Status.given, :mailed, :lost, :arrived), each(Status.arrived, :lost))
  (who, before) = (each("flo", "ann", "cora"), with_gift(was, 21))
  is_fair = who == "flo" and was is not :arrived and (status is :arrived or was is :mailed)
  expect broken_from(before, who, db => move_gift(edit db, status))
    == if is_fair { "" } else { in_order }
  expect broken_from(with_gift(:arrived, 0), who, db => move_gift(edit db, each(:given, :mailed)))
    == in_order
}

test "a packet is reported lost only 21 days or more after it was mailed" {
  too_soon = broken_from(with_gift(:mailed, each(0, 20)), "flo", db => move_gift(edit db, :lost))
  backdated = broken_from(with_gift(:given, 9), "ann", db => move(edit db, "gift", :mailed))
  expect too_soon.contains("reported lost") and backdated.contains("reported lost")
}

test "only the asker says where a packet goes" {
  expect broken_by("bo", db => db.addresses.put("bo", Private("bo", "7 Elm Row"))) == ""
  redirected = Private<rows.Address>(each("ann", "bo"), "1 Oak Lane")
  expect broken_by("ann", db => db.addresses.put("bo", redirected)).contains("only the asker")
}

test "a gift's address is corrected up to three times, and only while it's unsent" {
  (status, was, corrections, expected) = each(
    (Status.given, 0, 1, ""),
    (:given, 2, 3, ""),
    (:given, 3, 4, "corrected up to three times"),
    (each(:given, :mailed, :arrived), 1, 1, "corrected up to three times"),
    (Status.given, 3, 0, in_order),
    (Status.mailed, 0, 1, in_order),
  )

  var before = with_gift(status, 1)
  _ = before.requests.update("gift", gift => { gift.corrections = was })
  broken = broken_from(before, "flo", db => {
    db.addresses.put("gift", Private("flo", "9 Oak Lane"))
    _ = db.requests.update("gift", gift => { gift.corrections = corrections })
  })

  expect if expected == "" { broken == "" } else { broken.contains(expected) }
}

test "a scarce packet goes only to someone who promises seed and has no overdue promise" {
  expect broken_by("ann", db => force_gift(edit db, "cy")) == ""
  expect broken_by("ann", db => force_gift(edit db, each("bo", "di"))).contains("a scarce packet")
}

test "a scarce packet doesn't go to someone who has an open promise for that variety" {
  open = promise_by("cy", today)
  (earlier, level, is_allowed) = each(
    (open, 3, false),
    (open, 2, true),
    (Promise { ..open, variety_id: "pea" }, 3, true),
    (
      Promise { ..open, outcome: :kept(Harvest { on: today, listing_id: "gone", packets: 1 }) },
      3,
      true,
    ),
    (
      Promise {
        ..open,
        outcome: :released(Release { on: today, curator_id: "cora", reason: "Hail" }),
      },
      3,
      true,
    ),
  )

  var before = sample()
  before.varieties.put("bean", Variety { ..bean, scarce_level: level })
  before.promises.insert("earlier", earlier)
  broken = broken_from(before, "ann", db => force_gift(edit db, "cy"))
  expect if is_allowed { broken == "" } else { broken.contains("a scarce packet") }
}

test "an asker's own packets don't count toward their gift" {
  (asker, lister) = (each("bo", "di"), each("bo", "di"))
  var before = sample()
  stock.add_listing(edit before, "more", beans(lister, 999))
  record(edit before, lister, 999)
  broken = broken_from(before, "ann", db => force_gift(edit db, asker))
  expect if asker == lister { broken.contains("a scarce packet") } else { broken == "" }
}

test "a gift takes one packet from its giver's own listing" {
  no_packet = broken_by("ann", db => {
    force_gift(edit db, "cy")
    stock.replace_listing(edit db, "anns", beans("ann", each(1, 3)))
  })

  shared_packet = broken_by("ann", db => {
    stock.add_listing(edit db, "more", beans("ann", 9))
    force_gift(edit db, "cy")
    move(edit db, "bo", :given)
  })

  expect no_packet.contains("takes one packet") and shared_packet.contains("takes one packet")
}

// Returns the rule that stops Ann from giving her Bean to these requests in one change. Cy promises
// seed, and Bo, who asked before her, and Fay, who asked after, don't. Zed has 4 packets too.
fn broken_by_gifts(scarce_level: Int, request_ids: [Str]) -> Text {
  var before = sample()
  before.varieties.put("bean", Variety { ..bean, scarce_level })
  stock.add_listing(edit before, "zeds", beans("zed", 4))
  record(edit before, "zed", 4)
  before.requests.insert("fay", request_by("fay"))
  before.requests.insert("cy-again", Request {
    ..request_by("cy"),
    purpose: :save_seed(in_60_days),
  })

  broken_from(before, "ann", db => {
    for id in request_ids { force_gift(edit db, id) }
  })
}

test "gifts that are made at once are each judged by what those who asked earlier have left" {
  expect broken_by_gifts(5, ["bo", "fay"]) == "" and broken_by_gifts(6, ["bo", "cy"]) == ""
  expect broken_by_gifts(6, ["bo", "fay"]).contains("a scarce packet")
  expect broken_by_gifts(6, ["cy", each("di", "fay")]).contains("a scarce packet")
  expect broken_by_gifts(7, ["bo", "cy"]).contains("a scarce packet")
}

test "gifts that are made at once come from one listing, and go to different members" {
  expect broken_by_gifts(each(1, 9), ["cy", "cy-again"]).contains("different members")

  var before = sample()
  stock.add_listing(edit before, "more", beans("ann", 9))
  record(edit before, "ann", 9)
  before.requests.insert("fay", Request { ..request_by("fay"), listing_id: "more" })
  from_two = broken_from(before, "ann", db => {
    for id in ["bo", "fay"] { force_gift(edit db, id) }
  })

  expect from_two.contains("one listing")
}

test "a gift for a promise begins that promise" {
  expect broken_by("ann", db => force_gift(edit db, "ed")).contains("begins that promise")
  forgotten = broken_by("ann", db => {
    force_gift(edit db, "cy")
    db.promises.remove("cy")
  })

  expect forgotten.contains("begins that promise")
}

fn settle(edit db: State, promise_id: Str, outcome: Outcome) {
  _ = db.promises.update(promise_id, promise => { promise.outcome = outcome })
}

const stands = "a promise stands until it's kept, released or called off"

test "a promise can't be made up, put off or erased" {
  anyone = each("ann", "di", "cora")
  expect broken_by(anyone, db => db.promises.put("bo", promise_by("bo", today))) == stands
  expect broken_by(anyone, db => db.promises.put("overdue", promise_by("di", today))) == stands
  expect broken_by(anyone, db => db.promises.remove("overdue")) == stands
}

const bad_date = "a promised date is from 60 days to three years off"

fn offering(due: Str) -> Request { Request { ..request_by("bo"), purpose: promising(due) } }

test "a request can only offer a date that's from 60 days to three years off" {
  id = each("bo", "new")
  fair = offering(each("2027-04-30", "2029-12-31", "2030-03-01"))
  unfair = offering(
    each("2027-03-01", "2027-04-29", "2030-03-02", "2030-04-01", "2031-01-01", "9999-12-31")
  )
  expect broken_by("bo", db => db.requests.put(id, fair)) == ""
  expect broken_by("bo", db => db.requests.put(id, unfair)) == bad_date
}

test "a promise can't begin with a date that's under 60 days or over three years off" {
  (due, expected) = each(
    ("2027-04-29", bad_date),
    ("2027-04-30", ""),
    ("2030-03-01", ""),
    ("2030-03-02", bad_date),
    ("9999-12-31", bad_date),
  )
  var before = sample()
  before.requests.put("bo", offering(due))
  expect broken_from(before, "ann", db => force_gift(edit db, "bo")) == expected
}

const seed = Listing { ..beans("di", 2), source: :home_saved, year: 2027 }
const returned = Harvest { on: today, listing_id: "new", packets: 2 }

fn broken_by_keeping_with(listing: Listing, harvest: Harvest = returned) -> Text {
  broken_by(listing.owner_id, db => {
    stock.add_listing(edit db, "new", listing)
    settle(edit db, "overdue", :kept(harvest))
  })
}

test "a promise is kept only by its grower's new, home-saved seed" {
  expect broken_by_keeping_with(seed) == ""
  expect broken_by_keeping_with(Listing { ..seed, owner_id: "bo" }) == stands
  expect broken_by_keeping_with(Listing { ..seed, variety_id: "pea" }) == stands
  expect broken_by_keeping_with(Listing { ..seed, source: :company }) == stands
  expect broken_by_keeping_with(Listing { ..seed, year: 2026 }) == stands
}

test "a kept promise records the day and the packets of its listing" {
  expect broken_by_keeping_with(seed, harvest: Harvest { ..returned, packets: each(1, 3) })
    == stands
  expect broken_by_keeping_with(seed, harvest: Harvest { ..returned, on: yesterday }) == stands
}

test "no new promise is kept less than 60 days after its gift" {
  (days_ago, days_allowed, is_allowed) = each(
    (each(0, 59), each(60, 300), false),
    (60, each(60, 300), true),
    (each(0, 9), each(19, 59), true),  // Only an earlier release could save such a date.
  )

  made_on = today.plus_days(-days_ago) else never
  due = made_on.plus_days(days_allowed) else never
  var before = sample()
  before.promises.put("overdue", Promise { ..promise_by("di", due), made_on })
  broken = broken_from(before, "di", db => {
    stock.add_listing(edit db, "new", seed)
    settle(edit db, "overdue", :kept(returned))
  })

  expect if is_allowed { broken == "" } else { broken.contains("less than 60 days") }
}

// These two call the server's code, since no scene can save such a promise any more.
test "a saved promise that's due within 60 days of its gift can be kept at any time" {
  (due, is_kept) = each(("2027-03-20", true), ("2027-04-29", true), ("2027-04-30", false))
  march_10 = today.plus_days(9) else never
  promise = promise_by("cy", time.Date.parse(due) else never)
  var db = sample()
  db.promises.insert("saved", promise)
  expect promises.keep_with(edit db, "new", Listing { ..seed, owner_id: "cy" }, march_10) == is_kept
  expect db.promises.get("saved")?.outcome
    == if is_kept { Outcome.kept(Harvest { ..returned, on: march_10 }) } else { :open }
}

test "a saved promise that was kept on the day of its gift stays kept by later seed" {
  var before = kept_days_ago(0)
  _ = before.promises.update("overdue", promise => { promise.due = in_60_days })
  before.listings.insert("newer", seed)
  broken = broken_from(before, "di", db => {
    stock.remove_listing(edit db, "new", now)
    promises.revise(edit db, "di", ["new"], today)
  })

  expect broken == ""
}

test "each promise takes a listing of its own" {
  (second_listing, expected) = each(("new", stands), ("newer", ""))
  broken = broken_by("di", db => {
    for id in ["new", "newer"] { stock.add_listing(edit db, id, seed) }
    settle(edit db, "overdue", :kept(returned))
    settle(edit db, "second", :kept(Harvest { ..returned, listing_id: second_listing }))
  })

  expect broken == expected
}

// The sample, after Di kept her promise with one packet, which Bo is now waiting for.
fn kept_days_ago(days: Int) -> State {
  var db = sample()
  stock.add_listing(edit db, "new", Listing { ..seed, packets: 1 })
  record(edit db, "di", 1)
  on = today.plus_days(-days) else never
  settle(edit db, "overdue", :kept(Harvest { on, listing_id: "new", packets: 1 }))
  db.requests.insert("for-dis", Request { ..request_by("bo"), giver_id: "di", listing_id: "new" })
  db
}

fn take_down_seed(edit db: State, reopens: Bool) {
  stock.remove_listing(edit db, "new", now)
  if reopens { settle(edit db, "overdue", :open) }
}

test "seed that's taken down within 90 days, unshared, has to reopen its promise" {
  (before, who) = (kept_days_ago(each(0, 89)), each("di", "cora"))
  expect broken_from(before, who, db => take_down_seed(edit db, true)) == ""
  expect broken_from(before, who, db => take_down_seed(edit db, false)).contains("is open again")
}

test "seed that has been listed for 90 days, or shared, can't reopen its promise" {
  (days, status) =
    each((90, Status.waiting), (2_000, :waiting), (0, each(:given, :mailed, :lost, :arrived)))
  var before = kept_days_ago(days)
  move(edit before, "for-dis", status)
  who = each("di", "cora")
  expect broken_from(before, who, db => take_down_seed(edit db, false)) == ""
  expect broken_from(before, who, db => take_down_seed(edit db, true)) == stands
}

test "giving away the seed's last packet can't reopen its promise" {
  expect broken_from(kept_days_ago(0), "di", db => force_gift(edit db, "for-dis")) == ""
  reopened = broken_from(kept_days_ago(0), "di", db => {
    force_gift(edit db, "for-dis")
    settle(edit db, "overdue", :open)
  })

  expect reopened == stands
}

test "a promise isn't reopened while its seed is listed, or after that has gone" {
  var before = kept_days_ago(0)
  if each(false, true) {
    stock.remove_listing(edit before, "new", now)
    record(edit before, "di", -1)
  }

  anyone = each("bo", "di", "cora")
  expect broken_from(before, anyone, db => settle(edit db, "overdue", :open)) == stands
}

// Di takes her seed down, while she has this later listing too.
fn broken_with_spare(id: Str, spare: Listing, make_edit: fn(edit State)) -> Text {
  var before = kept_days_ago(0)
  before.listings.insert(id, spare)
  if id == "used" {
    settle(edit before, "second", :kept(Harvest { ..returned, listing_id: id }))
  }

  broken_from(before, "di", db => {
    take_down_seed(edit db, true)
    make_edit(edit db)
  })
}

fn pass_to(edit db: State, listing_id: Str, packets: Int = 1, on: time.Date = today) {
  settle(edit db, "overdue", :kept(Harvest { on, listing_id, packets }))
}

test "a promise passes to its grower's later seed, with its day and no more packets" {
  expect broken_with_spare("newer", seed, _ => {}).contains("isn't reopened")
  expect broken_with_spare("newer", seed, db => pass_to(edit db, "newer")) == ""
  expect broken_with_spare("newer", seed, db => pass_to(edit db, "newer", packets: 2)) == stands
  expect broken_with_spare("newer", seed, db => pass_to(edit db, "newer", on: yesterday)) == stands
}

test "a promise can't pass to seed that's earlier, in use or not what was promised" {
  (id, spare) = each(
    ("earlier", seed),
    ("used", seed),
    ("newer", Listing { ..seed, owner_id: "bo" }),
    ("newer", Listing { ..seed, variety_id: "pea" }),
    ("newer", Listing { ..seed, source: :company }),
    ("newer", Listing { ..seed, year: 2026 }),
  )

  expect broken_with_spare(id, spare, _ => {}) == ""
  expect broken_with_spare(id, spare, db => pass_to(edit db, id)) == stands
}

test "a promise passes to later seed that was shared before its listing ended" {
  var before = kept_days_ago(0)
  before.ended_listings.insert("newer", seed)
  gift = Request { ..request_by("bo"), giver_id: "di", listing_id: "newer", status: :given }
  before.requests.insert("shared", gift)
  (packets, expected) = each((0, "isn't reopened"), (1, ""), (2, stands))
  broken = broken_from(before, "di", db => {
    take_down_seed(edit db, true)
    if packets > 0 { pass_to(edit db, "newer", packets: packets) }
  })

  expect if expected == "" { broken == "" } else { broken.contains(expected) }
}

test "a listing that has ended is remembered if it was shared" {
  rule = "a listing that has ended is remembered if it was shared"
  (was, is_shared) = (beans("ann", 3), each(true, false))
  var before = sample()
  if is_shared { move(edit before, "bo", :mailed) }
  remembered: Listing? = each(none, some(was), some(Listing { ..was, source: :home_saved }))
  broken = broken_from(before, "ann", db => {
    stock.remove_listing(edit db, "anns", now)
    db.ended_listings.remove("anns")
    if remembered is some(listing) { db.ended_listings.put("anns", listing) }
  })

  expect broken == if remembered == (if is_shared { some(was) } else { none }) { "" } else { rule }
  expect broken_from(before, "ann", db => db.ended_listings.put("anns", was)) == rule
  before.ended_listings.put("earlier", was)
  expect broken_from(before, "ann", db => db.ended_listings.remove("earlier")) == rule
}

// The sample, after Di kept her promise with five packets, and gave one of them.
fn kept_with_five(days_ago: Int) -> State {
  var db = kept_days_ago(days_ago)
  stock.replace_listing(edit db, "new", Listing { ..seed, packets: 4 })
  record(edit db, "di", 3)
  move(edit db, "for-dis", :mailed)
  credit(edit db, days_ago, 5)
  db
}

fn credit(edit db: State, days_ago: Int, packets: Int) {
  on = today.plus_days(-days_ago) else never
  settle(edit db, "overdue", :kept(Harvest { on, listing_id: "new", packets }))
}

test "for 90 days, a record goes down to the packets that are listed or given, and never up" {
  too_many = "a record doesn't count packets that are taken back within 90 days"
  (days_ago, listed, credited, expected) = each(
    (89, 2, 3, ""),
    (89, 0, 1, ""),
    (89, 9, 5, ""),
    (90, 0, 5, ""),
    (89, each(0, 3), 5, too_many),
    (89, 2, each(2, 4), stands),
    (89, 9, 10, stands),
    (90, 2, 3, stands),
  )

  broken = broken_from(kept_with_five(days_ago), "di", db => {
    if listed == 0 {
      stock.remove_listing(edit db, "new", now)
    } else {
      stock.replace_listing(edit db, "new", Listing { ..seed, packets: listed })
    }

    credit(edit db, days_ago, credited)
  })

  expect broken == expected
}

// ## Call-offs

test "only its two sides call off a gift, and only while it's unsent" {
  (was, who) = (each(Status.given, :mailed, :lost, :arrived), each("flo", "ann", "bo", "cora"))
  (side, how) = each(("flo", CallOff.by_asker), ("ann", :by_giver))
  expect broken_from(with_gift(was, 21), who, db => move_gift(edit db, :called_off(how)))
    == if was is :given and who == side { "" } else { in_order }
  expect broken_from(with_gift(:given, 21), "flo", db => move_gift(edit db, :called_off(:put_back)))
    == in_order
}

const one_packet =
  "a call-off changes no listing, except that its giver may put that one packet back"

test "a call-off changes no listing, except that its giver may put that one packet back" {
  (how, added) = (each(CallOff.by_giver, :put_back), each(-1, 0, 1, 2))
  broken = broken_from(with_gift(:given, 0), "ann", db => {
    move_gift(edit db, :called_off(how))
    stock.replace_listing(edit db, "anns", beans("ann", 3 + added))
  })

  expect broken == if added == (if how is :put_back { 1 } else { 0 }) { "" } else { one_packet }
}

// The sample, after Di gave Bo the only packet of the seed that kept her promise.
fn run_out(days_ago: Int) -> State {
  var db = kept_days_ago(days_ago)
  force_gift(edit db, "for-dis")
  record(edit db, "di", -1)
  db
}

test "a listing returns only if it had run out, as it was, and isn't new seed" {
  (slip, expected) = each(
    ("", ""),
    ("taken down", one_packet),
    ("altered", one_packet),
    ("still run out", one_packet),
    ("new seed", stands),
  )

  var before = run_out(0)
  if slip == "taken down" { before.run_out.remove("new") }
  broken = broken_from(before, "di", db => {
    move(edit db, "for-dis", :called_off(:put_back))
    stock.put_back(edit db, "new", "di")
    if slip == "altered" {
      db.listings.put("new", Listing { ..seed, packets: 1, year: 2026 })
    }

    if slip == "still run out" { db.run_out.put("new", ()) }
    if slip == "new seed" {
      settle(edit db, "second", :kept(Harvest { ..returned, packets: 1 }))
    }
  })

  expect broken == expected
}

test "a listing that was taken down never counts as having run out" {
  broken = broken_from(with_gift(:given, 0), "ann", db => {
    stock.remove_listing(edit db, "anns", now)
    db.run_out.put("anns", ())
  })

  expect broken.contains("having run out")
}

test "a call-off is final" {
  before = with_gift(:called_off(:by_asker), 0)
  status = each(Status.given, :mailed, :arrived, :lost, :called_off(:by_giver))
  expect broken_from(before, each("flo", "ann"), db => move_gift(edit db, status)) == in_order
}

test "an asker calls off a gift only after 21 days, or while its giver is disabled" {
  (days_ago, is_saved_earlier, disabled) = (each(0, 20, 21), each(false, true), each("ann", "flo"))
  var before = with_gift(:given, days_ago)
  if is_saved_earlier {
    _ = before.requests.update("gift", gift => { gift.given_at = none })
  }

  var after = copy before
  move_gift(edit after, :called_off(:by_asker))
  has_waited = days_ago == 21 and not is_saved_earlier
  is_fair = has_waited or disabled == "ann"
  expect askers_wait_to_call_off(before, after, now, id => id == disabled) == is_fair
  expect (broken_from(before, "flo", db => move_gift(edit db, :called_off(:by_asker))) == "")
    == has_waited

  // This calls the server's code, since no scene can save an earlier release's gift.
  gift = before.requests.get("gift") else never
  expect (call_offs.askers_refusal(before, "gift", gift, disabled == "ann", today) is none)
    == is_fair
  expect broken_from(before, "ann", db => move_gift(edit db, :called_off(:by_giver))) == ""
}

test "a gift can't be backdated" {
  at_the_gift = broken_by("ann", db => {
    force_gift(edit db, "cy")
    _ = db.requests.update("cy", gift => { gift.given_at = now - 24h })
  })

  afterward = broken_from(with_gift(:given, 0), "flo", db => {
    _ = db.requests.update("gift", gift => { gift.given_at = now - 24h })
  })

  expect at_the_gift.contains("only after 21 days") and afterward == in_order
}

test "a call-off ends an open promise and no other, and nothing else does" {
  released = Outcome.released(Release { on: today, curator_id: "cora", reason: "Hail" })
  (ended, not_ended) = (Outcome.called_off(today), "a call-off ends an open promise")
  (was, outcome, is_called_off, expected) = each<(Outcome, Outcome, Bool, Str)>(
    (:open, ended, true, ""),
    (released, released, true, ""),
    (:open, :open, true, not_ended),
    (:open, :called_off(yesterday), true, not_ended),
    (:kept(returned), :kept(returned), true, not_ended),
    (each(released, :kept(returned)), ended, true, stands),
    (:open, ended, false, stands),
    (ended, :open, false, stands),
  )

  var before = with_gift(:given, 21)
  before.promises.insert("gift", Promise { ..promise_by("flo", yesterday), outcome: was })
  broken = broken_from(before, "flo", db => {
    if is_called_off { move_gift(edit db, :called_off(:by_asker)) }
    settle(edit db, "gift", outcome)
  })

  expect if expected == "" { broken == "" } else { broken.contains(expected) }
}

test "a called-off gift never leaves its asker overdue or barred" {
  before = with_gift(each(Status.given, :called_off(:by_asker)), 21)
  var after = copy before
  move_gift(edit after, :called_off(:by_asker))
  (outcome, is_clear) =
    each<(Outcome, Bool)>((:open, false), (:kept(returned), false), (:called_off(today), true))
  after.promises.insert("gift", Promise { ..promise_by("flo", yesterday), outcome })
  expect called_off_gifts_owe_nothing(before, after) == is_clear
}

test "a record doesn't count a packet that's called off within 90 days" {
  (days_ago, is_reopened, expected) = each(
    (89, true, ""),
    (89, false, "a record doesn't count a packet that's called off within 90 days"),
    (90, false, ""),
    (90, true, stands),
  )

  broken = broken_from(run_out(days_ago), "di", db => {
    move(edit db, "for-dis", :called_off(:by_giver))
    if is_reopened { settle(edit db, "overdue", :open) }
  })

  expect broken == expected
}

test "a release records who made it, and when" {
  release = each(
    Release { on: today, curator_id: "ann", reason: "Hail" },
    Release { on: yesterday, curator_id: "cora", reason: "Hail" },
  )

  expect broken_by("cora", db => settle(edit db, "overdue", :released(release))) == stands
}

test "a promise is released only by a curator, and never their own" {
  released = Outcome.released(Release { on: today, curator_id: "cora", reason: "Hail" })
  expect broken_by("cora", db => settle(edit db, "overdue", released)) == ""
  expect broken_by("cora", db => settle(edit db, "coras", released)) == stands
  expect broken_by(each("ann", "di"), db => settle(edit db, "overdue", released)) == stands
}

test "only its grower can appeal a promise" {
  expect broken_by("di", db => db.appeals.put("overdue", "Hail")) == ""
  expect broken_by(each("ann", "cora"), db => db.appeals.put("overdue", "Hail")).contains("appeal")
}

test "a variety's total is the sum of its listings" {
  expect broken_by("ann", db => db.totals.put("bean", 4)).contains("the sum")
  expect broken_by("ann", db => db.listings.remove("anns")).contains("the sum")
}

test "a variety that has been listed is in the catalog" {
  stray = Listing { ..beans("ann", 1), variety_id: "unknown" }
  expect broken_by("ann", db => stock.add_listing(edit db, "more", stray))
    .contains("in the catalog")
  expect broken_by("cora", db => db.varieties.remove("bean")).contains("in the catalog")
}

test "history is never rewritten" {
  expect broken_by(each("ann", "cora"), db => db.history.remove(("bean", "000")))
    == "history is never rewritten"
}

test "a movement can't be made up" {
  expect broken_by(each("ann", "cora"), db => record(edit db, "bo", 0)).contains("its own movement")
}

test "a history that has fallen behind its total can't be carried on" {
  var behind = sample()
  stock.add_listing(edit behind, "unrecorded", beans("ann", 1))
  expect broken_from(behind, "ann", db => stock.add_listing(edit db, "more", beans("ann", 2)))
    == "a variety's history adds up to its total"
}

// The store writes the history in `broken_by`, so these write their own and call the rules. Ann has
// added two listings of two packets to her three, in one change.
fn with_history(movements: [Movement]) -> (State, State) {
  before = sample()
  var after = copy before
  for id in ["more", "still-more"] { stock.add_listing(edit after, id, beans("ann", 2)) }
  for i, movement in movements { after.history.insert(("bean", "01{i}"), movement) }
  (before, after)
}

const to_five = Movement { at: now, owner_id: "ann", cause: :listed, change: 2, total: 5 }
const to_seven = Movement { ..to_five, total: 7 }

fn match_changes(movements: [Movement]) -> Bool {
  (before, after) = with_history(movements)
  movements_match_changes(before, after, now)
}

test "each change to a listing's count has its own movement in the history" {
  expect match_changes([to_five, to_seven])
  expect not match_changes([]) and not match_changes([to_seven])
  expect not match_changes([Movement { ..to_seven, change: 4 }])
  expect not match_changes([to_five, to_seven, to_seven])
  expect not match_changes([to_five, Movement { ..to_seven, owner_id: "bo" }])
  expect not match_changes([to_five, Movement { ..to_seven, change: 1 }])
  expect not match_changes([to_five, Movement { ..to_seven, at: now - 24h }])
}

test "each gift has its own movement, even if several are made at once" {
  (changes, is_right) = each<(List<Int>, Bool)>(([-1, -1], true), ([-2], false), ([-1], false))
  before = sample()
  var after = copy before
  for id in ["bo", "cy"] { force_gift(edit after, id) }
  for change in changes { record(edit after, "ann", change) }
  expect movements_match_changes(before, after, now) == is_right
}

test "a member lists or recounts up to 3,000 times in a day" {
  var before = State {}
  for i in 0..3_000 { before.history.insert(("pea", "{i}"), to_five) }
  (movement, is_allowed) = each(
    (Movement { ..to_five, cause: each(:listed, :harvested, :recounted) }, false),
    (Movement { ..to_five, cause: each(:given, :put_back, :taken_back, :taken_down) }, true),
    (Movement { ..to_five, owner_id: each("amy", "bo") }, true),
    (Movement { ..to_five, at: now + 23h }, false),
    (Movement { ..to_five, at: now + 24h }, true),
  )

  var after = copy before
  after.history.insert(("bean", "new"), movement)
  expect movements_are_within_limit(before, after, movement.at) == is_allowed
}

fn lead_to_total(movements: [Movement]) -> Bool {
  (before, after) = with_history(movements)
  history_leads_to_totals(before, after)
}

test "a variety's history adds up to its total" {
  expect lead_to_total([to_five, to_seven])
  expect not lead_to_total([]) and not lead_to_total([to_five]) and not lead_to_total([to_seven])
  expect not lead_to_total([to_seven, to_five])
  expect not lead_to_total([Movement { ..to_five, total: 6 }, to_seven])
}
