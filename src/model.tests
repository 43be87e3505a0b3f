// Plays random seasons on the real server and on a plain model, which is written from SPEC.md and
// NOTES.md and shares no logic with it. The rules can only refuse a bad change, so this is what
// notices a fair one that's refused, or a wrong figure in a reply.
import calls { Edit, ExportCall, Seen }
import random
import sim
import time
import server/scenarios { TestClient, move_clock }
import ./account { signed_in }
import ./asking { Terms }
import ./call_offs { calling_off }
import ./delivery { correction }
import ./giving { Offer, mailing }
import ./handouts
import ./history
import ./inbox
import ./listings { Count, NewListing }
import ./main { play }
import ./people { invited }
import ./promises
import ./records { Progress }
import ./rows { CallOff, Cause, Status }
import ./stalled
import ./varieties { add_variety, set_level, summary_of }
import ../share/purposes { Purpose }

// People, varieties and rows go by their positions, and days count from the scene's first.
const names: List<Text> = ["ann", "bo", "cy", "admin"]
const curator = 3

fn date_of(day: Int) -> time.Date {
  time.Date { year: 2027, month: 3, day: 1 }.plus_days(day) else never
}

// ## The model

// It has no packets once it's gone. `saved_in` is none for the company's.
data Lot {
  owner: Int,
  variety: Int,
  packets: Int,
  year: Int,
  saved_in: Int?,
  listed_on: Int,
  is_taken_down: Bool = false,
}

data Ask {
  asker: Int,
  lot: Int,
  due: Int?,
  status: Status = :waiting,
  given_on: Int = 0,
  mailed_on: Int = 0,
  corrections: Int = 0,
}

data Seed { lot: Int, on: Int, packets: Int }

data Pledge {
  ask: Int,
  grower: Int,
  variety: Int,
  made: Int,
  due: Int,
  seed: Seed? = none,
  is_released: Bool = false,
  is_called_off: Bool = false,
}

data Move { variety: Int, owner: Int, cause: Cause, change: Int, total: Int }

data Model {
  day: Int = 0,
  levels: List<Int> = [2, 4],
  lots: List<Lot> = [],
  asks: List<Ask> = [],
  pledges: List<Pledge> = [],
  moves: List<Move> = [],
  gifts: List<Int> = [],  // the asks, in the order that they were given
  disabled: Int? = none,
}

fn Model.total(self, variety: Int) -> Int {
  @lots.filter(lot => lot.variety == variety).sum(lot => lot.packets)
}

fn Pledge.is_open(self) -> Bool { @seed is none and not @is_released and not @is_called_off }

fn Pledge.progress(self, day: Int) -> Progress {
  if @is_released { return :released }
  if @is_called_off { return :called_off }
  if @seed is some(seed) {
    return if seed.on <= @due { :kept } else { :kept_late }
  }

  if day <= @due { :growing } else { :overdue }
}

fn Model.set_count(edit self, lot: Int, packets: Int, cause: Cause) {
  Lot { owner, variety, packets: was, .. } = copy @lots[lot]
  @lots[lot].packets = packets
  if cause is :taken_back | :taken_down { @lots[lot].is_taken_down = true }
  if packets != was {
    @moves.push(Move { variety, owner, cause, change: packets - was, total: @total(variety) })
  }

  for edit ask in @asks {
    if packets == 0 and ask.lot == lot and ask.status is :waiting { ask.status = :lapsed }
  }
}

fn Model.has_room(self, owner: Int, variety: Int) -> Bool {
  @lots.count(it => (it.owner, it.variety) == (owner, variety) and it.packets > 0) < 10
}

// Each of these returns whether the step is allowed.
fn Model.list(
  edit self,
  owner: Int,
  variety: Int,
  packets: Int,
  is_saved: Bool,
  year: Int,
) -> Bool {
  if not @has_room(owner, variety) { return false }
  lot = @lots.size
  @lots.push(Lot {
    owner,
    variety,
    packets: 0,
    year,
    saved_in: if is_saved { year } else { none },
    listed_on: @day,
  })

  @set_count(lot, packets, if is_saved { :harvested } else { :listed })
  owed = @pledges.filter(it => {
    it.is_open()
      and (it.grower, it.variety) == (owner, variety)
      and is_saved
      and year >= date_of(it.made).year
      and @day >= it.made + 60
  })

  first = owed.min_by(it => (it.due, it.ask))?.ask
  for edit pledge in @pledges {
    if first == pledge.ask { pledge.seed = Seed { lot, on: @day, packets } }
  }

  true
}

fn Model.recount(edit self, who: Int, lot: Int, packets: Int) -> Bool {
  if @lots[lot].packets == 0 or who != @lots[lot].owner { return false }
  @set_count(lot, packets, :recounted)
  @drop_what_was_taken_back(lot)
  true
}

fn Model.take_down(edit self, who: Int, lot: Int, was_warned: Bool) -> Bool {
  is_owner = who == @lots[lot].owner
  if @lots[lot].packets == 0 or not (is_owner or who == curator) { return false }
  var after = copy self
  after.set_count(lot, 0, if is_owner { :taken_back } else { :taken_down })
  after.drop_what_was_taken_back(lot)
  reopens = after.pledges.count(it => it.is_open()) > @pledges.count(it => it.is_open())
  if reopens and not was_warned { return false }
  self = after
  true
}

fn Model.listed_or_given(self, lot: Int) -> Int {
  @lots[lot].packets
    + @asks.count(ask => ask.lot == lot and ask.status is :given | :mailed | :lost | :arrived)
}

// The first lot that's still listed or was shared, is the seed that was promised, and keeps no
// promise.
fn Model.spare_lot(self, pledge: Pledge) -> Int? {
  for number in 0..@lots.size {
    Lot { owner, variety, saved_in, listed_on, .. } = copy @lots[number]
    is_promised = (owner, variety) == (pledge.grower, pledge.variety)
      and (saved_in else 0) >= date_of(pledge.made).year
      and listed_on >= pledge.made + 60
    is_free = not @pledges.any(it => it.seed?.lot == number)
    if @listed_or_given(number) > 0 and is_promised and is_free { return number }
  }

  none
}

fn Model.drop_what_was_taken_back(edit self, lot: Int) {
  number = @pledges.find_where(it => it.seed?.lot == lot) else return
  seed = copy @pledges[number].seed else never
  if @day >= seed.on + 90 { return }
  keeper = if @listed_or_given(lot) > 0 { some(lot) } else { @spare_lot(@pledges[number]) }
  revised = keeper.map(it => Seed {
    lot: it,
    on: seed.on,
    packets: min(seed.packets, @listed_or_given(it)),
  })

  @pledges[number].seed = revised
}

fn Model.ask(edit self, asker: Int, lot: Int, due: Int?) -> Bool {
  is_waiting = @asks.any(it => {
    it.asker == asker and it.status is :waiting and @lots[it.lot].variety == @lots[lot].variety
  })

  if @lots[lot].packets == 0 or asker == @lots[lot].owner or is_waiting { return false }
  if due is some(day) and day < @day + 60 { return false }
  @asks.push(Ask { asker, lot, due })
  true
}

fn Model.owes(self, member: Int, variety: Int) -> Bool {
  @pledges.any(it => (it.grower, it.variety) == (member, variety) and it.is_open())
}

fn Model.may_be_given(self, ask: Ask) -> Bool {
  variety = @lots[ask.lot].variety
  others = @lots.filter(lot => lot.variety == variety and lot.owner != ask.asker)
  is_spare = others.sum(lot => lot.packets) - 1 >= @levels[variety]
  due = ask.due else return is_spare
  is_overdue = @pledges.any(it => it.grower == ask.asker and it.progress(@day) is :overdue)
  due >= @day + 60 and (is_spare or not (is_overdue or @owes(ask.asker, variety)))
}

fn Model.give(edit self, who: Int, number: Int) -> Bool {
  ask = copy @asks[number]
  Lot { owner, variety, packets, .. } = copy @lots[ask.lot]
  if who != owner or ask.status is not :waiting or not @may_be_given(ask) { return false }
  @asks[number].status = :given
  @asks[number].given_on = @day
  @gifts.push(number)
  @set_count(ask.lot, packets - 1, :given)
  if ask.due is some(due) {
    @pledges.push(Pledge { ask: number, grower: ask.asker, variety, made: @day, due })
  }

  true
}

// It's the same as giving to each in turn. Returns those who didn't get one.
fn Model.give_to_all(edit self, who: Int, shown: [Int]) -> List<Int> {
  var missed = List<Int>()
  for number in shown {
    if not @give(who, number) { missed.push(number) }
  }

  missed
}

fn Model.decline(edit self, who: Int, number: Int) -> Bool {
  if who != @lots[@asks[number].lot].owner or @asks[number].status is not :waiting { return false }
  @asks[number].status = :declined
  true
}

fn Model.correct(edit self, who: Int, number: Int) -> Bool {
  edit ask = @asks[number]
  if who != ask.asker or ask.status is not :given or ask.corrections == 3 { return false }
  ask.corrections += 1
  true
}

// Saying any of these three again is allowed, and changes nothing.
fn Model.mail(edit self, who: Int, number: Int) -> Bool {
  ask = copy @asks[number]
  if who != @lots[ask.lot].owner or ask.status is not (:given | :mailed) { return false }
  if ask.status is :given {
    @asks[number] = Ask { ..ask, status: :mailed, mailed_on: @day }
  }

  true
}

fn Model.arrive(edit self, who: Int, number: Int) -> Bool {
  edit ask = @asks[number]
  if who != ask.asker or ask.status is not (:given | :mailed | :lost | :arrived) { return false }
  ask.status = :arrived
  true
}

fn Model.lose(edit self, who: Int, number: Int) -> Bool {
  ask = copy @asks[number]
  is_late = ask.status is :mailed | :lost and @day >= ask.mailed_on + 21
  if who != ask.asker or not is_late { return false }
  @asks[number].status = :lost
  true
}

fn Model.call_off(edit self, who: Int, number: Int, how: CallOff) -> Bool {
  ask = copy @asks[number]
  lot = copy @lots[ask.lot]
  if ask.status is not :given or @pledges.any(it => it.ask == number and it.seed is not none) {
    return false
  }

  is_allowed = match how {
    :by_asker => who == ask.asker and (@day >= ask.given_on + 21 or @disabled == lot.owner)
    :by_giver => who == lot.owner
    :put_back => who == lot.owner
      and not lot.is_taken_down
      and (lot.packets > 0 or @has_room(lot.owner, lot.variety))
  }

  if not is_allowed { return false }
  @asks[number].status = :called_off(how)
  for edit pledge in @pledges {
    if pledge.ask == number and pledge.is_open() { pledge.is_called_off = true }
  }

  if how is :put_back { @set_count(ask.lot, lot.packets + 1, :put_back) }
  @drop_what_was_taken_back(ask.lot)
  true
}

fn Model.is_stalled(self, number: Int) -> Bool {
  ask = @asks[number]
  (ask.status is :given and @day >= ask.given_on + 21)
    or (ask.status is :lost and @pledges.any(it => it.ask == number and it.is_open()))
}

fn Model.release(edit self, who: Int, number: Int) -> Bool {
  if who != curator or @pledges[number].grower == who or not @pledges[number].is_open() {
    return false
  }

  @pledges[number].is_released = true
  true
}

fn Model.disable(edit self, member: Int) {
  for edit ask in @asks {
    if ask.asker == member and ask.status is :waiting { ask.status = :withdrawn }
  }

  theirs = List
    .filled_by(@lots.size, lot => lot)
    .filter(lot => @lots[lot].owner == member and @lots[lot].packets > 0)
  for lot in theirs { @set_count(lot, 0, :taken_down) }
  for pledge in @pledges.sorted_by(it => (it.due, it.ask)) {
    if pledge.seed is some(seed) and theirs.has(seed.lot) { @drop_what_was_taken_back(seed.lot) }
  }
}

// ## A season

data Season {
  dice: random.Rng,
  people: List<TestClient>,
  member_ids: List<Text>,
  variety_ids: List<Text>,
  lot_ids: List<Text> = [],
  ask_ids: List<Text> = [],
  model: Model = Model {},
}

fn Season.one_of<T: Copy + Owned>(edit self, choices: [T]) -> T {
  copy choices[@dice.below(choices.size)]
}

// It's usually the person whose step it is.
fn Season.actor(edit self, usual: Int) -> Int {
  if @dice.below(5) == 0 { @dice.below(4) } else { usual }
}

// It's usually one of the latest rows, since those are likelier to be live.
fn Season.recent(edit self, count: Int) -> Int? {
  if count == 0 { none } else { count - 1 - @dice.below(min(count, @one_of([1, 3, 9]))) }
}

fn Season.expect_outcome<T: Owned>(self, who: Int, call: ExportCall<T>, is_allowed: Bool) {
  status = @people[who].post_call(call).status()
  expect if is_allowed { status == 200 } else { status is 400 | 403 | 404 }
}

fn Season.list(edit self, owner: Int, variety: Int, is_saved: Bool) {
  (packets, year) = (@one_of([1, 2, 3]), date_of(@model.day).year - @one_of([0, 0, 0, 1]))
  new = NewListing { packets, source: if is_saved { :home_saved } else { :company }, year }
  is_allowed = @model.list(owner, variety, packets, is_saved, year)
  @expect_outcome(owner, Server.listings.add(@variety_ids[variety], new), is_allowed)
  if is_allowed {
    @lot_ids.push(@people[owner].send(Server.listings.mine())[0].id)
  }
}

fn Season.change_recent_lot(edit self, is_removal: Bool) {
  lot = @recent(@lot_ids.size) else return
  @change_lot(lot, is_removal)
}

fn Season.change_lot(edit self, lot: Int, is_removal: Bool) {
  (who, packets) = (@actor(@model.lots[lot].owner), @one_of([1, 2, 3]))
  was = Count { packets: max(@model.lots[lot].packets, 1), note: "" }
  if is_removal {
    // It's tried from a confirmation with no warning, and then from one that has it, or only that.
    for was_warned in @one_of<List<Bool>>([[false, true], [false, true], [true]]) {
      is_allowed = @model.take_down(who, lot, was_warned)
      call = Server.listings.take_down(@lot_ids[lot], Seen.of(was), was_warned: was_warned)
      @expect_outcome(who, call, is_allowed)
    }
  } else {
    is_allowed = @model.recount(who, lot, packets)
    change = Edit.of(was, Count { ..was, packets })
    @expect_outcome(who, Server.listings.recount(@lot_ids[lot], change), is_allowed)
  }
}

fn purpose_for(due: Int?) -> Purpose { :save_seed(date_of(due else return :grow)) }

fn Season.ask(edit self) {
  lot = @recent(@lot_ids.size) else return
  days = @one_of([none, none, some(59), some(60), some(61), some(61), some(200), some(200)])
  @ask_for(lot, days)
}

fn Season.ask_for(edit self, lot: Int, days: Int?) {
  (asker, due) = (@dice.below(4), days.map(count => @model.day + count))
  asking =
    Server.asking.ask(@lot_ids[lot], Terms { purpose: purpose_for(due), address: "7 Elm Row" })
  if @model.ask(asker, lot, due) {
    @ask_ids.push(@people[asker].send(asking))
  } else {
    @expect_outcome(asker, asking, false)
  }
}

fn Season.answer(edit self, is_gift: Bool) {
  number = @recent(@ask_ids.size) else return
  @answer_to(number, is_gift)
}

fn Season.answer_to(edit self, number: Int, is_gift: Bool) {
  ask = copy @model.asks[number]
  who = @actor(@model.lots[ask.lot].owner)
  seen = Seen.of(Offer { id: @ask_ids[number], purpose: purpose_for(ask.due), message: "" })
  is_allowed = if is_gift { @model.give(who, number) } else { @model.decline(who, number) }
  call = if is_gift { Server.giving.give(seen) } else { Server.giving.decline(seen) }
  @expect_outcome(who, call, is_allowed)
}

// A few more ask for a lot, and its owner opens the confirmation. Something may change before it's
// confirmed, and it may be confirmed twice.
fn Season.give_to_all(edit self) {
  lot = @recent(@lot_ids.size) else return
  for _ in 0..4 {
    days = @one_of([none, some(60), some(200)])
    @ask_for(lot, days)
  }

  shown = List
    .filled_by(@ask_ids.size, number => number)
    .filter(number => @model.asks[number].lot == lot and @model.asks[number].status is :waiting)
  if shown.is_empty() { return }
  giving = Server.handouts.give(shown.map(number => Offer {
    id: @ask_ids[number],
    purpose: purpose_for(@model.asks[number].due),
    message: "",
  }))

  for _ in 0..@one_of([1, 1, 2]) {
    match @dice.below(10) {
      0 | 1 => @change_lot(lot, false)
      2 => @change_lot(lot, true)
      3 => @answer(true)
      4 => @answer(false)
      5 => @ask_for(lot, none)
      6 => @let_days_pass(1)
      else => {}
    }

    who = @actor(@model.lots[lot].owner)
    if who != @model.lots[lot].owner { return @expect_outcome(who, giving, false) }
    (missed, told) = (@model.give_to_all(who, shown), @people[who].send(giving))
    expect told.given == shown.size - missed.size
    expect told.passed_over.map(it => copy it.id) == missed.map(number => copy @ask_ids[number])
    expect told.has_run_out
      == (@model.lots[lot].packets == 0 and not @model.lots[lot].is_taken_down)
  }
}

fn address_after(corrections: Int) -> Text { "{7 + corrections} Elm Row" }

fn Season.follow_gift(edit self) {
  number = @model.gifts[@recent(@model.gifts.size) else return]
  (ask, id) = (copy @model.asks[number], copy @ask_ids[number])
  (asker, giver) = (@actor(ask.asker), @actor(@model.lots[ask.lot].owner))
  address = address_after(ask.corrections)
  match @dice.below(10) {
    0 => for _ in 0..2 {
      count = @model.asks[number].corrections
      is_allowed = @model.correct(asker, number)
      @expect_outcome(
        asker,
        correction(id, address_after(count), address_after(count + 1)),
        is_allowed,
      )
    }
    1..=3 => {
      is_allowed = @model.mail(giver, number)
      @expect_outcome(giver, mailing(id, address: address), is_allowed)
      if @dice.below(2) == 0 { @wait_and_report_lost(asker, number) }
    }
    4 => {
      is_allowed = @model.arrive(asker, number)
      @expect_outcome(asker, Server.delivery.mark_arrived(id), is_allowed)
    }
    5 => @wait_and_report_lost(asker, number)
    else => @call_off(number)
  }
}

fn Season.wait_and_report_lost(edit self, who: Int, number: Int) {
  @wait_until(@model.asks[number].mailed_on + @one_of([20, 21, 21]))
  is_allowed = @model.lose(who, number)
  @expect_outcome(who, Server.delivery.report_lost(@ask_ids[number]), is_allowed)
}

fn Season.call_off(edit self, number: Int) {
  (ask, how) = (copy @model.asks[number], @one_of([CallOff.by_asker, :by_giver, :put_back]))
  if how is :by_asker {
    @wait_until(ask.given_on + @one_of([20, 21, 21]))
    return @call_off_as_asker(@actor(ask.asker), number)
  }

  giver = @model.lots[ask.lot].owner
  call = calling_off(@people[giver], @ask_ids[number], puts_back: how is :put_back)
  who = @actor(giver)
  is_allowed = @model.call_off(who, number, how)
  @expect_outcome(who, call, is_allowed)
}

fn Season.call_off_as_asker(edit self, who: Int, number: Int) {
  is_allowed = @model.call_off(who, number, :by_asker)
  @expect_outcome(who, Server.call_offs.by_asker(@ask_ids[number]), is_allowed)
}

// Gives a packet from a lot that has kept a promise, perhaps takes the rest down, and calls it off.
fn Season.share_and_call_off(edit self) {
  kept = @model.pledges.filter_map(it => it.seed)
  lot = kept[@recent(kept.size) else return].lot
  @ask_for(lot, some(200))
  number = @ask_ids.size - 1
  @answer_to(number, true)
  if @dice.below(3) == 0 { @change_lot(lot, true) }
  if @model.gifts.has(number) { @call_off(number) }
}

fn Season.return_seed(edit self) {
  pledge = copy @model.pledges[@recent(@model.pledges.size) else return]
  @wait_until(pledge.made + @one_of([0, 59, 60, 60]))
  @list(pledge.grower, pledge.variety, true)
}

// Changes a lot that has kept a promise, often after its grower has listed the seed again, and
// perhaps shared that and taken the rest down.
fn Season.correct_seed(edit self) {
  kept = @model.pledges.filter(it => it.seed is not none)
  pledge = copy kept[@recent(kept.size) else return]
  if @dice.below(3) > 0 {
    @list(pledge.grower, pledge.variety, true)
    if @dice.below(2) == 0 { @share_and_end(@lot_ids.size - 1) }
  }

  is_removal = @dice.below(3) > 0
  @change_lot(pledge.seed?.lot else never, is_removal)
}

fn Season.share_and_end(edit self, lot: Int) {
  @ask_for(lot, some(200))
  @answer_to(@ask_ids.size - 1, true)
  @change_lot(lot, true)
}

fn Season.release(edit self) {
  number = @recent(@model.pledges.size) else return
  who = @actor(curator)
  is_allowed = @model.release(who, number)
  id = copy @ask_ids[@model.pledges[number].ask]
  @expect_outcome(who, Server.promises.release(id, "Hail"), is_allowed)
}

fn Season.set_level(edit self) {
  (variety, level) = (@dice.below(2), @one_of([1, 3, 9]))
  set_level(@variety_ids[variety], level)
  @model.levels[variety] = level
}

fn Season.disable_and_enable(edit self) {
  member = @dice.below(3)
  @people[curator].send(Server.people.set_disabled(@member_ids[member], true))
  @model.disable(member)
  @model.disabled = member
  if @model.gifts.last_where(it => @model.asks[it].asker != member) is some(number) {
    @call_off_as_asker(@model.asks[number].asker, number)
  }

  @people[curator].send(Server.people.set_disabled(@member_ids[member], false))
  @people[member] = signed_in(names[member])
  @model.disabled = none
}

fn Season.let_days_pass(edit self, days: Int) {
  move_clock(24h * days)
  @model.day += days
  @people = names.map(name => signed_in(name))
}

fn Season.wait_until(edit self, day: Int) {
  if day > @model.day { @let_days_pass(day - @model.day) }
}

fn Season.step(edit self) {
  match @dice.below(60) {
    0..=4 => {
      (owner, variety, is_saved) = (@dice.below(4), @dice.below(2), @dice.below(3) == 0)
      @list(owner, variety, is_saved)
    }
    5..=13 => @ask()
    14..=22 => @answer(true)
    23 => @answer(false)
    24..=27 => @return_seed()
    28..=31 => @change_recent_lot(true)
    32 => @change_recent_lot(false)
    33 => @release()
    34 => @set_level()
    35 => @disable_and_enable()
    36..=41 => @correct_seed()
    42..=48 => @follow_gift()
    49..=51 => @share_and_call_off()
    52..=55 => @give_to_all()
    else => {
      days = @one_of([1, 1, 2, 62, 89, 90])
      @let_days_pass(days)
    }
  }
}

// ## What the server shows

fn Season.check_variety(self, variety: Int) {
  id = @variety_ids[variety]
  (summary, total) = (summary_of(@people[0], id), @model.total(variety))
  expect summary.packets_left == total
  expect (summary.supply is :scarce) == (1 <= total <= @model.levels[variety])
  expect summary.open_promises == @model.pledges.count(it => it.variety == variety and it.is_open())
  movements = @people[0].send(Server.history.of_variety(id)).movements
  expect movements.map(it => (it.owner_name.lower_ascii(), it.cause, it.change, it.total))
    == @model.moves
      .filter(it => it.variety == variety)
      .map(it => (copy names[it.owner], it.cause, it.change, it.total))
}

// Each promise's id, what has become of it, and the packets that it returned.
fn Season.record_of(self, member: Int) -> List<(Text, Progress, Int)> {
  @model.pledges
    .filter(it => it.grower == member)
    .map(it => (copy @ask_ids[it.ask], it.progress(@model.day), it.seed?.packets else 0))
    .sorted_by(it => copy it.0)
}

fn as_record(entries: [records.Entry]) -> List<(Text, Progress, Int)> {
  entries.map(it => (copy it.id, it.progress, it.packets_returned)).sorted_by(it => copy it.0)
}

fn Season.check_member(self, member: Int) {
  client = @people[member]
  expect as_record(client.send(Server.promises.mine()).map(it => it.entry)) == @record_of(member)
  expect client.send(Server.asking.mine()).reversed().map(it => it.status)
    == @model.asks.filter(it => it.asker == member).map(it => it.status)

  for listing in client.send(Server.listings.mine()) {
    var unwarned = copy @model
    is_harmless = unwarned.take_down(member, @lot_ids.find(listing.id) else never, false)
    expect listing.holds_promise == not is_harmless
  }

  standing = client.send(Server.asking.standing())
  for variety, id in @variety_ids {
    own = @model.lots.filter(it => (it.owner, it.variety) == (member, variety))
    expect (standing.own_packets.get(id) else 0) == own.sum(it => it.packets)
    expect standing.promised_varieties.has(id) == @model.owes(member, variety)
  }

  // Whatever the rules are, nobody still owes seed that they have listed or shared.
  expect not @model.pledges.any(
    it => it.grower == member and it.is_open() and @model.spare_lot(it) is not none
  )

  for gift in client.send(Server.inbox.gifts()) {
    ask = @model.asks[@ask_ids.find(gift.id) else never]
    expect gift.status == ask.status
    lot = @model.lots[ask.lot]
    expect gift.seed.map(it => (it.year, it.source is :company))
      == if ask.status is :given { some((lot.year, lot.saved_in is none)) } else { none }
    expect gift.address
      == if ask.status is :given { some(address_after(ask.corrections)) } else { none }
  }

  waiting = client.send(Server.inbox.waiting())
  expect waiting.size
    == @model.asks.count(it => it.status is :waiting and @model.lots[it.lot].owner == member)
  for request in waiting {
    ask = @model.asks[@ask_ids.find(request.offer.id) else never]
    expect as_record(request.record) == @record_of(ask.asker)
    expect (request.obstacle is none) == @model.may_be_given(ask)
  }
}

fn Season.check_desk(self) {
  expect @people[curator].send(Server.stalled.gifts()).map(it => copy it.id)
    == @model.gifts.filter(it => @model.is_stalled(it)).map(it => copy @ask_ids[it])
}

test "the server agrees with a plain model, through a random season" (seed: sim.Seed)
    with scenarios {
  set_time_limit(3m)
  play(() => {
    member_ids = names[..curator].map(name => invited(name).1)
    var season = Season {
      dice: random.new(seed),
      people: names.map(name => signed_in(name)),
      member_ids,
      variety_ids: [add_variety("Bean", 2), add_variety("Pea", 4)],
    }

    for _ in 0..120 {
      season.step()
      for variety in 0..2 { season.check_variety(variety) }
      for member in 0..names.size { season.check_member(member) }
      season.check_desk()
    }
  })
}
