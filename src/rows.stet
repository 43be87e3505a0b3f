// The rows that the server saves, and their indexes. A form shows the message that follows each
// `where`.
import time
import unicode
import server/store
import ../share/crops { Crop }
import ../share/purposes { Purpose }
import ../share/scarcity { ScarceLevel }

pub type UserName = Text
  where not it.is_blank() and it.char_count() <= 100, "Enter a name of up to 100 characters."

pub type Year = Int where 1800 <= it <= 9999, "Enter a year, such as 2019."

// ## Varieties

pub type VarietyName = Text
  where not it.is_blank() and it.char_count() <= 60, "Enter a name of up to 60 characters."

pub type Paragraph = Text where it.char_count() <= 1_000, "Keep this to 1,000 characters."

pub data Variety {
  name: VarietyName,
  crop: Crop,
  last_sold: Year,
  description: Paragraph,
  saving_tips: Paragraph,
  scarce_level: ScarceLevel,
}

// A bean and a tomato may share a name, but two beans would split one variety's total.
pub fn Variety.identity(self) -> (Text, Text) { (@crop.name, unicode.name_key(@name)) }

pub data VarietyIndexes { identity: store.Index<(Text, Text)> }

pub VarietyIndexes is store.Indexes<Text, Variety> {
  fn add_keys(edit self, _id: Text, variety: Variety) { @identity.add_unique(variety.identity()) }
}

// ## Listings

pub type Packets = Int where 1 <= it <= 999, "Enter from 1 to 999 packets."
pub type Note = Text where it.char_count() <= 300, "Keep this to 300 characters."
pub type Source = company | home_saved

// One member's spare packets of one variety. It ends when its last packet goes.
pub data Listing {
  owner_id: Text,
  variety_id: Text,
  packets: Packets,
  source: Source,
  year: Year,  // when it was harvested, or the year on the company's packet
  note: Note,
}

pub data ListingIndexes {
  owner: store.Index<Text>,
  variety: store.Index<Text>,
  owner_and_variety: store.Index<(Text, Text)>,
}

pub ListingIndexes is store.Indexes<Text, Listing> {
  fn add_keys(edit self, _id: Text, listing: Listing) {
    @owner.add(listing.owner_id)
    @variety.add(listing.variety_id)
    @owner_and_variety.add((listing.owner_id, listing.variety_id))
  }
}

// An owner takes their packets back, and a curator takes them down. A packet is put back when its
// gift is called off.
pub type Cause = listed | harvested | recounted | given | taken_back | taken_down | put_back

// A change to a variety's total, and the total that it left.
pub data Movement { at: Moment, owner_id: Text, cause: Cause, change: Int, total: Int }

// Each listing and recount, by its owner and its time.
pub data MovementIndexes { entered: store.Index<(Text, Moment)> }

pub MovementIndexes is store.Indexes<(Text, Text), Movement> {
  fn add_keys(edit self, _key: (Text, Text), movement: Movement) {
    if movement.cause is :listed | :harvested | :recounted {
      @entered.add((movement.owner_id, movement.at))
    }
  }
}

// ## Requests

pub type Address = Text
  where not it.is_blank() and it.char_count() <= 300, "Enter an address of up to 300 characters."

// A giver who still has the packet puts it back on its listing.
pub type CallOff = by_asker | by_giver | put_back

// A request has lapsed if its listing ran out or was taken down while it waited. A gift is unsent
// for as long as its status is `given`.
pub type Status =
  | waiting
  | withdrawn
  | declined
  | lapsed
  | given
  | mailed
  | lost
  | arrived
  | called_off(CallOff)

pub fn Status.counts_as_given(self) -> Bool { self is :given | :mailed | :lost | :arrived }

// A request for one packet from one listing.
pub data Request {
  asker_id: Text,
  giver_id: Text,
  listing_id: Text,
  variety_id: Text,
  purpose: Purpose,
  message: Note,
  asked_at: Moment,
  status: Status,
  since: Moment,             // when it got that status
  given_at: Moment? = none,  // An earlier release's gift has none.
  corrections: Size = 0,     // of its address, since the gift
}

pub fn Request.moved_to(self, status: Status, now: Moment) -> Request {
  Request { ..self, status, since: now }
}

pub data RequestIndexes {
  asker: store.Index<Text>,
  giver: store.Index<Text>,
  unsent_of: store.Index<Text>,  // by each of its two sides
  unsent_or_lost: store.Index<Moment>,
  waiting_for: store.Index<Text>,  // by listing
  given_from: store.Index<Text>,   // by listing
}

pub RequestIndexes is store.Indexes<Text, Request> {
  fn add_keys(edit self, _id: Text, request: Request) {
    @asker.add(request.asker_id)
    @giver.add(request.giver_id)
    if request.status is :given {
      @unsent_of.add(request.asker_id)
      @unsent_of.add(request.giver_id)
    }

    if request.status is :given | :lost { @unsent_or_lost.add(request.since) }
    if request.status is :waiting { @waiting_for.add(request.listing_id) }
    if request.status.counts_as_given() { @given_from.add(request.listing_id) }
  }
}

// ## Promises

pub type Reason = Text
  where not it.is_blank() and it.char_count() <= 300, "Give a reason of up to 300 characters."

pub data Harvest { on: time.Date, listing_id: Text, packets: Packets }
pub data Release { on: time.Date, curator_id: Text, reason: Reason }
pub type Outcome = open | kept(Harvest) | released(Release) | called_off(on: time.Date)

// A promise to list new packets by `due`. It begins with a gift, and has the id of that request.
pub data Promise {
  grower_id: Text,
  giver_id: Text,
  variety_id: Text,
  made_on: time.Date,
  due: time.Date,
  outcome: Outcome = :open,
}

pub fn Promise.is_overdue(self, today: time.Date) -> Bool { @outcome is :open and today > @due }

// Whether seed that's listed today can't have been grown from the gift. An earlier release let a
// promise be due sooner than that, and such a one can be kept at any time.
pub fn Promise.is_too_early(self, today: time.Date) -> Bool {
  purposes.is_too_close(today, @made_on) and not purposes.is_too_close(@due, @made_on)
}

pub data PromiseIndexes {
  grower: store.Index<Text>,
  open_for: store.Index<Text>,   // by variety
  kept_with: store.Index<Text>,  // by listing
}

pub PromiseIndexes is store.Indexes<Text, Promise> {
  fn add_keys(edit self, _id: Text, promise: Promise) {
    @grower.add(promise.grower_id)
    if promise.outcome is :open { @open_for.add(promise.variety_id) }
    if promise.outcome is :kept(harvest) { @kept_with.add(harvest.listing_id) }
  }
}

// When to next remind a grower of a promise.
pub data ReminderIndexes { due: store.Due }

pub ReminderIndexes is store.Indexes<Text, Moment> {
  fn add_keys(edit self, _id: Text, at: Moment) { @due.add(at) }
}

// When to next look whether a gift is still unsent.
pub data MailingIndexes { due: store.Due }

pub MailingIndexes is store.Indexes<Text, Moment> {
  fn add_keys(edit self, _id: Text, at: Moment) { @due.add(at) }
}
