// A giver's screen: the requests for their packets, what they have listed, and what they've given.
import locale
import ../../src/delivery
import ../../src/handouts { Handout }
import ../../src/inbox { Gift, Waiting }
import ../../src/listings { ShownListing }
import ./crop_art { CropArt }
import ./giving_cards { MailingCard, RequestCard }
import ./handout_dialog { HandoutDialog, OutcomeDialog, Queue }
import ./layout { Empty, Shell }
import ./listing_parts { ListingButtons, ListingFacts }
import ./record { ProgressBadge }
import ./variety_picker { VarietyPicker }

view PacketsScreen() at "/packets" in Shell {
  live waiting = await Server.inbox.waiting()
  live gifts = await Server.inbox.gifts()
  live with_disabled = await Server.delivery.with_disabled()
  live listed = await Server.listings.mine()
  live to_mail = @gifts.filter(gift => gift.status is :given)
  live earlier = @gifts.filter(gift => gift.status is not :given)
  live waiting_for = by_listing(@waiting)

  // These are here, and not in the listing's row, so that their dialogs stay if the listing ends.
  var queue: Queue? = none
  var handout: Handout? = none

  <title>"My packets"</title>
  <header>
    <hgroup><h1>"My packets"</h1><p>"What you have to spare, and who has asked for it."</p></hgroup>
    <VarietyPicker/>
  </header>
  if not @to_mail.is_empty() {
    <section id="to-mail">
      <h2>"To mail"</h2>
      <ul class="cards tiles">
        for gift in @to_mail {
          <MailingCard gift={gift} is_asker_disabled={@with_disabled.has(gift.id)}/>
        }
      </ul>
    </section>
  }
  <section id="waiting">
    <h2>"Waiting for your answer"</h2>
    if @waiting.is_empty() { <p class="muted">"Nobody is waiting for you."</p> }
    <ul class="cards">
      for request in @waiting key request.offer.id { <RequestCard request={request}/> }
    </ul>
  </section>
  <section id="listed">
    <h2>"Listed"</h2>
    if @listed.is_empty() {
      <Empty title="You have no packets listed">
        <a href="/">"Find a variety that you can spare"</a>
      </Empty>
    }
    <ul class="list">
      for listing in @listed {
        <ListedRow
          listing={listing}
          waiting={@waiting_for.get(listing.id) else []}
          on.give_to_all={@queue = value}
        />
      }
    </ul>
  </section>
  if not @earlier.is_empty() {
    <section id="given">
      <h2>"Given"</h2>
      <ul class="list">
        for gift in @earlier { <GivenRow gift={gift}/> }
      </ul>
    </section>
  }
  if @queue is some(queue) {
    <HandoutDialog
      queue={queue}
      waiting_now={@waiting}
      on.given={
        @queue = none
        @handout = value
      }
      on.close={@queue = none}
    />
  }
  if @handout is some(handout) {
    <OutcomeDialog handout={handout} on.close={@handout = none}/>
  }
}

// Each listing's requests, in the order that they asked, which is that of their ids.
fn by_listing(waiting: [Waiting]) -> Map<Text, List<Waiting>> {
  var groups = Map<Text, List<Waiting>>()
  for request in waiting.sorted_by(it => it.offer.id[..]) {
    groups.get_or_insert(request.listing_id, []).push(request)
  }

  groups
}

view ListedRow(listing: ShownListing, waiting: [Waiting], on.give_to_all: Queue) {
  live name = "your {listing.year} {listing.variety_name}"

  <li>
    <CropArt crop={listing.crop} class="thumb"/>
    <div>
      <a class="title" href="/varieties/{listing.variety_id}">{listing.variety_name}</a>
      <ListingFacts listing={listing}/>
      if waiting.size >= 2 {
        <button
          class="small give-to-all"
          aria-label="Give to everyone waiting for {@name}"
          on.click={on.give_to_all(Queue {
            listing_name: @name,
            packets: listing.count.packets,
            requests: waiting,
          })}
        >
          "Give to everyone waiting"
        </button>
      }
    </div>
    <ListingButtons listing={listing} name={@name}/>
  </li>
}

view GivenRow(gift: Gift) {
  <li>
    <CropArt crop={gift.variety.crop} class="thumb"/>
    <div>
      <a class="title" href="/varieties/{gift.variety.id}">{gift.variety.name}</a>
      <small>{progress(gift)}</small>
      if gift.promise is some(promise) { <small>{record.dates(promise)}</small> }
    </div>
    if gift.promise is some(promise) { <ProgressBadge progress={promise.progress}/> }
  </li>
}

fn progress(gift: Gift) -> Text {
  (asker, day) = (gift.asker_name, locale.moment_date(gift.since))
  match gift.status {
    :mailed => "Mailed to {asker} on {day}"
    :lost => "{asker} reported it lost on {day}"
    :arrived => "Reached {asker} on {day}"
    :called_off(:by_asker) => "{asker} called it off on {day}"
    :called_off(_) => "You called off {asker}'s packet on {day}"
    else => "Given to {asker} on {day}"
  }
}
