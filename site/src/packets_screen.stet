// A giver's screen: the requests for their packets, what they have listed, and what they've given.
import locale
import ../../src/delivery
import ../../src/inbox { Gift }
import ../../src/listings { ShownListing }
import ./crop_art { CropArt }
import ./giving_cards { MailingCard, RequestCard }
import ./layout { Empty, Shell }
import ./listing_parts { ListingButtons, ListingFacts }
import ./record { ProgressBadge }
import ./variety_picker { VarietyPicker }

view PacketsScreen() at "/packets" in Shell {
  live waiting = await Server.inbox.waiting()
  live gifts = await Server.inbox.gifts()
  live with_disabled = await Server.delivery.with_disabled()
  live listed = await Server.listings.mine()
  live to_mail = @gifts.filter(gift => gift.status is :given)
  live earlier = @gifts.filter(gift => gift.status is not :given)

  <title>"My packets"</title>
  <header>
    <hgroup><h1>"My packets"</h1><p>"What you have to spare, and who has asked for it."</p></hgroup>
    <VarietyPicker/>
  </header>
  if not @to_mail.is_empty() {
    <section id="to-mail">
      <h2>"To mail"</h2>
      <ul class="cards tiles">
        for gift in @to_mail {
          <MailingCard gift={gift} is_asker_disabled={@with_disabled.has(gift.id)}/>
        }
      </ul>
    </section>
  }
  <section id="waiting">
    <h2>"Waiting for your answer"</h2>
    if @waiting.is_empty() { <p class="muted">"Nobody is waiting for you."</p> }
    <ul class="cards">
      for request in @waiting key request.offer.id { <RequestCard request={request}/> }
    </ul>
  </section>
  <section id="listed">
    <h2>"Listed"</h2>
    if @listed.is_empty() {
      <Empty title="You have no packets listed">
        <a href="/">"Find a variety that you can spare"</a>
      </Empty>
    }
    <ul class="list">
      for listing in @listed { <ListedRow listing={listing}/> }
    </ul>
  </section>
  if not @earlier.is_empty() {
    <section id="given">
      <h2>"Given"</h2>
      <ul class="list">
        for gift in @earlier { <GivenRow gift={gift}/> }
      </ul>
    </section>
  }
}

view ListedRow(listing: ShownListing) {
  <li>
    <CropArt crop={listing.crop} class="thumb"/>
    <div>
      <a class="title" href="/varieties/{listing.variety_id}">{listing.variety_name}</a>
      <ListingFacts listing={listing}/>
    </div>
    <ListingButtons listing={listing} name="your {listing.year} {listing.variety_name}"/>
  </li>
}

view GivenRow(gift: Gift) {
  <li>
    <CropArt crop={gift.variety.crop} class="thumb"/>
    <div>
      <a class="title" href="/varieties/{gift.variety.id}">{gift.variety.name}</a>
      <small>{progress(gift)}</small>
      if gift.promise is some(promise) { <small>{record.dates(promise)}</small> }
    </div>
    if gift.promise is some(promise) { <ProgressBadge progress={promise.progress}/> }
  </li>
}

fn progress(gift: Gift) -> Text {
  (asker, day) = (gift.asker_name, locale.moment_date(gift.since))
  match gift.status {
    :mailed => "Mailed to {asker} on {day}"
    :lost => "{asker} reported it lost on {day}"
    :arrived => "Reached {asker} on {day}"
    :called_off(:by_asker) => "{asker} called it off on {day}"
    :called_off(_) => "You called off {asker}'s packet on {day}"
    else => "Given to {asker} on {day}"
  }
}
