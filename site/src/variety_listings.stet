// The part of a variety's screen that shows who has packets of it.
import avatar { Avatar }
import icons { Icon }
import ../../src/asking { Standing }
import ../../src/listings { ShownListing }
import ../../src/records { Entry }
import ../../src/varieties { Summary }
import ./layout { Empty }
import ./listing_forms { ListPacketsDialog }
import ./listing_parts { ListingButtons, ListingFacts }
import ./request_forms { AskDialog }

pub view VarietyListings(
  variety: Summary,
  listings: [ShownListing],
  standing: Standing,
  owed: [Entry],
) {
  live may_ask = not listings.any(listing => listing.is_asked_for)
  live has_others = listings.any(listing => not listing.is_asked_for and not listing.is_mine)
  var is_listing = false

  <section>
    <header class="row">
      <h2>"Who has packets"</h2>
      <button class="end" on.click={@is_listing = true}>
        <Icon name={icons.plus}/>"List my packets"
      </button>
    </header>
    if listings.is_empty() {
      <Empty title="No packets are listed">
        "If you have some to spare, someone will be glad of them."
      </Empty>
    }
    if @has_others and listings.first_where(it => it.is_asked_for) is some(asked) {
      <p class="muted one-request">
        "You're waiting for {asked.owner_name}, and can have one request waiting for each variety. To ask for other packets, "
        <a href="/garden">"withdraw that request"</a>"."
      </p>
    }
    <ul class="list listings">
      for listing in listings {
        <ListingRow variety={variety} listing={listing} standing={standing} may_ask={@may_ask}/>
      }
    </ul>
  </section>
  if @is_listing {
    <ListPacketsDialog
      variety_id={variety.id}
      variety_name={variety.name}
      owed={owed}
      on.close={@is_listing = false}
    />
  }
}

view ListingRow(variety: Summary, listing: ShownListing, standing: Standing, may_ask: Bool) {
  live name = "{listing.owner_name}'s {listing.year} packets"
  var is_asking = false

  <li>
    <Avatar name={listing.owner_name}/>
    <div>
      <strong>
        {if listing.is_mine { "You" } else { listing.owner_name }}
      </strong>
      <ListingFacts listing={listing}/>
    </div>
    <ListingButtons listing={listing} name={@name}/>
    if listing.is_asked_for {
      <a class="badge primary" href="/garden">"You've asked"</a>
    } else if may_ask and not listing.is_mine {
      <button
        class="primary small"
        aria-label="Ask for one of {@name}"
        on.click={@is_asking = true}
      >
        "Ask for one"
      </button>
    }
    if @is_asking {
      <AskDialog
        variety={variety}
        listing={listing}
        standing={standing}
        on.close={@is_asking = false}
      />
    }
  </li>
}
