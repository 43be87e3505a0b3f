// The part of a variety's screen that shows who has packets of it.
import avatar { Avatar }
import icons { Icon }
import ../../src/listings { ShownListing }
import ../../src/varieties { Summary }
import ./layout { Empty }
import ./listing_forms { ListPacketsDialog }
import ./listing_parts { ListingButtons, ListingFacts }

pub view VarietyListings(variety: Summary, listings: [ShownListing]) {
  var is_listing = false

  <header>
    <h2>"Who has packets"</h2>
    <button on.click={@is_listing = true}><Icon name={icons.plus}/>"List my packets"</button>
  </header>
  if listings.is_empty() {
    <Empty title="No packets are listed">
      "If you have some to spare, someone will be glad of them."
    </Empty>
  }
  <ul class="list listings">
    for listing in listings { <ListingRow listing={listing}/> }
  </ul>
  if @is_listing {
    <ListPacketsDialog
      variety_id={variety.id}
      variety_name={variety.name}
      on.close={@is_listing = false}
    />
  }
}

view ListingRow(listing: ShownListing) {
  <li>
    <Avatar name={listing.owner_name}/>
    <div>
      <strong>
        {if listing.is_mine { "You" } else { listing.owner_name }}
      </strong>
      <ListingFacts listing={listing}/>
    </div>
    <ListingButtons listing={listing} name="{listing.owner_name}'s {listing.year} packets"/>
  </li>
}
