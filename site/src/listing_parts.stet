// What a listing's row has on any screen.
import calls
import widgets/dialog
import ../../src/listings { ShownListing }
import ./listing_forms { RecountDialog }
import ./wording { origin, packets }

pub view ListingFacts(listing: ShownListing) {
  <small class="facts">
    "{packets(listing.count.packets)} · {origin(listing.source, listing.year)}"
  </small>
  if not listing.count.note.is_blank() { <p class="note">{listing.count.note}</p> }
}

// `name` tells this row's buttons from the others' for a screen reader.
pub view ListingButtons(listing: ShownListing, name: Str) {
  live decision = calls.deciding_on(listing.count)
  var is_editing = false

  fn take_down() {
    question = "Take down {packets(listing.count.packets)} of {listing.variety_name}?"
    is_warned = listing.holds_promise  // The listing may change while the confirmation is open.
    detail = if is_warned {
      "These kept a promise, and nobody has had one yet. That promise will be open again."
    } else {
      "They'll no longer count toward the variety's total."
    }

    if await dialog.confirm(
      question,
      detail: detail,
      accept: "Take them down",
      is_destructive: true,
    ) {
      await Server.listings.take_down(listing.id, @decision.seen, was_warned: is_warned)
    }
  }

  if listing.is_mine {
    <button class="small" aria-label="Edit {name}" on.click={@is_editing = true}>"Edit"</button>
  }
  if listing.may_take_down {
    <button class="ghost small" aria-label="Take down {name}" on.click={await take_down()}>
      "Take down"
    </button>
  }
  if @is_editing {
    <RecountDialog listing={listing} on.close={@is_editing = false}/>
  }
}
