// The forms that list packets and correct a listing.
import editing { Draft }
import locale
import widgets/dialog
import widgets/toasts
import ../../src/listings { NewListing, ShownListing }
import ../../src/records { Entry }
import ./layout { Field, LongField }

// `owed` has the member's open promises for this variety, in the order that they're due.
pub view ListPacketsDialog(variety_id: Text, variety_name: Text, owed: [Entry], on.close) {
  // A preset follows whatever it reads, so it reads only this, which stays as the form opened.
  var owed_seed = not owed.is_empty()
  var draft = Draft<NewListing>.blank()
    .preset((edit new) => new.source.set(if @owed_seed { :home_saved } else { :company }))

  <dialog.Dialog aria-label="List {variety_name}" on.close={on.close()}>
    <form
      edits={edit @draft}
      key={variety_id}
      on.submit={
        has_kept_promise = await Server.listings.add(variety_id, form)
        form.reset()
        thanks = if has_kept_promise {
          "You've kept your promise. Thank you!"
        } else {
          "Your packets are listed."
        }
        toasts.show(thanks, kind: :success)
        on.close()
      }
    >
      <h2>"List {variety_name}"</h2>
      if owed.first_where(it => it.first_day is none) is some(promise) {
        which = if owed.size > 1 { " that's due {locale.date(promise.due)}" } else { "" }
        <p class="alert primary">
          "Seed that you've saved yourself, in {promise.made_on.year} or later, keeps your promise{which}."
        </p>
      }
      for promise in owed {
        first_day = promise.first_day else continue
        <p class="alert warning">
          "Your promise that's due {locale.date(promise.due)} can be kept from {locale.date(first_day)}. Packets that you list before then will never keep it."
        </p>
      }
      <fieldset class="choices">
        <legend>"Where is the seed from?"</legend>
        <label>
          <input type="radio" value="company" checked={edit @draft.source}/>"The company's packets"
        </label>
        <label>
          <input type="radio" value="home_saved" checked={edit @draft.source}/>"I saved it myself"
        </label>
      </fieldset>
      <div class="field-row">
        <Field label="Packets" type="number" value={edit @draft.packets} required/>
        <Field
          label={
            if @draft.source.value() is some(:home_saved) {
              "Year harvested"
            } else {
              "Year on the packet"
            }
          }
          inputmode="numeric"
          value={edit @draft.year}
          required
        />
      </div>
      <LongField
        label="Note"
        placeholder="Seeds per packet, how they were stored…"
        value={edit @draft.note}
      />
      <footer>
        <button type="button" on.click={on.close()}>"Cancel"</button>
        <button class="primary">"List them"</button>
      </footer>
    </form>
  </dialog.Dialog>
}

pub view RecountDialog(listing: ShownListing, on.close) {
  var draft = Draft.of(listing.count)

  <dialog.Dialog aria-label="Your {listing.variety_name}" on.close={on.close()}>
    <form
      edits={edit @draft}
      key={listing.id}
      on.submit={
        await Server.listings.recount(listing.id, form)
        on.close()
      }
    >
      <h2>"Your {listing.variety_name}"</h2>
      <Field label="Packets" type="number" value={edit @draft.packets} required autofocus/>
      <LongField label="Note" value={edit @draft.note}/>
      <footer>
        <button type="button" on.click={on.close()}>"Cancel"</button>
        <button class="primary">"Save"</button>
      </footer>
    </form>
  </dialog.Dialog>
}
