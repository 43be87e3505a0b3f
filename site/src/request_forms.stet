// The forms that ask for a packet and change a request.
import editing { Draft }
import widgets/dialog
import widgets/toasts
import ../../share/purposes { Purpose }
import ../../share/scarcity { Asker }
import ../../src/asking { MyRequest, Standing, Terms }
import ../../src/listings { ShownListing }
import ../../src/varieties { Summary }
import ./layout { Field, LongField }

pub view AskDialog(variety: Summary, listing: ShownListing, standing: Standing, on.close) {
  // A preset follows whatever it reads, so it reads only these, which stay as the form opened.
  var suggested = suggested_purpose(variety, standing)
  var last_address = standing.last_address
  var draft = Draft<Terms>.blank().preset((edit new) => {
    new.purpose.set(@suggested)
    if @last_address is some(address) { new.address.set(address) }
  })

  <dialog.Dialog aria-label="Ask for a packet" on.close={on.close()}>
    <form
      edits={edit @draft}
      key={listing.id}
      on.submit={
        _ = await Server.asking.ask(listing.id, form)
        form.reset()
        toasts.show("Your request is with {listing.owner_name}.", kind: :success)
        on.close()
      }
    >
      <h2>"Ask {listing.owner_name} for a packet of {variety.name}"</h2>
      <TermsFields draft={edit @draft} variety={variety} standing={standing}/>
      <footer>
        <button type="button" on.click={on.close()}>"Cancel"</button>
        <button class="primary">"Send request"</button>
      </footer>
    </form>
  </dialog.Dialog>
}

fn suggested_purpose(variety: Summary, standing: Standing) -> Purpose {
  asker = asker_for(variety, standing)
  is_scarce = scarcity.is_scarce_gift(variety.packets_left, variety.scarce_level, asker)
  if is_scarce { :save_seed(purposes.usual_due(standing.today)) } else { :grow }
}

pub view ChangeRequestDialog(request: MyRequest, standing: Standing, on.close) {
  var draft = Draft.of(request.terms)

  <dialog.Dialog aria-label="Change your request" on.close={on.close()}>
    <form
      edits={edit @draft}
      key={request.id}
      on.submit={
        await Server.asking.change(request.id, form)
        on.close()
      }
    >
      <h2>"Your request for {request.variety.name}"</h2>
      <TermsFields draft={edit @draft} variety={request.variety} standing={standing}/>
      <footer>
        <button type="button" on.click={on.close()}>"Cancel"</button>
        <button class="primary">"Save"</button>
      </footer>
    </form>
  </dialog.Dialog>
}

view TermsFields(edit draft: Draft<Terms>, variety: Summary, standing: Standing) {
  <fieldset class="choices">
    <legend>"What's it for?"</legend>
    <label><input type="radio" value="grow" checked={edit @draft.purpose}/>"Simply to grow"</label>
    <label>
      <input type="radio" value="save_seed" checked={edit @draft.purpose}/>
      "I promise to save seed and list new packets"
    </label>
  </fieldset>
  if @draft.purpose.save_seed.is_on() {
    <Field label="I'll list them by" type="date" value={edit @draft.purpose.save_seed} required/>
  }
  if @draft.purpose.value() is some(purpose) {
    <ObstacleWarning variety={variety} purpose={purpose} standing={standing}/>
  }
  <LongField label="Message" placeholder="Where will you grow it?" value={edit @draft.message}/>
  <LongField
    label="Your name and mailing address"
    autocomplete="street-address"
    value={edit @draft.address}
    required
  />
  <p class="hint">
    "The giver sees your promises while they decide, and your address only if they say yes."
  </p>
}

fn asker_for(variety: Summary, standing: Standing) -> Asker {
  Asker {
    own_packets: standing.own_packets.get(variety.id) else 0,
    has_overdue: standing.has_overdue,
    has_open_promise: standing.promised_varieties.has(variety.id),
  }
}

// Tells an asker if they couldn't be given the packet today, and what would help.
pub view ObstacleWarning(variety: Summary, purpose: Purpose, standing: Standing) {
  asker = asker_for(variety, standing)
  found =
    scarcity.obstacle(variety.packets_left, variety.scarce_level, purpose, asker, standing.today)
  obstacle = found else return
  (scarce, more) = if asker.own_packets > 0 {
    ("Not counting your own packets, {variety.name} is scarce", "others list more")
  } else {
    ("{variety.name} is scarce", "more is listed")
  }

  <p class="alert warning">
    match obstacle {
      :date_has_passed => "That date has passed. You can't be given the packet until you choose a new one."
      :date_too_close => "That date is less than {purposes.days_to_grow} days off, and seed takes time to grow. You can't be given the packet until you choose a new one."
      :date_too_far => "That date is too far off. You can't be given the packet until you choose a new one."
      :no_promise => "{scarce}. Unless you promise seed, you'll have to wait until {more}."
      :overdue_promise => "{scarce}, so you can't be given it while you have an overdue promise."
      :open_promise => "{scarce}, so you can't be given another packet while you have an open promise for it."
    }
  </p>
}
