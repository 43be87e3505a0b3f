// How a giver calls off a gift, and says whether they still have the packet.
import calls
import widgets/dialog
import ../../src/call_offs { Stakes }
import ../../src/inbox { Gift }

type Packet = kept | gone

pub view CallOffButton(gift: Gift, stakes: Stakes) {
  live decision = calls.deciding_on(stakes)
  var is_open = false

  <button
    class="ghost"
    aria-label="Call off {gift.variety.name} for {gift.asker_name}"
    on.click={@is_open = true}
  >
    "Call off"
  </button>
  if @is_open {
    <CallOffDialog
      gift={gift}
      stakes={stakes}
      on.call_off={await Server.call_offs.by_giver(@decision.seen, value is :kept)}
      on.close={@is_open = false}
    />
  }
}

view CallOffDialog(gift: Gift, stakes: Stakes, on.call_off: Packet, on.close) {
  fn call_off(packet: Packet) { await on.call_off(packet) }

  <dialog.Dialog aria-label="Call off a gift" on.close={on.close()}>
    <form key={gift.id} data-never-store="" on.submit={await call_off(form)}>
      <h2>"Call off {gift.variety.name} for {gift.asker_name}?"</h2>
      <p>"{gift.asker_name} will be told, and will owe no seed for it. This can't be undone."</p>
      <fieldset class="choices">
        <legend>"Do you still have the packet?"</legend>
        if stakes.put_back_refusal is some(reason) {
          <p class="hint">"The packet can't go back. {reason}"</p>
        } else {
          <label>
            <input type="radio" name="packet" value="kept" required/>
            "Yes, put it back on its listing"
          </label>
        }
        // This is one button either way, so that it stays chosen if the other comes or goes.
        <label>
          <input type="radio" name="packet" value="gone" required/>
          if stakes.put_back_refusal is none {
            "No, I no longer have it"
          } else {
            "Call off without it"
          }
        </label>
      </fieldset>
      if stakes.holds_promise {
        <p class="alert warning">
          "This packet kept a promise of yours. Unless it goes back, that promise will be open again."
        </p>
      }
      <footer>
        <button type="button" on.click={on.close()}>"Cancel"</button>
        <button class="danger">"Call it off"</button>
      </footer>
    </form>
  </dialog.Dialog>
}
