// How a giver says yes to everyone who's waiting for a listing, and is told what came of it.
import widgets/dialog
import ../../src/handouts { Handout }
import ../../src/inbox { Waiting }
import ./record { Tally }
import ./wording { packets, purpose_text }

// A listing's requests as they were when the confirmation opened, in the order that they asked.
pub data Queue { listing_name: Text, packets: Int, requests: List<Waiting> }

pub view HandoutDialog(queue: Queue, waiting_now: [Waiting], on.given: Handout, on.close) {
  live waiting_ids = Set.of(waiting_now.map(request => request.offer.id))

  fn give() {
    handout = await Server.handouts.give(queue.requests.map(request => request.offer))
    await on.given(handout)
  }

  <dialog.Dialog aria-label="Give to everyone waiting" on.close={on.close()}>
    <form data-never-store="" on.submit={await give()}>
      <h2>"Give {queue.listing_name} to everyone waiting?"</h2>
      <p>
        "{queue.requests.size} people are waiting, and you have {packets(queue.packets)}. They get one each, in this order, until you run out. Anyone who can't be given one when their turn comes is passed over."
      </p>
      <ol class="askers" tabindex="0" aria-label="Who is waiting">
        for request in queue.requests key request.offer.id {
          <AskerRow request={request} is_waiting={@waiting_ids.has(request.offer.id)}/>
        }
      </ol>
      <footer>
        <button type="button" on.click={on.close()}>"Cancel"</button>
        <button class="primary">"Give them one each"</button>
      </footer>
    </form>
  </dialog.Dialog>
}

// A giver sees someone's record only for as long as they're waiting.
view AskerRow(request: Waiting, is_waiting: Bool) {
  <li>
    <div class="row">
      <strong>{request.asker_name}</strong>
      if is_waiting {
        <Tally entries={request.record}/>
      } else {
        <span class="badge">"No longer waiting"</span>
      }
    </div>
    <p class="purpose">{purpose_text(request.offer.purpose)}</p>
    if not request.offer.message.is_blank() { <p class="note muted">{request.offer.message}</p> }
    if is_waiting and request.obstacle is some(reason) { <p class="alert warning">{reason}</p> }
  </li>
}

// This can't be shown again, so a stray click doesn't close it.
pub view OutcomeDialog(handout: Handout, on.close) {
  <dialog.AlertDialog aria-label="What was given" on.close={on.close()}>
    <form on.submit={on.close()}>
      <h2>"You gave {packets(handout.given)}"</h2>
      if handout.given > 0 { <p>"Each address is under “To mail”."</p> }
      if not handout.passed_over.is_empty() {
        <p>"These didn't get one this time:"</p>
        <ul class="askers" tabindex="0" aria-label="Who didn't get one">
          for asker in handout.passed_over {
            <li><strong>{asker.asker_name}</strong><p>{asker.reason}</p></li>
          }
        </ul>
      }
      if handout.has_run_out {
        <p>"Your listing has run out, so any requests that were left are closed."</p>
      }
      <footer><button class="primary">"Done"</button></footer>
    </form>
  </dialog.AlertDialog>
}
