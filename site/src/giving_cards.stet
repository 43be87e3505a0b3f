// A request that a giver has to answer, and a packet that they have to mail.
import calls
import icons { Icon }
import locale
import widgets/dialog
import widgets/toasts
import ../../src/giving { Envelope }
import ../../src/inbox { Gift, Waiting }
import ./call_off_dialog { CallOffButton }
import ./crop_art { CropArt }
import ./record { Record }
import ./supply { SupplyBadge }
import ./wording { origin, packets, purpose_text }

pub view RequestCard(request: Waiting) {
  live (variety, asker) = (request.variety, request.asker_name)
  live decision = calls.deciding_on(request.offer)

  fn give() {
    detail = "{purpose_text(request.offer.purpose)}. You'll be shown where to mail it."
    if await dialog.confirm(
      "Give {@asker} a packet of {@variety.name}?",
      detail: detail,
      accept: "Give it",
    ) {
      await Server.giving.give(@decision.seen)
      toasts.show("It's theirs. The address is under “To mail”.", kind: :success)
    }
  }

  fn decline() {
    if await dialog.confirm("Decline {@asker}'s request?", accept: "Decline it") {
      await Server.giving.decline(@decision.seen)
    }
  }

  <li class="card request">
    <div class="stack">
      <div class="heading">
        <CropArt crop={@variety.crop} class="thumb"/>
        <div>
          <h3 class="title">
            "{@asker} asks for " <a href="/varieties/{@variety.id}">{@variety.name}</a>
          </h3>
          <small class="muted">
            "Your {request.seed_year} seed · asked {locale.moment_date(request.asked_at)}"
          </small>
        </div>
      </div>
      <p class="purpose">
        <Icon name={if request.offer.purpose is :grow { icons.sprout } else { icons.handshake }}/>
        {purpose_text(request.offer.purpose)}
      </p>
      if not request.offer.message.is_blank() {
        <blockquote class="note">{request.offer.message}</blockquote>
      }
      <p class="row stock">
        <SupplyBadge supply={@variety.supply}/>
        <small class="muted">
          "{packets(@variety.packets_left)} left in all, scarce at {@variety.scarce_level}"
        </small>
      </p>
    </div>
    <Record name={@asker} entries={request.record}/>
    <div class="row answer">
      if request.obstacle is some(reason) {
        <p class="alert warning">{reason}</p>
      } else {
        <button
          class="primary"
          aria-label="Give {@variety.name} to {@asker}"
          on.click={await give()}
        >
          "Give a packet"
        </button>
      }
      <button
        class="ghost"
        aria-label="Decline {@asker}'s request for {@variety.name}"
        on.click={await decline()}
      >
        "Decline"
      </button>
    </div>
  </li>
}

pub view MailingCard(gift: Gift, is_asker_disabled: Bool) {
  live decision = calls.deciding_on(Envelope { id: gift.id, address: gift.address })

  fn mark_mailed() {
    detail = "You won't be shown the address again."
    if await dialog.confirm("Is it in the mail?", detail: detail, accept: "Yes, it's mailed") {
      await Server.giving.mark_mailed(@decision.seen)
    }
  }

  <li class="card stack envelope">
    <CropArt crop={gift.variety.crop} class="thumb stamp"/>
    <h3 class="title">"{gift.variety.name} for {gift.asker_name}"</h3>
    if gift.seed is some(seed) { <p class="seed">"Seed {origin(seed.source, seed.year)}"</p> }
    <small class="muted">"Unsent since {locale.moment_date(gift.since)}"</small>
    <address class="note">{gift.address else ""}</address>
    if is_asker_disabled {
      <p class="alert warning">"{gift.asker_name}'s account is disabled."</p>
    }
    <div class="row">
      <button
        aria-label="Mark {gift.variety.name} for {gift.asker_name} as mailed"
        on.click={await mark_mailed()}
      >
        <Icon name={icons.send}/>"Mark as mailed"
      </button>
      if gift.stakes is some(stakes) {
        <CallOffButton gift={gift} stakes={stakes}/>
      } else {
        <small class="muted">"Its promise is kept, so it can't be called off."</small>
      }
    </div>
  </li>
}
