// What an asker is told of a packet that they've been given, and what they can do about it.
import editing { Draft }
import locale
import time
import widgets/dialog
import ../../src/asking { MyRequest, Unsent }
import ../../src/call_offs
import ../../src/delivery { Destination }
import ./layout { LongField }

pub view GiftHints(gift: MyRequest, is_giver_disabled: Bool, today: time.Date) {
  if gift.lost_from is some(day) and today < day {
    <small>"If it doesn't come, you can report it lost from {locale.date(day)}."</small>
  }

  unsent = gift.unsent else return

  if is_giver_disabled {
    <p class="alert warning">"{gift.giver_name}'s account is disabled."</p>
  } else if unsent.call_off_from is some(day) and today < day {
    <small>"If it isn't mailed, you can call it off from {locale.date(day)}."</small>
  }
}

pub view ArrivalButtons(gift: MyRequest, today: time.Date) {
  live name = gift.variety.name

  fn mark_arrived() {
    question = "Has your {@name} arrived?"
    if await dialog.confirm(
      question,
      detail: "This can't be undone.",
      accept: "Yes, it has arrived",
    ) {
      await Server.delivery.mark_arrived(gift.id)
    }
  }

  fn report_lost() {
    detail = "{gift.giver_name} will be told. It still counts as given, and any promise stands. If it turns up, you can mark it arrived."
    if await dialog.confirm("Report your {@name} lost?", detail: detail, accept: "Report it lost") {
      await Server.delivery.report_lost(gift.id)
    }
  }

  <button class="small" aria-label="Mark your {@name} as arrived" on.click={await mark_arrived()}>
    "It arrived"
  </button>
  if gift.lost_from is some(day) and today >= day {
    <button
      class="ghost small"
      aria-label="Report your {@name} as lost"
      on.click={await report_lost()}
    >
      "It's lost"
    </button>
  }
}

pub view UnsentButtons(gift: MyRequest, unsent: Unsent, is_giver_disabled: Bool, today: time.Date) {
  live name = gift.variety.name
  live has_waited = unsent.call_off_from is some(day) and today >= day
  var is_correcting = false

  fn call_off() {
    detail = "{gift.giver_name} will be told not to mail it, and you'll owe no seed for it. This can't be undone."
    if await dialog.confirm(
      "Call off your {@name}?",
      detail: detail,
      accept: "Call it off",
      is_destructive: true,
    ) {
      await Server.call_offs.by_asker(gift.id)
    }
  }

  if unsent.corrections_left > 0 {
    <button
      class="ghost small"
      aria-label="Correct the address for your {@name}"
      on.click={@is_correcting = true}
    >
      "Correct address"
    </button>
  }
  if not unsent.is_kept and (@has_waited or is_giver_disabled) {
    <button class="ghost small" aria-label="Call off your {@name}" on.click={await call_off()}>
      "Call off"
    </button>
  }
  if @is_correcting {
    <CorrectionDialog gift={gift} left={unsent.corrections_left} on.close={@is_correcting = false}/>
  }
}

view CorrectionDialog(gift: MyRequest, left: Int, on.close) {
  var draft = Draft.of(Destination { address: gift.terms.address })

  <dialog.Dialog aria-label="Correct the address" on.close={on.close()}>
    <form
      edits={edit @draft}
      key={gift.id}
      on.submit={
        await Server.delivery.correct_address(gift.id, form)
        on.close()
      }
    >
      <h2>"Where should your {gift.variety.name} go?"</h2>
      <LongField
        label="Your name and mailing address"
        autocomplete="street-address"
        value={edit @draft.address}
        required
        autofocus
      />
      <p class="hint">
        "{gift.giver_name} will be told to look again. You have {left.with_noun("correction", "corrections")} left."
      </p>
      <footer>
        <button type="button" on.click={on.close()}>"Cancel"</button>
        <button class="primary">"Save"</button>
      </footer>
    </form>
  </dialog.Dialog>
}
