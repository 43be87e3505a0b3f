// What an asker is told of a packet that they've been given, and what they can do about it.
import locale
import time
import widgets/dialog
import ../../src/asking { MyRequest }
import ../../src/delivery

pub view GiftHints(gift: MyRequest, today: time.Date) {
  if gift.lost_from is some(day) and today < day {
    <small>"If it doesn't come, you can report it lost from {locale.date(day)}."</small>
  }
}

pub view ArrivalButtons(gift: MyRequest, today: time.Date) {
  live name = gift.variety.name

  fn mark_arrived() {
    question = "Has your {@name} arrived?"
    if await dialog.confirm(question, detail: "This can't be undone.", accept: "Yes, it has arrived") {
      await Server.delivery.mark_arrived(gift.id)
    }
  }

  fn report_lost() {
    detail = "{gift.giver_name} will be told. It still counts as given, and any promise stands. If it turns up, you can mark it arrived."
    if await dialog.confirm("Report your {@name} lost?", detail: detail, accept: "Report it lost") {
      await Server.delivery.report_lost(gift.id)
    }
  }

  <button class="small" aria-label="Mark your {@name} as arrived" on.click={await mark_arrived()}>
    "It arrived"
  </button>
  if gift.lost_from is some(day) and today >= day {
    <button class="ghost small" aria-label="Report your {@name} as lost" on.click={await report_lost()}>
      "It's lost"
    </button>
  }
}
