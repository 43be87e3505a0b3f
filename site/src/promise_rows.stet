// The promises that a member has made.
import locale
import time
import widgets/dialog
import ../../src/promises { ShownPromise }
import ../../src/records { Entry }
import ./crop_art { CropArt }
import ./layout { LongField }
import ./listing_forms { ListPacketsDialog }
import ./record { ProgressBadge }

// `owed` has all of the member's open promises for this one's variety.
pub view PromiseRow(promise: ShownPromise, owed: [Entry], today: time.Date) {
  live entry = promise.entry
  live is_open = @entry.settled_on is none
  var is_listing = false
  var is_appealing = false

  <li>
    <CropArt crop={@entry.crop} class="thumb"/>
    <div>
      <a class="title" href="/varieties/{@entry.variety_id}">{@entry.variety_name}</a>
      <small>"From {promise.giver_name} on {locale.date(@entry.made_on)}"</small>
      <small class="dates">
        {record.dates(@entry)}
        if @is_open { " · {countdown(time.days_between(today, @entry.due))}" }
      </small>
      if @entry.first_day is some(day) {
        <small class="first-day">"Can be kept from {locale.date(day)}"</small>
      }
      if promise.appeal is some(reason) {
        <p class="note">"You've asked to be released: {reason}"</p>
      }
      if promise.release_reason is some(reason) { <p class="note">{reason}</p> }
    </div>
    <ProgressBadge progress={@entry.progress}/>
    if @is_open {
      <button
        class="small"
        aria-label="List your {@entry.variety_name} seed"
        on.click={@is_listing = true}
      >
        "List the seed"
      </button>
      <button
        class="ghost small"
        aria-label="Report trouble with {@entry.variety_name}"
        on.click={@is_appealing = true}
      >
        "Report trouble"
      </button>
    }
    if @is_appealing {
      <AppealDialog entry={@entry} on.close={@is_appealing = false}/>
    }
    if @is_listing {
      <ListPacketsDialog
        variety_id={@entry.variety_id}
        variety_name={@entry.variety_name}
        owed={owed}
        on.close={@is_listing = false}
      />
    }
  </li>
}

view AppealDialog(entry: Entry, on.close) {
  <dialog.Dialog aria-label="Ask to be released" on.close={on.close()}>
    <form
      key={entry.id}
      on.submit={
        await Server.promises.appeal(entry.id, form)
        on.close()
      }
    >
      <h2>"Can't return your {entry.variety_name}?"</h2>
      <p>"Crops fail, and packets get lost. Your promise stands until a curator releases you."</p>
      <LongField label="What happened?" name="reason" required autofocus/>
      <footer>
        <button type="button" on.click={on.close()}>"Cancel"</button>
        <button class="primary">"Ask to be released"</button>
      </footer>
    </form>
  </dialog.Dialog>
}

fn countdown(days_left: Int) -> Text {
  days = days_left.abs().with_noun("day", "days")
  if days_left > 0 { "{days} to go" } else if days_left == 0 { "today" } else { "{days} ago" }
}

expect [2, 0, -1].map(countdown) == ["2 days to go", "today", "1 day ago"]
