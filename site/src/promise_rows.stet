// The promises that a member has made.
import locale
import time
import ../../src/promises { ShownPromise }
import ./crop_art { CropArt }
import ./listing_forms { ListPacketsDialog }
import ./record { ProgressBadge }

pub view PromiseRow(promise: ShownPromise, today: time.Date) {
  live entry = promise.entry
  live is_open = @entry.settled_on is none
  var is_listing = false

  <li>
    <CropArt crop={@entry.crop} class="thumb"/>
    <div>
      <a class="title" href="/varieties/{@entry.variety_id}">{@entry.variety_name}</a>
      <small>"From {promise.giver_name} on {locale.date(@entry.made_on)}"</small>
      <small class="dates">
        {record.dates(@entry)}
        if @is_open { " · {countdown(time.days_between(today, @entry.due))}" }
      </small>
      if promise.release_reason is some(reason) { <p class="note">{reason}</p> }
    </div>
    <ProgressBadge progress={@entry.progress}/>
    if @is_open {
      <button
        class="small"
        aria-label="List your {@entry.variety_name} seed"
        on.click={@is_listing = true}
      >
        "List the seed"
      </button>
    }
    if @is_listing {
      <ListPacketsDialog
        variety_id={@entry.variety_id}
        variety_name={@entry.variety_name}
        owed={@entry}
        on.close={@is_listing = false}
      />
    }
  </li>
}

fn countdown(days_left: Int) -> Text {
  days = days_left.abs().with_noun("day", "days")
  if days_left > 0 { "{days} to go" } else if days_left == 0 { "today" } else { "{days} ago" }
}

expect [2, 0, -1].map(countdown) == ["2 days to go", "today", "1 day ago"]
