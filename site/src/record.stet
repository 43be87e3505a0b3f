// How promises are shown, one at a time and as someone's record.
import locale
import ../../src/promises { ShownPromise }
import ../../src/records { Entry, Progress }
import ./wording { packets }

pub table progress_label(progress: Progress) -> Str {
  :overdue    => "Overdue"
  :growing    => "Growing"
  :kept       => "Kept"
  :kept_late  => "Kept late"
  :released   => "Released"
  :called_off => "Called off"
}

// Returns the open promises for this variety, in the order that they're due.
pub fn owed_for(promised: [ShownPromise], variety_id: Str) -> List<Entry> {
  entries = promised.map(promise => promise.entry)
  entries.filter(entry => entry.variety_id == variety_id and entry.settled_on is none)
}

pub view ProgressBadge(progress: Progress) {
  <span
    class="badge"
    class.danger={progress is :overdue}
    class.success={progress is :kept | :kept_late}
  >
    {progress_label(progress)}
  </span>
}

pub fn dates(entry: Entry) -> Text {
  due = locale.date(entry.due)
  day = locale.date(entry.settled_on else return "Due {due}")
  match entry.progress {
    :released => "Due {due}, released {day}"
    :called_off => "Due {due}, called off {day}"
    else => "Due {due}, listed {packets(entry.packets_returned)} on {day}"
  }
}

pub view Tally(entries: [Entry]) {
  live late = entries.count(entry => entry.progress is :kept_late)
  live kept = entries.count(entry => entry.progress is :kept) + @late
  live overdue = entries.count(entry => entry.progress is :overdue)
  live growing = entries.count(entry => entry.progress is :growing)

  <span class="tally">
    <span class="badge" class.success={@kept > 0}>
      {if @late > 0 { "{@kept} kept ({@late} late)" } else { "{@kept} kept" }}
    </span>
    <span class="badge" class.danger={@overdue > 0}>"{@overdue} overdue"</span>
    if @growing > 0 { <span class="badge">"{@growing} growing"</span> }
  </span>
}

// What a giver is shown of someone who has asked them for a packet.
pub view Record(name: Str, entries: [Entry]) {
  <div class="record">
    <h4>"{name}'s promises"</h4>
    if entries.is_empty() {
      <p class="muted">"None so far."</p>
    } else {
      <Tally entries={entries}/>
      <ul>
        for entry in entries {
          <li>
            <span>
              <span class="variety">{entry.variety_name}</span>
              <small class="muted">{dates(entry)}</small>
            </span>
            <ProgressBadge progress={entry.progress}/>
          </li>
        }
      </ul>
    }
  </div>
}
