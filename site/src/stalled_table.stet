// The gifts that are long unsent or lost, with the oldest first.
import fields
import locale
import time
import extra/data_table { DataTable, column }
import ../../src/records { Progress }
import ../../src/stalled { StalledGift }
import ./promise_table { ReleaseDialog }
import ./record { ProgressBadge }

data Row {
  id: Text,
  asker: Text,
  variety: Text,
  giver: Text,
  given: time.Date,
  state: Text,
  progress: Progress?,
  appeal: Text?,
  may_release: Bool,
}

Row is fields.Fields

fn Row.new(gift: StalledGift) -> Row {
  days = gift.days_since_gift.with_noun("day", "days")
  Row {
    id: gift.id,
    asker: gift.asker_name,
    variety: gift.variety_name,
    giver: gift.giver_name,
    given: gift.given_on,
    state: if gift.lost_on is some(day) {
      "Reported lost on {locale.date(day)}"
    } else {
      "Unsent for {days}"
    },
    progress: gift.promise?.entry.progress,
    appeal: gift.promise?.appeal,
    may_release: gift.promise?.may_release == true,
  }
}

pub view StalledTable(gifts: [StalledGift]) {
  live columns = [
    column("asker", "Asker"),
    column("variety", "Variety"),
    column("giver", "Given by"),
    column("given", "Given on"),
    column("state", "State", sortable: false),
    column("progress", "Promise"),
    data_table.actions_column("Release", width: 110),
  ]
  live table = data_table.table(gifts.map(it => Row(it)), row => row.id, @columns)
  var releasing: Row? = none

  <DataTable table={@table} label="Stalled gifts" empty="No gift has stalled.">
    view cell(row, field) {
      match field {
        "given" => "{locale.date(row.given)}"
        "progress" => if row.progress is some(progress) {
          <ProgressBadge progress={progress}/>
        } else {
          <span class="muted">"None"</span>
        }
        "actions" => if row.may_release {
          <button
            class="small"
            aria-label="Release {row.asker} from {row.variety}"
            on.click={@releasing = row}
          >
            "Release"
          </button>
        }
        else => "{@table.cell_text(row, field)}"
      }
    }
  </DataTable>
  if @releasing is some(row) {
    <ReleaseDialog
      id={row.id}
      grower={row.asker}
      variety={row.variety}
      appeal={row.appeal}
      on.close={@releasing = none}
    />
  }
}
