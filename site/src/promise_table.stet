// Everyone's promises, with appeals and then overdue ones first, and the form that releases one.
import fields
import locale
import time
import extra/data_table { DataTable, FilterOption, column }
import widgets/dialog
import ../../src/promises { ShownPromise }
import ../../src/records { Progress }
import ./layout { LongField }
import ./record { ProgressBadge, progress_label }

data Row {
  id: Text,
  grower: Text,
  variety: Text,
  giver: Text,
  due: time.Date,
  progress: Progress,
  appeal: Text?,
  note: Text,
  may_release: Bool,
}

Row is fields.Fields

fn Row.new(promise: ShownPromise) -> Row {
  Row {
    id: promise.entry.id,
    grower: promise.grower_name,
    variety: promise.entry.variety_name,
    giver: promise.giver_name,
    due: promise.entry.due,
    progress: promise.entry.progress,
    appeal: promise.appeal,
    note: if promise.appeal is some(reason) {
      "Asks for release: {reason}"
    } else {
      promise.release_reason else ""
    },
    may_release: promise.may_release,
  }
}

pub view PromiseTable(promised: [ShownPromise]) {
  live options = Progress.all.map(it => FilterOption { value: it.name, label: progress_label(it) })
  live columns = [
    column("grower", "Grower"),
    column("variety", "Variety"),
    column("giver", "Given by"),
    column("due", "Due"),
    column("progress", "Status", filter: true, options: @options),
    column("note", "Note", cell_class: "wrapped"),
    data_table.actions_column("Release", width: 110),
  ]
  live rows =
    promised.map(it => Row(it)).sorted_by(row => (row.appeal is none, Int(row.progress), row.due))
  live table = data_table.table(@rows, row => row.id, @columns)
  var releasing: Row? = none

  <DataTable table={@table} label="Promises" empty="Nobody has promised seed yet.">
    view cell(row, field) {
      match field {
        "due" => "{locale.date(row.due)}"
        "progress" => <ProgressBadge progress={row.progress}/>
        "actions" => if row.may_release {
          <button
            class="small"
            aria-label="Release {row.grower} from {row.variety}"
            on.click={@releasing = row}
          >
            "Release"
          </button>
        }
        else => "{@table.cell_text(row, field)}"
      }
    }
  </DataTable>
  if @releasing is some(row) {
    <ReleaseDialog
      id={row.id}
      grower={row.grower}
      variety={row.variety}
      appeal={row.appeal}
      on.close={@releasing = none}
    />
  }
}

pub view ReleaseDialog(id: Text, grower: Text, variety: Text, appeal: Text?, on.close) {
  <dialog.Dialog aria-label="Release a promise" on.close={on.close()}>
    // allow(unchecked-edit): The appeal only suggests a reason, and a promise is released once.
    <form
      key={id}
      on.submit={
        await Server.promises.release(id, form)
        on.close()
      }
    >
      <h2>"Release {grower} from {variety}?"</h2>
      <p>"The promise will count as neither kept nor overdue. This can't be undone."</p>
      <LongField
        label="Reason"
        name="reason"
        value={appeal else ""}
        placeholder="Hail took the crop."
        required
        autofocus
      />
      <p class="hint">"Only {grower} and the curators see the reason."</p>
      <footer>
        <button type="button" on.click={on.close()}>"Cancel"</button>
        <button class="primary">"Release the promise"</button>
      </footer>
    </form>
  </dialog.Dialog>
}
