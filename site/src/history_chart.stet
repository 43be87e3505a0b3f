// A variety's total over time, drawn against its scarce level, and the changes behind it.
import locale
import ../../src/history { History, ShownMovement }
import ./wording { packets }

// The drawing is 100 units each way, and is stretched to fit.
const extent = 100

// How many of those units a label needs to stay clear of the next.
const label_height = 12

pub view HistoryChart(history: History, scarce_level: Int) {
  first = history.movements.first() else return
  peak = history.movements.map(movement => movement.total).max() else 0
  top = max(peak, scarce_level * 2)
  level = height_of(scarce_level, top)

  // When the level is close to 0, its label goes above the axis and the 0 below.
  level_label = min(level, extent - label_height / 2)
  zero_label = max(extent, level_label + label_height)

  <figure class="chart">
    <div class="plot">
      <svg
        viewBox="0 0 100 100"
        preserveAspectRatio="none"
        role="img"
        aria-label="The total over time, which was at most {packets(peak)}"
      >
        <rect class="band" x="0" y={level} width="100" height={extent - level}/>
        <polyline class="total" points={step_line(history, top)}/>
      </svg>
      <span class="tick" style.top="0%">{top}</span>
      <span class="tick level" style.top="{level_label}%">{scarce_level}</span>
      <span class="tick" style.top="{zero_label}%">"0"</span>
    </div>
    <figcaption>
      <span>{locale.moment_date(first.at)}</span>
      <span class="level">"Scarce in the shaded band"</span>
      <span>"Today"</span>
    </figcaption>
  </figure>
}

fn height_of(total: Int, top: Int) -> Int { extent - total * extent / top }

// Each total holds until the next movement. The last twentieth is kept for the newest, so that a
// change that has just been made can be seen.
fn step_line(history: History, top: Int) -> Text {
  start = history.movements.first()?.at else history.until
  span = max(1, (history.until - start).ms())
  starts = history.movements.map(movement => (movement.at - start).ms() * (extent - 5) / span)
  var points = List<Text>()
  for i, movement in history.movements {
    y = height_of(movement.total, top)
    points.push("{starts[i]},{y} {starts.get(i + 1) else extent},{y}")
  }

  points.join(" ")
}

// At first it shows only a few. Each page of the history then leads on to the one before it.
pub view Movements(variety_id: Text, history: History, first_shown: Int = 6) {
  var shows_more = false
  var shows_earlier_page = false
  live newest_first = history.movements.reversed()
  live is_cut_short = @newest_first.size > first_shown and not @shows_more

  <ul class="movements">
    for i, movement in @newest_first if @shows_more or i < first_shown {
      <li>
        <span class="muted">{locale.moment_date(movement.at)}</span>
        <span class="what">{describe(movement)}</span>
        <span class="muted left">"{movement.total} left"</span>
      </li>
    }
  </ul>
  if @is_cut_short {
    <button class="link" on.click={@shows_more = true}>"Show earlier changes"</button>
  } else if @shows_earlier_page {
    <EarlierMovements variety_id={variety_id} before={history.movements.first()?.id}/>
  } else if history.has_earlier {
    <button class="link" on.click={@shows_earlier_page = true}>"Show earlier changes"</button>
  }
}

view EarlierMovements(variety_id: Text, before: Text?) {
  live earlier = Server.history.of_variety(variety_id, before: before)

  if @earlier is some(page) {
    <Movements variety_id={variety_id} history={page} first_shown={page.movements.size}/>
  }
}

fn describe(movement: ShownMovement) -> Text {
  (owner, amount) = (movement.owner_name, packets(movement.change.abs()))
  match movement.cause {
    :listed => "{owner} listed {amount}"
    :harvested => "{owner} listed {amount} of home-saved seed"
    :recounted if movement.change > 0 => "{owner} added {amount}"
    :recounted | :taken_back => "{owner} took back {amount}"
    :taken_down => "A curator took down {amount} of {owner}'s"
    :given => "{owner} gave a packet"
    :put_back => "{owner} called off a gift, and put the packet back"
  }
}
