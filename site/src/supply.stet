// The ways that a variety's total is shown against its scarce level.
import ../../share/scarcity { Supply }
import ../../src/varieties { Summary }
import ./wording { packets }

pub view SupplyBadge(supply: Supply, ...span) {
  <span class="badge" class.success={supply is :plenty} class.warning={supply is :scarce} ...>
    {supply.label}
  </span>
}

// A bar with a notch at the scarce level. The packets up to the notch are saved for seed savers,
// and anyone may have the rest.
pub view Gauge(variety: Summary) {
  live full = max(variety.packets_left, variety.scarce_level * 3)
  live (filled, notch) = (variety.packets_left * 100 / @full, variety.scarce_level * 100 / @full)

  <div
    class="gauge"
    role="img"
    aria-label="{packets(variety.packets_left)} left, scarce at {variety.scarce_level}"
  >
    <span class="reserved" style.width="{min(@filled, @notch)}%"></span>
    <span class="spare" style.width="{max(0, @filled - @notch)}%"></span>
    <span class="notch" style.left="{@notch}%"></span>
  </div>
}

pub view GaugeKey() {
  <p class="key">
    <span><i class="reserved"></i>"Saved for seed savers"</span>
    <span><i class="spare"></i>"For anyone"</span>
  </p>
}

// Says who can be given the next packet.
pub fn explanation(variety: Summary) -> Text {
  match variety.supply {
    :plenty => {
      spare = variety.packets_left - variety.scarce_level
      "Anyone can be given the next {packets(spare)}, though an asker's own don't count toward their gift. The last {variety.scarce_level} will be saved for people who promise seed."
    }
    :scarce => "These go only to people who promise to return seed, and have no overdue promise, nor an open one for this variety."
    :gone =>
      "Nobody has any listed. If there's a packet at the back of your drawer, it may be the last."
  }
}
