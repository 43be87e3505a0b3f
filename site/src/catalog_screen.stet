// The first screen: every variety, drawn as a seed packet.
import icons { Icon }
import text_search
import ../../share/scarcity { Supply }
import ../../src/account
import ../../src/varieties { Summary }
import ./crop_art { CropArt }
import ./layout { Empty, Shell }
import ./supply { Gauge, GaugeKey, SupplyBadge }
import ./variety_form { NewVarietyDialog }
import ./wording { packets }

view CatalogScreen(edit search: Text = "", edit only: Supply? = none) at "/" in Shell {
  live catalog = await Server.varieties.catalog()
  live is_curator = await Server.account.is_curator()
  live shown = @catalog.filter(
    variety => matches(variety, @search) and (@only else variety.supply) == variety.supply
  )
  var is_adding = false

  <header>
    <hgroup>
      <h1>"Out of the catalog, still in the garden"</h1>
      <p class="totals">{totals(@catalog)}</p>
    </hgroup>
    if @is_curator {
      <button on.click={@is_adding = true}><Icon name={icons.plus}/>"Add a variety"</button>
    }
  </header>
  if @catalog.is_empty() {
    <Empty title="The catalog is empty">
      "A curator adds each variety that's been discontinued."
    </Empty>
  } else {
    <div class="row filters">
      <input
        type="search"
        aria-label="Search"
        placeholder="Search by name or crop"
        value={edit @search}
      />
      <SupplyFilter catalog={@catalog} only={edit @only}/>
      <GaugeKey/>
    </div>
    if @shown.is_empty() {
      <Empty title="No variety matches">"Try fewer words, or show them all."</Empty>
    }
  }
  <ul class="packets">
    for variety in @shown { <Packet variety={variety}/> }
  </ul>
  if @is_adding { <NewVarietyDialog on.close={@is_adding = false}/> }
}

pub fn matches(variety: Summary, search: Str) -> Bool {
  search.words()
    .list()
    .all(word => text_search.contains("{variety.name} {variety.crop.label}", word))
}

fn totals(catalog: [Summary]) -> Text {
  varieties = catalog.size.with_noun("discontinued variety", "discontinued varieties")
  "Members have {packets(catalog.sum(variety => variety.packets_left))} left of {varieties}."
}

view SupplyFilter(catalog: [Summary], edit only: Supply?) {
  <div class="segmented" role="group" aria-label="Show">
    <button aria-pressed={@only is none} on.click={@only = none}>"All"</button>
    for supply in Supply.all {
      <button aria-pressed={@only == supply} on.click={@only = supply}>
        "{supply.label} ({catalog.count(variety => variety.supply == supply)})"
      </button>
    }
  </div>
}

view Packet(variety: Summary) {
  <li class="packet" class.gone={variety.supply is :gone}>
    <CropArt crop={variety.crop} class="picture"/>
    <h2><a href="/varieties/{variety.id}">{variety.name}</a></h2>
    <p class="origin">"{variety.crop.label} · last sold {variety.last_sold}"</p>
    <Gauge variety={variety}/>
    <p class="left">
      <span class="count">{packets(variety.packets_left)}</span>
      <SupplyBadge supply={variety.supply}/>
    </p>
  </li>
}
