// The first screen: every variety, drawn as a seed packet.
import icons { Icon }
import ../../src/account
import ../../src/varieties { Summary }
import ./crop_art { CropArt }
import ./layout { Empty, Shell }
import ./variety_form { NewVarietyDialog }

view CatalogScreen() at "/" in Shell {
  live catalog = await Server.varieties.catalog()
  live is_curator = await Server.account.is_curator()
  var is_adding = false

  <header>
    <hgroup>
      <h1>"Out of the catalog, still in the garden"</h1>
      <p>"Varieties that we no longer sell, kept going by the people who grow them."</p>
    </hgroup>
    if @is_curator {
      <button on.click={@is_adding = true}><Icon name={icons.plus}/>"Add a variety"</button>
    }
  </header>
  if @catalog.is_empty() {
    <Empty title="The catalog is empty">
      "A curator adds each variety that's been discontinued."
    </Empty>
  }
  <ul class="packets">
    for variety in @catalog { <Packet variety={variety}/> }
  </ul>
  if @is_adding { <NewVarietyDialog on.close={@is_adding = false}/> }
}

view Packet(variety: Summary) {
  <li class="packet">
    <CropArt crop={variety.crop} class="picture"/>
    <h2><a href="/varieties/{variety.id}">{variety.name}</a></h2>
    <p class="origin">"{variety.crop.label} · last sold {variety.last_sold}"</p>
  </li>
}
