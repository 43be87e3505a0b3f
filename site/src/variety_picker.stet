// Lets a member go through their seed drawer without leaving their screen: they type a variety's
// name, and get the form that lists it.
import widgets/combobox
import ../../src/promises
import ../../src/varieties { Summary }
import ./catalog_screen
import ./listing_forms { ListPacketsDialog }
import ./record

pub view VarietyPicker() {
  var typed = ""
  var picked: Summary? = none
  live catalog = Server.varieties.catalog()
  live promised = Server.promises.mine()
  live matches = (@catalog else []).filter(variety => catalog_screen.matches(variety, @typed))

  <div class="picker">
    <combobox.Combobox
      aria-label="List packets of"
      placeholder="List packets of…"
      no_options={
        if @catalog is none {
          "Loading the catalog…"
        } else {
          "That isn't in the catalog. A curator can add it."
        }
      }
      mode={:auto_highlight}
      text={@typed}
      options={@matches}
      on.input={@typed = value}
      on.pick={(@typed, @picked) = ("", value)}
    >
      view row(variety) { "{variety.name} ({variety.crop.label})" }
    </combobox.Combobox>
  </div>

  // The form takes its suggestion from the promises just once, so it waits for them.
  if @picked is some(variety) and @promised is some(promised) {
    <ListPacketsDialog
      variety_id={variety.id}
      variety_name={variety.name}
      owed={record.owed_for(promised, variety.id)}
      on.close={@picked = none}
    />
  }
}
