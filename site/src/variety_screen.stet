// One variety: what it is, and who has packets of it.
import calls
import icons { Icon }
import router
import widgets/dialog
import ../../src/varieties { Profile, Summary }
import ./crop_art { CropArt }
import ./history_chart { HistoryChart, Movements }
import ./layout { Shell }
import ./record
import ./supply { Gauge, SupplyBadge }
import ./variety_form { EditVarietyDialog }
import ./variety_listings { VarietyListings }
import ./wording { packets }
import ../../src/listings
import ../../src/asking
import ../../src/promises
import ../../src/history

view VarietyScreen(id: Text) at "/varieties/{id}" in Shell {
  live profile = await Server.varieties.profile(id)
  live listings = await Server.listings.of_variety(id)
  live past = await Server.history.of_variety(id)
  live standing = await Server.asking.standing()
  live promised = await Server.promises.mine()
  live owed = record.owed_for(@promised, id)
  live details = @profile.details

  <title>{@details.name}</title>
  <div class="variety">
    <Hero id={id} profile={@profile}/>
    <aside>
      <SupplyCard variety={@profile.summary}/>
      if not @details.saving_tips.is_blank() {
        <div class="card stack tips">
          <h2>"Saving its seed"</h2><p class="prose">{@details.saving_tips}</p>
        </div>
      }
    </aside>
    <VarietyListings
      variety={@profile.summary}
      listings={@listings}
      standing={@standing}
      owed={@owed}
    />
    if not @past.movements.is_empty() {
      <section>
        <h2>"Packets over time"</h2>
        <HistoryChart history={@past} scarce_level={@details.scarce_level}/>
        <Movements variety_id={id} history={@past}/>
      </section>
    }
  </div>
}

view Hero(id: Text, profile: Profile) {
  live details = profile.details

  <div class="hero">
    <CropArt crop={@details.crop} class="portrait"/>
    <div class="stack">
      <hgroup>
        <h1>{@details.name}</h1>
        <p>"{@details.crop.label} · last sold {@details.last_sold}"</p>
      </hgroup>
      if not @details.description.is_blank() { <p class="prose">{@details.description}</p> }
      if profile.may_edit { <CuratorButtons id={id} profile={profile}/> }
    </div>
  </div>
}

view SupplyCard(variety: Summary) {
  <div class="card stack supply">
    <div class="row">
      <h2>"{packets(variety.packets_left)} left"</h2>
      <SupplyBadge supply={variety.supply} class="end"/>
    </div>
    <Gauge variety={variety}/>
    <small class="muted">"Scarce at {variety.scarce_level} or fewer"</small>
    <p>{supply.explanation(variety)}</p>
    if variety.open_promises > 0 {
      <p class="row coming">
        <Icon name={icons.handshake}/>
        "{variety.open_promises.with_noun("promise", "promises")} of new seed"
      </p>
    }
  </div>
}

view CuratorButtons(id: Text, profile: Profile) {
  live decision = calls.deciding_on(profile.details)
  var is_editing = false

  fn remove() {
    question = "Remove {profile.details.name} from the catalog?"
    if await dialog.confirm(question, accept: "Remove it", is_destructive: true) {
      await Server.varieties.remove(id, @decision.seen)
      router.push("/")
    }
  }

  <div class="row">
    <button class="small" on.click={@is_editing = true}>
      <Icon name={icons.pencil}/>"Edit variety"
    </button>
    if profile.may_remove {
      <button class="ghost small" on.click={await remove()}>"Remove variety"</button>
    }
  </div>
  if @is_editing {
    <EditVarietyDialog id={id} details={profile.details} on.close={@is_editing = false}/>
  }
}
