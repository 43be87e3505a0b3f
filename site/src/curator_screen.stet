// The curator's desk: which varieties are in danger, whose promises are behind, and which gifts
// have stalled. For anyone else the query is refused, and they get the error page.
import widgets/tabs
import ../../src/promises
import ../../src/stalled
import ../../src/varieties
import ./layout { Shell }
import ./promise_table { PromiseTable }
import ./stalled_table { StalledTable }
import ./variety_table { VarietyTable }

type Tab = varieties | promises | gifts

view CuratorScreen(edit tab: Tab = :varieties) at "/curator" in Shell {
  live promised = await Server.promises.everyones()
  live catalog = await Server.varieties.catalog()
  live gifts = await Server.stalled.gifts()
  live progress = @promised.map(promise => promise.entry.progress)

  <title>"Curator's desk"</title>
  <header>
    <hgroup>
      <h1>"Curator's desk"</h1><p>"Which varieties are in danger, and who is growing them out."</p>
    </hgroup>
  </header>
  <dl class="stats">
    <div>
      <dt>"Scarce varieties"</dt><dd>{@catalog.count(variety => variety.supply is :scarce)}</dd>
    </div>
    <div>
      <dt>"With none left"</dt><dd>{@catalog.count(variety => variety.supply is :gone)}</dd>
    </div>
    <div><dt>"Overdue promises"</dt><dd>{@progress.count(it => it is :overdue)}</dd></div>
    <div>
      <dt>"Packets returned"</dt><dd>{@promised.sum(promise => promise.entry.packets_returned)}</dd>
    </div>
  </dl>
  <tabs.Tabs id="desk" aria-label="Tables" items={Tab.all} selected={@tab} on.select={@tab = value}>
    view label(item) {
      if item is :gifts { "Stalled gifts ({@gifts.size})" } else { "All {item.name}" }
    }
  </tabs.Tabs>
  <tabs.Panel id="desk">
    match @tab {
      :varieties => <VarietyTable catalog={@catalog}/>
      :promises => <PromiseTable promised={@promised}/>
      :gifts => <StalledTable gifts={@gifts}/>
    }
  </tabs.Panel>
}
