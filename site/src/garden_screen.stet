// What a member has asked for, and what they have promised in return.
import ../../src/asking
import ../../src/delivery
import ../../src/promises
import ./layout { Empty, Shell }
import ./promise_rows { PromiseRow }
import ./record { Tally }
import ./request_rows { RequestRow }

view GardenScreen() at "/garden" in Shell {
  live requests = await Server.asking.mine()
  live standing = await Server.asking.standing()
  live with_disabled = await Server.delivery.with_disabled()
  live promised = await Server.promises.mine()
  live current = @requests.filter(request => request.status is :waiting | :given | :mailed)
  live earlier = @requests.filter(request => request.status is not (:waiting | :given | :mailed))

  <title>"My garden"</title>
  <header>
    <hgroup>
      <h1>"My garden"</h1>
      <p>"The packets that you've asked for, and the seed that you've promised."</p>
    </hgroup>
  </header>
  if @standing.has_overdue {
    <p class="alert danger">
      "You have an overdue promise, so you can't be given scarce packets. Listing the seed puts that right, even late. If the crop failed, report the trouble, and a curator can release you."
    </p>
  }
  <section id="promises">
    <header><h2>"Promises"</h2><Tally entries={@promised.map(promise => promise.entry)}/></header>
    if @promised.is_empty() {
      <p class="muted">"When you're given a packet for a promise of seed, it's shown here."</p>
    }
    <ul class="list">
      for promise in @promised key promise.entry.id {
        owed = record.owed_for(@promised, promise.entry.variety_id)
        <PromiseRow promise={promise} owed={owed} today={@standing.today}/>
      }
    </ul>
  </section>
  <section id="requests">
    <h2>"Requests"</h2>
    if @current.is_empty() {
      <Empty title="You aren't waiting for anything">
        <a href="/">"Find a variety to grow"</a>
      </Empty>
    }
    <ul class="list">
      for request in @current {
        <RequestRow
          request={request}
          standing={@standing}
          is_giver_disabled={@with_disabled.has(request.id)}
        />
      }
    </ul>
  </section>
  if not @earlier.is_empty() {
    <section id="earlier">
      <h2>"Earlier requests"</h2>
      <ul class="list">
        for request in @earlier { <RequestRow request={request} standing={@standing}/> }
      </ul>
    </section>
  }
}
