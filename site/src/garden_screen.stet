// What a member has asked for.
import ../../src/asking
import ./layout { Empty, Shell }
import ./request_rows { RequestRow }

view GardenScreen() at "/garden" in Shell {
  live requests = await Server.asking.mine()
  live standing = await Server.asking.standing()
  live current = @requests.filter(request => request.status is :waiting | :given)
  live earlier = @requests.filter(request => request.status is not (:waiting | :given))

  <title>"My garden"</title>
  <header>
    <hgroup>
      <h1>"My garden"</h1>
      <p>"The packets that you've asked for, and the seed that you've promised."</p>
    </hgroup>
  </header>
  <section id="requests">
    <h2>"Requests"</h2>
    if @current.is_empty() {
      <Empty title="You aren't waiting for anything">
        <a href="/">"Find a variety to grow"</a>
      </Empty>
    }
    <ul class="list">
      for request in @current { <RequestRow request={request} standing={@standing}/> }
    </ul>
  </section>
  if not @earlier.is_empty() {
    <section id="earlier">
      <h2>"Earlier requests"</h2>
      <ul class="list">
        for request in @earlier { <RequestRow request={request} standing={@standing}/> }
      </ul>
    </section>
  }
}
