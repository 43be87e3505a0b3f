import calls { Edit, Seen }
import server/access_test { Customer }
import server/request_search
import server/scenarios { Reply, TestClient, anonymous, checkpoint, move_clock, wait }
import server/two_worlds
import ./account { joined, mailed_code, signed_in }
import ./asking { Terms, ask_for, change_purpose, promising }
import ./call_offs { Stakes, calling_off }
import ./delivery { correction, give_to }
import ./giving { Offer, gift, mailing, owe, seen_offer }
import ./handouts { handout }
import ./inbox
import ./listings { NewListing, list_packets, take_back }
import ./main { play, skip_to }
import ./people { id_of, invited }
import ./promises { list_harvest, progress_of }
import ./varieties { Details, add_variety, set_level }
import ./reset

// This fails if a user can see or change what's another's, or use what's only for curators. It
// finds each export by itself. What the exchange is meant to share is listed here.
test "each route keeps users apart" with scenarios {
  set_time_limit(5m)
  access_test.run(play, set_up_users, [
    :shared("/_calls/account/join"),
    :shared("/_calls/reset/*"),
    :shared("/_calls/varieties/catalog"),
    :shared("/_calls/varieties/profile"),
    :shared("/_calls/listings/of_variety"),
    :shared("/_calls/history/of_variety"),
    :shared_input("/_calls/listings/add", "variety_id"),
    :shared_input("/_calls/asking/ask", "listing_id"),
    :shared_table("totals"),
  ])
}

test "no request breaks a rule or panics" (seed: request_search.Seed) with scenarios {
  set_time_limit(5m)
  request_search.run(play, seed, set_up_with_resets)
}

// The search copies only what a customer's people send, and can't read mail, so it only has a code
// that it has seen in a reply. This uses one code as an example, and leaves another for the search.
fn set_up_with_resets(name: Str) -> Customer {
  customer = set_up_users(name)
  user = customer.people[0]
  user.send(Server.reset.set_password(show_reset_code(user, "old-{name}"), "a-password"))
  _ = joined("forgetful-{name}")
  _ = show_reset_code(user, "forgetful-{name}")
  customer
}

// Has a link mailed to `member`, and puts its code in the note of a listing, which `user` reads.
fn show_reset_code(user: TestClient, member: Str) -> Text {
  since = checkpoint()
  user.send(Server.reset.send_link("{member}@example.com"))
  code = mailed_code(member, since)
  variety_id = copy user.send(Server.listings.mine())[0].variety_id
  listing = NewListing { packets: 1, source: :company, year: 2024, note: code }
  _ = user.send(Server.listings.add(variety_id, listing))
  copy user.send(Server.listings.mine())[0].count.note
}

// List what a lower role may use after `except`, so that a route that's added later is refused too.
const only_for_curators: List<Text> = [
  "/_calls/people/*",
  "/_calls/promises/* except /_calls/promises/mine /_calls/promises/appeal",
  "/_calls/stalled/*",
  "/_calls/varieties/* except /_calls/varieties/catalog /_calls/varieties/profile",
]

const only_for_admins = """
  /_calls/people/* except /_calls/people/list /_calls/people/invite /_calls/people/withdraw
  /_calls/people/set_disabled
  """

const only_for_members = "/_calls/* except /_calls/account/join /_calls/account/sign_in /_calls/reset/* /_calls/session /_calls/sign_out"

// This is called for each of two customers, on one server. Each is a pair of neighbors who trade
// with one another.
fn set_up_users(name: Str) -> Customer {
  bean = add_variety("Bean {number_of(name)}", 2)
  promise = join_long_ago(name, bean)
  (user, neighbor) = (signed_in(name), signed_in("next-to-{name}"))
  (signed_out, admin) = (joined("old-{name}"), signed_in("admin"))
  expect signed_out.post("/_calls/sign_out", "").status() == 204
  ((clerk, _), (leaver, leaver_id)) =
    (invited("clerk-{name}", :curator), invited("left-{name}", :curator))
  (disabled, disabled_id) = invited("gone-{name}", :admin)
  admin.send(Server.people.set_disabled(disabled_id, true))
  manage_people(name, admin)
  trade(name, user, neighbor, bean)
  give_to_both(name, user, neighbor, clerk)
  expect progress_of(user, promise) is :kept
  Customer {
    people: [user, neighbor],
    staff: [copy admin, copy clerk],  // They may see every user's promises.
    staff_only: only_for_curators,
    refused: [
      (signed_out, "/_calls/account/my_name"),
      (clerk, only_for_admins),
      (disabled, only_for_members),
    ],

    // This checks what a leaver is sent. It notes that it has no ids to try, since every read that
    // takes one is shared, so `disabled` tries all the routes instead.
    leavers: [(leaver, admin.new_call(Server.people.set_disabled(leaver_id, true)))],
  }
}

fn number_of(name: Str) -> Int { access_test.names.find(name) else 0 }

// The pair joined 60 days ago, when the neighbor gave the user two packets and mailed one. Returns
// that one's promise. Waiting that long would end everyone's sessions, so the clock is put back.
fn join_long_ago(name: Str, bean: Str) -> Text {
  move_clock(-24h * 60)
  (user, neighbor) = (joined(name), joined("next-to-{name}"))
  beans = list_packets(neighbor, bean, 5)
  (mailed, _) = (give_to(user, neighbor, beans, due: "2027-05-02"), give_to(user, neighbor, beans))
  neighbor.send(mailing(mailed))
  move_clock(24h * 60)
  mailed
}

// Makes one invited person a curator, withdraws the invitation of another, and leaves a third's.
fn manage_people(name: Str, admin: TestClient) {
  [promoted, uninvited, _] = ["new-{name}", "late-{name}", "slow-{name}"].map(guest => {
    admin.send(Server.people.invite(guest, "{guest}@example.com", :member))
    id_of(admin, guest)
  }) else never

  admin.send(Server.people.set_role(promoted, :curator))
  admin.send(Server.people.withdraw(uninvited))
}

// Leaves promises that are open, kept and called off, a packet to mail, and two requests that are
// waiting each way.
fn trade(name: Str, user: TestClient, neighbor: TestClient, bean: Str) {
  [pea, typo] = ["Pea", "Typo"].map(crop => add_variety("{crop} {number_of(name)}", 2)) else never
  admin = signed_in("admin")
  admin.send(
    Server.varieties.remove(typo, Seen.of(admin.send(Server.varieties.profile(typo)).details))
  )
  set_level(pea, 3)
  (beans, peas) = (list_packets(user, bean, 4), list_packets(neighbor, pea, 3))
  neighbor.send(mailing(give_to(user, neighbor, peas)))
  _ = neighbor.send(correction(give_to(neighbor, user, beans), "7 Elm Row", "{name} Road"))
  for puts_back in [true, false] {
    user.send(calling_off(user, give_to(neighbor, user, beans), puts_back: puts_back))
  }

  take_back(user, list_harvest(user, bean, 2))
  _ = list_harvest(user, bean, 1)
  terms = Terms { purpose: promising("2027-05-04"), message: "From {name}", address: "{name} Lane" }
  _ = user.send(Server.asking.ask(peas, terms))
  _ = neighbor.send(Server.asking.ask(beans, terms))
  _ = ask_for(neighbor, list_packets(user, pea, 1), :grow)
  _ = ask_for(user, list_packets(neighbor, bean, 1), :grow)
}

// The user gives to two askers at once, who then both ask again.
fn give_to_both(name: Str, user: TestClient, neighbor: TestClient, clerk: TestClient) {
  kale = list_packets(user, add_variety("Kale {number_of(name)}", 2), 4)
  for asker in [neighbor, clerk] { _ = ask_for(asker, kale, :grow) }
  expect user.send(handout(user, kale)).given == 2
  _ = (ask_for(neighbor, kale, :grow), ask_for(clerk, kale, promising("2027-11-30")))
}

// ## Secrets
// Each of these plays a scene twice, changing only a secret, and fails if any route then sends an
// outsider something different.

// The search finds no arguments for these routes by itself, so the scenes call them.
fn try_the_catalog(member: TestClient, variety_id: Str) {
  was = copy member.send(Server.varieties.profile(variety_id)).details
  renamed = Details { ..was, name: "Renamed" }
  expect member.post_call(Server.varieties.add(renamed)).status() == 403
  expect member.post_call(Server.varieties.update(variety_id, Edit.of(was, renamed))).status()
    == 403
  expect member.post_call(Server.varieties.remove(variety_id, Seen.of(was))).status() == 403
}

// The member isn't this gift's asker. If they're its giver, it's no longer unsent.
fn try_the_gift(member: TestClient, id: Str) {
  seen = Seen.of(Stakes { id, put_back_refusal: none, holds_promise: false })
  expect member.post_call(Server.call_offs.by_giver(seen, true)).status() is 400 | 404
  expect member.post_call(Server.call_offs.by_asker(id)).status() == 404
  again = Server.handouts.give([Offer { id, purpose: promising("2027-10-01"), message: "" }])
  reply = member.post_call(again)
  expect reply.status() == 404 or reply.int_at("given") == 0
  expect member.post_call(Server.delivery.mark_arrived(id)).status() == 404
  expect member.post_call(Server.delivery.report_lost(id)).status() == 404
  expect member.post_call(correction(id, "1 Oak Lane", "3 Fir Way")).status() == 404
}

fn reset_password(name: Str) {
  since = checkpoint()
  anonymous().send(Server.reset.send_link("{name}@example.com"))
  anonymous().send(Server.reset.set_password(mailed_code(name, since), "a-password"))
}

test "only curators can tell what a member's email address is" with scenarios {
  set_time_limit(5m)
  two_worlds.run(play, worlds => {
    (admin, (bo, _)) = (signed_in("admin"), invited("bo"))
    bean = add_variety("Bean", 1)
    _ = worlds.secretly_either(
      owner: admin,
      outsiders: [bo, anonymous()],
      () => admin.post_call(Server.people.invite("Ann", "ann@example.com", :member)),
      () => admin.post_call(Server.people.invite("Ann", "amy@example.com", :member)),
    )

    _ = list_packets(bo, bean, 1)
    try_the_catalog(bo, bean)
  })
}

test "nobody learns an address but a giver who has a packet to mail there" with scenarios {
  set_time_limit(5m)
  two_worlds.run(play, worlds => {
    (ann, bo, cy) = (joined("ann"), joined("bo"), joined("cy"))
    (bean, pea) = (add_variety("Bean", 1), add_variety("Pea", 1))

    // Cy has mailed Bo a packet before. Ann can't give him hers, since it's the last.
    earlier = owe(bo, cy, pea, "2027-10-01")
    cy.send(mailing(earlier))
    beans = list_packets(ann, bean, 1)
    _ = worlds.secretly_either(
      owner: bo,
      outsiders: [copy ann, cy, anonymous()],
      () => bo.post_call(Server.asking.ask(beans, Terms { purpose: :grow, address: "1 Oak Lane" })),
      () => bo.post_call(Server.asking.ask(beans, Terms { purpose: :grow, address: "2 Ash Walk" })),
    )

    try_the_gift(ann, earlier)
    try_the_gift(cy, earlier)
    _ = joined("di")
    reset_password("di")
  })
}

test "nobody learns a corrected address from the desk, or by guessing it once a gift is called off"
    with scenarios {
  set_time_limit(5m)
  two_worlds.run(play, worlds => {
    (ann, bo, cy, admin) = (joined("ann"), joined("bo"), joined("cy"), signed_in("admin"))
    (bean, pea) = (add_variety("Bean", 1), add_variety("Pea", 1))
    (unsent, called_off) =
      (owe(bo, joined("di"), pea, "2027-10-01"), owe(bo, ann, bean, "2027-10-01"))
    skip_to("2027-03-22")
    _ = worlds.secretly_either(
      owner: bo,
      outsiders: [copy ann, copy cy, copy admin, anonymous()],
      () => correct_and_call_off(bo, unsent, called_off, "1 Oak Lane"),
      () => correct_and_call_off(bo, unsent, called_off, "2 Ash Walk"),
    )

    for outsider in [ann, cy, admin] {
      for id in [copy unsent, copy called_off] {
        expect outsider.post_call(mailing(id, address: "1 Oak Lane")).status() is 400 | 404
        try_the_gift(outsider, id)
      }
    }

    asked = ask_for(ann, list_packets(cy, bean, 1), :grow)
    change_purpose(ann, asked, promising("2027-10-01"))
    cy.send(Server.giving.decline(seen_offer(ann, asked)))
    reset_password("di")
  })
}

fn correct_and_call_off(asker: TestClient, unsent: Str, called_off: Str, address: Str) -> Reply {
  for id in [unsent, called_off] { _ = asker.send(correction(id, "7 Elm Row", address)) }
  asker.post_call(Server.call_offs.by_asker(called_off))
}

test "someone whom Bo isn't waiting for can't tell that he's overdue" with scenarios {
  set_time_limit(5m)
  two_worlds.run(play, worlds => {
    (ann, bo, cy) = (joined("ann"), joined("bo"), joined("cy"))
    (beans, peas) =
      (list_packets(ann, add_variety("Bean", 5), 3), list_packets(cy, add_variety("Pea", 5), 3))

    // Cy has given Bo a packet before, and may see that promise but not his others.
    earlier = owe(bo, cy, add_variety("Kale", 5), "2027-10-01")

    // Waiting 60 days would end Cy's session, so the secret promise is made with the clock put
    // back.
    move_clock(-24h * 60)
    (grower, giver) = (signed_in("bo"), signed_in("ann"))
    _ = worlds.secretly_either(
      owner: grower,
      outsiders: [copy cy, anonymous()],
      () => grower.post_call(Server.asking.ask(beans, Terms {
        purpose: promising("2027-03-02"),
        address: "x",
      })),
      () => grower.post_call(Server.asking.ask(beans, Terms {
        purpose: promising("2027-10-01"),
        address: "x",
      })),
    )

    giver.send(gift(grower, grower.send(Server.asking.mine())[0].id))
    move_clock(24h * 60)
    asked_of_cy = ask_for(bo, peas, promising("2027-10-01"))
    cy.send(Server.giving.decline(seen_offer(bo, asked_of_cy)))
    wait(48h)
    cy.send(mailing(earlier))
    try_the_gift(cy, earlier)
    cy.send(calling_off(cy, give_to(ann, cy, peas)))

    // Cy is now waiting for Bo, which doesn't let her see his record either.
    _ = ask_for(cy, list_packets(bo, add_variety("Leek", 5), 1), promising("2027-10-01"))
    expect cy.send(gift(bo, asked_of_cy)) fails e and e.message.contains("declined")
    expect cy.send(Server.handouts.give([seen_offer(bo, asked_of_cy).value])).given == 0
    _ = joined("di")
    reset_password("di")
  })
}

test "a giver who sees Bo's record can't tell why he asked to be released, or was" with scenarios {
  set_time_limit(5m)
  is_release = each(false, true)
  two_worlds.run(play, worlds => {
    (ann, bo, admin, bean) =
      (joined("ann"), joined("bo"), signed_in("admin"), add_variety("Bean", 5))
    id = owe(bo, ann, bean, "2027-10-01")
    _ = ask_for(bo, list_packets(ann, bean, 3), promising("2027-10-01"))
    _ = worlds.secretly_either(
      owner: bo,
      outsiders: [copy ann, anonymous()],
      () => if is_release {
        admin.post_call(Server.promises.release(id, "Illness"))
      } else {
        bo.post_call(Server.promises.appeal(id, "Illness"))
      },
      () => if is_release {
        admin.post_call(Server.promises.release(id, "Slugs"))
      } else {
        bo.post_call(Server.promises.appeal(id, "Slugs"))
      },
    )

    expect ann.post_call(Server.promises.appeal(id, "Illness")).status() == 404
    ann.send(mailing(id))
    try_the_gift(ann, id)
    ann.send(calling_off(ann, owe(bo, ann, add_variety("Pea", 5), "2027-10-01")))
    change_purpose(ann, ask_for(ann, list_packets(bo, bean, 1), :grow), promising("2027-10-01"))
    _ = joined("di")
    reset_password("di")
  })
}

test "an address is shown to its giver only until it's mailed, and never to a curator"
    with scenarios {
  play(() => {
    (ann, bo, admin) = (joined("ann"), joined("bo"), signed_in("admin"))
    id = ask_for(bo, list_packets(ann, add_variety("Bean", 1), 1), promising("2027-10-01"))
    expect not ann.post_call(Server.inbox.waiting()).contains("7 Elm Row")
    ann.send(gift(bo, id))
    expect ann.send(Server.inbox.gifts())[0].address == "7 Elm Row"
    expect not admin.post_call(Server.promises.everyones()).contains("7 Elm Row")
    ann.send(mailing(id))
    expect ann.send(Server.inbox.gifts())[0].address is none
  })
}
