import calls { Edit, ExportCall, Seen }
import server/scenarios { TestClient, move_clock }
import ./account { joined, signed_in }
import ./asking { Terms, ask_for, change_purpose, promising, request_of }
import ./call_offs { calling_off }
import ./giving { gift, owe, seen_offer }
import ./history
import ./inbox
import ./listings { count_of, list_packets }
import ./main { play, skip_to }
import ./promises { grown_by_bo, list_harvest }
import ./rows { Status }
import ./varieties { add_variety, set_level }
import ../share/purposes { Purpose }

// The call that gives to everyone, from a confirmation that shows the giver's requests as they are
// now.
pub fn handout(giver: TestClient, listing_id: Str) -> ExportCall<Handout> {
  waiting = giver.send(Server.inbox.waiting()).filter(it => it.listing_id == listing_id)
  Server.handouts.give(waiting.map(it => it.offer))
}

// The ticket's setting. Bean's level is 5, Zed has listed 20, and Ann has listed some too.
pub data Setting { ann: TestClient, zed: TestClient, bean: Text, anns: Text }

pub fn Setting.new(packets: Int) -> Setting {
  (bean, ann, zed) = (add_variety("Bean", 5), joined("ann"), joined("zed"))
  _ = list_packets(zed, bean, 20)
  anns = list_packets(ann, bean, packets)
  Setting { ann, zed, bean, anns }
}

pub data Asker { client: TestClient, id: Text }

pub fn Setting.asker(self, name: Str, purpose: Purpose = :grow) -> Asker {
  client = joined(name)
  id = client.send(Server.asking.ask(@anns, Terms { purpose, address: "1 {name} Lane" }))
  Asker { client, id }
}

pub fn Asker.status(self) -> Status { request_of(@client, @id).status }

fn Asker.reword(self, message: Str) {
  was = copy request_of(@client, @id).terms
  _ = @client.send(Server.asking.change(@id, Edit.of(was, Terms { ..was, message })))
}

// The total that each gift in the history left.
pub fn Setting.gift_totals(self) -> List<Int> {
  gifts = @ann.send(Server.history.of_variety(@bean)).movements.filter(it => it.cause is :given)
  expect gifts.all(it => it.change == -1 and it.owner_name == "ann")
  gifts.map(it => it.total)
}

fn reasons(told: Handout) -> List<Text> {
  told.passed_over.map(it => "{it.asker_name}: {it.reason}")
}

test "each gift is held to the scarce level in its turn, and whoever is barred goes on waiting"
    with scenarios {
  play(() => {
    scene = Setting(10)
    set_level(scene.bean, 29)
    november = promising("2027-11-30")
    askers = [scene.asker("bo"), scene.asker("cy"), scene.asker("di", purpose: november)]
    told = scene.ann.send(handout(scene.ann, scene.anns))
    expect askers.map(it => it.status()) == [:given, :waiting, :given]
    expect (told.given, told.has_run_out) == (2, false) and scene.gift_totals() == [29, 28]
    expect reasons(told) == [
      "cy: This gift would leave Bean below its scarce level of 29, and cy hasn't promised seed.",
    ]
  })
}

test "a promise that came first takes the last spare packet, whatever order the page sends"
    with scenarios {
  play(() => {
    scene = Setting(10)
    set_level(scene.bean, 29)
    bo = scene.asker("bo", purpose: promising("2027-11-30"))
    move_clock(each(0h, -1h))
    cy = scene.asker("cy")
    offers = scene.ann.send(Server.inbox.waiting()).map(it => it.offer)
    _ = scene.ann.send(Server.handouts.give(each(copy offers, offers.reversed())))
    expect (bo.status(), cy.status()) == (:given, :waiting)
  })
}

test "an overdue or open promise, an asker's own packets and a close date each bar their gift"
    with scenarios {
  play(() => {
    (bean, ann, november) = (add_variety("Bean", 5), joined("ann"), promising("2027-11-30"))
    _ = owe(joined("bo"), ann, add_variety("Pea", 5), "2027-04-30")
    _ = owe(joined("cy"), ann, bean, "2027-10-01")
    anns = list_packets(ann, bean, 3)
    _ = list_packets(joined("di"), bean, 3)
    _ = ask_for(joined("ed"), anns, promising("2027-06-29"))
    skip_to("2027-05-01")
    _ = ask_for(signed_in("di"), anns, :grow)
    _ = ask_for(joined("flo"), anns, :grow)
    for name in ["bo", "cy"] { _ = ask_for(signed_in(name), anns, november) }

    giver = signed_in("ann")
    told = giver.send(handout(giver, anns))
    scarce = "gift would leave Bean below its scarce level of 5"
    expect told.given == 1 and count_of(giver, anns).packets == 2
    expect reasons(told) == [
      "ed: The date that ed promised is less than 60 days off, so they need to choose a new one.",
      "di: Not counting di's own packets, this {scarce}, and di hasn't promised seed.",
      "bo: This {scarce}, and bo has an overdue promise.",
      "cy: This {scarce}, and cy already has an open promise for Bean.",
    ]
  })
}

test "a request that was answered or has a new purpose or date is passed over, but not a new address"
    with scenarios {
  play(() => {
    scene = Setting(10)
    [bo, cy, di, ed, flo] = ["bo", "cy", "di", "ed", "flo"].map(
      name => scene.asker(name, purpose: promising("2027-11-30"))
    ) else never
    as_shown = handout(scene.ann, scene.anns)
    scene.ann.send(gift(bo.client, bo.id))
    scene.ann.send(Server.giving.decline(seen_offer(cy.client, cy.id)))
    change_purpose(di.client, di.id, :grow)
    change_purpose(ed.client, ed.id, promising("2027-12-01"))
    was = copy request_of(flo.client, flo.id).terms
    _ = flo.client.send(Server.asking.change(flo.id, Edit.of(was, Terms {
      ..was,
      address: "Here",
    })))

    expect reasons(scene.ann.send(as_shown)) == [
      "bo: That packet has already been given.",
      "cy: That request has already been declined.",
      "di: That request has changed since you saw it.",
      "ed: That request has changed since you saw it.",
    ]
    expect [bo, cy, di, ed, flo].map(it => it.status())
      == [:given, :declined, :waiting, :waiting, :given]
    expect scene.gift_totals() == [29, 28]
  })
}

test "a listing that runs out closes the requests that were passed over or came in since"
    with scenarios {
  play(() => {
    scene = Setting(1)
    (bo, cy) = (scene.asker("bo"), scene.asker("cy"))
    as_shown = handout(scene.ann, scene.anns)
    bo.reword("Please")
    di = scene.asker("di")
    told = scene.ann.send(as_shown)
    expect told.has_run_out and reasons(told) == ["bo: That request has changed since you saw it."]
    expect [bo, cy, di].map(it => it.status()) == [:lapsed, :given, :lapsed]
  })
}

test "confirming again gives nobody a second packet, even if they've asked again" with scenarios {
  play(() => {
    scene = Setting(2)
    [bo, cy, di] = ["bo", "cy", "di"].map(name => scene.asker(name)) else never
    as_shown = handout(scene.ann, scene.anns)
    _ = scene.ann.send(as_shown)
    scene.ann.send(calling_off(scene.ann, cy.id, puts_back: true))
    again = ask_for(bo.client, scene.anns, :grow)
    told = scene.ann.send(as_shown)
    expect told.given == 0 and reasons(told)[2] == "di: No packet was left for them."
    expect request_of(bo.client, again).status is :waiting and di.status() is :lapsed
    expect scene.gift_totals() == [21, 20]
  })
}

test "only its owner can give to everyone, for one listing, and naming each request once"
    with scenarios {
  play(() => {
    scene = Setting(5)
    (bo, _) = (scene.asker("bo"), scene.asker("cy"))
    as_shown = handout(scene.ann, scene.anns)
    for other in [copy scene.zed, copy bo.client, signed_in("admin")] {
      expect other.send(as_shown) fails e and e.kind is :not_found
    }

    _ = ask_for(joined("di"), list_packets(scene.ann, scene.bean, 5), :grow)
    [bos, cys, dis] = scene.ann.send(Server.inbox.waiting()).map(it => it.offer) else never
    bad_list: List<Offer> = each([], [copy bos, copy dis], [copy bos, copy cys, copy bos])
    expect scene.ann.send(Server.handouts.give(bad_list)) fails e and e.kind is :invalid
    expect scene.gift_totals().is_empty()
  })
}

test "giving away all of the seed that kept a promise leaves it kept" with scenarios {
  play(() => {
    bean = add_variety("Bean", 1)
    (_, ann, bo) = grown_by_bo(bean)
    harvest = list_harvest(bo, bean, 2)
    for asker in [ann, joined("cy")] { _ = ask_for(asker, harvest, promising("2027-11-30")) }
    expect bo.send(handout(bo, harvest)).given == 2
    entry = copy bo.send(Server.promises.mine())[0].entry
    expect (entry.progress, entry.packets_returned) == (:kept, 2)
  })
}
