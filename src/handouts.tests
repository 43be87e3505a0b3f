import calls { Edit, ExportCall, Seen }
import test_tabs { BrowserTab, css }
import server/scenarios { TestClient, becomes_true, checkpoint, move_clock, wait }
import ./account { joined, signed_in }
import ./asking { Terms, ask_for, change_purpose, promising, request_of }
import ./call_offs { calling_off }
import ./delivery
import ./giving { gift, mailing, owe, seen_offer }
import ./history
import ./inbox
import ./listings { NewListing, count_of, list_packets, recount_to }
import ./main { play, skip_to }
import ./notices { mail_to }
import ./promises { grown_by_bo, list_harvest }
import ./rows { Status }
import ./stalled
import ./varieties { add_variety, set_level, summary_of }
import ../share/purposes { Purpose }

// The call that gives to everyone, from a confirmation that shows the giver's requests as they are
// now.
pub fn handout(giver: TestClient, listing_id: Str) -> ExportCall<Handout> {
  waiting = giver.send(Server.inbox.waiting()).filter(it => it.listing_id == listing_id)
  Server.handouts.give(waiting.map(it => it.offer))
}

// The ticket's setting. Bean's level is 5, Zed has listed 20, and Ann has listed some too.
pub data Setting { ann: TestClient, zed: TestClient, bean: Text, anns: Text }

pub fn Setting.new(packets: Int) -> Setting {
  (bean, ann, zed) = (add_variety("Bean", 5), joined("ann"), joined("zed"))
  _ = list_packets(zed, bean, 20)
  anns = list_packets(ann, bean, packets)
  Setting { ann, zed, bean, anns }
}

pub data Asker { client: TestClient, id: Text }

pub fn Setting.asker(self, name: Str, purpose: Purpose = :grow) -> Asker {
  client = joined(name)
  id = client.send(Server.asking.ask(@anns, Terms { purpose, address: "1 {name} Lane" }))
  Asker { client, id }
}

pub fn Asker.status(self) -> Status { request_of(@client, @id).status }

fn Asker.reword(self, message: Str) {
  was = copy request_of(@client, @id).terms
  _ = @client.send(Server.asking.change(@id, Edit.of(was, Terms { ..was, message })))
}

// The total that each gift in the history left.
pub fn Setting.gift_totals(self) -> List<Int> {
  gifts = @ann.send(Server.history.of_variety(@bean)).movements.filter(it => it.cause is :given)
  expect gifts.all(it => it.change == -1 and it.owner_name == "ann")
  gifts.map(it => it.total)
}

fn reasons(told: Handout) -> List<Text> {
  told.passed_over.map(it => "{it.asker_name}: {it.reason}")
}

test "each gift is held to the scarce level in its turn, and whoever is barred goes on waiting"
    with scenarios {
  play(() => {
    scene = Setting(10)
    set_level(scene.bean, 29)
    november = promising("2027-11-30")
    askers = [scene.asker("bo"), scene.asker("cy"), scene.asker("di", purpose: november)]
    told = scene.ann.send(handout(scene.ann, scene.anns))
    expect askers.map(it => it.status()) == [:given, :waiting, :given]
    expect (told.given, told.has_run_out) == (2, false) and scene.gift_totals() == [29, 28]
    expect reasons(told) == [
      "cy: This gift would leave Bean below its scarce level of 29, and cy hasn't promised seed.",
    ]
  })
}

test "a promise that came first takes the last spare packet, whatever order the page sends"
    with scenarios {
  play(() => {
    scene = Setting(10)
    set_level(scene.bean, 29)
    bo = scene.asker("bo", purpose: promising("2027-11-30"))
    move_clock(each(0h, -1h))
    cy = scene.asker("cy")
    offers = scene.ann.send(Server.inbox.waiting()).map(it => it.offer)
    _ = scene.ann.send(Server.handouts.give(each(copy offers, offers.reversed())))
    expect (bo.status(), cy.status()) == (:given, :waiting)
  })
}

test "an overdue or open promise, an asker's own packets and a close date each bar their gift"
    with scenarios {
  play(() => {
    (bean, ann, november) = (add_variety("Bean", 5), joined("ann"), promising("2027-11-30"))
    _ = owe(joined("bo"), ann, add_variety("Pea", 5), "2027-04-30")
    _ = owe(joined("cy"), ann, bean, "2027-10-01")
    anns = list_packets(ann, bean, 3)
    _ = list_packets(joined("di"), bean, 3)
    _ = ask_for(joined("ed"), anns, promising("2027-06-29"))
    skip_to("2027-05-01")
    _ = ask_for(signed_in("di"), anns, :grow)
    _ = ask_for(joined("flo"), anns, :grow)
    for name in ["bo", "cy"] { _ = ask_for(signed_in(name), anns, november) }

    giver = signed_in("ann")
    told = giver.send(handout(giver, anns))
    scarce = "gift would leave Bean below its scarce level of 5"
    expect told.given == 1 and count_of(giver, anns).packets == 2
    expect reasons(told) == [
      "ed: The date that ed promised is less than 60 days off, so they need to choose a new one.",
      "di: Not counting di's own packets, this {scarce}, and di hasn't promised seed.",
      "bo: This {scarce}, and bo has an overdue promise.",
      "cy: This {scarce}, and cy already has an open promise for Bean.",
    ]
  })
}

test "a request that was answered or has a new purpose or date is passed over, but not a new address"
    with scenarios {
  play(() => {
    scene = Setting(10)
    [bo, cy, di, ed, flo] = ["bo", "cy", "di", "ed", "flo"].map(
      name => scene.asker(name, purpose: promising("2027-11-30"))
    ) else never
    as_shown = handout(scene.ann, scene.anns)
    scene.ann.send(gift(bo.client, bo.id))
    scene.ann.send(Server.giving.decline(seen_offer(cy.client, cy.id)))
    change_purpose(di.client, di.id, :grow)
    change_purpose(ed.client, ed.id, promising("2027-12-01"))
    was = copy request_of(flo.client, flo.id).terms
    _ = flo.client.send(Server.asking.change(flo.id, Edit.of(was, Terms {
      ..was,
      address: "Here",
    })))

    expect reasons(scene.ann.send(as_shown)) == [
      "bo: That packet has already been given.",
      "cy: That request has already been declined.",
      "di: That request has changed since you saw it.",
      "ed: That request has changed since you saw it.",
    ]
    expect [bo, cy, di, ed, flo].map(it => it.status())
      == [:given, :declined, :waiting, :waiting, :given]
    expect scene.gift_totals() == [29, 28]
  })
}

test "a listing that runs out closes the requests that were passed over or came in since"
    with scenarios {
  play(() => {
    scene = Setting(1)
    (bo, cy) = (scene.asker("bo"), scene.asker("cy"))
    as_shown = handout(scene.ann, scene.anns)
    bo.reword("Please")
    di = scene.asker("di")
    told = scene.ann.send(as_shown)
    expect told.has_run_out and reasons(told) == ["bo: That request has changed since you saw it."]
    expect [bo, cy, di].map(it => it.status()) == [:lapsed, :given, :lapsed]
  })
}

test "confirming again gives nobody a second packet, even if they've asked again" with scenarios {
  play(() => {
    scene = Setting(2)
    [bo, cy, di] = ["bo", "cy", "di"].map(name => scene.asker(name)) else never
    as_shown = handout(scene.ann, scene.anns)
    _ = scene.ann.send(as_shown)
    scene.ann.send(calling_off(scene.ann, cy.id, puts_back: true))
    again = ask_for(bo.client, scene.anns, :grow)
    told = scene.ann.send(as_shown)
    expect told.given == 0 and reasons(told)[2] == "di: No packet was left for them."
    expect request_of(bo.client, again).status is :waiting and di.status() is :lapsed
    expect scene.gift_totals() == [21, 20]
  })
}

test "only its owner can give to everyone, for one listing, and naming each request once"
    with scenarios {
  play(() => {
    scene = Setting(5)
    (bo, _) = (scene.asker("bo"), scene.asker("cy"))
    as_shown = handout(scene.ann, scene.anns)
    for other in [copy scene.zed, copy bo.client, signed_in("admin")] {
      expect other.send(as_shown) fails e and e.kind is :not_found
    }

    _ = ask_for(joined("di"), list_packets(scene.ann, scene.bean, 5), :grow)
    [bos, cys, dis] = scene.ann.send(Server.inbox.waiting()).map(it => it.offer) else never
    bad_list: List<Offer> = each([], [copy bos, copy dis], [copy bos, copy cys, copy bos])
    expect scene.ann.send(Server.handouts.give(bad_list)) fails e and e.kind is :invalid
    expect scene.gift_totals().is_empty()
  })
}

test "giving away all of the seed that kept a promise leaves it kept" with scenarios {
  play(() => {
    bean = add_variety("Bean", 1)
    (_, ann, bo) = grown_by_bo(bean)
    harvest = list_harvest(bo, bean, 2)
    for asker in [ann, joined("cy")] { _ = ask_for(asker, harvest, promising("2027-11-30")) }
    expect bo.send(handout(bo, harvest)).given == 2
    entry = copy bo.send(Server.promises.mine())[0].entry
    expect (entry.progress, entry.packets_returned) == (:kept, 2)
  })
}

test "the desk lists gifts that were made at once in the order that they were asked for"
    with scenarios {
  play(() => {
    scene = Setting(5)
    [bo, cy] =
      ["bo", "cy"].map(name => scene.asker(name, purpose: promising("2027-11-30"))) else never
    _ = scene.ann.send(handout(scene.ann, scene.anns))
    scene.ann.send(mailing(bo.id, address: "1 bo Lane"))
    skip_to("2027-03-22")
    bo.client.send(Server.delivery.report_lost(bo.id))
    expect signed_in("admin").send(Server.stalled.gifts()).map(it => it.id) == [bo.id, cy.id]
  })
}

// ## On the page

const button = "Give to everyone waiting for your 2024 Bean"
const confirm = "Give them one each"

fn Setting.open_confirmation(self) -> BrowserTab {
  tab = @ann.open_tab("/packets")
  tab.click(button)
  tab
}

fn Setting.total(self) -> Int { summary_of(@ann, @bean).packets_left }

fn named(tab: BrowserTab) -> List<Text> { tab.texts(css("dialog li strong")) }

// The heading of what the giver is told, and each asker who didn't get one, with the reason.
fn outcome(tab: BrowserTab) -> List<Text> {
  tab.texts(css("dialog h2, dialog li strong, dialog li p"))
}

test "a giver says yes to three at once, and each gift is an ordinary one"
    with scenarios, test_tabs {
  play(() => {
    scene = Setting(10)
    november = promising("2027-11-30")
    askers = [scene.asker("bo"), scene.asker("cy", purpose: november), scene.asker("di")]
    (tab, since) = (scene.open_confirmation(), checkpoint())
    expect named(tab) == ["bo", "cy", "di"] and not tab.screen().contains("Lane")
    expect tab.texts(css("dialog .purpose"))
      == ["Simply to grow", "Promises seed by Nov 30, 2027", "Simply to grow"]
    expect tab.texts(css("dialog .badge"))
      == ["0 kept", "0 overdue", "0 kept", "0 overdue", "0 kept", "0 overdue"]
    tab.click("Cancel")
    expect askers.all(it => it.status() is :waiting) and scene.total() == 30

    tab.click(button)
    tab.click(confirm)
    expect outcome(tab) == ["You gave 3 packets"]
    tab.click("Done")
    expect count_of(scene.ann, scene.anns).packets == 7 and scene.gift_totals() == [29, 28, 27]
    expect tab.texts(css("#to-mail h3")) == ["Bean for bo", "Bean for cy", "Bean for di"]
    expect tab.texts(css("#to-mail address")) == ["1 bo Lane", "1 cy Lane", "1 di Lane"]
    yes = "ann said yes, and will mail it to you."
    expect ["bo", "cy", "di"].map(name => mail_to(name, since))
      == [(1, yes), (1, "{yes} You promised to list new packets by 2027-11-30."), (1, yes)]
    expect askers.map(it => it.client.send(Server.promises.mine()).size) == [0, 1, 0]

    tab.click("Mark Bean for di as mailed")
    tab.click("Yes, it's mailed")
    expect askers.map(it => it.status()) == [:given, :given, :mailed]
  })
}

test "those who asked first get the packets, and one of their gifts can be called off alone"
    with scenarios, test_tabs {
  play(() => {
    scene = Setting(2)
    [bo, cy, di] = ["bo", "cy", "di"].map(name => scene.asker(name)) else never
    bo.reword("For the school plot")
    (tab, since) = (scene.open_confirmation(), checkpoint())
    expect named(tab) == ["bo", "cy", "di"]
    expect tab.screen().contains("3 people are waiting, and you have 2 packets.")
    expect tab.texts(css("dialog .note")) == ["For the school plot"]
    tab.click(confirm)
    expect outcome(tab) == ["You gave 2 packets", "di", "No packet was left for them."]
    expect tab.is_visible("Your listing has run out, so any requests that were left are closed.")
    expect [bo.status(), cy.status(), di.status()] == [:given, :given, :lapsed]
    (count, text) = mail_to("di", since)
    expect scene.total() == 20 and count == 1 and text.contains("no longer listed")

    skip_to("2027-03-02")
    scene.ann.send(calling_off(scene.ann, cy.id, puts_back: true))
    expect count_of(scene.ann, scene.anns).packets == 1
    expect (bo.status(), di.status()) == (:given, :lapsed)
  })
}

test "an open confirmation keeps its requests, and gives only to those that are as it shows"
    with scenarios, test_tabs {
  play(() => {
    scene = Setting(10)
    [bo, cy, di] = ["bo", "cy", "di"].map(name => scene.asker(name)) else never
    tab = scene.open_confirmation()
    bo.client.send(Server.asking.withdraw(bo.id))
    cy.reword("Two, if you can")
    ed = scene.asker("ed")
    wait(10s)
    expect tab.texts(css(".request blockquote")) == ["Two, if you can"]
    expect named(tab) == ["bo", "cy", "di"] and tab.count(css("dialog .note")) == 0
    expect tab.texts(css("dialog .badge"))
      == ["No longer waiting", "0 kept", "0 overdue", "0 kept", "0 overdue"]
    tab.click(confirm)
    expect outcome(tab) == [
      "You gave 1 packet",
      "bo",
      "That request has been withdrawn.",
      "cy",
      "That request has changed since you saw it.",
    ]
    expect [cy.status(), di.status(), ed.status()] == [:waiting, :given, :waiting]
    expect count_of(scene.ann, scene.anns).packets == 9

    tab.click("Done")
    tab.click(button)
    expect named(tab) == ["cy", "ed"]
    tab.click(confirm)
    expect (cy.status(), ed.status()) == (:given, :given)
    expect count_of(scene.ann, scene.anns).packets == 7
  })
}

test "only a listing with two or more waiting has the button, which leaves the others alone"
    with scenarios, test_tabs {
  play(() => {
    scene = Setting(5)
    newer = NewListing { packets: 5, source: :company, year: 2025 }
    _ = scene.ann.send(Server.listings.add(scene.bean, newer))
    (newer_id, di) = (copy scene.ann.send(Server.listings.mine())[0].id, joined("di"))
    _ = (scene.asker("bo"), scene.asker("cy"))
    dis = ask_for(di, newer_id, :grow)
    tab = scene.ann.open_tab("/packets")
    expect tab.count(css("button", text: "Give to everyone waiting")) == 1
    expect not scene.ann.open_tab("/varieties/{scene.bean}").screen().contains("everyone waiting")
    tab.click(button)
    expect named(tab) == ["bo", "cy"]
    tab.click(confirm)
    expect [copy scene.anns, newer_id].map(id => count_of(scene.ann, id).packets) == [3, 5]
    expect request_of(di, dis).status is :waiting
  })
}

test "confirming in two tabs at once gives each asker one packet and one email"
    with scenarios, test_tabs {
  play(() => {
    scene = Setting(10)
    _ = (scene.asker("bo"), scene.asker("cy"))
    (tabs, since) = ([scene.open_confirmation(), scene.open_confirmation()], checkpoint())
    for tab in tabs {
      tab.set_network(:late_request(2s))
      tab.click(confirm)
    }

    wait(10s)
    given = "That packet has already been given."
    expect tabs.map(tab => outcome(tab)).sorted()
      == [["You gave 0 packets", "bo", given, "cy", given], ["You gave 2 packets"]]
    expect count_of(scene.ann, scene.anns).packets == 8 and scene.gift_totals() == [29, 28]
    expect mail_to("bo", since).0 == 1 and mail_to("cy", since).0 == 1
  })
}

test "a recount or a take-down while the confirmation is open decides who gets one"
    with scenarios, test_tabs {
  play(() => {
    scene = Setting(3)
    askers = ["bo", "cy", "di"].map(name => scene.asker(name))
    (tab, is_taken_down) = (scene.open_confirmation(), each(false, true))
    if is_taken_down {
      seen = Seen.of(count_of(scene.ann, scene.anns))
      signed_in("admin").send(Server.listings.take_down(scene.anns, seen))
    } else {
      recount_to(scene.ann, scene.anns, 1)
    }

    wait(10s)
    tab.click(confirm)
    expect scene.total() == 20
    if is_taken_down {
      why = "The listing has been taken down."
      expect outcome(tab) == ["You gave 0 packets", "bo", why, "cy", why, "di", why]
      expect askers.all(it => it.status() is :lapsed) and scene.gift_totals().is_empty()
    } else {
      why = "No packet was left for them."
      expect outcome(tab) == ["You gave 1 packet", "cy", why, "di", why]
      expect askers.map(it => it.status()) == [:given, :lapsed, :lapsed]
    }
  })
}

test "the confirmation shows each asker's own record, and keeps a barred one in their place"
    with scenarios, test_tabs {
  play(() => {
    (bean, pea) = (add_variety("Bean", 5), add_variety("Pea", 5))
    _ = owe(joined("cy"), joined("zed"), add_variety("Kale", 5), "2027-04-30")
    (_, ann, bo) = grown_by_bo(pea)
    _ = list_harvest(bo, pea, 2)
    skip_to("2027-05-02")
    anns = list_packets(ann, bean, 3)
    for asker in [signed_in("cy"), bo] { _ = ask_for(asker, anns, promising("2027-11-30")) }
    tab = ann.open_tab("/packets")
    tab.click(button)
    barred =
      "This gift would leave Bean below its scarce level of 5, and cy has an overdue promise."
    expect named(tab) == ["cy", "bo"] and tab.texts(css("dialog .alert")) == [barred]
    expect tab.texts(css("dialog .badge")) == ["0 kept", "1 overdue", "1 kept", "0 overdue"]
    tab.click(confirm)
    expect outcome(tab) == ["You gave 1 packet", "cy", barred]
  })
}

test "the giver is told what was really given, whatever the network does, even after Escape"
    with scenarios, test_tabs {
  play(() => {
    scene = Setting(10)
    _ = (scene.asker("bo"), scene.asker("cy"))
    tab = scene.open_confirmation()
    tab.set_network(each(:lost_request(1), :lost_reply(1), :repeat(5s), :late_request(5s)))
    tab.click(confirm)
    if each(false, true) and tab.is_visible("Cancel") { tab.press("escape") }
    expect becomes_true(45s, () => outcome(tab) == ["You gave 2 packets"])
    wait(45s)
    expect scene.gift_totals() == [29, 28]
  })
}
