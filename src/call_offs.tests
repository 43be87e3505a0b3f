import calls { ExportCall }
import test_tabs { css }
import server/scenarios { TestClient, checkpoint, wait }
import ./account { joined, signed_in }
import ./asking { ask_for, promising, request_of }
import ./delivery { give_to }
import ./giving { gift, mailing, owe }
import ./inbox
import ./history
import ./listings { NewListing, count_of, list_packets, recount_to, take_back }
import ./main { play, skip_to }
import ./notices { mail_to }
import ./people { id_of }
import ./promises { list_harvest, progress_of }
import ./records { Progress }
import ./varieties { add_variety, summary_of }

// The call by which a giver calls off a gift, from a screen that shows it as it is now.
pub fn calling_off(giver: TestClient, id: Str, puts_back: Bool = false) -> ExportCall<()> {
  shown = copy (giver.send(Server.inbox.gifts()).first_where(it => it.id == id) else never)
  Server.call_offs.by_giver(
    Seen.of(shown.stakes else Stakes { id, put_back_refusal: none, holds_promise: false }),
    puts_back,
  )
}

test "an asker calls off a gift that's 21 days unsent, and can be given another" with scenarios {
  play(() => {
    (bean, ann, bo, cy) = (add_variety("Bean", 5), joined("ann"), joined("bo"), joined("cy"))
    (anns, cys) = (list_packets(ann, bean, 2), list_packets(cy, bean, 2))
    first = give_to(bo, ann, anns)
    second = ask_for(bo, cys, promising("2027-11-30"))
    expect cy.send(gift(bo, second)) fails e and e.message.contains("already has an open promise")
    skip_to("2027-03-21")
    wait(14h)  // It's just after 23:00.
    expect bo.send(Server.call_offs.by_asker(first)) fails e
      and e.message == "You can call it off from 21 days after the gift."

    wait(1h)
    since = checkpoint()
    bo.send(Server.call_offs.by_asker(first))
    expect progress_of(bo, first) is :called_off and summary_of(bo, bean).packets_left == 3
    expect mail_to("ann", since) == (1, "bo has called off the gift, so please don't mail it.")
    expect not ann.post_call(Server.inbox.gifts()).contains("7 Elm Row")
    for (who, call) in [
      (copy ann, mailing(first)),
      (copy bo, Server.delivery.mark_arrived(first)),
    ] {
      expect who.send(call) fails e and e.message == "That gift has been called off."
    }

    cy.send(gift(bo, second))
    expect summary_of(bo, bean).packets_left == 2
    skip_to("2027-12-01")
    expect signed_in("bo")
        .send(Server.promises.mine())
        .map(it => (copy it.entry.id, it.entry.progress))
      == [(second, :overdue), (first, :called_off)]
  })
}

test "nobody calls off a gift that's mailed, has arrived or has a kept promise"
    with scenarios, test_tabs {
  play(() => {
    (bean, giver) = (add_variety("Bean", 5), joined("ann"))
    anns = list_packets(giver, bean, 4)
    [bos, cys, dis, eds] =
      ["bo", "cy", "di", "ed"].map(name => give_to(joined(name), giver, anns)) else never
    giver.send(mailing(eds))
    skip_to("2027-03-05")
    signed_in("bo").send(Server.delivery.mark_arrived(bos))
    skip_to("2027-04-30")
    _ = list_harvest(signed_in("cy"), bean, 1)
    ann = signed_in("ann")
    for (name, id, reason) in [
      ("bo", bos, "That packet has already arrived."),
      ("cy", cys, "Its promise has been kept, so the gift can't be called off."),
      ("ed", eds, "That packet has already been mailed."),
    ] {
      expect ann.send(calling_off(ann, id)) fails e and e.message == reason
      expect signed_in(name).send(Server.call_offs.by_asker(id)) fails e and e.message == reason
    }

    expect not signed_in("cy").open_tab("/garden").is_visible("Call off your Bean")
    tab = ann.open_tab("/packets")
    expect tab.is_visible("Call off Bean for di") and not tab.is_visible("Call off Bean for cy")
    for other in [signed_in("admin"), signed_in("bo")] {
      for call in [calling_off(ann, dis), Server.call_offs.by_asker(dis)] {
        expect other.send(call) fails e and e.kind is :not_found
      }
    }

    skip_to("2027-12-01")
    di = signed_in("di")
    expect di.send(Server.asking.standing()).has_overdue
    di.send(Server.call_offs.by_asker(dis))
    expect not di.send(Server.asking.standing()).has_overdue
  })
}

test "a giver calls off at any time, and a released promise stays released" with scenarios {
  play(() => {
    (ann, bo, is_released) = (joined("ann"), joined("bo"), each(false, true))
    id = owe(bo, ann, add_variety("Bean", 5), "2027-11-30")
    if is_released {
      signed_in("admin").send(Server.promises.release(id, "Illness"))
    }

    wait(1m)
    since = checkpoint()
    expect bo.send(calling_off(ann, id)) fails e and e.kind is :not_found
    ann.send(calling_off(ann, id))
    expect progress_of(bo, id) == if is_released { :released } else { :called_off }
    wait(24h * 280)
    expect mail_to("bo", since)
      == (1, "ann has called off the gift. You owe no seed for it, and are welcome to ask again.")
  })
}

test "an asker can call off sooner only while the giver is disabled" with scenarios {
  play(() => {
    (ann, bo, admin) = (joined("ann"), joined("bo"), signed_in("admin"))
    id = owe(bo, ann, add_variety("Bean", 5), "2027-11-30")
    skip_to("2027-03-02")
    for is_disabled in [true, false] {
      admin.send(Server.people.set_disabled(id_of(admin, "ann"), is_disabled))
    }

    expect bo.send(Server.call_offs.by_asker(id)) fails e and e.message.contains("from 21 days")
    admin.send(Server.people.set_disabled(id_of(admin, "ann"), true))
    bo.send(Server.call_offs.by_asker(id))
    expect request_of(bo, id).status is :called_off(:by_asker)
  })
}

// ## Putting the packet back

test "a listing that had run out returns as it was, once, and its requests stay closed"
    with scenarios {
  play(() => {
    (bean, ann, bo, cy) = (add_variety("Bean", 5), joined("ann"), joined("bo"), joined("cy"))
    new = NewListing { packets: 1, source: :home_saved, year: 2027, note: "Kept cool" }
    _ = ann.send(Server.listings.add(bean, new))
    [listed] = ann.send(Server.listings.mine()) else never
    cys = ask_for(cy, listed.id, promising("2027-11-30"))
    id = give_to(bo, ann, listed.id)
    skip_to("2027-03-02")
    has_it = each(true, false)
    ann.send(calling_off(ann, id, puts_back: has_it))
    expect ann.send(calling_off(ann, id, puts_back: true)) fails e
      and e.message == "That gift has been called off."

    movements = cy.send(Server.history.of_variety(bean)).movements
    expect request_of(cy, cys).status is :lapsed and movements.all(it => it.owner_name == "ann")
    if has_it {
      expect ann.send(Server.listings.mine()) == [copy listed]
      expect movements.map(it => (it.cause, it.total))
        == [(:harvested, 1), (:given, 0), (:put_back, 1)]
      _ = ask_for(cy, listed.id, promising("2027-11-30"))
    } else {
      expect movements.map(it => it.total) == [1, 0] and summary_of(cy, bean).packets_left == 0
    }
  })
}

test "a packet can't go back on a listing that was taken down or is full" with scenarios {
  play(() => {
    (bean, ann, bo) = (add_variety("Bean", 5), joined("ann"), joined("bo"))
    anns = list_packets(ann, bean, 3)
    id = give_to(bo, ann, anns)
    (listed, reason, total) = each<(Int, Str?, Int)>(
      (0, "Its listing was taken down.", 0),
      (999, "Its listing is full, with 999 packets.", 999),
      (998, none, 999),
      (2, none, 3),
    )

    if listed == 0 {
      signed_in("admin").send(Server.listings.take_down(anns, Seen.of(count_of(ann, anns))))
    } else {
      recount_to(ann, anns, listed)
    }

    if reason is some(why) {
      expect ann.send(calling_off(ann, id, puts_back: true)) fails e
        and e.message == "The packet can't go back. {why}"
    }

    ann.send(calling_off(ann, id, puts_back: reason is none))
    expect summary_of(ann, bean).packets_left == total and progress_of(bo, id) is :called_off
  })
}

test "a listing can't return past its owner's limit, or once it has returned and been taken down"
    with scenarios {
  play(() => {
    (bean, ann) = (add_variety("Bean", 5), joined("ann"))
    anns = list_packets(ann, bean, 2)
    (bos, cys) = (give_to(joined("bo"), ann, anns), give_to(joined("cy"), ann, anns))
    others = List.filled_by(10, _ => list_packets(ann, bean, 1))
    expect ann.send(calling_off(ann, bos, puts_back: true)) fails e
      and e.message.contains("You have 10 listings of this variety.")
    take_back(ann, others[0])
    ann.send(calling_off(ann, bos, puts_back: true))
    take_back(ann, anns)
    expect ann.send(calling_off(ann, cys, puts_back: true)) fails e
      and e.message.contains("was taken down")
  })
}

test "a listing that returns keeps no promise, and takes none over from later seed" with scenarios {
  play(() => {
    (bean, ann, grower) = (add_variety("Bean", 5), joined("ann"), joined("bo"))
    id = give_to(joined("cy"), grower, list_harvest(grower, bean, 1))
    promise = owe(grower, ann, bean, "2027-09-30")
    skip_to("2027-09-01")
    bo = signed_in("bo")
    harvest: Text? = if each(false, true) { list_harvest(bo, bean, 2) } else { none }
    bo.send(calling_off(bo, id, puts_back: true))
    if harvest is some(later) { take_back(bo, later) }
    expect progress_of(bo, promise) is :growing and summary_of(bo, bean).packets_left == 1
  })
}

// ## The giver's own promise

// Bo keeps a promise that's due on September 30 by listing these packets on September 1, and gives
// one to Cy. Returns the ids of the bean, his listing and that gift.
pub fn shared_by_bo(packets: Int) -> (Text, Text, Text) {
  (bean, ann) = (add_variety("Bean", 5), joined("ann"))
  ann.send(mailing(owe(joined("bo"), ann, bean, "2027-09-30")))
  skip_to("2027-09-01")
  bo = signed_in("bo")
  harvest = list_harvest(bo, bean, packets)
  (bean, copy harvest, give_to(joined("cy"), bo, harvest))
}

// What Bo's promise shows: its progress, the day that it was kept, and its packets.
pub fn bos_record() -> (Progress, Text?, Int) {
  entry = copy signed_in("bo").send(Server.promises.mine())[0].entry
  (entry.progress, entry.settled_on.map(day => "{day}"), entry.packets_returned)
}

test "for 90 days, a packet that's called off no longer counts toward its giver's promise"
    with scenarios {
  play(() => {
    (packets, day, expected) = each<(Int, Str, (Progress, Text?, Int))>(
      (1, "2027-10-05", (:overdue, none, 0)),
      (3, "2027-10-05", (:kept, "2027-09-01", 2)),
      (1, "2027-11-29", (:overdue, none, 0)),
      (1, "2027-11-30", (:kept, "2027-09-01", 1)),
    )

    (_, _, id) = shared_by_bo(packets)
    skip_to(day)
    wait(1m)
    since = checkpoint()
    signed_in("cy").send(Server.call_offs.by_asker(id))
    expect bos_record() == expected
    expect mail_to("bo", since).0 == if expected.0 is :overdue { 2 } else { 1 }
    expect since.outgoing_calls("MAIL bo@").any(
      it => it.contains(
        "Someone has called off a packet of your seed that you hadn't marked mailed, so it no longer counts. You promised to list new packets by 2027-09-30."
      )
    ) == (expected.0 is :overdue)
  })
}

test "a packet that's put back still counts toward its giver's promise, but isn't shared"
    with scenarios {
  play(() => {
    (_, harvest, id) = shared_by_bo(1)
    skip_to("2027-10-05")
    bo = signed_in("bo")
    bo.send(calling_off(bo, id, puts_back: true))
    expect bos_record() == (:kept, "2027-09-01", 1)
    take_back(bo, harvest)
    expect bos_record() == (:overdue, none, 0)
  })
}

test "a call-off passes its giver's promise to their later seed" with scenarios {
  play(() => {
    (bean, _, id) = shared_by_bo(1)
    skip_to("2027-10-05")
    bo = signed_in("bo")
    later = list_harvest(bo, bean, 4)
    signed_in("cy").send(Server.call_offs.by_asker(id))
    expect bos_record() == (:kept, "2027-09-01", 1)
    take_back(bo, later)
    expect bos_record() == (:overdue, none, 0)
  })
}

test "a giver can't reopen their own promise from a screen that didn't warn them" with scenarios {
  play(() => {
    (_, harvest, id) = shared_by_bo(2)
    bo = signed_in("bo")
    unwarned = calling_off(bo, id)
    take_back(bo, harvest)
    expect bo.send(unwarned) fails e and e.code == "changed_elsewhere"
    bo.send(calling_off(bo, id))
    expect bos_record() == (:growing, none, 0)
  })
}

// ## Through the page

test "an asker is told when they can call off, and both sides see that they have"
    with scenarios, test_tabs {
  play(() => {
    (ann, bo) = (joined("ann"), joined("bo"))
    _ = owe(bo, ann, add_variety("Bean", 5), "2027-11-30")
    skip_to("2027-03-21")
    tab = bo.open_tab("/garden")
    expect tab.is_visible("If it isn't mailed, you can call it off from Mar 22, 2027.")
    expect not tab.is_visible("Call off your Bean")
    expect ann.open_tab("/packets").is_visible("Unsent since Mar 1, 2027")

    skip_to("2027-03-22")
    tab.reload()
    tab.click("Call off your Bean")
    tab.click("Call it off")
    expect tab.texts(css("#earlier .progress")) == ["You called it off on Mar 22, 2027"]
    expect tab.texts(css("#promises li .badge")) == ["Called off"]
    expect tab.texts(css("#promises .dates")) == ["Due Nov 30, 2027, called off Mar 22, 2027"]
    expect tab.texts(css(".tally .badge")) == ["0 kept", "0 overdue"]
    anns = ann.open_tab("/packets")
    expect anns.is_visible("bo called it off on Mar 22, 2027") and anns.count(css("#to-mail")) == 0
  })
}

test "each side of an unsent gift is told if the other is disabled" with scenarios, test_tabs {
  play(() => {
    (ann, bo, cy, admin) = (joined("ann"), joined("bo"), joined("cy"), signed_in("admin"))
    (bean, pea) = (add_variety("Bean", 5), add_variety("Pea", 5))
    _ = (owe(bo, ann, bean, "2027-11-30"), owe(ann, cy, pea, "2027-11-30"))
    skip_to("2027-03-02")
    (bos, cys) = (bo.open_tab("/garden"), cy.open_tab("/packets"))
    expect bos.count(css(".alert")) + cys.count(css(".alert")) == 0
    admin.send(Server.people.set_disabled(id_of(admin, "ann"), true))
    wait(10s)
    expect bos.texts(css("#requests .alert")) == ["ann's account is disabled."]
    expect cys.texts(css("#to-mail .alert")) == ["ann's account is disabled."]
    bos.click("Call off your Bean")
    bos.click("Call it off")
    expect bos.is_visible("You called it off on Mar 2, 2027") and bos.count(css(".alert")) == 0

    // Cy's gift is still unsent, and nobody else is told of it.
    expect [bo, cy, admin].map(it => it.send(Server.delivery.with_disabled()).size) == [0, 1, 0]
  })
}

test "a giver has to say whether they still have the packet, and is warned of their own promise"
    with scenarios, test_tabs {
  play(() => {
    (packets, answer, left) = each(
      (1, "Yes, put it back on its listing", 1),
      (1, "No, I no longer have it", 0),
      (3, "No, I no longer have it", 2),
    )

    (bean, _, id) = shared_by_bo(packets)
    (tab, cy) = (signed_in("bo").open_tab("/packets"), signed_in("cy"))
    tab.click("Call off Bean for cy")
    expect tab.has_text(css("dialog"), "that promise will be open again") == (packets == 1)
    tab.click("Call it off")
    expect request_of(cy, id).status is :given
    tab.click(answer)
    tab.click("Call it off")
    expect tab.is_visible("You called off cy's packet on Sep 1, 2027")
    expect bos_record().2 == left and summary_of(cy, bean).packets_left == left
    expect cy.open_tab("/garden").is_visible("bo called it off on Sep 1, 2027")
    tab.visit("/varieties/{bean}")
    expect tab.is_visible("bo called off a gift, and put the packet back") == (left == 1)
  })
}

test "a giver whose packet can't go back is told why, and calls off without it"
    with scenarios, test_tabs {
  play(() => {
    (ann, bo) = (joined("ann"), joined("bo"))
    anns = list_packets(ann, add_variety("Bean", 5), 3)
    id = give_to(bo, ann, anns)
    take_back(ann, anns)
    tab = ann.open_tab("/packets")
    tab.click("Call off Bean for bo")
    expect tab.is_visible("The packet can't go back. Its listing was taken down.")
    expect not tab.is_visible("Yes, put it back on its listing")
    tab.click("Call off without it")
    tab.click("Call it off")
    expect request_of(bo, id).status is :called_off(:by_giver)
  })
}
