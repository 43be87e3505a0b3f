import calls { ExportCall }
import sim
import tasks
import test_tabs { css }
import server/scenarios { TestClient, becomes_true, kill, move_clock, start, wait }
import ./account { joined, signed_in }
import ./asking { ask_for, change_purpose, promising, request_of }
import ./history
import ./listings { count_of, list_packets }
import ./main { play, skip_to }
import ./promises
import ./varieties { add_variety, set_level, summary_of }

// The call that gives a packet, from a screen that shows the request as it is now.
pub fn gift(asker: TestClient, id: Str) -> ExportCall<()> {
  Server.giving.give(seen_offer(asker, id))
}

pub fn seen_offer(asker: TestClient, id: Str) -> Seen<Offer> {
  terms = copy request_of(asker, id).terms
  Seen.of(Offer { id, purpose: terms.purpose, message: terms.message })
}

// The call that marks a gift mailed, from a screen that shows this address.
pub fn mailing(id: Str, address: Str = "7 Elm Row") -> ExportCall<()> {
  Server.giving.mark_mailed(Seen.of(Envelope { id, address }))
}

// Has `giver` list a packet and give it for a promise, and returns the id of the promise.
pub fn owe(grower: TestClient, giver: TestClient, variety_id: Str, due: Str) -> Text {
  id = ask_for(grower, list_packets(giver, variety_id, 1), promising(due))
  giver.send(gift(grower, id))
  id
}

test "anyone may have a packet down to the scarce level, and below it takes a promise"
    with scenarios {
  play(() => {
    (bean, ann, bo, cy) = (add_variety("Bean", 3), joined("ann"), joined("bo"), joined("cy"))
    anns = list_packets(ann, bean, 2)
    _ = list_packets(joined("di"), bean, 2)
    (bos, cys) = (ask_for(bo, anns, :grow), ask_for(cy, anns, :grow))
    ann.send(gift(bo, bos))
    expect summary_of(ann, bean).packets_left == 3 and count_of(ann, anns).packets == 1
    expect ann.send(gift(cy, cys)) fails e
      and e.message
        == "This gift would leave Bean below its scarce level of 3, and cy hasn't promised seed."

    change_purpose(cy, cys, promising("2027-10-01"))
    ann.send(gift(cy, cys))
    expect summary_of(ann, bean).packets_left == 2 and ann.send(Server.listings.mine()).is_empty()
  })
}

test "an asker's own packets don't count toward their gift, though others' gifts count them"
    with scenarios {
  play(() => {
    (bean, ann, bo, cy) = (add_variety("Bean", 5), joined("ann"), joined("bo"), joined("cy"))
    anns = list_packets(ann, bean, 6)
    _ = (list_packets(bo, bean, 9), list_packets(bo, bean, 1))
    _ = list_packets(bo, add_variety("Pea", 5), 7)
    ann.send(gift(bo, ask_for(bo, anns, :grow)))
    expect ann.send(gift(bo, ask_for(bo, anns, :grow))) fails e
      and e.message.starts_with("Not counting bo's own packets")
    expect summary_of(ann, bean).packets_left == 15
    ann.send(gift(cy, ask_for(cy, anns, :grow)))
    expect summary_of(ann, bean).packets_left == 14
  })
}

test "an overdue member can't get the last real packet by listing 999" with scenarios, test_tabs {
  play(() => {
    bean = add_variety("Bean", 5)
    _ = owe(joined("bo"), joined("ann"), add_variety("Pea", 5), "2027-04-30")
    skip_to("2027-05-01")
    (ann, bo) = (signed_in("ann"), signed_in("bo"))
    _ = list_packets(bo, bean, 999)
    id = ask_for(bo, list_packets(ann, bean, 1), each(Purpose.grow, promising("2027-11-30")))
    expect ann.send(gift(bo, id)) fails e and e.message.starts_with("Not counting bo's own packets")
    expect bo.open_tab("/garden").has_text(css("#requests .alert"), "Not counting your own packets")
  })
}

test "both sides are told that an asker's own packets don't count, though it's marked Available"
    with scenarios, test_tabs {
  play(() => {
    (bean, ann, bo) = (add_variety("Bean", 5), joined("ann"), joined("bo"))
    _ = (list_packets(ann, bean, 1), list_packets(bo, bean, 999))
    bos = bo.open_tab("/varieties/{bean}")
    expect bos.is_visible("1,000 packets left")
      and bos.texts(css(".supply .badge")) == ["Available"]
    bos.click("Ask for one of ann's 2024 packets")
    expect bos.is_checked("I promise to save seed and list new packets")
    bos.click("Simply to grow")
    expect bos.texts(css("dialog .alert")) == [
      "Not counting your own packets, Bean is scarce. Unless you promise seed, you'll have to wait until others list more.",
    ]
    bos.type("Your name and mailing address", "7 Elm Row")
    bos.click("Send request")

    anns = ann.open_tab("/packets")
    expect anns.texts(css(".request .alert")) == [
      "Not counting bo's own packets, this gift would leave Bean below its scarce level of 5, and bo hasn't promised seed.",
    ]
    expect not anns.is_visible("Give Bean to bo")
    change_purpose(bo, bo.send(Server.asking.mine())[0].id, promising("2027-11-30"))
    anns.reload()
    anns.click("Give Bean to bo")
    anns.click("Give it")
    expect summary_of(ann, bean).packets_left == 999
  })
}

test "a member is given one scarce packet of a variety at a time" with scenarios, test_tabs {
  play(() => {
    (bean, ann, bo, cy) = (add_variety("Bean", 5), joined("ann"), joined("bo"), joined("cy"))
    (anns, november) = (list_packets(ann, bean, 5), promising("2027-11-30"))
    first = ask_for(bo, anns, november)
    ann.send(gift(bo, first))

    tab = bo.open_tab("/varieties/{bean}")
    tab.click("Ask for one of ann's 2024 packets")
    warning =
      "Bean is scarce, so you can't be given another packet while you have an open promise for it."
    expect tab.texts(css("dialog .alert")) == [warning]
    tab.click("Send request")
    tab.click("You've asked")
    expect tab.texts(css("#requests .alert")) == [warning]
    second = gift(bo, bo.send(Server.asking.mine())[0].id)
    reason = "This gift would leave Bean below its scarce level of 5, and bo already has an open promise for Bean."
    expect ann.open_tab("/packets").texts(css(".request .alert")) == [reason]
    expect ann.send(second) fails e and e.message == reason

    _ = owe(cy, ann, add_variety("Pea", 5), "2027-11-30")
    ann.send(gift(cy, ask_for(cy, anns, november)))
    signed_in("admin").send(Server.promises.release(first, "Lost in the mail"))
    ann.send(second)
    expect summary_of(ann, bean).packets_left == 2
  })
}

test "an open promise bars only a gift that's scarce" with scenarios {
  play(() => {
    (bean, ann, bo) = (add_variety("Bean", 2), joined("ann"), joined("bo"))
    (anns, november) = (list_packets(ann, bean, 5), promising("2027-11-30"))
    for _ in 0..3 { ann.send(gift(bo, ask_for(bo, anns, november))) }
    expect ann.send(gift(bo, ask_for(bo, anns, november))) fails e
      and e.message.contains("already has an open promise")
    expect summary_of(ann, bean).packets_left == 2
  })
}

test "a promise is overdue from the day after its date, and then bars only scarce gifts"
    with scenarios {
  play(() => {
    (bean, pea) = (add_variety("Bean", 9), add_variety("Pea", 1))
    _ = owe(joined("bo"), joined("ann"), pea, "2027-04-30")
    skip_to("2027-04-30")
    (ann, bo) = (signed_in("ann"), signed_in("bo"))
    (beans, later) = (list_packets(ann, bean, 5), promising("2027-10-01"))
    wait(14h)  // It's just after 23:00 on the promise's last day.
    ann.send(gift(bo, ask_for(bo, beans, later)))

    second = ask_for(bo, beans, later)
    wait(1h)
    expect ann.send(gift(bo, second)) fails e and e.message.ends_with("bo has an overdue promise.")
    set_level(bean, 3)
    ann.send(gift(bo, second))
  })
}

test "a promise whose date passed while it waited needs a new date" with scenarios {
  play(() => {
    anns = list_packets(joined("ann"), add_variety("Bean", each(1, 9)), 5)
    id = ask_for(joined("bo"), anns, promising("2027-04-30"))
    skip_to("2027-05-01")
    (ann, bo) = (signed_in("ann"), signed_in("bo"))
    expect ann.send(gift(bo, id)) fails e
      and e.message.ends_with("has passed, so they need to choose a new one.")
    change_purpose(bo, id, promising("2027-10-01"))
    ann.send(gift(bo, id))
  })
}

test "a date that's too far off once the clock has been put back needs a new one" with scenarios {
  play(() => {
    (ann, bo) = (joined("ann"), joined("bo"))
    id = ask_for(bo, list_packets(ann, add_variety("Bean", 1), 5), promising("2030-03-01"))
    move_clock(-24h)
    expect ann.send(gift(bo, id)) fails e and e.message.contains("too far off")
    change_purpose(bo, id, promising("2030-02-28"))
    ann.send(gift(bo, id))
  })
}

test "only a packet's owner can give it, and only once" with scenarios {
  play(() => {
    (bean, ann, bo, cy) = (add_variety("Bean", 1), joined("ann"), joined("bo"), joined("cy"))
    _ = list_packets(cy, bean, 5)
    id = ask_for(bo, list_packets(ann, bean, 5), :grow)
    declining = Server.giving.decline(seen_offer(bo, id))
    for other in [copy bo, cy, signed_in("admin")] {
      for call in [gift(bo, id), copy declining, mailing(id)] {
        expect other.send(call) fails e and e.kind is :not_found
      }
    }

    expect ann.send(mailing(id)) fails e and e.message == "That packet hasn't been given."
    ann.send(gift(bo, id))
    expect ann.send(gift(bo, id)) fails e and e.message == "That packet has already been given."
    expect ann.send(declining) fails e and e.message == "That packet has already been given."
    expect summary_of(ann, bean).packets_left == 9
  })
}

test "an asker can't drop their promise unseen just before the gift" with scenarios {
  play(() => {
    (ann, bo) = (joined("ann"), joined("bo"))
    id = ask_for(bo, list_packets(ann, add_variety("Bean", 1), 5), promising("2027-10-01"))
    as_ann_saw_it = gift(bo, id)
    change_purpose(bo, id, :grow)
    expect ann.send(as_ann_saw_it) fails e and e.code == "changed_elsewhere"
  })
}

// The seed has it run in many more orders, as in races.tests.
test "of four givers who act at once, only as many succeed as there are packets to spare" (
  _seed: sim.Seed,
) with scenarios {
  play(() => {
    bean = add_variety("Bean", 6)
    givers = ["ann", "bo", "cy", "di"].map(name => joined(name))
    gifts = [0, 1, 2, 3].map(i => {
      asker = joined("asker{i}")
      gift(asker, ask_for(asker, list_packets(givers[i], bean, 2), :grow))
    })

    simulate(only: [], () => {
      replies = tasks.map_index(givers.size, i => givers[i].post_call(gifts[i]))
      expect replies.count(reply => reply.status() == 200) == 2
      expect replies.count(reply => reply.contains("hasn't promised seed")) == 2
      expect summary_of(givers[0], bean).packets_left == 6
    })
  })
}

test "of two givers who act at once, the one whose asker has packets succeeds only if first" (
  _seed: sim.Seed,
) with scenarios {
  play(() => {
    (bean, bo, cy) = (add_variety("Bean", 3), joined("bo"), joined("cy"))
    givers = [joined("ann"), joined("di")]
    _ = list_packets(bo, bean, 999)
    gifts = [
      gift(bo, ask_for(bo, list_packets(givers[0], bean, 2), :grow)),
      gift(cy, ask_for(cy, list_packets(givers[1], bean, 2), :grow)),
    ]

    simulate(only: [], () => {
      replies = tasks.map_index(2, i => givers[i].post_call(gifts[i]))
      movements = bo.send(Server.history.of_variety(bean)).movements
      gave = movements.filter(it => it.cause is :given).map(it => copy it.owner_name)
      expect replies[1].status() == 200
      if replies[0].status() == 200 {
        expect gave == ["ann", "di"]
      } else {
        expect replies[0].contains("Not counting bo's own packets") and gave == ["di"]
      }
    })
  })
}

// A member waits for one packet of a variety at a time, so Bo asks again as soon as he can.
test "of two givers who act at once, only one gives a member a scarce packet" (_seed: sim.Seed)
    with scenarios {
  play(() => {
    (bean, bo) = (add_variety("Bean", 5), joined("bo"))
    (givers, purpose) = ([joined("ann"), joined("cy")], promising("2027-11-30"))
    listed = givers.map(giver => list_packets(giver, bean, 2))
    simulate(only: [], () => {
      replies = tasks.map_index(2, i => {
        var asked: Text? = none
        while asked is none {
          asked = some(ask_for(bo, listed[i], purpose)) catch _ { none }
        }

        givers[i].post_call(gift(bo, asked else never))
      })

      expect replies.count(reply => reply.status() == 200) == 1
      expect replies.count(reply => reply.contains("already has an open promise")) == 1
      expect summary_of(bo, bean).packets_left == 3
    })
  })
}

// ## Between people, and when things go wrong

test "two givers both see the one spare packet, and the slower is told why not"
    with scenarios, test_tabs {
  play(() => {
    bean = add_variety("Bean", 3)
    (ann, bo, cy, di) = (joined("ann"), joined("bo"), joined("cy"), joined("di"))
    _ = (
      ask_for(cy, list_packets(ann, bean, 2), :grow),
      ask_for(di, list_packets(bo, bean, 2), :grow),
    )
    (fast, slow) = (ann.open_tab("/packets"), bo.open_tab("/packets"))
    slow.click("Give Bean to di")
    slow.set_network(:late_request(2s))
    slow.click("Give it")
    fast.click("Give Bean to cy")
    fast.click("Give it")
    wait(10s)
    expect fast.count(css("#to-mail li")) == 1 and slow.count(css("#to-mail li")) == 0
    expect slow.has_text(css("#notices"), "di hasn't promised seed")
    expect slow.is_visible("3 packets left in all, scarce at 3")
      and not slow.is_visible("Give Bean to di")
  })
}

test "a gift that's sent before midnight is refused if the asker is overdue when it arrives"
    with scenarios, test_tabs {
  play(() => {
    _ = owe(joined("bo"), joined("cy"), add_variety("Pea", 3), "2027-04-30")
    skip_to("2027-04-30")
    (bean, ann, bo) = (add_variety("Bean", 3), joined("ann"), signed_in("bo"))
    _ = ask_for(bo, list_packets(ann, bean, 2), promising("2027-10-01"))
    midnight = time.Date { year: 2027, month: 5, day: 1 }.start_of_day()
    wait(midnight - Clock.now() - 1s)
    tab = ann.open_tab("/packets")
    tab.click("Give Bean to bo")
    tab.set_network(:late_request(2s))
    tab.click("Give it")
    wait(10s)
    expect tab.has_text(css("#notices"), "bo has an overdue promise")
    expect summary_of(ann, bean).packets_left == 2
  })
}

test "a count that was typed before a gift doesn't put the packet back" with scenarios, test_tabs {
  play(() => {
    (bean, ann, bo) = (add_variety("Bean", 1), joined("ann"), joined("bo"))
    beans = list_packets(ann, bean, 5)
    tab = ann.open_tab("/packets")
    tab.click("Edit your 2024 Bean")
    tab.type("Note", "Kept cool")
    ann.send(gift(bo, ask_for(bo, beans, :grow)))
    tab.click("Save")
    expect count_of(ann, beans).packets == 4
  })
}

test "a gift and a withdrawal at once leave one or the other" (_seed: sim.Seed) with scenarios {
  play(() => {
    (bean, ann, bo) = (add_variety("Bean", 1), joined("ann"), joined("bo"))
    id = ask_for(bo, list_packets(ann, bean, 5), promising("2027-10-01"))
    (people, calls) = ([copy ann, copy bo], [gift(bo, id), Server.asking.withdraw(id)])
    simulate(only: [], () => {
      worked = tasks.map_index(2, i => people[i].post_call(calls[i]).status() == 200)
      outcome = (
        request_of(bo, id).status,
        summary_of(bo, bean).packets_left,
        bo.send(Server.promises.mine()).size,
      )
      expect worked[0] != worked[1]
      expect outcome == if worked[0] { (:given, 4, 1) } else { (:withdrawn, 5, 0) }
    })
  })
}

test "a packet is given once, whatever the network does" with scenarios, test_tabs {
  play(() => {
    (bean, ann, bo) = (add_variety("Bean", 1), joined("ann"), joined("bo"))
    _ = ask_for(bo, list_packets(ann, bean, 5), promising("2027-10-01"))
    tab = ann.open_tab("/packets")
    tab.click("Give Bean to bo")
    tab.set_network(each(:lost_request(1), :lost_reply(1), :repeat(5s)))
    tab.click("Give it")
    expect becomes_true(45s, () => tab.count(css("#to-mail li")) == 1)
    wait(45s)
    expect summary_of(bo, bean).packets_left == 4
      and not tab.screen().contains("already been given")
  })
}

test "a gift and its promise are saved once, even if the server crashes or its disk fails"
    with scenarios {
  play(() => {
    (bean, ann, bo) = (add_variety("Bean", 9), joined("ann"), joined("bo"))
    giving = gift(bo, ask_for(bo, list_packets(ann, bean, 5), promising("2027-10-01")))
    same_call = ann.with_header("idempotency-key", "one-gift")
    _ = simulate(() => same_call.post_call(giving))
    same_call.send(giving)
    kill()
    start([])
    expect summary_of(bo, bean).packets_left == 4 and bo.send(Server.promises.mine()).size == 1
  })
}
