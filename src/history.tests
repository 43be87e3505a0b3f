import calls { Seen }
import test_tabs { css }
import server/scenarios { wait }
import ./account { joined, signed_in }
import ./asking { ask_for }
import ./giving { gift }
import ./listings { count_of, list_packets, recount_to, take_back }
import ./main { play }
import ./promises { list_harvest }
import ./varieties { add_variety }

test "every change to a total is listed, with what it left" with scenarios, test_tabs {
  play(() => {
    (bean, ann, bo, cy) = (add_variety("Bean", 2), joined("ann"), joined("bo"), joined("cy"))
    _ = list_packets(ann, add_variety("Pea", 2), 50)
    (anns, bos) = (list_packets(ann, bean, 4), list_harvest(bo, bean, 6))
    recount_to(ann, anns, 5)
    recount_to(ann, anns, 3)
    ann.send(gift(cy, ask_for(cy, anns, :grow)))
    take_back(ann, anns)
    signed_in("admin").send(Server.listings.take_down(bos, Seen.of(count_of(bo, bos))))

    tab = bo.open_tab("/varieties/{bean}")
    expect tab.count(css(".movements li")) == 6
    tab.click("Show earlier changes")
    expect tab.texts(css(".movements .what")) == [
      "A curator took down 6 packets of bo's",
      "ann took back 2 packets",
      "ann gave a packet",
      "ann took back 2 packets",
      "ann added 1 packet",
      "bo listed 6 packets of home-saved seed",
      "ann listed 4 packets",
    ]
    expect tab.texts(css(".movements .left")) == [0, 6, 8, 9, 11, 10, 4].map(n => "{n} left")
  })
}

test "a listing can't be buried under later changes" with scenarios, test_tabs {
  play(() => {
    (bean, ann, bo) = (add_variety("Bean", 2), joined("ann"), joined("bo"))
    _ = list_packets(ann, add_variety("Pea", 2), 50)
    _ = list_packets(ann, bean, 900)
    bos = list_packets(bo, bean, 1)
    for packets in 2..=200 { recount_to(bo, bos, packets) }

    tab = joined("cy").open_tab("/varieties/{bean}")
    tab.click("Show earlier changes")
    expect tab.count(css(".movements li")) == 200
    tab.click("Show earlier changes")
    expect tab.texts(css(".movements .left")) == List.filled_by(201, i => "{1100 - i} left")
    expect tab.texts(css(".movements .what")).last() == "ann listed 900 packets"
    expect not tab.is_visible("Show earlier changes")
  })
}

// test/flood.mjs reaches this limit on the built server.
test "a member who has listed or recounted 3,000 times can go on 24 hours later" {
  (start, cause) = (Clock.now(), each(Cause.listed, :harvested, :recounted))
  movement = Movement { at: start, owner_id: "bo", cause, change: 1, total: 1 }
  var db = State {}
  for i in 1..3_000 { db.history.insert(("bean", "{i}"), movement) }
  db.history.insert(("bean", "gift"), Movement { ..movement, cause: :given })
  check_room(db, "bo", start)
  db.history.insert(("pea", "last"), movement)
  expect check_room(db, "bo", start + 24h - 1s) fails e and e.message.contains("tomorrow")
  check_room(db, each("ann", "cy"), start)
  check_room(db, "bo", start + 24h)
}

test "the chart draws each total for as long as it lasted" with scenarios, test_tabs {
  play(() => {
    (bean, ann) = (add_variety("Bean", 3), joined("ann"))
    anns = list_packets(ann, bean, 10)
    wait(24h)
    recount_to(ann, anns, 2)
    wait(72h)

    // The drop comes a quarter of the way along 95 units. Ten packets are at the top.
    tab = ann.open_tab("/varieties/{bean}")
    expect tab.attribute(css(".chart .total"), "points") == "0,0 23,0 23,80 100,80"
    expect tab.attribute(css(".chart .band"), "y") == "70"
    expect tab.texts(css(".chart .tick")) == ["10", "3", "0"]
  })
}

test "the chart's labels for 0 and the scarce level stay apart" with scenarios, test_tabs {
  play(() => {
    (packets, level_top, zero_top) = each((10, 50, 100), (50, 90, 102), (999, 94, 106))
    (bean, ann) = (add_variety("Bean", 5), joined("ann"))
    _ = list_packets(ann, bean, packets)
    tab = ann.open_tab("/varieties/{bean}")
    expect tab.attribute(css(".tick.level"), "style") == "top: {level_top}%;"
    expect tab.attribute(css(".tick:last-child"), "style") == "top: {zero_top}%;"
  })
}
