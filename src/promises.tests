import test_tabs { css }
import server/scenarios { TestClient, wait }
import ./account { joined, signed_in }
import ./asking { ask_for, promising }
import ./giving { gift, owe }
import ./listings { NewListing, list_packets, recount_to, take_back }
import ./main { play, skip_to }
import ./people { id_of, invited }
import ./records { Progress }
import ./varieties { add_variety, summary_of }

// Lists home-saved packets, and returns the listing's id.
pub fn list_harvest(grower: TestClient, variety_id: Str, packets: Int, year: Int = 2027) -> Text {
  _ = grower.send(Server.listings.add(variety_id, NewListing {
    packets,
    source: :home_saved,
    year,
  }))

  copy grower.send(Server.listings.mine())[0].id
}

pub fn progress_of(grower: TestClient, id: Str) -> Progress {
  (grower.send(Server.promises.mine()).first_where(it => it.entry.id == id)
    else never).entry.progress
}

// Has Ann give Bo a packet for a promise that's due on October 1, and skips to the first day that
// it can be kept. Returns the promise's id, and the two of them.
pub fn grown_by_bo(variety_id: Str) -> (Text, TestClient, TestClient) {
  id = owe(joined("bo"), joined("ann"), variety_id, "2027-10-01")
  skip_to("2027-04-30")
  (id, signed_in("ann"), signed_in("bo"))
}

test "only the grower's own new seed of that variety keeps a promise" with scenarios {
  play(() => {
    (bean, pea) = (add_variety("Bean", 3), add_variety("Pea", 3))
    (id, ann, bo) = grown_by_bo(bean)
    _ = list_harvest(ann, bean, 5)
    _ = list_harvest(bo, pea, 5)
    _ = list_harvest(bo, bean, 5, year: 2026)
    _ = bo.send(Server.listings.add(bean, NewListing { packets: 5, source: :company, year: 2027 }))
    expect progress_of(bo, id) is :growing
    _ = list_harvest(bo, bean, 5)
    expect progress_of(bo, id) is :kept
  })
}

test "one listing keeps one promise, the one that's due first" with scenarios {
  play(() => {
    (bean, ann, bo) = (add_variety("Bean", 3), joined("ann"), joined("bo"))
    _ = list_packets(ann, bean, 9)
    (later, sooner) = (owe(bo, ann, bean, "2028-10-01"), owe(bo, ann, bean, "2027-05-02"))
    skip_to("2027-05-02")  // Seed that's listed on the date itself is on time.
    grower = signed_in("bo")
    _ = list_harvest(grower, bean, 5)
    expect progress_of(grower, sooner) is :kept and progress_of(grower, later) is :growing
  })
}

test "keeping a promise late lifts the bar, unless the seed is taken straight back" with scenarios {
  play(() => {
    (bean, pea) = (add_variety("Bean", 3), add_variety("Pea", 3))
    id = owe(joined("bo"), joined("ann"), bean, "2027-04-30")
    skip_to("2027-05-01")
    (ann, bo) = (signed_in("ann"), signed_in("bo"))
    giving_peas = gift(bo, ask_for(bo, list_packets(ann, pea, 2), promising("2027-10-01")))
    expect progress_of(bo, id) is :overdue
    take_back(bo, list_harvest(bo, bean, 1))
    expect ann.send(giving_peas) fails e and e.message.contains("has an overdue promise")
    _ = list_harvest(bo, bean, 1)
    expect progress_of(bo, id) is :kept_late
    ann.send(giving_peas)
  })
}

// The listings that the page warns a grower against taking down.
fn warned_of(grower: TestClient) -> List<Text> {
  grower.send(Server.listings.mine()).filter(it => it.holds_promise).map(it => copy it.id)
}

test "a grower who lists their seed again, and takes the first listing down, isn't overdue"
    with scenarios {
  play(() => {
    (bean, ann) = (add_variety("Bean", 3), joined("ann"))
    var bo = joined("bo")
    _ = list_harvest(bo, bean, 9)  // This is from before the gift, so it isn't new seed.
    id = owe(bo, ann, bean, "2027-05-01")
    skip_to("2027-04-30")
    bo = signed_in("bo")
    (first, second) = (list_harvest(bo, bean, 5), list_harvest(bo, bean, 4))
    wait(48h)
    expect warned_of(bo).is_empty()
    take_back(bo, first)
    expect progress_of(bo, id) is :kept and packets_returned_by(bo) == 4
    expect warned_of(bo) == [second]
    take_back(bo, second)
    expect progress_of(bo, id) is :overdue
  })
}

// What Bo's only promise shows: its progress, the day that it was kept, and its packets.
fn bos_record() -> (Progress, Text?, Int) {
  [promise] = signed_in("admin").send(Server.promises.everyones()) else never
  (
    promise.entry.progress,
    promise.entry.settled_on.map(day => "{day}"),
    promise.entry.packets_returned,
  )
}

test "a promise passes to a later listing that has been given away" with scenarios {
  play(() => {
    bean = add_variety("Bean", 1)
    _ = owe(joined("bo"), joined("ann"), bean, "2027-09-30")
    skip_to("2027-09-01")
    var bo = signed_in("bo")
    (first, second) = (list_harvest(bo, bean, 5), list_harvest(bo, bean, 1))
    (cy, is_shared) = (joined("cy"), each(true, false))
    if is_shared { bo.send(gift(cy, ask_for(cy, second, :grow))) } else { take_back(bo, second) }

    skip_to("2027-10-11")
    bo = signed_in("bo")
    is_warned = warned_of(bo) == [first]
    take_back(bo, first)
    expect bos_record() == if is_shared { (:kept, "2027-09-01", 1) } else { (:overdue, none, 0) }
    expect is_warned == not is_shared
  })
}

type Ending = oldest_first | newest_first | all_at_once

test "each listing that was shared keeps a promise, however the listings end" with scenarios {
  set_time_limit(2m)
  play(() => {
    (bean, ann, grower) = (add_variety("Bean", 1), joined("ann"), joined("bo"))
    _ = list_packets(ann, bean, 9)
    promised = List.filled_by(each(1, 2), _ => owe(grower, ann, bean, "2027-09-30"))
    skip_to("2027-09-01")
    (bo, cy, admin) = (signed_in("bo"), joined("cy"), signed_in("admin"))
    given = [each(0, 1), each(0, 1, 2), each(0, 1, 2)]  // from three listings of two packets
    for count in given {
      id = list_harvest(bo, bean, 2)
      for _ in 0..count { bo.send(gift(cy, ask_for(cy, id, :grow))) }
    }

    listed = bo.send(Server.listings.mine())
    match each(Ending.oldest_first, :newest_first, :all_at_once) {
      :oldest_first => for listing in listed.reversed() { take_back(bo, listing.id) }
      :newest_first => for listing in listed { take_back(bo, listing.id) }
      :all_at_once => admin.send(Server.people.set_disabled(id_of(admin, "bo"), true))
    }

    entries = admin.send(Server.promises.everyones()).map(it => it.entry)
    returned = entries.filter(it => it.progress is :kept).map(it => it.packets_returned)
    shared = given.filter(count => count > 0)
    expect returned.sorted() == shared[..min(promised.size, shared.size)].sorted()
  })
}

test "a listing that's made within 60 days of the gift never keeps its promise" with scenarios {
  play(() => {
    bean = add_variety("Bean", 1)
    id = owe(joined("bo"), joined("ann"), bean, "2027-11-30")
    skip_to("2027-04-29")
    bo = signed_in("bo")
    early = list_harvest(bo, bean, 3)
    expect summary_of(bo, bean).packets_left == 3 and progress_of(bo, id) is :growing
    skip_to("2027-04-30")
    recount_to(bo, early, 4)
    expect progress_of(bo, id) is :growing
    harvest = list_harvest(bo, bean, 2)
    expect bos_record() == (:kept, "2027-04-30", 2)
    skip_to("2027-05-01")
    take_back(bo, harvest)
    expect progress_of(bo, id) is :growing
  })
}

// Bo has two promises for a plentiful bean. The first is due later, but can be kept sooner. Returns
// the ids of the bean and of both promises.
fn owe_twice() -> (Text, Text, Text) {
  (bean, ann) = (add_variety("Bean", 1), joined("ann"))
  _ = list_packets(ann, bean, 9)
  first = owe(joined("bo"), ann, bean, "2027-12-31")
  skip_to("2027-04-01")
  (bean, first, owe(signed_in("bo"), signed_in("ann"), bean, "2027-11-30"))
}

test "a listing keeps the promise that's due first among those that it can keep" with scenarios {
  play(() => {
    (bean, first, second) = owe_twice()
    skip_to("2027-05-10")
    bo = signed_in("bo")
    _ = list_harvest(bo, bean, 1)
    expect progress_of(bo, first) is :kept and progress_of(bo, second) is :growing
    skip_to("2027-05-31")
    _ = list_harvest(bo, bean, 1)
    expect progress_of(bo, second) is :kept

    // Once he's disabled, only this listing can keep either, and the second is due first.
    cy = joined("cy")
    bo.send(gift(cy, ask_for(cy, list_harvest(bo, bean, 3), :grow)))
    admin = signed_in("admin")
    admin.send(Server.people.set_disabled(id_of(admin, "bo"), true))
    expect admin.send(Server.promises.everyones()).map(it => (copy it.entry.id, it.entry.progress))
      == [(first, :growing), (second, :kept)]
  })
}

test "a promise stays kept once its seed has been shared" with scenarios {
  play(() => {
    bean = add_variety("Bean", 1)
    (id, ann, bo) = grown_by_bo(bean)
    harvest = list_harvest(bo, bean, 5)
    bo.send(gift(ann, ask_for(ann, harvest, :grow)))
    take_back(bo, harvest)
    expect progress_of(bo, id) is :kept
  })
}

test "a promise stays kept when the last packet of its seed is given" with scenarios {
  play(() => {
    bean = add_variety("Bean", 1)
    (id, ann, bo) = grown_by_bo(bean)
    bo.send(gift(ann, ask_for(ann, list_harvest(bo, bean, 1), promising("2027-10-01"))))
    expect bo.send(Server.listings.mine()).is_empty() and progress_of(bo, id) is :kept
  })
}

test "a promise stays kept once its seed has been listed for 90 days" with scenarios {
  play(() => {
    bean = add_variety("Bean", 1)
    (id, _, bo) = grown_by_bo(bean)
    harvest = list_harvest(bo, bean, 5)
    (days, expected) = each((89, Progress.growing), (90, Progress.kept))
    wait(24h * days)
    later = signed_in("bo")
    take_back(later, harvest)
    expect progress_of(later, id) == expected
  })
}

fn packets_returned_by(grower: TestClient) -> Int {
  grower.send(Server.promises.mine()).sum(it => it.entry.packets_returned)
}

test "a record doesn't count packets that were taken back within 90 days" with scenarios {
  play(() => {
    bean = add_variety("Bean", 1)
    (_, ann, bo) = grown_by_bo(bean)
    harvest = list_harvest(bo, bean, 50)
    recount_to(bo, harvest, 6)
    expect packets_returned_by(bo) == 6
    bo.send(gift(ann, ask_for(ann, harvest, :grow)))
    expect packets_returned_by(bo) == 6
    recount_to(bo, harvest, 3)
    expect packets_returned_by(bo) == 4
    recount_to(bo, harvest, 50)
    expect packets_returned_by(bo) == 4

    (days, expected) = each((89, 1), (90, 4))
    wait(24h * days)
    later = signed_in("bo")
    take_back(later, harvest)
    expect packets_returned_by(later) == expected
  })
}

test "only a curator can release a promise, and not their own" with scenarios {
  play(() => {
    id = owe(invited("cora", :curator).0, joined("ann"), add_variety("Bean", 3), "2027-04-30")
    skip_to("2027-05-01")
    (ann, cora) = (signed_in("ann"), signed_in("cora"))
    releasing = Server.promises.release(id, "Hail took the crop.")
    expect ann.send(releasing) fails e and e.kind is :forbidden
    expect cora.send(releasing) fails e
      and e.message == "Another curator has to release your own promise."
    signed_in("admin").send(releasing)
    expect progress_of(cora, id) is :released
      and not cora.send(Server.asking.standing()).has_overdue
    expect signed_in("admin").send(releasing) fails e
      and e.message == "That promise is no longer open."
  })
}

// ## Through the page

test "a grower sees what's due, and keeps a promise from their garden" with scenarios, test_tabs {
  play(() => {
    (bean, pea, ann, bo) =
      (add_variety("Bean", 3), add_variety("Pea", 3), joined("ann"), joined("bo"))
    _ = (
      owe(bo, ann, pea, "2027-05-31"),
      owe(bo, ann, bean, "2027-05-02"),
      owe(ann, bo, bean, "2027-09-01"),
    )
    skip_to("2027-05-04")
    tab = signed_in("bo").open_tab("/varieties/{bean}")
    expect tab.is_visible("2 promises of new seed")
    tab.visit("/garden")
    expect tab.texts(css("#promises .dates"))
      == ["Due May 2, 2027 · 2 days ago", "Due May 31, 2027 · 27 days to go"]
    expect tab.texts(css(".tally .badge")) == ["0 kept", "1 overdue", "1 growing"]
    expect tab.texts(css("nav .badge.danger")) == ["1"]
      and tab.has_text(css("main > .alert"), "overdue")

    tab.click("List your Bean seed")
    tab.type("Packets", "6")
    tab.type("Year harvested", "2027")
    tab.click("List them")
    expect tab.is_visible("You've kept your promise. Thank you!")
    expect tab.texts(css(".tally .badge")) == ["1 kept (1 late)", "0 overdue", "1 growing"]
    expect tab.count(css("nav .badge.danger")) == 0 and tab.count(css("main > .alert")) == 0

    tab.visit("/varieties/{bean}")
    expect tab.is_visible("6 packets left") and tab.is_visible("1 promise of new seed")
    tab.click("Take down bo's 2027 packets")
    expect tab.has_text(css("dialog"), "That promise will be open again.")
  })
}

test "a curator sees what's in danger, and releases an overdue promise" with scenarios, test_tabs {
  play(() => {
    (ann, bo) = (joined("ann"), joined("bo"))
    [bean, corn, dill, pea] =
      ["Bean", "Corn", "Dill", "Pea"].map(name => add_variety(name, 3)) else never
    _ = (
      owe(ann, bo, corn, "2027-06-01"),
      owe(bo, ann, pea, "2027-09-01"),
      owe(bo, ann, bean, "2027-05-02"),
    )
    _ = (list_packets(ann, bean, 3), list_packets(ann, dill, 2))
    skip_to("2027-05-04")
    _ = list_harvest(signed_in("ann"), corn, 7)
    member = signed_in("bo")
    expect member.open_tab("/curator").count(css(".stats")) == 0
    expect member.send(Server.promises.everyones()) fails e and e.kind is :forbidden

    tab = signed_in("admin").open_tab("/curator")
    expect tab.texts(css(".stats dd")) == ["2", "1", "1", "7"]
    expect tab.texts(css("tbody td")).chunks(6).map(cells => cells.join(" | ")) == [
      "Pea | Bean | None left | 0 | 3 | 1",
      "Dill | Bean | Scarce | 2 | 3 | 0",
      "Bean | Bean | Scarce | 3 | 3 | 1",
      "Corn | Bean | Available | 7 | 3 | 0",
    ]

    tab.click("All promises")
    expect tab.texts(css("tbody td")).chunks(7).map(cells => cells[..5].join(" | ")) == [
      "bo | Bean | ann | May 2, 2027 | Overdue",
      "bo | Pea | ann | Sep 1, 2027 | Growing",
      "ann | Corn | bo | Jun 1, 2027 | Kept",
    ]
    expect not tab.is_visible("Release ann from Corn")
    tab.click("Release bo from Bean")
    tab.type("Reason", "Deer ate the lot.")
    tab.click("Release the promise")
    expect tab.texts(css("tbody .badge")) == ["Growing", "Kept", "Released"]
    expect member.open_tab("/garden").is_visible("Deer ate the lot.")
  })
}

test "a grower asks to be released, and stays overdue until a curator agrees"
    with scenarios, test_tabs {
  play(() => {
    (bean, pea) = (add_variety("Bean", 3), add_variety("Pea", 3))
    var ann = joined("ann"), bo = joined("bo")
    (_, id) = (owe(ann, bo, pea, "2027-05-02"), owe(bo, ann, bean, "2027-05-03"))
    skip_to("2027-05-04")
    (ann, bo) = (signed_in("ann"), signed_in("bo"))
    expect ann.send(Server.promises.appeal(id, "Let him off.")) fails e and e.kind is :not_found
    tab = bo.open_tab("/garden")
    tab.click("Report trouble with Bean")
    tab.type("What happened?", "Slugs.")
    tab.click("Ask to be released")
    expect tab.is_visible("You've asked to be released: Slugs.") and progress_of(bo, id) is :overdue

    desk = signed_in("admin").open_tab("/curator?tab=promises")
    expect desk.texts(css("td.wrapped")) == ["Asks for release: Slugs.", ""]
    desk.click("Release bo from Bean")
    desk.click("Release the promise")
    expect desk.texts(css("td.wrapped")) == ["", "Slugs."] and progress_of(bo, id) is :released
    expect bo.send(Server.promises.appeal(id, "More slugs.")) fails e
      and e.message.contains("no longer open")
  })
}

test "the form that lists packets mentions only a promise that they could keep"
    with scenarios, test_tabs {
  play(() => {
    (bean, pea) = (add_variety("Bean", 3), add_variety("Pea", 3))
    (_, _, bo) = grown_by_bo(bean)
    (variety, is_owed) = each((bean, true), (pea, false))
    tab = bo.open_tab("/varieties/{variety}")
    tab.click("List my packets")
    expect tab.screen().contains("in 2027 or later, keeps your promise") == is_owed
    expect tab.is_checked("I saved it myself") == is_owed
  })
}

test "a grower sees a promise's first day on it and on each form, until that day"
    with scenarios, test_tabs {
  play(() => {
    bean = add_variety("Bean", 1)
    _ = owe(joined("bo"), joined("ann"), bean, "2027-11-30")
    (day, is_early) = each(("2027-03-01", true), ("2027-04-29", true), ("2027-04-30", false))
    skip_to(day)
    tab = signed_in("bo").open_tab("/garden")
    expect tab.texts(css(".first-day")).join("")
      == if is_early { "Can be kept from Apr 30, 2027" } else { "" }
    match each(0..3) {
      0 => tab.click("List your Bean seed")
      1 => {
        tab.visit("/varieties/{bean}")
        tab.click("List my packets")
      }
      else => {
        tab.visit("/packets")
        tab.type("List packets of", "bean")
        tab.press("enter")
      }
    }

    expected = if is_early {
      "Your promise that's due Nov 30, 2027 can be kept from Apr 30, 2027. Packets that you list before then will never keep it."
    } else {
      "Seed that you've saved yourself, in 2027 or later, keeps your promise."
    }

    expect tab.texts(css("dialog .alert")) == [expected]
  })
}

test "the form says which of two promises a listing keeps, and when the other can be kept"
    with scenarios, test_tabs {
  play(() => {
    (bean, _, _) = owe_twice()
    skip_to("2027-05-10")
    tab = signed_in("bo").open_tab("/varieties/{bean}")
    tab.click("List my packets")
    expect tab.texts(css("dialog .alert")) == [
      "Seed that you've saved yourself, in 2027 or later, keeps your promise that's due Dec 31, 2027.",
      "Your promise that's due Nov 30, 2027 can be kept from May 31, 2027. Packets that you list before then will never keep it.",
    ]
  })
}
