import random
import test_tabs { BrowserTab, css, role }
import server/scenarios { TestClient, wait }
import ./account { joined, signed_in }
import ./main { play }
import ./varieties { Summary, add_variety, summary_of }

// Lists the company's packets, and returns the listing's id.
pub fn list_packets(owner: TestClient, variety_id: Str, packets: Int) -> Text {
  _ = owner.send(Server.listings.add(variety_id, NewListing {
    packets,
    source: :company,
    year: 2024,
  }))

  copy owner.send(Server.listings.mine())[0].id
}

pub fn count_of(owner: TestClient, id: Str) -> Count {
  copy (owner.send(Server.listings.mine()).first_where(it => it.id == id) else never).count
}

pub fn recount_to(owner: TestClient, id: Str, packets: Int) {
  was = count_of(owner, id)
  _ = owner.send(Server.listings.recount(id, Edit.of(was, Count { ..was, packets })))
}

// Takes a listing down from a confirmation that has just opened.
pub fn take_back(owner: TestClient, id: Str) {
  shown = copy (owner.send(Server.listings.mine()).first_where(it => it.id == id) else never)
  owner.send(Server.listings.take_down(id, Seen.of(shown.count), was_warned: shown.holds_promise))
}

test "a variety's total follows every member's listings, and it's scarce at its level"
    with scenarios {
  play(() => {
    (bean, pea, ann, bo) =
      (add_variety("Bean", 5), add_variety("Pea", 5), joined("ann"), joined("bo"))
    (anns, bos) = (list_packets(ann, bean, 4), list_packets(bo, bean, 2))
    _ = list_packets(bo, pea, 30)
    expect summary_of(ann, bean) is Summary { packets_left: 6, supply: :plenty, .. }
    recount_to(ann, anns, 3)
    expect summary_of(ann, bean) is Summary { packets_left: 5, supply: :scarce, .. }
    take_back(ann, anns)
    take_back(bo, bos)
    expect summary_of(ann, bean) is Summary { packets_left: 0, supply: :gone, .. }
    expect summary_of(ann, pea).packets_left == 30
  })
}

test "only its owner can change a listing, though a curator can take it down" with scenarios {
  play(() => {
    (bean, ann, bo, curator) =
      (add_variety("Bean", 5), joined("ann"), joined("bo"), signed_in("admin"))
    id = list_packets(ann, bean, 4)
    was = count_of(ann, id)
    recounting = Server.listings.recount(id, Edit.of(was, Count { ..was, packets: 40 }))
    taking_down = Server.listings.take_down(id, Seen.of(was))
    expect bo.send(recounting) fails e and e.message == "Those aren't your packets."
    expect curator.send(recounting) fails e and e.kind is :forbidden
    expect bo.send(taking_down) fails e and e.kind is :forbidden
    curator.send(taking_down)
    expect ann.send(recounting) fails e and e.message == "Those packets are no longer listed."
  })
}

test "packets can't come from next year, or from a variety that's not in the catalog"
    with scenarios {
  play(() => {
    (bean, ann) = (add_variety("Bean", 5), joined("ann"))
    early = NewListing { packets: 1, source: :home_saved, year: 2028 }
    expect ann.send(Server.listings.add(bean, early)) fails e
      and e.message == "That year hasn't come yet."
    expect list_packets(ann, "unknown", 1) fails e and e.kind is :not_found
  })
}

test "a variety that has been listed stays in the catalog" with scenarios {
  play(() => {
    (bean, ann) = (add_variety("Bean", 5), joined("ann"))
    take_back(ann, list_packets(ann, bean, 1))
    seen = Seen.of(ann.send(Server.varieties.profile(bean)).details)
    expect signed_in("admin").send(Server.varieties.remove(bean, seen)) fails e
      and e.message.contains("has to stay")
  })
}

test "a member has up to 10 listings of a variety, so that they can't crowd its screen"
    with scenarios {
  play(() => {
    (bean, pea, ann, bo) =
      (add_variety("Bean", 5), add_variety("Pea", 5), joined("ann"), joined("bo"))
    anns = List.filled_by(10, _ => list_packets(ann, bean, 1))
    expect list_packets(ann, bean, 1) fails e and e.message.contains("10 listings of this variety")
    _ = (list_packets(ann, pea, 1), list_packets(bo, bean, 1))
    take_back(ann, anns[0])
    _ = list_packets(ann, bean, 1)
    expect summary_of(bo, bean).packets_left == 11
  })
}

// ## Through the page

test "a member lists packets, corrects the count and takes them down" with scenarios, test_tabs {
  play(() => {
    bean = add_variety("Lazy Wife", 5)
    _ = list_packets(joined("bo"), bean, 1)
    tab = joined("ann").open_tab("/varieties/{bean}")
    expect not tab.is_visible("Take down bo's 2024 packets")
    tab.click("List my packets")
    tab.click("I saved it myself")
    tab.type("Packets", "0")
    tab.type("Year harvested", "2026")
    tab.click("List them")
    expect tab.is_visible("Enter from 1 to 999 packets.")
    tab.type("Packets", "7")
    tab.click("List them")
    expect tab.texts(css(".listings .facts"))
      == ["7 packets · home-saved in 2026", "1 packet · packed by the company for 2024"]
    expect tab.is_visible("8 packets left") and tab.has_text(css(".supply"), "the next 3 packets")

    expect tab.is_visible("Scarce at 5 or fewer")

    tab.click("Edit ann's 2026 packets")
    tab.type("Packets", "4")
    tab.click("Save")
    expect tab.is_visible("5 packets left") and tab.texts(css(".supply .badge")) == ["Scarce"]
    tab.click("Take down ann's 2026 packets")
    tab.click("Take them down")
    expect tab.is_visible("1 packet left") and tab.texts(css(".listings strong")) == ["bo"]
  })
}

test "a member lists a variety by typing its name on their own screen" with scenarios, test_tabs {
  play(() => {
    (_, zuni, ann) = (add_variety("Lazy Wife", 5), add_variety("Zuni Gold", 5), joined("ann"))
    tab = ann.open_tab("/packets")
    tab.type("List packets of", "gold")
    tab.press("enter")
    tab.type("Packets", "3")
    tab.type("Year on the packet", "2011")
    tab.click("List them")
    expect tab.texts(css("#listed .title")) == ["Zuni Gold"]
      and summary_of(ann, zuni).packets_left == 3
  })
}

const not_in_catalog = "That isn't in the catalog. A curator can add it."

fn add_three_varieties() {
  _ = (add_variety("Lazy Wife", 5), add_variety("Black-Eyed Susan", 5))
  _ = add_variety("Aunt Ruby's German Green", 5, crop: :tomato)
}

// Types in "List packets of…", and returns what it offers.
fn offered(tab: BrowserTab, typed: Str) -> List<Text> {
  tab.type("List packets of", typed)
  tab.texts(role(:option))
}

test "a member is offered a variety for any of its words, or its crop" with scenarios, test_tabs {
  play(() => {
    add_three_varieties()
    tab = joined("ann").open_tab("/packets")
    expect offered(tab, "Lazy Wife ") == ["Lazy Wife (Bean)"]
    expect offered(tab, "Black Eyed Susan") == ["Black-Eyed Susan (Bean)"]
    expect offered(tab, "ruby green") == ["Aunt Ruby's German Green (Tomato)"]
    expect offered(tab, "bean") == ["Black-Eyed Susan (Bean)", "Lazy Wife (Bean)"]
    expect not tab.is_visible(not_in_catalog)
    expect offered(tab, "Brandywine").is_empty() and tab.is_visible(not_in_catalog)
  })
}

const scraps: List<Text> = [
  " ", "  ", "-", "lazy", "WIFE", "eyed", "rúby", "'s", "green", "bean", "tom", "an", "okra",
]

test "a member is offered just what the search on Varieties finds" with scenarios, test_tabs {
  set_time_limit(2m)
  var dice = random.new(1)  // This runs in Chromium, so it draws all its texts in one scene.
  play(() => {
    add_three_varieties()
    ann = joined("ann")
    (packets, catalog) = (ann.open_tab("/packets"), ann.open_tab("/"))
    for _ in 0..60 {
      words = List.filled_by(1 + dice.below(3), _ => copy scraps[dice.below(scraps.size)])
      typed = words.join(if dice.below(4) == 0 { "" } else { " " })
      catalog.type("Search", typed)
      found = catalog.texts(css(".packet h2"))
      expect offered(packets, typed).map(it => Text(it.cut_text(" (").0)) == found
      expect packets.is_visible(not_in_catalog) == found.is_empty()
    }
  })
}

test "nobody is told that a variety isn't in the catalog before that has loaded"
    with scenarios, test_tabs {
  play(() => {
    add_three_varieties()
    tab = joined("ann").open_tab("/garden")
    tab.set_network(:late_reply(5s), only: "/_calls/varieties/catalog")
    tab.click("My packets")
    expect offered(tab, "Lazy Wife").is_empty() and not tab.is_visible(not_in_catalog)
    wait(10s)
    expect tab.texts(role(:option)) == ["Lazy Wife (Bean)"]
  })
}

test "the catalog shows each total and mark, and can be narrowed" with scenarios, test_tabs {
  play(() => {
    (ann, bo) = (joined("ann"), joined("bo"))
    (amish, lazy) = (add_variety("Amish Paste", 2, crop: :tomato), add_variety("Lazy Wife", 4))
    _ = add_variety("Zuni Gold", 5)
    _ = (list_packets(ann, amish, 7), list_packets(bo, amish, 3), list_packets(bo, lazy, 3))
    tab = ann.open_tab("/")
    expect tab.is_visible("Members have 13 packets left of 3 discontinued varieties.")
    expect tab.texts(css(".packet .count")) == ["10 packets", "3 packets", "0 packets"]
    expect tab.texts(css(".packet .badge")) == ["Available", "Scarce", "None left"]

    tab.click("Scarce (1)")
    expect tab.texts(css(".packet h2")) == ["Lazy Wife"]
    expect gauge(tab) == ["width: 25%;", "width: 0%;", "left: 33%;"]
    tab.click("All")
    tab.type("Search", "tomato amish")
    expect tab.texts(css(".packet h2")) == ["Amish Paste"]
    expect gauge(tab) == ["width: 20%;", "width: 80%;", "left: 20%;"]
    tab.type("Search", "okra")
    expect tab.is_visible("No variety matches")
  })
}

fn gauge(tab: BrowserTab) -> List<Text> {
  [css(".gauge .reserved"), css(".gauge .spare"), css(".notch")].map(
    part => tab.attribute(part, "style") else ""
  )
}
