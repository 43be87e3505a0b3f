import test_tabs { BrowserTab, css }
import server/scenarios { TestClient, wait }
import ./account { joined, signed_in }
import ./giving { gift, owe }
import ./inbox
import ./listings { list_packets, take_back }
import ./main { play, skip_to }
import ./varieties { add_variety }

// A scene starts on 2027-03-01.
pub fn promising(due: Str) -> Purpose { :save_seed(time.Date.parse(due) else never) }

// Returns the request's id.
pub fn ask_for(asker: TestClient, listing_id: Str, purpose: Purpose) -> Text {
  asker.send(Server.asking.ask(listing_id, Terms { purpose, address: "7 Elm Row" }))
}

pub fn request_of(asker: TestClient, id: Str) -> MyRequest {
  copy (asker.send(Server.asking.mine()).first_where(it => it.id == id) else never)
}

pub fn change_purpose(asker: TestClient, id: Str, purpose: Purpose) {
  was = copy request_of(asker, id).terms
  _ = asker.send(Server.asking.change(id, Edit.of(was, Terms { ..was, purpose })))
}

test "a member waits for one packet of a variety at a time, and never their own" with scenarios {
  play(() => {
    (bean, ann, bo, cy) = (add_variety("Bean", 2), joined("ann"), joined("bo"), joined("cy"))
    (anns, bos) = (list_packets(ann, bean, 3), list_packets(bo, bean, 3))
    expect ask_for(ann, anns, :grow) fails e and e.message == "Those are your own packets."
    first = ask_for(cy, anns, :grow)
    expect ask_for(cy, bos, :grow) fails e and e.message.contains("already waiting")
    cy.send(Server.asking.withdraw(first))
    _ = ask_for(cy, bos, :grow)
    expect cy.send(Server.asking.mine()).map(it => it.status) == [:waiting, :withdrawn]
  })
}

test "a promise's date is from 60 days to three years off" with scenarios {
  play(() => {
    (anns, bo) = (list_packets(joined("ann"), add_variety("Bean", 2), 3), joined("bo"))
    id = ask_for(bo, anns, promising("2027-04-30"))
    change_purpose(bo, id, promising("2030-03-01"))
    bad_dates = ["2026-10-01", "2027-03-01", "2027-04-29", "2030-03-02", "9999-12-31"]
    for due in bad_dates {
      expect change_purpose(bo, id, promising(due)) fails e and e.message.contains("Choose a date")
    }

    bo.send(Server.asking.withdraw(id))
    for due in bad_dates {
      expect ask_for(bo, anns, promising(due)) fails e and e.message.contains("Choose a date")
    }
  })
}

test "nobody else can change or withdraw a request, not even its giver" with scenarios {
  play(() => {
    (ann, bo) = (joined("ann"), joined("bo"))
    id = ask_for(bo, list_packets(ann, add_variety("Bean", 2), 3), :grow)
    was = copy request_of(bo, id).terms
    promise = Edit.of(was, Terms { ..was, purpose: promising("2027-10-01") })
    for other in [ann, joined("cy")] {
      expect other.send(Server.asking.change(id, promise)) fails e and e.kind is :not_found
      expect other.send(Server.asking.withdraw(id)) fails e and e.kind is :not_found
    }
  })
}

test "taking a listing down closes the requests for it, and no others" with scenarios {
  play(() => {
    (bean, ann, bo, cy) = (add_variety("Bean", 2), joined("ann"), joined("bo"), joined("cy"))
    (old_seed, new_seed) = (list_packets(ann, bean, 3), list_packets(ann, bean, 3))
    (bos, cys) = (ask_for(bo, old_seed, :grow), ask_for(cy, new_seed, :grow))
    take_back(ann, old_seed)
    expect request_of(bo, bos).status is :lapsed and request_of(cy, cys).status is :waiting
    expect bo.send(Server.asking.withdraw(bos)) fails e and e.message.contains("no longer listed")
    expect ask_for(bo, old_seed, :grow) fails e and e.message.contains("no longer listed")
  })
}

test "a member makes up to 20 requests in a day" with scenarios {
  play(() => {
    (anns, bo) = (list_packets(joined("ann"), add_variety("Bean", 2), 3), joined("bo"))
    for _ in 0..20 { bo.send(Server.asking.withdraw(ask_for(bo, anns, :grow))) }
    expect ask_for(bo, anns, :grow) fails e and e.message.contains("come back tomorrow")
    wait(24h)
    _ = ask_for(bo, anns, :grow)
  })
}

// ## Through the page

test "a member asks to grow a scarce variety, is warned, and later promises seed"
    with scenarios, test_tabs {
  play(() => {
    (bean, bo) = (add_variety("Bean", 3), joined("bo"))
    _ = list_packets(joined("ann"), bean, 3)
    tab = bo.open_tab("/varieties/{bean}")
    tab.click("Ask for one of ann's 2024 packets")
    expect tab.value("I'll list them by") == "2027-11-30" and tab.count(css("dialog .alert")) == 0
    tab.click("Simply to grow")
    expect tab.has_text(css("dialog .alert"), "Unless you promise seed")
    tab.type("Your name and mailing address", "7 Elm Row")
    tab.click("Send request")
    tab.click("You've asked")
    expect tab.texts(css("#requests small"))
      == ["Waiting for ann since Mar 1, 2027", "Simply to grow"]
    expect tab.has_text(css("#requests .alert"), "Bean is scarce")

    tab.click("Change your request for Bean")
    tab.click("I promise to save seed and list new packets")
    tab.type("I'll list them by", "2031-01-01")
    expect tab.has_text(css("dialog .alert"), "That date is too far off.")
    tab.click("Save")
    expect tab.is_visible("Choose a date within 3 years.")
    tab.type("I'll list them by", "2027-10-15")
    tab.click("Save")
    expect tab.is_visible("Promises seed by Oct 15, 2027") and tab.count(css(".alert")) == 0

    tab.click("Withdraw your request for Bean")
    expect tab.texts(css("#earlier .progress")) == ["Withdrawn on Mar 1, 2027"]
    expect tab.is_visible("You aren't waiting for anything")
  })
}

test "a date that has come too close stops even a plentiful gift, and both sides are told"
    with scenarios, test_tabs {
  play(() => {
    (bean, ann, bo) = (add_variety("Bean", 1), joined("ann"), joined("bo"))
    id = ask_for(bo, list_packets(ann, bean, 9), promising("2027-04-30"))
    expect ann.send(Server.inbox.waiting())[0].obstacle is none
    skip_to("2027-03-02")
    reason = "The date that bo promised is less than 60 days off, so they need to choose a new one."
    expect ann.send(gift(bo, id)) fails e and e.message == reason
    expect ann.open_tab("/packets").texts(css(".request .alert")) == [reason]

    tab = bo.open_tab("/garden")
    expect tab.has_text(css("#requests .alert"), "That date is less than 60 days off")
    tab.click("Change your request for Bean")
    tab.type("I'll list them by", "2027-04-29")
    tab.click("Save")
    expect tab.is_visible("Choose a date that's at least 60 days off.")
    tab.type("I'll list them by", "2027-05-01")
    tab.click("Save")
    expect tab.count(css(".alert")) == 0
    ann.send(gift(bo, id))
  })
}

test "the form remembers an address, and warns someone who is overdue" with scenarios, test_tabs {
  play(() => {
    (bean, ann, bo) = (add_variety("Bean", 3), joined("ann"), joined("bo"))
    _ = owe(bo, ann, bean, "2027-04-30")
    _ = list_packets(ann, bean, 3)
    skip_to("2027-05-01")
    tab = signed_in("bo").open_tab("/varieties/{bean}")
    tab.click("Ask for one of ann's 2024 packets")
    expect tab.value("Your name and mailing address") == "7 Elm Row"
    expect tab.has_text(css("dialog .alert"), "while you have an overdue promise")
  })
}

test "a member isn't offered their own packets, or a second request" with scenarios, test_tabs {
  play(() => {
    (bean, bo) = (add_variety("Bean", 3), joined("bo"))
    anns = list_packets(joined("ann"), bean, 3)
    _ = (list_packets(bo, bean, 3), list_packets(joined("cy"), bean, 3))
    tab = bo.open_tab("/varieties/{bean}")
    expect tab.count(css("button", text: "Ask for one")) == 2
    expect tab.count(css(".one-request")) == 0
    _ = ask_for(bo, anns, :grow)
    tab.reload()
    expect tab.count(css("button", text: "Ask for one")) == 0
    expect tab.texts(css(".one-request")) == [
      "You're waiting for ann, and can have one request waiting for each variety. To ask for other packets, withdraw that request.",
    ]
  })
}

// Bo has asked for Pea before, so the form that he opens for Ann's Bean has his address, and he
// needn't touch it. Returns the ids of the Bean and her listing, and his tab.
fn open_untouched_form(ann: TestClient, bo: TestClient, packets: Int) -> (Text, Text, BrowserTab) {
  _ = ask_for(bo, list_packets(ann, add_variety("Pea", 5), 1), :grow)
  bean = add_variety("Bean", 5)
  anns = list_packets(ann, bean, packets)
  tab = bo.open_tab("/varieties/{bean}")
  tab.click("Ask for one of ann's 2024 packets")
  (bean, anns, tab)
}

test "an open form stays simply to grow when the variety becomes scarce, and warns of that"
    with scenarios, test_tabs {
  play(() => {
    (ann, bo, cy) = (joined("ann"), joined("bo"), joined("cy"))
    (bean, anns, tab) = open_untouched_form(ann, bo, 6)
    expect tab.is_checked("Simply to grow") and tab.count(css("dialog .alert")) == 0
    ann.send(gift(cy, ask_for(cy, anns, :grow)))
    wait(10s)
    expect tab.is_checked("Simply to grow") and tab.has_text(css("dialog .alert"), "Bean is scarce")
    tab.click("Send request")
    sent = copy bo.send(Server.asking.mine())[0]
    expect sent.listing_id == anns and sent.terms.purpose is :grow
    expect ann.send(gift(bo, sent.id)) fails e and e.message.contains("bo hasn't promised seed")

    dis = joined("di").open_tab("/varieties/{bean}")
    dis.click("Ask for one of ann's 2024 packets")
    expect dis.is_checked("I promise to save seed and list new packets")
    expect dis.value("I'll list them by") == "2027-11-30"
  })
}

test "an open form keeps its promise when more is listed" with scenarios, test_tabs {
  play(() => {
    bo = joined("bo")
    (bean, anns, tab) = open_untouched_form(joined("ann"), bo, 5)
    expect tab.value("I'll list them by") == "2027-11-30"
    _ = list_packets(joined("di"), bean, 3)
    wait(10s)
    tab.click("Send request")
    sent = copy bo.send(Server.asking.mine())[0]
    expect sent.listing_id == anns and sent.terms.purpose == promising("2027-11-30")
  })
}
