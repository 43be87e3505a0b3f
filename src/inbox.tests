import calls { Seen }
import test_tabs { BrowserTab, css, in_row }
import server/scenarios { wait }
import ./account { joined, signed_in }
import ./asking { ask_for, promising }
import ./call_offs { calling_off }
import ./delivery { give_to }
import ./giving { mailing, owe }
import ./handouts { handout }
import ./listings { NewListing, count_of, list_packets, take_back }
import ./main { play, skip_to }
import ./people { id_of }
import ./promises { list_harvest }
import ./varieties { add_variety }

test "a giver gives one packet and mails it, and declines another request"
    with scenarios, test_tabs {
  play(() => {
    (bean, ann, bo, cy) = (add_variety("Bean", 3), joined("ann"), joined("bo"), joined("cy"))
    tab = ann.open_tab("/packets")
    expect tab.is_visible("Nobody is waiting for you.")
      and tab.is_visible("You have no packets listed")
    beans = list_packets(ann, bean, 2)
    _ = (ask_for(cy, beans, :grow), ask_for(bo, beans, promising("2027-10-01")))
    tab.reload()
    expect tab.texts(css("nav .badge")) == ["2"] and not tab.screen().contains("7 Elm Row")
    expect tab.texts(css(".request h3")) == ["bo asks for Bean", "cy asks for Bean"]
    expect tab.texts(css(".request .purpose")) == ["Promises seed by Oct 1, 2027", "Simply to grow"]
    expect tab.texts(css(".request .heading small"))[0] == "Your 2024 seed · asked Mar 1, 2027"
    expect tab.has_text(css(".request .alert"), "cy hasn't promised seed")
    expect not tab.is_visible("Give Bean to cy")

    tab.click("Give Bean to bo")
    tab.click("Give it")
    expect tab.texts(css("#to-mail address")) == ["7 Elm Row"]
    expect tab.texts(css("#listed .facts")) == ["1 packet · packed by the company for 2024"]
    expect tab.is_visible("1 packet left in all, scarce at 3")
    tab.click("Decline cy's request for Bean")
    tab.click("Decline it")
    expect tab.texts(css("nav .badge")) == ["1"]
    tab.click("Mark Bean for bo as mailed")
    tab.click("Yes, it's mailed")
    expect not tab.screen().contains("7 Elm Row") and tab.count(css("nav .badge")) == 0
    expect tab.texts(css("#given small")) == ["Mailed to bo on Mar 1, 2027", "Due Oct 1, 2027"]
    expect bo.open_tab("/garden").is_visible("ann mailed it on Mar 1, 2027")
    expect cy.open_tab("/garden").is_visible("ann declined on Mar 1, 2027")
  })
}

// What the card for this asker's Bean says of its seed.
fn seed_for(tab: BrowserTab, asker: Str) -> List<Text> {
  tab.texts(in_row("Bean for {asker}", css(".seed")))
}

test "each card under To mail says which seed to send, though its listing has ended"
    with scenarios, test_tabs {
  play(() => {
    (bean, ann) = (add_variety("Bean", 5), joined("ann"))
    (bought, saved) = (list_packets(ann, bean, 2), list_harvest(ann, bean, 10, year: 2026))
    for name in ["bo", "di"] { _ = ask_for(joined(name), bought, :grow) }
    for name in ["cy", "ed"] { _ = ask_for(joined(name), saved, :grow) }
    expect ann.send(handout(ann, bought)).has_run_out and ann.send(handout(ann, saved)).given == 2
    take_back(ann, saved)

    tab = ann.open_tab("/packets")
    expect tab.count(css("#to-mail li")) == 4
    for name in ["bo", "di"] {
      expect seed_for(tab, name) == ["Seed packed by the company for 2024"]
    }

    for name in ["cy", "ed"] { expect seed_for(tab, name) == ["Seed home-saved in 2026"] }
  })
}

type Fate = stays | runs_out | returns | is_taken_back | is_taken_down | loses_its_owner

test "a card has its own listing's seed, whatever becomes of that listing"
    with scenarios, test_tabs {
  play(() => {
    (bean, ann, admin) = (add_variety("Bean", 1), joined("ann"), signed_in("admin"))
    (new, expected) = each(
      (
        NewListing { packets: 2, source: :company, year: 2011 },
        "Seed packed by the company for 2011",
      ),
      (NewListing { packets: 2, source: :home_saved, year: 2024 }, "Seed home-saved in 2024"),
    )

    _ = (list_packets(ann, bean, 3), ann.send(Server.listings.add(bean, new)))
    id = copy ann.send(Server.listings.mine())[0].id
    _ = (list_harvest(ann, bean, 3), give_to(joined("bo"), ann, id))
    match each(Fate.all) {
      :stays => {}
      :runs_out => _ = give_to(joined("cy"), ann, id)
      :returns => ann.send(calling_off(ann, give_to(joined("cy"), ann, id), puts_back: true))
      :is_taken_back => take_back(ann, id)
      :is_taken_down => admin.send(Server.listings.take_down(id, Seen.of(count_of(ann, id))))
      :loses_its_owner => for is_disabled in [true, false] {
        admin.send(Server.people.set_disabled(id_of(admin, "ann"), is_disabled))
      }
    }

    expect seed_for(signed_in("ann").open_tab("/packets"), "bo") == [expected]
  })
}

test "a giver sees the asker's kept and overdue promises, and nobody else's"
    with scenarios, test_tabs {
  play(() => {
    (ann, bo, cy) = (joined("ann"), joined("bo"), joined("cy"))
    [beet, corn, dill, kale, leek, okra] =
      ["Beet", "Corn", "Dill", "Kale", "Leek", "Okra"].map(name => add_variety(name, 3)) else never
    _ = (
      owe(bo, cy, beet, "2027-05-02"),
      owe(bo, cy, corn, "2027-09-01"),
      owe(bo, cy, dill, "2027-05-03"),
    )
    _ = (owe(bo, cy, kale, "2027-10-01"), owe(ann, cy, kale, "2027-05-02"))
    signed_in("admin").send(Server.promises.release(owe(bo, cy, leek, "2027-11-01"), "Illness"))
    skip_to("2027-05-04")
    (giver, asker) = (signed_in("ann"), signed_in("bo"))
    _ = (list_harvest(asker, beet, 4), list_harvest(asker, corn, 1))
    _ = ask_for(asker, list_packets(giver, okra, 3), promising("2027-10-01"))

    tab = giver.open_tab("/packets")
    expect tab.texts(css(".tally .badge")) == ["2 kept (1 late)", "1 overdue", "1 growing"]
    expect tab.texts(css(".record .variety")) == ["Dill", "Kale", "Beet", "Corn", "Leek"]
    expect tab.texts(css(".record li .badge"))
      == ["Overdue", "Growing", "Kept late", "Kept", "Released"]
    expect tab.is_visible("Due May 2, 2027, listed 4 packets on May 4, 2027")
    expect tab.has_text(css(".request .alert"), "bo has an overdue promise")
    expect not giver.post_call(Server.inbox.waiting()).contains("Illness")
  })
}

test "a giver sees what became of each gift, with the latest first" with scenarios, test_tabs {
  play(() => {
    (bean, pea, ann, bo) =
      (add_variety("Bean", 3), add_variety("Pea", 3), joined("ann"), joined("bo"))
    for (variety, due) in [(bean, "2027-05-02"), (pea, "2027-10-01")] {
      ann.send(mailing(owe(bo, ann, variety, due)))
      wait(24h)
    }

    skip_to("2027-05-03")
    tab = signed_in("ann").open_tab("/packets")
    expect tab.texts(css("#given .title")) == ["Pea", "Bean"]
    expect tab.texts(css("#given .badge")) == ["Growing", "Overdue"]
  })
}

// No scene can save what an earlier release did, which forgot a listing once it had ended.
expect seed_of(State {}, "forgotten") is none
