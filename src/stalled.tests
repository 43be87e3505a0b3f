import test_tabs { BrowserTab, css }
import server/scenarios { wait }
import ./account { joined, signed_in }
import ./asking { ask_for, promising }
import ./call_offs
import ./delivery { give_to }
import ./giving { gift, mailing }
import ./listings { list_packets }
import ./main { play, skip_to }
import ./promises { progress_of }
import ./rows { Promise }
import ./varieties { add_variety }

fn rows_of(desk: BrowserTab) -> List<Text> {
  desk.texts(css("tbody td")).chunks(7).map(cells => cells[..6].join(" | "))
}

test "the desk lists what's 21 days unsent, and what's lost with an open promise, oldest first"
    with scenarios, test_tabs {
  play(() => {
    [ann, bo, cy, di, ed] = ["ann", "bo", "cy", "di", "ed"].map(name => joined(name)) else never
    (admin, anns) = (signed_in("admin"), list_packets(ann, add_variety("Bean", 1), 9))

    // They ask in one order, and are given their packets in another. Di and Ed promise nothing.
    [dis, eds] = [copy di, copy ed].map(asker => ask_for(asker, anns, :grow)) else never
    cys = ask_for(cy, anns, promising("2027-11-30"))
    bos = give_to(bo, ann, anns)
    for (asker, id) in [(copy cy, copy cys), (copy di, copy dis), (copy ed, copy eds)] {
      wait(1m)
      ann.send(gift(asker, id))
    }

    skip_to("2027-03-03")
    for id in [copy bos, copy eds] { ann.send(mailing(id)) }
    skip_to("2027-03-21")
    desk = admin.open_tab("/curator?tab=gifts")
    expect desk.is_visible("No gift has stalled.")
    skip_to("2027-03-22")
    expect admin.send(Server.stalled.gifts()).map(it => copy it.id) == [copy cys, dis]

    skip_to("2027-03-24")
    bo.send(Server.delivery.report_lost(bos))
    ed.send(Server.delivery.report_lost(eds))
    skip_to("2027-03-25")
    desk.reload()
    expect desk.is_visible("Stalled gifts (3)")
      and rows_of(desk) == [
        "bo | Bean | ann | Mar 1, 2027 | Reported lost on Mar 24, 2027 | Growing",
        "cy | Bean | ann | Mar 1, 2027 | Unsent for 24 days | Growing",
        "di | Bean | ann | Mar 1, 2027 | Unsent for 24 days | None",
      ]
    expect not admin.post_call(Server.stalled.gifts()).contains("7 Elm Row")
    expect ann.send(Server.stalled.gifts()) fails e and e.kind is :forbidden

    cy.send(Server.call_offs.by_asker(cys))
    if each(false, true) {
      bo.send(Server.delivery.mark_arrived(bos))
      desk.reload()
    } else {
      desk.click("Release bo from Bean")
      desk.type("Reason", "Lost in the mail")
      desk.click("Release the promise")
      expect progress_of(bo, bos) is :released
    }

    expect rows_of(desk) == ["di | Bean | ann | Mar 1, 2027 | Unsent for 24 days | None"]
  })
}

test "an earlier release's gift is dated by its status while it's unsent, and then by its promise" {
  (made_on, later) = (time.Date { year: 2026, month: 3, day: 1 }, Moment.epoch() + 500_000h)
  saved = Request {
    asker_id: "bo",
    giver_id: "ann",
    listing_id: "anns",
    variety_id: "bean",
    purpose: :grow,
    message: "",
    asked_at: Moment.epoch(),
    status: :given,
    since: later,
  }

  var db = State {}
  db.promises.insert("saved", Promise {
    grower_id: "bo",
    giver_id: "ann",
    variety_id: "bean",
    made_on,
    due: made_on,
  })

  expect given_at(db, "saved", saved) == later
  expect is_stalled(db, "saved", saved, later + 24h * 21)
  expect given_at(db, "saved", saved.moved_to(:lost, later)) == made_on.start_of_day()
}
