import calls { ExportCall }
import test_tabs { css }
import server/scenarios { TestClient, checkpoint, wait }
import ./account { joined, signed_in }
import ./asking { ask_for, change_purpose, promising, request_of }
import ./giving { gift, mailing }
import ./inbox
import ./listings { list_packets }
import ./main { play, skip_to }
import ./notices { mail_to }
import ./promises { progress_of }
import ./varieties { add_variety, summary_of }

// Has `giver` give a packet from this listing for a promise, and returns the id of the gift.
pub fn give_to(
  asker: TestClient,
  giver: TestClient,
  listing_id: Str,
  due: Str = "2027-11-30",
) -> Text {
  id = ask_for(asker, listing_id, promising(due))
  giver.send(gift(asker, id))
  id
}

pub fn correction(id: Str, was: Str, address: Str) -> ExportCall<Destination> {
  Server.delivery.correct_address(
    id,
    Edit.of(Destination { address: was }, Destination { address }),
  )
}

test "a giver whose screen has the old address has to look again before marking it mailed"
    with scenarios, test_tabs {
  play(() => {
    (ann, bo) = (joined("ann"), joined("bo"))
    id = give_to(bo, ann, list_packets(ann, add_variety("Bean", 5), 3))
    (anns, bos) = (ann.open_tab("/packets"), bo.open_tab("/garden"))
    expect anns.texts(css("#to-mail address")) == ["7 Elm Row"]
    wait(1m)
    since = checkpoint()
    bos.click("Correct the address for your Bean")
    expect bos.value("Your name and mailing address") == "7 Elm Row"
    bos.type("Your name and mailing address", "9 Oak Lane")

    // The correction comes while she's being asked, or while her answer is on its way.
    anns.click("Mark Bean for bo as mailed")
    is_on_its_way = each(false, true)
    if is_on_its_way {
      anns.set_network(:late_request(2s))
      anns.click("Yes, it's mailed")
    }

    bos.click("Save")
    wait(10s)
    if not is_on_its_way { anns.click("Yes, it's mailed") }
    anns.set_network(:ok)
    expect mail_to("ann", since)
      == (1, "bo has corrected their address. Sign in to see it before you mail the packet.")
    expect not since.outgoing_calls("MAIL").any(it => it.contains("Elm") or it.contains("Oak"))
    expect anns.texts(css("#to-mail address")) == ["9 Oak Lane"]
    expect ann.send(mailing(id)) fails e and e.message.contains("has been corrected")

    anns.click("Mark Bean for bo as mailed")
    anns.click("Yes, it's mailed")
    expect request_of(bo, id).status is :mailed
    expect bo.send(correction(id, "9 Oak Lane", "2 Ash Walk")) fails e
      and e.message == "That packet has already been mailed."
    expect change_purpose(bo, id, :grow) fails e and e.message.contains("already been given")
  })
}

test "an asker corrects an address up to three times, and can't change the promise"
    with scenarios, test_tabs {
  play(() => {
    (ann, bo) = (joined("ann"), joined("bo"))
    id = give_to(bo, ann, list_packets(ann, add_variety("Pea", 5), 3))
    wait(1m)
    since = checkpoint()
    expect ann.send(correction(id, "7 Elm Row", "Ann's")) fails e and e.kind is :not_found
    for (was, now) in [("7 Elm Row", "7 Elm Row"), ("7 Elm Row", "1"), ("1", "2"), ("2", "3")] {
      _ = bo.send(correction(id, was, now))
    }

    expect bo.send(correction(id, "3", "4")) fails e
      and e.message == "You've already corrected this address 3 times."
    expect ann.send(Server.inbox.gifts())[0].address == "3" and mail_to("ann", since).0 == 3
    expect not bo.open_tab("/garden").is_visible("Correct the address for your Pea")
    expect change_purpose(bo, id, promising("2028-11-30")) fails e
      and e.message == "That packet has already been given."
  })
}

test "a packet that's reported lost still counts as given, and can turn up"
    with scenarios, test_tabs {
  play(() => {
    (bean, ann, bo) = (add_variety("Bean", 5), joined("ann"), joined("bo"))
    id = give_to(bo, ann, list_packets(ann, bean, 3), due: "2027-04-30")
    skip_to("2027-03-03")
    ann.send(mailing(id))
    skip_to("2027-03-23")
    expect bo.send(Server.delivery.report_lost(id)) fails e and e.message.contains("from 21 days")
    tab = bo.open_tab("/garden")
    expect tab.is_visible("If it doesn't come, you can report it lost from Mar 24, 2027.")
    expect not tab.is_visible("Report your Bean as lost")

    skip_to("2027-03-24")
    since = checkpoint()
    tab.reload()
    tab.click("Report your Bean as lost")
    tab.click("Report it lost")
    expect mail_to("ann", since) == (1, "bo says that it hasn't come. It still counts as given.")
    expect tab.texts(css("#earlier .progress")) == ["Reported lost on Mar 24, 2027"]
    expect ann.open_tab("/packets").is_visible("bo reported it lost on Mar 24, 2027")
    expect summary_of(bo, bean).packets_left == 2

    skip_to("2027-05-01")
    grower = signed_in("bo")
    expect progress_of(grower, id) is :overdue
    skip_to("2027-05-02")
    later = grower.open_tab("/garden")
    later.click("Mark your Bean as arrived")
    later.click("Yes, it has arrived")
    expect later.texts(css("#earlier .progress")) == ["Arrived on May 2, 2027"]
    expect progress_of(grower, id) is :overdue
  })
}

test "a packet can arrive without being marked mailed, which is final and hides the address"
    with scenarios, test_tabs {
  play(() => {
    (ann, bo) = (joined("ann"), joined("bo"))
    id = give_to(bo, ann, list_packets(ann, add_variety("Bean", 5), 4))
    skip_to("2027-03-05")
    bo.send(Server.delivery.mark_arrived(id))
    expect not ann.post_call(Server.inbox.gifts()).contains("7 Elm Row")
    expect ann.open_tab("/packets").is_visible("Reached bo on Mar 5, 2027")

    skip_to("2027-03-26")
    expect ann.send(mailing(id)) fails e and e.message == "That packet has already arrived."
    expect bo.send(Server.delivery.report_lost(id)) fails e
      and e.message == "That packet isn't in the mail."
    bo.send(Server.delivery.mark_arrived(id))
    expect "{time.date(request_of(bo, id).since)}" == "2027-03-05"
  })
}

test "only its asker says what became of a packet, and only once it's given" with scenarios {
  play(() => {
    (ann, bo) = (joined("ann"), joined("bo"))
    id = ask_for(bo, list_packets(ann, add_variety("Bean", 1), 4), :grow)
    expect bo.send(Server.delivery.mark_arrived(id)) fails e
      and e.message == "That packet hasn't been given."
    ann.send(gift(bo, id))
    skip_to("2027-03-22")
    expect bo.send(Server.delivery.report_lost(id)) fails e
      and e.message == "That packet isn't in the mail."
    for other in [ann, joined("cy"), signed_in("admin")] {
      for call in [Server.delivery.mark_arrived(id), Server.delivery.report_lost(id)] {
        expect other.send(call) fails e and e.kind is :not_found
      }
    }
  })
}
