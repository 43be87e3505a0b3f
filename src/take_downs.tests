// A take-down can reopen a promise, and things can change while its confirmation is open.
import test_tabs { BrowserTab, css, in_row }
import server/scenarios { checkpoint, wait }
import ./account { joined, signed_in }
import ./call_offs { calling_off }
import ./delivery { give_to }
import ./giving { owe }
import ./history
import ./listings { count_of, take_back }
import ./main { play, skip_to }
import ./notices { mail_to }
import ./promises { grown_by_bo, list_harvest, progress_of }
import ./records { Progress }
import ./varieties { add_variety }

fn is_warned(tab: BrowserTab) -> Bool {
  tab.has_text(css("dialog"), "That promise will be open again.")
}

fn is_told_why(tab: BrowserTab) -> Bool {
  tab.screen().contains("Nothing was taken down, since that would now reopen a promise.")
}

// What has become of Bo's only promise, and the packets that it returned.
fn bos_record() -> (Progress, Int) {
  [promise] = signed_in("bo").send(Server.promises.mine()) else never
  (promise.entry.progress, promise.entry.packets_returned)
}

test "a grower whose gift is called off while he confirms a take-down is stopped and warned"
    with scenarios, test_tabs {
  play(() => {
    bean = add_variety("Bean", 5)
    _ = owe(joined("bo"), joined("ann"), bean, "2027-09-30")
    skip_to("2027-09-01")
    harvest = list_harvest(signed_in("bo"), bean, 2)
    cys = give_to(joined("cy"), signed_in("bo"), harvest)
    skip_to("2027-10-05")
    (bo, is_called_off) = (signed_in("bo"), each(true, false))
    tab = bo.open_tab("/packets")
    tab.click("Take down your 2027 Bean")
    expect not is_warned(tab)
    if is_called_off {
      signed_in("cy").send(Server.call_offs.by_asker(cys))
      lines = bo.send(Server.history.of_variety(bean)).movements.size
      wait(20s)
      tab.click("Take them down")
      expect bos_record() == (:kept, 1) and count_of(bo, harvest).packets == 1
      expect bo.send(Server.history.of_variety(bean)).movements.size == lines and is_told_why(tab)
      tab.click("Take down your 2027 Bean")
      expect is_warned(tab)
    }

    tab.click("Take them down")
    expect bo.send(Server.listings.mine()).is_empty() and not is_told_why(tab)
    expect bos_record() == if is_called_off { (:overdue, 0) } else { (:kept, 1) }
  })
}

test "a curator is stopped too, if the listing that would take the promise over has gone"
    with scenarios, test_tabs {
  play(() => {
    bean = add_variety("Bean", 5)
    (id, _, bo) = grown_by_bo(bean)
    (two, seven) = (list_harvest(bo, bean, 2), list_harvest(bo, bean, 7))
    tab = signed_in("admin").open_tab("/varieties/{bean}")
    tab.click(in_row("2 packets · home-saved in 2027", "Take down bo's 2027 packets"))
    expect not is_warned(tab)
    take_back(bo, seven)
    wait(1m)
    since = checkpoint()
    tab.click("Take them down")
    expect progress_of(bo, id) is :kept and count_of(bo, two).packets == 2
    expect mail_to("bo", since).0 == 0 and is_told_why(tab)
  })
}

// Each of these leaves a listing as all that keeps a promise, or stops it from being that.
type Meanwhile =
  | nothing
  | gift_is_called_off
  | later_seed_goes
  | later_gift_is_called_off
  | promise_passes_to_it
  | later_seed_comes

test "a take-down goes ahead unless it would reopen a promise that its confirmation didn't mention"
    with scenarios, test_tabs {
  set_time_limit(2m)
  play(() => {
    bean = add_variety("Bean", 1)
    (id, ann, bo) = grown_by_bo(bean)
    meanwhile = each(Meanwhile.all)
    earlier = if meanwhile is :promise_passes_to_it { list_harvest(bo, bean, 1) } else { "" }
    harvest = list_harvest(bo, bean, 5)
    other = match meanwhile {
      :gift_is_called_off => give_to(ann, bo, harvest)
      :later_seed_goes => list_harvest(bo, bean, 1)
      :later_gift_is_called_off => give_to(ann, bo, list_harvest(bo, bean, 1))
      else => earlier
    }

    tab = signed_in(each("bo", "admin")).open_tab("/varieties/{bean}")
    row = "{count_of(bo, harvest).packets} packets · home-saved in 2027"
    tab.click(in_row(row, "Take down bo's 2027 packets"))
    (was_warned, page_hears) = (is_warned(tab), each(true, false))
    if not page_hears { tab.set_network(:offline, optional: true) }
    match meanwhile {
      :nothing => {}
      :gift_is_called_off | :later_gift_is_called_off => bo.send(calling_off(bo, other))
      :later_seed_goes | :promise_passes_to_it => take_back(bo, other)
      :later_seed_comes => _ = list_harvest(bo, bean, 1)
    }

    if page_hears { wait(10s) } else { tab.set_network(:ok) }
    tab.click("Take them down")
    expect was_warned or progress_of(bo, id) is :kept
    expect is_told_why(tab) == (meanwhile is not (:nothing | :later_seed_comes))
    if is_told_why(tab) {
      tab.click(in_row(row, "Take down bo's 2027 packets"))
      expect is_warned(tab)
      tab.click("Take them down")
    }

    expect not bo.send(Server.listings.mine()).any(it => it.id == harvest)
    expect progress_of(bo, id) == if meanwhile is :later_seed_comes { :kept } else { :growing }
  })
}

test "the warning is shown next time, even if only the server's clock has changed"
    with scenarios, test_tabs {
  play(() => {
    bean = add_variety("Bean", 1)
    (id, _, bo) = grown_by_bo(bean)
    _ = list_harvest(bo, bean, 2)
    skip_to("2027-07-29")  // It has been listed for 90 days.
    tab = signed_in("bo").open_tab("/packets")
    tab.click("Take down your 2027 Bean")
    expect not is_warned(tab)
    skip_to("2027-07-28")
    tab.click("Take them down")
    expect is_told_why(tab) and progress_of(signed_in("bo"), id) is :kept
    tab.click("Take down your 2027 Bean")
    expect is_warned(tab)
  })
}
