// A screen follows other people's changes, and a form that's open on it mustn't. These open each
// form whose answers could depend on the screen, and change what's under it.
import calls { Edit }
import random
import test_tabs { BrowserTab, css, role }
import server/scenarios { TestClient, move_clock, wait }
import ./account { joined, signed_in }
import ./asking { Terms, ask_for, request_of }
import ./delivery { correction, give_to }
import ./giving { owe }
import ./inbox
import ./listings { count_of, list_packets, recount_to }
import ./main { play, skip_to }
import ./promises
import ./varieties { add_variety, set_level, summary_of }

// It's the last day on which a form suggests this year's November. Bo is waiting for a Pea, and has
// given Ann a packet of Kale. She has six of Bean, and he has none.
data Setting { ann: TestClient, bo: TestClient, bean: Text, kales: Text, request: Text }

fn Setting.new(scarce_level: Int) -> Setting {
  skip_to("2027-05-31")
  (ann, bo) = (joined("ann"), joined("bo"))
  (bean, pea) = (add_variety("Bean", scarce_level), add_variety("Pea", 1))
  _ = list_packets(ann, bean, 6)
  kales = list_packets(bo, add_variety("Kale", 1), 999)
  _ = give_to(ann, bo, kales)
  Setting { ann, bo, bean, kales, request: ask_for(bo, list_packets(ann, pea, 9), :grow) }
}

type Change = level_moves | promise_begins | promises_end | address_moves | day_ends | listing_fills

fn Setting.apply(self, step: Int, change: Change) {
  match change {
    :level_moves => set_level(@bean, if summary_of(@bo, @bean).supply is :plenty { 9 } else { 1 })
    :promise_begins => if not @bo.send(Server.asking.standing()).promised_varieties.has(@bean) {
      _ = owe(@bo, joined("giver{step}"), @bean, "2027-12-31")
    }
    :promises_end => for promise in @bo.send(Server.promises.mine()) {
      if promise.entry.progress is :growing {
        signed_in("admin").send(Server.promises.release(promise.entry.id, "Hail"))
      }
    }
    :address_moves => {
      corn = list_packets(@ann, add_variety("Corn {step}", 1), 1)
      _ = @bo.send(Server.asking.ask(corn, Terms { purpose: :grow, address: "{step} Oak Lane" }))
    }
    :day_ends => {
      move_clock(24h)
      _ = add_variety("Dill {step}", 1)  // A screen only learns the date when something changes.
    }
    :listing_fills =>
      recount_to(@bo, @kales, if count_of(@bo, @kales).packets == 999 { 998 } else { 999 })
  }

  wait(10s)
}

type Form = asking | listing | calling_off

fn open(tab: BrowserTab, form: Form) {
  match form {
    :asking => tab.click("Ask for one of ann's 2024 packets")
    :listing => tab.click("List my packets")
    :calling_off => {
      tab.click("Call off Kale for ann")
      tab.click(choice("gone"))
    }
  }
}

fn choice(value: Str) -> Text { css("dialog input[value={value}]") }

// Each choice that's made, and what's in each field.
fn answers(tab: BrowserTab) -> List<Text> {
  choices: List<Text> = ["grow", "save_seed", "company", "home_saved", "kept", "gone"]
  fields: List<Text> = [
    "I'll list them by",
    "Message",
    "Your name and mailing address",
    "Packets",
    "Note",
  ]
  choices.filter(it => tab.count(choice(it)) > 0 and tab.is_checked(choice(it)))
    + fields.filter(it => tab.count(role(:field, it)) > 0).map(it => tab.value(it))
}

test "an open form keeps its answers, whatever happens meanwhile" with scenarios, test_tabs {
  set_time_limit(3m)
  var changes = List.filled_by(2 * Change.all.size, step => Change.all[step / 2])
  var dice = random.new(each(1, 2, 3))
  dice.shuffle(edit changes)
  play(() => {
    (scene, form) = (Setting(each(1, 9)), each(Form.asking, :listing, :calling_off))
    tab = scene.bo.open_tab(
      if form is :calling_off { "/packets" } else { "/varieties/{scene.bean}" }
    )
    open(tab, form)
    opened_with = answers(tab)
    expect not opened_with.is_empty()
    for step, change in changes {
      scene.apply(step, change)
      expect answers(tab) == opened_with
    }
  })
}

type Editor = listing | request | address | variety

test "a form that edits something keeps what was typed, when that's saved elsewhere too"
    with scenarios, test_tabs {
  play(() => {
    (scene, editor) = (Setting(1), each(Editor.listing, :request, :address, :variety))
    (member, screen, button, field, typed) = match editor {
      :listing => ("bo", "/packets", "Edit your 2024 Kale", "Packets", "7")
      :request => ("bo", "/garden", "Change your request for Pea", "Message", "For my plot")
      :address => (
        "ann",
        "/garden",
        "Correct the address for your Kale",
        "Your name and mailing address",
        "1 Oak Lane",
      )
      :variety => ("admin", "/varieties/{scene.bean}", "Edit variety", "Scarce level", "7")
    }

    tab = signed_in(member).open_tab(screen)
    tab.click(button)
    tab.type(field, typed)
    match editor {
      :listing => recount_to(scene.bo, scene.kales, 3)
      :request => {
        was = copy request_of(scene.bo, scene.request).terms
        _ = scene.bo.send(Server.asking.change(scene.request, Edit.of(was, Terms {
          ..was,
          message: "For a friend",
        })))
      }
      :address => _ = scene.ann.send(
        correction(scene.ann.send(Server.asking.mine())[0].id, "7 Elm Row", "2 Ash Walk")
      )
      :variety => set_level(scene.bean, 3)
    }

    wait(10s)
    expect tab.value(field) == typed
  })
}

test "a form that's opened again suggests what's right by then" with scenarios, test_tabs {
  play(() => {
    scene = Setting(1)
    (form, change, expected) = each<(Form, Change, Text)>(
      (:asking, :level_moves, "save_seed"),
      (:listing, :promise_begins, "home_saved"),
    )
    tab = scene.bo.open_tab("/varieties/{scene.bean}")
    open(tab, form)
    scene.apply(0, change)
    tab.click("Cancel")
    open(tab, form)
    expect answers(tab)[0] == expected
  })
}

test "a choice that's no longer offered isn't swapped for another" with scenarios, test_tabs {
  play(() => {
    scene = Setting(1)
    tab = scene.bo.open_tab("/packets")
    open(tab, :calling_off)
    tab.click("Yes, put it back on its listing")
    scene.apply(0, :listing_fills)
    expect answers(tab).is_empty() and tab.has_text(css("dialog"), "The packet can't go back.")
    tab.click("Call it off")
    expect scene.bo.send(Server.inbox.gifts())[0].status is :given
  })
}

test "the form that lists packets waits for the promises that its suggestion depends on"
    with scenarios, test_tabs {
  play(() => {
    bo = joined("bo")
    _ = owe(bo, joined("ann"), add_variety("Bean", 1), "2027-12-31")
    tab = bo.open_tab("/")
    tab.set_network(:late_reply(5s), only: "/_calls/promises/mine")
    tab.click("My packets")
    tab.type("List packets of", "bean")
    tab.press("enter")
    wait(10s)
    expect tab.is_checked("I saved it myself")
  })
}
