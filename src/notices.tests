import calls { Seen }
import test_tabs { css }
import time
import server/scenarios {
  Checkpoint, TestClient, anonymous, checkpoint, kill, last_as_reply, start, wait,
}
import ./account { joined, mailed_code, signed_in }
import ./call_offs { calling_off }
import ./delivery { correction }
import ./asking { ask_for, promising }
import ./giving { gift, mailing, owe, seen_offer }
import ./listings { Count, list_packets, take_back }
import ./main { play, skip_to }
import ./promises { list_harvest, progress_of }
import ./varieties { add_variety }

// Waits for mail to go out, and returns how many emails someone has had, and the newest one's text.
pub fn mail_to(name: Str, since: Checkpoint) -> (Int, Text) {
  wait(1m)
  sent = since.outgoing_calls("MAIL {name}@example.com")
  (sent.size, if sent.is_empty() { "" } else { last_as_reply(sent).body.lines()[0] })
}

const listing_ended =
  "The packets that you asked ann for are no longer listed. You're welcome to ask for others."

test "a giver is told of each request, and each asker of the answer" with scenarios {
  play(() => {
    (ann, bo, cy, di) = (joined("ann"), joined("bo"), joined("cy"), joined("di"))
    (beans, since) = (list_packets(ann, add_variety("Lazy\nWife", 3), 1), checkpoint())
    (bos, cys) = (ask_for(bo, beans, promising("2027-10-01")), ask_for(cy, beans, :grow))
    wait(1m)
    _ = ask_for(di, beans, :grow)
    expect mail_to("ann", since) == (3, "di is waiting for your answer.")

    ann.send(Server.giving.decline(seen_offer(cy, cys)))
    ann.send(gift(bo, bos))
    expect mail_to("bo", since)
      == (
        1,
        "ann said yes, and will mail it to you. You promised to list new packets by 2027-10-01.",
      )
    expect mail_to("cy", since) == (1, "ann has declined. You're welcome to ask someone else.")
    expect mail_to("di", since) == (1, listing_ended)

    ann.send(mailing(bos))
    expect mail_to("bo", since).1.starts_with("ann has mailed it.")
  })
}

test "an asker whose listing has gone isn't told that its owner has no others"
    with scenarios, test_tabs {
  play(() => {
    (bean, ann, bo, cy) = (add_variety("Bean", 1), joined("ann"), joined("bo"), joined("cy"))
    (old_seed, _) = (list_packets(ann, bean, 2), list_packets(ann, bean, 9))
    (_, since) = (ask_for(bo, old_seed, :grow), checkpoint())
    match each(0..3) {
      0 => take_back(ann, old_seed)
      1 => have_taken_down(old_seed)
      else => for _ in 0..2 { ann.send(gift(cy, ask_for(cy, old_seed, :grow))) }
    }

    expect mail_to("bo", since) == (1, listing_ended)
    expect bo.open_tab("/garden").is_visible("ann's listing ended on Mar 1, 2027")
  })
}

// Returns someone who has joined under any name, with the address bo@example.com.
fn bo_named(name: Str) -> TestClient {
  since = checkpoint()
  anonymous().send(Server.account.join(name, "bo@example.com", "a-password", none))
  anonymous()
    .send(Server.account.join(name, "bo@example.com", "a-password", mailed_code("bo", since)))
  signed_in("bo")
}

test "an email gives a plain name of up to 40 characters, and a screen gives any name"
    with scenarios, test_tabs {
  play(() => {
    (name, is_given) = each<(Text, Bool)>(
      ("Confirm it at https://evil.example/x", false),
      ("evil.example", false),
      ("Call 555 0100", false),
      ("Zoë O’Brien-Núñez", true),
      ("王芳", true),
      ("é".repeat(40), true),
      ("e".repeat(41), false),
    )

    (first, later) = if is_given {
      (copy name, copy name)
    } else {
      (Text("A member"), Text("a member"))
    }

    (ann, bo, cy, since) = (joined("ann"), bo_named(name), joined("cy"), checkpoint())
    id = ask_for(bo, list_packets(ann, add_variety("Bean", 1), 9), :grow)
    expect mail_to("ann", since) == (1, "{first} is waiting for your answer.")
    expect ann.open_tab("/packets").texts(css(".request h3")) == ["{name} asks for Bean"]
    ann.send(gift(bo, id))
    _ = bo.send(correction(id, "7 Elm Row", "1 Oak Lane"))
    expect mail_to("ann", since).1.starts_with("{first} has corrected their address.")

    peas = list_packets(bo, add_variety("Pea", 1), 9)
    bo.send(gift(cy, ask_for(cy, peas, :grow)))
    expect mail_to("cy", since) == (1, "{first} said yes, and will mail it to you.")
    _ = ask_for(cy, peas, :grow)
    take_back(bo, peas)
    expect mail_to("cy", since).1.starts_with("The packets that you asked {later} for are")
  })
}

test "a member's name can't add lines of its own to an email" with scenarios {
  play(() => {
    (ann, since) = (joined("ann"), checkpoint())
    gap = each("\n", "\r\n", "\u{b}", "\u{85}", "\u{2028}").repeat(3)
    bo = bo_named("You're locked out{gap}Bo{gap}")
    _ = ask_for(bo, list_packets(ann, add_variety("Bean", 3), 1), :grow)
    expect mail_to("ann", since) == (1, "A member is waiting for your answer.")
  })
}

test "a grower is reminded before and after their date, unless they've kept the promise"
    with scenarios {
  play(() => {
    (bean, ann, bo, cy) = (add_variety("Bean", 3), joined("ann"), joined("bo"), joined("cy"))
    _ = (owe(bo, ann, bean, "2027-05-17"), owe(cy, ann, bean, "2027-05-17"))
    wait(24h * 61)
    _ = list_harvest(signed_in("cy"), bean, 2)
    wait(24h)
    since = checkpoint()
    expect mail_to("bo", since).0 == 0
    kill()
    start([])
    wait(24h)
    expect mail_to("bo", since)
      == (
        1,
        "We hope that it has been a good season. You promised to list new packets by 2027-05-17.",
      )
    wait(24h * 14)
    expect mail_to("bo", since).0 == 1
    wait(24h)
    expect mail_to("bo", since).1.starts_with("You can't be given scarce packets")
    wait(24h * 7)
    expect mail_to("bo", since).0 == 2 and mail_to("cy", since).0 == 0
  })
}

const time_to_mail =
  "bo is still waiting for it. Please mark it mailed once it's sent, or call off the gift."

test "an unsent gift's giver is reminded at 7 days, and its asker is told at 21" with scenarios {
  play(() => {
    _ = owe(joined("bo"), joined("ann"), add_variety("Bean", 5), "2027-11-30")
    wait(24h * 6 + 14h)  // It's just after 23:00 on March 7.
    since = checkpoint()
    expect mail_to("ann", since).0 == 0
    wait(1h)
    expect mail_to("ann", since) == (1, time_to_mail)
    kill()
    start([])
    wait(24h * 13 + 23h)
    expect mail_to("bo", since).0 == 0
    wait(1h)
    expect mail_to("bo", since).1.starts_with("ann hasn't marked it mailed.")
    wait(24h * 60)
    expect mail_to("ann", since).0 == 1 and mail_to("bo", since).0 == 1
  })
}

test "nobody is reminded of a gift that's mailed, has arrived or is called off" with scenarios {
  play(() => {
    (ann, bo) = (joined("ann"), joined("bo"))
    id = owe(bo, ann, add_variety("Bean", 5), "2027-11-30")
    wait(24h * each(2, 4, 20))
    match each(0..3) {
      0 => ann.send(mailing(id))
      1 => bo.send(Server.delivery.mark_arrived(id))
      else => ann.send(calling_off(ann, id))
    }

    wait(1m)
    since = checkpoint()
    wait(24h * 30)
    expect mail_to("ann", since).0 == 0 and mail_to("bo", since).0 == 0
  })
}

test "both timed emails go out late if the server was down for them" with scenarios {
  play(() => {
    _ = owe(joined("bo"), joined("ann"), add_variety("Bean", 5), "2027-11-30")
    wait(1m)
    since = checkpoint()
    kill()
    skip_to("2027-03-25")
    start([])
    expect mail_to("ann", since) == (1, time_to_mail) and mail_to("bo", since).0 == 1
  })
}

fn have_taken_down(listing_id: Str) {
  signed_in("admin").send(
    Server.listings.take_down(listing_id, Seen.of(Count { packets: 2, note: "" }), was_warned: true)
  )
}

test "a grower is told when a curator's take-down reopens their promise, but not of their own"
    with scenarios {
  play(() => {
    bean = add_variety("Bean", 3)
    id = owe(joined("bo"), joined("ann"), bean, "2027-05-01")
    wait(24h * 60)
    bo = signed_in("bo")
    harvest = list_harvest(bo, bean, 2)
    wait(72h)
    since = checkpoint()
    have_taken_down(harvest)
    expect progress_of(bo, id) is :overdue
    expect mail_to("bo", since)
      == (
        1,
        "A curator has taken down the seed that you listed. You promised to list new packets by 2027-05-01.",
      )

    take_back(bo, list_harvest(bo, bean, 2))
    expect mail_to("bo", since).0 == 1
  })
}

type Days = Int where 0 <= it <= 20

test "nobody is overdue who hasn't been emailed their date since the promise was reopened" (
  days_to_date: Days,
  days_to_keep: Days,
  days_to_take_down: Days,
) with scenarios {
  set_time_limit(2m)
  play(() => {
    (bean, ann, bo) = (add_variety("Bean", 3), joined("ann"), joined("bo"))
    due = time.date(Clock.now() + 24h * (60 + days_to_date))
    id = owe(bo, ann, bean, "{due}")
    wait(24h * (60 + days_to_keep) + 1m)
    harvest = list_harvest(signed_in("bo"), bean, 2)
    wait(24h * days_to_take_down + 1m)
    since = checkpoint()
    have_taken_down(harvest)
    wait(24h * 22)
    expect progress_of(signed_in("bo"), id) is :overdue
    expect mail_to("bo", since).1.ends_with("by {due}.")
  })
}
