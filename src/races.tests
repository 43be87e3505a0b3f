// A gift or a call-off, and another change that bears on it, sent at the same moment. Either may
// come first, and the outcome has to be exactly what that order gives. A scene's simulation tries
// only a dozen orders by itself, so each test takes a seed, which has it run again in other orders.
import calls { Edit, ExportCall, Seen }
import sim
import tasks
import server/scenarios { Reply, TestClient, checkpoint, kill, start, wait }
import ./account { joined, signed_in }
import ./asking { ask_for, promising, request_of }
import ./call_offs { calling_off }
import ./delivery { correction, give_to }
import ./giving { gift, mailing, owe }
import ./handouts { handout }
import ./history
import ./listings { Count, NewListing, count_of, list_packets }
import ./main { play, skip_to }
import ./people { invited }
import ./promises { grown_by_bo, list_harvest, progress_of }
import ./varieties { Details, add_variety, set_level, summary_of }
import ./records { Progress }
import ./rows { Status }

// Ann is about to give one of her two packets to Cy, simply to grow. Bo has listed two as well.
data Setting {
  ann: TestClient,
  bo: TestClient,
  cy: TestClient,
  bo_id: Text,
  bean: Text,
  anns: Text,
  bos: Text,
  request: Text,
}

fn Setting.new(scarce_level: Int) -> Setting {
  (bean, ann, (bo, bo_id), cy) =
    (add_variety("Bean", scarce_level), joined("ann"), invited("bo"), joined("cy"))
  (anns, bos) = (list_packets(ann, bean, 2), list_packets(bo, bean, 2))
  request = ask_for(cy, anns, :grow)
  Setting { ann, bo, cy, bo_id, bean, anns, bos, request }
}

// Returns the replies to Ann's gift and to the rival call.
fn Setting.race<T: Owned>(self, rival: TestClient, call: ExportCall<T>) -> (Reply, Reply) {
  giving = gift(@cy, @request)
  simulate(only: [], () => tasks.all(() => @ann.post_call(giving), () => rival.post_call(call)))
}

// What became of the request, and each total that the history has had since the four were listed.
fn Setting.outcome(self) -> (Status, List<Int>) {
  totals = @ann.send(Server.history.of_variety(@bean)).movements.map(movement => movement.total)
  expect totals.last() == summary_of(@ann, @bean).packets_left
  (request_of(@cy, @request).status, totals[2..])
}

const two = Count { packets: 2, note: "" }

fn recount(id: Str, packets: Int) -> ExportCall<Count> {
  Server.listings.recount(id, Edit.of(two, Count { ..two, packets }))
}

test "a gift races another member's recount, which leaves none to spare" (_seed: sim.Seed)
    with scenarios {
  play(() => {
    scene = Setting(3)
    (given, recounted) = scene.race(scene.bo, recount(scene.bos, 1))
    expect recounted.status() == 200
    if given.status() == 200 {
      expect scene.outcome() == (:given, [3, 2])
    } else {
      expect given.contains("hasn't promised seed") and scene.outcome() == (:waiting, [3])
    }
  })
}

test "a gift races another member's recount, which adds one to spare" (_seed: sim.Seed)
    with scenarios {
  play(() => {
    scene = Setting(4)
    (given, recounted) = scene.race(scene.bo, recount(scene.bos, 3))
    expect recounted.status() == 200
    if given.status() == 200 {
      expect scene.outcome() == (:given, [5, 4])
    } else {
      expect given.contains("hasn't promised seed") and scene.outcome() == (:waiting, [5])
    }
  })
}

type Removal = by_owner | by_curator | by_disabling

test "a gift races the removal of another member's packets" (_seed: sim.Seed) with scenarios {
  play(() => {
    scene = Setting(3)
    taking_down = Server.listings.take_down(scene.bos, Seen.of(two))
    (given, removed) = match each(Removal.by_owner, :by_curator, :by_disabling) {
      :by_owner => scene.race(scene.bo, taking_down)
      :by_curator => scene.race(signed_in("admin"), taking_down)
      :by_disabling => scene.race(signed_in("admin"), Server.people.set_disabled(scene.bo_id, true))
    }

    expect removed.status() == 200
    if given.status() == 200 {
      expect scene.outcome() == (:given, [3, 1])
    } else {
      expect given.contains("hasn't promised seed") and scene.outcome() == (:waiting, [2])
    }
  })
}

test "a gift races a curator who takes down the giver's own packets" (_seed: sim.Seed)
    with scenarios {
  play(() => {
    scene = Setting(3)
    (given, removed) =
      scene.race(signed_in("admin"), Server.listings.take_down(scene.anns, Seen.of(two)))
    if given.status() == 200 {
      expect removed.contains("changed_elsewhere") and scene.outcome() == (:given, [3])
    } else {
      expect removed.status() == 200 and given.contains("no longer listed")
      expect scene.outcome() == (:lapsed, [2])
    }
  })
}

// A level leaves no mark in the history. So the curator looks at the total once the level is saved,
// and if the packet is still there, the gift has to go by the new level.
test "a gift races a curator's change of level" (_seed: sim.Seed) with scenarios {
  play(() => {
    (old_level, new_level) = each((3, 4), (4, 3))
    (scene, admin) = (Setting(old_level), signed_in("admin"))
    was = copy admin.send(Server.varieties.profile(scene.bean)).details
    changing =
      Server.varieties.update(scene.bean, Edit.of(was, Details { ..was, scarce_level: new_level }))
    giving = gift(scene.cy, scene.request)
    (given, left_after_change) = simulate(
      only: [],
      () => tasks.all(
        () => scene.ann.post_call(giving),
        () => {
          _ = admin.send(changing)
          summary_of(admin, scene.bean).packets_left
        },
      ),
    )

    expect summary_of(admin, scene.bean).scarce_level == new_level
    if given.status() == 200 {
      expect scene.outcome() == (:given, [3])
      expect new_level == 3 or left_after_change == 3
    } else {
      expect given.contains("below its scarce level of 4") and scene.outcome() == (:waiting, [])
    }
  })
}

test "a gift of returned seed races its take-down, and the promise stays kept only if it's given" (
  _seed: sim.Seed,
) with scenarios {
  play(() => {
    bean = add_variety("Bean", 1)
    ((promise, ann, bo), admin) = (grown_by_bo(bean), signed_in("admin"))
    harvest = list_harvest(bo, bean, 2)
    giving = gift(ann, ask_for(ann, harvest, :grow))
    disabling = Server.people.set_disabled(people.id_of(admin, "bo"), true)
    (given, _) =
      simulate(only: [], () => tasks.all(() => bo.post_call(giving), () => admin.send(disabling)))
    entry = copy admin.send(Server.promises.everyones())[0].entry
    expect entry.id == promise and summary_of(ann, bean).packets_left == 0
    status = ann.send(Server.asking.mine())[0].status
    if given.status() == 200 {
      expect (status, entry.progress) == (:given, :kept)
    } else {
      expect (status, entry.progress) == (:lapsed, :growing)
    }
  })
}

test "a take-down with no warning races a call-off, and goes ahead only if it's first" (
  _seed: sim.Seed,
) with scenarios {
  play(() => {
    bean = add_variety("Bean", 1)
    (promise, ann, bo) = grown_by_bo(bean)
    harvest = list_harvest(bo, bean, 3)
    id = give_to(ann, bo, harvest)
    skip_to("2027-05-21")
    (taking_down, since) = (Server.listings.take_down(harvest, Seen.of(two)), checkpoint())
    (is_taken_down, is_called_off) = race(bo, taking_down, ann, Server.call_offs.by_asker(id))
    expect is_called_off

    // If the call-off comes second, it's what reopens the promise, and Bo is emailed that.
    expect (progress_of(bo, promise), summary_of(bo, bean).packets_left)
      == if is_taken_down { (:growing, 0) } else { (:kept, 2) }
    wait(1m)
    emails = since.outgoing_calls("MAIL bo@example.com")
    expect emails.any(it => it.body.contains("so it no longer counts")) == is_taken_down
  })
}

test "a scarce gift races the take-down of the seed that cleared its asker's record" (
  _seed: sim.Seed,
) with scenarios {
  play(() => {
    bean = add_variety("Bean", 9)
    promise = owe(joined("bo"), joined("ann"), bean, "2027-04-30")
    skip_to("2027-05-01")
    (ann, bo) = (signed_in("ann"), signed_in("bo"))
    harvest = list_harvest(bo, bean, 2)
    giving = gift(bo, ask_for(bo, list_packets(ann, bean, 5), promising("2027-10-01")))
    taking_back = Server.listings.take_down(harvest, Seen.of(two), was_warned: true)
    (given, _) =
      simulate(only: [], () => tasks.all(() => ann.post_call(giving), () => bo.send(taking_back)))
    totals = bo.send(Server.history.of_variety(bean)).movements.map(movement => movement.total)
    expect progress_of(bo, promise) is :overdue
    if given.status() == 200 {
      expect totals == [1, 0, 2, 7, 6, 4]
    } else {
      expect given.contains("has an overdue promise") and totals == [1, 0, 2, 7, 5]
    }
  })
}

test "a member who lists packets just as they're disabled leaves none listed" (_seed: sim.Seed)
    with scenarios {
  play(() => {
    (bean, (bo, bo_id), admin) = (add_variety("Bean", 3), invited("bo"), signed_in("admin"))
    listing = Server.listings.add(bean, NewListing { packets: 5, source: :company, year: 2024 })
    disabling = Server.people.set_disabled(bo_id, true)
    simulate(only: [], () => {
      (listed, disabled) = tasks.all(() => bo.post_call(listing), () => admin.post_call(disabling))
      totals = admin.send(Server.history.of_variety(bean)).movements.map(it => it.total)
      expect disabled.status() == 200
      expect if listed.status() == 200 {
        totals == [5, 0]
      } else {
        listed.status() == 401 and totals.is_empty()
      }
    })
  })
}

// ## An unsent gift

// Ann gave Bo one of her three packets 21 days ago.
data UnsentGift { ann: TestClient, bo: TestClient, bean: Text, anns: Text, id: Text }

fn UnsentGift.new() -> UnsentGift {
  (bean, ann, bo) = (add_variety("Bean", 5), joined("ann"), joined("bo"))
  anns = list_packets(ann, bean, 3)
  id = give_to(bo, ann, anns)
  skip_to("2027-03-22")
  UnsentGift { ann, bo, bean, anns, id }
}

// Returns whether each of the two calls was accepted.
fn race<A: Owned, B: Owned>(
  one: TestClient,
  first: ExportCall<A>,
  other: TestClient,
  second: ExportCall<B>,
) -> (Bool, Bool) {
  (a, b) =
    simulate(only: [], () => tasks.all(() => one.post_call(first), () => other.post_call(second)))
  expect a.status() < 500 and b.status() < 500
  (a.status() == 200, b.status() == 200)
}

fn UnsentGift.outcome(self) -> (Status, Progress, Int) {
  (request_of(@bo, @id).status, progress_of(@bo, @id), summary_of(@bo, @bean).packets_left)
}

test "a gift that's mailed just as its asker calls it off is one or the other" (_seed: sim.Seed)
    with scenarios {
  play(() => {
    scene = UnsentGift()
    (is_mailed, is_called_off) =
      race(scene.ann, mailing(scene.id), scene.bo, Server.call_offs.by_asker(scene.id))
    expect is_mailed != is_called_off
    expect scene.outcome()
      == if is_mailed { (:mailed, :growing, 2) } else { (:called_off(:by_asker), :called_off, 2) }
  })
}

test "a packet goes back only if its giver beats an arrival or another call-off" (_seed: sim.Seed)
    with scenarios {
  play(() => {
    scene = UnsentGift()
    putting_back = calling_off(scene.ann, scene.id, puts_back: true)
    (rival, call, otherwise) = each<(TestClient, ExportCall<()>, (Status, Progress, Int))>(
      (scene.bo, Server.delivery.mark_arrived(scene.id), (:arrived, :growing, 2)),
      (scene.bo, Server.call_offs.by_asker(scene.id), (:called_off(:by_asker), :called_off, 2)),
      (scene.ann, putting_back, (:called_off(:put_back), :called_off, 3)),
    )

    (is_back, has_rival_won) = race(scene.ann, putting_back, rival, call)
    expect is_back != has_rival_won
    expect scene.outcome()
      == if is_back { (:called_off(:put_back), :called_off, 3) } else { otherwise }
  })
}

test "a packet that's put back just as its giver is disabled isn't left listed" (_seed: sim.Seed)
    with scenarios {
  play(() => {
    (scene, admin) = (UnsentGift(), signed_in("admin"))
    for name in ["cy", "di"] { _ = give_to(joined(name), scene.ann, scene.anns) }
    disabling = Server.people.set_disabled(people.id_of(admin, "ann"), true)
    (is_back, is_disabled) =
      race(scene.ann, calling_off(scene.ann, scene.id, puts_back: true), admin, disabling)
    expect is_disabled
    expect scene.outcome()
      == if is_back { (:called_off(:put_back), :called_off, 0) } else { (:given, :growing, 0) }
  })
}

test "a gift is never marked mailed to an address that was corrected first" (_seed: sim.Seed)
    with scenarios {
  play(() => {
    scene = UnsentGift()
    (is_mailed, is_corrected) =
      race(scene.ann, mailing(scene.id), scene.bo, correction(scene.id, "7 Elm Row", "9 Oak Lane"))
    request = request_of(scene.bo, scene.id)
    expect is_mailed != is_corrected
    expect (request.status, copy request.terms.address)
      == if is_mailed { (:mailed, "7 Elm Row") } else { (:given, "9 Oak Lane") }
  })
}

test "a packet is put back once, even if the server crashes or its disk fails" with scenarios {
  play(() => {
    scene = UnsentGift()
    putting_back = calling_off(scene.ann, scene.id, puts_back: true)
    same_call = scene.ann.with_header("idempotency-key", "one-call-off")
    _ = simulate(() => same_call.post_call(putting_back))
    same_call.send(putting_back)
    kill()
    start([])
    expect scene.outcome() == (:called_off(:put_back), :called_off, 3)
  })
}

// ## Giving to everyone waiting

test "two confirmations at once give each asker one packet" (_seed: sim.Seed) with scenarios {
  play(() => {
    scene = handouts.Setting(10)
    _ = (scene.asker("bo"), scene.asker("cy"))
    giving = handout(scene.ann, scene.anns)
    given = simulate(only: [], () => tasks.map_index(2, _ => scene.ann.send(giving).given))
    expect given.sorted() == [0, 2] and scene.gift_totals() == [29, 28]
  })
}

test "two givers who both give to everyone at once share the packets that can be spared" (
  _seed: sim.Seed,
) with scenarios {
  play(() => {
    scene = handouts.Setting(10)
    set_level(scene.bean, 27)
    zeds = copy scene.zed.send(Server.listings.mine())[0].id
    _ = (scene.asker("bo"), scene.asker("cy"))
    for name in ["di", "ed"] { _ = ask_for(joined(name), zeds, :grow) }
    givers = [copy scene.ann, copy scene.zed]
    calls = [handout(scene.ann, scene.anns), handout(scene.zed, zeds)]
    given = simulate(only: [], () => tasks.map_index(2, i => givers[i].send(calls[i]).given))
    expect given.sorted() == [1, 2] and summary_of(scene.ann, scene.bean).packets_left == 27
  })
}

test "giving to everyone races a withdrawal, which frees that packet only if it's first" (
  _seed: sim.Seed,
) with scenarios {
  play(() => {
    scene = handouts.Setting(1)
    (bo, cy) = (scene.asker("bo"), scene.asker("cy"))
    giving = handout(scene.ann, scene.anns)
    (is_given, is_withdrawn) = race(scene.ann, giving, bo.client, Server.asking.withdraw(bo.id))
    expect is_given and scene.gift_totals() == [20]
    expect (bo.status(), cy.status())
      == if is_withdrawn { (:withdrawn, :given) } else { (:given, :lapsed) }
  })
}

test "everyone's gift is saved once or nobody's is, even if the server crashes or its disk fails"
    with scenarios {
  play(() => {
    scene = handouts.Setting(10)
    (_, cy) = (scene.asker("bo"), scene.asker("cy", purpose: promising("2027-11-30")))
    giving = handout(scene.ann, scene.anns)
    same_call = scene.ann.with_header("idempotency-key", "one-handout")
    _ = simulate(() => same_call.post_call(giving))
    expect scene.gift_totals().size is 0 | 2
    expect same_call.send(giving).given == 2
    kill()
    start([])
    expect scene.gift_totals() == [29, 28] and cy.client.send(Server.promises.mine()).size == 1
  })
}
