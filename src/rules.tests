// These tests break each rule on purpose. The mutations never do, so nothing else would notice if a
// rule were weakened or removed.
import server/saved_state
import ./roles { Role }
import ./rows { Listing, Variety }
import ./stock

const bean = Variety {
  name: "Lazy Wife",
  crop: :bean,
  last_sold: 2011,
  description: "",
  saving_tips: "",
  scarce_level: 3,
}

fn beans(owner_id: Str, packets: Int) -> Listing {
  Listing { owner_id, variety_id: "bean", packets, source: :company, year: 1969, note: "" }
}

// Ann has listed three packets of the bean, which is its scarce level.
fn sample() -> State {
  var db = State {}
  db.varieties.insert("bean", bean)
  stock.add_listing(edit db, "anns", beans("ann", 3))
  db
}

// Returns the name of the rule that stops `user_id` from making this edit to the sample, or "" if
// none does. Cora is a curator, and everyone else is a member.
fn broken_by(user_id: Str, make_edit: fn(edit State)) -> Text {
  role: Role = if user_id == "cora" { :curator } else { :member }
  before = sample()
  var after = copy before, tx = saved_state.fake_tx(user_id, Moment.epoch(), role.rank())
  make_edit(edit after)
  saved_state.run_rules(before, after, edit tx)
  if tx.broken_rule is some(rule) { "{rule.text()}" } else { "" }
}

test "only a curator can set someone else's name" {
  expect broken_by(each("ann", "cora"), db => db.names.put("ann", "Ann")) == ""
  expect broken_by("bo", db => db.names.put("ann", "Ann")).contains("someone else's name")
}

test "only a curator can change the catalog or a scarce level" {
  lowered = Variety { ..bean, scarce_level: 1 }
  expect broken_by("cora", db => db.varieties.put("bean", lowered)) == ""
  expect broken_by("ann", db => db.varieties.put("bean", lowered)).contains("the catalog")
  expect broken_by("ann", db => db.varieties.remove("bean")).contains("change the catalog")
}

test "only its owner can add or change a listing" {
  rule = "only its owner can add or change a listing"
  other = each("bo", "cora")
  expect broken_by("ann", db => stock.replace_listing(edit db, "anns", beans("ann", 9))) == ""
  expect broken_by(other, db => stock.replace_listing(edit db, "anns", beans("ann", 9))) == rule
  expect broken_by(other, db => stock.replace_listing(edit db, "anns", beans(other, 3))) == rule
  expect broken_by(other, db => stock.add_listing(edit db, "more", beans("ann", 1))) == rule
  expect broken_by("bo", db => stock.remove_listing(edit db, "anns")) == rule
  expect broken_by("cora", db => stock.remove_listing(edit db, "anns")) == ""
}

test "a variety's total is the sum of its listings" {
  expect broken_by("ann", db => db.totals.put("bean", 4)).contains("the sum")
  expect broken_by("ann", db => db.listings.remove("anns")).contains("the sum")
}

test "a variety that has been listed is in the catalog" {
  stray = Listing { ..beans("ann", 1), variety_id: "unknown" }
  expect broken_by("ann", db => stock.add_listing(edit db, "more", stray))
    .contains("in the catalog")
  expect broken_by("cora", db => db.varieties.remove("bean")).contains("in the catalog")
}
