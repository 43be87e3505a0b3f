// These tests break each rule on purpose. The mutations never do, so nothing else would notice if a
// rule were weakened or removed.
import server/saved_state
import ./roles { Role }
import ./rows { Variety }

const bean = Variety {
  name: "Lazy Wife",
  crop: :bean,
  last_sold: 2011,
  description: "",
  saving_tips: "",
  scarce_level: 3,
}

fn sample() -> State {
  var db = State {}
  db.varieties.insert("bean", bean)
  db
}

// Returns the name of the rule that stops `user_id` from making this edit to the sample, or "" if
// none does. Cora is a curator, and everyone else is a member.
fn broken_by(user_id: Str, make_edit: fn(edit State)) -> Text {
  role: Role = if user_id == "cora" { :curator } else { :member }
  before = sample()
  var after = copy before, tx = saved_state.fake_tx(user_id, Moment.epoch(), role.rank())
  make_edit(edit after)
  saved_state.run_rules(before, after, edit tx)
  if tx.broken_rule is some(rule) { "{rule.text()}" } else { "" }
}

test "only a curator can set someone else's name" {
  expect broken_by(each("ann", "cora"), db => db.names.put("ann", "Ann")) == ""
  expect broken_by("bo", db => db.names.put("ann", "Ann")).contains("someone else's name")
}

test "only a curator can change the catalog or a scarce level" {
  lowered = Variety { ..bean, scarce_level: 1 }
  expect broken_by("cora", db => db.varieties.put("bean", lowered)) == ""
  expect broken_by("ann", db => db.varieties.put("bean", lowered)).contains("the catalog")
  expect broken_by("ann", db => db.varieties.remove("bean")).contains("the catalog")
}
