// The catalog of varieties that the company no longer sells. Curators keep it, and every member may
// read it.
import calls { Edit, Seen }
import time
import unicode
import server/backend { Staff, Tx, User }
import ../share/crops { Crop }
import ../share/scarcity { ScarceLevel, Supply }
import ./access
import ./rows { Paragraph, Variety, VarietyName, Year }
import ./state { State }
import ./stock

// What a curator fills in.
pub data Details {
  name: VarietyName,
  crop: Crop = :tomato,
  last_sold: Year,
  description: Paragraph = "",
  saving_tips: Paragraph = "",
  scarce_level: ScarceLevel = 5,
}

fn Details.new(variety: Variety) -> Details {
  Variety { name, crop, last_sold, description, saving_tips, scarce_level } = variety
  Details { name, crop, last_sold, description, saving_tips, scarce_level }
}

pub data Summary {
  key id: Text,
  name: Text,
  crop: Crop,
  last_sold: Int,
  scarce_level: ScarceLevel,
  packets_left: Int,
  supply: Supply,
  open_promises: Int,
}

export query catalog(_user: User, db: State) -> List<Summary> {
  summaries = db.varieties.all().keys().map(id => summary(db, id))
  summaries.sorted_by(variety => unicode.name_key(variety.name))
}

pub fn summary(db: State, id: Str) -> Summary {
  Variety { name, crop, last_sold, scarce_level, .. } = access.variety(db, id)
  packets_left = stock.packets_left(db, id)
  supply = scarcity.supply(packets_left, scarce_level)
  open_promises = db.promises.count_by(it => it.open_for, id)
  Summary { id, name, crop, last_sold, scarce_level, packets_left, supply, open_promises }
}

pub data Profile { summary: Summary, details: Details, may_edit: Bool, may_remove: Bool }

export query profile(user: User, db: State, id: Text) -> Profile {
  Profile {
    summary: summary(db, id),
    details: Details(access.variety(db, id)),
    may_edit: access.is_curator(user),
    may_remove: access.is_curator(user) and not db.totals.has(id),
  }
}

export mutation add(_: Staff, edit db: State, edit tx: Tx, details: Details) -> Text {
  id = tx.new_id()
  db.varieties.insert(id, checked(db, id, details, tx.now))
  id
}

export mutation update(
  _: Staff,
  edit db: State,
  edit tx: Tx,
  id: Text,
  change: Edit<Details>,
) -> Details {
  details = change.over(Details(access.variety(db, id)))
  db.varieties.put(id, checked(db, id, details, tx.now))
  details
}

export mutation remove(_: Staff, edit db: State, id: Text, seen: Seen<Details>) {
  seen.check_unchanged(Details(access.variety(db, id)))
  if db.totals.has(id) {
    fail calls.invalid("Members have listed this variety, so it has to stay in the catalog.")
  }

  db.varieties.remove(id)
}

// Returns the row to save under `id`, or refuses details that can't be right.
fn checked(db: State, id: Str, details: Details, now: Moment) -> Variety {
  Details { name, crop, last_sold, description, saving_tips, scarce_level } = details
  if last_sold > time.date(now).year {
    fail calls.invalid("That year hasn't come yet.", field: "last_sold")
  }

  variety = Variety { name, crop, last_sold, description, saving_tips, scarce_level }
  if db.varieties.find(it => it.identity, variety.identity()) is some((other, _)) and other != id {
    fail calls.invalid("That variety is already in the catalog.", field: "name")
  }

  variety
}
