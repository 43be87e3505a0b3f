// What every change to the saved data has to satisfy. Each function compares the State before a
// change with the one after it, and `State.rules` gives it a name and enforces it.
import ./state { State }

// Whoever is making the change.
pub data Actor { id: Text, is_curator: Bool }

pub fn curators_keep_catalog(before: State, after: State, actor: Actor) -> Bool {
  actor.is_curator or after.varieties.all_changes(before.varieties, (_, _, _) => false)
}
