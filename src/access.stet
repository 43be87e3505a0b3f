// Who may see and do what. Queries and mutations get their rows from these functions, and don't
// test the user themselves.
import calls
import server/backend { User }
import ./roles { Role }
import ./rows { Variety }
import ./state { State }

pub fn is_curator(user: User) -> Bool { user.role >= Role.curator.rank() }

// Every member may read every variety.
pub fn variety(db: State, id: Str) -> Variety {
  db.varieties.get(id) else fail calls.not_found("That variety isn't in the catalog.")
}
