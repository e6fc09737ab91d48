// The stored data, and the rules that it follows. A crew is one account, so a crew's id is a
// member's id.
import server/api_keys
import server/private_rows { Private }
import server/saved_state { Tx }
import server/store
import ./bilinear { Threshold }
import ./grid { Transform }

pub type Name = Text where 1 <= it.char_count() <= 100

// A common grid. `crew` created it, and any crew that is given its id may fly for it.
pub data Project { crew: Text, name: Name, transform: Transform, threshold: Threshold }

pub data ProjectIndexes { crew: store.Index<Text> }

pub ProjectIndexes is store.Indexes<Text, Project> {
  fn add_keys(edit self, _id: Text, project: Project) { @crew.add(project.crew) }
}

pub data Flight { name: Name, project: Text, drone: Text, started_at: Moment }

// A `Private` row belongs to a crew, and can only be looked into through access.stet.
pub type State {
  pub projects: store.Table<Text, Project, store.InMemory, ProjectIndexes> = store.Table(),
  pub flights: store.Table<(Text, Text), Private<Flight>> = store.Table(),  // by crew and id
}

pub State is store.Tables

pub const database = saved_state.Database<State>.new()

const max_projects_per_crew = 1000
const max_flights_per_crew = 100_000

pub State is saved_state.Stored {
  keeps_members = true

  // This runs after every change, whichever route or job made it. If a rule is broken, nothing is
  // saved. A rule with a message is one that a request may break, and gets 409.
  fn rules(before: State, after: State, edit tx: Tx) {
    State { projects: _, flights: _ } = after  // A new table won't compile until it's listed here.
    guard_projects(before, after, edit tx)
    guard_flights(before, after, edit tx)
    guard_uploaders(before, after, edit tx)
  }
}

fn guard_projects(before: State, after: State, edit tx: Tx) {
  // Results from before and after a change of grid wouldn't line up.
  are_fixed = after.projects.all_old_rows(before.projects, _ => false)
  tx.guard_rule("a project is never changed or removed", are_fixed)

  are_own = after.projects.all_new_values(before.projects, it => it.crew, id => id == tx.user_id)
  tx.guard_rule("a project belongs to the crew that created it", are_own)

  tx.guard_rule(
    "a crew has at most 1,000 projects",
    after.projects.count_by(it => it.crew, tx.user_id) <= max_projects_per_crew,
    message: "Your crew has too many projects.",
  )
}

fn guard_flights(before: State, after: State, edit tx: Tx) {
  guard_crew_rows(before.flights, after.flights, key => key.0, edit tx)

  within_limit = after.flights.all_changes(before.flights, ((crew, _), _, _) => {
    after.flights.count_under(crew) <= max_flights_per_crew
  })

  tx.guard_rule(
    "a crew has at most 100,000 flights",
    within_limit,
    message: "Your crew has too many flights.",
  )
}

// The rules for every table of `Private` rows. `crew_in` finds the crew in a row's key.
fn guard_crew_rows<K: store.SavedKey, V: Copy + Owned + Equal>(
  before: store.Table<K, Private<V>>,
  after: store.Table<K, Private<V>>,
  crew_in: fn(K) -> Text,
  edit tx: Tx,
) {
  are_fixed = after.all_changes(before, (_, old_row, new_row) => old_row is none or new_row is none)
  tx.guard_rule("what a crew has stored is never altered", are_fixed)

  removed_by_owner = after.all_old_rows(before, row => row.owner == tx.user_id)
  tx.guard_rule("only a crew removes what it has stored", removed_by_owner)

  have_true_owner =
    after.all_changes(before, (key, _, row) => row is none or row?.owner == crew_in(key))
  tx.guard_rule("a row is stored under the crew that owns it", have_true_owner)
}

fn guard_uploaders(before: State, after: State, edit tx: Tx) {
  by_own_drone = after.flights.all_changes(before.flights, ((crew, _), _, row) => {
    row is none or is_by_drone_of(tx, crew)
  })

  tx.guard_rule("only a crew's drones upload for it", by_own_drone)
}

fn is_by_drone_of(tx: Tx, crew: Str) -> Bool {
  key_id = tx.user_id.strip_prefix("key:") else return false
  api_keys.list(tx.members, :team(crew)).any(key => key.id == key_id)
}
