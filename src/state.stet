// The stored data, and the rules that it follows. A crew is one account, so a crew's id is a
// member's id.
import server/saved_state { Tx }
import server/store
import ./bilinear { Threshold }
import ./grid { Transform }

pub type Name = Text where 1 <= it.char_count() <= 100

// A common grid. `crew` created it, and any crew that is given its id may fly for it.
pub data Project { crew: Text, name: Name, transform: Transform, threshold: Threshold }

pub data ProjectIndexes { crew: store.Index<Text> }

pub ProjectIndexes is store.Indexes<Text, Project> {
  fn add_keys(edit self, _id: Text, project: Project) { @crew.add(project.crew) }
}

pub type State {
  pub projects: store.Table<Text, Project, store.InMemory, ProjectIndexes> = store.Table(),
}

pub State is store.Tables

pub const database = saved_state.Database<State>.new()

const max_projects_per_crew = 1000

pub State is saved_state.Stored {
  keeps_members = true

  // This runs after every change, whichever route or job made it. If a rule is broken, nothing is
  // saved. A rule with a message is one that a request may break, and gets 409.
  fn rules(before: State, after: State, edit tx: Tx) {
    State { projects: _ } = after  // A new table won't compile until it's listed here.
    guard_projects(before, after, edit tx)
  }
}

fn guard_projects(before: State, after: State, edit tx: Tx) {
  // Results from before and after a change of grid wouldn't line up.
  are_fixed = after.projects.all_old_rows(before.projects, _ => false)
  tx.guard_rule("a project is never changed or removed", are_fixed)

  are_own = after.projects.all_new_values(before.projects, it => it.crew, id => id == tx.user_id)
  tx.guard_rule("a project belongs to the crew that created it", are_own)

  tx.guard_rule(
    "a crew has at most 1,000 projects",
    after.projects.count_by(it => it.crew, tx.user_id) <= max_projects_per_crew,
    message: "Your crew has too many projects.",
  )
}
