// These tests break each rule in `State.rules` on purpose. The routes never do, so nothing else
// would notice if a rule were weakened or removed.

// Returns the rule, if any, that stops `user_id` from making this edit to `sample_state()`.
fn broken_rule(user_id: Str, make_edit: fn(edit State)) -> Text? {
  before = sample_state()
  var after = copy before, tx = saved_state.fake_tx(user_id, Moment.epoch())
  make_edit(edit after)
  saved_state.run_rules(before, after, edit tx)
  tx.broken_rule.map(rule => "{rule.text()}")
}

fn sample_state() -> State {
  var state = State {}
  state.projects.put("quarry", project_of("ann"))
  state
}

fn project_of(crew: Str) -> Project {
  Project { crew, name: "Quarry", transform: [0.0, 1.0, 0.0, 0.0, 0.0, -1.0], threshold: 0.5 }
}

test "a project is never changed or removed" {
  rule = "a project is never changed or removed"
  stricter = Project { ..project_of("ann"), threshold: 1.0 }
  expect broken_rule("ann", state => state.projects.put("quarry", stricter)) == rule
  expect broken_rule("ann", state => state.projects.remove("quarry")) == rule
}

test "a project belongs to the crew that created it" {
  expect broken_rule("bo", state => state.projects.put("dam", project_of("bo"))) is none
  expect broken_rule("bo", state => state.projects.put("dam", project_of("ann")))
    == "a project belongs to the crew that created it"
}

fn add_projects(edit state: State, count: Int) {
  for i in 0..count { state.projects.put("{i}", project_of("bo")) }
}

test "a crew has at most 1,000 projects" {
  expect broken_rule("bo", state => add_projects(edit state, 1000)) is none
  expect broken_rule("bo", state => add_projects(edit state, 1001))
    == "Your crew has too many projects."
}
