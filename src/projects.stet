// The routes for projects. A project is a common grid and a threshold.
import error
import json { Json }
import server/http { Created, Reply, Request, Response, SignedIn }
import server/verbs { Verbs }
import ./bilinear { Threshold }
import ./grid { Transform }
import ./paging { Paging }
import ./room
import ./state { database, Name, Project }

pub fn add_routes(edit router: http.Router<Text>) {
  router.write("POST /projects", create)
  router.read("GET /projects", list)
  router.read("GET /projects/:id", show)
}

data NewProject is Json { name: Name, transform: Transform, threshold: Threshold }
data ProjectView is Json { id: Text, name: Text, transform: Transform, threshold: Threshold }
data ProjectPage is Json { projects: List<ProjectView>, next: Text? }

fn view(id: Str, project: Project) -> ProjectView {
  ProjectView { id, name: project.name, transform: project.transform, threshold: project.threshold }
}

fn create(caller: SignedIn<Text>, request: Request, new: NewProject) -> Response {
  refusal = room.refusal()
  database.write(request, caller, (state, tx) => {
    if refusal is some(full) { fail full }
    id = tx.new_id()
    NewProject { name, transform, threshold } = new
    project = Project { crew: tx.user_id, name, transform, threshold }
    state.projects.insert(id, project)
    Created(view(id, project)).respond()
  })
}

fn list(caller: SignedIn<Text>, request: Request, paging: Paging) -> ProjectPage {
  database.read(request, state => {
    rows = state.projects.all_with_key(it => it.crew, caller.id)
    page = rows.page(paging.from, paging.limit, (id, project) => some(view(id, project)))
    ProjectPage { projects: page.items, next: page.next }
  })
}

// An id can't be guessed, so a crew shares a project's grid by passing its id on.
fn show(_: SignedIn<Text>, request: Request, id: Str) -> ProjectView {
  database.read(request, state => view(id, error.found(state.projects.get(id))))
}
