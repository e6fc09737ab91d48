// The routes for projects. A project is a common grid and a threshold.
import json { Json }
import server/http { Created, Reply, Request, Response, SignedIn }
import server/verbs { Verbs }
import ./bilinear { Threshold }
import ./grid { Transform }
import ./state { database, Name, Project }

pub fn add_routes(edit router: http.Router<Text>) { router.write("POST /projects", create) }

data NewProject is Json { name: Name, transform: Transform, threshold: Threshold }
data ProjectView is Json { id: Text, name: Text, transform: Transform, threshold: Threshold }

fn view(id: Str, project: Project) -> ProjectView {
  ProjectView { id, name: project.name, transform: project.transform, threshold: project.threshold }
}

fn create(caller: SignedIn<Text>, request: Request, new: NewProject) -> Response {
  database.write(request, caller, (state, tx) => {
    id = tx.new_id()
    NewProject { name, transform, threshold } = new
    project = Project { crew: tx.user_id, name, transform, threshold }
    state.projects.insert(id, project)
    Created(view(id, project)).respond()
  })
}
