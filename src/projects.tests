import server/scenarios { anonymous }
import ./helpers { post_project, sign_up, with_server }

with scenarios

test "a crew creates a project with a grid and a threshold" {
  with_server(() => {
    created = post_project(sign_up("ann"), "100,0.25,0,200,0,-0.25", "0.75")
    expect created.status() == 201
    expect created.json_at("transform") == "[100,0.25,0,200,0,-0.25]"
    expect created.json_at("threshold") == "0.75"
    expect post_project(anonymous()).status() == 401
  })
}

test "a project needs a usable grid and threshold" {
  with_server(() => {
    ann = sign_up("ann")
    for transform in ["0,0,0,0,0,0", "0,1,2,0,2,4", "0,1,0,0,0", "1e999,1,0,0,0,1"] {
      expect post_project(ann, transform).status() == 400
    }

    for threshold in ["0", "-0.5", "1.01", "null"] {
      expect post_project(ann, threshold: threshold).text_at("field") == "threshold"
    }

    expect post_project(ann, threshold: "1").status() == 201
  })
}

test "a crew lists its own projects, a page at a time" {
  with_server(() => {
    (ann, bo) = (sign_up("ann"), sign_up("bo"))
    ids = List.filled_by(3, _ => post_project(ann).text_at("id"))
    first = ann.get("/projects?limit=2")
    expect first.int_at("projects.size") == 2 and first.text_at("projects.0.id") == ids[0]
    expect ann.get("/projects?from={first.text_at("next")}").text_at("projects.0.id") == ids[2]
    expect bo.get("/projects").int_at("projects.size") == 0
  })
}

test "another crew that's given a project's id sees its grid" {
  with_server(() => {
    (ann, bo) = (sign_up("ann"), sign_up("bo"))
    created = post_project(ann)
    expect bo.get("/projects/{created.text_at("id")}").body == created.body
    expect bo.get("/projects/nothing").status() == 404
    expect anonymous().get("/projects/{created.text_at("id")}").status() == 401
  })
}
