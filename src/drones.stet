// The routes by which a crew manages its drones. A drone is a key that belongs to the crew, so it
// has no row of its own.
import json { Json }
import server/account
import server/api_keys
import server/http { Request, Response, SignedIn }
import server/members
import server/verbs { Verbs }
import ./room
import ./state { database, Name }

const max_drones_per_crew = 1000

pub fn add_routes(edit router: http.Router<Text>) {
  router.with(members.slow, group => group.write("POST /drones", register))
  router.read("GET /drones", list)
  router.write("DELETE /drones/:id", revoke)
}

data NewDrone is Json { name: Name, password: account.Password? }
data DroneView is Json { id: Text, name: Text, created_at: Moment, last_used_at: Moment? }
data DroneList is Json { drones: List<DroneView> }

fn view(key: api_keys.Key) -> DroneView {
  DroneView {
    id: key.id,
    name: key.label,
    created_at: key.created_at,
    last_used_at: key.last_used_at,
  }
}

// The library adds the key to the response, and that's the only time it's shown. A key outlasts the
// session, so ten minutes after logging in this takes the crew's password.
fn register(caller: SignedIn<Text>, request: Request, new: NewDrone) -> Response {
  refusal = room.refusal()
  api_keys.create(
    request,
    caller,
    new.password,
    new.name,
    database,
    password_grace: 10m,
    (_, _, key) => {
      if refusal is some(full) { fail full }
      http.json_of(201, view(key))
    },
    rights: :team(caller.id),
    max_keys: max_drones_per_crew,
    prefix: "drone_",
  )
}

fn list(caller: SignedIn<Text>) -> DroneList {
  DroneList { drones: api_keys.list(database.members(), :team(caller.id)).map(view) }
}

// The drone's flights are kept.
fn revoke(caller: SignedIn<Text>, request: Request, id: Str) -> Response {
  database.write(request, caller, (_, tx) => {
    tx.allow_when_full()  // A lost drone has to be shut out even if the disk is full.
    api_keys.revoke(edit tx, :team(caller.id), id)
    http.empty(204)
  })
}
