import json
import server/scenarios { anonymous, checkpoint, count_writes_containing, Reply, start }
import ./helpers { full_disk, set_free_bytes, sign_up, with_server }
import ./main

with scenarios

const code = "seven-green-quarries"

fn post_form(path: Str, name: Str, rest: Str = "") -> Reply {
  anonymous().post(path, "name={name}&password={name}+password{rest}", :form)
}

test "with a join code set, only those who have it become crews, and it's never shown" {
  with_server(() => {
    _ = sign_up("north")
    since = checkpoint()
    start(["JOIN_CODE={code}"])
    expect helpers.log_in("north").get("/flights").status() == 200

    refusal = post_form("/join", "south")
    expect refusal.status() == 403 and not refusal.contains("quarrie")
    for wrong in ["", "&code=", "&code=seven-green-quarrie", "&code={code}s", "&code={code}%00"] {
      for name in ["south", "north"] { expect post_form("/join", name, wrong).body == refusal.body }
    }

    for wrong in ["null", "true", "0", "[\"{code}\"]"] {
      body = "\{\"name\":\"south\",\"password\":\"south password\",\"code\":{wrong}}"
      expect anonymous().post("/join", body).body == refusal.body
    }

    expect post_form("/login", "south").status() == 401
    expect post_form("/join", "north", "&code={code}").status() == 409

    body = json.object().put("name", "south").put("password", "south password").put("code", code)
    joined = anonymous().post("/join", body.finish())
    expect joined.status() == 200 and not joined.contains(code)
    expect helpers.log_in("south").get("/flights").status() == 200
    expect since.places_reached("quarrie") == [] and count_writes_containing("quarrie") == 0
  })
}

test "a full server checks the join code before its room" {
  with_server(() => {
    start(["JOIN_CODE={code}"])
    set_free_bytes(full_disk)
    expect post_form("/join", "north", "&code=wrong").status() == 403
    expect post_form("/join", "north", "&code={code}").status() == 507
  })
}

// test/empty_code.py has the empty one.
test "a server refuses to start with a join code of under 16 characters" {
  short = each("short", "fifteen-letters", "éééééééé")
  scenarios.run(main.main, autostart: false, settings: ["JOIN_CODE={short}"], () => {
    ended = scenarios.run_command("")
    expect ended.exit_code == 2 and ended.stderr.contains("JOIN_CODE")
    expect not ended.stderr.contains(short)
  })
}

test "a join code of 16 characters is enough, and without one any code is ignored" {
  with_server(() => {
    expect post_form("/join", "north", "&code=anything").status() == 200
    start(["JOIN_CODE=sixteen-letters!"])
    expect post_form("/join", "south", "&code=sixteen-letters!").status() == 200
  })
}
