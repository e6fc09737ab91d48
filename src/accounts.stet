// Signing up and logging in. Each crew has one account.
import error
import settings
import sha256
import server/account
import server/http { Anyone, NoLimit, Request, Response, SignedIn }
import server/members
import server/verbs { Verbs }
import ./room
import ./state { database }

pub fn add_routes(edit router: http.Router<Text>) {
  router.write("POST /logout", log_out)

  // These hash a password, so they get a longer time limit.
  router.with(members.slow, group => {
    group.write("POST /join", join)
    group.write("POST /login", log_in)
  })
}

// Who may sign up. `code_hash` is the SHA-256 of the setting JOIN_CODE, or none if anyone may.
pub type Door { code_hash: [u8; 32]? }

const min_code_chars = 16

pub fn Door.from_settings() -> Door {
  // `settings.has` would take an empty code for none, and leave the door open.
  if Env.get_hidden("JOIN_CODE") is none { return Door { code_hash: none } }

  if settings.secret("JOIN_CODE") is some(code) and code.expose().char_count() >= min_code_chars {
    return Door { code_hash: sha256.sha256(code.expose()) }
  }

  fail settings.invalid("JOIN_CODE", "it has to have at least {min_code_chars} characters")
}

fn Door.opens_for(self, code: Text?) -> Bool {
  claim result == (@code_hash is none or (code is some(sent) and @code_hash == sha256.sha256(sent)))

  expected = @code_hash else return true
  code is some(sent) and sha256.constant_time_eq(sha256.sha256(sent), expected)
}

// server/members limits the rate of these two itself.
fn join(_: Anyone<NoLimit>, request: Request) -> Response {
  claim before members.sign_up_by_name(_, _) { Door.opens_for returned true }

  // This comes first, so that a stranger can't tell which names are taken.
  code = some(account.text_in(request, "code")) catch _ { none }
  if not settings.Given<Door>.get().opens_for(code) {
    fail error.forbidden("the join code is missing or wrong", "bad_code")
  }

  if room.refusal() is some(full) { fail full }
  members.sign_up_by_name(request, database)
}

fn log_in(_: Anyone<NoLimit>, request: Request) -> Response {
  members.log_in_by_name(request, database)
}

fn log_out(caller: SignedIn<Text>, request: Request) -> Response {
  members.log_out(request, caller, database)
}
