// Who may do what. Every test of the caller is here.
//
// The owner's token is a setting. Every other token is issued by the owner, and signs in a caller
// whose id says what it's for, as in "device:laptop".
import codec
import error
import keys { Keys }
import settings
import server/auth
import server/http
import server/verbs
import ./state { database, State, Token }

const device_role = 1
const coach_role = 2
pub const owner_role = 3

const device_prefix: Str = "device:"
const coach_prefix: Str = "coach:"

pub type Owner = http.Staff<Text>
pub type OwnerOrCoach = verbs.HasRole<Text, coach_role>

pub type Viewer = owner | coach

pub fn viewer_of(reader: OwnerOrCoach) -> Viewer {
  if reader.caller.role == owner_role { :owner } else { :coach }
}

// A device that's calling with its own token. Not even the owner may report in its place.
pub check Reporter { pub readonly caller: http.SignedIn<Text> }

pub Reporter is verbs.Caller<Text> {
  checks = ["device"]

  fn admit(take by: http.SignedIn<Text>, _given: (), edit _tx: verbs.NoDatabase) -> Reporter {
    _ = device_of(by.id)
    Reporter { caller: by }
  }
}

// The device that a caller is. Any other caller is refused.
pub fn device_of(caller_id: Str) -> Text {
  claim succeeds == caller_id.starts_with("device:")
  claim if succeeds { caller_id == "device:{result}" }

  caller_id.strip_prefix(device_prefix) else fail error.forbidden()
}

// The id of the caller that a device's token signs in.
pub fn caller_id_of(device: Str) -> Text { "{device_prefix}{device}" }

// Replaces any token that the device had.
pub fn set_device_token(edit state: State, name: Str, hash: [u8]) {
  state.tokens.put(caller_id_of(name), Token { hash: codec.hex(hash), role: device_role })
}

pub fn revoke_device_token(edit state: State, name: Str) { state.tokens.remove(caller_id_of(name)) }

// A coach is nothing more than a named token.
pub fn coaches(state: State) -> List<Text> {
  state.tokens.all().with_prefix(coach_prefix).keys().map(id => copy id.trim_prefix(coach_prefix))
}

pub fn set_coach_token(edit state: State, name: Str, hash: [u8]) {
  state.tokens.put("{coach_prefix}{name}", Token { hash: codec.hex(hash), role: coach_role })
}

pub fn revoke_coach_token(edit state: State, name: Str) {
  state.tokens.remove("{coach_prefix}{name}")
}

pub fn owner_key() -> keys.Key {
  key = Keys.get("OWNER_TOKEN") else fail settings.invalid("OWNER_TOKEN", "is required")
  if not keys.has_min_size(key, 16) {
    fail settings.invalid("OWNER_TOKEN", "must have at least 16 bytes")
  }

  key
}

pub fn sign_in(request: http.SignInRequest, owner: keys.Key) -> auth.SignIn<Text> {
  proof = auth.verify_key("OWNER_TOKEN", request.bearer(), owner) catch e {
    return auth.key_unavailable(e)
  }

  if proof is not none { return auth.by_proof(proof, owner_role) }

  auth.by_hash(request.bearer(), hash => {
    (id, token) = database.state().tokens.find(it => it.hash, codec.hex(hash)) else return :unknown
    :found(id, token.role)
  })
}
