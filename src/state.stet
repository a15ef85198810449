// The stored data, and the rules that every change to it has to pass.
import error
import server/saved_state { Tx }
import server/store

const name_characters = ascii_set("abcdefghijklmnopqrstuvwxyz0123456789-_")

// What the owner calls a device, a layout or a coach. It's used in paths.
pub type Name = Text
  where 1 <= it.size <= 40 and it.skip(0, name_characters) == it.size,
    "must have 1 to 40 of a-z, 0-9, - and _"

// One of the owner's computers. It has to account for every minute from `since` up to `until`,
// which is none until it's retired.
pub data Device { since: Int, until: Int? = none }

// A token that the owner has issued. Only its hash is kept.
pub data Token { hash: Text, role: Int }

pub data TokenIndexes { pub hash: store.Index<Text> }

TokenIndexes is store.Indexes<Text, Token> {
  fn add_keys(edit self, _caller_id: Text, token: Token) { @hash.add_unique(token.hash) }
}

pub type State {
  pub devices: store.Table<Text, Device> = store.Table(),                              // by name
  pub tokens: store.Table<Text, Token, store.InMemory, TokenIndexes> = store.Table(),  // by caller
}

pub State is store.Tables

pub const database = saved_state.Database<State>.new()

pub State is saved_state.Stored {
  // A token that's revoked while its request is running can't save anything.
  fn check_caller(self, user: saved_state.AppUser, _now: Moment) {
    hash = user.key_hash else return
    if @tokens.get(user.id)?.hash != hash { fail error.new(401, code: "token_revoked") }
  }

  fn rules(before: State, after: State, edit tx: Tx) {
    // A new table won't compile until it's listed here.
    State { devices, tokens: _ } = after

    devices_stay = devices.all_changes(before.devices, (_, _, device) => device is not none)
    tx.guard_rule("a device is never removed", devices_stay)
  }
}
