// The stored data, and the rules that every change to it has to pass.
import server/saved_state { Tx }
import server/store

const name_characters = ascii_set("abcdefghijklmnopqrstuvwxyz0123456789-_")

// What the owner calls a device, a layout or a coach. It's used in paths.
pub type Name = Text
  where 1 <= it.size <= 40 and it.skip(0, name_characters) == it.size,
    "must have 1 to 40 of a-z, 0-9, - and _"

// One of the owner's computers. It has to account for every minute from `since` on.
pub data Device { since: Int }

pub type State {
  pub devices: store.Table<Text, Device> = store.Table(),  // by name
}

pub State is store.Tables

pub const database = saved_state.Database<State>.new()

pub State is saved_state.Stored {
  fn rules(before: State, after: State, edit tx: Tx) {
    // A new table won't compile until it's listed here.
    State { devices } = after

    devices_stay = devices.all_changes(before.devices, (_, _, device) => device is not none)
    tx.guard_rule("a device is never removed", devices_stay)
  }
}
