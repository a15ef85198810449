// The stored data, and the rules that every change to it has to pass.
import error
import json { Json }
import time { Date }
import tzdata
import zone { Zone }
import server/http
import server/saved_state { Tx }
import server/store
import ./access
import ./layouts { Layout }
import ./ratings { Rating }
import ./schedule { Switch }
import ./spans { Span }
import ./strokes { Stroke }
import ./weights { Weights }

const name_characters = ascii_set("abcdefghijklmnopqrstuvwxyz0123456789-_")

// What the owner calls a device, a layout or a coach. It's used in paths.
pub type Name = Text
  where 1 <= it.size <= 40 and it.skip(0, name_characters) == it.size,
    "must have 1 to 40 of a-z, 0-9, - and _"

// One of the owner's computers. It has to account for every minute from `since` up to `until`,
// which is none until it's retired. `reported` has those that it has accounted for, in order.
pub data Device {
  since: Int,
  until: Int? = none,
  reported: List<Span> = [],
  switches: List<Switch> = [],
}

pub fn Device.in_service(self) -> Span { Span { from: @since, to: @until else Int.max_value() } }

// How often one name may be counted in a minute.
pub type Count = Int where 0 <= it <= 100_000

// What one device counted in one minute. An idle minute has no row.
pub type Counts = List<(Stroke, Int)>

// A token that the owner has issued. Only its hash is kept.
pub data Token { hash: Text, role: Int }

pub data TokenIndexes { pub hash: store.Index<Text> }

TokenIndexes is store.Indexes<Text, Token> {
  fn add_keys(edit self, _caller_id: Text, token: Token) { @hash.add_unique(token.hash) }
}

pub type BreakMinutes = Int where 1 <= it <= 240

// `min_break_minutes` is how much rest in a row makes a real break.
pub data Settings is Json { time_zone: Text = "UTC", min_break_minutes: BreakMinutes = 5 }

pub fn Settings.zone(self) -> Zone {
  tzdata.load(@time_zone) else panic("a time zone is looked up before it's saved")
}

pub type State {
  pub settings: Settings = Settings {},
  pub weights: Weights = Weights {},
  pub devices: store.Table<Text, Device> = store.Table(),  // by name
  pub layouts: store.Table<Text, Layout> = store.Table(),  // by name
  // By device and minute.
  pub counts: store.Table<(Text, Int), Counts, store.OnDisk> = store.Table(),
  // By device: the different strokes that it has reported, which are limited.
  pub repertoires: store.Table<Text, Set<Stroke>> = store.Table(),
  pub tokens: store.Table<Text, Token, store.InMemory, TokenIndexes> = store.Table(),  // by caller
  pub ratings: store.Table<Date, Rating> = store.Table(),
  corrections: Int = 0,  // How many changes have called `note_correction`.
}

pub State is store.Tables

pub fn State.has_reported(self, device: Str, minute: Int) -> Bool {
  @devices.get(device) is some(found) and spans.covers(found.reported, minute)
}

// Whether a request says correct_history=true. No other module can make one up.
pub type Consent { pub readonly correct_history: Bool = false }

pub Consent is http.Query

// Lets this change give reported minutes another layout.
pub fn State.note_correction(edit self, consent: Consent) {
  proved require consent.correct_history

  @corrections += 1
}

pub fn State.is_layout_in_use(self, name: Str) -> Bool {
  @devices.all().values().any(device => device.switches.any(switch => switch.layout == name))
}

pub const database = saved_state.Database<State>.new()

pub State is saved_state.Stored {
  // A token that's revoked while its request is running can't save anything.
  fn check_caller(self, user: saved_state.AppUser, _now: Moment) {
    hash = user.key_hash else return
    if @tokens.get(user.id)?.hash != hash { fail error.new(401, code: "token_revoked") }
  }

  fn rules(before: State, after: State, edit tx: Tx) {
    // A new table won't compile until it's listed here.
    State {
      settings,
      weights,
      devices,
      layouts,
      counts,
      repertoires,
      tokens,
      ratings,
      corrections,
    } = after

    counts_are_fixed = counts.all_old_rows(before.counts, _ => false)
    kept_counts_are_fixed = tx.keeps_rule("recorded counts never change", counts_are_fixed)
    proved require kept_counts_are_fixed

    counted_once = counts.all_changes(before.counts, ((device, minute), _, _) => {
      after.has_reported(device, minute) and not before.has_reported(device, minute)
    })

    kept_counted_once =
      tx.keeps_rule("counts only arrive with the first report of their minute", counted_once)
    proved require kept_counted_once

    reports_stay = devices.all_changes(before.devices, (_, old_device, new_device) => {
      was = old_device else return true
      device = new_device else return false
      was.reported.all(span => device.reported.any(wider => wider.includes(span)))
    })

    kept_reports_stay = tx.keeps_rule("a reported minute stays reported", reports_stay)
    proved require kept_reports_stay

    reports_are_own = devices.all_changes(before.devices, (name, old_device, new_device) => {
      tx.user_id == "device:{name}"
        or (new_device?.reported else []) == (old_device?.reported else [])
    })
      and repertoires.all_changes(before.repertoires, (name, _, _) => tx.user_id == "device:{name}")

    kept_reports_are_own =
      tx.keeps_rule("only a device's own token reports for it", reports_are_own)
    proved require kept_reports_are_own

    only_reports = settings == before.settings
      and weights == before.weights
      and corrections == before.corrections
      and layouts.all_changes(before.layouts, (_, _, _) => false)
      and tokens.all_changes(before.tokens, (_, _, _) => false)
      and ratings.all_changes(before.ratings, (_, _, _) => false)
      and devices.all_changes(before.devices, (_, old_device, new_device) => {
        old_device is some(was)
          and new_device is some(device)
          and device == Device { ..was, reported: device.reported }
      })

    // A proof doesn't know that the owner's routes run with the owner's role.
    is_owner = tx.role == access.owner_role
    tx.guard_rule("only the owner does anything but report", is_owner or only_reports)

    layouts_stay = devices.all_changes(before.devices, (_, old_device, new_device) => {
      was = old_device else return true
      device = new_device else return false
      device.switches == was.switches
        or not schedule.changes_history(was.switches, device.switches, was.reported)
    })

    kept_layouts_stay = tx.keeps_rule(
      "a reported minute keeps its layout, unless that's corrected",
      layouts_stay or corrections > before.corrections,
    )
    proved require kept_layouts_stay

    // To the store, the same keys in another order are an edit, but `==` finds them equal.
    used_layouts_are_fixed = layouts.all_changes(before.layouts, (name, old_layout, new_layout) => {
      new_layout == old_layout
        or (not before.is_layout_in_use(name) and not after.is_layout_in_use(name))
    })

    tx.guard_rule(
      "a layout that's in use never changes",
      used_layouts_are_fixed,
      message: "A device has or had this layout, so save your changes under another name.",
    )

    layouts_exist = devices.all_new_values(
      before.devices,
      device => device.switches,
      switches => switches.all(switch => layouts.has(switch.layout)),
    )

    tx.guard_rule("a device's layouts exist", layouts_exist)

    // Every minute, total and break is worked out from these.
    history_stays = settings == before.settings
      and weights == before.weights
      and devices.all_changes(before.devices, (_, _, _) => false)
      and layouts.all_changes(before.layouts, (_, _, _) => false)
      and counts.all_changes(before.counts, (_, _, _) => false)

    kept_history_stays = tx.keeps_rule(
      "rating a day changes no history",
      history_stays or ratings.all_changes(before.ratings, (_, _, _) => false),
    )
    proved require kept_history_stays
  }
}
