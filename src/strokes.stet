// What a computer counts: a key or a mouse button, with the modifiers that were held for it.
//
// A key is named for what it types, and not for where it is, so that the same counts can be laid
// over another layout. The names are a closed list, apart from single characters, so no word can be
// stored as one.
import unicode
import server/store

const modifiers: List<Text> = [
  "left_ctrl", "right_ctrl", "left_alt", "right_alt", "left_shift", "right_shift", "left_meta",
  "right_meta", "fn",
]

const buttons: List<Text> = [
  "left_click", "right_click", "middle_click", "back_click", "forward_click",
]

const other_keys: List<Text> = [
  "space", "enter", "tab", "backspace", "delete", "insert", "escape", "caps_lock", "menu", "up",
  "down", "left", "right", "home", "end", "page_up", "page_down", "print_screen", "scroll_lock",
  "pause", "num_lock", "numpad_add", "numpad_subtract", "numpad_multiply", "numpad_divide",
  "numpad_decimal", "numpad_enter", "volume_up", "volume_down", "mute", "play", "other",
]

const named_keys: Set<Text> = Set.of(
  modifiers
    + buttons
    + other_keys
    + List.filled_by(24, n => "f{n + 1}")
    + List.filled_by(10, n => "numpad_{n}")
)

// A capital is refused, since it takes a shift, and the computer has to say which.
pub fn is_key(name: Str) -> Bool {
  if named_keys.has(name) { return true }
  (char, size) = name.bytes.decode_char(0) else return false
  size == name.size
    and not char.is_space()
    and not char.is_unsafe_to_print()
    and unicode.lower(name) == name
}

pub fn is_button(key: Str) -> Bool { buttons.has(key) }

// `held` has a bit for each of `modifiers`, by its position there. Strokes are stored, so only add
// to the end of that list.
pub type Stroke { held: u16, pub readonly key: Text }

pub Stroke is Equal, Ordered, store.Row

// Reads a name such as "e", "left_click" or "left_ctrl+left_shift+t". The modifiers may come in any
// order.
pub fn Stroke.parse(name: Str) -> Stroke? {
  claim if result is some(stroke) { is_key(stroke.key) }

  var held: u16 = 0, rest = name
  while rest.cut('+') is (first, some(after)) and modifier_bit(first) is some(bit) {
    if (held & bit) != 0 { return none }
    held |= bit
    rest = after
  }

  if modifier_bit(rest) is some(bit) and (held & bit) != 0 { return none }
  if is_key(rest) { Stroke { held, key: rest } } else { none }
}

fn modifier_bit(name: Str) -> u16? { modifiers.find(name).map(at => u16(1) << at) }

pub spec fn Stroke.held_list(self) -> [Text] { @held_among(modifiers.size) }

// Whether `key` goes down in this stroke, as a modifier or as its last key.
pub spec fn Stroke.presses(self, key: Text) -> Bool { @key == key or @held_list().has(key) }

// Those of the first `count` modifiers that are held.
spec fn Stroke.held_among(self, count: Int) -> [Text] {
  if count <= 0 or count > modifiers.size { return [] }
  @held_among(count - 1)
    + if ((@held >> (count - 1)) & 1) == 1 { [modifiers[count - 1]] } else { [] }
}

pub fn Stroke.held_keys(self) -> List<Text> {
  claim result == @held_list()

  var held = List<Text>()
  for at, modifier in modifiers {
    if ((@held >> at) & 1) == 1 { held.push(modifier) }
  }

  held
}

pub fn Stroke.name(self) -> Text { (@held_keys() + [@key]).join("+") }

pub type Kind = key | shortcut | click

const shift_bits: u16 = (modifier_bit("left_shift") else panic("it's a modifier"))
  | (modifier_bit("right_shift") else panic("it's a modifier"))

// A capital or a shifted symbol is a key. Anything else with a modifier held is a shortcut, even a
// click.
pub fn Stroke.kind(self) -> Kind {
  if @held == 0 {
    return if is_button(@key) { :click } else { :key }
  }

  if (@held & ~shift_bits) == 0 and @key.char_count() == 1 { :key } else { :shortcut }
}
