fn renamed(name: Str) -> Text? { Stroke.parse(name).map(stroke => stroke.name()) }

test "a stroke's name reads back" {
  name = each("e", "é", "+", "f24", "numpad_0", "left_ctrl", "left_ctrl++", "left_alt+left_shift")
  expect renamed(name) == name
}

test "modifiers may come in any order" {
  expect renamed("left_shift+fn+left_ctrl+t") == "left_ctrl+left_shift+fn+t"
}

test "words, capitals and broken shortcuts are refused" {
  name = each(
    "",
    "hunter2",
    "th",
    "E",
    "É",
    " ",
    "\n",
    "f25",
    "a+b",
    "ctrl+c",
    "left_ctrl+",
    "+c",
    "left_ctrl+left_ctrl",
    "left_ctrl+left_ctrl+c",
    "left_ctrl+password",
  )
  expect Stroke.parse(name) is none
}

test "a stroke is a key, a shortcut or a click" {
  expect Stroke.parse("left_shift")?.kind() == :key
  expect Stroke.parse("right_click")?.kind() == :click
  expect Stroke.parse("left_ctrl+left_click")?.kind() == :shortcut
}

test "with modifiers, a stroke is a key just when it's one character and they're all shifts" {
  characters: List<Text> = ["a", "9", "+", "é", "ß", "字", "𠀀"]
  for mix in 1..1 << modifiers.size {
    held =
      modifiers.filter(name => (mix >> (modifiers.find(name) else panic("it's listed"))) % 2 == 1)
    only_shifts = held.all(name => name == "left_shift" or name == "right_shift")
    for key in characters + named_keys.keys().filter(name => not held.has(name)) {
      expect Stroke.parse("{held.join("+")}+{key}")?.kind()
        == if only_shifts and characters.has(key) { Kind.key } else { Kind.shortcut }
    }
  }
}

test "whatever is accepted has one character or a listed name" (name: Text) {
  stroke = Stroke.parse(name) else return
  expect stroke.key.char_count() == 1 or named_keys.has(stroke.key)
  expect Stroke.parse(stroke.name()) == stroke
}
