{"keys": {
  "a": {"finger": "left_pinky", "reach": "home"},
  "s": {"finger": "left_ring", "reach": "home"},
  "d": {"finger": "left_middle", "reach": "home"},
  "f": {"finger": "left_index", "reach": "home"},
  "g": {"finger": "left_index", "reach": "near"},
  "h": {"finger": "right_index", "reach": "near"},
  "j": {"finger": "right_index", "reach": "home"},
  "k": {"finger": "right_middle", "reach": "home"},
  "l": {"finger": "right_ring", "reach": "home"},
  ";": {"finger": "right_pinky", "reach": "home"},
  "q": {"finger": "left_pinky", "reach": "near"},
  "w": {"finger": "left_ring", "reach": "near"},
  "e": {"finger": "left_middle", "reach": "near"},
  "r": {"finger": "left_index", "reach": "near"},
  "t": {"finger": "left_index", "reach": "near"},
  "y": {"finger": "right_index", "reach": "far"},
  "u": {"finger": "right_index", "reach": "near"},
  "i": {"finger": "right_middle", "reach": "near"},
  "o": {"finger": "right_ring", "reach": "near"},
  "p": {"finger": "right_pinky", "reach": "near"},
  "z": {"finger": "left_pinky", "reach": "near"},
  "x": {"finger": "left_ring", "reach": "near"},
  "c": {"finger": "left_middle", "reach": "near"},
  "v": {"finger": "left_index", "reach": "near"},
  "b": {"finger": "left_index", "reach": "far"},
  "n": {"finger": "right_index", "reach": "near"},
  "m": {"finger": "right_index", "reach": "near"},
  ",": {"finger": "right_middle", "reach": "near"},
  ".": {"finger": "right_ring", "reach": "near"},
  "/": {"finger": "right_pinky", "reach": "near"},
  "1": {"finger": "left_pinky", "reach": "far"},
  "2": {"finger": "left_ring", "reach": "far"},
  "3": {"finger": "left_middle", "reach": "far"},
  "4": {"finger": "left_index", "reach": "far"},
  "5": {"finger": "left_index", "reach": "far"},
  "6": {"finger": "right_index", "reach": "far"},
  "7": {"finger": "right_index", "reach": "far"},
  "8": {"finger": "right_middle", "reach": "far"},
  "9": {"finger": "right_ring", "reach": "far"},
  "0": {"finger": "right_pinky", "reach": "far"},
  "`": {"finger": "left_pinky", "reach": "far"},
  "escape": {"finger": "left_pinky", "reach": "far"},
  "left_ctrl": {"finger": "left_pinky", "reach": "far"},
  "tab": {"finger": "left_pinky", "reach": "near"},
  "caps_lock": {"finger": "left_pinky", "reach": "near"},
  "left_shift": {"finger": "left_pinky", "reach": "near"},
  "'": {"finger": "right_pinky", "reach": "near"},
  "-": {"finger": "right_pinky", "reach": "far"},
  "=": {"finger": "right_pinky", "reach": "far"},
  "[": {"finger": "right_pinky", "reach": "far"},
  "]": {"finger": "right_pinky", "reach": "far"},
  "\\": {"finger": "right_pinky", "reach": "far"},
  "enter": {"finger": "right_pinky", "reach": "far"},
  "backspace": {"finger": "right_pinky", "reach": "far"},
  "delete": {"finger": "right_pinky", "reach": "far"},
  "right_shift": {"finger": "right_pinky", "reach": "far"},
  "right_ctrl": {"finger": "right_pinky", "reach": "far"},
  "left_alt": {"finger": "left_thumb", "reach": "near"},
  "left_meta": {"finger": "left_thumb", "reach": "far"},
  "space": {"finger": "right_thumb", "reach": "home"},
  "right_alt": {"finger": "right_thumb", "reach": "near"},
  "right_meta": {"finger": "right_thumb", "reach": "far"},
  "left": {"finger": "right_index", "reach": "far"},
  "up": {"finger": "right_middle", "reach": "far"},
  "down": {"finger": "right_middle", "reach": "far"},
  "right": {"finger": "right_ring", "reach": "far"},
  "left_click": {"finger": "right_index", "reach": "home"},
  "middle_click": {"finger": "right_middle", "reach": "near"},
  "right_click": {"finger": "right_middle", "reach": "home"}
}}
