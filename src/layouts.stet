// Which finger presses each key, and how far it has to go.
import json { Json }
import ./strokes

pub type Hand = left | right

pub table Finger | hand: Hand {
  left_pinky     | :left
  left_ring      | :left
  left_middle    | :left
  left_index     | :left
  left_thumb     | :left
  right_thumb    | :right
  right_index    | :right
  right_middle   | :right
  right_ring     | :right
  right_pinky    | :right
}

pub type Reach = home | near | far

pub data Place is Json { finger: Finger, reach: Reach }

pub type KeyName = Text where strokes.is_key(it), "must name a key or a mouse button"

// A key that's left out is unplaced. It still counts, but for neither hand.
pub data Layout { keys: Map<Text, Place> }

// What a device has before its first layout: no key is placed.
pub const no_layout = Layout { keys: Map() }
