// What each movement costs the owner, in points of effort. The defaults are only a starting guess.
import json { Json }
import ./layouts { Finger, Reach }

pub type Weight = Int where 0 <= it <= 1_000

pub data FingerWeights {
  left_pinky: Weight = 20,
  left_ring: Weight = 16,
  left_middle: Weight = 11,
  left_index: Weight = 10,
  left_thumb: Weight = 8,
  right_thumb: Weight = 8,
  right_index: Weight = 10,
  right_middle: Weight = 11,
  right_ring: Weight = 16,
  right_pinky: Weight = 20,
}

pub data ReachWeights { home: Weight = 0, near: Weight = 4, far: Weight = 10 }

pub data Weights is Json {
  fingers: FingerWeights = FingerWeights {},
  reach: ReachWeights = ReachWeights {},
  unplaced: Weight = 15,   // In place of a finger and a reach, for a key that the layout lacks.
  click: Weight = 5,       // Extra for a mouse button.
  held: Weight = 5,        // Extra for a modifier that's held for another key.
  same_hand: Weight = 10,  // Extra again if one hand presses both of those.
}

pub fn Weights.of_finger(self, finger: Finger) -> Weight {
  match finger {
    :left_pinky => @fingers.left_pinky
    :left_ring => @fingers.left_ring
    :left_middle => @fingers.left_middle
    :left_index => @fingers.left_index
    :left_thumb => @fingers.left_thumb
    :right_thumb => @fingers.right_thumb
    :right_index => @fingers.right_index
    :right_middle => @fingers.right_middle
    :right_ring => @fingers.right_ring
    :right_pinky => @fingers.right_pinky
  }
}

pub fn Weights.of_reach(self, reach: Reach) -> Weight {
  match reach {
    :home => @reach.home
    :near => @reach.near
    :far => @reach.far
  }
}
