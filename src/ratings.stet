// How sore the owner says that each hand was on a day.
import json { Json }
import ./layouts { Hand }

pub type Score = Int where 0 <= it <= 10

// A hand that's none is unrated.
pub data Rating { left: Score?, right: Score? }
  where left is not none or right is not none, "must rate at least one hand"

pub Rating is Json { writes_null = true }

pub fn Rating.score_of(self, hand: Hand) -> Score? {
  match hand {
    :left => @left
    :right => @right
  }
}
