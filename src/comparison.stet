// Ranks what one hand did by how much more it did of it on the sore days than on the easy ones.
import ./effort { Share }
import ./layouts { Hand }
import ./means { Mean, mean_of }

// Mean efforts per day. `difference` is `sore` less `easy`.
pub data Line { name: Text, sore: Mean, easy: Mean, difference: Mean }

// Whose effort is compared, and how many days each group has.
pub data Comparison { hand: Hand, sore_days: Int, easy_days: Int }

// `sore` and `easy` are each group's shares. One that `name_of` gives no name isn't ranked.
pub fn Comparison.ranking<K: Key + Copy + Owned>(
  self,
  sore: Map<K, Share>,
  easy: Map<K, Share>,
  name_of: fn(K) -> Text?,
) -> List<Line> {
  claim every at in 1..result.size { result[at - 1].difference >= result[at].difference }
  claim every line in result { line.difference == line.sore - line.easy }

  var lines = List<Line>()
  for key in sore.keys() + easy.keys().filter(key => not sore.has(key)) {
    name = name_of(key) else continue
    if @line(name, sore.get(key) else Share {}, easy.get(key) else Share {}) is some(line) {
      lines.push(line)
    }
  }

  lines.sort_by(line => (-line.difference.units, line.name[..]))
  lines
}

// There's none if the name put no effort on the hand, or if a group has no days.
fn Comparison.line(self, name: Str, sore_share: Share, easy_share: Share) -> Line? {
  (sore_total, easy_total) = (sore_share.effort_on(@hand), easy_share.effort_on(@hand))
  if sore_total == 0 and easy_total == 0 { return none }
  sore = try mean_of(sore_total, @sore_days)
  easy = try mean_of(easy_total, @easy_days)
  Line { name, sore, easy, difference: sore - easy }
}
