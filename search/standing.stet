// Shares the work among a page's groups, and says how far the page as a whole has been settled.
//
// The best record has the best combination of each group, and the runner-up differs from it in just
// one group. So a page stands wherever its weakest group does, and only work there can help.

import ./groups { Group }
import ./search { Search }

// How far the best record's score is above that of every other valid one.
pub type Lead =
  | exactly(Int)
  // The work ran out before a runner-up was found, but any closer one had been ruled out.
  | at_least(Int)
  // There's no other valid record.
  | unrivaled

Lead is Shown {
  fn text(self) -> Text {
    match self {
      :exactly(points) => "a lead of {points}"
      :at_least(points) => "a lead of at least {points}"
      :unrivaled => "no rival"
    }
  }
}

pub type Standing = impossible | unsolved | solved(Lead)

// A rival that's exactly the margin behind is within it, so a tie never clears one.
pub fn Lead.clears(self, margin: Int) -> Bool {
  match self {
    :exactly(points) | :at_least(points) => points > margin
    :unrivaled => true
  }
}

pub fn standing_of(search: Search) -> Standing {
  match (search.found[..], search.ceiling()) {
    ([], none) => :impossible
    ([], some(_)) => :unsolved
    ([_], none) => :solved(:unrivaled)
    ([best], some(ceiling)) => :solved(:at_least(best.score - ceiling))
    ([best, second, ..], _) => :solved(:exactly(best.score - second.score))
  }
}

// Whether more work could change it.
pub fn Standing.is_open(self) -> Bool { self is :unsolved | :solved(:at_least(_)) }

// Unsolved groups take turns, so that a hard one can't hide that another is impossible.
fn strength(search: Search) -> (Int, Int, Int) {
  match standing_of(search) {
    :impossible => (0, 0, 0)
    :unsolved => (1, search.steps, 0)
    :solved(:exactly(points)) => (2, points, 0)
    :solved(:at_least(points)) => (2, points, 1)
    :solved(:unrivaled) => (3, 0, 0)
  }
}

// The index of the weakest group's search. It's none only for a page without fields.
pub fn weakest(searches: [Search]) -> Size? { searches.find_min_by(strength) }

// Works on the weakest group until the page is settled or the limit is reached.
pub fn run(take groups: List<Group>, work_limit: Int) -> List<Search> {
  var searches = List<Search>(), turns = Heap<Turn>()
  for group in take groups {
    search = Search(group)
    turns.push(Turn { strength: strength(search), index: searches.size }, is_weaker)
    searches.push(search)
  }

  for _ in 0..work_limit {
    Turn { index, .. } = turns.pop(is_weaker) else break
    if not standing_of(searches[index]).is_open() { break }
    searches[index].step()
    turns.push(Turn { strength: strength(searches[index]), index }, is_weaker)
  }

  searches
}

data Turn { strength: (Int, Int, Int), index: Size }

fn is_weaker(a: Turn, b: Turn) -> Bool { (a.strength, a.index) < (b.strength, b.index) }
