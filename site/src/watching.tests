// Reads the page as a player would, for page tests.
import test_tabs { BrowserTab, css }
import ./pose { Spot }

// Where a box's fingertip is in its drawing. The glove's transform begins "translate(X Y)".
pub fn fingertip(tab: BrowserTab, box: Int) -> Spot {
  transform = tab.attribute(css(".place:nth-child({box + 1}) .glove"), "transform") else ""
  (inside, _) = (transform.strip_prefix("translate(") else "").cut(')')
  spot_from(inside)
}

pub fn spot_from(text: Str) -> Spot {
  numbers = text.split(' ').list().filter_map(word => word.to_float())
  [x, y] = numbers else panic("{text} isn't a position")
  Spot { x, y }
}

pub fn fingertips(tab: BrowserTab) -> List<Spot> { List.filled_by(5, box => fingertip(tab, box)) }
