// Reads the page as a player would, for page tests.
import test_tabs { BrowserTab, css, wait }
import ./pose { Spot }

// Where a box's fingertip is in its drawing. The glove's transform begins "translate(X Y)".
pub fn fingertip(tab: BrowserTab, box: Int) -> Spot {
  transform = tab.attribute(css(".place:nth-child({box + 1}) .glove"), "transform") else ""
  (inside, _) = (transform.strip_prefix("translate(") else "").cut(')')
  spot_from(inside)
}

pub fn spot_from(text: Str) -> Spot {
  numbers = text.split(' ').list().filter_map(word => word.to_float())
  [x, y] = numbers else panic("{text} isn't a position")
  Spot { x, y }
}

pub fn fingertips(tab: BrowserTab) -> List<Spot> { List.filled_by(5, box => fingertip(tab, box)) }

// Swings the hand about with the arrow keys.
pub fn wiggle(tab: BrowserTab, seconds: Int) {
  for _ in 0..seconds {
    for key in ["left", "right", "up", "down"] {
      tab.key_down(key)
      wait(250ms)
      tab.key_up(key)
    }
  }
}

pub fn heading(tab: BrowserTab) -> Text { tab.texts(css(".message h2")).join(" ") }
