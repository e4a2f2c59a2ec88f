// Reads the page as a player would, for page tests.
import test_tabs { BoundingBox, BrowserTab, css }
import ./pose { Spot }

// Where a box's fingertip is in its drawing.
pub fn fingertip(tab: BrowserTab, box: Int) -> Spot {
  position_of(tab, ".place:nth-child({box + 1}) .glove")
}

// The element's transform has to begin "translate(X Y)".
pub fn position_of(tab: BrowserTab, selector: Str) -> Spot {
  transform = tab.attribute(css(selector), "transform") else ""
  (inside, _) = (transform.strip_prefix("translate(") else "").cut(')')
  spot_from(inside)
}

fn spot_from(text: Str) -> Spot {
  numbers = text.split(' ').list().filter_map(word => word.to_float())
  [x, y] = numbers else panic("{text} isn't a position")
  Spot { x, y }
}

pub fn fingertips(tab: BrowserTab) -> List<Spot> { List.filled_by(5, box => fingertip(tab, box)) }

pub fn heading(tab: BrowserTab) -> Text { tab.texts(css(".message h2")).join(" ") }

pub const names: List<Text> = ["Mabel", "Otto", "Pip", "Wanda", "Gus"]

// What the last screen says that it's showing.
pub fn showing(tab: BrowserTab) -> Text { tab.texts(css(".showing")).join(" ") }

// What each of the chart's marks stands for.
pub fn tips(tab: BrowserTab) -> List<Text> {
  List.filled_by(tab.count(css(".mark")), i => tab.name_of(css(".mark:nth-child({i + 1})")))
}

// What's drawn in one frame. The hand and the fingers are in hundredths of the reach's radius.
pub data Frame { hand: Spot, fingers: List<Spot> }

pub fn frame_of(tab: BrowserTab) -> Frame {
  Frame {
    hand: position_of(tab, ".puck") * (100.0 / 70.0),
    fingers: fingertips(tab).map(tip => (tip - Spot { x: 140.0, y: 98.0 }) * (100.0 / 64.0)),
  }
}

// The box whose finger kept closest to where the hand had been `lag` frames earlier.
pub fn closest_follower(film: [Frame], lag: Int) -> Int {
  gaps = List.filled_by(5, box => {
    List.filled_by(film.size - lag, i => (film[i + lag].fingers[box] - film[i].hand).length()).sum()
  })

  [0, 1, 2, 3, 4].list().sorted_by(box => gaps[box])[0]
}

// The path of each band on the chart.
pub fn bands(tab: BrowserTab) -> List<Text> {
  List.filled_by(
    tab.count(css(".band")),
    i => tab.attribute(css(".band:nth-child({i + 1})"), "d") else "",
  )
}

// A mark's name, and the class of the shape that's drawn on its circle.
pub fn mark_at(tab: BrowserTab, position: Str) -> (Text, Text) {
  mark = `.mark[transform="translate(` + position + `)"]`
  (tab.name_of(css(mark)), tab.attribute(css("{mark} path"), "class") else "")
}

pub fn is_in_window(box: BoundingBox, wide: Int, high: Int) -> Bool {
  0.0 <= box.x <= F64(wide) - box.width and 0.0 <= box.y <= F64(high) - box.height
}
