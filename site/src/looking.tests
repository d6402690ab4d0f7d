// Reads back what the page shows, for tests to look at.
import test_tabs { BrowserTab, css }
import ./handling { angle_slider }
import ./seeds { Point }

pub data DrawnSeed { note: Text, point: Point }

// They're put in order by their distance from the center.
pub fn drawn_seeds(tab: BrowserTab) -> List<DrawnSeed> {
  var found = List<DrawnSeed>()
  for number in 1..=tab.count(css(".seeds")) {
    path = css(".seeds:nth-of-type({number})")
    note = tab.attribute(path, "data-note") else panic("seeds have a note")
    discs = tab.attribute(path, "d") else panic("seeds have a shape")
    for disc in discs[1..].split('M') {
      found.push(DrawnSeed {
        note,
        point: center_of(disc) else panic("a disc starts at its center"),
      })
    }
  }

  found.sorted_by(seed => seed.point.x.hypot(seed.point.y).ordered_bits())
}

fn center_of(disc: Str) -> Point? {
  (x, y) = disc.cut('m').0.cut(' ')
  Point { x: try x.to_float(), y: try y?.to_float() }
}

pub fn planted(tab: BrowserTab) -> Text { tab.texts(css(".melody .notes li")).join(" ") }

pub fn listed_melodies(tab: BrowserTab) -> List<Text> { tab.texts(css(".earlier button")) }

pub fn phrase_choice(tab: BrowserTab) -> List<Text> {
  tab.texts(css(".phrase [aria-pressed=true]"))
}

pub fn tune_of(tab: BrowserTab, arm: Str) -> Text {
  tab.texts(css(".part[aria-label='{arm}'] li")).join(" ")
}

pub fn shown_angle(tab: BrowserTab) -> Int {
  tab.value(angle_slider).to_int() else panic("a slider holds a number")
}
