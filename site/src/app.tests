import test_tabs { BrowserTab, css, open_tab, wait }
import ./handling { open_players, open_touch_screen }
import ./listening { FakeSpeaker, pitches }
import ./looking { tune_of }
import ./speaker { Speaker }

with test_tabs

test "the first tune in README.md is shown and played as it says" with Speaker = FakeSpeaker {} {
  tab = open_tab("/?melody=C+D+E+F+G+A+B&arms=sky.harp.1.13_mint.guitar.1.8")
  expect tab.texts(css(".route")) == ["Seeds 1, 14, 27 … 391", "Seeds 1, 9, 17 … 393"]
  expect tune_of(tab, "arm 1 of 13") == "C B A G F E D"
  expect tune_of(tab, "arm 1 of 8") == "C D E F G A B"
  tab.click("Play")
  wait(4s)
  expect pitches(:harp)[..7] == [60, 71, 69, 67, 65, 64, 62]
  expect pitches(:guitar)[..7] == [60, 62, 64, 65, 67, 69, 71]
}

test "the page fits a phone, a tablet and a laptop, with Play on the first screen" {
  (width, height) = each((360, 700), (820, 1100), (1280, 680))
  tab = open_tab("/")
  tab.resize(width, height)
  expect not tab.overflows_horizontally(css("html"))
  play = tab.bounding_box("Play")
  expect play.y + play.height <= F64(height)
}

test "the first four cards, Play and the phrase choice fit a window of 1280 by 800" {
  tab = open_tab("/")
  tab.resize(1280, 800)
  tab.click(each("Full phrases", "Phrases of 4"))
  controls = tab.bounding_boxes(css(".play, .phrase"))
  expect controls.size == 2 and controls.all(box => box.y >= 0.0 and box.y + box.height <= 800.0)
  expect tab.bounding_box(css("main")).y == 0.0  // The click didn't have to scroll.
  cards = tab.bounding_boxes(css(".part"))
  expect cards.size == 4 and cards.all(card => card.y + card.height <= 800.0)
}

fn are_controls_in_view(tab: BrowserTab, height: Int) -> Bool {
  boxes = tab.bounding_boxes(css(".transport button, .transport input"))
  boxes.size == 9 and boxes.all(box => box.y >= 0.0 and box.y + box.height <= F64(height))
}

test "in a low window, the playing controls are in view before 200 pixels of scrolling" {
  set_time_limit(120s)
  (width, height) = each((667, 375), (844, 390), (915, 412), (932, 430), (1280, 450))
  tab = open_tab("/")
  tab.resize(width, height)
  tab.scroll_by(css("h1"), 0.0, 199.0)
  expect tab.bounding_box(css("main")).y == -199.0 and are_controls_in_view(tab, height)
}

// The widths lie on both sides of each change of layout. A touch screen has taller controls.
test "at any size, the playing controls are just below the flower, and no scrolling holds them back" {
  set_time_limit(120s)
  width = each(320, 799, 800, 1151, 1152, 1920)
  tab = if each(false, true) { open_touch_screen(width, 900) } else { open_tab("/") }
  for height in [280, 390, 480, 600, 900] {
    tab.resize(width, height)
    (flower, controls) = (tab.bounding_box(css(".picture")), tab.bounding_box(css(".transport")))
    expect 0.0 <= controls.y - (flower.y + flower.height) <= 64.0
    hidden = max(0.0, controls.y + controls.height - F64(height)).ceil()
    if hidden > 0.0 { tab.scroll_by(css("h1"), 0.0, hidden) }
    expect are_controls_in_view(tab, height)

    // Beside the panels, they stay in view to the end of the page.
    tab.scroll_by(css(".play"), 0.0, 5000.0)
    expect width < 800 or are_controls_in_view(tab, height)
    tab.scroll_by(css("main"), 0.0, -5000.0)
    expect tab.bounding_box(css("main")).y == 0.0
  }
}

test "the piano keys stay put while the melody grows" {
  tab = open_tab("/")
  before = tab.bounding_box("Add C4")
  tab.paste("Melody", " F#3".repeat(20))
  expect tab.bounding_box("Add C4") == before
}

test "the real speaker plays without complaint" {
  tab = open_tab("/")
  tab.click("Play")
  wait(1s)
  expect tab.is_visible("Pause") and tab.count(css(".playhead")) == 4
  expect tab.count(css(".toast")) == 0
}

test "the page survives random use" {
  set_time_limit(120s)
  tab = open_tab("/")
  tab.set_frame_rate(4)
  tab.run_random_steps(40)
}

test "the cards stay put as players go round, and as stretches grow, shrink and go"
    with Speaker = FakeSpeaker {} {
  set_time_limit(120s)

  // The first stretch here comes and goes. The second grows from one row of notes to two.
  (angle, arm, there, back) =
    each(("137.308", "22.76", "+0.01", "−0.01"), ("137.508", "2.21", "−0.1", "+0.1"))
  players = "sky.harp.{arm}.stretch_mint.koto.{arm}.round_lime.harp.1.8.round"
  tab = open_players(players, angle: angle)
  tab.resize(each(320, 390, 1280), 800)
  tab.click("Play")
  tab.focus(there)
  pieces = css(".part, .part select")
  before = tab.bounding_boxes(pieces)
  for nudge in [there, back] {
    routes = tab.texts(css(".route"))
    tab.click(nudge)
    wait(3s)
    for i, route in tab.texts(css(".route")) { expect route != routes[i] }
    expect tab.bounding_boxes(pieces) == before
    expect not tab.overflows_horizontally(css("html, .part, .about"))
  }
}

test "with a phrase length, a card keeps room for just a phrase, and stays put as that comes and goes" {
  tab = open_players("sky.harp.22.76.stretch_lime.harp.1.8.round", angle: "137.308")
  tab.resize(each(320, 1280), 800)
  tab.click("Phrases of 4")
  tab.focus("+0.01")
  expect tab.count(css(".part li")) == 8 and tab.count(css(".silence")) == 1
  before = tab.bounding_boxes(css(".part"))
  tab.click("+0.01")
  expect tab.count(css(".silence")) == 0 and tab.bounding_boxes(css(".part")) == before
}
