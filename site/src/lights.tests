import test_tabs { BrowserTab, css, open_tab, wait }
import ./handling { angle_slider, open_players }
import ./listening { FakeSpeaker, expect_seeds, pitches }
import ./looking { drawn_seeds }
import ./speaker { Speaker }

with test_tabs, Speaker = FakeSpeaker {}

// Here seeds are numbered from 1, as on the page.
fn spot_of(tab: BrowserTab, number: Int) -> Text {
  point = drawn_seeds(tab)[number - 1].point
  "{point.x} {point.y}"
}

// Expects that the only player's card, beads and curve all show the same seeds.
fn expect_shown(tab: BrowserTab, route: Str, tune: Str, first: Int, last: Int) {
  expect tab.texts(css(".route")) == ["Seeds {route}"]
  expect tab.texts(css(".part li")).join(" ") == tune
  expect tab.texts(css(".bead")).join(" ") == tune.replace("3", "")
  curve = tab.attribute(css(".curve"), "d") else ""
  expect curve.starts_with("M{spot_of(tab, first)}L") and curve.ends_with("L{spot_of(tab, last)}")
}

fn is_playhead_on(tab: BrowserTab, number: Int) -> Bool {
  tab.attribute(css(".playhead"), "transform") == "translate({spot_of(tab, number)})"
}

test "going round, the card and the flower move on when the next stretch is heard" {
  tab = open_tab("/?arms=sky.harp.1.8.round&tempo=60")
  expect_shown(tab, "9, 17, 25", "– A D", 9, 25)
  tab.click("Play")

  // The fourth note has been sent by now, and is heard after 1.56 seconds.
  wait(1.5s)
  expect pitches(:harp) == [69, 62, 64]
  expect_shown(tab, "9, 17, 25", "– A D", 9, 25)
  expect tab.is_visible("Now on arm 1") and tab.texts(css(".sounding")) == ["D"]
  expect is_playhead_on(tab, 25)
  wait(100ms)
  expect_shown(tab, "4, 12, 20, 28", "E A3 – A", 4, 28)
  expect tab.is_visible("Now on arm 4") and tab.texts(css(".sounding")) == ["E"]
  tab.click("Back to the center")
  expect_shown(tab, "9, 17, 25", "– A D", 9, 25)
}

test "a long stretch's tune is shown once, and lit each time round" {
  tab = open_tab("/?melody=C+D+E+F+G&arms=sky.harp.2.21.stretch&tempo=90")
  tab.click("Play")
  wait(500ms)
  expect tab.texts(css(".part li")) == ["F", "G", "C", "D", "E"]
  for note in ["F", "G", "C", "D", "E", "F", "G", "C", "F"] {
    expect tab.texts(css(".sounding")) == [note]
    wait(1s)
  }
}

test "a playhead keeps within its stretch as the angle moves that" {
  tab = open_tab("/?arms=sky.harp.2.21.stretch&angle=137.408&tempo=180")
  tab.click("Play")
  wait(3.7s)
  tab.click("Pause")
  wait(1s)

  // Its last seed was 191, which ends the stretch at Golden, and isn't in it at 137.625°.
  expect is_playhead_on(tab, 212)
  tab.click("Golden")
  expect is_playhead_on(tab, 191)
  tab.type(angle_slider, "137625")
  expect tab.is_visible("Remove arm 2 of 21") and tab.count(css(".trail")) == 1
  expect tab.count(css(".playhead")) == 0 and tab.count(css(".sounding")) == 0
}

const why_silent = "It's silent, since none of its seeds is a neighbor of the next."

test "a player with no stretch is silent and says why, until a nudge gives them one" {
  tab = open_players("sky.harp.22.76.stretch", angle: "137.308")
  tab.click("Play")
  wait(3s)
  expect pitches(:harp) == [] and tab.is_visible(why_silent)
  expect tab.count(css(".playhead, .curve, .bead, .sounding")) == 0
  tab.click("+0.01")
  wait(4s)
  expect_seeds(:harp, [250, 326, 250])
  expect tab.count(css(".playhead")) == 1 and not tab.is_visible(why_silent)

  // Once they've been due without a stretch, their old playhead doesn't come back with it.
  tab.click("−0.01")
  wait(1s)
  tab.click("+0.01")
  expect tab.count(css(".playhead, .sounding")) == 0
  wait(1.5s)
  expect_seeds(:harp, [250], after: 3)
}

test "going round from an arm with no stretch, a player is shown where they'll begin" {
  tab = open_tab("/?angle=137.308&arms=sky.harp.22.76.round")
  expect tab.texts(css(".part h3")) == ["arm 22 of 76"] and tab.is_visible("Now on arm 43")
  expect_shown(tab, "271, 347", "G A", 271, 347)
}

test "the card, the beads and the curve show just the phrase" {
  (player, length, route, tune, first, last) = each(
    ("2.21.stretch", "4", "44, 65, 86, 107", "C D – E", 44, 107),
    ("12.34.stretch", "8", "80, 114, 148 … 318", "D E G A G E – D", 80, 318),
    ("1.8", "6", "1, 9, 17 … 41", "A3 – A D C E", 1, 41),
    ("4.13.round", "4", "17, 30, 43, 56", "A E D A3", 17, 56),
    ("1.8.stretch", "6", "9, 17, 25", "– A D", 9, 25),
  )
  tab = open_tab("/?arms=sky.harp.{player}")
  tab.click("Phrases of {length}")
  expect_shown(tab, route, tune, first, last)
}

test "going round, the card and the flower move on with each phrase" {
  tab = open_tab("/?arms=sky.harp.4.13.round&tempo=120")
  for control in ["Phrases of 4", "Play"] { tab.click(control) }
  wait(2s)
  expect tab.is_visible("Now on arm 4") and tab.texts(css(".sounding")) == ["A3"]
  expect is_playhead_on(tab, 56)
  wait(100ms)
  expect tab.is_visible("Now on arm 12") and tab.texts(css(".sounding")) == ["A3"]
  expect_shown(tab, "12, 25, 38, 51", "A3 D G G", 12, 51)
}

test "a playhead keeps within its phrase as the length changes" {
  tab = open_tab("/?arms=sky.harp.2.21.stretch&tempo=180")
  tab.click("Play")
  wait(2.7s)
  tab.click("Pause")
  wait(1s)

  // Its last seed was 149, which ends a phrase of 6, and isn't in one of 4.
  expect is_playhead_on(tab, 170)
  tab.click("Phrases of 6")
  expect is_playhead_on(tab, 149) and tab.texts(css(".playhead")) == ["A"]
  tab.click("Phrases of 4")
  expect tab.count(css(".playhead, .sounding")) == 0
  tab.click("Full phrases")
  expect is_playhead_on(tab, 170) and tab.texts(css(".sounding")) == ["A"]
}

test "a phrase that outlasts its tune has a bead for each seed, and its tune is shown once" {
  tab = open_tab("/?arms=sky.harp.55.55")
  tab.click("Phrases of 8")
  expect tab.texts(css(".route")) == ["Seeds 55, 110, 165 … 385"]
  expect tab.count(css(".bead")) == 7 and tab.texts(css(".part li")) == ["C"]
}
