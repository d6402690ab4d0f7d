import test_tabs { BrowserTab, css, open_tab }
import ./handling { angle_slider, paste_over }
import ./listening { whole_arms }
import ./looking { drawn_seeds, tune_of }
import ./melody { Melody }

with test_tabs

const quartet: List<Text> = ["arm 1 of 8", "arm 4 of 13", "arm 2 of 21", "arm 12 of 34"]

fn chosen(tab: BrowserTab) -> List<Text> {
  tab.texts(css(".part h3")).map(title => title.lower_ascii())
}

test "each chosen arm shows its seeds and its tune" {
  tab = open_tab("/?arms={whole_arms}")
  tab.click("Scale")
  expect chosen(tab) == quartet
  expect tab.texts(css(".route")) == [
    "Seeds 1, 9, 17 … 393",
    "Seeds 4, 17, 30 … 394",
    "Seeds 2, 23, 44 … 380",
    "Seeds 12, 46, 80 … 386",
  ]
  expect tune_of(tab, "arm 1 of 8") == "C D E F G A B"
  expect tune_of(tab, "arm 4 of 13") == "F E D C B A G"
  expect tune_of(tab, "arm 2 of 21") == "D"
  expect tab.texts(css(".drone"))
    == ["The melody's 7 notes go evenly into 21, so every seed here is the same."]
}

test "a card remarks on a melody that goes evenly into its family, unless that's a single note" {
  tab = open_tab("/?melody=C+D&arms=sky.harp.1.8.stretch_mint.bass.1.13.stretch&phrase=4")
  remark = "The melody's 2 notes go evenly into 8, so every seed here is the same."
  expect tune_of(tab, "arm 1 of 8") == "C" and tune_of(tab, "arm 1 of 13") == "D C"
  expect tab.texts(css(".part[aria-label='arm 1 of 8'] .drone")) == [remark]
  expect tab.count(css(".drone")) == 1
  paste_over(tab, "C")
  expect tune_of(tab, "arm 1 of 8") == "C" and tune_of(tab, "arm 1 of 13") == "C"
  expect tab.count(css(".drone")) == 0
}

test "an arm's button switches it on and off" {
  tab = open_tab("/")
  tab.click("Family of 13, counterclockwise")
  expect tab.count(css(".arms button")) == 13
  expect tab.texts(css(".spacing")) == ["13 arms, each playing seeds 13 apart:"]
  tab.click("Play arm 13 of 13")
  expect chosen(tab) == quartet + ["arm 13 of 13"]
  expect tab.texts(css(".arms [aria-pressed=true]")) == ["4", "13"]
  tab.click("Play arm 13 of 13")
  expect chosen(tab) == quartet
}

test "a seventh arm is turned down, with a reason" {
  tab = open_tab("/")
  for number in 5..=7 { tab.click("Play arm {number} of 21") }
  expect chosen(tab) == quartet + ["arm 5 of 21", "arm 6 of 21"]
  expect tab.is_visible("All 6 players are busy. Remove one to make room.")
}

test "a new angle gives a new ensemble, and the old angle brings back the old one" {
  tab = open_tab("/")
  tab.click("Lucas")
  expect chosen(tab) == ["arm 1 of 7", "arm 4 of 11", "arm 2 of 18", "arm 12 of 29"]
  tab.type("Instrument for arm 4 of 11", "Koto")
  tab.click("Golden")
  expect chosen(tab) == quartet
  expect tab.value("Instrument for arm 4 of 13") == "koto"
}

test "the bass stays in the family of 34 for as long as that has 60 pairs" {
  tab = open_tab("/")
  tab.type(angle_slider, "137396")
  expect tab.texts(css(".family")) == ["8", "13", "21", "55"]
  expect tab.value("Instrument for arm 12 of 21") == "bass"
  tab.type(angle_slider, "137397")
  expect tab.texts(css(".family")) == ["8", "13", "21", "34", "55"]
  expect tab.value("Instrument for arm 12 of 34") == "bass"
}

test "a link's player regroups into a family at the rim, if that's the closest" {
  expect chosen(open_tab("/?angle=137.965&arms=sky.harp.50.55")) == ["arm 50 of 60"]
}

test "switching off an arm that two players have come to share removes them both" {
  tab = open_tab("/")
  tab.type(angle_slider, "144000")
  expect chosen(tab) == ["arm 1 of 5", "arm 4 of 5", "arm 2 of 5", "arm 2 of 5"]
  tab.click("Play arm 2 of 5")
  expect chosen(tab) == ["arm 1 of 5", "arm 4 of 5"]
}

test "with no arms left, the page says how to choose one" {
  tab = open_tab("/")
  for arm in quartet { tab.click("Remove {arm}") }
  expect tab.is_visible("No arms are chosen. Pick a number above, or a seed in the flower.")
}

test "when a card goes with the focus in it, the panel takes the focus" {
  tab = open_tab("/")
  tab.press_in("Remove arm 4 of 13", "enter")
  expect tab.is_focused(css("[aria-labelledby=ensemble-title]"))
}

test "a tune's octaves can be read without a mouse" {
  tab = open_tab("/?arms={whole_arms}")
  expect tune_of(tab, "arm 1 of 8") == "A3 – A D C E G C D G E"
}

test "any tune that's copied out as it's shown has its seeds' notes" (planted: Melody) {
  set_time_limit(5m)
  tab = open_tab("/?melody={melody.typed(planted).replace("#", "%23")}&arms=sky.harp.1.13")
  copied = melody.parse(tune_of(tab, "arm 1 of 13"))
  for seed in 0..400 by 13 {
    expect copied[seed / 13 % copied.size] == planted[seed % planted.size]
  }
}

test "a player's path goes with them as they regroup, and changes no seed's note" {
  tab = open_tab("/?arms=sky.harp.1.8")
  before = drawn_seeds(tab)
  tab.type("Path for arm 1 of 8", "Round the family")
  tab.click("Lucas")
  expect tab.value("Path for arm 1 of 7") == "round"
  tab.type("Path for arm 1 of 7", "Visible stretch")
  tab.click("Golden")
  expect tab.value("Path for arm 1 of 8") == "stretch" and drawn_seeds(tab) == before
}

test "two of a fresh page's players go round, and the others and a new one play their stretches" {
  tab = open_tab("/")
  tab.click("Play arm 5 of 21")
  expect chosen(tab).map(arm => tab.value("Path for {arm}"))
    == ["round", "round", "stretch", "stretch", "stretch"]
  expect tab.texts(css(".route"))[2..4] == ["Seeds 44, 65, 86 … 191", "Seeds 80, 114, 148 … 386"]
  expect tab.texts(css(".present")) == ["Now on arm 1", "Now on arm 4"]
  expect tune_of(tab, "arm 2 of 21") == "C D – E G A G E"
}
