import test_tabs { BrowserTab, css, open_tab }

with test_tabs

fn traced_pairs(tab: BrowserTab) -> Int {
  (tab.attribute(css(".neighbors"), "d") else "").bytes.count(byte => byte == 'L')
}

test "the flower shows each pair of neighbors in the chosen family" {
  tab = open_tab("/")
  expect traced_pairs(tab) == 163
  tab.click("Family of 13, counterclockwise")
  expect traced_pairs(tab) == 60
}

test "the closest family is shown while the chosen one is away" {
  tab = open_tab("/")
  chosen = css(".family[aria-pressed=true]")
  tab.click("Family of 34, counterclockwise")
  tab.click("Lucas")
  expect tab.texts(chosen) == ["29"]
  tab.click("Golden")
  expect tab.texts(chosen) == ["34"]
}

test "each family's button has a picture of that family" {
  tab = open_tab("/")
  picture = tab.attribute(css("[aria-label='Family of 55, clockwise'] > svg path"), "d")
  tab.click("Family of 55, clockwise")
  expect traced_pairs(tab) == 158 and picture == tab.attribute(css(".neighbors"), "d")
}

test "a family at the rim is shown, traced, chosen and linked like any other" {
  tab = open_tab("/?angle=137.965&arms=")
  tab.click("Scale")
  expect tab.texts(css(".family")) == ["5", "8", "13", "47", "60"]
  tab.click("Family of 60, counterclockwise")
  expect traced_pairs(tab) == 88 and tab.count(css(".arms button")) == 60
  tab.click("Play arm 1 of 60")
  expect tab.texts(css(".route")) == ["Seeds 301, 361"]
  tab.type("Path for arm 1 of 60", "Whole arm")
  tab.click("Copy link")
  friend = open_tab(tab.address(), browser: "friend")
  expect friend.texts(css(".route")) == ["Seeds 1, 61, 121 … 361"]
  expect friend.texts(css(".trail .bead")).join(" ") == "C G D A E B F"
  expect friend.texts(css(".part li")).join(" ") == "C G D A E B F"
}

fn family_button(number: Int) -> Text { ".family:nth-child({number})" }

fn spoken(tab: BrowserTab) -> List<Text> {
  List.filled_by(tab.count(css(".family")), i => tab.name_of(css(family_button(i + 1))))
}

test "each family's button tells a screen reader which way its arms wind" {
  tab = open_tab("/")
  expect spoken(tab) == [
    "Family of 8, clockwise",
    "Family of 13, counterclockwise",
    "Family of 21, clockwise",
    "Family of 34, counterclockwise",
    "Family of 55, clockwise",
  ]
  tab.click("Spokes")
  expect spoken(tab) == ["Family of 5, counterclockwise", "Family of 13, straight"]
}

fn arrow(tab: BrowserTab, number: Int) -> Text {
  shape = tab.attribute(css("{family_button(number)} .count path:first-child"), "d")
  shape else panic("an arrow has a shape")
}

test "each way of winding has its own arrow" {
  tab = open_tab("/")
  (clockwise, counterclockwise) = (arrow(tab, 1), arrow(tab, 2))
  expect arrow(tab, 3) == clockwise and arrow(tab, 4) == counterclockwise
  tab.click("Spokes")
  expect arrow(tab, 1) == counterclockwise
  expect Set.of([clockwise, counterclockwise, arrow(tab, 2)]).size == 3
}
