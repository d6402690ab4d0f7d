import test_tabs { BrowserTab, css, open_tab, wait }
import ./handling { angle_field }
import ./looking { phrase_choice }

with test_tabs

test "a copied link opens the same piece in a friend's browser" {
  tab = open_tab("/")
  tab.type("Melody", "F#3 - Bb")
  tab.click("Remove arm 1 of 8")
  tab.type("Instrument for arm 4 of 13", "Koto")
  tab.type("Tempo", "72")
  tab.click("As it grew")
  tab.click("Lucas")
  tab.click("Copy link")
  expect tab.is_visible("Copied a link to this flower.")
  link = tab.copied() else ""
  expect link.starts_with("http") and link.ends_with(tab.address())

  friend = open_tab(tab.address(), browser: "friend")
  expect friend.value("Melody") == "F#3 - Bb" and friend.value(angle_field) == "99.502°"
  expect friend.value("Tempo") == "72" and friend.attribute("As it grew", "aria-pressed") == "true"
  expect friend.count(css(".part")) == 3 and friend.value("Instrument for arm 4 of 11") == "koto"
}

test "keeping the address doesn't disturb someone who's typing" {
  tab = open_tab("/")
  tab.type("Melody", "c d x")
  wait(1s)
  expect tab.address().starts_with("/?melody=C%20D&")
  expect tab.is_focused("Melody") and tab.value("Melody") == "c d x"
}

test "the address is filled in once the page differs from a fresh one, and not before" {
  (link, is_filled_in) = each(("/", false), ("/?tempo=104", false), ("/?tempo=72", true))
  tab = open_tab(link)
  wait(1s)
  expect (tab.address() != link) == is_filled_in
  tab.click("Clear")
  wait(1s)
  expect tab.address().starts_with("/?melody=A3%20C%20D")
}

test "a damaged link still opens a flower" {
  tab = open_tab("/?melody=nonsense&angle=400&tempo=0&rhythm=polka")
  expect tab.has_text(css("#melody-advice"), "“nonsense” isn't a note.")
  expect tab.value(angle_field) == "137.508°" and tab.value("Tempo") == "104"
  expect tab.count(css(".part")) == 4
}

test "a link's tempo is used only if it's from 50 to 200" {
  (given, opened) = each((49, 104), (50, 50), (200, 200), (201, 104))
  expect open_tab("/?tempo={given}").is_visible("{opened} beats a minute")
}

test "a link with no phrase length, or an unreadable one, gets Full and keeps the rest" {
  tab = open_tab("/?melody=F+G+A&angle=99.502&arms=mint.koto.2.7.round&tempo=72&rhythm=free")
  for control in ["Phrases of 6", "Copy link"] { tab.click(control) }
  link = tab.address()
  expect link.ends_with("&phrase=6")
  tab.visit(
    link.replace("&phrase=6", each("", "&phrase=", "&phrase=5", "&phrase=0", "&phrase=many"))
  )
  expect phrase_choice(tab) == ["Full"]
  tab.click("Copy link")
  expect tab.address() == link.replace("&phrase=6", "&phrase=full")
}

test "an old link opens on Full and Whole arm" {
  tab = open_tab("/?arms=sky.harp.1.8")
  expect phrase_choice(tab) == ["Full"] and tab.value("Path for arm 1 of 8") == "whole"
}

fn paths_in(tab: BrowserTab) -> List<Text> {
  [tab.value("Path for arm 1 of 8"), tab.value("Path for arm 4 of 13")]
}

test "a reload and a copied link both keep each player's path" {
  tab = open_tab("/?arms=sky.harp.1.8_mint.mandolin.4.13")
  expect paths_in(tab) == ["whole", "whole"]
  (title, name) = each(("Visible stretch", "stretch"), ("Round the family", "round"))
  tab.type("Path for arm 1 of 8", title)
  tab.reload()
  expect paths_in(tab) == [name, "whole"]
  tab.click("Copy link")
  expect paths_in(open_tab(tab.address(), browser: "friend")) == [name, "whole"]
}

test "a reload and a copied link both keep the phrase length" {
  tab = open_tab("/?phrase={each("full", "4")}")
  (button, title) = each(("Phrases of 6", "6"), ("Full phrases", "Full"))
  tab.click(button)
  tab.reload()
  expect phrase_choice(tab) == [title]
  tab.click("Copy link")
  expect (tab.copied() else "").ends_with(tab.address())
  expect phrase_choice(open_tab(tab.address(), browser: "friend")) == [title]
}
