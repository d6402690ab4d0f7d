import test_tabs { BrowserTab, css, open_tab }

with test_tabs

fn traced_pairs(tab: BrowserTab) -> Int {
  (tab.attribute(css(".neighbors"), "d") else "").bytes.count(byte => byte == 'L')
}

test "the flower shows each pair of neighbors in the chosen family" {
  tab = open_tab("/")
  expect traced_pairs(tab) == 163
  tab.click("Family of 13")
  expect traced_pairs(tab) == 60
}

test "the closest family is shown while the chosen one is away" {
  tab = open_tab("/")
  chosen = css(".family[aria-pressed=true]")
  tab.click("Family of 34")
  tab.click("Lucas")
  expect tab.texts(chosen) == ["29"]
  tab.click("Golden")
  expect tab.texts(chosen) == ["34"]
}

test "each family's button has a picture of that family" {
  tab = open_tab("/")
  picture = tab.attribute(css("[aria-label='Family of 55'] path"), "d")
  tab.click("Family of 55")
  expect traced_pairs(tab) == 158 and picture == tab.attribute(css(".neighbors"), "d")
}
