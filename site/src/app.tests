import test_tabs { css, open_tab }

with test_tabs

test "the page opens on a practice, and another can be chosen" {
  tab = open_tab("/")
  expect tab.texts(css(".heading h2")) == ["Tuesday practice"]
  expect tab.texts(css(".overview .value"))[4] == "228" and tab.is_visible("4 set aside")

  tab.click("The runaway")
  expect tab.texts(css(".practices [aria-pressed=true]")) == ["The runaway"]
  expect tab.texts(css(".overview .value"))[0] == "100%"
  expect tab.is_visible("0 stumbles of over 50 ms") and tab.is_visible("0 set aside")
}
