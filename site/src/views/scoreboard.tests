import test_tabs { css, open_tab }

with test_tabs

test "the forecast is just how the week turns out" {
  tab = open_tab("/")
  expect tab.texts(css(".figure")) == ["16", "0.59"]
  expect tab.texts(css(".baseline")) == ["24 with Oldest first", "0.88 with Oldest first"]

  tab.type("Time of the week", "3600")
  tab.click("Quickest first")
  forecast = tab.texts(css(".figure"))
  expect forecast != ["16", "0.59"]

  tab.click("Skip to the end")
  expect tab.is_visible("How your week went") and tab.texts(css(".figure")) == forecast
}
