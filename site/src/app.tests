import test_tabs { css, open_tab }

test "the page opens on the sample's findings" with test_tabs {
  tab = open_tab("/")
  expect tab.texts(css("h1")) == ["Sample morning"]
  expect tab.count(css(".line-card")) == 3
}
