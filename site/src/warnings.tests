import test_tabs { css, open_tab }

with test_tabs

test "one warning covers a burst of changes, and the next change after it's dismissed has its own" {
  (first, second) = (open_tab("/"), open_tab("/"))
  second.type("Job", "Acme")
  expect first.count(css("[data-kind=warning]")) == 1
  first.click(each("OK", "Dismiss"))
  expect first.count(css("[data-kind=warning]")) == 0
  second.click("Headshot")
  expect first.count(css("[data-kind=warning]")) == 1
}
