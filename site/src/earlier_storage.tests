import codec
import test_tabs { BrowserTab, css, open_blank_tab, open_tab }
import ./helpers { chosen }
import ./rules/saved_job { blank }
import ./rules/units { Units }

with test_tabs

fn open_after_upgrade(earlier: Str) -> BrowserTab {
  tab = open_blank_tab()
  tab.store(:local, "job", earlier)
  tab.visit("/")
  tab
}

const earlier_job = `{"plan":{"room":{"length":900,"width":300,"height":250},"choices":{"lens":"mm50"}},"title":"Acme"}`

test "a sheet that an earlier version saved is carried on with" {
  tab = open_after_upgrade(earlier_job)
  expect chosen(tab) == ["50 mm"] and tab.count(css("[data-kind=warning]")) == 0
  tab.click("85 mm")
  tab.reload()
  expect chosen(tab) == ["85 mm"] and (tab.value("Length"), tab.value("Job")) == ("9.00 m", "Acme")

  // It doesn't come back in place of a newer one.
  tab.store(:unsent, "job", "damaged", is_heard: false)
  tab.reload()
  expect chosen(tab).is_empty()
}

test "each lens and roll of a sheet or a link from before My kit is read as it was" {
  set_time_limit(120s)
  (lens, roll) = each((35, 100), (50, 136), (85, 180), (105, 218), (135, 272), (200, 356))
  sheet = json.fill(
    `{"plan":{"room":{"length":900,"width":500,"height":300},"choices":{"lens":?,"backdrop":?}}}`,
    "mm{lens}",
    "cm{roll}",
  )
  laptop = open_tab("/")
  laptop.store(:unsent, "job", sheet, is_heard: false)
  laptop.reload()
  phone = open_tab("/#job={codec.base64_url(sheet)}", browser: "phone")
  for tab in [laptop, phone] {
    expect chosen(tab) == ["{lens} mm", "{Units.metric.length(roll)} paper"]
  }
}

test "a sheet that an earlier version saved is never dropped without a word" {
  is_readable = each(true, false)
  tab = open_after_upgrade(if is_readable { earlier_job } else { "damaged" })
  tab.visit("/#job={codec.base64_url(json.encode(blank))}")
  expect tab.is_visible("Open the linked sheet?") == is_readable
  expect tab.is_visible("The saved sheet couldn't be read, so this is a new one.") != is_readable
}
