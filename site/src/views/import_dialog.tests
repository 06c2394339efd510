import test_tabs { css, open_tab }
import ./reading { headlines }

with test_tabs

test "pasted figures are summed up before they're imported" {
  tab = open_tab("/?index=1")
  tab.click("Import figures")
  expect tab.is_disabled("Import")
  tab.type(
    css("textarea"),
    "Month,CPI\n2026 NOV,135.6\n2026 DEC,135.9\n2027 JAN,140\n2020-01 1\n2020-01 2",
  )
  expect tab.is_visible(
    "Found 3 figures. That changes 1 of yours. Skipped 1 other line. Left out 1 month with conflicting figures."
  )
  tab.click("Import")
  tab.click("The Attic, Kiln Lane")
  expect headlines(tab)[1] == "£795.38"
}

test "a dropped file is read, unless it isn't text" {
  tab = open_tab("/?index=1")
  tab.click("Import figures")
  tab.add_file("cpi.xls", "application/vnd.ms-excel", [0xd0, 0xcf, 0xff])
  tab.drop_files(css(".drop-zone"), ["cpi.xls"])
  expect tab.is_visible("That isn’t a text or CSV file.")
  tab.add_file("cpi.csv", "text/csv", "2026 NOV,135.6".bytes)
  tab.drop_files(css(".drop-zone"), ["cpi.csv"])
  expect tab.is_visible("Found 1 figure.")
}
