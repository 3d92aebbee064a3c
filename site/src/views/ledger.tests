import test_tabs { wait }
import ../helpers { ledger, open_with, rows, take_step }

with test_tabs

test "the largest capture is counted exactly" {
  tab = open_with("m;f;f 999999999999996\nm;g 1\nw 2\n1\nlate 1")
  take_step(tab, "Exclude w")
  expect ledger(tab) == [
    "In the tree 999,999,999,999,997",
    "Excluded 3",
    "No stack 1",
    "Exclude w 2",
    "Captured 1,000,000,000,000,000",
  ]
  expect rows(tab) == [
    "m >99.9% 999,999,999,999,997 0",
    ".f >99.9% 999,999,999,999,996 0",
    "..f >99.9% 999,999,999,999,996 999,999,999,999,996",
    ".g <0.1% 1 1",
  ]
  expect tab.is_visible("1 line couldn't be read")
}

test "the reshaped stacks can be downloaded, with the excluded count in a comment" {
  tab = open_with("m;w;f 2\nm;f 1\nw 4\n5")
  take_step(tab, "Dissolve w")
  tab.click("Download the reshaped stacks")
  wait(100ms)
  [file] = tab.downloads() else panic("there's one download")
  expect file.name == "Mine reshaped.txt"
  expect file.text() == "# Samples excluded by reshaping: 9.\nm;f 3\n"
}
