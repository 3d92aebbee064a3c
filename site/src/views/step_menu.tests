import test_tabs { css, role }
import ../helpers { capture, open_with, rows }

with test_tabs

test "a right click offers the steps for that row" {
  tab = open_with(capture)
  tab.right_click(css(".outline-row .function-name", text: "px!solve"))
  tab.click(role(:menuitem, "Collapse px!*"))
  expect rows(tab)[1] == ".px!* 25.0% 25 20" and tab.count(role(:menu)) == 0
}
