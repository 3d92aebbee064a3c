import test_tabs { css, role }
import ../helpers { capture, open_with }

with test_tabs

test "the help shows what each step does" {
  tab = open_with(capture)
  tab.press("?")
  expect tab.texts(css(".help li code"))[1] == "main › wrap › draw ⟶ main › draw"
  expect tab.texts(css(".help li code"))[6..] == [
    "main+0x10 › Hash(int) [clone .cold] ⟶ main › Hash(int)",
    "main+0x10 › Map<Id>::Find(Id) const ⟶ main › Map::Find",
    "main › Pool::alloc › malloc ⟶ main › Memory › Memory",
  ]
  expect tab.has_text(css(".help"), "what the found functions cost together")
  expect tab.has_text(css(".help"), "mark stands for places that are too thin or too many to draw")
  tab.click("Close")
  expect tab.count(role(:dialog)) == 0
}
