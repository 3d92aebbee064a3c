import test_tabs { becomes_true, css, role }
import ../helpers { ledger_count, open_page, reload, rows }

with test_tabs

test "the dialog counts what it can read, and names the lines that it can't" {
  tab = open_page()
  tab.click("Add a capture")
  expect tab.is_disabled("Add") and tab.is_visible("No samples yet.")
  tab.type("Stacks", "a;b 1200\na;c\na 1.5\nd 4")
  expect tab.is_visible("1,204 samples in 2 stacks.")
  expect tab.texts(css(".bad-lines li")) == [
    "Line 2 doesn't end in a space and a count: a;c",
    "Line 3 has a count that isn't a plain whole number: a 1.5",
  ]
  tab.click("Add without 2 lines")
  expect rows(tab) == ["a 99.7% 1,200 0", ".b 99.7% 1,200 1,200", "d 0.3% 4 4"]
}

test "what was typed outlasts closing the dialog, but not adding it" {
  tab = open_page()
  tab.click("Add a capture")
  tab.type("Stacks", "a 1")
  tab.press("escape")
  tab.click("Add a capture")
  expect tab.value("Stacks") == "a 1"
  tab.click("Add")
  tab.click("Add a capture")
  expect tab.value("Stacks") == ""
}

test "pasting on the page offers to add what was pasted" {
  tab = open_page()
  tab.paste("Call tree", "a;b 2")
  tab.click("Add")
  expect rows(tab) == ["a 100.0% 2 0", ".b 100.0% 2 2"]
}

test "a paste on the page replaces stacks that were left in the dialog, and a reload discards them" {
  tab = open_page()
  tab.click("Add a capture")
  tab.type("Stacks", "a 1")
  tab.press("escape")
  tab.paste("Call tree", "b 2")
  expect tab.value("Stacks") == "b 2"
  reload(tab)
  tab.click("Add a capture")
  expect tab.value("Stacks") == ""
}

test "a large paste is added at once, without going into the field" {
  tab = open_page()
  tab.click("Add a capture")
  tab.paste("Stacks", "main;{"f".repeat(100)} 2\n".repeat(5000))
  expect tab.count(role(:dialog)) == 0 and rows(tab)[0] == "main 100.0% 10,000 0"
}

test "a large paste on the page takes the name that was left in the dialog, and leaves its stacks" {
  tab = open_page()
  tab.resize(1500, 950)
  tab.click("Add a capture")
  tab.type("Stacks", "a 1")
  tab.type("Name", "Mine")
  tab.click("Cancel")
  tab.paste("Call tree", "main 100\n" + "# ".pad_end(500_000, fill: 'x'))
  expect tab.count(role(:dialog)) == 0 and ledger_count(tab, "Captured") == "100"
  expect tab.texts(css("[aria-label=Capture] option:checked")) == ["Mine"]
  tab.click("Add a capture")
  expect tab.value("Stacks") == "a 1" and tab.value("Name") == ""
}

test "a dropped file is added, unless it has no stacks" {
  tab = open_page()
  tab.add_file("frame.txt", "text/plain", "a 3".bytes)
  tab.add_file("notes.txt", "text/plain", "hello".bytes)
  tab.drop_files(css(".app"), ["frame.txt", "notes.txt"])
  expect becomes_true(5s, () => tab.is_visible("notes.txt has no lines like “main;update 42”."))
  expect rows(tab) == ["a 100.0% 3 3"]
}

test "a large paste is added with the stacks that were in the field already" {
  tab = open_page()
  tab.click("Add a capture")
  tab.type("Stacks", "audio;mix 10000\n")
  tab.paste("Stacks", "main;{"f".repeat(100)} 2\n".repeat(5000))
  expect rows(tab)[0] == "audio 50.0% 10,000 0"
}

// Each gives what's in the field, the key that's pressed there, and how many of its samples stay.
const drafts: List<(Text, Text, Int)> = [
  ("", "ctrl+end", 0),
  ("é;ü 7\nb 30\n", "ctrl+end", 37),
  ("é;ü 7\nb 30", "ctrl+home", 37),
  ("é;ü 7\nb 30", "shift+home", 7),
  ("é;ü 7\nb 30", "ctrl+a", 0),
]

test "a paste of any size replaces just what's selected, and the capture has every other sample" {
  set_time_limit(3m)
  tab = open_page()
  for (draft, key, kept) in drafts {
    for padding in [1, most_bytes_shown] {
      tab.click("Add a capture")
      expect tab.value("Stacks") == ""
      tab.type("Stacks", draft)
      tab.press_in("Stacks", key)
      tab.paste("Stacks", "main 100\n# {"x".repeat(padding)}\n")
      if padding == 1 { tab.click("Add") }
      expect ledger_count(tab, "Captured") == "{100 + kept}"
    }
  }
}
