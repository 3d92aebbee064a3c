import test_tabs { css }
import ../helpers { capture, details_title, open_page, open_with, rows, step_titles, templated }

with test_tabs

const scattered = """
  m;a;w;f 10
  m;b;w;f 10
  m;c;w;f 10
  m;d;f 8
  m;e;e;f 7
  m;x!a;x!b;x!c;x!d 30
  25
  """

test "each lead gives its reason, and goes when it's followed" {
  tab = open_with(scattered)
  expect tab.texts(css(".lead p")) == [
    "Takes 45.0% of the capture, scattered over 5 places. The largest has only 10.0%.",
    "Wraps calls in 3 places.",
    "Calls repeat in 7.0% of samples.",
    "Has 3 calls inside it.",
  ]
  expect tab.texts(css("figcaption .lit")) == ["f"]
  tab.click("Dissolve w")
  expect step_titles(tab) == ["Dissolve w"] and tab.count(css(".lead")) == 3
}

test "a lead charges a recursive function once, whichever way up the tree is" {
  tab = open_with("a;f;f 1\nb;f 1\nc;f 1\nd;f 1\nidle 6")
  for direction in ["Callers first", "Upside down"] {
    tab.click(direction)
    expect tab.texts(css(".scattered p"))
      == ["Takes 40.0% of the capture, scattered over 5 places. The largest has only 10.0%."]
  }
}

test "one click gathers the example's two hundred places into one" {
  tab = open_page()
  expect tab.is_visible("200 places")
  tab.click("Hoist Core::HashString")
  expect tab.is_visible("It's in one place.") and details_title(tab) == "Core::HashString"
  expect rows(tab) == ["Core::HashString 26.4% 4,386 3,721", ".libc!tolower 4.0% 665 665"]
}

test "Trim names is suggested for the function that it would gather, until it's taken" {
  tab = open_with(templated)
  expect tab.texts(css(".lead > div > *"))
    == ["Map::Find", "Takes 60.0% of the capture, under 3 names."]
  tab.click(css(".lead [aria-label='Trim names']"))
  expect tab.texts(css(".effect")) == ["Moves 95 samples"]
  expect details_title(tab) == "Worth a look" and tab.count(css(".lead")) == 0
}

test "Trim names comes first, with a share of the capture, and the scattered function stays lit" {
  tab = open_with("{scattered}\ng<A>() 10\ng<B>() 10\n80")
  expect tab.texts(css(".lead .code"))[..2] == ["g", "f"]
  expect tab.texts(css(".lead p"))[0] == "Takes 10.0% of the capture, under 2 names."
  expect tab.texts(css("figcaption .lit")) == ["f"]
}

test "two clicks gather the third example's many names, and then their places" {
  tab = open_page()
  tab.type("Capture", "Harbor, raw C++ names (example)")
  expect tab.texts(css(".lead:first-child > div > *"))
    == ["Core::Map::Find", "Takes 26.4% of the capture, under 309 names."]
  for title in ["Trim names", "Hoist Core::Map::Find"] {
    tab.click(css(".lead [aria-label='{title}']"))
  }

  expect rows(tab)[0] == "Core::Map::Find 26.4% 4,386 4,386" and tab.is_visible("Made from")
}
