import ./helpers { Drawn, stacks_from }

fn flaws(text: Str) -> List<(Int, Flaw)> { parse(text).bad_lines.map(bad => (bad.line, bad.flaw)) }

test "a line is a chain of names and a count" {
  expect parse("main;update 3\r\n\n# a comment\n  main ; operator new(unsigned long)\t12 ")
    == Reading {
      stacks: [
        Stack { frames: ["main", "update"], count: 3, line: 1 },
        Stack { frames: ["main", "operator new(unsigned long)"], count: 12, line: 4 },
      ],
    }
}

test "gaps in a chain are named, and a count may stand alone" {
  expect parse("a;;b 1\na;b; 2\n 7").stacks.map(it => it.frames)
    == [["a", "[unknown]", "b"], ["a", "b"], []]
}

test "a byte order mark isn't part of the first name" {
  expect write(parse("\u{feff}a 1\na 2").stacks) == "a 3\n"
}

test "a name that begins with # isn't a comment" {
  expect write(parse("#\n# cpus: 8\n#draw;a 2").stacks) == "#draw;a 2\n"
}

test "a count of zero is no stack and no mistake" { expect parse("a;b 0") == Reading {} }

test "each line that can't be read is reported, and the rest are kept" {
  text = "a;b\na 1.5\na 2\na -3\na 1,000\né;ü"
  expect flaws(text)
    == [(1, :no_count), (2, :not_whole), (4, :not_whole), (5, :not_whole), (6, :no_count)]
  expect parse(text).stacks == [Stack { frames: ["a"], count: 2, line: 3 }]
}

test "the total can't overflow" {
  expect flaws("a 99999999999999999999999") == [(1, :too_many)]
  expect flaws("a 999999999999999\nb 2\nc 1") == [(2, :too_many)]
}

test "any text can be read" (text: Text) {
  reading = parse(text)
  bare_returns = text.replace("\r\n", "\n").bytes.count(byte => byte == '\r')
  expect reading.stacks.size + reading.bad_lines.size <= text.lines().size + bare_returns
}

type Written = stack(Drawn) | zero(Drawn) | fraction(Drawn) | uncounted | comment | blank

table Ending | text: Str {
  lf         | "\n"
  cr_lf      | "\r\n"
  cr         | "\r"
}

// A capture may be joined from several tools' files, so each line has a style of its own.
data Style { has_mark: Bool, has_tabs: Bool, ending: Ending }

test "each line of a capture is read as what it was written as" (lines: List<(Written, Style)>) {
  var text = ""
  var stacks = List<Stack>(), bad = List<(Int, Flaw)>()
  for index, (written, style) in lines {
    gap = if style.has_tabs { "\t" } else { " " }
    if style.has_mark { text.add("\u{feff}") }
    match written {
      :stack(drawn) => {
        stack = Stack { ..stacks_from([drawn])[0], line: index + 1 }
        text.add("{stack.frames.join(";")}{gap}{stack.count}")
        stacks.push(stack)
      }
      :zero(drawn) => text.add("{chain_of(drawn)}{gap}0")
      :fraction(drawn) => {
        text.add("{chain_of(drawn)}{gap}{drawn.extra}.5")
        bad.push((index + 1, :not_whole))
      }
      :uncounted => {
        text.add("a;b2")
        bad.push((index + 1, :no_count))
      }
      :comment => text.add("# a;b{gap}7")
      :blank => text.add(gap)
    }

    text.add(style.ending.text)
  }

  expect parse(text).stacks == stacks and flaws(text) == bad
}

fn chain_of(drawn: Drawn) -> Text { drawn.names.map(name => name.text).join(";") }

test "writing joins stacks that are the same" {
  expect write(parse("a;b 1\na 2\na;b 4").stacks) == "a;b 5\na 2\n"
}

test "what's written reads back with the same count for each chain" (drawn: List<Drawn>) {
  before = stacks_from(drawn)
  after = parse(write(before))
  expect after.bad_lines.is_empty()
  for stack in before + after.stacks {
    expect samples_of(after.stacks, stack.frames) == samples_of(before, stack.frames)
  }
}

fn samples_of(stacks: [Stack], frames: [Text]) -> Int {
  stacks.filter(stack => stack.frames == frames).sum(stack => stack.count)
}

test "a chain that would read as a comment keeps its samples when it's written" {
  chain = each("#", "# native")
  stacks = parse("main;{chain} 3").stacks.map(it => Stack { ..it, frames: it.frames[1..].list() })
  expect parse(write(stacks)).stacks.map(it => it.count) == [3]
}

test "a carriage return by itself ends a line" {
  expect write(parse("a;b 3\ra;c 4\r").stacks) == "a;b 3\na;c 4\n"
}

test "two files from Windows can be joined into one capture" {
  expect write(parse("\u{feff}a 1\r\n\u{feff}a 2\r\n\u{feff}# cpus: 8\r\n").stacks) == "a 3\n"
}
