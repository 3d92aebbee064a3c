// How numbers are written.

// From 0 to 100. Anything's share of nothing is 0.
pub fn percent(part: Int, whole: Int) -> F64 {
  if whole == 0 { 0.0 } else { 100.0 * F64(part) / F64(whole) }
}

// Rounding never turns some into none, or most into all.
pub fn share(part: Int, whole: Int) -> Text {
  rounded = percent(part, whole).to_fixed(1)
  if part > 0 and rounded == "0.0" { return "<0.1%" }
  if part < whole and rounded == "100.0" { return ">99.9%" }
  "{rounded}%"
}

pub fn samples(count: Int) -> Text { count.with_noun("sample", "samples") }

pub fn unread(lines: Int) -> Text { "{lines.with_noun("line", "lines")} couldn't be read" }

pub fn change(count: Int) -> Text {
  if count > 0 { "+{count.with_commas()}" } else { count.with_commas().replace("-", "−") }
}

expect change(1200) == "+1,200" and change(-5) == "−5" and change(0) == "0"
expect share(1, 3) == "33.3%" and share(2, 3) == "66.7%" and share(5, 5) == "100.0%"
expect share(0, 0) == "0.0%" and share(1, 9999) == "<0.1%" and share(9998, 9999) == ">99.9%"
expect samples(1) == "1 sample" and samples(1200) == "1,200 samples"
