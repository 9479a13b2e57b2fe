// What the page calls things.
import ./network { Count }
import ./supplies { Supplies }

// Lines are lettered like a spreadsheet's columns, so that AA comes after Z.
pub fn line_name(number: Count) -> Text {
  if number == 0 { return "" }
  "{line_name((number - 1) / 26)}{Char(u8(65 + (number - 1) % 26))}"
}

pub fn dominoes(count: Int) -> Text { count.with_noun("domino", "dominoes") }

pub fn time(supplies: Supplies, beats: Int) -> Text {
  "{supplies.seconds(F64(beats)).to_fixed(2)} s"
}

// Such as "B, C and D".
pub fn listed(names: [Text]) -> Text {
  if names.size < 2 { return names.join("") }
  "{names[..names.size - 1].join(", ")} and {names[names.size - 1]}"
}

// Such as "line B" or "lines B and C".
pub fn named(kind: Str, names: [Text]) -> Text {
  "{kind}{if names.size == 1 { "" } else { "s" }} {listed(names)}"
}

// The lines that have these numbers, in order and each once, such as "lines B and C".
pub fn lines(numbers: [Count]) -> Text {
  named("line", Set.of(numbers).keys().sorted().map(number => line_name(number)))
}

expect [1, 26, 27, 53].map(number => line_name(number)) == ["A", "Z", "AA", "BA"]
expect lines([27, 2, 27]) == "lines B and AA" and lines([3, 3]) == "line C"
