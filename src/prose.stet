// Small helpers for writing English.

const line_width = 78

// Joins items as in "a, b and c".
pub fn list(items: [Text]) -> Text {
  if items.size < 2 { return items.join("") }
  items[..items.size - 1].join(", ") + " and " + items[items.size - 1]
}

// Breaks a paragraph of ASCII text into lines, and begins each but the first with `indent`.
pub fn wrap(paragraph: Str, indent: Str = "") -> Text {
  var lines = List<Text>()
  for word in paragraph.words() {
    if edit lines.last() is some(line) and line.size + 1 + word.size <= line_width {
      line.add(" {word}")
    } else {
      lines.push(if lines.is_empty() { "{word}" } else { "{indent}{word}" })
    }
  }

  lines.join("\n")
}

expect list([]) == "" and list(["a"]) == "a" and list(["a", "b", "c"]) == "a, b and c"
expect wrap("a".repeat(76) + " b c", "  ") == "a".repeat(76) + " b\n  c"
