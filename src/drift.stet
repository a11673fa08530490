// How the herd's average shape changes over the weeks.
import unicode
import ./game { Game }
import ./prose
import ./shape { Measure, Shape }

fn total(measure: Measure, herd: [Shape]) -> Int { herd.sum(build => measure.taken_of(build)) }

fn mean(measure: Measure, herd: [Shape]) -> F64 {
  require not herd.is_empty()

  F64(total(measure, herd)) / F64(herd.size)
}

// This divides just once, since the gap between two rounded means can fall short of a threshold
// that the true change meets.
fn change_in_mean(measure: Measure, founders: [Shape], herd: [Shape]) -> F64 {
  require not founders.is_empty() and not herd.is_empty()

  F64(total(measure, herd) * founders.size - total(measure, founders) * herd.size)
    / F64(herd.size * founders.size)
}

// Returns none if the change is too small to notice.
fn describe(measure: Measure, change: F64) -> Text? {
  if change.abs() < 0.5 { return none }
  degree = if change.abs() < 1.5 { "a little " } else if change.abs() < 4.0 { "" } else { "much " }
  "{degree}{if change < 0.0 { measure.less } else { measure.more }}"
}

pub fn summary(founders: [Shape], herd: [Shape]) -> Text {
  if herd.is_empty() {
    return "The herd is extinct. The wardrobe has never been so quiet."
  }

  means = Measure.all.map(measure => "{measure.name} {mean(measure, herd).to_fixed(1)}")
  changes =
    Measure.all.filter_map(measure => describe(measure, change_in_mean(measure, founders, herd)))

  trend = if changes.is_empty() { "hardly changed" } else { "grown {prose.list(changes)}" }
  "The herd of {herd.size} averages {prose.list(means)}. Since you began, it has {trend}."
}

fn chart_row(label: Str, herd: [Shape]) -> List<Text> {
  var row: List<Text> = [label, "{herd.size}"]
  if herd.is_empty() { return row }
  for measure in Measure.all { row.push(mean(measure, herd).to_fixed(1)) }
  row.push("#".repeat(herd.sum(build => build.strength()) / herd.size))
  row
}

pub fn chart(state: Game) -> Text {
  var rows: List<List<Text>> = [["Week", "Herd", "Width", "Stiff", "Hook", "Stiff + hook"]]
  rows.push(chart_row("start", state.founders))
  for index, week in state.history { rows.push(chart_row("{index + 1}", week.herd)) }
  unicode.format_table(rows, [:right, :right, :right, :right, :right]).trim_end()
}
