// A chart as text, with the fastest row at the top and starboard on the right.

part of harbor

pub Chart is Shown {
  fn text(self) -> Text {
    best = smallest_clear(@trials)
    labels = @speed_changes.map(knots => "{signed(knots)} kn ")
    indent = labels.map(label => label.size).max() else 0
    width = @course_changes.size
    var lines = List<Text>()
    for row, label in reverse labels {
      marks = @trials[row * width..(row + 1) * width].map(trial => trial.mark(best))
      lines.push(label.pad_start(indent) + marks.join(""))
    }

    lines.push(" ".repeat(indent) + course_scale(@course_changes))
    lines.push("@ suggested   . clear   x vessel   ? stale vessel   # edge")
    if not @stale_ids.is_empty() {
      lines.push("Stale positions: {@stale_ids.map(id => "{id}").join(", ")}")
    }

    lines.join("\n")
  }
}

fn Trial.mark(self, best: Trial?) -> Str {
  if best == self { return "@" }
  if @is_clear { return "." }
  :vessel(target) = @nearest?.hazard else return "#"
  if target.is_stale { "?" } else { "x" }
}

// Labels the column for no change, and every tenth one from it. No label is ten characters wide.
fn course_scale(changes: [F64]) -> Text {
  ahead = changes.count(change => change < 0.0)
  var scale = ""
  for column in ahead % 10..changes.size by 10 {
    scale.add(" ".repeat(column - scale.size))
    scale.add("^{signed(changes[column])}")
  }

  scale + " deg"
}

fn signed(change: F64) -> Text { "{if change > 0.0 { "+" } else { "" }}{change.round_to(2)}" }
