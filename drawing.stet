// A chart as text, with the fastest row at the top and starboard on the right. The lasting trials
// come first, and then a block for each turn-back time.

part of harbor

pub Chart is Shown {
  fn text(self) -> Text {
    best = smallest_clear(@trials)
    sidesteps = @sidesteps()
    lasting = @trials[..@trials.size - sidesteps.size]
    var lines = @block(lasting, best), rest = sidesteps
    for time in @turn_back_times {
      count = rest.partition_point(trial => trial.sidestep?.turn_back_in == time)
      lines.push("Turn back at {time.float_seconds()} s")
      lines.append(@block(rest[..count], best))
      rest = rest[count..]
    }

    not_tried = if @turn_back_times.is_empty() { "" } else { "   - not tried" }
    lines.push("@ suggested   . clear   x vessel   ? stale vessel   # edge{not_tried}")
    if not @stale_ids.is_empty() {
      lines.push("Stale positions: {@stale_ids.map(id => "{id}").join(", ")}")
    }

    lines.join("\n")
  }
}

// The rows and the scale for some trials, which are in ascending order of speed and course.
fn Chart.block(self, trials: [Trial], best: Trial?) -> List<Text> {
  labels = @speed_changes.map(knots => "{signed(knots)} kn ")
  indent = labels.map(label => label.size).max() else 0
  var lines = List<Text>(), rest = trials
  for row, knots in @speed_changes {
    var line = labels[row].pad_start(indent)
    for degrees in @course_changes {
      if rest.first() is some(next)
          and next.speed_change == knots
          and next.course_change == degrees {
        line.add(next.mark(best))
        rest = rest[1..]
      } else {
        line.add("-")
      }
    }

    lines.push(line)
  }

  lines.reverse()
  lines.push(" ".repeat(indent) + course_scale(@course_changes))
  lines
}

fn Trial.mark(self, best: Trial?) -> Str {
  if best == self { return "@" }
  blocker = @blocked_by else return "."
  :vessel(target) = blocker.hazard else return "#"
  if target.is_stale { "?" } else { "x" }
}

// Labels the column for no change, and every tenth one from it. No label is ten characters wide.
fn course_scale(changes: [F64]) -> Text {
  ahead = changes.count(change => change < 0.0)
  var scale = ""
  for column in ahead % 10..changes.size by 10 {
    scale.add(" ".repeat(column - scale.size))
    scale.add("^{signed(changes[column])}")
  }

  scale + " deg"
}

fn signed(change: F64) -> Text { "{if change > 0.0 { "+" } else { "" }}{change.round_to(2)}" }
