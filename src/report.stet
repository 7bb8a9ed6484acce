// Lays out the levels after each event as a table, and then the readings as another.
import unicode { Align }
import ./quantity { Quantity }
import ./replay { History, timestamp_text }
import ./setup { Setup }
import ./tank { Level }
import ./usage { Comparison }

// Three places show a dose of trace elements, such as 0.025 mg/L of iron.
type ShownLevel = Decimal(3)

pub fn render(aquarium: Setup, history: History) -> Text {
  proved require history.levels.size == history.events.size

  // The levels come first, and with no test there's nothing else.
  claim any levels_table(shown_tank, shown) returned levels {
    identical(shown_tank, aquarium)
      and identical(shown, history)
      and result.starts_with(levels)
      and if every event in history.events { event.action is not :test(_) } { result == levels }
  }

  claim before readings_table(_, rows) {
    usage.are_comparisons(rows, history, aquarium.start, aquarium.volume)
  }

  claim before average_lines(_, rows) {
    usage.are_comparisons(rows, history, aquarium.start, aquarium.volume)
  }

  var text = levels_table(aquarium, history)
  comparisons = usage.compare_all(history, aquarium.start, aquarium.volume)
  if not comparisons.is_empty() { text.add(readings_table(aquarium, comparisons)) }
  averages = average_lines(aquarium, comparisons)
  if not averages.is_empty() { text.add("\n{averages.join("\n")}\n") }
  text
}

fn levels_table(aquarium: Setup, history: History) -> Text {
  proved require history.levels.size == history.events.size

  claim before unicode.format_table(rows, _) { shows_history(rows, aquarium, history) }
  claim any unicode.format_table(_, _) returned formatted { result.ends_with(formatted) }

  var alignments: List<Align> = [:left, :right, :left]
  alignments.grow_by(aquarium.nutrients.size, :right)
  volume = Quantity { number: aquarium.volume, unit: :liters }
  "Estimated mg/L at full volume ({volume}), ignoring what plants absorb\n\n"
    + unicode.format_table(table_rows(aquarium, history), alignments)
}

fn table_rows(aquarium: Setup, history: History) -> List<List<Text>> {
  proved require history.levels.size == history.events.size

  claim shows_history(result, aquarium, history)

  var rows = List<List<Text>>()
  rows.push(row("Time", "Line", "Event", aquarium.nutrients))
  rows.push(row("", "", "start", aquarium.start.map(level_text)))
  for i, event in history.events {
    levels = history.levels[i].map(level_text)
    rows.push(row(timestamp_text(event.time), "{event.line_number}", event.description, levels))
  }

  rows
}

fn row(when: Str, line: Str, event: Str, nutrients: [Text]) -> List<Text> {
  var cells: List<Text> = [when, line, event]
  cells.extend(nutrients)
  cells
}

fn readings_table(aquarium: Setup, comparisons: [Comparison]) -> Text {
  claim before unicode.format_table(shown, _) {
    shown.size == comparisons.size + 1 and every i, comparison in comparisons {
      shows_comparison(shown[i + 1], aquarium, comparison)
    }
  }

  claim any unicode.format_table(_, _) returned formatted { result.ends_with(formatted) }

  var rows: List<List<Text>> = [
    ["Time", "Line", "Nutrient", "Estimate", "Reading", "Used", "Per day"],
  ]
  for comparison in comparisons { rows.push(reading_row(aquarium, comparison)) }
  "\nReadings in mg/L, against the estimate just before each\n\n"
    + unicode.format_table(rows, [:left, :right, :left, :right, :right, :right, :right])
}

fn reading_row(aquarium: Setup, comparison: Comparison) -> List<Text> {
  claim shows_comparison(result, aquarium, comparison)

  per_day = if comparison.is_first { none } else { comparison.loss.per_day(aquarium.volume) }
  [
    timestamp_text(comparison.time),
    "{comparison.line_number}",
    aquarium.nutrients[comparison.reading.column],
    level_text(comparison.estimate),
    level_text(comparison.reading.level),
    comparison.loss.used(aquarium.volume).text(),
    if per_day is some(figure) { figure.text() } else { "-" },
  ]
}

fn average_lines(aquarium: Setup, comparisons: [Comparison]) -> List<Text> {
  claim are_averages(result, aquarium.nutrients, comparisons)

  var lines = List<Text>()
  for column, nutrient in aquarium.nutrients {
    total = usage.total_loss(comparisons, column) else continue
    average = total.per_day(aquarium.volume) else continue
    lines.push("{nutrient}: average use {average.text()} mg/L per day")
  }

  lines
}

fn level_text(level: Level) -> Text {
  claim is_shown_as(level, result)

  shown = ShownLevel.from_decimal(level, :half_up) else panic("a level fits with fewer places")
  shown.text()
}

// Below the headings and the starting levels, each event has one row, with the levels after it.
spec fn shows_history(rows: [List<Text>], aquarium: Setup, history: History) -> Bool {
  rows.size == history.events.size + 2
    and history.levels.size == history.events.size
    and rows[0].size >= 3
    and rows[0][3..] == aquarium.nutrients
    and shows_levels(rows[1], aquarium.start)
    and every i, event in history.events {
      shows_levels(rows[i + 2], history.levels[i])
        and rows[i + 2][1] == "{event.line_number}"
        and rows[i + 2][2] == event.description
    }
}

spec fn shows_levels(cells: [Text], levels: [Level]) -> Bool {
  cells.size == levels.size + 3 and every i, level in levels { is_shown_as(level, cells[i + 3]) }
}

spec fn shows_comparison(cells: [Text], aquarium: Setup, comparison: Comparison) -> Bool {
  loss = comparison.loss
  cells.size == 7
    and cells[1] == "{comparison.line_number}"
    and aquarium.nutrients.get(comparison.reading.column) == cells[2]
    and is_shown_as(comparison.estimate, cells[3])
    and is_shown_as(comparison.reading.level, cells[4])
    and shows_figure(cells[5], loss.mass.value(), loss.scale.value(), aquarium)
    and if comparison.is_first
        or not usage.counts_six_hours(loss.minutes.value(), loss.scale.value()) {
          cells[6] == "-"
        } else {
          shows_figure(cells[6], loss.mass.value() * 1440, loss.minutes.value(), aquarium)
        }
}

// There's a line for just those nutrients that have 6 counted hours in all, in their order.
spec fn are_averages(lines: [Text], nutrients: [Text], comparisons: [Comparison]) -> Bool {
  columns = range_list(0, nutrients.size).filter(column => usage.has_average(comparisons, column))
  lines.size == columns.size
    and every i, column in columns { lines[i].starts_with("{nutrients[column]}: average use ") }
}

spec fn shows_figure(text: Str, mass: Int, divisor: Int, aquarium: Setup) -> Bool {
  any figure: usage.Figure {
    text == figure.text()
      and if divisor > 0 { usage.is_rounded(figure, mass, divisor, aquarium.volume) }
  }
}

// The text is the nearest thousandth, and a half goes up.
spec fn is_shown_as(level: Level, text: Str) -> Bool {
  text == ShownLevel.units((level.units + 500_000) / 1_000_000).text()
}
