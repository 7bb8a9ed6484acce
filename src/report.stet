// Lays out the levels after each event as a table.
import time
import unicode { Align }
import ./quantity { Quantity }
import ./replay { History }
import ./setup { Setup }
import ./tank { Level }

// Three places show a dose of trace elements, such as 0.025 mg/L of iron.
type ShownLevel = Decimal(3)

pub fn render(aquarium: Setup, history: History) -> Text {
  var rows = List<List<Text>>()
  rows.push(row("Time", "Line", "Event", aquarium.nutrients))
  rows.push(row("", "", "start", aquarium.start.map(level_text)))
  for i, event in history.events {
    levels = history.levels[i].map(level_text)
    rows.push(row(timestamp_text(event.time), "{event.line_number}", event.description, levels))
  }

  var alignments: List<Align> = [:left, :right, :left]
  alignments.grow_by(aquarium.nutrients.size, :right)
  volume = Quantity { number: aquarium.volume, unit: :liters }
  "Estimated mg/L at full volume ({volume}), ignoring what plants absorb\n\n"
    + unicode.format_table(rows, alignments)
}

fn row(when: Str, line: Str, event: Str, nutrients: [Text]) -> List<Text> {
  var cells: List<Text> = [when, line, event]
  cells.extend(nutrients)
  cells
}

fn level_text(level: Level) -> Text {
  shown = ShownLevel.from_decimal(level, :half_up) else panic("a level fits with fewer places")
  shown.text()
}

fn timestamp_text(moment: Moment) -> Text {
  clock = time.time_of_day(moment)
  "{time.date(moment)} {clock.hour.zero_pad(2)}:{clock.minute.zero_pad(2)}"
}
