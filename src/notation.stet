// The text notation, which has a line for each bar:
//
//     1  3/4  | r1/4 3/8 1/8 |
//     2  2/4  | ~1/4 3:2[1/8 1/8 1/8] |
import unicode
import ./rhythm { Bar, Item }

pub fn write_bars(bars: [Bar]) -> Text {
  var rows = List<List<Text>>(), has_sounded = false
  for index, bar in bars {
    items = write_items(bar.items, edit has_sounded)
    rows.push(["{index + 1}", bar.meter.signature(), "| {items} |"])
  }

  unicode.format_table(rows, [:right, :right])
}

fn write_items(items: [Item], edit has_sounded: Bool) -> Text {
  var words = List<Text>()
  for item in items {
    match item {
      :note(note) => {
        mark = if note.is_onset { "" } else if has_sounded { "~" } else { "r" }
        words.push("{mark}{rhythm.fraction(note.length)}")
        if note.is_onset { has_sounded = true }
      }
      :tuplet(tuplet) => {
        inside = write_items(tuplet.items, edit has_sounded)
        words.push("{tuplet.ratio.count}:{tuplet.ratio.in_time_of}[{inside}]")
      }
    }
  }

  words.join(" ")
}
