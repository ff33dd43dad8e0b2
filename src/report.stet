// The text that the commands print.
import unicode
import ./berth { Berth }

// How many lines each layout puts on each bollard.
pub fn bollard_use(berth: Berth) -> Text {
  var rows: List<List<Text>> = [["Bollard", "Places"] + berth.layouts.map(layout => layout.name)]
  for name, bollard in berth.layouts[0].bollards {
    used = berth.layouts.map(layout => "{layout.ties.count(tie => tie.bollard == name)}")
    rows.push([name, "{bollard.places}"] + used)
  }

  "The file is in order. Lines on each bollard, by layout:\n\n" + unicode.format_table(rows, [])
}
