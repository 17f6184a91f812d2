// The log as a spreadsheet.
import csv { ColumnFormat }
import ./log_entry { Row }

data Column { heading: Text, format: ColumnFormat, cells: List<Text> }

fn columns(rows: [Row]) -> List<Column> {
  [
    column("Run", :general, rows, it => "{it.number}"),
    column("Pipe", :words, rows, it => it.pipe.join("; ")),
    column("From", :words, rows, it => copy it.from),
    column("Meters", :general, rows, it => "{it.distance}"),
    column("Stopped by", :words, rows, it => copy it.stop),
    column("Note", :words, rows, it => copy it.note),
    column("Crew", :words, rows, it => copy it.crew),
    column("Logged", :general, rows, it => "{it.logged_at}"),
    column("Status", :words, rows, it => copy it.status),
    column("Struck out by", :words, rows, it => copy it.struck_by),
    column("Struck out at", :general, rows, it => it.struck_at.map(time => "{time}") else ""),
    column("Reason", :words, rows, it => copy it.reason),
    column("Toward", :words, rows, it => copy it.toward),
  ]
}

fn column(heading: Str, format: ColumnFormat, rows: [Row], cell: fn(Row) -> Text) -> Column {
  Column { heading, format, cells: rows.map(row => cell(row)) }
}

// The mark at the start tells Excel that this is UTF-8.
pub fn as_csv(rows: [Row]) -> Text {
  all = columns(rows)
  var sheet = csv.Writer.for_people(',', all.map(it => it.format))
  sheet.write_row(all.map(it => copy it.heading))
  for position in 0..rows.size { sheet.write_row(all.map(it => copy it.cells[position])) }
  "\u{feff}{sheet.take_text()}"
}
