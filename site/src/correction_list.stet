// A street's corrections, so that anyone can see why its length or its headline has changed.
import fields
import locale
import extra/data_table
import ../../share/plan { meters }
import ../../src/corrections { ListedCorrection }
import ./wording

data Row { number: Int, corrected_at: Moment, supervisor: Text, length: Text }

Row is fields.Fields

fn Row.new(listed: ListedCorrection, number: Int) -> Row {
  Row {
    number,
    corrected_at: listed.signature.corrected_at,
    supervisor: listed.signature.supervisor,
    length: "{meters(listed.length_before)} to {meters(listed.length_after)}",
  }
}

// `listed` is oldest first.
pub view CorrectionList(listed: [ListedCorrection]) {
  live rows = List.filled_by(listed.size, i => Row(listed[i], i + 1)).reversed()
  live columns = [
    data_table.column("corrected_at", "Corrected", sortable: false),
    data_table.column("supervisor", "By", sortable: false, cell_class: "wrap"),
    data_table.column("length", "Street's length", sortable: false),
    data_table.column("changes", "What changed", cell_class: "wrap", has_data: false),
  ]
  live table = data_table.table(@rows, row => "{row.number}", @columns)

  <section id="corrections" class="stack">
    <h2>"Corrections to the street"</h2>
    if listed.is_empty() {
      <p class="muted">"No correction has been listed."</p>
    } else {
      <data_table.Table table={@table} label="Corrections">
        view cell(row, field) {
          correction = listed.get(row.number - 1) else return
          match field {
            "corrected_at" => <time>{locale.date_time(row.corrected_at)}</time>
            "changes" => <ul>
              for position, change in correction.changes key position {
                <li>{wording.change(change)}</li>
              }
            </ul>
            else => "{@table.cell_text(row, field)}"
          }
        }
      </data_table.Table>
      <data_table.Footer table={@table}/>
    }
  </section>
}
