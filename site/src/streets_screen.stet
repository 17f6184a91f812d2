// Every street, with how far its survey has got.
import fields
import extra/data_table
import ../../share/plan { Meters, meters }
import ../../share/survey { Survey }
import ../../src/surveys { SurveyedStreet }
import ./layout { Paper }
import ./pipe_bar { PipeBar, share_of }

// A street as the table sorts and searches it.
data Row { id: Text, name: Text, length: Meters, unseen: Meters, longest_gap: Text, runs: Int }

Row is fields.Fields

fn Row.new(street: SurveyedStreet) -> Row {
  found = street.survey
  Row {
    id: street.id,
    name: found.street,
    length: found.length(),
    unseen: found.unseen(),
    longest_gap: found.longest_gap()?.pipe.name() else "None",
    runs: found.run_count,
  }
}

view StreetsScreen() at "/streets" in Paper {
  live streets = await Server.surveys.list()
  live rows = @streets.map(street => Row(street))
  live columns = [
    data_table.column("name", "Street", cell_class: "wrap"),
    data_table.column("drawing", "Seen so far", has_data: false),
    data_table.column("length", "Length"),
    data_table.column("unseen", "Unseen"),
    data_table.column("longest_gap", "Longest gap", sortable: false),
    data_table.column("runs", "Runs"),
  ]
  live table = data_table.table(@rows, row => row.id, @columns, default_sort: "-unseen")

  <title>"All streets"</title>
  <h1>"All streets"</h1>
  <data_table.DataTable table={@table} label="Streets" empty="There are no streets yet.">
    view cell(row, field) {
      match field {
        "name" => <a class="row-link" href="/streets/{row.id}">{row.name}</a>
        "drawing" => if @streets.first_where(it => it.id == row.id) is some(street) {
          <Thumbnail found={street.survey}/>
        }
        "length" => "{meters(row.length)}"
        "unseen" => "{meters(row.unseen)}"
        else => "{@table.cell_text(row, field)}"
      }
    }
  </data_table.DataTable>
}

view Thumbnail(found: Survey) {
  <div class="drawing thumbnail" aria-hidden="true">
    for position, surveyed in found.pipes key position {
      <div style.width="{share_of(found.length(), surveyed.coverage.pipe.length)}%">
        <PipeBar covered={surveyed.coverage} has_figure={false}/>
      </div>
    }
  </div>
}
