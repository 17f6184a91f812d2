// A street's log, where everyone reads every run, a crew withdraws its own, and a supervisor
// strikes out anyone's.
import browser
import icons { Icon }
import locale
import extra/data_table { Query }
import ../../share/coverage { Coverage }
import ../../share/plan { Pipe, meters }
import ../../src/account
import ../../src/corrections
import ../../src/runs
import ../../src/streets
import ./correction_list { CorrectionList }
import ./layout { Paper }
import ./log_dialogs { StrikeDialog, withdraw }
import ./log_download { as_csv }
import ./log_entry { Entry, Row }
import ./pipe_bar { PipeBar }
import ./street_bar { StreetBar }

// The `filter` for a link to one pipe's runs.
pub fn pipe_filter(pipe: Pipe) -> Text { Query {}.with_filter("pipe", pipe.name(), true).filter }

view LogScreen(
  id: Text,
  edit search: Text = "",
  edit filter: Text = "",
  edit sort: Text = "",
  edit page: Int = 1,
  edit page_size: Int = 25,
) at "/streets/{id}/runs" in Paper {
  live street = await Server.streets.plan_of(id)
  live listed = await Server.runs.list(id)
  live corrected = await Server.corrections.list(id)
  live is_supervisor = await Server.account.is_supervisor()
  var striking: Row? = none
  live sections = @street.sections()
  live entries = List.filled_by(@listed.size, i => Entry(@listed[i], i + 1, @sections))
  live rows = @entries.map(entry => Row(entry))
  live columns = [
    data_table.column("number", "Run", cell_class: "card-top"),
    data_table.column("pipe", "Pipe", filter: true),
    data_table.column("from", "From", also_shows: ["toward"]),
    data_table.column("distance", "Distance"),
    data_table.column("stop", "Stopped by", filter: true, cell_class: "wrap", also_shows: ["note"]),
    data_table.column("crew", "Crew", filter: true, cell_class: "wrap"),
    data_table.column("logged_at", "Logged"),
    data_table.column("status", "Status", filter: true, cell_class: "wrap", also_shows: [
      "struck_by", "reason",
    ]),
  ]
  live query = Query {
    search: @search,
    filter: @filter,
    sort: @sort,
    page: @page,
    page_size: @page_size,
  }

  live table = data_table.table(
    @rows,
    row => row.id,
    @columns,
    @query,
    default_sort: "-number",
    on.query: (@search, @filter, @sort, @page, @page_size) = value.parts(),
  )

  <title>"Runs in {@street.name}"</title>
  <StreetBar id={id} name={@street.name} current={:log}/>
  <h1>"Every run in {@street.name}"</h1>
  <data_table.DataTable table={@table} label="Runs" empty="No crew has logged a run here yet.">
    view buttons() {
      <button
        on.click={Files.download(File([as_csv(@table.matching_rows())], "{@street.name}.csv"))}
      >
        <Icon name={icons.download}/>
        "Download"
      </button>
    }
    view cell(row, field) {
      entry = @entries.get(row.number - 1) else return
      match field {
        "number" => "No. {row.number}"
        "pipe" => <PipeCell entry={entry}/>
        "from" => <span>{row.from} <small class="toward">" toward {row.toward}"</small></span>
        "distance" => <span class.crossed-out={entry.status is not :counts}>
          {meters(row.distance)}
        </span>
        "stop" => <span>
          {row.stop} if not row.note.is_empty() { " " <q>{row.note}</q> }
        </span>
        "logged_at" => <time>{locale.date_time(row.logged_at)}</time>
        "status" => <StatusCell
          street_id={id}
          entry={entry}
          may_strike={@is_supervisor}
          on.strike={@striking = row}
        />
        else => "{@table.cell_text(row, field)}"
      }
    }
  </data_table.DataTable>
  <CorrectionList listed={@corrected}/>

  // This is outside the table, so that it stays open if new runs push its row onto another page.
  if @striking is some(row) {
    <StrikeDialog key={row.id} street_id={id} row={row} on.close={@striking = none}/>
  }
}

// Each pipe's name, over a thumbnail of the stretch that this run saw.
view PipeCell(entry: Entry) {
  <div class.crossed-out={entry.status is not :counts}>
    if entry.lost_pipe() is some(name) { <div>{name}</div> }
    for position, section in entry.lies_in key position {
      <div>
        {section.pipe.name()}
        if entry.course is some(course) and course.fits() {
          <div class="drawing thumbnail" aria-hidden="true">
            <PipeBar covered={Coverage.of(section, [course])} has_figure={false}/>
          </div>
        }
      </div>
    }
  </div>
}

view StatusCell(street_id: Str, entry: Entry, may_strike: Bool, on.strike) {
  label = entry.status.label()

  match entry.status {
    :struck_out(strike) => <span class="no-longer-counts">
      "{label} "
      <span class="by">"by {strike.supervisor} "</span>
      <time>{locale.date_time(strike.struck_at)}</time>
      " "
      <q>{strike.reason}</q>
    </span>
    :withdrawn(moment) => <span class="no-longer-counts">
      "{label} " <time>{locale.date_time(moment)}</time>
    </span>
    :counts => <span class="counts">
      {label}
      if entry.run.may_withdraw {
        <button
          class="small"
          aria-label="Withdraw run {entry.number}"
          on.click={await withdraw(street_id, entry.run)}
        >
          "Withdraw"
        </button>
      }
      if may_strike {
        <button class="small" aria-label="Strike out run {entry.number}" on.click={on.strike()}>
          "Strike out"
        </button>
      }
    </span>
  }
}
