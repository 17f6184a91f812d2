// Plays generated days of work against the real server, with the summary open in a tab. After each
// step, the page has to agree with a plain model, which paints each run onto the street.
import calls { Edit }
import test_tabs { BrowserTab, css }
import server/scenarios { TestClient, kill, start }
import ../share/course { Span }
import ../share/plan { Leg, Meters, Plan }
import ../share/run { Report, report }
import ./corrections
import ./helpers { account_id, distance_field, invited, logged, signed_in, style_of, texts_in_pipe }
import ./main { play }
import ./manholes
import ./people
import ./runs { ListedRun }
import ./streets

with scenarios, test_tabs

// The model counts in cells of 10 m, so that runs often meet exactly, and gaps often tie.
type Cells = Int where 0 <= it <= 5
type Pick = Int where 0 <= it <= 5         // One of the pipes, manholes or names, counting round.
type Shortfall = Int where -2 <= it <= 12  // How many tenths a counter reads under the plan.
type Crew = ann | bo

data Trip { crew: Crew, pipe: Pick, is_down: Bool, cells: Cells }

type Step =
  | log(Trip)
  | get_through(crew: Crew, pipe: Pick, is_down: Bool, shortfall: Shortfall)
  | withdraw(crew: Crew, run: u8)
  | strike_out(run: u8)
  | resize(pipe: Pick, cells: Cells)
  | put_in(pipe: Pick, cells: Cells, name: Pick)
  | rename(manhole: Pick, name: Pick)
  | take_out(manhole: Pick)
  | shorten(is_at_top: Bool)
  | lengthen(is_at_top: Bool, name: Pick)
  | crash

type Steps = List<Step> where it.size <= 12

type Status = counts | withdrawn | struck_out

// A manhole keeps its number for good.
data ModelManhole { number: Int, name: Text }

data ModelRun { crew: Crew, from: Int, toward: Int, entered: Report, status: Status = :counts }

// `totals` has the street's length before and after each correction.
data Model {
  manholes: List<ModelManhole> =
    List.filled_by(4, number => ModelManhole { number, name: "M{number}" }),
  lengths: List<Int> = [2, 4, 4],
  runs: List<ModelRun> = [],
  totals: List<(Meters, Meters)> = [],
}

fn Model.plan(self) -> Plan {
  legs = List.filled_by(@lengths.size, id => Leg {
    id,
    length: in_meters(@lengths[id]),
    manhole: @manholes[id + 1].name,
  })

  Plan { name: "Mill Lane", top_manhole: @manholes[0].name, legs }
}

fn in_meters(cells: Int) -> Meters { Meters.units(cells * 100) }

fn Model.counted_runs(self) -> List<ModelRun> { @runs.filter(it => it.status is :counts) }

// How many cells down the street a manhole is, if it's still there.
fn Model.cells_to(self, number: Int) -> Int? {
  @lengths[..try @manholes.find_where(it => it.number == number)].sum()
}

fn Model.has_room_for(self, run: ModelRun) -> Bool {
  (from, toward) = (@cells_to(run.from) else return false, @cells_to(run.toward) else return false)
  to_spare = in_meters((toward - from).abs()) - run.entered.distance
  to_spare >= 0 and (run.entered.stop is not :far_manhole or to_spare <= 1)
}

// A pipe from left to right, with # for each cell that was seen, and . for each that wasn't.
fn Model.picture(self, pipe: Int) -> Text {
  var cells = List.filled(@lengths.sum(), Text("."))
  for run in @counted_runs() {
    from = @cells_to(run.from) else panic("a run that counts keeps its manholes")
    toward = @cells_to(run.toward) else panic("a run that counts keeps its manholes")
    is_through = run.entered.stop is :far_manhole
    count = if is_through { (toward - from).abs() } else { run.entered.distance.units / 100 }
    for step in 0..count {
      cells[if from < toward { from + step } else { from - 1 - step }] = "#"
    }
  }

  cells[@lengths[..pipe].sum()..@lengths[..pipe + 1].sum()].join("")
}

fn Model.become(edit self, corrected: Model) {
  if corrected.plan() == @plan() { return }
  @totals.push((in_meters(@lengths.sum()), in_meters(corrected.lengths.sum())))
  (@manholes, @lengths) = (copy corrected.manholes, copy corrected.lengths)
}

// A trip with a shortfall reached the far manhole, however many cells away that is.
fn Model.try_log(edit self, trip: Trip, shortfall: Shortfall?, street: Str, crew: TestClient) {
  pipe = trip.pipe % @lengths.size
  version = crew.send(Server.manholes.choices(street)).pipes[pipe].version
  (upper, lower) = (copy @manholes[pipe], copy @manholes[pipe + 1])
  (from, toward) = if trip.is_down { (upper, lower) } else { (lower, upper) }
  route = "{from.name}>{toward.name}"
  entered = match shortfall {
    some(tenths) => report(route, in_meters(@lengths[pipe]) - Meters.units(tenths), :far_manhole)
    none => report(route, in_meters(trip.cells))
  }

  run = ModelRun { crew: trip.crew, from: from.number, toward: toward.number, entered }
  is_allowed = @has_room_for(run)
  expect_allowed(crew.post_call(Server.runs.log(street, entered, version)).status(), is_allowed)
  if is_allowed { @runs.push(run) }
}

fn Model.try_edit(edit self, edited: Model, street: Str, admin: TestClient) {
  change = Edit.of(admin.send(Server.streets.plan_of(street)), edited.plan())
  is_allowed = @counted_runs().all(run => edited.has_room_for(run))
  expect_allowed(admin.post_call(Server.streets.correct(street, change)).status(), is_allowed)
  if is_allowed { @become(edited) }
}

fn expect_allowed(status: Int, is_allowed: Bool) {
  expect status == if is_allowed { 200 } else { 400 }
}

// Takes the step on the server, which has to refuse it just when the model does.
fn Model.take_step(edit self, step: Step, street: Str, crews: [TestClient], admin: TestClient) {
  shown = admin.send(Server.manholes.choices(street))
  expect shown.pipes.map(it => copy it.pipe) == @plan().pipes()
  var next = copy self
  match step {
    :log(trip) => { @try_log(trip, none, street, crews[Int(trip.crew)]) }
    :get_through(crew, pipe, is_down, shortfall) => {
      @try_log(Trip { crew, pipe, is_down, cells: 0 }, shortfall, street, crews[Int(crew)])
    }
    :withdraw(crew, number) => {
      if @runs.is_empty() { return }
      position = Int(number) % @runs.size
      id = copy admin.send(Server.runs.list(street))[position].id
      reply = crews[Int(crew)].post_call(Server.runs.withdraw(street, id))
      is_allowed = @runs[position].crew == crew
      expect reply.status() == if is_allowed { 200 } else { 403 }
      if is_allowed and @runs[position].status is :counts { @runs[position].status = :withdrawn }
    }
    :strike_out(number) => {
      if @runs.is_empty() { return }
      position = Int(number) % @runs.size
      id = copy admin.send(Server.runs.list(street))[position].id
      was_first = admin.send(Server.runs.strike_out(street, id, "Wrong street"))
      expect was_first == (@runs[position].status is :counts)
      if was_first { @runs[position].status = :struck_out }
    }
    :resize(pipe, cells) => {
      next.lengths[pipe % @lengths.size] = max(1, cells)
      @try_edit(next, street, admin)
    }
    :take_out(pick) => {
      if @lengths.size == 1 { return }
      position = 1 + pick % (@lengths.size - 1)
      _ = next.manholes.remove(position)
      _ = next.lengths.remove(position)
      next.lengths[position - 1] += @lengths[position]
      @try_edit(next, street, admin)
    }
    :shorten(is_at_top) => {
      if @lengths.size == 1 { return }
      _ = next.manholes.remove(if is_at_top { 0 } else { @lengths.size })
      _ = next.lengths.remove(if is_at_top { 0 } else { @lengths.size - 1 })
      @try_edit(next, street, admin)
    }
    :lengthen(is_at_top, name_pick) => {
      added = ModelManhole { number: 4 + @totals.size, name: "M{name_pick}" }
      if @manholes.any(it => it.name == added.name) { return }
      next.manholes.insert(if is_at_top { 0 } else { @manholes.size }, added)
      next.lengths.insert(if is_at_top { 0 } else { @lengths.size }, 4)
      @try_edit(next, street, admin)
    }
    :put_in(pick, cells, name_pick) => {
      (position, name) = (pick % @lengths.size, "M{name_pick + 3}")
      chosen = shown.pipes[position]
      putting = Server.manholes.put_in(
        street,
        chosen.pipe,
        chosen.version,
        name,
        in_meters(cells),
        chosen.pipe.lower,
      )
      is_allowed = 0 < cells < @lengths[position] and @manholes.all(it => it.name != name)
      expect_allowed(admin.post_call(putting).status(), is_allowed)
      next.manholes.insert(position + 1, ModelManhole { number: 4 + @totals.size, name })
      next.lengths.insert(position + 1, cells)
      next.lengths[position] -= cells
      if is_allowed { @become(next) }
    }
    :rename(pick, name_pick) => {
      (position, name) = (pick % @manholes.size, "M{name_pick}")
      chosen = shown.manholes[position]
      reply = admin.post_call(Server.manholes.rename(street, chosen.name, chosen.version, name))
      next.manholes[position].name = name
      is_allowed = next.manholes.count(it => it.name == name) == 1
      expect_allowed(reply.status(), is_allowed)
      if is_allowed { @become(next) }
    }
    :crash => {
      kill()
      start([])
      scenarios.wait(1m)
    }
  }
}

// Reads a bar on the page back into a picture. Its bands have to cover each cell exactly once.
fn drawn(tab: BrowserTab, bar: Str, length: Int) -> Text {
  var cells = List.filled(length, Text())
  for number in 1..=tab.count(css("{bar} > *")) {
    for (class, sign) in [("ink", "#"), ("gap", ".")] {
      band = "{bar} > .{class}:nth-child({number})"
      if tab.count(css(band)) == 0 { continue }
      style = style_of(tab, band)
      (left, width) = (percentage(style, "left"), percentage(style, "width"))
      for cell in 0..length {
        if left < (F64(cell) + 0.5) * 100.0 / F64(length) < left + width { cells[cell].add(sign) }
      }
    }
  }

  cells.map(cell => if cell.size == 1 { copy cell } else { "?" }).join("")
}

fn percentage(style: Str, property: Str) -> F64 {
  rest = style.cut_text("{property}:").1 else panic("a band has a left and a width")
  rest.cut('%').0.to_float() else panic("they're percentages")
}

fn Model.check_summary(self, tab: BrowserTab) {
  pictures = List.filled_by(@lengths.size, pipe => @picture(pipe))
  for pipe, picture in pictures {
    expect drawn(tab, ".pipes > :nth-child({pipe + 1}) .bar", picture.size) == picture
    expect drawn(tab, ".section:nth-child({pipe + 1}) .bar", picture.size) == picture
  }

  gaps = pictures.map(picture => picture.bytes.count(cell => cell == '.') * 10)
  (unseen, whole, finished) = (gaps.sum(), @lengths.sum() * 10, gaps.count(gap => gap == 0))
  expect tab.texts(css(".figures dd")) == [
    "{whole - unseen}.0 m",
    "{unseen}.0 m",
    "{finished} of {@lengths.size}",
    "{@runs.count(it => it.status is :counts)}",
  ]

  headline = copy tab.texts(css("h1"))[0]
  if unseen == 0 {
    expect headline == "All {whole}.0 m of Mill Lane has been seen"
    expect tab.count(css(".bracket")) == 0
    return
  }

  longest = gaps.find_where(gap => gaps.all(other => other <= gap)) else panic("one is longest")
  expect (headline.strip_prefix("All ") else headline).starts_with(
    "{unseen}.0 m of Mill Lane remains unseen"
  )
  expect headline.ends_with("between {@manholes[longest].name} and {@manholes[longest + 1].name}")
  expect tab.count(css(".bracket")) == 1
  expect tab.count(css(".section:nth-child({longest + 1}) .bracket")) == 1
}

// Where the log should have a run, whether or not it counts.
fn Model.span_of(self, run: ModelRun) -> Span? {
  Span { start: in_meters(try @cells_to(run.from)), goal: in_meters(try @cells_to(run.toward)) }
}

fn play_steps(steps: [Step]) {
  play(() => {
    var model = Model {}
    (admin, crews) = (signed_in("admin"), [invited("ann"), invited("bo")])
    street = admin.send(Server.streets.add(model.plan()))
    tab = admin.open_tab("/")
    for step in steps {
      model.take_step(step, street, crews, admin)
      scenarios.wait(2s)
      model.check_summary(tab)
      expect admin.send(Server.runs.list(street)).map(it => it.span)
        == model.runs.map(it => model.span_of(it))
    }

    expect admin.send(Server.runs.list(street))
        .map(it => (copy it.report, it.withdrawn_at is not none, it.strike is not none))
      == model.runs.map(it => (copy it.entered, it.status is :withdrawn, it.status is :struck_out))
    corrected = admin.send(Server.corrections.list(street))
    expect corrected.map(it => (it.length_before, it.length_after)) == model.totals
    tab.click("All streets")
    for pipe, length in model.lengths {
      expect drawn(tab, ".thumbnail > :nth-child({pipe + 1}) .bar", length) == model.picture(pipe)
    }
  })
}

test "the summary agrees with painting the runs that count" (steps: Steps) {
  set_time_limit(2m)
  play_steps(steps)
}

// Generated steps seldom finish the street.
test "a finished street is unfinished again by a withdrawal, a strike or a longer pipe" {
  first = Trip { crew: :ann, pipe: 0, is_down: true, cells: 2 }
  play_steps([
    :log(first),
    :log(Trip { ..first, pipe: 1, is_down: false, cells: 4 }),
    :log(Trip { ..first, pipe: 2, cells: 5 }),
    :log(Trip { crew: :bo, pipe: 2, is_down: false, cells: 3 }),
    :log(Trip { ..first, pipe: 2, cells: 1 }),
    :withdraw(:bo, 0),
    :resize(1, 3),
    :resize(2, 5),
    :resize(2, 4),
    :crash,
    :withdraw(:ann, 0),
    :strike_out(0),
    :strike_out(1),
    :withdraw(:ann, 1),
    :resize(1, 3),
    :crash,
  ])
}

test "runs stay in place through splits, names that change hands, and edits" {
  long = Trip { crew: :ann, pipe: 1, is_down: false, cells: 3 }
  play_steps([
    :log(long),
    :put_in(1, 1, 1),
    :put_in(1, 2, 2),
    :rename(4, 0),
    :rename(0, 2),
    :rename(4, 1),
    :rename(5, 4),
    :rename(3, 3),
    :log(Trip { ..long, pipe: 2, is_down: true, cells: 1 }),
    :crash,
    :resize(2, 1),
    :take_out(1),
    :strike_out(1),
    :take_out(1),
    :resize(1, 1),
    :take_out(1),
  ])
}

test "a through run that reads short stays inked through splits and edits, until it's withdrawn" {
  play_steps([
    :get_through(:ann, 1, false, 11),
    :get_through(:ann, 1, false, -1),
    :get_through(:ann, 1, false, 10),
    :put_in(1, 1, 1),
    :resize(1, 4),
    :resize(1, 2),
    :crash,
    :take_out(1),
    :withdraw(:ann, 0),
    :resize(1, 5),
    :take_out(0),
    :get_through(:ann, 0, false, 0),
  ])
}

test "a run that has lost a manhole is given no other, whatever is done next" (steps: Steps) {
  set_time_limit(2m)
  last = Trip { crew: :ann, pipe: 2, is_down: true, cells: 1 }
  play_steps([Step.log(last), :strike_out(0), :shorten(false)] + steps)
}

// ## README.md's example

test "the README's example gives the headlines that it quotes" {
  play(() => {
    tab = signed_in("admin").open_tab("/")
    tab.click("Load the sample street")
    expect tab.texts(css("h1"))
      == ["85.0 m of Tanners Row remains unseen, with the longest gap between MH3 and MH4"]
    expect texts_in_pipe(tab, 5, ".verdict") == ["21.2 m unseen. Not yet tried from MH5."]

    tab.click("Log a run from MH5")
    tab.type(distance_field, "21.2")
    tab.click("Silt or debris")
    tab.click("Add to the log")
    expect tab.texts(css("h1"))
      == ["63.8 m of Tanners Row remains unseen, with the longest gap between MH3 and MH4"]
    expect texts_in_pipe(tab, 5, ".verdict") == ["The runs met exactly, 21.2 m from MH5."]
  })
}

// ## A wrong run in the sample street, from start to finish

// Leaves time for an open page to follow the last step.
fn texts_soon(tab: BrowserTab, selector: Str) -> List<Text> {
  scenarios.wait(2s)
  tab.texts(css(selector))
}

// The log, apart from where its runs lie today, which a longer pipe changes.
fn entries(reader: TestClient, street: Str) -> List<ListedRun> {
  reader.send(Server.runs.list(street)).map(it => ListedRun { ..it, span: none })
}

test "a wrong run holds up a correction until a supervisor strikes it out, and both leave a trace" {
  play(() => {
    (ann, bo, ann_id) = (invited("ann"), invited("bo"), account_id("ann"))
    (sue, admin) = (invited("sue", :supervisor), signed_in("admin"))
    street = sue.send(Server.streets.load_sample())
    (summary, log) = (bo.open_tab("/"), bo.open_tab("/streets/{street}/runs"))
    id = logged(ann, street, report("MH3>MH4", 64, :far_manhole))
    expect texts_soon(summary, "h1")
      == ["48.7 m of Tanners Row remains unseen, with the longest gap between MH6 and MH7"]
    expect summary.texts(css(".annotation.is-minor b")).has("Collapse")

    plan = sue.send(Server.streets.plan_of(street))
    var longer = copy plan
    longer.legs[2].length = 66
    correcting = Server.streets.correct(street, Edit.of(plan, longer))
    expect bo.send(Server.runs.strike_out(street, id, "Why not")) fails e and e.kind is :forbidden
    expect sue.send(Server.runs.withdraw(street, id)) fails e and e.kind is :forbidden
    expect sue.send(correcting) fails e and e.kind is :invalid
    office = sue.open_tab("/streets/{street}/runs")
    office.click("Strike out run 10")
    office.type("Reason", "   ")
    office.click("Strike it out")
    expect texts_soon(log, "tbody tr:first-child > :last-child") == ["Counts"]
    expect log.is_visible("No correction has been listed.")

    sue.send(Server.people.set_disabled(ann_id, true))
    office.type("Reason", "Wrong street")
    office.click("Strike it out")
    expect texts_soon(summary, "h1")
      == ["85.0 m of Tanners Row remains unseen, with the longest gap between MH3 and MH4"]
    expect summary.texts(css(".figures dd"))[3] == "9"
    expect summary.texts(css(".annotation:not(.is-minor) b")).has("Collapse")
    expect log.texts(css("tbody tr:first-child > *")) == [
      "No. 10",
      "MH3 to MH4",
      "MH3 toward MH4",
      "64.0 m",
      "Reached far manhole",
      "ann",
      "Mar 1, 2027, 9:00 AM",
      "Struck out by sue Mar 1, 2027, 9:00 AM Wrong street",
    ]

    struck = entries(bo, street)
    scenarios.wait(1h)
    expect not admin.send(Server.runs.strike_out(street, id, "Another reason"))
    sue.send(Server.people.set_disabled(ann_id, false))
    expect not signed_in("ann").send(Server.runs.withdraw(street, id))

    _ = sue.send(correcting)
    _ = sue.send(Server.streets.correct(street, Edit.of(longer, longer)))
    expect texts_soon(summary, "h1")[0].starts_with("87.0 m of Tanners Row remains unseen")
    expect summary.has_text(css(".standfirst"), "The longest gap is 38.3")

    kill()
    start([])
    log.reload()
    expect entries(bo, street) == struck
    expect log.texts(css("#corrections tbody tr > *")) == [
      "Mar 1, 2027, 10:00 AM",
      "sue",
      "279.5 m to 281.5 m",
      "MH3 to MH4 went from 64.0 m to 66.0 m.",
    ]
  })
}
