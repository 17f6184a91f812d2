// Where a crew logs a run. The drawing beside the form shows what the run would add.
import calls
import router
import widgets/toasts
import ../../share/coverage { Coverage }
import ../../share/plan { Pipe }
import ../../share/run { Distance, Note, Report, Stop }
import ../../share/survey { PipeSurvey }
import ../../src/runs
import ../../src/surveys
import ./choice { Choice, Option, pipe_key, pipe_label }
import ./layout { Field, Paper }
import ./pipe_bar { Band }
import ./pipe_figure { PipeFigure }
import ./street_bar { StreetBar }
import ./wording

// `pipe` is the chosen pipe's key. It's in the address with `from`, so that the summary can link to
// the end that's still to be tried.
view RunForm(
  id: Text,
  edit pipe: Text = "",
  edit from: Text = "",
) at "/streets/{id}/new-run" in Paper {
  live found = await Server.surveys.of_street(id)
  live chosen = @found.pipes.first_where(it => is_meant(it, @pipe))
  var typed_distance: Distance? = none
  var chosen_stop: Stop? = none

  // Someone who got right through needn't look up how far that is. It's never put in the field,
  // where it would stay if they chose another stop or another pipe.
  live implied_distance = if @chosen_stop is some(:far_manhole) {
    @chosen?.coverage.pipe.length
  } else {
    none
  }

  // The drawing doesn't wait for a stop, but goes by the distance alone until one is chosen.
  live so_far = report_in(
    @chosen?.coverage.pipe,
    @from,
    @typed_distance else @implied_distance,
    @chosen_stop else :other,
  )

  action send(distance: Distance?, stop: Stop, note: Note) {
    skip if running

    surveyed = @chosen else fail calls.invalid("Choose a pipe.", field: "pipe")
    report = report_in(surveyed.coverage.pipe, @from, distance else @implied_distance, stop)
      else fail calls.invalid("Choose the manhole where the camera went in.", field: "from")
    await Server.runs.log(id, Report { ..report, note }, surveyed.version)
    toasts.show("Your run is in the log.", kind: :success)
    router.push("/streets/{id}")
  }

  <title>"Log a run in {@found.street}"</title>
  <StreetBar id={id} name={@found.street} current={:form}/>
  <h1>"Log a run"</h1>
  <form key={id} on.submit={send(form)}>
    <Choice
      label="Pipe"
      noun="pipe"
      options={@found.pipes.map(option_for)}
      chosen={@chosen.map(it => option_for(it).value) else @pipe}
      on.choose={(@pipe, @from) = (value, "")}
    />
    if @chosen is some(surveyed) {
      <StartChoice pipe={surveyed.coverage.pipe} from={edit @from}/>
    }
    <Field
      label="Distance reached, in meters"
      name="distance"
      value={edit @typed_distance}
      inputmode="decimal"
      autocomplete="off"
      placeholder={@implied_distance.map(it => "{it}")}
      required={@implied_distance is none}
    />
    <Preview surveyed={@chosen} report={@so_far}/>
    <StopChoice on.choose={@chosen_stop = value}/>
    <Field label="Note, if any" name="note" autocomplete="off"/>
    <footer><button class="primary">"Add to the log"</button></footer>
  </form>
}

fn option_for(surveyed: PipeSurvey) -> Option {
  pipe = surveyed.coverage.pipe
  Option { value: pipe_key(pipe, surveyed.version), label: pipe_label(pipe) }
}

// An address from before pipes had versions has just the upper manhole.
fn is_meant(surveyed: PipeSurvey, key: Str) -> Bool {
  pipe = surveyed.coverage.pipe
  key == pipe_key(pipe, surveyed.version) or (key == pipe.upper and surveyed.version == 0)
}

fn report_in(pipe: Pipe?, from: Str, distance: Distance?, stop: Stop) -> Report? {
  toward = try (try pipe).opposite(from)
  Report { from, toward, distance: try distance, stop }
}

// Neither end is chosen to begin with, since a run from the wrong one would ink the wrong stretch.
view StartChoice(pipe: Pipe, edit from: Text) {
  <fieldset name="from" class="choices">
    <legend>"Starting manhole"</legend>
    for (manhole, heading) in [(copy pipe.upper, "downstream"), (copy pipe.lower, "upstream")]
        key manhole {
      <label>
        <input
          type="radio"
          name="from"
          value={manhole}
          checked={@from == manhole}
          on.change={@from = manhole}
        />
        "{manhole}, going {heading}"
      </label>
    }
  </fieldset>
}

view StopChoice(on.choose: Stop) {
  <fieldset name="stop" class="choices">
    <legend>"What stopped the camera"</legend>
    for choice in Stop.all {
      <label>
        <input type="radio" name="stop" value={choice} on.change={on.choose(choice)} required/>
        {choice.label}
      </label>
    }
  </fieldset>
}

view Preview(surveyed: PipeSurvey?, report: Report?) {
  <aside class="preview" aria-label="The pipe so far">
    if surveyed is some(PipeSurvey { coverage: covered, marks, .. }) {
      <h2>{covered.pipe.name()}</h2>
      <PipeFigure
        covered={if report is some(typed) { covered.including(typed) } else { covered }}
        marked={marks}
      >
        if report is some(typed) {
          alone = Coverage { pipe: covered.pipe }.including(typed)
          for seen in alone.seen_stretches() key seen.start.units {
            <Band class="this-run" stretch={seen} length={covered.pipe.length}>"Your run"</Band>
          }
        }
      </PipeFigure>
      <p role="status">
        if report is some(typed) {
          {wording.effect(covered, typed)}
        } else {
          {wording.verdict(covered)}
        }
      </p>
    } else {
      <p class="muted">"Choose a pipe to see what's been seen of it so far."</p>
    }
  </aside>
}
