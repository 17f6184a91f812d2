// Where a crew logs a run. The drawing beside the form shows what the run would add.
import calls
import drafts
import editing { Draft }
import router
import widgets/toasts
import ../../share/coverage { Coverage }
import ../../share/plan { Pipe }
import ../../share/run { Distance, Report, Stop }
import ../../share/survey { PipeSurvey }
import ../../share/typing { Typing, implied_distance }
import ../../src/runs
import ../../src/surveys
import ./choice { Choice, Option, pipe_label }
import ./layout { Field, Paper }
import ./pipe_bar { Band }
import ./pipe_figure { PipeFigure }
import ./run_place { key_of, leads_elsewhere, only_the_notice, place_of, set_aside, with_key }
import ./street_bar { StreetBar }
import ./wording

// `pipe` is the chosen pipe's key. It's in the address with `from`, so that the summary can link to
// the end that's still to be tried.
view RunForm(
  id: Text,
  edit pipe: Text = "",
  edit from: Text = "",
) at "/streets/{id}/new-run" in Paper {
  live found = await Server.surveys.of_street(id)
  live chosen = with_key(@found.pipes, @pipe)
  live place = place_of(@chosen, @pipe, @from)
  var draft = Draft<Typing>.blank()

  // The drawing doesn't wait for a stop, but goes by the distance alone until one is chosen.
  live stop = @draft.stop.value() else :other

  // This is never put in the field, where it would stay if they chose another stop or another pipe.
  live implied = if @chosen is some(it) { implied_distance(it.coverage.pipe, @stop) } else { none }

  // A field that can't be read has no value either, but only a blank one is off.
  live distance = if @draft.distance.is_on() { @draft.distance.value() } else { @implied }
  live so_far = report_in(@chosen?.coverage.pipe, @from, @distance, @stop)

  // Whatever the crew enters or chooses, their typing is then for the place that they can see.
  fn label_draft() { @draft.typed_for.set(@place) }

  fn choose(key: Str, start: Str) {
    (@pipe, @from) = (key, start)
    label_draft()
  }

  // So there are just three ways for the label and the place to come apart, which this puts right.
  task keep_in_step {
    restart on @draft.typed_for.value(), @pipe, @from

    typed_for = @draft.typed_for.value() else return
    if typed_for == @place {
      // The pipe changes while the crew watches. They keep their fields, even through a reload.
      address = (@pipe, @from)
      await until @place != typed_for and (@pipe, @from) == address
    } else if leads_elsewhere(@place, typed_for) {
      // They come by a link to another place. The link wins, and their typing is only quoted.
      @draft = only_the_notice(@draft)
      if @draft.quoted.text().is_empty() { return }
    } else {
      // They come back any other way. The draft wins, but is only quoted if its pipe has changed.
      (@pipe, @from) = (typed_for.pipe_key, typed_for.start)
      if @place.is_gone { @draft = set_aside(@draft) }
    }

    label_draft()
  }

  <title>"Log a run in {@found.street}"</title>
  <StreetBar id={id} name={@found.street} current={:form}/>
  <h1>"Log a run"</h1>
  <form
    edits={edit @draft}
    key={id}
    on.input={label_draft()}
    on.submit={
      surveyed = @chosen else fail calls.invalid("Choose a pipe.", field: "pipe")
      await Server.runs.log_typed(id, surveyed.coverage.pipe, surveyed.version, @from, form)
      form.reset()
      toasts.show("Your run is in the log.", kind: :success)
      router.push("/streets/{id}")
    }
  >
    <drafts.Autosave name="run"/>
    if not @draft.quoted.text().is_empty() {
      <p class="alert warning" role="alert">
        "You had typed: “{@draft.quoted.text()}”. The pipe or starting manhole changed after that, so it isn't filled in."
      </p>
    }
    <Choice
      label="Pipe"
      noun="pipe"
      options={@found.pipes.map(option_for)}
      chosen={@place.pipe_key}
      on.choose={choose(value, "")}
    />
    if @chosen is some(surveyed) {
      <StartChoice pipe={surveyed.coverage.pipe} from={@from} on.choose={choose(@pipe, value)}/>
    }
    <Field
      label="Distance reached, in meters"
      name="distance"
      value={edit @draft.distance}
      inputmode="decimal"
      autocomplete="off"
      placeholder={@implied.map(it => "{it}")}
      required={@implied is none}
    />
    <Preview surveyed={@chosen} report={@so_far}/>
    <StopChoice stop={edit @draft.stop}/>
    <Field label="Note, if any" name="note" value={edit @draft.note} autocomplete="off"/>
    <footer><button class="primary">"Add to the log"</button></footer>
  </form>
}

fn option_for(surveyed: PipeSurvey) -> Option {
  Option { value: key_of(surveyed), label: pipe_label(surveyed.coverage.pipe) }
}

fn report_in(pipe: Pipe?, from: Str, distance: Distance?, stop: Stop) -> Report? {
  toward = try (try pipe).opposite(from)
  Report { from, toward, distance: try distance, stop }
}

// Neither end is chosen to begin with, since a run from the wrong one would ink the wrong stretch.
view StartChoice(pipe: Pipe, from: Str, on.choose: Text) {
  <fieldset name="from" class="choices">
    <legend>"Starting manhole"</legend>
    for (manhole, heading) in [(copy pipe.upper, "downstream"), (copy pipe.lower, "upstream")]
        key manhole {
      <label>
        <input
          type="radio"
          name="from"
          value={manhole}
          checked={from == manhole}
          on.change={on.choose(manhole)}
        />
        "{manhole}, going {heading}"
      </label>
    }
  </fieldset>
}

view StopChoice(edit stop: Draft<Stop>) {
  <fieldset name="stop" class="choices">
    <legend>"What stopped the camera"</legend>
    for choice in Stop.all {
      <label>
        <input type="radio" name="stop" value={choice} checked={edit @stop} required/>
        {choice.label}
      </label>
    }
  </fieldset>
}

view Preview(surveyed: PipeSurvey?, report: Report?) {
  <aside class="preview" aria-label="The pipe so far">
    if surveyed is some(PipeSurvey { coverage: covered, marks, .. }) {
      <h2>{covered.pipe.name()}</h2>
      <PipeFigure
        covered={if report is some(typed) { covered.including(typed) } else { covered }}
        marked={marks}
      >
        if report is some(typed) {
          alone = Coverage { pipe: covered.pipe }.including(typed)
          for seen in alone.seen_stretches() key seen.start.units {
            <Band class="this-run" stretch={seen} length={covered.pipe.length}>"Your run"</Band>
          }
        }
      </PipeFigure>
      <p role="status">
        if report is some(typed) {
          {wording.effect(covered, typed)}
        } else {
          {wording.verdict(covered)}
        }
      </p>
    } else {
      <p class="muted">"Choose a pipe to see what's been seen of it so far."</p>
    }
  </aside>
}
