// Where a crew logs a run. The drawing beside the form shows what the run would add.
import calls
import drafts
import editing { Draft }
import router
import widgets/toasts
import ../../share/coverage { Coverage }
import ../../share/plan { Pipe }
import ../../share/run { Distance, Report, Stop }
import ../../share/survey { PipeSurvey }
import ../../share/typing { Place, Typing, implied_distance }
import ../../src/runs
import ../../src/surveys
import ./choice { Choice, Option, pipe_key, pipe_label }
import ./layout { Field, Paper }
import ./pipe_bar { Band }
import ./pipe_figure { PipeFigure }
import ./street_bar { StreetBar }
import ./wording

// `pipe` is the chosen pipe's key. It's in the address with `from`, so that the summary can link to
// the end that's still to be tried.
view RunForm(
  id: Text,
  edit pipe: Text = "",
  edit from: Text = "",
) at "/streets/{id}/new-run" in Paper {
  live found = await Server.surveys.of_street(id)
  live chosen = @found.pipes.first_where(it => is_meant(it, @pipe))
  live place = Place {
    pipe_key: @chosen.map(it => option_for(it).value) else @pipe,
    start: @from,
    is_gone: @chosen is none and not @pipe.is_empty(),
  }

  var draft = Draft<Typing>.blank()

  // The drawing doesn't wait for a stop, but goes by the distance alone until one is chosen.
  live stop = @draft.stop.value() else :other

  // This is never put in the field, where it would stay if they chose another stop or another pipe.
  live implied = if @chosen is some(it) { implied_distance(it.coverage.pipe, @stop) } else { none }

  // A field that can't be read has no value either, but only a blank one is off.
  live distance = if @draft.distance.is_on() { @draft.distance.value() } else { @implied }
  live so_far = report_in(@chosen?.coverage.pipe, @from, @distance, @stop)

  // Whatever the crew enters or chooses, their typing is then for the place that they can see.
  fn note_place() { @draft.typed_for.set(@place) }

  // So the two only differ once a draft has come back, or the address has changed under it.
  task take_up_draft {
    restart on @draft.typed_for.value(), @pipe, @from

    kept = @draft.typed_for.value() else return
    if kept == @place { return }
    if leads_elsewhere(@place, kept) {
      // The stop goes too, since "Reached far manhole" would finish the other pipe by itself.
      quoted = set_aside(@draft).quoted
      @draft = Draft.blank()
      if quoted.text().is_empty() { return }
      @draft.quoted = quoted
    } else {
      (@pipe, @from) = (kept.pipe_key, kept.start)
      if @place.is_gone { @draft = set_aside(@draft) }
    }

    note_place()
  }

  // A crew that watches its pipe change keeps its fields, even through a reload.
  task follow_pipe {
    restart on @place.is_gone

    if @draft.typed_for.is_on() { note_place() }
  }

  <title>"Log a run in {@found.street}"</title>
  <StreetBar id={id} name={@found.street} current={:form}/>
  <h1>"Log a run"</h1>
  <form
    edits={edit @draft}
    key={id}
    on.input={note_place()}
    on.submit={
      surveyed = @chosen else fail calls.invalid("Choose a pipe.", field: "pipe")
      await Server.runs.log_typed(id, surveyed.coverage.pipe, surveyed.version, @from, form)
      form.reset()
      toasts.show("Your run is in the log.", kind: :success)
      router.push("/streets/{id}")
    }
  >
    <drafts.Autosave name="run"/>
    if not @draft.quoted.text().is_empty() {
      <p class="alert warning" role="alert">
        "You had typed: “{@draft.quoted.text()}”. The pipe or starting manhole changed after that, so it isn't filled in."
      </p>
    }
    <Choice
      label="Pipe"
      noun="pipe"
      options={@found.pipes.map(option_for)}
      chosen={@place.pipe_key}
      on.choose={
        (@pipe, @from) = (value, "")
        note_place()
      }
    />
    if @chosen is some(surveyed) {
      <StartChoice
        pipe={surveyed.coverage.pipe}
        from={@from}
        on.choose={
          @from = value
          note_place()
        }
      />
    }
    <Field
      label="Distance reached, in meters"
      name="distance"
      value={edit @draft.distance}
      inputmode="decimal"
      autocomplete="off"
      placeholder={@implied.map(it => "{it}")}
      required={@implied is none}
    />
    <Preview surveyed={@chosen} report={@so_far}/>
    <StopChoice stop={edit @draft.stop}/>
    <Field label="Note, if any" name="note" value={edit @draft.note} autocomplete="off"/>
    <footer><button class="primary">"Add to the log"</button></footer>
  </form>
}

// Whether a link names another pipe or starting manhole. It needn't name either.
fn leads_elsewhere(link: Place, kept: Place) -> Bool {
  (not link.pipe_key.is_empty() and link.pipe_key != kept.pipe_key)
    or (not link.start.is_empty() and link.start != kept.start)
}

// Moves the distance and the note from their fields to the notice.
fn set_aside(take draft: Draft<Typing>) -> Draft<Typing> {
  typed = Text("{draft.distance.text()} {draft.note.text()}".trim())
  if not typed.is_empty() { draft.quoted.set(typed) }
  draft.distance.set(none)
  draft.note.set("")
  draft
}

fn option_for(surveyed: PipeSurvey) -> Option {
  pipe = surveyed.coverage.pipe
  Option { value: pipe_key(pipe, surveyed.version), label: pipe_label(pipe) }
}

// An address from before pipes had versions has just the upper manhole.
fn is_meant(surveyed: PipeSurvey, key: Str) -> Bool {
  pipe = surveyed.coverage.pipe
  key == pipe_key(pipe, surveyed.version) or (key == pipe.upper and surveyed.version == 0)
}

fn report_in(pipe: Pipe?, from: Str, distance: Distance?, stop: Stop) -> Report? {
  toward = try (try pipe).opposite(from)
  Report { from, toward, distance: try distance, stop }
}

// Neither end is chosen to begin with, since a run from the wrong one would ink the wrong stretch.
view StartChoice(pipe: Pipe, from: Str, on.choose: Text) {
  <fieldset name="from" class="choices">
    <legend>"Starting manhole"</legend>
    for (manhole, heading) in [(copy pipe.upper, "downstream"), (copy pipe.lower, "upstream")]
        key manhole {
      <label>
        <input
          type="radio"
          name="from"
          value={manhole}
          checked={from == manhole}
          on.change={on.choose(manhole)}
        />
        "{manhole}, going {heading}"
      </label>
    }
  </fieldset>
}

view StopChoice(edit stop: Draft<Stop>) {
  <fieldset name="stop" class="choices">
    <legend>"What stopped the camera"</legend>
    for choice in Stop.all {
      <label>
        <input type="radio" name="stop" value={choice} checked={edit @stop} required/>
        {choice.label}
      </label>
    }
  </fieldset>
}

view Preview(surveyed: PipeSurvey?, report: Report?) {
  <aside class="preview" aria-label="The pipe so far">
    if surveyed is some(PipeSurvey { coverage: covered, marks, .. }) {
      <h2>{covered.pipe.name()}</h2>
      <PipeFigure
        covered={if report is some(typed) { covered.including(typed) } else { covered }}
        marked={marks}
      >
        if report is some(typed) {
          alone = Coverage { pipe: covered.pipe }.including(typed)
          for seen in alone.seen_stretches() key seen.start.units {
            <Band class="this-run" stretch={seen} length={covered.pipe.length}>"Your run"</Band>
          }
        }
      </PipeFigure>
      <p role="status">
        if report is some(typed) {
          {wording.effect(covered, typed)}
        } else {
          {wording.verdict(covered)}
        }
      </p>
    } else {
      <p class="muted">"Choose a pipe to see what's been seen of it so far."</p>
    }
  </aside>
}
