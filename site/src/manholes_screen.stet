// Where a supervisor puts in a manhole that the plan missed, or renames one.
import calls
import router
import widgets/toasts
import ../../share/plan { Manhole, Meters, Pipe }
import ../../src/account
import ../../src/manholes { VersionedManhole, VersionedPipe }
import ./choice { Choice, Option, pipe_key, pipe_label }
import ./layout { Field, Paper }
import ./street_bar { StreetBar }

view ManholesScreen(
  id: Text,
  edit pipe: Text = "",
  edit manhole: Text = "",
) at "/streets/{id}/manholes" in Paper {
  live is_supervisor = await Server.account.is_supervisor()
  live choices = await Server.manholes.choices(id)

  <title>"Manholes in {@choices.street}"</title>
  <StreetBar id={id} name={@choices.street} current={:manholes}/>
  <h1>"Put in or rename a manhole"</h1>
  if not @is_supervisor {
    <p class="empty">"Only a supervisor can put in or rename a manhole."</p>
    return
  }
  <p class="standfirst">"Either way, every run is kept, and so is all that's been seen."</p>
  <div class="actions">
    <PutInForm id={id} pipes={@choices.pipes} chosen={edit @pipe}/>
    <RenameForm id={id} listed={@choices.manholes} chosen={edit @manhole}/>
  </div>
}

// The distance may be from either end, so it means something else once the length has changed.
fn pipe_option(listed: VersionedPipe) -> Option {
  VersionedPipe { pipe, version } = listed
  Option { value: "{pipe_key(pipe, version)}.{pipe.length.units}", label: pipe_label(pipe) }
}

view PutInForm(id: Str, pipes: [VersionedPipe], edit chosen: Text) {
  live target = pipes.first_where(it => pipe_option(it).value == @chosen)

  action send(name: Manhole, distance: Meters, from: Manhole?) {
    skip if running

    VersionedPipe { pipe, version } =
      @target else fail calls.invalid("Choose a pipe.", field: "pipe")
    end = from else fail calls.invalid("Choose the end that you measured from.", field: "from")
    await Server.manholes.put_in(id, pipe, version, name, distance, end)
    toasts.show("The manhole has been put in.", kind: :success)
    router.push("/streets/{id}")
  }

  <form key={id} aria-label="Put one in" on.submit={send(form)}>
    <h2>"Put one in"</h2>
    <Choice
      label="Pipe that it's in"
      noun="pipe"
      options={pipes.map(pipe_option)}
      chosen={@chosen}
      on.choose={@chosen = value}
    />
    <Field label="Name of the new manhole" name="name" required autocomplete="off"/>
    <Field
      label="Its distance from one end, in meters"
      name="distance"
      inputmode="decimal"
      required
      autocomplete="off"
    />
    if @target is some(VersionedPipe { pipe, .. }) { <EndChoice key={@chosen} pipe={pipe}/> }
    <footer><button class="primary">"Put it in"</button></footer>
  </form>
}

// Neither end is chosen to begin with, since the wrong one would put the manhole somewhere else.
view EndChoice(pipe: Pipe) {
  <fieldset name="from">
    <legend>"Measured from"</legend>
    for manhole in [copy pipe.upper, copy pipe.lower] key manhole {
      <label><input type="radio" name="from" value={manhole}/>"From {manhole}"</label>
    }
  </fieldset>
}

fn manhole_option(listed: VersionedManhole) -> Option {
  Option { value: "{listed.name}.{listed.version}", label: listed.name }
}

view RenameForm(id: Str, listed: [VersionedManhole], edit chosen: Text) {
  live target = listed.first_where(it => manhole_option(it).value == @chosen)

  action send(name: Manhole) {
    skip if running

    manhole = @target else fail calls.invalid("Choose a manhole.", field: "manhole")
    if await Server.manholes.rename(id, manhole.name, manhole.version, name) {
      toasts.show("The manhole has been renamed.", kind: :success)
    } else {
      toasts.show("That's its name already, so nothing has changed.")
    }

    router.push("/streets/{id}")
  }

  <form key={id} aria-label="Rename one" on.submit={send(form)}>
    <h2>"Rename one"</h2>
    <Choice
      label="Manhole to rename"
      noun="manhole"
      options={listed.map(manhole_option)}
      chosen={@chosen}
      on.choose={@chosen = value}
    />
    <Field label="Its new name" name="name" required autocomplete="off"/>
    <footer><button class="primary">"Rename it"</button></footer>
  </form>
}
