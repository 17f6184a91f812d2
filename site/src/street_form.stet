// The screens where a supervisor describes a street.
import calls
import drafts
import editing { Draft }
import icons { Icon }
import router
import widgets/dialog
import ../../share/plan { Leg, Plan }
import ../../src/account
import ../../src/streets
import ../../share/plan
import ./layout { Field, Paper }
import ./street_bar { StreetBar }

view NewStreetScreen() at "/new-street" in Paper {
  live is_supervisor = await Server.account.is_supervisor()
  var draft = Draft<Plan>.blank().preset((edit new) => new.legs.add().id.set(0))

  <title>"Add a street"</title>
  <h1>"Add a street"</h1>
  if not @is_supervisor {
    <p class="empty">"Only a supervisor can add a street."</p>
    return
  }
  <form
    class="plan-form"
    edits={edit @draft}
    key={1}
    on.submit={
      id = await Server.streets.add(form)
      form.reset()
      router.push("/streets/{id}")
    }
  >
    <PlanFields draft={edit @draft}/>
    <drafts.Autosave name="new street"/>
    <footer><button class="primary">"Add the street"</button></footer>
  </form>
}

view EditStreetScreen(id: Text) at "/streets/{id}/edit" in Paper {
  live is_supervisor = await Server.account.is_supervisor()
  live street = await Server.streets.plan_of(id)
  var draft = Draft.of(@street)

  <title>"Edit {@street.name}"</title>
  <StreetBar id={id} name={@street.name} current={:plan}/>
  <h1>"Edit the street"</h1>
  if not @is_supervisor {
    <p class="empty">"Only a supervisor can edit a street."</p>
    return
  }
  <p class="standfirst">
    "Runs keep the distances that their crews measured, so each has to fit the street afterward. "
    "To keep a manhole's runs, "
    <a href="/streets/{id}/manholes">"put it in or rename it"</a>
    " instead."
  </p>
  <form
    class="plan-form"
    edits={edit @draft}
    key={id}
    on.submit={
      await Server.streets.correct(id, form)
      router.push("/streets/{id}")
    }
  >
    <PlanFields draft={edit @draft}/>
    <drafts.Autosave name="correction"/>
    <footer>
      <DeleteButton id={id} street={@street}/>
      <button class="primary">"Save the street"</button>
    </footer>
  </form>
}

view DeleteButton(id: Str, street: Plan) {
  live decision = calls.deciding_on(street)

  <button
    type="button"
    class="ghost delete"
    on.click={
      detail = "Your own runs in it go too, and so do its corrections. If anyone else has logged one, the street has to stay."
      if await dialog.confirm(
        "Delete {street.name}?",
        detail: detail,
        accept: "Delete it",
        is_destructive: true,
      ) {
        await Server.streets.delete(id, @decision.seen)
        router.push("/streets")
      }
    }
  >
    "Delete the street"
  </button>
}

view PlanFields(edit draft: Draft<Plan>) {
  <Field label="Street name" value={edit @draft.name} required autocomplete="off"/>
  <p class="muted">"Start at the upstream end, and work down the street one manhole at a time."</p>
  <Field label="Top manhole" value={edit @draft.top_manhole} required autocomplete="off"/>
  for position, leg in @draft.legs {
    <div class="leg">
      <LegFields leg={edit @draft.legs[position]} number={position + 1}/>
      <button
        type="button"
        class="ghost icon"
        aria-label="Remove pipe {position + 1}"
        disabled={@draft.legs.size == 1}
        on.click={_ = @draft.legs.remove(position)}
      >
        <Icon name={icons.trash}/>
      </button>
    </div>
  }
  <div>
    <button
      type="button"
      disabled={@draft.legs.size >= plan.max_pipes}
      on.click={@draft.legs.add().id.set(Random.below(1 << 50))}
    >
      <Icon name={icons.plus}/>
      "Add a pipe"
    </button>
  </div>
}

view LegFields(edit leg: Draft<Leg>, number: Int) {
  <Field label="Pipe {number}, in meters" value={edit @leg.length} inputmode="decimal" required/>
  <Field label="Manhole below pipe {number}" value={edit @leg.manhole} required autocomplete="off"/>
}
