// The screens where a supervisor describes a street.
import editing { Draft }
import icons { Icon }
import router
import ../../share/plan { Leg, Plan }
import ../../src/account
import ../../src/streets
import ../../share/plan
import ./layout { Field, Paper }

view NewStreetScreen() at "/new-street" in Paper {
  live is_supervisor = await Server.account.is_supervisor()
  var draft = Draft<Plan>.blank().preset((edit new) => new.legs.add().id.set(0))

  <title>"Add a street"</title>
  <h1>"Add a street"</h1>
  if not @is_supervisor {
    <p class="empty">"Only a supervisor can add a street."</p>
    return
  }
  <form
    class="plan-form"
    edits={edit @draft}
    key={1}
    on.submit={
      id = await Server.streets.add(form)
      form.reset()
      router.push("/streets/{id}")
    }
  >
    <PlanFields draft={edit @draft}/>
    <footer><button class="primary">"Add the street"</button></footer>
  </form>
}

view PlanFields(edit draft: Draft<Plan>) {
  <Field label="Street name" value={edit @draft.name} required autocomplete="off"/>
  <p class="muted">"Start at the upstream end, and work down the street one manhole at a time."</p>
  <Field label="Top manhole" value={edit @draft.top_manhole} required autocomplete="off"/>
  for position, leg in @draft.legs {
    <div class="leg">
      <LegFields leg={edit @draft.legs[position]} number={position + 1}/>
      <button
        type="button"
        class="ghost icon"
        aria-label="Remove pipe {position + 1}"
        disabled={@draft.legs.size == 1}
        on.click={_ = @draft.legs.remove(position)}
      >
        <Icon name={icons.trash}/>
      </button>
    </div>
  }
  <div>
    <button
      type="button"
      disabled={@draft.legs.size >= plan.max_pipes}
      on.click={@draft.legs.add().id.set(Random.below(1 << 50))}
    >
      <Icon name={icons.plus}/>
      "Add a pipe"
    </button>
  </div>
}

view LegFields(edit leg: Draft<Leg>, number: Int) {
  <Field label="Pipe {number}, in meters" value={edit @leg.length} inputmode="decimal" required/>
  <Field label="Manhole below pipe {number}" value={edit @leg.manhole} required autocomplete="off"/>
}
