// The form in which a repair is entered.
import widgets/dialog
import ../planning
import ../plans/plan { Refusal, Repair, longest_interval, most_repairs, shortest_interval }
import ../rules/clock
import ../rules/network { Link, System }

fn explain(refusal: Refusal) -> Text {
  match refusal {
    :bad_interval => "The interval has to be a whole number of minutes, from {shortest_interval} to {longest_interval}."
    :plan_is_full => "A plan can have up to {most_repairs} repairs. Remove one to make room."
  }
}

pub view RepairForm(first: System) {
  var system = first
  var link = first.link
  var interval = "{first.interval}"
  var refusal: Refusal? = none
  live replaced =
    planning.chosen.repairs.first_where(it => it.system == @system and it.link == @link)

  fn choose_system(chosen: System) {
    @system = chosen
    @interval = "{chosen.interval}"
  }

  fn submit() {
    planning.add(Repair {
      system: @system,
      link: @link,
      interval: plan.read_interval(@interval.trim()),
    }) catch why {
      @refusal = why
      return
    }

    planning.close_form()
  }

  <dialog.Dialog class="repair" aria-label="Try a repair" on.close={planning.close_form()}>
    <form on.submit={submit()} on.input={@refusal = none}>
      <h2>"Try a repair"</h2>
      <label>
        "Send extra copies of"
        <select value={@system} on.change={choose_system(value)}>
          for choice in System.all { <option value={choice.name}>{choice.label}</option> }
        </select>
      </label>
      <label>
        "Over the link"
        <select value={edit @link}>
          for choice in Link.all { <option value={choice.name}>{choice.label}</option> }
        </select>
      </label>
      <label>
        "Minutes between copies"
        <input inputmode="numeric" aria-invalid={@refusal == :bad_interval} value={edit @interval}/>
      </label>
      <p class="hint">
        "Its logged copies stay as they were, over {@system.link.label} every {clock.duration(@system.interval)}."
        if @replaced is some(earlier) {
          " This replaces the plan's repair over {@link.label} every {earlier.interval} min."
        }
      </p>
      if @refusal is some(why) { <p class="alert danger" role="alert">{explain(why)}</p> }
      <footer>
        <button type="button" on.click={planning.close_form()}>"Cancel"</button>
        <button class="primary">"Add to the plan"</button>
      </footer>
    </form>
  </dialog.Dialog>
}
