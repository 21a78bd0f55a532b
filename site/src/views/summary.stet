// The selection's main figures. None of them depends on what's out of view.
import ../dashboard
import ../planning
import ../rules/blame
import ../rules/clock
import ./wording

pub view Summary() {
  live total = dashboard.figures.misses.size
  live missing = dashboard.included_scores.count(score => score.missed > 0)
  live counted = dashboard.included_scores.sum(score => score.counted)

  <dl class="panel" id="summary">
    <Figure name="Minutes over target" value={wording.headline(@total.with_commas())}>
      "of {@counted.with_commas()} service minutes"
    </Figure>
    <Figure
      name="Services that missed"
      value={wording.headline("{@missing} of {dashboard.included_scores.size}")}
    >
      if dashboard.included_scores.max_by(score => score.missed) is some(most) and most.missed > 0 {
        "Most minutes: {most.service.label}"
      }
    </Figure>
    <Worst/>
    <MostResponsible/>
    if planning.figures is some(planned) { <WithPlan missed={planned.misses.size}/> }
  </dl>
}

view WithPlan(missed: Int) {
  live won = dashboard.figures.misses.size - missed

  <Figure
    class="planned"
    name="Over target with plan"
    value={wording.headline(missed.with_commas())}
  >
    "minutes, if repaired"
  </Figure>
  <Figure class="planned" name="Won with plan" value={wording.headline(@won.with_commas())}>
    "minutes, if repaired"
  </Figure>
}

view Worst() {
  live loss = dashboard.worst.map(worst => clock.duration(worst.reading.loss))

  <Figure name="Worst loss for its target" value={@loss else "None"}>
    if dashboard.counts_nothing {
      "No minute is counted"
    } else if dashboard.worst is some(worst) {
      "{worst.service.label}, {clock.day_and_time(worst.reading.minute)}"
    }
  </Figure>
}

view MostResponsible() {
  live first = blame.rank(dashboard.figures.misses).first()

  <Figure name="Most responsible" value={@first?.system.label else "None"}>
    if @first is some(first) {
      "{first.minutes.with_commas()} min, via {first.system.link.label}"
    }
  </Figure>
}

view Figure(name: Str, value: Str, children: view(), ...div) {
  <div ...>
    <dt class="hint">{name}</dt><dd class="value">{value}</dd><dd class="hint">children()</dd>
  </div>
}
