// A lane for each service, with its score and its sawtooth.
import icons { Icon }
import ../dashboard
import ../failure
import ../invented/incidents
import ../planning
import ../rules/clock
import ../rules/exposure { Reading, Track }
import ../rules/network { Link, Service }
import ../rules/scores { Score }
import ./plot { Axis, Plot }
import ./scrubber { Scrubber }
import ./systems { Systems }
import ./wording

pub view Lanes() {
  <section class="panel" aria-label="Services">
    <header>
      <h2>"Potential loss by service"</h2>
      <Legend/>
    </header>
    <div class="lane heading">
      <span>"Service and time over target"</span>
      <Axis span={dashboard.span}/>
      <span id="moment">
        "Had it failed " <strong>{clock.day_and_time(failure.minute)}</strong>
      </span>
    </div>
    for track in dashboard.tracks key track.service { <ServiceLane track={track}/> }
    <Scrubber/>
    <IncidentNotes/>
  </section>
}

view Legend() {
  <p class="legend hint">
    <span><span class="dashes"></span>"Target"</span>
    if planning.tried is not none {
      <span class="planned"><span class="stroke"></span>"With plan"</span>
    }
    <span>"Over target, waiting on:"</span>
    for link in Link.all {
      <span><span class="swatch via-{link.name}"></span>{link.label}</span>
    }
  </p>
}

view ServiceLane(track: Track) {
  live service = track.service
  live is_open = dashboard.service == @service
  live reading = track.readings[failure.minute]
  live score = dashboard.figures.scores[Int(@service)]

  <div
    class="lane service"
    class.left-out={not dashboard.filter.includes(@service)}
    id="lane-{@service.name}"
  >
    <button
      class="plain name"
      aria-expanded={@is_open}
      on.click={dashboard.toggle_service(@service)}
    >
      <strong><Icon name={icons.chevron_right}/>{@service.label}</strong>
      <Verdict score={@score}/>
      <small>
        "Target {clock.duration(@service.target)}"
        <Peak score={@score}/>
      </small>
    </button>
    <Plot
      chart={:service_lane(@service)}
      label="Potential loss for {@service.label}"
      shape={dashboard.shapes[Int(@service)]}
      target={@service.target}
      peak={track.peak(dashboard.span)}
      loss={@reading.loss}
      planned={planning.outlines.map(all => all[Int(@service)])}
    />
    <Readout reading={@reading} is_missed={track.misses(@reading)}/>
    if planning.tried is some(tried) and planning.figures is some(planned) {
      <WithPlan track={tried.tracks[Int(@service)]} score={planned.scores[Int(@service)]}/>
    }
  </div>
  if @is_open { <Systems track={track}/> }
}

view Readout(reading: Reading, is_missed: Bool) {
  <div class="readout">
    <strong class.danger={is_missed}>"{clock.duration(reading.loss)} lost"</strong>
    <small>"{reading.stalest.label}, {clock.time_of_day(reading.restore_point())}"</small>
  </div>
}

view WithPlan(track: Track, score: Score) {
  live reading = track.readings[failure.minute]

  <p class="planned score">
    "With plan "
    if dashboard.counts_nothing {
      {wording.verdict(score)}
    } else {
      <PlannedFigure is_missed={score.missed > 0}>{wording.verdict(score)}</PlannedFigure>
    }
    <Peak score={score}/>
  </p>
  <p class="planned loss">
    "With plan "
    <PlannedFigure is_missed={track.misses(@reading)}>
      "{clock.duration(@reading.loss)} lost"
    </PlannedFigure>
  </p>
}

// The plan's green would make a miss look safe, and red alone isn't seen by everyone.
view PlannedFigure(is_missed: Bool, children: view()) {
  <strong class.danger={is_missed}>
    if is_missed {
      <span role="img" aria-label="Over target"><Icon name={icons.triangle_alert}/></span>
    }
    children()
  </strong>
}

view Verdict(score: Score) {
  <span class="missed badge" class.success={wording.is_met(score)} class.danger={score.missed > 0}>
    {wording.verdict(score)}
  </span>
}

view Peak(score: Score) {
  if score.worst is some(worst) { " · peak {clock.duration(worst.loss)}" }
}

view IncidentNotes() {
  live span = dashboard.span

  for incident in dashboard.week.incidents
      if incident.from < @span.to and @span.from < incident.to {
    <p class="incident hint">
      <strong>"{incident.story.title}, {clock.range_label(incident.from, incident.to)}. "</strong>
      {incidents.explain(incident.story)}
    </p>
  }
}
