// A lane for each service, with its score and its sawtooth.
import ../dashboard
import ../rules/clock
import ../rules/exposure { Track }
import ../rules/network { Link }
import ../rules/scores { Score }
import ./plot { Axis, Plot }

pub view Lanes() {
  <section class="panel" aria-label="Services">
    <header>
      <h2>"Potential loss by service"</h2>
      <Legend/>
    </header>
    <div class="lane heading">
      <span>"Service and time over target"</span>
      <Axis span={dashboard.span}/>
    </div>
    for track in dashboard.tracks key track.service { <ServiceLane track={track}/> }
  </section>
}

view Legend() {
  <p class="legend hint">
    <span><span class="dashes"></span>"Target"</span>
    <span>"Over target, waiting on:"</span>
    for link in Link.all {
      <span><span class="swatch via-{link.name}"></span>{link.label}</span>
    }
  </p>
}

view ServiceLane(track: Track) {
  live service = track.service
  live score = dashboard.figures.scores[Int(@service)]

  <div class="lane service" id="lane-{@service.name}">
    <div class="name">
      <strong>{@service.label}</strong>
      <Verdict score={@score}/>
      <small>
        "Target {clock.duration(@service.target)}"
        if @score.worst is some(worst) { " · peak {clock.duration(worst.loss)}" }
      </small>
    </div>
    <Plot
      label="Potential loss for {@service.label}"
      shape={dashboard.shapes[Int(@service)]}
      target={@service.target}
      peak={track.peak(dashboard.span)}
    />
  </div>
}

view Verdict(score: Score) {
  if score.counted == 0 {
    <span class="missed badge">"not counted"</span>
  } else if score.missed == 0 {
    <span class="missed badge success">"met"</span>
  } else {
    <span class="missed badge danger">"{score.missed.with_commas()} min"</span>
  }
}
