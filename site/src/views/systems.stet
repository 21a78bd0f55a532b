// The systems behind one service. The service's sawtooth is the highest of theirs at each minute.
import ../charts/crossings
import ../charts/sawtooth
import ../dashboard
import ../failure
import ../rules/clock
import ../rules/exposure { Track }
import ../rules/network { System }
import ../rules/transfers { Outcome, Transfer }
import ./plot { Plot }

pub view Systems(track: Track) {
  live systems = track.service.systems()
  live out_of_view =
    @systems.filter(system => dashboard.hidden.has(system)).map(system => system.label)

  <div class="systems">
    for system in @systems if dashboard.has_lane_for(track.service, system) {
      <SystemLane system={system} track={track}/>
    }
    if not @out_of_view.is_empty() {
      <p class="hint" id="still-counted">
        <span class="swatch hatched"></span>
        "Out of view, and still counted: {@out_of_view.join(", ")}"
      </p>
    }
    <p class="hint">
      "{track.service.label} is as stale as the stalest of these. Each stroke above a chart is a copy crossing to the recovery site. A slow one leans, and a short red one failed."
    </p>
  </div>
}

view SystemLane(system: System, track: Track) {
  live target = track.service.target
  live log = dashboard.week.log.filter(sent => sent.system == system)
  live readings = exposure.system_readings(dashboard.week.log, system, @target, clock.week)
  live shape = sawtooth.draw(@readings, @target)
  live age = @readings[failure.minute].loss
  live in_flight = @log.count(sent => sent.is_in_flight(failure.minute))

  <div class="lane" id="lane-{system.name}">
    <div class="name">
      <span><span class="swatch via-{system.link.name}"></span>{system.label}</span>
      <small>"{system.link.label}, every {clock.duration(system.interval)}"</small>
    </div>
    <div class="chart">
      <Crossings log={@log}/>
      <Plot
        chart={:system_lane(track.service, system)}
        label="Age of the newest copy of {system.label}"
        shape={@shape}
        target={@target}
        peak={track.peak(dashboard.span)}
        loss={@age}
      />
    </div>
    <div class="readout">
      <span>
        <span class="age" class.danger={@age > @target}>"{clock.duration(@age)} old"</span>
        if track.readings[failure.minute].stalest == system { <span class="badge">"stalest"</span> }
      </span>
      <small>"{@in_flight.with_noun("copy", "copies")} on the way"</small>
    </div>
  </div>
}

view Crossings(log: [Transfer]) {
  <svg
    class="crossings"
    aria-hidden="true"
    viewBox="{dashboard.span.from} 0 {dashboard.span.length()} {crossings.height}"
    preserveAspectRatio="none"
  >
    for outcome in Outcome.all {
      <path class={outcome.name} d={crossings.path(log, outcome)}/>
    }
  </svg>
}
