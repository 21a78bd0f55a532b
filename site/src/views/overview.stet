// The whole week, with the brush that picks the span for everything else.
import icons { Icon }
import ../charts/axis
import ../charts/brush { Grip }
import ../dashboard
import ../invented/incidents
import ../pointer
import ../rules/network { Service }
import ../rules/period { whole_week }
import ./plot { Axis, Band, Excesses, Outline, TargetLine }
import ./toolbar { SpanSlider, Toolbar }

pub view Overview() {
  <section class="panel" aria-label="The week">
    <header>
      <h2 id="span">{dashboard.span.label()}</h2>
      <p class="hint">"Loss against target, all week. Drag to brush it."</p>
      <Toolbar/>
    </header>
    <Incidents/>
    <WeekChart/>
    <Axis span={whole_week}/>
    <SpanSlider/>
  </section>
}

view Incidents() {
  <div class="incidents">
    for incident in dashboard.week.incidents {
      <button
        class="plain"
        style.--at="{axis.percent(whole_week, (incident.from + incident.to) / 2)}%"
        data-tip={incidents.explain(incident.story)}
        on.click={dashboard.show_span(brush.around(incident.from, incident.to))}
      >
        <Icon name={icons.zap}/><span>{incident.story.title}</span>
      </button>
    }
  </div>
}

// Each service is scaled by its own target, so that one dashed line does for them all.
view WeekChart() {
  var cursor: Literal = "crosshair"
  live peak = dashboard.tracks
      .filter(track => dashboard.filter.includes(track.service))
      .map(track => track.peak(whole_week) * 100 / track.service.target)
      .max()
    else 100
  live top = F64(max(@peak, 130)) * 1.05 / 100.0

  <div
    id="week-chart"
    style.cursor={@cursor}
    on.pointerdown={pointer.press(:week, event)}
    on.pointermove={
      pointer.move(:week, event)
      @cursor = cursor_for(pointer.grip_under(:week, event))
    }
    on.pointerup={pointer.release(event)}
    on.pointercancel={pointer.cancel_drag()}
  >
    <svg
      role="img"
      aria-label="The week's potential loss, as a multiple of each target"
      viewBox="0 {-@top} {whole_week.to} {@top}"
      preserveAspectRatio="none"
    >
      for service in Service.all if dashboard.filter.includes(service) {
        <g transform="scale(1 {1.0 / F64(service.target)})">
          <Outline shape={dashboard.shapes[Int(service)]}/>
        </g>
      }
      // These come last, so that one service's calm minutes can't cover another's miss.
      for service in Service.all if dashboard.filter.includes(service) {
        <g transform="scale(1 {1.0 / F64(service.target)})">
          <Excesses shape={dashboard.shapes[Int(service)]}/>
        </g>
      }
      <TargetLine span={whole_week} height={1}/>
    </svg>
    <Band class="brush" span={whole_week} from={dashboard.span.from} to={dashboard.span.to}/>
  </div>
}

table cursor_for(grip: Grip) -> Literal {
  :draw(_)     => "crosshair"
  :resize(_)   => "ew-resize"
  :slide(_, _) => "grab"
}
