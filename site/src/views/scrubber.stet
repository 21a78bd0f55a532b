// The controls under the lanes, which move the moment of failure.
import icons { Icon }
import ../dashboard
import ../failure
import ../rules/clock

pub view Scrubber() {
  <div class="lane scrubber">
    <div class="buttons">
      <button class="small" on.click={failure.toggle_replay()}>
        if failure.replay.running {
          <Icon name={icons.pause}/>"Pause"
        } else {
          <Icon name={icons.play}/>"Replay"
        }
      </button>
      <button class="small" disabled={failure.pinned is none} on.click={failure.unpin()}>
        <Icon name={icons.pin_off}/>"Unpin"
      </button>
    </div>
    <input
      type="range"
      aria-label="Moment of failure"
      aria-valuetext={clock.day_and_time(failure.minute)}
      min={dashboard.span.from}
      max={dashboard.span.to - 1}
      value={failure.minute}
      on.input={failure.pin(value)}
    />
    <p class="hint">"Click a lane to pin the moment. Drag to zoom in."</p>
  </div>
}
