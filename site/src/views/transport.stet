// The controls that walk the pieces.
import icons { Icon }
import ../state/walker
import ../state/work

const stops_per_span = 100

pub view Transport() {
  live last_stop = work.seam.span_count() * stops_per_span
  live stop = (walker.progress * F64(stops_per_span)).round().to_int_clamped()

  <div class="transport">
    <button
      class="walk"
      on.click={if walker.play.running { walker.play.stop() } else { walker.play() }}
    >
      if walker.play.running {
        <Icon name={icons.pause}/>"Pause"
      } else {
        <Icon name={icons.play}/>"Walk"
      }
    </button>
    <button
      class="ghost icon"
      aria-label="Previous notch"
      data-tip="Previous notch"
      on.click={walker.go_to_previous_mark()}
    >
      <Icon name={icons.skip_back}/>
    </button>
    <button
      class="ghost icon"
      aria-label="Next notch"
      data-tip="Next notch"
      on.click={walker.go_to_next_mark()}
    >
      <Icon name={icons.skip_forward}/>
    </button>
    <div class="track">
      <div class="spans" aria-hidden="true">
        for i, span in walker.spans key i {
          <span class.off={span.is_off(work.seam.tolerance)}></span>
        }
      </div>
      <input
        type="range"
        aria-label="Position along the seam"
        min="0"
        max={@last_stop}
        value={@stop}
        on.input={walker.go_to(F64(value) / F64(stops_per_span))}
      />
    </div>
  </div>
}
