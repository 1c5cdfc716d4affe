// A few millimeters can't be seen at the scale of a whole piece, so this magnifies the contact.
import ../drawing/rolling { mark_distances }
import ../drawing/rulers { half_width, arrow, magnification, ticks }
import ../rules/allowance { Side }
import ../state/fitting
import ../state/walker
import ../state/work
import ../words
import ./tones { tone_of }

pub view CloseUp() {
  live span = walker.spans[walker.place.span]
  live figure = @span.figure(work.seam.tolerance)
  live gap = F64(@figure.miss()?.units else 0).abs() / 10.0
  live scale = magnification(max(@gap, next_slide()))
  live slack = F64(work.seam.tolerance.units) / 10.0 * @scale
  live has_arrived = walker.place.share == 1.0
  live mark_name = work.seam.mark_names[walker.place.span + 1]

  <figure class="close-up">
    <p class="piece-name first">{work.seam.first.name}</p>
    <svg viewBox="{-half_width} -52 {2.0 * half_width} 104" role="img" aria-label="Close-up">
      if @has_arrived and @figure != :not_set {
        <rect class="slack" x={-@slack} y="-52" width={2.0 * @slack} height="104"/>
      }
      <g class="first" transform="scale(1 -1)"><Ruler side={:first} scale={@scale}/></g>
      <g class="second"><Ruler side={:second} scale={@scale}/></g>
      <path class="needle" d="M0 -52V52"/>
    </svg>
    <p class="piece-name second">{work.seam.second.name}</p>
    <figcaption>
      <small>
        if @has_arrived { "At {@mark_name}" } else { "Walking to {@mark_name}" }
      </small>
      <strong class={tone_of(@figure)} class.ahead={not @has_arrived}>
        {words.verdict(@figure, work.seam)}
      </strong>
      <small>{words.intent(@span, work.seam)}</small>
    </figcaption>
  </figure>
}

// The view has room for where the next mark was, as well as for where it's going.
fn next_slide() -> F64 {
  slides = Side.all.flat_map(side => fitting.slides(side, walker.size))
  slide = slides.first_where(it => it.mark == walker.place.span + 1) else return 0.0
  (slide.to - slide.from).abs()
}

view Ruler(side: Side, scale: F64) {
  live marks = mark_distances(fitting.shown, side, walker.size)
    .map(distance => { (distance - walker.contact.on(side)) * scale })
  live from = max(@marks[0], -half_width)
  live to = min(@marks[@marks.size - 1], half_width)

  if @from < @to {
    <rect class="cloth" x={@from} y="0" width={@to - @from} height="52"/>
    <path class="ticks" d="M{@from} 1H{@to}{ticks(@marks[walker.place.span], @from, @to, scale)}"/>
  }
  for i, x in @marks key i {
    if x.abs() < half_width + 10.0 {
      <path class="notch" transform="translate({x.to_fixed(1)})" d="M0 0L9 32H-9Z"/>
    }
  }
  for slide in fitting.slides(side, walker.size) {
    was = (slide.from - walker.contact.on(side)) * scale
    now = (slide.to - walker.contact.on(side)) * scale
    <path class="ghost" transform="translate({was.to_fixed(1)})" d="M0 0L9 32H-9Z"/>
    <path class="arrow" d={arrow(was, now)}/>
  }
}
