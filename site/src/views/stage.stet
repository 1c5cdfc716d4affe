// The two pieces on pattern paper, with the first rolled along the second.
import extra/zoomable { Zoomable }
import ../drawing/scene { MarkArt, PieceArt, Scene, height, width }
import ../rules/allowance { Side }
import ../state/fitting
import ../state/walker
import ../state/work

pub view Stage() {
  live scene = Scene(fitting.shown, walker.size)
  live first = @scene.piece(fitting.shown, walker.size, :first)
  live second = @scene.piece(fitting.shown, walker.size, :second)
  live names = @scene.name_spots(fitting.shown, walker.size)
  live pose = @scene.pair.pose(walker.contact)
  live shift = @scene.in_pixels(@pose.shift)
  live touch = @scene.mark(:second, walker.contact.second)

  <Zoomable label="The pieces" class="stage">
    <svg
      viewBox="0 0 {width} {height}"
      role="img"
      aria-label="{work.seam.first.name} rolled along {work.seam.second.name}"
    >
      <Paper scale={@scene.scale}/>
      <g transform="translate({@scene.origin.x} {@scene.origin.y})">
        <g class="piece second"><Piece art={@second}/><Ghosts scene={@scene} side={:second}/></g>
        <g
          class="piece first"
          transform="translate({@shift.x} {@shift.y}) rotate({@pose.angle.to_degrees()})"
        >
          <Piece art={@first}/>
          <Ghosts scene={@scene} side={:first}/>
        </g>
        for i, spot in @names key i {
          <text class="mark-name" x={spot.x} y={spot.y}>{work.seam.mark_names.get(i) else ""}</text>
        }
        <circle class="pin" cx={@touch.spot.x} cy={@touch.spot.y} r="15"/>
      </g>
    </svg>
  </Zoomable>
}

// The dots are a centimeter apart.
view Paper(scale: F64) {
  <pattern id="dots" width={scale * 10.0} height={scale * 10.0} patternUnits="userSpaceOnUse">
    <circle class="dot" cx="1" cy="1" r="0.8"/>
  </pattern>
  <rect width={width} height={height} fill="url(#dots)"/>
}

view Piece(art: PieceArt) {
  <path class="cloth" d={art.cloth}/>
  for i, span in art.spans key i {
    if span.is_off { <path class="pucker" d={span.stitches}/> }
    if not span.handling.is_empty() { <path class="handling" d={span.handling}/> }
    <path class="stitches" d={span.stitches}/>
  }
  for i, mark in art.marks key i { <g class="notch"><Notch mark={mark}/></g> }
}

// During a preview, an outline is left where each mark is now.
view Ghosts(scene: Scene, side: Side) {
  for slide in fitting.slides(side, walker.size) {
    <g class="notch ghost"><Notch mark={scene.mark(side, slide.from)}/></g>
  }
}

// The style sheet turns the first piece's notches over, so that each opens into its own cloth.
view Notch(mark: MarkArt) {
  <g transform="translate({mark.spot.x} {mark.spot.y}) rotate({mark.heading})">
    <path d="M0 0L4 12H-4Z"/>
  </g>
}
