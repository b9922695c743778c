// A chart of amounts from an empty room to a full one, with a marker for one audience size. The SVG
// stretches to fill its box, so the labels are HTML, which stays the same size on any screen.
import extra/gestures
import ../../share/listing { Seats, Usd }
import ../../share/turnout { Turnout }
import ./scale { Scale }
import ./words { dollars }

// `amounts` has one for each audience size. `tone` is from tones.stet.
pub data Line { key id: Text, label: Text, tone: Int, is_faint: Bool = false, amounts: List<Usd> }

// Audience sizes to shade, and what's true of them. The neutral tone isn't shaded.
pub data Band { key first: Int, last: Int, tone: Int, label: Text }

// An audience size that a show really had, and which shows had it.
pub data Mark { key audience: Int, label: Text }

// `past` is what the marker started from.
pub view Chart(
  label: Str,
  seats: Seats,
  lines: List<Line>,
  bands: List<Band>,
  marks: List<Mark> = [],
  past: Turnout,
  edit audience: Int,
) {
  live axis = Scale(lines.flat_map(line => line.amounts))
  var is_dragging = false
  var fingers = gestures.Pointers.new()
  var before_touch = 0

  fn move_marker(event: PointerEvent) {
    @audience = (event.x / event.width * F64(seats)).round().to_int_clamped(0, seats)
  }

  // A finger or a pen may be there to scroll, so it moves nothing until it lifts or goes sideways.
  fn press(event: PointerEvent) {
    if event.touch or event.pen {
      if @fingers.count() == 0 { @before_touch = @audience }
      @fingers.press(event)
    } else {
      @is_dragging = true
      move_marker(event)
    }
  }

  fn drag(event: PointerEvent) {
    if @fingers.move(event) is some(motion) and motion.pointer_count == 1 {
      if motion.dx.abs() > motion.dy.abs() { @is_dragging = true }
    }

    if @is_dragging { move_marker(event) }
  }

  fn lift(event: PointerEvent) {
    @is_dragging = false
    if @fingers.lift(event) { move_marker(event) }
  }

  // The browser cancels a touch as it starts to scroll, which may be after a slip sideways.
  fn cancel(event: PointerEvent) {
    @is_dragging = false
    if @fingers.count() > 0 { @audience = @before_touch }
    @fingers.cancel(event)
  }

  <div class="chart">
    <ul class="legend">
      for line in lines {
        <li class="tone-{line.tone}" class.faint={line.is_faint}>{line.label}</li>
      }
      if not marks.is_empty() { <li class="counted">"Counted shows"</li> }
    </ul>
    <div
      class="plot"
      on.pointerdown={press(event)}
      on.pointermove={drag(event)}
      on.pointerup={lift(event)}
      on.pointercancel={cancel(event)}
    >
      for band in bands { <Shading band={band} seats={seats}/> }
      for tick in @axis.ticks() key tick.units {
        <div class="gridline" class.zero={tick == 0} style.top="{@axis.y(tick)}%">
          <span>{dollars(tick)}</span>
        </div>
      }
      <svg viewBox="0 0 100 100" preserveAspectRatio="none" role="img" aria-label={label}>
        for i, line in reverse lines {
          <polyline
            class="tone-{line.tone}"
            class.faint={line.is_faint}
            class.covered={lines[..i].any(other => other.amounts == line.amounts)}
            data-line={line.label}
            points={@axis.points(line.amounts, seats)}
          />
        }
      </svg>
      for mark in marks {
        <div
          class="mark"
          style.left="{scale.x(mark.audience, seats).round_to(2)}%"
          title={mark.label}
        >
          <Dots lines={lines} axis={@axis} audience={mark.audience}/>
        </div>
      }
      <Marker lines={lines} axis={@axis} seats={seats} picked={@audience}/>
    </div>
    <AudienceAxis seats={seats} audience={edit @audience}/>
    if words.past_shows(past) is some(sentence) { <p class="past-shows">{sentence}</p> }
  </div>
}

view Shading(band: Band, seats: Seats) {
  (left, right) = (scale.left_edge(band.first, seats), scale.left_edge(band.last + 1, seats))

  <div
    class="band tone-{band.tone}"
    style.left="{left.round_to(2)}%"
    style.width="{(right - left).round_to(2)}%"
    title="{words.sizes(band.first, band.last)}: {band.label}"
  >
    <span><b>{words.sizes(band.first, band.last)}</b><span>{band.label}</span></span>
  </div>
}

view Marker(lines: List<Line>, axis: Scale, seats: Seats, picked: Int) {
  audience = picked.clamp(0, seats)  // The house may have taken seats away since.

  <div class="marker" style.left="{scale.x(audience, seats).round_to(2)}%">
    <Dots lines={lines} axis={axis} audience={audience}/>
  </div>
}

view Dots(lines: List<Line>, axis: Scale, audience: Int) {
  for line in lines if not line.is_faint {
    <i class="tone-{line.tone}" style.top="{axis.y(line.amounts[audience]).round_to(2)}%"></i>
  }
}

view AudienceAxis(seats: Seats, edit audience: Int) {
  <div class="audience-axis">
    <div class="ticks" aria-hidden="true">
      for tick in scale.audience_ticks(seats) {
        <span style.left="{scale.x(tick, seats)}%">"{tick}"</span>
      }
    </div>
    <input type="range" aria-label="Tickets sold" min="0" max={seats} value={edit @audience}/>
    <p><span>"Empty room"</span><span>"Tickets sold"</span><span>"Full room"</span></p>
  </div>
}
