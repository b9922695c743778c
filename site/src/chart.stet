// A chart of amounts from an empty room to a full one, with a marker for one audience size. The SVG
// stretches to fill its box, so the labels are HTML, which stays the same size on any screen.
import ../../share/listing { Seats, Usd }
import ./marker { audience_marker, marker_pointers }
import ./scale { Scale }
import ./words { dollars }

// `amounts` has one for each audience size. `tone` is from tones.stet.
pub data Line { key id: Text, label: Text, tone: Int, is_faint: Bool = false, amounts: List<Usd> }

// Audience sizes to shade, and what's true of them. The neutral tone isn't shaded.
pub data Band { key first: Int, last: Int, tone: Int, label: Text }

// An audience size that a show really had, and which shows had it.
pub data Mark { key audience: Int, label: Text }

pub view Chart(
  label: Str,
  lines: List<Line>,
  bands: List<Band>,
  marks: List<Mark> = [],
  marker: audience_marker,
) {
  live axis = Scale(lines.flat_map(line => line.amounts))
  live pointers = marker_pointers(marker)

  seats = marker.seats

  <div class="chart">
    <ul class="legend">
      for line in lines {
        <li class="tone-{line.tone}" class.faint={line.is_faint}>{line.label}</li>
      }
      if not marks.is_empty() { <li class="counted">"Counted shows"</li> }
    </ul>
    <div
      class="plot"
      on.pointerdown={@pointers.press(event)}
      on.pointermove={@pointers.drag(event)}
      on.pointerup={@pointers.lift(event)}
      on.pointercancel={@pointers.cancel(event)}
    >
      for band in bands { <Shading band={band} seats={seats}/> }
      for tick in @axis.ticks() key tick.units {
        <div class="gridline" class.zero={tick == 0} style.top="{@axis.y(tick)}%">
          <span>{dollars(tick)}</span>
        </div>
      }
      <svg viewBox="0 0 100 100" preserveAspectRatio="none" role="img" aria-label={label}>
        for i, line in reverse lines {
          <polyline
            class="tone-{line.tone}"
            class.faint={line.is_faint}
            class.covered={lines[..i].any(other => other.amounts == line.amounts)}
            data-line={line.label}
            points={@axis.points(line.amounts, seats)}
          />
        }
      </svg>
      for mark in marks {
        <div
          class="mark"
          style.left="{scale.x(mark.audience, seats).round_to(2)}%"
          title={mark.label}
        >
          <Dots lines={lines} axis={@axis} audience={mark.audience}/>
        </div>
      }
      <MarkerLine lines={lines} axis={@axis} marker={marker}/>
    </div>
    <AudienceAxis marker={marker}/>
    if marker.past_shows is some(sentence) { <p class="past-shows">{sentence}</p> }
  </div>
}

view Shading(band: Band, seats: Seats) {
  (left, right) = (scale.left_edge(band.first, seats), scale.left_edge(band.last + 1, seats))

  <div
    class="band tone-{band.tone}"
    style.left="{left.round_to(2)}%"
    style.width="{(right - left).round_to(2)}%"
    title="{words.sizes(band.first, band.last)}: {band.label}"
  >
    <span><b>{words.sizes(band.first, band.last)}</b><span>{band.label}</span></span>
  </div>
}

view MarkerLine(lines: List<Line>, axis: Scale, marker: audience_marker) {
  <div class="marker" style.left="{scale.x(marker.audience, marker.seats).round_to(2)}%">
    <Dots lines={lines} axis={axis} audience={marker.audience}/>
  </div>
}

view Dots(lines: List<Line>, axis: Scale, audience: Int) {
  for line in lines if not line.is_faint {
    <i class="tone-{line.tone}" style.top="{axis.y(line.amounts[audience]).round_to(2)}%"></i>
  }
}

view AudienceAxis(marker: audience_marker) {
  seats = marker.seats

  <div class="audience-axis">
    <div class="ticks" aria-hidden="true">
      for tick in scale.audience_ticks(seats) {
        <span style.left="{scale.x(tick, seats)}%">"{tick}"</span>
      }
    </div>
    <input
      type="range"
      aria-label="Tickets sold"
      min="0"
      max={seats}
      value={marker.audience}
      on.input={marker.move_to(value)}
    />
    <p><span>"Empty room"</span><span>"Tickets sold"</span><span>"Full room"</span></p>
  </div>
}
