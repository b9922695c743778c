// A chart's marker, which chooses the audience size that a screen's amounts are for. chart.stet
// draws it.
import extra/gestures
import ../../share/deal { Audience }
import ../../share/listing { Room }
import ../../share/turnout { Turnout }
import ./words

// It goes by `past` as that was when it appeared, so a new count changes nothing on an open screen.
pub helper audience_marker(past: Turnout, room: Room) {
  pub var past_shows = words.past_shows(past)
  pub var chosen: Audience = past.start(room)

  // Screens read this, since the house may have taken seats away. `chosen` is kept in case they
  // come back.
  pub live audience: Audience = min(@chosen, room.seats)
  pub live seats = room.seats

  pub fn move_to(size: Audience) { @chosen = size }
}

// Moves a marker with a mouse, a finger or a pen. Its events come from the chart's plot.
pub helper marker_pointers(marker: audience_marker) {
  var is_dragging = false
  var fingers = gestures.Pointers.new()
  var before_touch: Audience = 0

  fn follow(event: PointerEvent) {
    size = (event.x / event.width * F64(marker.seats)).round()
    marker.move_to(size.to_int_clamped(0, marker.seats))
  }

  // A finger or a pen may be there to scroll, so it moves nothing until it lifts or goes sideways.
  pub fn press(event: PointerEvent) {
    if event.touch or event.pen {
      if @fingers.count() == 0 { @before_touch = marker.chosen }
      @fingers.press(event)
    } else {
      @is_dragging = true
      follow(event)
    }
  }

  pub fn drag(event: PointerEvent) {
    if @fingers.move(event) is some(motion) and motion.pointer_count == 1 {
      if motion.dx.abs() > motion.dy.abs() { @is_dragging = true }
    }

    if @is_dragging { follow(event) }
  }

  pub fn lift(event: PointerEvent) {
    @is_dragging = false
    if @fingers.lift(event) { follow(event) }
  }

  // The browser cancels a touch as it starts to scroll, which may be after a slip sideways.
  pub fn cancel(event: PointerEvent) {
    @is_dragging = false
    if @fingers.count() > 0 { marker.move_to(@before_touch) }
    @fingers.cancel(event)
  }
}
