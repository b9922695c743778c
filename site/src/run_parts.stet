// The pieces that describe a run, on the board and on its own screens.
import ../../share/listing { Listing, RunStatus }
import ./words { dollars }

pub view RunFacts(listing: Listing) {
  room = listing.room

  <dl class="facts">
    <div><dt>"Shows"</dt><dd>"{listing.performances}"</dd></div>
    <div><dt>"Seats"</dt><dd>"{room.seats}"</dd></div>
    <div><dt>"Ticket"</dt><dd>{dollars(room.ticket_price)}</dd></div>
    <div><dt>"Full room"</dt><dd>{dollars(room.ticket_price * room.seats)}</dd></div>
  </dl>
}

pub view RunBadge(status: RunStatus) {
  <span class="badge" class.success={status is :booked}>{status.label}</span>
}
