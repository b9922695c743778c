// The pieces that describe a run, on the board and on its own screens.
import ../../share/listing { Listing, RunStatus }
import ../../src/runs { Run }
import ./words { dollars }

pub view RunFacts(listing: Listing) {
  room = listing.room

  <dl class="facts">
    <div><dt>"Shows"</dt><dd>"{listing.performances}"</dd></div>
    <div><dt>"Seats"</dt><dd>"{room.seats}"</dd></div>
    <div><dt>"Ticket"</dt><dd>{dollars(room.ticket_price)}</dd></div>
    <div><dt>"Full room"</dt><dd>{dollars(room.ticket_price * room.seats)}</dd></div>
  </dl>
}

pub view RunBadge(status: RunStatus) {
  <span class="badge" class.success={status is :booked}>{status.label}</span>
}

pub view RunHeading(run: Run) {
  <div class="run-heading">
    <div>
      <p class="dates">{words.dates(run.listing)}</p>
      <div class="row"><h1>{run.listing.title}</h1><RunBadge status={run.status}/></div>
    </div>
    <RunFacts listing={run.listing}/>
  </div>
  if not run.listing.description.is_blank() {
    <p class="prose muted">{run.listing.description}</p>
  }
}
