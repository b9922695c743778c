// Every offer in a negotiation, newest first. Pressing one charts it against the one before it.
import widgets/relative_time { RelativeTime }
import ../../src/negotiations { Offer }
import ./tones
import ./words

pub view History(offers: List<Offer>, charted: Int?, on.pick: Int) {
  <div class="history">
    <hgroup>
      <h2>"Offers so far"</h2>
      if offers.size > 1 { <p>"Pick one to chart it against the one before."</p> }
    </hgroup>
    <ol reversed>
      for offer in offers.reversed() {
        <li class="tone-{tones.of_side(offer.side)}" class.charted={charted == some(offer.number)}>
          <div class="row">
            <button
              class="plain"
              aria-label="Chart offer {offer.number}"
              aria-pressed={charted == some(offer.number)}
              on.click={on.pick(offer.number)}
            >
              "Offer {offer.number}, from the {offer.side.name}"
            </button>
            if offer.answer is some(answer) {
              <span class="badge end" class.success={answer is :accepted}>{answer.name}</span>
            }
          </div>
          <p class="offered">"House gets {words.terms(offer.deal)}"</p>
          if not offer.note.is_blank() { <p class="prose muted">"“{offer.note.trim()}”"</p> }
          <small class="muted">
            "{words.with_email(offer.author, offer.author_email)}, "
            <RelativeTime at={offer.sent_at} is_past={true}/>
          </small>
        </li>
      }
    </ol>
  </div>
}
