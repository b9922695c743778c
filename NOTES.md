# Notes

The **house** is everyone with the role of staff or admin. Any other account is a **company**, whose people share it.

## Rules that must always hold
Money

1. At every audience size, the house's amount and the company's add up to the ticket income, to the cent, even when the company's is negative.
2. The house never gets less than its rent or its minimum, and selling another ticket never leaves either side worse off.
3. An audience size is marked as better for a side exactly when the newest offer pays that side more than the previous one did.

Runs and offers

4. Only the house posts, edits or takes down a run. Once it has an offer, its seats, price, dates and wording never change.
5. Nobody makes an offer in the other side's name, or in another company's, and nobody acts for both sides.
6. Only the side that received the latest offer can accept or decline it, and only the side that made it can withdraw it. Nobody accepts an offer that they haven't seen, or one that has been replaced, declined or withdrawn.
7. A run is booked at most once, only by an accepted offer, and for good. It's never booked for a company that is disabled at that moment, even if the two happen at once.
8. Nothing is offered or answered once a run is booked, is taken down, or is past its opening day.
9. Nothing that one side does uses up the other side's offers.
10. While the house makes no move, one company's offers for one run cause at most one mail an hour per person. The mail about a decline isn't counted.

Settling a booked run

11. Each total is the sum of its shows, each split as the chart splits it, and a cancelled or uncounted show adds nothing. Paying what's owed leaves each side with exactly its total, and the two add up to the ticket income, to the cent.
12. Only the house records a show or a payment, voids a payment, or sends a statement, and only for a booked run.
13. A show's two counts never add up to more than the seats.
14. A payment or a void never changes a show, a total or a statement.
15. Only the booked company confirms or disputes, only the unanswered statement that it saw, and at most once. Confirmed counts never change.

History and privacy

16. No offer, and no entry in a settlement's history, is rewritten or erased. Each records who really made it and when, and an offer also records when it was answered.
17. A visitor sees no run and no offer, and the house sees them all. A company sees every run, and only its own negotiations. It never sees another's terms or notes, even after the run is booked, and learns nothing of another's settlement, even whether one has begun.
18. A company is never sent anyone else's email address.

What a screen says

19. The marker starts at the exact share of their seats that past shows sold, times this run's seats, or at two thirds if there are none, rounded down. It's never outside the room, and where it starts changes no offer, settlement or amount.
20. The question before confirming gives that statement's own counts and totals, and the true debt when it opened, to the cent.
21. No name or title moves or changes the words and amounts around it.

## Other rules that a user would notice
### Runs and terms
- A run has 1 to 500 seats, 1 to 365 performances, and tickets from $0.01 to $1,000. A rent or a minimum is at most $100,000.
- Amounts are in US dollars. The house's percentage is rounded down to a whole cent, so a fraction of a cent stays with the company.
- A run can't be posted with an opening day that has passed.
- Runs may share dates, and the house can book them all.
- Taking a run down is final. The house can post a copy.

### Offers
- A company makes the first offer. While the run is open, either side may then send a new one, even after a decline or a withdrawal. It replaces the latest, even that side's own, and can't repeat the terms that are on the table.
- Each side has 50 offers in a negotiation, which the house's people share, and every offer that it sends counts. A side that has none left can still accept, decline and withdraw. If an earlier release saved more than 50 from one side, they all stay, and the other side has the rest of its own 50.
- Buttons, dialogs, sentences and mail promise another offer only to a side that can send one. They say that the negotiation ends only when neither side has any left.
- Either side is asked first if its offer would pay the house nothing even in a full room, as a share that rounds down to no cents would.
- A company is told that a run is booked, but not by whom, or who else has made an offer.

### Mail
- A side is mailed when it becomes their turn, and when their offer is accepted or declined. Each company that made an offer is mailed if the run goes to another or is taken down. The company is mailed for each statement, and the house for each answer to one.
- A withdrawal, a count, a payment and taking a statement back send nothing. Nor does a revision, which is an offer that replaces that side's own unanswered one, or one that it withdrew less than an hour before.
- No mail has terms, counts, amounts or notes in it. A mail says what was true when the move was made.

### People
- An account that has made an offer can't be made staff or admin, since it would then see its rivals' terms. Someone who has left the house may bid once an admin has made them a company, though never in a negotiation where they spoke for the house.
- Anyone can take any name, and changing it also changes it on their past offers and entries. Only the house sets someone else's, as it invites them.
- The house sees a company's email address on its negotiation's screen, in a run's Offers table, in the Negotiations list, whose search finds it, and in the questions before accepting its offer or making it part of the house. It sees the author's on every offer and entry, whatever has become of their account. On its chart, the legend, bands and sentences have addresses only for charted companies whose names are the same, apart from spaces that a browser doesn't show.
- While a company is disabled, the house can't accept its offer, or send it an offer or a statement, and the refusal says why. The house can still decline, withdraw its own offer, and record shows and payments. Its offers and bookings stand, and other companies see no difference. Enabling it puts each negotiation back in play, and it isn't sent the mail that it missed.
- The house sees "Account disabled" in place of "Your turn", "Awaiting their reply" or "Statement sent", and nothing of that company's counts as waiting. Its unanswered offer isn't counted as on the table, charted or said to pay the most, but a deal that it has booked is still charted.
- Line breaks and direction marks in a name are shown to others as a space, as are a title's in mail and in any sentence on a screen. In such a sentence, a name, a title or an address is drawn as one piece, in its own direction. One that isn't all ASCII has an invisible mark at each end for that, which is copied with it.
- A long name or title wraps, in the middle of a word if it has to, so every column of a table stays in view without scrolling sideways.

### Charts
- A past show is one that's counted, with its latest counts, confirmed or not, even if it sold nothing, is in the run that's on the screen, or its company is disabled. The house goes by all of them, and a company only by its own (rule 17), so the two sides of a negotiation may start at different sizes.
- A sentence by the slider says how many there were, and the percentage of their seats that they sold, rounded down. With none, there's no sentence.
- The past shows are read as a screen opens. Until it's opened again, a new count changes neither the marker nor the sentence, even when a first offer turns that screen into a negotiation.
- A mouse moves the marker as it's pressed. A finger or a pen moves it by a tap or a sideways drag, and a touch that scrolls the page, or is interrupted, leaves it where it was.
- If the house takes seats away from under the marker, it stands at the full room, and returns to where it was if they come back.
- The offer form has both sides' amounts at the marker, just above its fields.
- On the house's chart each company has its own color, unless more than six offers are on the table.
- The accepted deal's chart marks each audience size that a counted show had. A replaced offer's chart has no marks.
- A chart's estimates for the whole run, such as "$2,560 over 8 shows", are left out for a run of one show. They're also left out below a settlement while any show is counted or cancelled, whichever offer is charted. A negotiation that lost the run keeps them (rule 17).

### Settling
- From the start of opening day, in the server's time zone, the house counts or cancels shows, in any order. It can correct or clear one until a statement is confirmed.
- A show that sold nothing still owes its rent or minimum. The totals say how many shows are still to count.
- A change to a show is refused if a colleague has changed that show since it was opened, even if they changed it back. So is one that changes nothing, which therefore takes back no statement.
- A payment is from $0.01 to $1,000,000, in either direction, at any time after booking, and may be more than is owed. A void one stays in view, counts for nothing, and can't be voided again.
- A statement needs every show counted or cancelled. It's refused if a colleague has changed a show, or sent one, since the house saw the totals.
- Changing a show takes back an unanswered statement. Only after that, or a dispute, can another be sent, changed or not.
- The question before confirming is read from the server as it opens, so a statement that's no longer waiting is refused at once. A payment or a void while it's open changes nothing in it, and doesn't stop the confirmation.
- A dispute needs a note that isn't blank, of up to 1,000 characters.
- "Agreed" becomes "Statement sent" while one is unanswered, which waits for the company. After a dispute it's "Disputed" until another is sent, which waits for the house. Once one is confirmed, it's "Settled" whenever nothing is owed, and otherwise "Payment due".
- Anything that's added to a settlement's history is that negotiation's "Last move".
- On a phone, a show that's uncounted or cancelled has no lines for its figures.
