# Notes

## Open questions
None.

## Rules that must always hold
The **house** is everyone with the role of staff or admin. Any other account is a **company**. A visitor who hasn't signed in sees no run and no offer.

Money
1. At every audience size, the house's amount and the company's add up to the ticket income, to the cent, even when the company's is negative.
2. The house never gets less than its rent, or less than its minimum.
3. Selling another ticket never leaves either side worse off.
4. An audience size is marked as better for a side exactly when the newest offer pays that side more than the previous one did.

Offers

5. Only the side that received the latest offer can accept or decline it, and only the side that made it can withdraw it.
6. Nobody accepts an offer that they haven't seen, or one that has been replaced, declined or withdrawn.
7. Nobody makes an offer in the other side's name, or in another company's, and nobody acts for both sides.
8. An offer is never rewritten or erased. It records who really sent it, when it was sent, and when it was answered.
9. A run is booked at most once, only by an accepted offer, and a booking is never undone.
10. Nothing is offered or answered once a run is booked, is taken down, or is past its opening day.

Runs

11. Only the house posts, edits or takes down a run.
12. Once a run has an offer, its seats, price, dates and wording never change.

Privacy

13. A company never sees another company's terms or notes, even after the run is booked. It sees every run, and its own offers and the house's replies. The house sees them all.

A careless or hostile company

14. A run is never booked for a company that is disabled at that moment, even if the two happen at once.
15. Nothing that one side does uses up the other side's offers.
16. While the house makes no move, one company's offers for one run cause at most one mail an hour per person.

Settling a booked run

17. Each total is the sum of its shows, each split as the chart splits it. A cancelled or uncounted show adds nothing.
18. Paying what's owed leaves each side with exactly its total, and the two add up to the ticket income, to the cent.
19. Only the house records a show or a payment, voids a payment, or sends a statement, and only for a booked run.
20. A show's two counts never add up to more than the seats.
21. A payment or a void never changes a show, a total or a statement.
22. Only the booked company confirms or disputes, only the unanswered statement that it saw, and at most once.
23. Confirmed counts never change.
24. Nothing in a settlement's history is rewritten or erased. Each entry records who really made it, and when.
25. No other company learns anything of a settlement, even whether one has begun.

Where a chart starts

26. The marker starts at the exact share of their seats that past shows sold, times this run's seats, rounded down. It's never outside the room.
27. Where the marker starts changes no offer, no settlement, and no amount at any audience size.

What a screen says

28. The question before confirming gives that statement's own counts and totals, and the true debt when it opened, to the cent.
29. A company is never sent anyone else's email address.
30. On a screen, no name or title moves or changes the words and amounts around it.

## Other rules that a user would notice
- Terms are for each performance, so a good night doesn't make up for a bad night's minimum.
- The rent counts toward the minimum. The house gets the rent plus its percentage, or the minimum if that's more.
- The chart marks the gains of both sides, and says which is better off.
- Amounts are in US dollars. The house's percentage is rounded down to a whole cent, so a fraction of a cent stays with the company.
- A run has 1 to 500 seats, 1 to 365 performances, and tickets from $0.01 to $1,000. A rent or a minimum is at most $100,000.
- A run can't be posted with an opening day that has passed. It takes offers until that day ends, in the server's time zone.
- Runs may share dates, and the house can book them all.
- Taking a run down is final. The house can post a copy.
- A company makes the first offer. After that either side may send a new one at any time, which replaces the latest, even its own.
- Declining or withdrawing an offer doesn't end the talks. Either side can send another while the run is open, if it has any left.
- Each side has 50 offers in a negotiation, and the house's people share theirs. First offers, counters, revisions and withdrawn offers all count. A side that has none left can still accept, decline and withdraw.
- A negotiation that was saved with over 50 from one side keeps them all. That side sends no more, and the other has the rest of its own 50.
- Buttons, dialogs, sentences and mail promise another offer only to a side that can send one. They say that the negotiation ends only when neither side has any left. A mail says what was true when the move was made.
- An offer can't repeat the terms that are on the table.
- Either side is asked first if its offer would pay the house nothing even in a full room, as a share that rounds down to no cents would.
- The offer form has both sides' amounts for the chart's chosen audience, just above its fields.
- A company is told that a run is booked, but not by whom, or who else has made an offer.
- A side is mailed when it becomes their turn, and when their offer is accepted or declined. A revision or a withdrawal sends nothing. Each company that made an offer is mailed if the run goes to another or is taken down. No mail has terms, counts, amounts or notes in it.
- An offer that a side sends less than an hour after withdrawing its own, with no offer in between, is a revision, so nobody is mailed. At an hour or more, the other side is.
- The mail about a decline isn't counted in rule 16, so a company that declines the house's offer and then sends its own causes two.
- While a company is disabled, the house can neither accept its offer nor send it one, and the refusal says why. The house can still decline, or withdraw its own.
- The house sees "Account disabled" in place of "Your turn" or "Awaiting their reply". That offer isn't counted as waiting or as on the table, isn't on the house's chart of offers, and is never said to pay the most. Other companies see no difference.
- Disabling changes no offer and no booking. Enabling the company puts each negotiation back in play as it stands. It isn't sent the mail that it missed.
- One account is one company, so its people share it.
- Anyone can take any name, and changing it also changes it on their past offers and entries.
- So the house sees a company's email address with its name on its negotiation's screen, in a run's Offers table, in the Negotiations list, whose search finds it, and in the questions before accepting its offer or making it part of the house.
- The house also sees the author's address on every offer and settlement entry, however old, and whatever has become of their account. A company sees names alone.
- The house's chart of offers adds addresses, in its legend, bands and sentences, only for companies that are on that chart and are shown with exactly the same name. Spaces that a browser doesn't show make no difference.
- Line breaks and direction marks in a name are shown to others as a space, as are a title's in mail and in any sentence on a screen.
- In a sentence on a screen, a name, a title or an address is drawn as one piece, in its own direction. One that isn't all ASCII has an invisible mark at each end for that, which is copied with it.
- A long name or title wraps, in the middle of a word if it has to, so every column of a table stays in view without scrolling sideways.
- On the house's chart each company has its own color, unless more than six offers are on the table.
- An account that has made an offer can't be made staff or admin, since it would then see its rivals' terms.
- Someone who has left the house may bid once an admin has made them a company, though never in a negotiation where they spoke for the house. They see no rival's terms after that.

### Where the marker starts
- A past show is one that's counted, with its latest counts, confirmed or not, even if it sold nothing, is in the run that's on the screen, or its company is disabled. The house goes by all of them, and a company only by its own (rule 25). So a newcomer starts at two thirds, and the two sides of a negotiation may start at different sizes.
- A sentence by the slider says how many there were, and the percentage of their seats that they sold, rounded down. With none, the marker starts at two thirds of the seats, and there's no sentence.
- The past shows are read as a screen opens. Until it's opened again, a new count changes neither the marker nor the sentence, even when a first offer turns that screen into a negotiation.

### Moving the marker
- A mouse moves the marker as it's pressed. A finger or a pen moves it by a tap or a sideways drag, and a touch that scrolls the page, or is interrupted, leaves it where it was.

### Settling
- Every booked run has a settlement, whenever it was booked. It's on the negotiation's screen, where the house keeps it and the booked company reads it.
- From the start of opening day, in the server's time zone, the house records the tickets that each side sold for a show, or cancels it, in any order. Cancelling waits for that day too. It can correct or clear a show until a statement is confirmed.
- A show that sold nothing still owes its rent or minimum, and a cancelled one owes nothing. The totals say how many shows are still to count.
- A change to a show is refused if a colleague has changed that show since it was opened, even if they changed it back. So is one that changes nothing, which therefore takes back no statement.
- Each side holds the money for the tickets that it sold. A payment is from $0.01 to $1,000,000, in either direction, at any time after booking, and may be more than is owed. A void one stays in view, counts for nothing, and can't be voided again.
- A statement needs every show counted or cancelled, and a company that isn't disabled. It's refused if a colleague has changed a show, or sent one, since the house saw the totals.
- Changing a show takes back an unanswered statement. Only after that, or a dispute, can another be sent, changed or not.
- The question before confirming says how many tickets each side sold, the totals, and who owes whom. It's read from the server as it opens, so it counts every payment, and a statement that's no longer waiting is refused at once. A payment or a void while it's open changes nothing in it, and doesn't stop the confirmation.
- A dispute needs a note that isn't blank, of up to 1,000 characters.
- "Agreed" becomes "Statement sent" while one is unanswered, which waits for the company. If the company is disabled, the house sees "Account disabled", and the deal is still charted.
- It's "Disputed" until another statement is sent, which waits for the house unless the company is disabled. Once one is confirmed, it's "Settled" whenever nothing is owed, and otherwise "Payment due".
- Anything that's added to a settlement's history is that negotiation's "Last move".
- The company is mailed for each statement, and the house for each answer. Counts, payments and taking a statement back send nothing.
- The accepted deal's chart marks each audience size that a counted show had. A replaced offer's chart has no marks.
- While any show is counted or cancelled, the chart below the settlement has no "over 8 shows" estimates, whichever offer it's of. A negotiation that lost the run has no settlement, and keeps them, or their going would tell a rival that one had begun (rule 25).
- On a phone, a show that's uncounted or cancelled has no lines for its figures.
