# Notes

## Open questions
- **Should a company that's enabled again be sent the mail that it missed?** It isn't. If the house declined its offer meanwhile, or the run went to another, it finds out by signing in.

## Rules that must always hold
The **house** is everyone with the role of staff or admin. Any other account is a **company**. A visitor who hasn't signed in sees no run and no offer.

Money
1. At every audience size, the house's amount and the company's add up to the ticket income, to the cent, even when the company's is negative.
2. The house never gets less than its rent, or less than its minimum.
3. Selling another ticket never leaves either side worse off.
4. An audience size is marked as better for a side exactly when the newest offer pays that side more than the previous one did.

Offers

5. Only the side that received the latest offer can accept or decline it, and only the side that made it can withdraw it.
6. Nobody accepts an offer that they haven't seen, or one that has been replaced, declined or withdrawn.
7. Nobody makes an offer in the other side's name, or in another company's, and nobody acts for both sides.
8. An offer is never rewritten or erased. It records who really sent it, when it was sent, and when it was answered.
9. A run is booked at most once, only by an accepted offer, and a booking is never undone.
10. Nothing is offered or answered once a run is booked, is taken down, or is past its opening day.

Runs

11. Only the house posts, edits or takes down a run.
12. Once a run has an offer, its seats, price, dates and wording never change.

Privacy

13. A company never sees another company's terms or notes, even after the run is booked. It sees every run, and its own offers and the house's replies. The house sees them all.

A careless or hostile company

14. A run is never booked for a company that is disabled at that moment, even if the two happen at once.
15. Nothing that one side does uses up the other side's offers.
16. While the house makes no move, one company's offers for one run cause at most one mail an hour per person.

## Other rules that a user would notice
- Terms are for each performance, so a good night doesn't make up for a bad night's minimum.
- The rent counts toward the minimum. The house gets the rent plus its percentage, or the minimum if that's more.
- The chart marks the gains of both sides, and says which is better off.
- Amounts are in US dollars. The house's percentage is rounded down to a whole cent, so a fraction of a cent stays with the company.
- A run has 1 to 500 seats, 1 to 365 performances, and tickets from $0.01 to $1,000. A rent or a minimum is at most $100,000.
- A run can't be posted with an opening day that has passed. It takes offers until that day ends, in the server's time zone.
- Runs may share dates, and the house can book them all.
- Taking a run down is final. The house can post a copy.
- A company makes the first offer. After that either side may send a new one at any time, which replaces the latest, even its own.
- Declining or withdrawing an offer doesn't end the talks. Either side can send another while the run is open, if it has any left.
- Each side has 50 offers in a negotiation, and the house's people share theirs. First offers, counters, revisions and withdrawn offers all count. A side that has none left can still accept, decline and withdraw.
- A negotiation that was saved with over 50 from one side keeps them all. That side sends no more, and the other has the rest of its own 50.
- Buttons, dialogs, sentences and mail promise another offer only to a side that can send one. They say that the negotiation ends only when neither side has any left. A mail says what was true when the move was made.
- An offer can't repeat the terms that are on the table.
- A company is told that a run is booked, but not by whom, or who else has made an offer.
- A side is mailed when it becomes their turn, and when their offer is accepted or declined. A revision or a withdrawal sends nothing. Each company that made an offer is mailed if the run goes to another or is taken down. No mail has terms or notes in it.
- An offer that a side sends less than an hour after withdrawing its own, with no offer in between, is a revision, so nobody is mailed. At an hour or more, the other side is.
- The mail about a decline isn't counted in rule 16, so a company that declines the house's offer and then sends its own causes two.
- While a company is disabled, the house can neither accept its offer nor send it one, and the refusal says why. The house can still decline, or withdraw its own.
- The house sees "Account disabled" in place of "Your turn" or "Awaiting their reply". That offer isn't counted as waiting or as on the table, isn't on the house's chart of offers, and is never said to pay the most. Other companies see no difference.
- Disabling changes no offer and no booking. Enabling the company puts each negotiation back in play as it stands.
- One account is one company, so its people share it.
- The house sees a company's email address, since two may choose the same name. Anyone can change their own name, which also changes it on their past offers.
- Line breaks and direction marks in a name are shown to others as a space, as are a title's in mail and in the question before accepting.
- A long name or title wraps, in the middle of a word if it has to, so every column of a table stays in view without scrolling sideways.
- On the house's chart each company has its own color, unless more than six offers are on the table.
- An account that has made an offer can't be made staff or admin, since it would then see its rivals' terms.
- Someone who has left the house may bid once an admin has made them a company, though never in a negotiation where they spoke for the house. They see no rival's terms after that.
