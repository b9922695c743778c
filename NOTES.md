# Notes

## Open questions
The brief leaves these open. Each says what the app does until the owner decides otherwise.

- **Does the rent count toward the house's minimum?** It does. The house gets the rent plus its percentage, or the minimum if that's more. The other reading would add the rent on top of the minimum.
- **Is a deal for one performance, or for the whole run?** For each performance, since the chart goes from an empty room to a full one. So a good night doesn't make up for a bad night's minimum.
- **Whom does the newest offer have to be better for, to "beat" the previous one?** What one side gains the other loses, so the chart marks both, and says which side is better off.
- **May two runs share dates?** They may, as a late show can follow an early one. Nothing stops the house from booking both.
- **Can a company have several accounts?** No. An account is a company, so its people share one.
- **May someone who has left the house bid as a company?** They may, once an admin has made them one, though never in a negotiation where they spoke for the house. They see no rival's terms after that, but may remember those on runs that are still open. Disabling the account instead avoids that, unless they join again with another address.
- **Should a disabled company's offers leave the table?** They stay, for the house to decline. Only the People screen shows that it's disabled, so the house can accept one, and book the run for good with a company that can't sign in and isn't mailed.
- **Should there be a limit on the mail that a company can cause?** There's none but the limit on offers. Anyone can join, and by withdrawing and offering again, send each of the house's people 100 mails for each open run within a second. Each begins with the company's name, which may be a web address. Turning off joining in share/joining.stet keeps strangers out.
- **Should the house always be able to reply?** The two sides share a negotiation's 100 offers, so a company that uses them all by revising leaves the house only Accept and Decline.

## Rules that must always hold
The **house** is everyone with the role of staff or admin. Any other account is a **company**. A visitor who hasn't signed in sees no run and no offer.

Money
1. At every audience size, the house's amount and the company's add up to the ticket income, to the cent, even when the company's is negative.
2. The house never gets less than its rent, or less than its minimum.
3. Selling another ticket never leaves either side worse off.
4. An audience size is marked as better for a side exactly when the newest offer pays that side more than the previous one did.

Offers

5. Only the side that received the latest offer can accept or decline it, and only the side that made it can withdraw it.
6. Nobody accepts an offer that they haven't seen, or one that has been replaced, declined or withdrawn.
7. Nobody makes an offer in the other side's name, or in another company's, and nobody acts for both sides.
8. An offer is never rewritten or erased. It records who really sent it, when it was sent, and when it was answered.
9. A run is booked at most once, only by an accepted offer, and a booking is never undone.
10. Nothing is offered or answered once a run is booked, is taken down, or is past its opening day.

Runs

11. Only the house posts, edits or takes down a run.
12. Once a run has an offer, its seats, price, dates and wording never change.

Privacy

13. A company never sees another company's terms or notes, even after the run is booked. It sees every run, and its own offers and the house's replies. The house sees them all.

## Other rules that a user would notice
- Amounts are in US dollars. The house's percentage is rounded down to a whole cent, so a fraction of a cent stays with the company.
- A run has 1 to 500 seats, 1 to 365 performances, and tickets from $0.01 to $1,000. A rent or a minimum is at most $100,000.
- A run can't be posted with an opening day that has passed. It takes offers until that day ends, in the server's time zone.
- Taking a run down is final. The house can post a copy.
- A company makes the first offer. After that either side may send a new one at any time, which replaces the latest, even its own.
- Declining or withdrawing an offer doesn't end the talks. Either side can send another while the run is open, up to 100 in one negotiation. Declining or withdrawing the hundredth does end it, and the page warns of that first.
- An offer can't repeat the terms that are on the table.
- A company is told that a run is booked, but not by whom, or who else has made an offer.
- A side is mailed when it becomes their turn, and when their offer is accepted or declined. A revision or a withdrawal sends nothing. Each company that made an offer is mailed if the run goes to another or is taken down. No mail has terms or notes in it.
- The house sees a company's email address, since two may choose the same name. Anyone can change their own name, which also changes it on their past offers.
- Line breaks and direction marks in a name are shown to others as a space, as are a title's in mail and in the question before accepting.
- On the house's chart each company has its own color, unless more than six offers are on the table.
- An account that has made an offer can't be made staff or admin, since it would then see its rivals' terms.
