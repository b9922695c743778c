# Reviews

## 2027-01-09, of 8c5931b
One small bug, in how a sentence is drawn. I found no wrong amount, lost data, panic or leak between companies.

### Bug
**1. A company's name in Hebrew or Arabic scrambles the sentence that says what the house owes it.**
- Input: a company names itself `תיאטרון 54` ("Theater 54"). It books one show, with $20 tickets, for $250 of rent. The house counts 50 tickets that it sold, and opens the settlement in Chromium.
- Right answer: "The house owes", then the name, then "$750.", as for any other name. This is the figure that the house pays from, and a name may be in any script.
- What it did: from left to right, the screen reads `The house owes $750 54`, and then the Hebrew word. So the name's number stands just after the amount, and looks like part of it. With `مسرح الورشة`, the amount also comes before the name, and reads `750$`. The totals are right, and so is the page's text, so it only shows in a picture.

### For the owner to decide
I saw each of these. The rules allow them, but they could hurt someone.
1. **A company's marker goes only by its own shows** (the open question in NOTES.md). After the house has counted Ann's run, Bo is still given no past shows, so a newcomer judges offers at the two thirds that the ticket wanted to replace. The sentence by the slider doesn't say whose shows it means, so the two sides can read different percentages and not know why.
2. **Shows that haven't been played can be made final.** On the opening day of a run that closes seven weeks later, the house counted all 8 shows as empty, and the company confirmed. Nobody is warned, and confirmed counts can't be corrected, even if both sides agree. They also count as past shows for good.
3. **Two companies can book the same dates, with no warning.** The house countered Ann on one run, and Bo on another for the same day. Both accepted, and a booking is never undone.
4. **Someone who leaves the house can bid against terms that they've read.** A staff member read Ann's $300 offer, was made a company, and offered $301 for the same run.
5. **Two colleagues can each record the same payment.** Both saved $500 at once, and both counted, with no question. It stays that way until someone notices and voids one.
6. **If the house changes the seats while a company has the run open, the marker doesn't start again.** Going from 60 seats to 500 left an untouched marker at 32 tickets, which is 6%, above "8 past shows sold 54% of their seats." Opening a run of 500 seats starts at 270.

### What I tried
I used the built server with Chromium, and scenes that I didn't commit.
- **The marker:** rooms of 1, 60 and 500 seats, for both sides. Coming back by a link, Back or a reload after a correction, and dragging off the chart.
- **Stale screens:** accepting after the offer was revised, with the tab hidden, offline or left for 20 minutes. Countering as the offer is revised or withdrawn, or the company is disabled. A first offer that's overtaken by an edit, or by disabling.
- **Strangers:** a rival and a visitor asking for a settlement or past shows, and a rival's network traffic as shows are counted. Getting a bidder into the house by a role, an invitation or ADMIN_EMAIL.
- **Odd input:** 16 ways to write an amount, German, French and Arabic browsers, show and payment numbers out of range, a misspelled TZ, and odd names. A name that's only a direction mark is shown as nothing, but its offers are still listed.
- **Size:** 365 shows at the largest price and fees, whose totals matched my own sum and outlasted `kill -9`. With 2,000 negotiations, each of the house's four main screens opened in under a second.
- **Tables:** searching, sorting and paging, counting a show on the second page, and a phone's cards.
- **The proofs:** in a copy, `stet prove` still passed with each of three slips: a settlement that starts one show short, a statement that misses a change which leaves its totals alone, and a void that also voids another payment. The program has none of them. README.md now calls those parts only tested.

## 2027-01-09, a second review, of b3e3ab0
This looked where the first didn't, at the same code. One more small bug, on phones. I found no wrong sum, lost data, panic or leak between companies. The first review's bug is still open.

### Bug
**1. On a phone, scrolling the page moves the chart's marker, so the first amounts that someone sees can favor the wrong offer.**
- Input: the ticket's case 2, in which 8 past shows sold 54% of their seats. Ann offers $350 of rent for Autumn, and the house counters with half the door. Either side opens the negotiation in Chromium's touch emulation, at 390 by 844 pixels. The chart is at the foot of the screen, and the amounts are out of sight below it. They swipe straight up to scroll there, with the finger landing on the chart, 300 pixels from the left.
- Right answer: the page scrolls, and the marker stays at 32 tickets, where the house gets $320, "$30 less than offer 1". Nobody chose another audience, and the ticket moved the start because "people judge an offer by the amounts that they see first". The same swipe beside the chart does leave it at 32.
- What it did: the page scrolled, and the marker jumped to 49 tickets, which is 82% of the room. Just under "8 past shows sold 54% of their seats.", the house gets $490, "$140 more than offer 1". Those amounts are right for 49, but the ones for 32 were never in view. The house's chart of offers jumps to 49 too.

### For the owner to decide
I saw each of these. The rules allow them, but they could hurt someone.
1. **The question before confirming a statement doesn't say who owes whom.** The house moved every ticket from its own column to Ann's, and sent another statement. "The house owes you $2,100" became "You owe the house $2,300" on her screen, but the question changed only in its number, since it gives just the totals. Confirming is final.
2. **A settled run can go back into debt, and the company isn't told.** After "Settled", a staff member voided Ann's $2,300 payment. It became "Payment due", with no mail and nothing waiting on her board. She can't dispute a payment or a void.
3. **Staff can put a colleague's name on their own entries.** Sam voided that payment, and then changed his name to "Admin". Both sides' histories then said that Admin had voided it. His id is still saved, as rule 24 asks, but no screen shows it. Nor does any screen say which of the house's people accepted an offer.
4. **A stranger can take a company's name.** With two called Bo, the house's table and chart read "Bo pays the most" for each, and "Bo and Bo tie for the most". Only each negotiation's own screen has the address. The question "Make Bo part of the house?" leaves it out too.
5. **A stranger can stop a run from being edited.** One joined, offered nothing and withdrew. The house then couldn't mend the title, even after disabling them, and was told to take the run down and post a copy.
6. **In a high-contrast theme, the chart's legend doesn't say which line is whose.** With forced colors, both of its swatches are black, while the lines stay orange and teal.

### What I tried
I used the built server, with Chromium and a mail relay of my own.
- **An open "Accept" question,** with the offer revised behind it: through an ended session and a new sign-in, a double click, and an upgrade of the server. Nothing unseen was booked, and holding Enter booked nothing.
- **Typing:** a reload, Back and another run in the middle of an offer. A second payment typed during a slow save, and a reload during one. Signing out of a shared browser with a draft, and a rival signing in.
- **The marker:** slow and offline networks after a correction, jumping through the history from one run to another, and touch.
- **Mail:** a full mailbox, an unknown address and a relay that hangs, among good addresses, and `kill -9` during a send. The good addresses got theirs at once.
- **Accounts:** joining with an address that's invited, or taken in another case. Odd addresses, two admins removing each other at once, a restart with the first admin disabled, and Back after being demoted.
- **Saved data:** upgrading from builds of e5ce71c and a278c2c, with a booking, unsent mail and an open tab. Repeated `kill -9` while four callers recorded payments lost none that was acknowledged. It refused to start on a log that was cut short, or beside another server.
- **Size and odd input:** 100 offers and 300 disputes with the longest notes, odd ids, the year 9999, and browsers on both sides of the date line.
- **Not tried:** the Dockerfile and out/backup, since `stet deploy docker` doesn't run in this copy of Stet.
