# Reviews

## 2027-01-09, of 8c5931b
One small bug, in how a sentence is drawn. I found no wrong amount, lost data, panic or leak between companies.

### Bug
**1. A company's name in Hebrew or Arabic scrambles the sentence that says what the house owes it.**
- Input: a company names itself `תיאטרון 54` ("Theater 54"). It books one show, with $20 tickets, for $250 of rent. The house counts 50 tickets that it sold, and opens the settlement in Chromium.
- Right answer: "The house owes", then the name, then "$750.", as for any other name. This is the figure that the house pays from, and a name may be in any script.
- What it did: from left to right, the screen reads `The house owes $750 54`, and then the Hebrew word. So the name's number stands just after the amount, and looks like part of it. With `مسرح الورشة`, the amount also comes before the name, and reads `750$`. The totals are right, and so is the page's text, so it only shows in a picture.

### For the owner to decide
I saw each of these. The rules allow them, but they could hurt someone.
1. **A company's marker goes only by its own shows** (the open question in NOTES.md). After the house has counted Ann's run, Bo is still given no past shows, so a newcomer judges offers at the two thirds that the ticket wanted to replace. The sentence by the slider doesn't say whose shows it means, so the two sides can read different percentages and not know why.
2. **Shows that haven't been played can be made final.** On the opening day of a run that closes seven weeks later, the house counted all 8 shows as empty, and the company confirmed. Nobody is warned, and confirmed counts can't be corrected, even if both sides agree. They also count as past shows for good.
3. **Two companies can book the same dates, with no warning.** The house countered Ann on one run, and Bo on another for the same day. Both accepted, and a booking is never undone.
4. **Someone who leaves the house can bid against terms that they've read.** A staff member read Ann's $300 offer, was made a company, and offered $301 for the same run.
5. **Two colleagues can each record the same payment.** Both saved $500 at once, and both counted, with no question. It stays that way until someone notices and voids one.
6. **If the house changes the seats while a company has the run open, the marker doesn't start again.** Going from 60 seats to 500 left an untouched marker at 32 tickets, which is 6%, above "8 past shows sold 54% of their seats." Opening a run of 500 seats starts at 270.

### What I tried
I used the built server with Chromium, and scenes that I didn't commit.
- **The marker:** rooms of 1, 60 and 500 seats, for both sides. Coming back by a link, Back or a reload after a correction, and dragging off the chart.
- **Stale screens:** accepting after the offer was revised, with the tab hidden, offline or left for 20 minutes. Countering as the offer is revised or withdrawn, or the company is disabled. A first offer that's overtaken by an edit, or by disabling.
- **Strangers:** a rival and a visitor asking for a settlement or past shows, and a rival's network traffic as shows are counted. Getting a bidder into the house by a role, an invitation or ADMIN_EMAIL.
- **Odd input:** 16 ways to write an amount, German, French and Arabic browsers, show and payment numbers out of range, a misspelled TZ, and odd names. A name that's only a direction mark is shown as nothing, but its offers are still listed.
- **Size:** 365 shows at the largest price and fees, whose totals matched my own sum and outlasted `kill -9`. With 2,000 negotiations, each of the house's four main screens opened in under a second.
- **Tables:** searching, sorting and paging, counting a show on the second page, and a phone's cards.
- **The proofs:** in a copy, `stet prove` still passed with each of three slips: a settlement that starts one show short, a statement that misses a change which leaves its totals alone, and a void that also voids another payment. The program has none of them. README.md now calls those parts only tested.
