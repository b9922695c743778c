# Flat Fee or Door Split

This is a small playhouse's offer board. The house posts its open runs, and visiting companies offer terms for them. The two sides trade counteroffers until one accepts, while a chart shows what each would earn from an empty room to a full one. Once the run has been played, they settle up in the same place.

A deal has a flat rent, a share of ticket income and a minimum. For each show by itself, the house gets the rent plus its share, or the minimum if that's more. The company gets the rest, which may be a loss.

## A deal from start to finish
**1. Start the server** from this folder, and open http://127.0.0.1:8080. The figures below are for a first start, with nothing saved in data/.

    ADMIN_EMAIL=you@example.com ADMIN_PASSWORD=a-long-password stet run

**2. Post a run.** Sign in with that address and password, which makes you the house, and press **Post a run**. Give it the title Opening weekend, 2 performances, 60 seats and a ticket price of 20. Have it open and close today, since shows can't be counted before opening day. Press **Post to the board**.

**3. Make an offer.** Open the same address in a private window, and press **Create an account**. Join as ann@example.com, with the company name Ann and a password of your own. The code that it asks for is printed in the terminal, as all mail is until you set up a relay. Open the run, and type a flat rent of 300. The chart's marker stands at 40 tickets, where the house gets $300 and Ann gets $500. Press **Send offer**.

**4. Counter it.** As the house, go to the **Board** and open "Ann, for Opening weekend". Press **Counter**, type a flat rent of 100, a house share of 25 and a minimum of 250, and press **Send offer**.

**5. Read the chart.** Ann's screen now compares the two offers, and says:

    0–39 tickets: offer 2 beats offer 1 for the company.
    40 tickets: offer 2 pays the same as offer 1.
    41–60 tickets: offer 2 beats offer 1 for the house.
    The company needs 13 tickets to cover what it owes the house.

Drag the marker to 50 tickets. Of the $1,000 that they bring in, the house gets $350 and Ann gets $650. The marker started at two thirds of the seats, but once some shows have been counted, it starts at the audience that they drew.

**6. Book it.** As Ann, press **Accept**, and then **Accept and book**. A settlement appears on both screens.

**7. Count the shows.** As the house, press **Count** beside each show, and save these tickets:

| | Sold by the house | Sold by the company | Income | House gets | Company gets |
|-|-|-|-|-|-|
| Show 1 | 5 | 20 | $500 | $250 | $250 |
| Show 2 | 50 | 0 | $1,000 | $350 | $650 |

The totals are $600 for the house and $900 for Ann. Each side holds the money for the tickets that it sold, so the house has $1,100, and the screen says "The house owes Ann $500."

**8. Settle.** As the house, press **Send statement**. As Ann, press **Confirm**, and then **Confirm the counts**, and the status becomes "Payment due". As the house, type 500 as the amount paid, choose "The house paid the company", and press **Record payment**. Both screens now say "Settled".

## Who is who
Anyone can join as a company, unless share/joining.stet says otherwise. Admins invite the house's staff on the People screen, and can demote or disable each other.

Two companies may have the same name, so the house is shown email addresses too. When several have made offers for a run, the house gets a table and a chart of them all, and that chart adds addresses only where two names on it are exactly the same. **Names that only look alike aren't detected there,** such as "Bo" and "B0", or one with a Cyrillic or an invisible letter, so check the Offers table, which always has the addresses.

## What's proved
`stet prove` shows these for every input. The proofs trust Stet's store, sign-in, time zones and page runtime. They say nothing of a call that crashes, or of what an older release saved.

- **The money adds up.** For any deal and audience, the house gets what the terms say, rounded down to a cent, and the two sides' amounts add up to the ticket income. A side is found to gain from a new offer at exactly the sizes where it's paid more. A settlement's totals are the sums of its shows, and paying what's owed leaves each side with exactly its total.
- **Offers are fair.** Only the side that received the latest offer can accept it, and only as they saw it. No offer is rewritten or erased. A run is booked at most once, never for a disabled company, and its listing can't change once it has an offer.
- **Settling is fair.** Only the house records shows and payments, and only the booked company answers a statement. Confirmed counts never change, and nor does an entry in the history.
- **Fair moves go through.** An offer, an answer, a count, a payment or a statement is refused only when a rule forbids it.
- **Rivals stay private.** When a company reads the board, a run, a negotiation or what past shows drew, or makes a move, the reply is the same whatever is in a rival's offers or settlement, apart from showing that a run is booked. What it reads of a negotiation doesn't depend on anyone else's email address, and its list of negotiations has only its own. How long a reply takes isn't covered.
- **The page asks first.** No screen accepts, declines or withdraws an offer, confirms a statement, voids a payment or takes a run down without a yes in a dialog.

The limits on amounts, counts and text aren't proved, but are checked as each request is read.

## What's only tested
`stet test` tries the rest, mostly by playing scenes with the real page and server. It needs Node 22.15 or later, and Chromium.

- No proof says what a screen draws. The tests read back its figures, sentences, charts and questions, check that a form or a dialog sends what was chosen, and compare generated moves with plain models of a negotiation and a settlement.
- In a settlement, it's only tested that there's a show for each performance, that voiding a payment leaves the others alone, and that a save notices a show that a colleague has changed and changed back.
- Finding the past shows for the marker is only tested. So are who is mailed, what a mail says, accounts, and the rest of privacy, such as which rival booked a run.
- The tests also try two people acting at once, lost replies, crashes, and long or right-to-left names. Touch is tried only in Chromium's emulation, and not on a real phone or with a pen.

## The code
The arithmetic is in share/, the server is in src/, and the page is in site/. NOTES.md has the rules in full, and AGENTS.md says where to start reading.

The page's tables, dialogs, toasts, icons, avatars and relative times are Stet's own parts. Stet has none for charts, so chart.stet draws them. Shows are counted in a dialog, and not in data_table's grid, since a show's two counts are checked and saved together, and it may be cancelled instead.

## Putting it online
Stet's pages are experimental, and `stet doc KNOWN.pages` lists their known bugs.

For a hosting service, run `stet release --verify --target x86_64-linux-gnu` and then `stet deploy docker`, which adds a Dockerfile and out/backup. Ship everything in out/, and give it these settings. `stet doc DEPLOY BACKUPS` has the rest.
- HOST=0.0.0.0 serves other machines, and PORT is 8080 by default. HOSTS lists the names that people call it by, separated by commas, such as notes.example.com or a router's nas.lan or nas.fritz.box. The server refuses any other, apart from an address or a local name such as localhost.
- STET_BEHIND_PROXY=https says that a proxy in front of it handles TLS. With no proxy, as on a local network, set it to `none`. Passwords and cookies then travel unencrypted.
- DATA is the folder that it saves in, which has to be on a disk that lasts. After the first start, set DATA_THERE=1, so that it won't start empty if that disk is missing. Back it up with `out/backup --from FOLDER --to NEW_FOLDER`, and never with cp.
- ADMIN_EMAIL and ADMIN_PASSWORD add an admin. Use an address that's yours, since its mail can reset the password. If no admin can sign in, a new address adds another.
- SMTP is the mail relay's HOST:PORT, and SMTP_LOGIN is user:password@HOST if it needs a login. MAIL_FROM is the sender's address, and SITE_URL is where a mail's links lead.
- TZ is the theater's time zone, such as America/New_York. A run takes offers until its opening day ends there. Set it before you post a run, since each run keeps the deadline that it was posted with.
