# Flat Fee or Door Split

A small playhouse's offer board. The house posts open runs, and companies offer a flat rent, a share of ticket income and a minimum. The two sides trade counteroffers until one accepts. As you type, a chart shows what each side would earn from an empty room to a full one, and marks the audience sizes at which the new terms beat the last ones. The house can also chart every company's offer side by side. A chart's marker starts at the audience that past shows drew: all of them for the house, and only its own for a company.

Once a run is booked, the house records each show's ticket sales and any payments, and both sides see who owes whom. The house then sends the counts as a statement, which the company confirms or disputes.

Two people may have the same name, so the house is shown email addresses too. Its chart of offers adds them only where two names on it are exactly the same. **Names that only look alike aren't detected there,** such as "Bo" and "B0", or one with a Cyrillic or an invisible letter, so check the Offers table, which always has the addresses.

NOTES.md has the rules, and the questions that the brief left open.

## Starting it
    ADMIN_EMAIL=you@example.com ADMIN_PASSWORD=a-long-password stet run

Open the address that it prints, sign in as that admin, and post a run. In another browser, create an account for a company. With no mail settings, the code to join and all other mail are printed in the terminal. The server also starts with no settings at all, but then nobody is the house.

Anyone can join as a company, unless share/joining.stet says otherwise. Admins invite the house's staff on the People screen, and can demote or disable each other. `stet test` and `stet run --watch` need Node 22.15 or later.

## What's proved
`stet prove` shows all of these. The proofs trust Stet's store, sign-in, time zones and page runtime, and say nothing of a call that crashes.

**The money,** for every deal, room and audience size (share/deal.stet, comparison.stet, settlement.stet and turnout.stet):
- The two sides' amounts add up to the ticket income, to the cent, even when the company's is negative.
- The house gets its rent plus its percentage, rounded down to a cent, or its minimum if that's more. Selling another ticket never leaves either side worse off.
- When two deals are compared, a side is said to gain at exactly the audience sizes where the newer one pays it more. When several are, those that pay the house most are named at every size.
- A settlement's totals are the sums of its counted shows, each split as the chart splits it, and the two sides' add up to the ticket income. Paying what's owed leaves each side with exactly its total, given the tickets that it sold and the payments that aren't void.
- The tickets that each side sold over a run are the sums of its counted shows.
- An offer is judged to pay the house nothing exactly when no audience size pays it a cent.
- A marker starts at the share of their seats that past shows sold, times this run's seats, and only then rounded down. With no past show it starts at two thirds. It's never outside the room. Finding the past shows, and drawing the marker there, are only tested.

**Every change that the server can save** (src/state.stet, talks.stet and ledger.stet). These are also checked at each save. They say nothing of what an older release saved.
- Only the side that received the latest offer accepts or declines it, and only the side that made it withdraws it. An offer that was replaced, declined or withdrawn is never accepted.
- Nobody makes an offer for the other side or for another company, and no offer is rewritten or erased. Each is saved with who sent it and when, and an answer with the time that it was given.
- A run is booked at most once, only by an accepted offer, and for good. Nothing is offered or answered once it's booked, taken down or past its deadline.
- A run is never booked for a company that's disabled at that moment.
- No move by one side changes how many offers the other has sent.
- Only the house posts or changes a run, and its listing never changes once it has an offer.
- A settlement is only for the company that booked the run. Each change adds one entry to its history, with who made it and when, and none is rewritten or erased.
- Only that company confirms or disputes a statement, and only while it's unanswered. It can change no show or payment.
- Confirmed counts never change, and changing a show takes back an unanswered statement.
- A statement has the true totals of every show in the settlement, and is never sent to a disabled company. That a settlement starts with one uncounted show for each performance is only tested.
- A show is never given more tickets than there are seats.
- A payment can be voided, but never changed or erased. Recording or voiding one changes no show and no statement.

**Each action that the app has today** (src/offers.stet, settlements.stet, runs.stet and people.stet). A new one needs claims of its own.
- Making, accepting, declining or withdrawing an offer is refused exactly when the rules say so. Otherwise it's saved as the server received it, and changes no other company's offers, no listing and no name.
- Nobody replies to an offer that has changed since they saw it, and a side that has sent 50 offers sends no more.
- While a company is disabled, no offer in its negotiations is countered or accepted. Its first offer is stopped by Stet's sign-in, and not by a proof.
- Counting a show, recording or voiding a payment, and sending, confirming or disputing a statement are each refused exactly when the rules say so. Otherwise they're saved as the server received them, and change nothing outside that settlement. That voiding a payment leaves the other payments alone is only tested.
- No show is counted before opening day, and a company can answer only the statement that it saw.
- The house can't save a show, or send a statement, if that show's counts or the statement's totals aren't the ones that it saw. Noticing a change that leaves them the same, as when a show is changed and changed back, is only tested.
- One notice is sent for each statement, each confirmation or dispute, and each offer after the first. The exception is a revision, which replaces that side's own unanswered offer, or one that it withdrew less than an hour before. So until the other side moves, notices of a side's offers are at least an hour apart, unless the clock is set back. Who is mailed a notice, and all other mail, are only tested.
- A run is posted as the server received it. Its deadline, after an edit too, is the end of its opening day in the server's time zone, for any year before 9998. That an edit or a takedown takes effect is only tested.
- A company that has made an offer is refused the role of staff or admin. That it can't be invited as one is only tested.
- Nobody in the house can make a first offer, even if they were promoted while it was on its way.

**Privacy** (src/access.stet and src/privacy.stet):
- Saved offers and settlements are opened only for their own company and the house. Every request has to go through `access.open` to read them.
- A company gets the same reply whatever is in a rival's offers or settlement, and whether or not the rival has any, apart from seeing that a run is booked. That's proved for reading the board, a run, a negotiation or what past shows drew, for making an offer, and for answering an offer or a statement. It doesn't cover how long a reply takes.
- What a company reads of a negotiation, with its offers and its settlement, doesn't depend on anyone else's email address, or on whether they're disabled.
- A company's list of negotiations has only its own, each with its own latest terms, and with the place for an address left empty.

**The page** (site/src/words.stet, app.stet, negotiation_screen.stet and scale.stet):
- An amount or a percentage is handed to the browser to write with nothing rounded away. The sentence for a deal gives each of its terms with that term's own amount.
- The sentence that tells a company who owes whom has the right debtor and amount for the debt that it's given.
- Two deals are chosen for a negotiation's chart. The newer is the offer that was picked, or else the draft, or else the latest offer. The older is the offer before it.
- A chart's vertical axis reaches zero, and every amount that it's given.
- No screen accepts, declines or withdraws an offer, confirms a statement, voids a payment or takes a run down without a yes in a dialog. That it sends the answer that was pressed, for the offer or statement that the dialog described, is only tested.

## What's only checked at run time
- That only the house sets someone else's name, at each save.
- The limits on amounts, seats, counts and text, as each request is read.
- That past shows sold no more tickets than they had seats, as they're added up.
- That the person who keeps a settlement is the one whom the change is saved for, at each call.

## What's only tested
- That each screen puts the right figure in the right place, the digits that the browser writes, and the chart's lines, shading and marks. The tests read these back, for losses, odd cents and generated deals too. They also check that a form sends what was typed.
- That each side is shown its history, its turn and its lists as they were saved. Generated moves are played on the server and on a plain model (src/model.tests).
- That each side is shown its settlement's own figures and history, the right status, and what's waiting for it. src/settlement_model.tests plays generated moves against a model of that.
- That the question before confirming has that statement's counts and totals, and the debt as it opens, even on a screen that's behind. Generated counts and payments are checked against the same model.
- That each chart starts from the right past shows and says so, that a new count doesn't move an open screen's marker, and that the start changes no offer or amount (src/audiences.tests and start_page.tests).
- That a swipe which scrolls leaves a chart's marker alone, and that a tap or a sideways drag moves it. Generated touches are tried in Chromium's emulation, and not on a real phone or with a pen.
- That a run's estimates are left out once a show is counted or cancelled, and a show's dashes on a phone.
- That the offer form asks before it offers nothing, and has both sides' amounts in view on a phone.
- That the house is shown each company's own address in its tables and questions, and on its chart where names are the same. It's also shown the true author's on each offer and entry. Generated names and histories are tried too.
- That a disabled company's offers are marked, and left out of the house's counts and chart.
- That buttons, dialogs, sentences and mail promise another offer only to a side that can send one.
- The rest of privacy: which rival booked a run, the order and the other details of a company's list, and the exports for accounts, including that none of those gives a company an email address. The tests play a scene twice with different secrets, and compare all that the rival is sent. They can't call the export that resets a password, which reads no offers.
- Two people acting at once, lost replies, crashes and restarts.
- Accounts, invitations and the rest of roles.
- Who is mailed, and that no mail or log has terms, counts, amounts or notes in it.
- That a name or a title can't add lines to a mail, or reverse the terms that are being accepted.
- That a right-to-left name or title is isolated from the words around it, on every screen and in every question. The tests read the marks that ask for that, and leave the drawing to the browser.
- That the longest names, addresses, titles and notes, and the largest settlement, leave every column in view. Chromium tries that at seven widths, from 390 to 1,280 pixels.

## The code
- share/ has the arithmetic and the types that both sides use.
- src/ is the server. Start at state.stet, talks.stet and ledger.stet for the data and its rules, and access.stet for who may see what. facts.stet and privacy.stet are only for proofs. The files that end in _page.tests try the screens.
- site/ is the page, which starts in site/src/app.stet. Its tables, dialogs, toasts, icons, avatars and relative times are Stet's own parts. Stet has none for charts, so chart.stet draws them, and extra/gestures tells a tap on one from a drag. Shows are counted in a dialog, and not in data_table's grid, since a show's two counts are checked and saved together, and it may be cancelled instead.

After changing a saved type, run `stet accept` and commit what it writes.

## Putting it online
Stet's pages are experimental, and `stet doc KNOWN.pages` lists their known bugs.

For a hosting service, run `stet release --verify --target x86_64-linux-gnu` and then `stet deploy docker`, which adds a Dockerfile and out/backup. Ship everything in out/, and give it these settings. `stet doc DEPLOY BACKUPS` has the rest.
- HOST=0.0.0.0 serves other machines, and PORT is 8080 by default. HOSTS lists the names that people call it by, separated by commas, such as notes.example.com or a router's nas.lan or nas.fritz.box. The server refuses any other, apart from an address or a local name such as localhost.
- STET_BEHIND_PROXY=https says that a proxy in front of it handles TLS. With no proxy, as on a local network, set it to `none`. Passwords and cookies then travel unencrypted.
- DATA is the folder that it saves in, which has to be on a disk that lasts. After the first start, set DATA_THERE=1, so that it won't start empty if that disk is missing. Back it up with `out/backup --from FOLDER --to NEW_FOLDER`, and never with cp.
- ADMIN_EMAIL and ADMIN_PASSWORD add an admin. Use an address that's yours, since its mail can reset the password. If no admin can sign in, a new address adds another.
- SMTP is the mail relay's HOST:PORT, and SMTP_LOGIN is user:password@HOST if it needs a login. MAIL_FROM is the sender's address, and SITE_URL is where a mail's links lead.
- TZ is the theater's time zone, such as America/New_York, which decides when a run's opening day ends. Set it before you post a run, since each run keeps the deadline that it was posted with.
