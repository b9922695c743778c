# Flat Fee or Door Split

A small playhouse's offer board. The house posts open runs, and companies offer a flat rent, a share of ticket income and a minimum. The two sides trade counteroffers until one accepts. As you type, a chart shows what each side would earn from an empty room to a full one, and marks the audience sizes at which the new terms beat the last ones. The house can also chart every company's offer side by side.

NOTES.md has the rules, and the questions that the brief left open.

## Starting it
    ADMIN_EMAIL=you@example.com ADMIN_PASSWORD=a-long-password stet run

Open the address that it prints, sign in as that admin, and post a run. In another browser, create an account for a company. With no mail settings, the code to join and all other mail are printed in the terminal. The server also starts with no settings at all, but then nobody is the house.

Anyone can join as a company, unless share/joining.stet says otherwise. Admins invite the house's staff on the People screen, and can demote or disable each other. `stet test` and `stet run --watch` need Node 22.15 or later.

## What's proved
`stet prove` shows these for every deal, room and audience size (share/deal.stet and share/comparison.stet):
- The two sides' amounts add up to the ticket income, to the cent, even when the company's is negative.
- The house gets its rent plus its percentage, or its minimum if that's more. Selling another ticket never leaves either side worse off.
- The ranges that are worked out for the chart cover every audience size once, and name a side exactly where the newer deal pays it more. So do the ranges for which company's offer pays the house most.

It shows these for every change that the server can save (src/state.stet and src/talks.stet):
- Only the side that received the latest offer accepts or declines it, and only the side that made it withdraws it. An offer that was replaced, declined or withdrawn is never accepted.
- Nobody makes an offer for the other side or for another company, and no offer is rewritten or erased.
- A run is booked at most once, only by an accepted offer, and for good. Nothing is offered or answered once it's booked, taken down or past its deadline. Working out that deadline from the opening day is only tested.
- Only the house posts or changes a run, and its listing never changes once it has an offer.

A query or a mutation can look inside saved offers only through `access.open`, which is proved to open them for nobody but their company and the house. That each one passes it the real caller, and copies no terms elsewhere, is only tested.

The proofs take the word of Stet's store and its sign-in.

## What's only tested
- That a company can't learn a rival's terms from any reply. The tests play a scene twice with different terms, and compare all that the rival is sent.
- That a fair move is allowed and is saved as it was typed, and that a move from an out-of-date screen is refused.
- Two people acting at once, lost replies, crashes and restarts.
- All that the page draws, including the chart's lines, shading and figures.
- Accounts, roles and mail.

## The code
- share/ has the arithmetic and the types that both sides use.
- src/ is the server. Start at state.stet and talks.stet for the data and its rules, and access.stet for who may see what. The files that end in _page.tests try the screens.
- site/ is the page, which starts in site/src/app.stet. Its tables, dialogs, toasts, icons, avatars and relative times are Stet's own parts. Stet has none for charts, so chart.stet draws them.

After changing a saved type, run `stet accept` and commit what it writes.

## Putting it online
Stet's pages are experimental, and `stet doc KNOWN.pages` lists their known bugs.

For a hosting service, run `stet release --verify --target x86_64-linux-gnu` and then `stet deploy docker`, which adds a Dockerfile and out/backup. Ship everything in out/, and give it these settings. `stet doc DEPLOY BACKUPS` has the rest.
- HOST=0.0.0.0 serves other machines, and PORT is 8080 by default. HOSTS lists the names that people call it by, separated by commas, such as notes.example.com or a router's nas.lan or nas.fritz.box. The server refuses any other, apart from an address or a local name such as localhost.
- STET_BEHIND_PROXY=https says that a proxy in front of it handles TLS. With no proxy, as on a local network, set it to `none`. Passwords and cookies then travel unencrypted.
- DATA is the folder that it saves in, which has to be on a disk that lasts. After the first start, set DATA_THERE=1, so that it won't start empty if that disk is missing. Back it up with `out/backup --from FOLDER --to NEW_FOLDER`, and never with cp.
- ADMIN_EMAIL and ADMIN_PASSWORD add an admin. Use an address that's yours, since its mail can reset the password. If no admin can sign in, a new address adds another.
- SMTP is the mail relay's HOST:PORT, and SMTP_LOGIN is user:password@HOST if it needs a login. MAIL_FROM is the sender's address, and SITE_URL is where a mail's links lead.
- TZ is the theater's time zone, such as America/New_York, which decides when a run's opening day ends. Set it before you post a run, since each run keeps the deadline that it was posted with.
