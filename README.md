# Eruption Odds

A web app that draws probabilities out of volcano scientists through simple bets, points out their contradictions and pools the results.

A facilitator drafts a question, picks its panel and opens it. For each outcome, a scientist chooses five times between betting on it and betting on a lottery, which narrows her range to 5 points, or to as little as 0.1 for a rare outcome. She submits once her ranges can total 100%. Closing the question reveals the averaged odds, the widest disagreements and everyone's reasoning. It can then be downloaded, or asked again as the unrest goes on.

    ADMIN_NAME=Ada ADMIN_EMAIL=ada@example.com ADMIN_PASSWORD=a-long-password stet run --watch

Open http://127.0.0.1:8081, sign in, and invite some scientists under People. With no mail settings, their links are printed in the terminal. An admin can do all that a facilitator can, and can demote or disable any other admin. `stet prove` checks the proofs, and `stet test --scripts` runs the tests, which need Node 22.15 or later, Chromium and Python 3.

## What's proved
These take Stet's own store and sign-in on trust, and are about calls that don't panic.

Of every mutation (src/state.stet):
- Only a panelist herself changes or submits her answer. It never changes after she submits it, or after the question closes.
- An answer is only submitted if it has a range for each outcome, and those can total 100%.
- Only facilitators change a question or its panel. An open question's wording never changes, and nothing about a closed one does. Nobody who has submitted is taken off the panel.

Of the four queries about questions (src/secrecy.stet):
- A colleague's answer makes no difference to what you're sent, unless she submitted it and its question has closed. That goes for facilitators and admins too. Whoever runs the server can still read its files.

Of the functions that do the arithmetic (share/bets.stet, share/coherence.stet and src/pooling.stet):
- Every choice narrows the range, on the side that was chosen.
- Ranges that allow a total of 100% are never called a contradiction.
- A scientist's best estimates lie within her ranges, and total exactly 100%.
- The pooled odds total exactly 100%, and each is within a tenth of a point of the best estimates' average.
- An outcome's gap is the widest between any two of its ranges.

## What's only tested
- That the server accepts what it should, hands those functions the right answers, and saves or sends what they return.
- That each outcome takes five bets, that all have to be made before submitting, and that Undo and Redo work.
- Where in her ranges a scientist's best estimates lie.
- That the other routes leak no answer, and that a scientist sees only her own panels' questions.
- Races, stale screens, lost replies, crashes and restarts.
- Everything on the page, including its charts, the order of the disagreements and the spreadsheet.

## Reading the code
Start with src/state.stet, which has the data and its rules, and src/access.stet, which says who may see and do what. share/ has what both sides need, and the page starts in site/src/app.stet. NOTES.md has the rules in plain words, and the open questions.

The page uses Stet's look, data_table, sortable, combobox, dialog, menus, shortcuts, toasts, tooltips and icons. Stet has no part for charts, so those are drawn by hand. Tabs were left out, so that the odds and the disagreements can be read and printed together.

## Putting it online
Stet's pages are experimental, and `stet doc KNOWN.pages` lists their known bugs.

For a hosting service, run `stet release --verify --target x86_64-linux-gnu` and then `stet deploy docker`, which adds a Dockerfile and out/backup. Ship everything in out/, and give it these settings. `stet doc DEPLOY BACKUPS` has the rest.
- HOST=0.0.0.0 serves other machines, and PORT is 8080 by default. HOSTS lists the names that people call it by, separated by commas, such as notes.example.com or a router's nas.lan or nas.fritz.box. The server refuses any other, apart from an address or a local name such as localhost.
- STET_BEHIND_PROXY=https says that a proxy in front of it handles TLS. With no proxy, as on a local network, set it to `none`. Passwords and cookies then travel unencrypted.
- DATA is the folder that it saves in, which has to be on a disk that lasts. After the first start, set DATA_THERE=1, so that it won't start empty if that disk is missing. Back it up with `out/backup --from FOLDER --to NEW_FOLDER`, and never with cp.
- ADMIN_EMAIL and ADMIN_PASSWORD add an admin, and ADMIN_NAME is what colleagues see them called. Use an address that's yours, since its mail can reset the password. If no admin can sign in, a new address adds another.
- SMTP is the mail relay's HOST:PORT, and SMTP_LOGIN is user:password@HOST if it needs a login. MAIL_FROM is the sender's address, and SITE_URL is where a mail's links lead.
