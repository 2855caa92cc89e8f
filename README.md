# Eruption Odds

A web app that draws probabilities out of volcano scientists through simple bets, points out their contradictions and pools the results.

A facilitator drafts a question, picks its panel and opens it. For each outcome, a scientist chooses five times between betting on it and betting on a lottery, which narrows her range to 5 points, or to as little as 0.1 for a rare outcome. She submits once her ranges can total 100%. Closing the question reveals the averaged odds, the widest disagreements and everyone's reasoning. It can then be downloaded, or asked again as the unrest goes on. In a new round, a scientist whose view hasn't moved can keep her last answer, with no bets, unless she has since submitted in a later round.

A table that's pasted into a briefing or into reasoning keeps its columns, if tabs separate them, as they do when it's copied from a spreadsheet. Spaces don't make columns.

An outcome can be given a follow-up, which is answered supposing that it happens. Follow-ups make an event tree, up to five questions deep, whose pooled odds multiply into overall odds.

    ADMIN_NAME=Ada ADMIN_EMAIL=ada@example.com ADMIN_PASSWORD=a-long-password stet run --watch

A question has 2 to 8 outcomes, and closing it before anyone has submitted calls it off. The app sends no mail about questions, which appear on each panelist's first screen. Facilitators can invite scientists, and an admin also gives out roles.

Open http://127.0.0.1:8081, sign in, and invite some scientists under People. With no mail settings, their links are printed in the terminal. An admin can do all that a facilitator can, and can demote or disable any other admin. `stet prove` checks the proofs, and `stet test --scripts` runs the tests, which need Node 22.15 or later, Chromium and Python 3.

Nobody joins without an invitation, and an invitation is refused if another account has its name. There are four limits to know of:
- **Lookalike letters from different alphabets still count as different,** in people's names and in outcomes'. So "Ann" can be invited again with a Cyrillic А. Capitals, extra spaces and characters that show as nothing are ignored.
- **A signed-in person's calls aren't limited.** Each change that's tried is logged, so one account could fill the disk. That includes anyone who joined before invitations were needed, so look through People and disable any stranger.
- **People who already share a name keep it.** A panel, its results and the spreadsheet can't tell them apart.
- **An admin who's added through the server's settings is never refused for her name,** so choose an ADMIN_NAME that nobody has.

## What's proved
These take Stet's own store and sign-in on trust, and are about calls that don't panic. They stop at what the server's functions save and return, so none covers what the page makes of that.

Of every mutation (src/state.stet):
- Only a panelist herself changes or submits her answer. It never changes after she submits it, or after the question closes, and a submitted answer is never lost.
- An answer is only submitted if it has a range for each outcome, none of them has a bet left, and they can total 100%.
- Only facilitators change a question or its panel. An open question's wording never changes, and nothing about a closed one does. Nobody who has submitted is taken off the panel.
- A question's author is whoever posed it, and its last round, if it has one, is a closed question. Neither ever changes. Its opening and closing dates are when those happened.
- A follow-up is only added to an outcome of an open or closed question that isn't called off. It supposes that outcome and all that its question does, which never changes. A path has at most five questions.
- An outcome is never given a second follow-up, unless the first was deleted or called off.
- Nobody's name is removed.
- Nobody is given a name that another account has, unless she already had it, or arrives with it as an admin from the settings does. Which spellings count as the same name is only tested.

Of new accounts (src/account.stet and src/main.stet):
- Every request to join is refused.
- Of Stet's ways to add an account, which src/main.stet lists by hand, the server only uses an invitation and its admin settings.

Of a scientist's bets (src/answers.stet):
- Every choice saves a narrower range, on the side that she chose. Her other ranges and everyone else's answers stay as they were.
- Redo puts one range back to 0–100%, and Undo changes only one range. Which range Undo goes back to is only tested. Submitting saves the ranges that she saw, and the reasoning that she sent.
- Those save nothing outside her own answer, apart from the fact that she has submitted.
- While she may answer, each of those is accepted if what she saw is up to date. A choice also needs a bet to be left, and a submission needs finished ranges that can total 100%.

Of keeping her last answer (src/answers.stet and src/access.stet):
- Each kept range is exactly the one that she herself submitted in the last round, for the outcome with that name and definition. Those are the ranges that her page is sent to confirm.
- The last round is whichever closed question "Last round" links to. That it links to the right one is only tested. If a facilitator asks an older round again, it links to that one, and not to the newest.
- Nobody keeps an answer once she has submitted in a later round of it, however many rounds lie between. A later round is one whose "Last round" links lead back to it, that has its volcano and title, and that wasn't called off.
- She's offered it exactly when she may answer, she submitted in the last round and in no later round of it, the volcano, the title and each of the new round's outcomes are unchanged, and the ranges are finished and can total 100%. It's accepted exactly then, if the bets that it replaces are the ones that she saw.
- It saves those ranges and the reasoning that she sent. The tables are left just as if she had submitted them after betting, so nothing in them marks it as kept. A colleague may still guess from how soon she submitted, and whoever runs the server can tell from its log, which names each call and its caller.

Of asking again (src/drafts.stet and src/rounds.stet):
- A question that has a later round is never asked again by a request that doesn't say that she was warned. That the page warns her, that the round it links to is the newest, and that she can then go ahead, is only tested.

Of who is sent what, by the six queries about questions (src/secrecy.stet, and the claims on each):
- A facilitator is shown every question. A scientist is shown just the open and closed ones whose panel she's on. Each is listed and shown with its own wording, and its screen is sent the names and definitions of what it supposes.
- A tree has no question that its viewer may not see. Which of the rest it has, and their wording there, is only tested.
- What a colleague's answer says makes no difference to what you're sent, or to a refusal, unless she submitted it, its question has closed, and you may see that question. That goes for facilitators and admins too. So no tree gives away the odds of an open or a hidden question. Whoever runs the server can still read its files.

Of closing and the results (src/questions.stet, src/results.stet and src/pooling.stet):
- A facilitator can close an open question exactly when her warning still holds: that nobody has submitted, or that only those it named will be left out. That the page shows her the warning that it sends is only tested.
- Opening or closing a question changes no other, and it opens with the wording that the facilitator saw.
- A question has results once it has closed, if anyone submitted, and never before.
- Each submitted answer is counted exactly once, under its author's name, and nothing else is. Any reasoning that's quoted is what that scientist submitted.
- A scientist's best estimates lie within her ranges, and total exactly 100%. They're the same fraction of the way along each range, to within a tenth of a point.
- The odds total exactly 100%. None is below everyone's range, or above everyone's.
- Pooled odds of 0 are only sent if the unrounded average is under 0.1%, and of 100% if it's over 99.9%. That just those show as "<0.1%" and ">99.9%" is only tested.
- Each of the odds is within a tenth of a point of the rounded best estimates' average, unless those odds would make such a limit untrue. Then each is within a tenth of the unrounded average.
- So most odds are rounded twice, each time by up to a tenth of a point, which is a lot for a rare outcome. Which way a figure is rounded, and where a tied tenth goes, is only tested.
- An outcome's gap is the widest between any two of its ranges.

Of overall odds (src/trees.stet and share/overall.stet):
- A chart or a tree only has them if every question on the path has closed, and the viewer may see them all.
- On a follow-up's chart, each is exactly the product of the pooled odds along its path, before it's rounded. Together they total the product for the outcome that it follows. That it multiplies the same odds as the other charts show, and that the tree has the same figures, is only tested.
- That proof counts a pooled "<0.1%" as 0. The limit that's shown in its place, such as "<0.028%", is only tested.

Of the functions that explain a contradiction (share/coherence.stet):
- Ranges are called a contradiction exactly when they can't total 100%. The total that's given is the sum of their low ends if it's too high, and of their high ends if it's too low.
- The room for an outcome is what her other ranges leave for it. Redoing just that outcome ends the contradiction if its new range reaches that room, and otherwise it doesn't.

## What's only checked as it runs
- That every seat on a panel belongs to a question. A change that broke this wouldn't be saved.
- Rows that an earlier release saved. The server won't start if a seat has no question, or a submission has no answer. The other rules are only about new changes.
- That only a facilitator sets someone else's name, and that it's only changed for her while she's still invited.

## What's only tested
- That no call panics, and that the server accepts a facilitator's other changes and saves what was asked. src/model.tests and src/tree_model.tests compare it with plain models, on generated histories.
- Which lotteries are offered, that each outcome takes five bets, and that Undo takes back the last.
- The counts of who has submitted, and that nobody's reasoning is left out.
- That the other routes leak no answer, and that only facilitators can tell someone's email address, or that she's disabled.
- That no route sends a colleague or a facilitator anything different for a kept answer than for the same one made by betting. Once it has closed, they can of course see that her ranges haven't moved.
- How overall odds are rounded, and that a follow-up's panel is sent no other words or names from the questions above it.
- A follow-up's first panel, that only a top question is asked again, and which follow-up a new round repeats.
- Accounts, races, stale screens, lost replies, crashes and restarts. A race is tried with its calls sent in every order and together, but in only a sample of the server's own orders.
- That withdrawing an invitation takes that person off the panels, and frees her name.
- That an invitation under a free name, or sent again under her own, is accepted, and that a refused one saves and mails nothing.
- That outcomes whose names read alike are refused, and that a question which already has them still runs.
- Everything on the page, including unsaved typing, pasted tables, long names, the words of a contradiction, the confirmation of a kept answer, who shows as disabled, the charts, the drawing of a tree, the last round's odds, the order of the disagreements and the spreadsheet.

## Reading the code
Start with src/state.stet, which has the data and its rules, and src/access.stet, which says who may see and do what. share/ has what both sides need, and the page starts in site/src/app.stet. NOTES.md has the rules in plain words.

The page uses Stet's look, data_table, sortable, combobox, dialog, drafts, menus, shortcuts, toasts, tooltips and icons. Stet has no part for charts, so those are drawn by hand. Tabs were left out, so that the odds and the disagreements can be read and printed together. An event tree doesn't use tree_view, which is for folding and selecting rows, and only draws those near the screen, where a briefing needs every branch shown and printed. Nor does it use zoomable, since it wraps to fit a phone. A pasted table doesn't use data_table, which needs named columns and a heading for each, where a paste may have no headings and rows of any length.

## Putting it online
Stet's pages are experimental, and `stet doc KNOWN.pages` lists their known bugs. Cap or rotate the server's log, since even a stranger's refused request to join adds about 50 bytes to it.

For a hosting service, run `stet release --verify --target x86_64-linux-gnu` and then `stet deploy docker`, which adds a Dockerfile and out/backup. Ship everything in out/, and give it these settings. `stet doc DEPLOY BACKUPS` has the rest.
- HOST=0.0.0.0 serves other machines, and PORT is 8080 by default. HOSTS lists the names that people call it by, separated by commas, such as notes.example.com or a router's nas.lan or nas.fritz.box. The server refuses any other, apart from an address or a local name such as localhost.
- STET_BEHIND_PROXY=https says that a proxy in front of it handles TLS. With no proxy, as on a local network, set it to `none`. Passwords and cookies then travel unencrypted.
- DATA is the folder that it saves in, which has to be on a disk that lasts. After the first start, set DATA_THERE=1, so that it won't start empty if that disk is missing. Back it up with `out/backup --from FOLDER --to NEW_FOLDER`, and never with cp.
- ADMIN_EMAIL and ADMIN_PASSWORD add an admin, and ADMIN_NAME is what colleagues see them called. Use an address that's yours, since its mail can reset the password. If no admin can sign in, a new address adds another.
- SMTP is the mail relay's HOST:PORT, and SMTP_LOGIN is user:password@HOST if it needs a login. MAIL_FROM is the sender's address, and SITE_URL is where a mail's links lead.
