# Eruption Odds

Eruption Odds is a web app for a volcano observatory. It draws probabilities out of scientists through simple bets, points out their contradictions and pools the results.

A facilitator drafts a question with 2 to 8 outcomes, exactly one of which will happen. She picks a panel of scientists, and opens it. For each outcome, a scientist chooses five times between betting on it and betting on a lottery with known odds. That narrows her range to 5 points, or to as little as 0.1 for a rare outcome. She submits once her ranges can total 100%. Closing the question reveals the averaged odds, the widest disagreements and everyone's reasoning, under their names. Closing it before anyone has submitted calls it off.

A closed question can be downloaded as a spreadsheet, or asked again as the unrest goes on. In a new round, a scientist whose view hasn't moved can keep her last answer, with no bets. An outcome can also be given a follow-up, which is answered supposing that it happens. Follow-ups make an event tree, up to five questions deep, whose pooled odds multiply into overall odds.

Nobody joins without an invitation. Facilitators invite scientists, and an admin is a facilitator who also gives out roles. A facilitator sees every question, and a scientist sees the open and closed ones whose panel she's on.

## A first question
In this example you're both Ada, the admin, and Bo, a scientist. Start the server from this folder. It saves everything in data/, and prints its mail in the terminal.

    ADMIN_NAME=Ada ADMIN_EMAIL=ada@example.com ADMIN_PASSWORD=a-long-password stet run

1. Open http://127.0.0.1:8080, and sign in with that address and password.
2. Under **People**, enter the name Bo and the address bo@example.com, and press **Invite**. His invitation appears in the terminal, with a link that has `/reset#` in it.
3. Open that link in a private window, so that Ada stays signed in. Set a password of at least eight characters, press **Sign in with it**, and sign in as bo@example.com.
4. As Ada, go to **Questions** and press **New question**. Enter the volcano Etna, the question "What next?", and the outcomes Fades and Erupts. Remove the third, empty outcome, and press **Save draft**.
5. Under **Panel**, find and choose both Ada and Bo, and press **Add to the panel**. Press **Open to the panel**, and then **Open it**.
6. As each of them, go to the question, press **Start** beside Fades, and make the choices below. Press **Next outcome** between the two outcomes. Then press **Review your answer**, **Submit your answer** and **Submit it**.

   | Who | Outcome | Bet on the | Range |
   |-|-|-|-|
   | Ada | Fades | outcome, lottery, lottery, outcome, lottery | 60–65% |
   | Ada | Erupts | lottery, outcome, outcome, lottery, outcome | 35–40% |
   | Bo | Fades | outcome, lottery, outcome, outcome, outcome | 85–90% |
   | Bo | Erupts | lottery, outcome, lottery, lottery, lottery | 10–15% |
7. As Ada, press **Close and pool**, and then **Close it**.

The chart now gives Fades 75% and Erupts 25%, and shows that Ada and Bo are 20 points apart on each.

## Limits
**What it doesn't do**
- Nothing records or scores what happened. There are no reminders or other mail about questions, which just appear on each panelist's first screen.
- A round is only compared with its last round.
- A signed-in person's calls aren't limited. Each change that's tried is logged, so one account could fill the disk. That includes anyone who joined before invitations were needed, so look through People and disable any stranger.

**People**
- Nobody can change her address, or her name once she has joined.
- An invitation is refused if another account has its name, but people who already share a name keep it. A panel, its results and the spreadsheet can't tell them apart. An admin who's added through the server's settings is never refused for her name, so choose an ADMIN_NAME that nobody has.
- Lookalike letters from different alphabets count as different, in people's names and in outcomes'. So "Ann" can be invited again with a Cyrillic А.
- Any admin can demote or disable any other, and whoever runs the server can read everyone's answers in its files.

**Odds**
- Most odds are rounded twice, each time by up to a tenth of a point, which is a lot for a rare outcome. The outcomes' order can decide a rare one's last tenth.
- An overall limit, such as "<0.023%" or ">99.9%", comes from rounded odds, so it may be slightly untrue.
- A spreadsheet doesn't name its question. Its file name has only the volcano and the day that it closed.

**Questions and follow-ups**
- A volcano's name can have 60 characters, a question's title 200, a briefing 4,000, an outcome's name 80 and its definition 300. Reasoning can have 2,000, and a person's name 100.
- A supposed outcome called "Yes" needs a definition, since a follow-up's panel may see nothing else of the question above.
- Nothing warns of the questions below one that's being called off, or of unsaved edits on opening a draft.

**New rounds**
- Keeping an answer is all or nothing, and its confirmation doesn't mention a dropped outcome. Any edit to the title prevents it, even an added space.
- A quick "Submitted" hints that an answer was kept. Whoever runs the server can tell from its log, which names each call and its caller.
- After a called-off round, ask the one before it again. A called-off round has no answers to keep or odds to compare.
- A repeated follow-up starts with its own last panel, and not with the new round's.

**The page**
- A pasted table only keeps its columns if tabs separate them, as they do when it's copied from a spreadsheet.
- Unsaved typing is quoted twice when its question goes.
- A path's arrow points backward between right-to-left names.
- Forced colors, as in a high-contrast mode, hide the charts' bars. The figures remain.

## What's proved
`stet prove` checks these for every input. They take Stet's own store and sign-in on trust, and are about calls that don't panic. They stop at what the server's functions save and return, so none covers what the page makes of that.

- **Accounts** (src/main.stet and src/state.stet). Every request to join is refused. Of Stet's ways to add an account, which are listed by hand, the server only uses an invitation and its admin settings. No name is removed. Nobody is given a name that another account has, unless she already had it or arrives with it, as an admin from the settings does.
- **Questions** (src/state.stet and src/questions.stet). Only facilitators change a question or its panel. It opens with the wording that the facilitator saw, which then never changes, and nothing about a closed one does. Its author and its dates are the real ones, and its last round is a closed question that never changes. A facilitator can close an open question exactly when the warning that her request quotes still holds.
- **Answers** (src/state.stet and src/answers.stet). Only a panelist herself changes or submits her answer, and never after she has submitted or the question has closed. Every choice narrows that one range, on the side that she chose. A submission saves the ranges that she saw, which have to be finished and able to total 100%, and is never lost. While she may answer, a valid choice or submission from an up-to-date screen is accepted.
- **Contradictions** (share/coherence.stet). Ranges are called a contradiction exactly when they can't total 100%. Redoing one outcome ends it exactly if its new range reaches the room that's worked out for it.
- **Secrecy** (src/secrecy.stet). The six queries about questions only answer for those that the viewer may see. A colleague's answer makes no difference to what they send or refuse, unless she submitted it, its question has closed, and the viewer may see that question. That goes for facilitators and admins too, and for trees.
- **Results** (src/results.stet and src/pooling.stet). A question has results once it has closed, if anyone submitted, and never before. Each submitted answer is counted exactly once, under its author's name, and nothing else is. Her best estimates lie within her ranges. An outcome's gap is the widest between any two of its ranges.
- **Pooled odds** (the same files). They total exactly 100%, and none is below everyone's range or above everyone's. A 0 is only sent if the unrounded average is under 0.1%, and 100% if it's over 99.9%. Each is within a tenth of a point of the rounded best estimates' average, unless those odds would make such a limit untrue. Then each is within a tenth of the unrounded average.
- **Rounds** (src/rounds.stet, src/answers.stet and src/drafts.stet). She can keep her last answer only if she submitted in the last round and in no later round of it, each outcome is unchanged, and the ranges can total 100%. It's offered whenever that's so and she may answer. Each kept range is the one that she submitted in the last round, for the outcome with that name and definition. The tables are left just as if she had submitted them after betting. A question with a later round is only asked again by a request that says that the facilitator was warned.
- **Trees** (src/state.stet and src/trees.stet). A follow-up is only added to an open or closed question that isn't called off, at most five deep, and what it supposes never changes. No outcome has two, called-off ones aside. Overall odds are only sent if the viewer may see every question on the path, and they've all closed. Those for a follow-up's chart are the exact products of the pooled odds, with "<0.1%" counted as 0, and total the product for the outcome that it follows.

## What's only checked as it runs
- A change isn't saved if it would leave a seat on a panel with no question.
- Only a facilitator sets someone else's name, and it's only changed for her while she's still invited.
- The server won't start on saved rows in which a seat has no question, or a submission has no answer. The other rules are only about new changes.

## What's only tested
`stet test --scripts` runs the tests, which need Node 22.15 or later, Chromium and Python 3. They check the following, none of which is proved.
- No call panics, and the server accepts a facilitator's other changes and saves what was asked. The files named model.tests, round_model.tests, tree_model.tests and odds_model.tests compare it with plain models, on generated histories and panels.
- The right lotteries are offered, each outcome takes five bets, and Undo takes back the last.
- Figures are rounded the right way, a tied tenth goes to the earlier outcome, and the right ones show as limits. A tree and a chart show the same odds.
- "Last round" links to the right question, the warning links to the newest round, and a follow-up starts with the right wording and panel.
- A tree has all the questions that it should, the counts of who has submitted are right, and nobody's reasoning is left out.
- The other routes leak no answer, and none sends a colleague anything different for a kept one. Only facilitators can tell someone's address, or that she's disabled. A follow-up's panel is sent no other words or names from the questions above it.
- Names that read alike count as the same, for people and for outcomes. Invitations are accepted, refused and withdrawn as NOTES.md says.
- The rules hold through races, stale screens, lost replies, crashes and restarts. A race is tried with its calls sent in every order and together, but in only a sample of the server's own orders.
- The page shows what it should, including its warnings, unsaved typing, the charts, the tree and the spreadsheet. The example above is tested too.

## Reading the code
Start with src/state.stet, which has the data and its rules, and src/access.stet, which says who may see and do what. The method of pooling is in src/pooling.stet, and the rules for rounds are in src/rounds.stet. The folder share/ has what both sides need, and the page starts in site/src/app.stet. Most tests start from src/observatory.tests. NOTES.md has the rules in plain words. While you edit, `stet run --watch` serves the app at http://127.0.0.1:8081, and rebuilds it after each change.

The page uses Stet's look, data_table, sortable, combobox, dialog, drafts, menus, shortcuts, toasts, tooltips and icons. Stet has no part for charts, so those are drawn by hand. Tabs were left out, so that the odds and the disagreements can be read and printed together. An event tree doesn't use tree_view, which is for folding and selecting rows, and only draws those near the screen, where a briefing needs every branch shown and printed. Nor does it use zoomable, since it wraps to fit a phone. A pasted table doesn't use data_table, which needs named columns and a heading for each, where a paste may have no headings and rows of any length.

## Putting it online
Stet's pages are experimental, and `stet doc KNOWN.pages` lists their known bugs. Cap or rotate the server's log, since even a stranger's refused request to join adds about 50 bytes to it.

For a hosting service, run `stet release --verify --target x86_64-linux-gnu` and then `stet deploy docker`, which adds a Dockerfile and out/backup. Ship everything in out/, and give it these settings. `stet doc DEPLOY BACKUPS` has the rest.
- HOST=0.0.0.0 serves other machines, and PORT is 8080 by default. HOSTS lists the names that people call it by, separated by commas, such as notes.example.com or a router's nas.lan or nas.fritz.box. The server refuses any other, apart from an address or a local name such as localhost.
- STET_BEHIND_PROXY=https says that a proxy in front of it handles TLS. With no proxy, as on a local network, set it to `none`. Passwords and cookies then travel unencrypted.
- DATA is the folder that it saves in, which has to be on a disk that lasts. After the first start, set DATA_THERE=1, so that it won't start empty if that disk is missing. Back it up with `out/backup --from FOLDER --to NEW_FOLDER`, and never with cp.
- ADMIN_EMAIL and ADMIN_PASSWORD add an admin, and ADMIN_NAME is what colleagues see them called. Use an address that's yours, since its mail can reset the password. If no admin can sign in, a new address adds another.
- SMTP is the mail relay's HOST:PORT, and SMTP_LOGIN is user:password@HOST if it needs a login. MAIL_FROM is the sender's address, and SITE_URL is where a mail's links lead.
