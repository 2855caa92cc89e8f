# Reviews

## 2027-01-08, at 53831d4
I found three small bugs, all in what a screen shows or a form accepts. I found no lost answer, no wrong sum and no route that leaks an answer. The first two points for the owner matter more than the bugs.

I drove the built server from Chromium, at desktop and phone widths, and by direct calls. I tried:
- Keeping an answer with two tabs, Back, a lost seat, an ended session and a killed server, and what a colleague's open page is sent meanwhile.
- 16 scientists keeping while the question closed, and then a kill and a restart. Just the accepted answers were pooled.
- Double clicks and keys on the bets, two facilitators editing one draft, and unsaved wording through a reload.
- Visitors, invitations to taken addresses, and odd text in names, outcomes, reasoning and the spreadsheet.
- A path five deep with a pooled 0, a tree of 585 questions, and starting on data that fb78893 had saved.

### Bugs
1. **The disagreements cut names short, so two scientists can't be told apart.**
   - Input: invite "Ana Ruiz (IGN)" and "Ana Ruiz (INGV)", as the invitation form advises for namesakes. They submit 30–35% and 40–45% for Fades. Close the question, and open it 390 pixels wide.
   - Right: each range shows whose it is. NOTES.md says that answers are named, and rule 14 is there to keep people apart.
   - Seen: both rows say "Ana Ruiz (I…". At 1280 pixels, "María Fernanda González (IGN)" and "María Fernanda González (UNAM)" are both "María Fernanda Gonzá…". Only those at the ends of a gap are named in full, in the sentence above the rows.
2. **A question can have two outcomes that read the same.**
   - Input: on "New question", name two outcomes "Big eruption" and "Big  eruption", the second with two spaces, and save.
   - Right: it's refused, as "Erupts" and "erupts " are. NOTES.md says that outcomes have different names, and a panel can't tell these apart.
   - Seen: it's saved, and lists "Big eruption" twice. A direct call also saved "Büyük ışık" beside "BÜYÜK IŞIK". NOTES.md calls both pairs the same for people's names.
3. **Unsaved typing is shown twice when its question goes.**
   - Input: Ann types some reasoning, and a facilitator takes her off the panel. Or a draft is deleted while a colleague is editing it.
   - Right: her text is quoted once.
   - Seen: the error screen has two copies of "You typed this earlier, and it hasn't been saved.", each with the text and a Discard button.

### For the owner to decide
README.md and NOTES.md allow each of these, but it could hurt someone.
1. **"Keep my last answer" can submit an answer that she has since replaced.** Ann gives Erupts 5–7% in round 1, and 65–70% in round 2. The facilitator follows "Last round" back to round 1, and presses "Ask again" there. Nothing says that it has already been asked again. In the new round, Ann's "last answer" is 5–7%, with no date beside it, and the chart then says "5.8%, was 5.8%". Should an older round refuse to be asked again, or warn?
2. **A quick "Submitted" gives a kept answer away while the question is open.** Bo's page showed Ann as "Submitted" five seconds after the round opened, which is too soon for fifteen bets. He can then read her ranges under "Last round" before he answers. Nothing that's sent marks it, so rule 19 holds, but rule 3 is weakened wherever a panel answers together.
3. **Dropping an outcome moves a kept answer's odds, unannounced** (the open question in NOTES.md). Ann had 60–65%, 30–35% and 5–7%, which counted as 62.1%, 32.1% and 5.8%. With Erupts removed she can keep the rest, and is counted as 65% and 35%. Her confirmation doesn't say that an outcome has gone.
4. **An invisible edit takes the button from the whole panel.** With a space added after the new round's title, Ann had nothing to keep. The facilitator isn't warned, and can't mend it once it's open.
5. **A follow-up can say just "Supposing: Yes".** That's under "Does it erupt by May?", with the outcomes No and Yes and no definitions. Bo, who is only on the follow-up's panel, can't find out what he's to suppose.
6. **A spreadsheet doesn't name its question.** Two questions of one tree that closed on the same day both came as "Etna odds 2027-01-08.csv", and no cell has the title.
7. **Names can still clash.** "Ann" followed by a zero-width space was invited beside "Ann". As README.md says, a new ADMIN_NAME may be a scientist's name, and two people called Bo in old data are both just "Bo" on a panel.
8. **One scientist can fill the disk,** as README.md says. 5,000 calls of Redo took 4 seconds, and wrote 0.8 MB of data and 0.9 MB of log.

## 2027-01-08, a second look, at c65747d
I found one bug that loses unsaved typing, and one small one on a screen. I found no lost answer and no leak. The first two points for the owner are about the odds that get quoted for a rare outcome. The code hasn't changed since the review above, so its findings stand.

I drove the built server from Chromium and by direct calls, where that review hadn't. I tried:
- A shared computer: Back after signing out, a second tab, signing out offline, and a colleague signing in over an ended session.
- A facilitator demoted with her pages open, two admins demoting each other at once, old invitation links, and admin settings that name an existing account.
- Back or a close under an open confirmation, outcomes reordered or removed while a colleague edits them, and bets on a slow line.
- A dead mail relay and a restart, a second server on the same data, and damaged data. A changed byte or an empty file stops the server. A file that's cut short starts with a warning in the log, without its last changes, which can reopen a closed question.
- 2,000 rounds with a panel of 20. The first screen and a restart each took under a second.
- Printing, dark and high-contrast colors, right-to-left text, searching the tables, and the rounding against exact fractions.

I didn't try a backup and its restore, a real mail relay, a spreadsheet program or any other browser.

### Bugs
1. **Unsaved reasoning or wording is erased when a session ends, though nobody signed out.**
   - Input: Ann finishes her bets, types "Tremor is falling." and reloads, which brings the text back. With that page still open, she changes her password on another device. She then signs in again on the first.
   - Right: her text is in its box. NOTES.md says that it's kept on the device and comes back with its form, and names only signing out as erasing it.
   - Seen: the page reloads by itself to the welcome screen. After she signs in, the box is empty, and the text isn't quoted anywhere. She's only told "Your last change may not have been saved before you left."
   - It's also lost if she had closed the tab, or if she reloads or presses "Forgot your password?" at "Your session has ended." A facilitator's new question was lost by such a reload too. The text did survive when Ann had just typed it, and signed in on that dialog.
   - I ended the sessions by changing the password. Every session also ends 30 days after its sign-in, which I didn't wait for.
2. **With right-to-left names, a follow-up's path points backward.**
   - Input: follow up the outcome "ثوران" (eruption), and then that follow-up's outcome "كبير" (large). Open the third question.
   - Right: the arrow runs from eruption to large. NOTES.md says that supposed outcomes are named from the top down.
   - Seen: "Supposing:" has large on the left, and the arrow points from it to eruption. So does the sentence on the chart.

### For the owner to decide
README.md and NOTES.md allow each of these, or don't speak of it, but it could hurt someone.
1. **The order of the outcomes can double a rare one's odds.** Three scientists each give Fades 50–55%, Persists 45–50%, Erupts 1–2%, Lahar 0.1–0.3% and Collapse 0.1–0.3%. The last two are both exactly 0.167%, but the chart has Lahar 0.2% and Collapse 0.1%, since each scientist's tied tenth goes to the earlier one. In a new round with those two swapped, all three kept their answers, and it said "Collapse 0.2%, was 0.1%" and "Lahar 0.1%, was 0.2%". Nobody's view had moved. Should rare odds have more digits?
2. **"<0.1%" can be false.** With the answers below, the unrounded best estimates for Collapse average 0.114%. The chart says "<0.1%", since they're rounded before they're averaged. A follow-up's limit inherits that: a pooled 52.5% showed as "<0.053%" overall, where the unrounded figure is 0.06%.

   | | Fades | Persists | Erupts | Collapse |
   |-|-|-|-|-|
   | Ann | 65–70% | 25–30% | 5–7% | 0–0.1% |
   | Bo | 60–65% | 30–35% | 1–2% | 0.1–0.3% |
   | Cy | 60–65% | 30–35% | 5–7% | 0–0.1% |
3. **Calling a round off cuts the next one off from all before it.** Round 2 is called off, as it might be for a typo, and is asked again. In round 3, Ann has no answer to keep, and "Add a follow-up" has nothing to repeat, so the whole tree has to be worded again. The way round that is to ask round 1 again, so weigh this with the first point in the review above. Leaving a follow-up out of one round also stops it being repeated in the next.
4. **A repeated follow-up ignores changes to the new round's panel.** Bo was taken off the new round, and Di was added. Its follow-up was drafted for Ann, Bo and Cy, as last time, with no notice that the panels differ.
5. **A draft can be opened without its unsaved edits.** Fay types a new briefing under Edit, presses Back, and opens the question. Neither the draft's screen nor the confirmation mentions her edit, and the wording can then never change.
6. **Calling a follow-up off doesn't warn of what's below it.** The confirmation only says that it will have no odds and can't be reopened. An answered, closed question below it then left the tree for good, and its own "Event tree" link led to a tree without it.
7. **A table that's pasted into a briefing loses its columns.** Under the headings Station, Tilt and SO2, a row with no tilt and an SO2 of 3400 shows as "EMFO 3400", which reads as its tilt.
8. **Nobody can change her address, or her name once she has joined.** Inviting Ann at her new institute's address is refused for her name. She'd need a second account under another name, which wouldn't have her old answers.
9. **High-contrast mode hides the charts' bars.** With forced colors, as on Windows, the pooled bars, the ranges and the gaps all vanish. The figures remain.
