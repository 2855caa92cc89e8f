# Reviews

## 2027-01-08, at 53831d4
I found three small bugs, all in what a screen shows or a form accepts. I found no lost answer, no wrong sum and no route that leaks an answer. The first two points for the owner matter more than the bugs.

I drove the built server from Chromium, at desktop and phone widths, and by direct calls. I tried:
- Keeping an answer with two tabs, Back, a lost seat, an ended session and a killed server, and what a colleague's open page is sent meanwhile.
- 16 scientists keeping while the question closed, and then a kill and a restart. Just the accepted answers were pooled.
- Double clicks and keys on the bets, two facilitators editing one draft, and unsaved wording through a reload.
- Visitors, invitations to taken addresses, and odd text in names, outcomes, reasoning and the spreadsheet.
- A path five deep with a pooled 0, a tree of 585 questions, and starting on data that fb78893 had saved.

### Bugs
1. **The disagreements cut names short, so two scientists can't be told apart.**
   - Input: invite "Ana Ruiz (IGN)" and "Ana Ruiz (INGV)", as the invitation form advises for namesakes. They submit 30–35% and 40–45% for Fades. Close the question, and open it 390 pixels wide.
   - Right: each range shows whose it is. NOTES.md says that answers are named, and rule 14 is there to keep people apart.
   - Seen: both rows say "Ana Ruiz (I…". At 1280 pixels, "María Fernanda González (IGN)" and "María Fernanda González (UNAM)" are both "María Fernanda Gonzá…". Only those at the ends of a gap are named in full, in the sentence above the rows.
2. **A question can have two outcomes that read the same.**
   - Input: on "New question", name two outcomes "Big eruption" and "Big  eruption", the second with two spaces, and save.
   - Right: it's refused, as "Erupts" and "erupts " are. NOTES.md says that outcomes have different names, and a panel can't tell these apart.
   - Seen: it's saved, and lists "Big eruption" twice. A direct call also saved "Büyük ışık" beside "BÜYÜK IŞIK". NOTES.md calls both pairs the same for people's names.
3. **Unsaved typing is shown twice when its question goes.**
   - Input: Ann types some reasoning, and a facilitator takes her off the panel. Or a draft is deleted while a colleague is editing it.
   - Right: her text is quoted once.
   - Seen: the error screen has two copies of "You typed this earlier, and it hasn't been saved.", each with the text and a Discard button.

### For the owner to decide
README.md and NOTES.md allow each of these, but it could hurt someone.
1. **"Keep my last answer" can submit an answer that she has since replaced.** Ann gives Erupts 5–7% in round 1, and 65–70% in round 2. The facilitator follows "Last round" back to round 1, and presses "Ask again" there. Nothing says that it has already been asked again. In the new round, Ann's "last answer" is 5–7%, with no date beside it, and the chart then says "5.8%, was 5.8%". Should an older round refuse to be asked again, or warn?
2. **A quick "Submitted" gives a kept answer away while the question is open.** Bo's page showed Ann as "Submitted" five seconds after the round opened, which is too soon for fifteen bets. He can then read her ranges under "Last round" before he answers. Nothing that's sent marks it, so rule 19 holds, but rule 3 is weakened wherever a panel answers together.
3. **Dropping an outcome moves a kept answer's odds, unannounced** (the open question in NOTES.md). Ann had 60–65%, 30–35% and 5–7%, which counted as 62.1%, 32.1% and 5.8%. With Erupts removed she can keep the rest, and is counted as 65% and 35%. Her confirmation doesn't say that an outcome has gone.
4. **An invisible edit takes the button from the whole panel.** With a space added after the new round's title, Ann had nothing to keep. The facilitator isn't warned, and can't mend it once it's open.
5. **A follow-up can say just "Supposing: Yes".** That's under "Does it erupt by May?", with the outcomes No and Yes and no definitions. Bo, who is only on the follow-up's panel, can't find out what he's to suppose.
6. **A spreadsheet doesn't name its question.** Two questions of one tree that closed on the same day both came as "Etna odds 2027-01-08.csv", and no cell has the title.
7. **Names can still clash.** "Ann" followed by a zero-width space was invited beside "Ann". As README.md says, a new ADMIN_NAME may be a scientist's name, and two people called Bo in old data are both just "Bo" on a panel.
8. **One scientist can fill the disk,** as README.md says. 5,000 calls of Redo took 4 seconds, and wrote 0.8 MB of data and 0.9 MB of log.
