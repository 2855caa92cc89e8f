# Notes

## Open questions
- **May a scientist submit with bets left?** An untouched range of 0–100% allows any total, and says nothing. For now, she has to finish every outcome's bets first.
- **May she take a submission back while the question is open?** The brief only lets her redo an outcome "before submitting", so for now a submission is final.
- **Are answers named once the question closes?** For now they are, so that the panel can talk its disagreements through. She's told so before she submits.
- **How do ranges become one average?** For now, every scientist counts equally. Her best estimates lie the same fraction of the way along each of her ranges, at the point where they total 100%.
- **Is a new round still the same question if its title or volcano is changed?** For now it isn't, since "the next 30 days" may have become "the next year". It links to the last round, but doesn't show those odds, even if only a typo was mended.
- **Is a tenth of a percent fine enough for a rare outcome?** For now it is. So four outcomes that are all at 0–0.1% can come out as 0.1%, 0.1%, 0 and 0, by their order alone. The spreadsheet gives a plain 0 or 100, so that it can be summed, though that reads as impossible or certain. The alternative is more decimals.
- **Should strangers be able to join?** For now anyone with an email address can. They see no question, but no account's calls are limited, and each change that's tried is logged, so one could fill the disk. The alternative is invitations only, which is a line in share/joining.stet.
- **May two people have the same name?** For now they may, and only the facilitators' lists of people, which have addresses, tell them apart. A panel, its results and the spreadsheet don't. There's no screen for changing a name.
- **Should a panel show that someone has been disabled?** For now she keeps her seat, in case she's enabled again, and shows as "Waiting" though she can't sign in.

## Rules that must always hold
1. Every choice narrows the scientist's range for that outcome, and leaves her other ranges alone.
2. Nobody submits until her bets are finished, and her ranges allow the outcomes to total exactly 100%. The ends of a range count.
3. Nobody sees a colleague's answers or the pooled odds before the question closes, not even a facilitator or an admin.
4. No answer changes once it's submitted, or once its question has closed.
5. Only the scientist herself makes, changes or submits her answer, and only while she's on the panel.
6. An answer that wasn't submitted is never counted, and is never shown to anyone else.
7. A question's wording doesn't change once it's open. A closed question is never reopened or deleted, and keeps its panel.
8. Only facilitators pose, open and close questions, and choose their panels.
9. A submitted answer can't be dropped by taking its author off the panel.
10. The pooled odds count each submitted answer exactly once, and total exactly 100%.
11. A question's author and its last round never change, and its dates are when it was really opened and closed.
12. Nobody's name is removed, and once she has joined, nobody else changes it.

## Other rules
- A **scientist** sees the open and closed questions whose panel she's on, who else is on it, and who has submitted. Anyone who joins is a scientist, and sees nothing until she's put on a panel.
- A **facilitator** sees every question, drafts too, and may run any of them, since its author may be away in a crisis. A facilitator can also sit on a panel, and can invite and disable scientists.
- An **admin** is a facilitator who also gives out roles.
- A question has 2 to 8 outcomes, with different names. It starts as a draft, which can be reworded or deleted, and can't be opened with an empty panel.
- A panel can change while its question is open. Someone who is taken off and put back still has her bets.
- Withdrawing an invitation takes that person off every panel but a closed question's. If she's invited afresh, she has to be added again.
- A question has no deadline, and stays open until a facilitator closes it. That can happen before everyone has submitted, and closing it before anyone has is how to call it off.
- Closing is refused, and the facilitator has to look again, if it would leave out someone whom she wasn't warned of, or if she's calling the question off and someone has just submitted.
- A scientist can undo her last choices as well as redo a whole outcome. She's told of a contradiction as soon as her ranges can't total 100%, even with bets left.
- Reasoning or wording that hasn't been saved is kept on the device, and comes back with its form. Signing out erases it, since a computer may be shared.
- A disagreement is the gap between the two ranges that are furthest apart, in points. Ranges that touch don't disagree.
- Estimates and odds are rounded to tenths of a percent, and a tenth that's tied goes to the earlier outcome. The page shows 0 as "<0.1%", and 100 as ">99.9%".
- "Ask again" drafts a new round of a closed question, with the same wording and panel, less anyone who has been disabled. If its volcano and title are unchanged, its chart gives the last round's odds for each outcome whose name and definition are the same, wherever it now comes, to those who may see that round.
- A submitted answer still counts if its author is later disabled.
- The app sends no mail about questions. They appear on each panelist's first screen.
