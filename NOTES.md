# Notes

## Rules that must always hold
1. A new account only ever comes from an invitation, or from the server's own admin settings.
2. No invitation gives someone a name that another account has, even when two are sent at the same moment. Nobody's name is removed, and once she has joined, nobody else changes it.
3. Only facilitators pose, open and close questions, and choose their panels.
4. A question's author, its last round and what it supposes never change, and its dates are when it was really opened and closed. Its wording doesn't change once it's open. A closed question is never reopened or deleted, and keeps its panel.
5. Only the scientist herself makes, changes or submits her answer, and only while she's on the panel.
6. Every choice narrows her range for that outcome, and leaves her other ranges alone.
7. Nobody submits until her bets are finished for every outcome, and her ranges allow the outcomes to total exactly 100%. The ends of a range count. That goes for a kept answer too, whose bets were finished in an earlier round.
8. No answer changes once it's submitted, or once its question has closed. A submitted answer can't be dropped by taking its author off the panel, or by disabling her.
9. Nobody sees a colleague's answer or the pooled odds before the question closes, not even a facilitator or an admin. Nothing in a tree lets anyone work out the odds of a question that's still open, or that she may not see.
10. An answer that wasn't submitted is never counted, and is never shown to anyone else.
11. The pooled odds count each submitted answer exactly once, with every scientist counting equally, and total exactly 100%. A pooled "<0.1%" or ">99.9%" is always true of the unrounded average.
12. A kept range is always exactly the one that she herself submitted for that outcome in the last round, and nobody can keep an answer once she has submitted in a later round of it.
13. Nothing that anyone else is shown or sent marks an answer as kept.
14. No outcome has two follow-ups, called-off ones aside, even when they're added at the same moment.
15. As exact products, with a pooled 0 as 0, a follow-up's overall odds total exactly the overall odds of the outcome that it follows. At the top, those are its pooled odds.

## Other rules

### People
- A scientist sees who else is on her panels, and who has submitted. Any facilitator may run any question, since its author may be away in a crisis. A facilitator can also sit on a panel, and can disable scientists.
- The sign-in screen tells a visitor to ask a facilitator for an invitation. A request to join is refused, and mails nothing.
- Two people's names, or two outcomes', are the same if they differ only in capitals, in spaces at the ends, in how many spaces come between words, or in characters that show as nothing, such as a zero-width space, a soft hyphen or a control character. Accents count, but not how they were typed. The Turkish ı counts as i, since both have the capital I.
- A name is held by an account that has joined, is still invited or is disabled. An invitation under a name that's held is refused on its form, which keeps what was typed and suggests an initial or an institute. Nothing is saved or mailed.
- An invitation that's sent again under the name that she has is never refused for that name, even if she shares it. A disabled invitee has to be enabled first, and only an admin invites a facilitator again.
- Withdrawing an invitation frees her name, and takes her off every panel but a closed question's. If she's invited afresh, she has to be added again.
- On a draft or an open question, facilitators see "Disabled" beside a disabled panelist who hasn't submitted. She keeps her seat and her bets, and the warning on closing names her. Scientists aren't told who is disabled, and a closed question's panel doesn't show it.

### Questions and answers
- A draft can be reworded or deleted, and can't be opened with an empty panel.
- A question's outcomes have different names. One that was saved with two of the same name can still be opened, answered, closed and asked again, but an edit to it is only saved once they differ.
- A panel can change while its question is open. Someone who is taken off and put back still has her bets.
- A question has no deadline, and a facilitator can close it before everyone has submitted. Closing is refused, and she has to look again, if it would leave out someone whom she wasn't warned of, or if she's calling the question off and someone has just submitted.
- A scientist can undo her last choices as well as redo a whole outcome. She's told of a contradiction as soon as her ranges can't total 100%, even with bets left. Before she submits, she's told that her answer will be shown under her name.
- Reasoning or wording that hasn't been saved is kept on the device, and comes back with its form. Signing out erases it, and so may a session that ends in any other way, since a computer may be shared.
- In a briefing or in submitted reasoning, consecutive lines that have tabs are one table, split at each tab. An empty cell stays empty, and no row is taken for a heading. A wide table scrolls by itself, and on paper its cells wrap instead.

### Results
- Estimates and odds are rounded to tenths of a percent. Each is rounded down, the spare tenths go to the largest remainders, and one that's tied goes to the earlier outcome.
- The pooled odds are the average of the rounded best estimates, rounded again. If that would show a "<0.1%" or a ">99.9%" that's untrue of the unrounded average, even one of exactly 0.1% or 99.9%, all of that question's pooled odds are instead the unrounded averages, rounded once. That holds wherever they're shown or multiplied, however long ago it closed.
- The page shows 0 as "<0.1%", and 100 as ">99.9%". So does the spreadsheet's column "Pooled odds to quote". Its other figures are plain numbers, so that they can be summed.
- A disagreement is the gap between the two ranges that are furthest apart, in points. Ranges that touch don't disagree. Each range has its scientist's whole name at every width, which on a phone is above its bar. Only the viewer's own name in the top bar is ever cut short.

### Rounds
- "Ask again" drafts a new round of a closed question that isn't a follow-up. Its **last round** is that question, even if it was called off, and "Last round" links to it however the new one is reworded.
- A new round starts with its last round's wording and panel, and any other follow-up with its parent's volcano and panel. Anyone who is disabled or withdrawn is left out.
- An outcome is **unchanged** if the last round has one with its name and definition, in any position, and has the same volcano and title. Those are all compared exactly as they were typed. The chart gives an unchanged outcome's last pooled odds, after "was", to those who may see that round.
- A round's **later rounds** are those whose "Last round" links lead back to it, that have its volcano and title, and that weren't called off. The rounds in between may be anything. A follow-up that was worded afresh, because the round before had none to repeat, has no such link, so it's not a later round of an older one.
- "Ask again" on a question with a later round, even a draft, first says so, links to the one that was drafted last, and asks for confirmation. If that's no longer the newest, or one has appeared that she wasn't warned of, she has to look again. Only facilitators are sent that link.

### Keeping an answer
- "Keep my last answer" is offered on a new round, a follow-up's too, if she submitted in the last round, each of the new round's outcomes is unchanged, and rules 7 and 12 allow it. Otherwise there's no button, and the request is refused. So if an outcome has been dropped, her other ranges have to reach 100% without it.
- An answer that she kept counts as one that she submitted. So it can be kept again, and it stops her keeping an older one, even while its round is still open.
- She's shown her last range beside each outcome, in the new order, with the usual warning. Confirming submits them in one step, and cancelling changes nothing.
- The kept ranges replace her bets in the new round, and the confirmation says so if any range is no longer 0–100%. If she has since changed her bets in another window, she has to look again.
- Her old reasoning isn't copied. Whatever she has typed for the new round is submitted, so she has the box for it even before her first bet.

### Event trees
- A facilitator can add a follow-up to an outcome of an open or closed question, but not of a draft or a called-off one. It runs like any question, and may close before its parent.
- It takes its outcome when its draft is saved, and not while it's first being worded. Deleting the draft, or calling it off, frees the outcome.
- A new round starts with no follow-ups. Where an outcome is unchanged, and its follow-up in the last round has closed with odds, "Add a follow-up" drafts a new round of that one. If that one closes while she's wording another, hers becomes its new round, in her words.
- A follow-up's screen, its entry in the lists and its bets name the supposed outcomes from the top down, and its screen and bets give their definitions. Its whole panel sees those, and nothing else of a question above that they may not see.
- Overall odds need every question on the path to have closed with odds, and a viewer who may see them all. Otherwise the chart says that they aren't available, but not which of those is the reason.
- They're multiplied exactly, and shown to a tenth from 1% up, and to two significant figures below that. Halves go up, and trailing zeros are dropped. If a product has any pooled 0, each counts as 0.1%, and it's rounded upward with "<" in front. A product of 100% shows as ">99.9%", even if the unrounded averages multiply to less than that.
- A follow-up's spreadsheet ends with two more columns, "Supposing" and "Overall odds to quote". The second is empty when the chart has none.
- The tree has the questions that the viewer may see, less called-off follow-ups and everything below them. That goes for everyone, even if a scientist could guess why hers has gone. One whose parent she may not see branches from the nearest question above that she may. A top question only links to its tree if she'd see a follow-up in it.
- Calling a question off doesn't stop the follow-ups below it, which still run and can be given their own, but never have overall odds. A called-off top question stays in its tree.
