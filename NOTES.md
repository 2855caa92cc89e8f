# Notes

## Open questions
- **Should an overall ">99.9%" also have to be true?** Only a pooled one is. Two pooled odds of 99.925% each show as ">99.9%", and so does their product, which unrounded is 99.85%. For now it stays, since other figures may have been quoted.
- **Should a follow-up that was worded afresh count as a later round?** If one round leaves a follow-up out, the next has none to repeat, and the one that's worded there has no last round. So her answer to it doesn't stop her keeping an older one, if an older top question is asked again. For now only "Last round" links count.

## Rules that must always hold
1. Every choice narrows the scientist's range for that outcome, and leaves her other ranges alone.
2. Nobody submits until her bets are finished for every outcome, and her ranges allow the outcomes to total exactly 100%. The ends of a range count. A kept answer's bets were finished in an earlier round, and its ranges have to allow that total too.
3. Nobody sees a colleague's answers or the pooled odds before the question closes, not even a facilitator or an admin.
4. A submission is final. No answer changes once it's submitted, or once its question has closed.
5. Only the scientist herself makes, changes or submits her answer, and only while she's on the panel.
6. An answer that wasn't submitted is never counted, and is never shown to anyone else.
7. A question's wording doesn't change once it's open. A closed question is never reopened or deleted, and keeps its panel.
8. Only facilitators pose, open and close questions, and choose their panels.
9. A submitted answer can't be dropped by taking its author off the panel.
10. The pooled odds count each submitted answer exactly once, with every scientist counting equally, and total exactly 100%.
11. A question's author and its last round never change, and its dates are when it was really opened and closed.
12. Nobody's name is removed, and once she has joined, nobody else changes it.
13. A new account only ever comes from an invitation, or from the server's own admin settings.
14. No invitation gives someone a name that another account has, even when two are sent at the same moment.
15. As exact products, with a pooled 0 as 0, a follow-up's overall odds total exactly the overall odds of the outcome that it follows. At the top, those are its pooled odds.
16. Nothing in a tree lets anyone work out the odds of a question that's still open, or that she may not see.
17. What a follow-up supposes never changes, and no outcome has two follow-ups, called-off ones aside, even when they're added at the same moment.
18. A kept range is always exactly the one that she herself submitted for that outcome in the last round.
19. Nothing that anyone else is shown or sent marks an answer as kept.
20. Nobody can keep an answer once she has submitted in a later round of it.
21. A pooled "<0.1%" or ">99.9%" is always true of the unrounded average.

## Other rules
- A **scientist** sees the open and closed questions whose panel she's on, who else is on it, and who has submitted. She sees nothing until she's put on a panel.
- A **facilitator** sees every question, drafts too, and may run any of them, since its author may be away in a crisis. A facilitator can also sit on a panel, and can invite and disable scientists.
- An **admin** is a facilitator who also gives out roles.
- The sign-in screen tells a visitor to ask a facilitator for an invitation. A request to join is refused, and mails nothing.
- A name is held by an account that has joined, is still invited or is disabled, and withdrawing an invitation frees it. An invitation under a name that's held is refused on its form, which keeps what was typed and suggests an initial or an institute. Nothing is saved or mailed.
- Two people's names, or two outcomes', are the same if they differ only in capitals, in spaces at the ends, in how many spaces come between words, or in characters that show as nothing, such as a zero-width space, a soft hyphen or a control character. Accents count, but not how they were typed. The Turkish ı counts as i, since both have the capital I.
- An invitation that's sent again under the name that she has is never refused for that name, even if she shares it. A disabled invitee has to be enabled first, and only an admin invites a facilitator again.
- A question has 2 to 8 outcomes, with different names. It starts as a draft, which can be reworded or deleted, and can't be opened with an empty panel.
- A question that's already saved with two outcomes of the same name can still be opened, answered, closed and asked again. An edit to it is only saved once they differ. The rule for "was" odds compares names exactly as they were typed.
- A panel can change while its question is open. Someone who is taken off and put back still has her bets.
- On a draft or an open question, facilitators see "Disabled" beside a disabled panelist who hasn't submitted. She keeps her seat and her bets, and the warning on closing names her. Scientists aren't told who is disabled, and a closed question's panel doesn't show it.
- Withdrawing an invitation takes that person off every panel but a closed question's. If she's invited afresh, she has to be added again.
- A question has no deadline, and stays open until a facilitator closes it. That can happen before everyone has submitted, and closing it before anyone has is how to call it off.
- Closing is refused, and the facilitator has to look again, if it would leave out someone whom she wasn't warned of, or if she's calling the question off and someone has just submitted.
- A scientist can undo her last choices as well as redo a whole outcome. She's told of a contradiction as soon as her ranges can't total 100%, even with bets left.
- Reasoning or wording that hasn't been saved is kept on the device, and comes back with its form. Signing out erases it, and so may a session that ends in any other way, since a computer may be shared. The owner has settled that.
- In a briefing or in submitted reasoning, consecutive lines that have tabs are a table, split at each tab. An empty cell stays empty, and no row is taken for a heading. A wide table scrolls by itself, and on paper its cells wrap instead.
- Answers are named once the question closes, and a scientist is told so before she submits.
- A disagreement is the gap between the two ranges that are furthest apart, in points. Ranges that touch don't disagree. Each range has its scientist's whole name at every width, which on a phone is above its bar. Only the viewer's own name in the top bar is ever cut short.
- Estimates and odds are rounded to tenths of a percent, and a tenth that's tied goes to the earlier outcome. The page shows 0 as "<0.1%", and 100 as ">99.9%". So does the spreadsheet's column "Pooled odds to quote". Its other figures are plain numbers, so that they can be summed.
- The pooled odds are the average of the rounded best estimates, rounded again. If that would show a "<0.1%" or a ">99.9%" that's untrue of the unrounded average, even one of exactly 0.1% or 99.9%, all of that question's odds are instead the unrounded averages, rounded once. Each is rounded down, and the spare tenths go to the largest remainders. That holds wherever they're shown or multiplied, however long ago it closed. A scientist's own best estimate is the same either way.
- "Ask again" drafts a new round of a closed question that isn't a follow-up, with the same wording and panel, less anyone who has been disabled. If its volcano and title are unchanged, its chart gives the last round's odds for each outcome whose name and definition are the same, wherever it now comes, to those who may see that round. With another title or volcano, it links to the last round, but doesn't show its odds.
- A round's **later rounds** are those asked again from it, directly or through others, that have its volcano and title and weren't called off. The rounds in between may be anything.
- "Ask again" on a question with a later round, even a draft, first says so, links to the one that was drafted last, and asks for confirmation. If that's no longer the newest, or one has appeared that she wasn't warned of, she has to look again. Only facilitators are sent that link.
- A submitted answer still counts if its author is later disabled.
- The app sends no mail about questions. They appear on each panelist's first screen.

### Keeping an answer
- **"Keep my last answer"** is offered on a new round, a follow-up's too, if she submitted in the last round and each of the new round's outcomes is unchanged, by the rule for "was" odds. Otherwise there's no button, and the request is refused.
- If the new round has dropped an outcome, she may keep her other ranges only if they can still total 100%. The owner has settled that.
- The last round is the one that "Last round" links to, even if it was called off. Rounds before it don't count, but an answer that was kept can be kept again.
- If she has submitted in any later round of the last round, open or closed, there's no button, and the request is refused. That goes for follow-ups too, and for an answer that she kept there.
- She's shown her last range beside each outcome, in the new order, with the usual warning. Confirming submits them in one step, and cancelling changes nothing.
- The kept ranges replace her bets in the new round, and the confirmation says so if any range is no longer 0–100%. If she has since changed her bets in another window, she has to look again.
- Her old reasoning isn't copied. Whatever she has typed for the new round is submitted, so she has the box for it even before her first bet.
- A kept answer counts like any other, and shows as "Submitted".

### Event trees
- A facilitator can add a **follow-up** to an outcome of an open or closed question, but not of a draft or a called-off one. A path has at most five questions, counting the top one.
- A follow-up starts with its parent's volcano and panel, less anyone disabled or withdrawn. It then runs like any question, and may close before its parent.
- It takes its outcome when its draft is saved, and not while it's first being worded. Deleting the draft, or calling it off, frees the outcome.
- A follow-up's screen, its entry in the lists and its bets name the supposed outcomes from the top down, and its screen and bets give their definitions. Its whole panel sees those, and nothing else of a question above that they may not see.
- **Overall odds** are an outcome's pooled odds times those of every supposed outcome. They need every question on the path to have closed with odds, and a viewer who may see them all. Otherwise the chart says that they aren't available, but not which of those is the reason.
- They're multiplied exactly, and shown to a tenth from 1% up, and to two significant figures below that. Halves go up, and trailing zeros are dropped. If a product has any pooled 0, each counts as 0.1%, and it's rounded upward with "<" in front. A product of 100% shows as ">99.9%".
- A follow-up's spreadsheet ends with two more columns, "Supposing" and "Overall odds to quote". The second is empty when the chart has none.
- **The tree** has the questions that the viewer may see, less called-off follow-ups and everything below them. That goes for everyone, even if a scientist could guess why hers has gone. One whose parent she may not see branches from the nearest question above that she may. A top question only links to its tree if she'd see a follow-up in it.
- Calling a question off doesn't stop the follow-ups below it, which still run and can be given their own, but never have overall odds. A called-off top question stays in its tree.
- A new round starts with no follow-ups. Where an outcome is unchanged, by the rule for "was" odds, and its follow-up in the last round has closed with odds, "Add a follow-up" drafts a new round of that one, with its wording and panel. Its "was" figures are pooled odds. If that one closes while she's wording another, hers becomes its new round, in her words.
