# Notes

## Open questions
- Should "peanuts" rule out "peanutsTM", which Unicode counts as the same as "peanuts™"? It only warns of it. Giving the two one answer would mean either dropping whole-word matching, or serving her "peanuts™", which rule 3 forbids.
- Should the host be told that a diner has a name to avoid that isn't saved? Only she is, so the host can finalize without it, and may still see her as done from before.

## Rules that always hold
A final order:
1. It fits: it never costs more than the budget, or charges a diner more than her limit, with the dinner's tax, tip and delivery included.
2. Everyone at the table gets as many portions as she asked for.
3. Nobody is served a dish that she didn't accept, one that's left out, or one that lists an ingredient that she avoids, however its letters are encoded.
4. No portion is promised twice.
5. Each share is what the billing rules below give, to the cent. The shares add up to the total, and none is negative.
6. The host can't finalize from a screen that misses anyone's latest change. The order that becomes final is the one that they were shown.
7. Nothing about it changes, apart from who has paid, unless the host reopens the dinner.
8. If it turns out to have something that its eater avoids, she and the host are both told, whatever is deleted afterwards, and nobody else is.

A diner's choices:

9. Her accepting a dish that has a warning counts only if she was shown that warning. An acceptance that an earlier release saved still stands.
10. If the usual order fits, it's the one used. Saving money never leaves anyone hungry or changes her answers.
11. One press of "Same as last time" never drops something that she avoids, or swaps an answer that she gave here for an old one. If it takes an answer back, a second press may bring the old one.
12. It brings over only her own choices, and only when she presses it. Last time's dinner doesn't change.

Who may see and do what:

13. Anyone can create an account, enter restaurants and host dinners. A visitor sees only the sign-in page.
14. A restaurant is seen and changed only by the person who entered it. A warning about a final order tells a diner only its dish and its ingredients.
15. A dinner is seen only by its host and the people at its table. They all see its menu, its budget, everyone's appetite, who eats what and what they owe. What someone avoids, and her limit, are for her and the host alone. Which dishes were passed up for her is for her alone.
16. Someone who is signed in and has the invitation link sees the dinner's name, day, host, restaurant, budget, fees and head count, and can take a seat while it's open.
17. Nobody can state another person's appetite, her limit or what she avoids, or accept a dish for her. That includes the host.
18. Only the host changes a dinner's terms or menu, removes someone else, finalizes, reopens, cancels or records a payment.
19. Staff and admins manage accounts. That shows them nobody's restaurants or dinners.

What the page promises:

20. On a control that can be set back and forth, the last press is what's saved. If it can't be saved, whoever pressed it is told.
21. Whatever a diner types to avoid is either saved, or she's told that it isn't. A saved name that she edits stays saved until its replacement is, or she removes it.
22. No two diners at a table are shown under the same name, and each has the same name on everyone's screen.

## Other rules
- A diner's limit is from $1 to $100,000. She starts with none, can change or clear it while the dinner is open, and loses it with her seat.
- After any change these orders are tried afresh, and the first that fits is used: the usual one, up to ten trimmed ones, and the best-value one. If none fits, the one shown has the fewest diners over their limits, then the lowest total, and then was tried first. Someone who has accepted nothing doesn't affect that.
- The usual order follows the brief's rule. If two dishes would fill as many portions, the cheaper is added. Next it's the one that has been added less often, and then the first on the menu.
- A trimmed order follows the same rule, after more dishes are passed up. A passed-up dish counts as one that she didn't accept, in that and later trimmed orders. A dish's rate is its price divided by its portions, unrounded. She can pass up a dish only if she accepts an offered one with a lower rate, which isn't ruled out for her.
- Going by the order just tried, everyone who's over her limit passes up the highest-rate dish that she's served, if she can. If nobody did, everyone who can passes up the highest-rate ordered dish that one of its eaters can. If there's no such dish, trimming stops. Between equal rates, it's the first on the menu.
- The best-value order has nothing passed up, and repeatedly adds the dish that costs least for each unmet portion that it would fill. A tie goes to the one that fills more, then to the one added less often, and then to the first on the menu.
- While a dinner is open, everyone sees which kind its order is and why, and each diner sees what was passed up for her in that order. A final order shows neither.
- A diner who's over her limit is told by how much, and that accepting cheaper dishes may help. The host is told who is over, and by how much. Other diners are told only that someone is, in the same words whoever and however many it is. One who's over herself isn't told whether anyone else is.
- A dish's portions go first to whoever accepts the fewest of the offered dishes, then to the hungriest, and then to whoever sat down first. A left-out dish doesn't count. Nobody is promised more than she asked for, and the rest are shown as spare.
- A dish's eaters pay for it by their portions, spare ones included. Tax and tip are one whole percentage of the food, rounded to the nearest cent, and follow what each person's food cost. Delivery is split evenly. Odd cents go to the shares that were rounded down the most, and then to whoever sat down first.
- A dish that someone hasn't answered isn't served to her. Until she accepts one, the order can't be finalized, unless the host removes her. Nor can an empty table's.
- Diners with the same name are numbered in the order that they sat down, as "Sam #1" and "sam #2", wherever the dinner names them. A number is skipped if that's another diner's real name. Case, spacing, encoding, invisible characters and a typed "(you)" don't make two names different. The numbers follow who is at the table now. A host who isn't eating has none, and nor does the host on an invitation, for someone who hasn't sat down.
- A diner's own seat, portions and share are marked "(you)".
- "I'm done choosing" is only a signal. The host is told who hasn't pressed it, and may finalize anyway.
- Ingredients match by whole words, ignoring case, accents and regular plurals. "peanuts" rules out "Peanut sauce", and "milk" rules out "coconut milk", but "egg" doesn't rule out "eggplant". Anything but a letter or a digit ends a word, as in "rice•egg". A final e is ignored too, so "gelatin" rules out "gelatine". A name with no words, such as an emoji, is looked for whole. In Chinese, Japanese, Thai, Lao, Khmer and Burmese, which have no spaces, a name is found inside a longer one, so 花生 rules out 花生酱.
- Names that Unicode counts as equivalent (NFKC), such as ｴﾋﾞ and エビ, are the same name in ruling out, lookalikes and warnings. So is an emoji with or without U+FE0F. Each is saved and shown as it was typed, so her list can have both.
- A sign that stands for letters or digits, such as ™, ¹ or Ⓥ, is read both as those and as the end of a word. So "peanuts" rules out both "ⓟⓔⓐⓝⓤⓣⓢ" and "peanuts™".
- An ingredient is a lookalike if it and something that she avoids are inside one another, ignoring spaces and plurals. A dish that has one is offered with a warning, and isn't ruled out. Accepting it is refused if her screen lacked any lookalike that the warning now names.
- Enter saves an ingredient as it was typed, and a suggestion has to be picked. One that's too long, or one too many, stays in its field with the reason, and a dish isn't saved until that's dealt with.
- A name to avoid that's too long, one too many, lost by the network or interrupted by a reload stays in her field. It's quoted with the reason on her plate and on the order, even a final one, until she fixes, saves or removes it. Her next change to the list also sends each such name that fits by then.
- Meanwhile "I'm done choosing" is refused, but an earlier press of it stands. Such names are kept only in that browser, until she signs out, so the host isn't told of them and can still finalize.
- In a list of ingredients, "，", "、" and "،" end a name just as "," does, outside double quotes. A name that was saved with one stays as it is until it's edited.
- A half-entered new dish is kept on the host's device until it's added.
- Avoiding an ingredient takes back her answers to the dishes that have it. It also takes back her acceptance, but not her refusal, of each other dish with a lookalike of it, even one that's left out. None of those comes back if she stops avoiding it. Typing a name that's already on her list, in any case or encoding, takes back no acceptance.
- Last time is the final dinner with the latest day, among those from the same restaurant at which she has a seat, even if that day is after this dinner's. Between two on one day, it's the one that's higher in her list of dinners. Another restaurant with the same name doesn't count. If there's one, her plate in an open dinner has "Same as last time", with its name and day.
- One press adds what she avoided then, brings over her answers to the dishes that she hasn't answered here, and tells her how many came over. That includes a dish that's left out, then or now. It leaves her appetite, her limit and "I'm done choosing" alone. It's refused, and changes nothing, if she'd avoid more than 30 ingredients, or if last time is no longer the dinner that her screen named.
- An old refusal comes over even if its dish has changed or is ruled out. An old acceptance doesn't if the dish has changed in any way, even just in price, is now ruled out for her, or has a lookalike of a name that she didn't avoid then, apart from its case or encoding (rules 3 and 9).
- The names that a press adds take back answers just as if she'd typed them. That press leaves those dishes unanswered, and a later one treats them like any other unanswered dish.
- A menu's changes reach its open dinners at once, and a final one when it's reopened. A dish that has changed in any way has to be accepted again.
- A dish that's deleted and entered again is a new dish, even under the same name. It doesn't end a warning about the old one, and its ingredients don't bring one. A host has to edit a dish for its eaters to be warned.
- A correction doesn't reopen a final dinner. If a dish that someone is served now lists something that she avoids, or a lookalike that it didn't list when she accepted it, she and the host are warned at the top of that dinner's screen. The warning has the name that the dish was ordered by. A lookalike that has only changed its case or encoding isn't new. A warning goes only when another correction ends it, or the dinner is reopened.
- A dish that the host leaves out isn't offered or ordered. Its answers are kept in case it's brought back.
- A dinner can't be reopened while anyone is ticked as having paid, and only an open one can be canceled. A restaurant can't be deleted while an open dinner uses it. If it's deleted after that, a reopened dinner gets the menu as it last stood, which can't be edited.
- Removing someone doesn't replace the link, so they can come back by it until the host does.
- A dinner can't be set for a day that's over in every time zone. Nothing happens when its day passes.
- A table seats 30, and an appetite is 1 to 10 portions. A menu has up to 100 dishes with different names, each of 1 to 50 portions and up to $1,000. A list of ingredients has up to 30. All money is in dollars.
- An account's restaurants and the dinners that it hosts can take about 40 MB, which is over 500 dinners with 100 ordinary dishes each. Past that, nothing that would add to them is saved. Diners' choices don't count. A full account can still delete things, but a deleted dish or restaurant keeps its room while a final dinner needs its later changes. Reopening a dinner whose restaurant is deleted keeps an extra 1 MB, so that a full account can still cancel it.
