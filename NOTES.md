# Notes

README.md has the limits that could hurt a diner, which aren't repeated here.

## Rules that always hold
A final order:
1. It never costs more than the budget, or charges a diner more than her limit, with the dinner's tax, tip and delivery included.
2. Everyone at the table gets as many portions as she asked for.
3. Nobody is served a dish that she didn't accept, one that's left out, or one that lists an ingredient that she avoids, however its letters are encoded.
4. No portion is promised twice.
5. Each share is what the billing rule below gives, to the cent. The shares add up to the total, and none is negative.
6. The host can't finalize from a screen that misses anyone's latest change. The order that becomes final is the one that they were shown.
7. Nothing about it changes, apart from who has paid, unless the host reopens the dinner.
8. If it turns out to have something that its eater avoids, she and the host are both told, whatever is deleted afterwards, and nobody else is.

A diner's choices:

9. Her accepting a dish that has a warning counts only if her screen showed each lookalike that the warning names, or if a release from before this rule saved it.
10. If the usual order fits, it's the one used. Saving money never leaves anyone hungry or changes her answers.
11. "Same as last time" brings over only her own choices, only when she presses it, and changes no other dinner. One press never drops something that she avoids, or swaps an answer that she gave here for an old one.

Who may see and do what:

12. Anyone can create an account, enter restaurants and host dinners. A visitor sees only the sign-in page.
13. A restaurant is seen and changed only by the person who entered it. A warning about a final order tells a diner only its dish and its ingredients.
14. A dinner is seen only by its host and the people at its table. They all see its menu, its budget, everyone's appetite, who eats what and what they owe. What someone avoids, and her limit, are for her and the host alone. Which dishes were passed up for her is for her alone.
15. Someone who is signed in and has the invitation link sees the dinner's name, day, host, restaurant, budget, fees and head count, and can take a seat while it's open.
16. Nobody can state another person's appetite, her limit or what she avoids, or accept a dish for her. That includes the host.
17. Only the host changes a dinner's terms or menu, removes someone else, finalizes, reopens, cancels or records a payment.
18. Staff and admins manage accounts. That shows them nobody's restaurants or dinners.

What the page promises:

19. On a control that can be set back and forth, the last press is what's saved. If it can't be saved, whoever pressed it is told.
20. Whatever a diner types to avoid is either saved, or she's told that it isn't. A saved name that she edits stays saved until its replacement is, or she removes it.
21. No two diners at a table are shown under the same name, and each has the same name on everyone's screen.

## Other rules
### The order and the bill
- After any change these orders are tried afresh, and the first that fits is used: the usual one, up to ten trimmed ones, and the best-value one. If none fits, the one shown has the fewest diners over their limits, then the lowest total, and then was tried first. Someone who has accepted nothing doesn't affect that.
- The usual order follows the brief's rule. If two dishes would fill as many portions, the cheaper is added. Next it's the one that has been added less often, and then the first on the menu.
- A trimmed order follows the same rule, after more dishes are passed up. A passed-up dish counts as one that she didn't accept, in that and later trimmed orders. She can pass up a dish only if she accepts an offered one with a lower rate, which isn't ruled out for her. A dish's rate is its price divided by its portions, unrounded.
- Going by the order just tried, everyone who's over her limit passes up the highest-rate dish that she's served, if she can. If nobody did, everyone who can passes up the highest-rate ordered dish that one of its eaters can. If there's no such dish, trimming stops. Between equal rates, it's the first on the menu.
- The best-value order has nothing passed up, and repeatedly adds the dish that costs least for each unmet portion that it would fill. A tie goes to the one that fills more, then to the one added less often, and then to the first on the menu.
- While a dinner is open, everyone sees which kind its order is and why, and each diner sees what was passed up for her in that order. A final order shows neither.
- A dish's portions go first to whoever accepts the fewest of the offered dishes, then to the hungriest, and then to whoever sat down first. A left-out dish doesn't count. Nobody is promised more than she asked for, and the rest are shown as spare.
- A dish's eaters pay for it by their portions, spare ones included. Tax and tip are one whole percentage of the food, rounded to the nearest cent, and follow what each person's food cost. Delivery is split evenly. Odd cents go to the shares that were rounded down the most, and then to whoever sat down first.
- A diner's limit is from $1 to $100,000. She starts with none, can change or clear it while the dinner is open, and loses it with her seat.
- A diner who's over her limit is told by how much, and that accepting cheaper dishes may help. The host is told who is over, and by how much. Other diners are told only that someone is, in the same words whoever and however many it is. One who's over herself isn't told whether anyone else is.
- The order can't be finalized while the table is empty, or while someone at it has accepted nothing that's offered.

### Ingredients
- A name that she avoids rules out each dish with an ingredient that has it in whole words. "peanuts" rules out "Peanut sauce", and "milk" rules out "coconut milk", but "egg" doesn't rule out "eggplant".
  - Case, accents, regular plurals (-s, -es, -ies and -ves) and a final e are ignored, so "loaves" rules out "rye loaf", and "gelatin" rules out "gelatine".
  - So is encoding. Names that Unicode counts as equivalent (NFKC), such as ｴﾋﾞ and エビ, are the same, and so is an emoji with or without U+FE0F.
  - Anything but a letter or a digit ends a word, as in "rice•egg". A sign that stands for letters or digits, such as ™, ¹ or Ⓥ, is read as those too. So "peanuts" rules out both "peanuts™" and "ⓟⓔⓐⓝⓤⓣⓢ", but only warns of "peanutsTM".
  - A name with no words, such as an emoji, is looked for whole. In Chinese, Japanese, Thai, Lao, Khmer and Burmese, which have no spaces, a name is found inside a longer one, so 花生 rules out 花生酱.
- An ingredient is a lookalike if it and something that she avoids are inside one another. A dish that has one is offered with a warning. Case, accents, encoding, spaces and plurals in -s, -es and -ies are ignored, but plurals in -ves aren't. So "berries" warns of "strawberry", and "loaves" doesn't warn of "meatloaf".
- Avoiding a name takes back her answers to the dishes that it rules out. It also takes back her acceptance, but not her refusal, of each other dish with a lookalike of it, even one that's left out. None of those comes back if she stops avoiding it.
- A name is saved and shown as it was typed. One that's already on her list in another case isn't added, and one that's there in another encoding is. Neither takes back an acceptance.
- Enter saves what was typed, and a suggestion has to be picked. "，", "、" and "،" end a name just as "," does, outside double quotes.
- A name that's too long, or one too many, stays in its field with the reason, and a dish isn't saved until that's dealt with.
  - A name to avoid also stays if the network loses it or a reload interrupts it. It's quoted with the reason on her plate and on the order, even a final one, until she fixes, saves or removes it. Her next change to the list also sends each such name that fits by then.
  - Meanwhile "I'm done choosing" is refused. The name is kept only in that browser, until she signs out.

### "Same as last time"
- One press adds what she avoided last time, brings over her answers to the dishes that she hasn't answered here, and tells her how many came over.
  - Last time is the final dinner with the latest day, among those from the same restaurant at which she has a seat, even if that day is after this dinner's. Between two on one day, it's the one that's higher in her list of dinners. Another restaurant with the same name doesn't count. If there's one, her plate in an open dinner has the button, with its name and day.
  - An old refusal comes over even if its dish has changed or is ruled out. An old acceptance doesn't if the dish has changed in any way, even just in price, is now ruled out for her, or has a lookalike of a name that she didn't avoid then, apart from its case or encoding. It doesn't matter whether a dish is left out, then or now.
  - The names that a press adds take back answers just as if she'd typed them. That press leaves those dishes unanswered, and a later one treats them like any other.
  - It's refused, and changes nothing, if she'd avoid more than 30 ingredients, or if last time is no longer the dinner that her screen named.

### Menus
- A menu's changes reach its open dinners at once, and a final one when it's reopened. A dish that has changed in any way has to be accepted again.
- If a dish in a final order now lists something that its eater avoids, or a lookalike that it didn't list when she accepted it, she and the host are warned at the top of that dinner's screen. The warning has the name that the dish was ordered by. A lookalike that has only changed its case or encoding isn't new. A warning goes only when another correction ends it, or the dinner is reopened.
- A dish that's deleted and entered again is a new dish, even under the same name. It doesn't end a warning about the old one.
- A dish that the host leaves out isn't offered or ordered. Its answers are kept in case it's brought back.
- A half-entered new dish is kept on the host's device until it's added.

### Dinners and their tables
- Diners with the same name are numbered in the order that they sat down, as "Sam #1" and "sam #2", wherever the dinner names them, and a diner's own seat, portions and share are marked "(you)". A number is skipped if that's another diner's real name. Case, spacing, encoding, invisible characters and a typed "(you)" don't make two names different. The numbers follow who is at the table now. A host who isn't eating has none, and nor does the host on an invitation, for someone who hasn't sat down.
- "I'm done choosing" is only a signal. The host is told who hasn't pressed it, and may finalize anyway.
- A dinner can't be reopened while anyone is ticked as having paid, and only an open one can be canceled. A restaurant can't be deleted while an open dinner uses it. If it's deleted after that, a reopened dinner gets the menu as it last stood, which can't be edited.
- A dinner can't be set for a day that's over in every time zone. Nothing happens when its day passes.

### Sizes
- A table seats 30, and an appetite is 1 to 10 portions. A menu has up to 100 dishes with different names, each of 1 to 50 portions and up to $1,000. A list of ingredients has up to 30. All money is in dollars.
- An account's restaurants and the dinners that it hosts can take about 40 MB, which is over 500 dinners with 100 ordinary dishes each. Past that, nothing that would add to them is saved. Diners' choices don't count. A full account can still delete things, but a deleted dish or restaurant keeps its room while a final dinner needs its later changes. Reopening a dinner whose restaurant is deleted keeps an extra 1 MB, so that a full account can still cancel it.
