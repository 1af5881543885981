# Dinner for the Whole Table

A group takeout planner, written in Stet. A host enters a restaurant's menu, opens a dinner with a budget, and sends friends a link. Each says how hungry she is, what she avoids and the most she'll pay, and accepts or refuses the dishes that remain. If she has eaten from that restaurant before, "Same as last time" brings over what she avoided and her answers. One shared order builds itself on everyone's screen, with who eats what and what they owe. The host finalizes it, places it, and ticks people off as they pay.

    stet run --watch    # serves it at http://127.0.0.1:8081, and prints the code to sign up with
    stet prove --thorough && stet test --thorough --scripts

It needs no settings or data, and has a sample menu to try. Running and testing it need Node 22.15 or later, and some tests use Chromium. [NOTES.md](NOTES.md) has the open questions and the rules in full.

**The app goes by the names that people type, and knows no families of ingredients or other spellings.** Avoiding "shellfish" doesn't rule out "shrimp", or bring a warning on that dish, and "chili" doesn't find "chilli". A lookalike, such as "buttermilk" for "milk", brings a warning but doesn't rule the dish out. So read a dish's ingredients before you accept it.

If the usual order is over the budget or someone's limit, the app tries up to ten trimmed orders, which pass up pricier dishes, and then a best-value one. **The search can miss an order that fits,** since it tries only those twelve. Leaving a dish out by hand may then find one.

**Other diners might guess who has a limit, and roughly what it is.** They're never sent it, or told who is over one, but they see who eats what and what they owe, and can watch that change.

## What's proved
No call to the server can break one of these, and each is checked on every save too:
- An order that's made final fits the budget and charges nobody more than her limit, with the dinner's own tax, tip and delivery. It gives every diner as many portions as she asked for, serves her only dishes that she accepted, has no left-out dish, and promises no portion twice. Its shares add up to the cent, and none is negative.
- It serves nobody a dish that then lists an ingredient that she avoids, in the same whole words or their regular plurals, or inside a name in a script without spaces. src/naming.stet says what that means, apart from the code that does the matching.
- Nobody chooses for someone else or changes her limit, and nobody gets a second seat.
- A dish that changes on a dinner's menu has to be accepted again.
- Every change to a dinner raises its revision.
- While a dinner stays final, only its payments change. It isn't reopened while it has one.
- Only its host changes a dinner's terms, menu, final order or payments, or cancels it. Only its owner changes a restaurant.

These are proved of today's calls, and wouldn't cover another that's added:
- Finalizing succeeds just when the host of an open dinner sends its latest revision, someone is at the table, everyone is fed and the order fits the budget and every limit. That's just when the host is sent no obstacle, and the order that's then final is the one that they were sent with that revision.
- If the usual order fits, it's the one used.
- An order is built one dish at a time. In the usual order, no offered dish could have filled more unmet portions than the one that was added, and in the best-value order none would have cost less for each. Its portions go first to whoever accepts the fewest offered dishes. A trimmed order is built as the usual one is, from only some of each diner's acceptances.
- Anyone who accepts an offered dish that isn't ruled out for her is fully fed, whichever order is used, and finalizing changes nobody's answers. Nobody is charged for food if she's served none.
- Each person's food, tax and tip, and delivery are the parts that the billing rules give her, in the order that's proposed and made final, and those are the amounts that are sent. src/bill_spec.stet says what that means. It leaves dividing an amount by weights to Stet's library, so who gets the odd cents is only tested.
- Apart from what "Same as last time" brings over, a diner can only answer a dish as it now is. She can only accept it if her call names each lookalike that it now has for her. Adding a name to avoid leaves her no acceptance of a dish with a lookalike of that name. Which names look alike is only tested.
- If a dish in a final order last listed something that its eater avoids, she and the host are each sent a warning that names the dish and the ingredient. No other diner is sent it. Finding what a dish last listed is only tested.
- Her appetite, her limit, her answers and what she adds to avoid are saved as they were sent, apart from a repeat that differs only in case. Neither those calls nor "I'm done choosing" drops an ingredient that she didn't remove, and only the one that sets her limit changes it.
- "Same as last time" changes no other dinner, and nothing of hers but what she avoids and her answers. It adds what she avoided at the dinner that her call names, drops nothing that she avoids, and swaps no answer that she has here for an old one. Each dish that she hasn't answered gets her own answer from that dinner, except for an acceptance of a dish that has changed, is ruled out for her, or has a lookalike of a name that she didn't avoid then. No acceptance from here outlasts an added name that its dish has a lookalike of. Which dinner counts as last time is only tested.
- Only the host and the people at the table are sent a dinner's order. Its list of seats tells nobody but the host what someone else avoids, or her limit.

The proofs are about calls that return, and take Stet's store and sign-in on trust. They say nothing of an order that an earlier release made final.

## What's only tested
- That a menu's change reaches its open dinners, and that a restaurant isn't deleted under one. Both are also checked whenever a restaurant is saved. That reopening brings in the latest menu, even a deleted restaurant's, is only tested.
- That deleting a dish or a restaurant loses no correction to a final order, which is also checked on every save.
- That case and accents are ignored, and which characters are letters or belong to which script, all of which come from Stet's libraries. That the matching doesn't rule out too much, as "egg" would "eggplant". The app knows only what the host typed.
- That the page sends what was typed, and that valid calls other than finalizing are accepted.
- The warnings about a lookalike, on her plate or in a final order. That nobody is warned without cause, or told more of the later menu, and that no more of her answers are taken back than should be. Drawn evenings compare these with plain models.
- That "Same as last time" takes back no more of her answers than typing its names would, repeats no name, and tells her the right count. Those are compared with a plain model. That it's refused for a dinner that's no longer last time.
- That an account stays within its quota, which is also checked on every save.
- Which dishes are passed up, and which order is used when the usual one doesn't fit. Those are compared with a plain model. That each diner is shown only what was passed up for her, and what each person is told when a share is over a limit.
- The other tie-breaks, which are compared with a plain model. Each share's odd cents are compared with one too, up to the largest table and menu.
- The rest of who can see what. Restaurants and dinners are private rows, which a query can only read through src/access.stet. Tests try the routes as a stranger, and check that no reply tells staff what's on a menu, or other diners what someone avoids or her limit, though they could guess it from what she eats.
- How an order is turned into each dish's cost and who eats what, and everything on the page, including that it sends the revision and the lookalikes that it showed.
- Races, lost replies and restarts. Scripts run a full table, a full menu and a full account through the built server, and check that the largest dinner's screen takes under half a second with all twelve orders tried.

## Reading the code
In src/, start with dinner.stet, search.stet, trimming.stet, planner.stet and billing.stet. promises.stet and dinner_rules.stet have the rules that state.stet applies to every save, and access.stet says who may do what. warnings.stet finds whom a correction puts at risk, and diner.stet ends with what "Same as last time" brings over. naming.stet, plan_spec.stet, bill_spec.stet, stated_needs.stet and shown_order.stet say what the matching, the planner, the billing, a diner's calls and finalizing have to do. The page starts in site/src/app.stet.

The page uses Stet's look, data_table, dialog, tabs, toasts, MultiSelect, avatars and icons. It leaves out menus, since no screen's header has more than three actions, and those fit on a phone.

## Putting it online
Stet's pages are experimental, and `stet doc KNOWN.pages` lists their known bugs.

For a hosting service, run `stet release --verify --target x86_64-linux-gnu` and then `stet deploy docker`, which adds a Dockerfile and out/backup. Ship everything in out/, and give it these settings. `stet doc DEPLOY BACKUPS` has the rest.
- HOST=0.0.0.0 serves other machines, and PORT is 8080 by default. HOSTS lists the names that people call it by, separated by commas, such as notes.example.com or a router's nas.lan or nas.fritz.box. The server refuses any other, apart from an address or a local name such as localhost.
- STET_BEHIND_PROXY=https says that a proxy in front of it handles TLS. With no proxy, as on a local network, set it to `none`. Passwords and cookies then travel unencrypted.
- DATA is the folder that it saves in, which has to be on a disk that lasts. After the first start, set DATA_THERE=1, so that it won't start empty if that disk is missing. Back it up with `out/backup --from FOLDER --to NEW_FOLDER`, and never with cp.
- ADMIN_EMAIL and ADMIN_PASSWORD add an admin. Use an address that's yours, since its mail can reset the password. If no admin can sign in, a new address adds another.
- SMTP is the mail relay's HOST:PORT, and SMTP_LOGIN is user:password@HOST if it needs a login. MAIL_FROM is the sender's address, and SITE_URL is where a mail's links lead. Nobody can sign up without mail, so to try a built server on your own machine, set SMTP=log.

**Anyone can join, which is a risk on a public server.** Each account can store 40 MB, all of it held in memory, and nothing limits the number of accounts, so a stranger could fill the server. A menu that's made to be slow can also hold up other people's saves by a second or two, again and again. To have people join by invitation only, set `anyone_may_join` to false in share/joining.stet.

Staff can invite members and disable them. Admins give roles, and can demote or disable each other.
