# Dinner for the Whole Table

A group takeout planner, written in Stet. A host enters a restaurant's menu, opens a dinner with a budget, and sends friends a link. Each says how hungry she is, what she avoids and the most she'll pay, and accepts or refuses the dishes that remain. If she has eaten from that restaurant before, "Same as last time" brings over what she avoided and her answers. One shared order builds itself on everyone's screen, with who eats what and what they owe. The host finalizes it, places it, and ticks people off as they pay.

    stet run --watch    # serves it at http://127.0.0.1:8081, and prints the code to sign up with
    stet prove --thorough && stet test --thorough --scripts

It needs no settings or data, and has a sample menu to try. Running and testing it need Node 22.15 or later, and some tests use Chromium. [NOTES.md](NOTES.md) has the open questions and the rules in full.

**The app goes by the names that people type, and knows no families of ingredients or other spellings.** Avoiding "shellfish" doesn't rule out "shrimp", or bring a warning on that dish, and "chili" doesn't find "chilli". A lookalike, such as "buttermilk" for "milk", brings a warning but doesn't rule the dish out. So read a dish's ingredients before you accept it.

If the usual order is over the budget or someone's limit, the app tries up to ten trimmed orders, which pass up pricier dishes, and then a best-value one. **The search can miss an order that fits,** since it tries only those twelve. Leaving a dish out by hand may then find one.

**Other diners might guess who has a limit, and roughly what it is.** They're never sent it, or told who is over one, but they see who eats what and what they owe, and can watch that change.

## What's proved
**The proofs start from what reaches the server.** The page is only tested. They also go by a dinner's own copy of the menu. That the host's edits reach that copy is only tested.

No call to the server can break one of these, and each is checked on every save too:
- A final order fits the budget and charges nobody more than her limit, with the dinner's tax, tip and delivery. Its shares add up to the cent, and none is negative.
- It gives every diner as many portions as she asked for, only of dishes that she accepted. It has no left-out dish, and promises no portion twice.
- When it's made final, it serves nobody a dish that lists something that she avoids. The ingredient has to contain the whole of her name for it, word for word, apart from regular plurals. So "peanuts" covers "peanut sauce", but "peanut oil" doesn't. In a script without spaces, her name can be anywhere inside it. Either may be in any encoding that Unicode counts as equivalent. A name with no words, such as an emoji, is only tested.
- Nobody chooses for someone else or changes her limit. The host can only remove her, or cause her answers to be taken back. Nobody gets a second seat.
- A dish that changes has to be accepted again.
- After any change to a dinner, a screen from before it counts as out of date for finalizing.
- While a dinner stays final, only the record of who has paid changes. It isn't reopened while anyone is ticked as having paid.
- Only its host changes a dinner's terms, menu, final order or payments, or cancels it. Only its owner changes a restaurant.

The rest are proved of today's calls, and wouldn't cover another that's added.

Finalizing and the order:
- The host can finalize an open dinner exactly when their screen is up to date and is sent no obstacle. That means that someone is at the table, everyone is fed, and the order fits the budget and every limit.
- The order that becomes final is the one that their screen was sent. Finalizing changes nobody's answers.
- If the usual order fits, it's the one used.
- An order is built one dish at a time. The usual order adds one that fills the most unmet portions, and the best-value order one that costs least for each that it fills. A trimmed order is built as the usual one is, from only some of each diner's acceptances.
- A dish's portions go first to whoever accepts the fewest offered dishes.
- Anyone who accepts an offered dish that isn't ruled out for her is fully fed, whichever order is used.
- Each person's food, tax and tip, and delivery follow the billing rules in NOTES.md, and those are the amounts that are sent. Nobody pays for food if she's served none. Who gets the odd cents is only tested.

A diner's choices:
- Her appetite, her limit, her answers and what she adds to avoid are saved as they were sent, apart from a repeated name that differs only in case.
- Saving one of those, or pressing "I'm done choosing", drops nothing that she avoids unless she removes it, and keeps her limit unless she changes it. It isn't proved that using the invitation again keeps her choices.
- Accept and Refuse only work on a dish as it now is, and Accept only if the page says that it showed each of the dish's lookalikes.
- Adding a new name to avoid takes back her acceptance of each dish with a lookalike of it. Which names look alike, and which aren't new since she has them in another case or encoding, is only tested.

One press of "Same as last time":
- It changes only what she avoids and her answers, and only at this dinner.
- It adds what she avoided last time, and drops nothing that she avoids. Which dinner was last time is only tested.
- Each dish that she hasn't answered gets her own answer from last time. But an acceptance doesn't come over if the dish has changed, is ruled out for her, or has a lookalike of a name that she didn't avoid then.
- It doesn't swap an answer that she has here for an old one. **It can take one back, though, and a second press can then bring the old one.** It takes back her acceptance of each dish with a lookalike of a new name that it adds. That it keeps the answers that it should is only tested.

Who is told what:
- If a dish in a final order turns out to list something that its eater avoids, she and the host are each sent a warning that names the dish and the ingredient. No other diner is sent it. Finding what the dish last listed is only tested.
- Only the host and the people at the table are sent a dinner's order. Its list of seats tells nobody but the host what someone else avoids, or her limit.
- No two seats are sent under the same name, even ignoring case, spacing and encoding, and each diner's share has her seat's name. A name that nobody else at the table has is left as it is. Which names count as the same, which numbers they get, and the names in the rest of the screen are only tested. Letters from different alphabets that look alike aren't caught.

The proofs don't rule out a call that crashes or never ends, and they take Stet's libraries, store and sign-in on trust. They say nothing of an order that an earlier release made final.

## What's only tested
- That a menu's change reaches its open dinners, and that a restaurant isn't deleted under one. Both are also checked whenever a restaurant is saved. That reopening brings in the latest menu, even a deleted restaurant's, is only tested.
- That deleting a dish or a restaurant loses no correction to a final order, which is also checked on every save.
- That case and accents are ignored, which encodings are equivalent, and which characters are letters or belong to which script, all of which come from Stet's libraries. That the matching doesn't rule out too much, as "egg" would "eggplant". The app knows only what the host typed.
- That the page sends what was typed, split at any of the four commas, and that valid calls other than finalizing are accepted.
- That a name to avoid is either saved or quoted to her, which drawn sessions check through reloads and outages. That each control's last press is saved, or said to be lost, on five kinds of network.
- The warnings about a lookalike, on her plate or in a final order. That nobody is warned without cause, or told more of the later menu, and that no more of her answers are taken back than should be. Drawn evenings compare these with plain models.
- That "Same as last time" takes back no more of her answers than typing its names would, repeats no name, and tells her the right count. Those are compared with a plain model. That it's refused for a dinner that's no longer last time.
- That an account stays within its quota, which is also checked on every save.
- Which dishes are passed up, and which order is used when the usual one doesn't fit. Those are compared with a plain model. That each diner is shown only what was passed up for her, and what each person is told when a share is over a limit.
- The other tie-breaks, which are compared with a plain model. Each share's odd cents are compared with one too, up to the largest table and menu.
- The rest of who can see what. Restaurants and dinners are private rows, which a query can only read through src/access.stet. Tests try the routes as a stranger, and check that no reply tells staff what's on a menu, or other diners what someone avoids or her limit, though they could guess it from what she eats.
- How an order is turned into each dish's cost and who eats what, and everything on the page, including that it sends the revision and the lookalikes that it showed.
- Races, lost replies and restarts. Scripts run a full table, a full menu and a full account through the built server, and check that the largest dinner's screen takes under half a second with all twelve orders tried.

## Reading the code
In src/, start with dinner.stet, search.stet, trimming.stet, planner.stet and billing.stet. promises.stet and dinner_rules.stet have the rules that state.stet applies to every save, and access.stet says who may do what. warnings.stet finds whom a correction puts at risk, namesakes.stet numbers diners who share a name, and diner.stet ends with what "Same as last time" brings over. match_spec.stet, plan_spec.stet, bill_spec.stet, stated_needs.stet and shown_order.stet say what the matching, the planner, the billing, a diner's calls and finalizing have to do. The page starts in site/src/app.stet, and its avoid_list.stet keeps what she avoids until it's saved.

The page uses Stet's look, data_table, dialog, tabs, toasts, MultiSelect, avatars and icons. It leaves out menus, since no screen's header has more than three actions, and those fit on a phone.

## Putting it online
Stet's pages are experimental, and `stet doc KNOWN.pages` lists their known bugs.

For a hosting service, run `stet release --verify --target x86_64-linux-gnu` and then `stet deploy docker`, which adds a Dockerfile and out/backup. Ship everything in out/, and give it these settings. `stet doc DEPLOY BACKUPS` has the rest.
- HOST=0.0.0.0 serves other machines, and PORT is 8080 by default. HOSTS lists the names that people call it by, separated by commas, such as notes.example.com or a router's nas.lan or nas.fritz.box. The server refuses any other, apart from an address or a local name such as localhost.
- STET_BEHIND_PROXY=https says that a proxy in front of it handles TLS. With no proxy, as on a local network, set it to `none`. Passwords and cookies then travel unencrypted.
- DATA is the folder that it saves in, which has to be on a disk that lasts. After the first start, set DATA_THERE=1, so that it won't start empty if that disk is missing. Back it up with `out/backup --from FOLDER --to NEW_FOLDER`, and never with cp.
- ADMIN_EMAIL and ADMIN_PASSWORD add an admin. Use an address that's yours, since its mail can reset the password. If no admin can sign in, a new address adds another.
- SMTP is the mail relay's HOST:PORT, and SMTP_LOGIN is user:password@HOST if it needs a login. MAIL_FROM is the sender's address, and SITE_URL is where a mail's links lead. Nobody can sign up without mail, so to try a built server on your own machine, set SMTP=log.

**Anyone can join, which is a risk on a public server.** Each account can store 40 MB, all of it held in memory, and nothing limits the number of accounts, so a stranger could fill the server. A menu that's made to be slow can also hold up other people's saves by several seconds, again and again. To have people join by invitation only, set `anyone_may_join` to false in share/joining.stet.

Staff can invite members and disable them. Admins give roles, and can demote or disable each other.
