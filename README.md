# Dinner for the Whole Table

This web app plans one takeout order for a group of friends. A host enters a restaurant's menu, opens a dinner with a budget, and sends out a link. Each friend says how hungry she is, what she avoids and the most she'll pay, and accepts or refuses the dishes that remain. The app builds an order that feeds everyone from dishes that they accepted, and shows who eats what and what they owe. The host finalizes it, places it, and ticks people off as they pay.

It's written in Stet. [SPEC.md](SPEC.md) is the owner's brief, and [NOTES.md](NOTES.md) has the rules.

## A first dinner
You need Stet, and Node 22.15 or later. Start the server from this folder:

    stet run --watch

It needs no settings, and saves what you enter in data/. It sends no mail, but prints each message in the terminal, which is where you'll find the codes for signing up.

Ann will host, and Bo will be her guest.

1. Open http://127.0.0.1:8081, and press **Create an account**. Enter `ann@example.com`, the name `Ann` and a password such as `pad-thai-for-two`, and press **Join**.
2. The terminal prints a code, in a line such as `mail:   wss2-wsaw-24x5`. Enter it, and press **Join** again.
3. Press **Host a dinner**, and then **Use a sample menu**. Call the occasion `Movie night`. Enter a budget of `60`, `10` for tax and tip, and a delivery fee of `4`. Choose 3 portions, and press **Open the dinner**.
4. Press **Accept** on Pad thai, and then press **Copy link**.
5. Open that link in a private window, and sign up in the same way as `Bo`, with `bo@example.com`. Leave her appetite at 2 portions, and press **Take a seat**.
6. Type `peanuts` in **Ingredients you avoid**, and press Enter. That rules out Pad thai, Massaman curry and Chicken satay. Press **Accept** on Spring rolls, and then **I'm done choosing**.
7. Back in Ann's window, press **Finalize the order**, and then **Finalize**.

The final order is 1 Pad thai and 1 Spring rolls, for $29.30. Ann's share is $19.05, and Bo's screen says that she owes Ann $10.25. At their next dinner from that restaurant, Bo can press **Same as last time** to bring over what she avoided and her answers.

## Limits that could hurt a diner
**The app goes only by the names that people type, so read a dish's ingredients before you accept it.**
- A dish's own name isn't looked at. If "Peanut noodles" lists only rice, it's offered with no warning to someone who avoids peanuts.
- The app knows no families of ingredients, and no other spellings. "shellfish" doesn't find "shrimp", "chili" doesn't find "chilli", and えび doesn't find エビ.
- Close names are missed too. "goat milk" doesn't find "goat's milk", "sesame seeds" doesn't find "sesame oil", and "peanuts and shrimp", typed as one name, doesn't find "peanut sauce".
- A missed dish has no warning. Her plate says when no dish lists one of her names, but that notice goes as soon as any one dish does.
- A lookalike, such as "buttermilk" for "milk", only brings a warning. A plural in -ves doesn't even do that, so "loaves" misses "meatloaf".
- A safe dish can be ruled out, and then she can't accept it. "gluten" rules out "gluten-free pasta", and "cá" (fish) rules out "cà chua" (tomato).

**What she avoids may not reach the dinner.**
- The host isn't told of a name that she has typed but hasn't saved. Only she is. The host may still see her as done from before, and can finalize without that name.
- Someone who is removed can come back by the link until the host replaces it, and her list of what she avoids is then empty.
- "Same as last time" takes the final dinner with the latest day. So one with a mistyped year, such as 2072, becomes last time, and a press misses what she has avoided since.
- A press can take back an answer without telling her, and a second press can then put her old answer in its place.
- A press trusts that she saw last time's warnings. So it can bring over an acceptance that she gave before the app warned of lookalikes.

**A correction to a dish may not reach her.**
- A final order shows no ingredients, so she can't check them when the food comes.
- A warning about a final order isn't in her list of dinners. She only sees it if she opens that dinner again.
- A dish that's deleted and entered again warns nobody. The host has to edit the dish for its eaters to be warned.
- A full account can't add an allergen to a dish until its host makes room.
- If a dish is edited in two places at once, "Keep mine" doesn't show which ingredients it would drop.

**The order has two limits of its own.**
- The search can miss an order that fits, since it tries at most twelve: the usual one, up to ten that pass up pricier dishes, and a best-value one. Leaving a dish out by hand may then find one.
- Other diners might guess who has a limit, and roughly what it is, by watching who eats what and what they owe. If there are only two at the table, "Someone's share is over a limit" gives her away.

## What's proved, and what's only tested
This command proves the claims and runs the tests, some of which use Chromium:

    stet prove --thorough && stet test --thorough --scripts

A proof covers every input, where a test only tries some. **The proofs start from what reaches the server, so the page is only tested.** They also go by a dinner's own copy of its menu, and it's only tested that the host's edits reach that copy. They don't rule out a call that crashes or never ends, and they take Stet's libraries, store and sign-in on trust. They say nothing of an order that an earlier release made final.

### Rules that no call can break
These are proved of every call to the server, including any that's added later. Each is checked on every save too.
- A final order fits the budget, and charges nobody more than her limit. Both count the dinner's tax, tip and delivery.
- Its shares add up to the cent, and none is negative.
- It gives every diner as many portions as she asked for, and only of dishes that she accepted. It has no left-out dish, and promises no portion twice.
- When it's made final, it serves nobody a dish that lists something that she avoids. "Matching names", below, says exactly what that covers.
- While a dinner stays final, only the record of who has paid changes. It isn't reopened while anyone is ticked as having paid.
- After any change to a dinner, a screen from before it counts as out of date for finalizing.
- A dish that changes has to be accepted again.
- Nobody chooses for someone else, or changes her limit. The host can only remove her, or cause her answers to be taken back. Nobody gets a second seat.
- Only its host changes a dinner's terms, menu, final order or payments, or cancels it. Only its owner changes a restaurant.

The proofs in the sections below are about today's calls, and wouldn't cover another that's added. Where something is "compared with a plain model", the tests work out the answer in a second, simpler way, on many drawn inputs.

### Matching names
It's proved that an ingredient is found if it contains the whole of her name for it, word for word, apart from regular plurals. So "peanuts" covers "peanut sauce", but "peanut oil" doesn't. In a script without spaces, her name can be anywhere inside the ingredient. Either one may be in any encoding that Unicode counts as equivalent.

These are only tested:
- The matching doesn't rule out too much, as it would if "egg" found "eggplant".
- A name with no words, such as an emoji, is found.
- Case and accents are ignored. That comes from Stet's libraries, as does which encodings are equivalent, and which characters are letters or belong to which script.
- The right names count as lookalikes, and the right ones count as a name that she already has in another case or encoding.

### The order and the bill
These are proved:
- The host can finalize an open dinner exactly when their screen is up to date and is sent no obstacle. That means that someone is at the table, everyone is fed, and the order fits the budget and every limit.
- The order that becomes final is the one that their screen was sent. Finalizing changes nobody's answers.
- If the usual order fits, it's the one used.
- An order is built one dish at a time. The usual order adds a dish that fills the most unmet portions, and the best-value order adds one that costs least for each portion that it fills. A trimmed order is built as the usual one is, from only some of each diner's acceptances.
- A dish's portions go first to whoever accepts the fewest offered dishes.
- Anyone who accepts an offered dish that isn't ruled out for her is fully fed, whichever order is used.
- Each person's food, tax and tip, and delivery follow the billing rule in NOTES.md, and those are the amounts that are sent. Nobody pays for food if she's served none.

These are only tested:
- Which dishes are passed up, which order is used when the usual one doesn't fit, and how other ties are broken are all compared with plain models.
- So is who gets the odd cents, up to the largest table and menu.
- An order is turned correctly into each dish's cost, and into who eats what.

### A diner's choices
These are proved:
- Her appetite, her limit, her answers and what she adds to avoid are saved as they were sent. The one exception is a repeated name that differs only in case.
- Saving one of those, or pressing "I'm done choosing", drops nothing that she avoids unless she removes it, and keeps her limit unless she changes it. The same isn't proved of using the invitation again.
- Accept and Refuse only work on a dish as it now is. Accept only works if the page says that it showed each of the dish's lookalikes.
- Adding a new name to avoid takes back her acceptance of each dish with a lookalike of it.

It's only tested that no more of her answers are taken back than should be, and that her plate has the right warnings. Both are compared with a plain model.

### "Same as last time"
These are proved of one press:
- It changes only what she avoids and her answers, and only at this dinner.
- It adds what she avoided last time, and drops nothing that she avoids.
- Each dish that she hasn't answered gets her own answer from last time. But an acceptance doesn't come over if the dish has changed, is ruled out for her, or has a lookalike of a name that she didn't avoid then.
- It doesn't swap an answer that she has here for an old one, though it can take one back. It takes back her acceptance of each dish with a lookalike of a new name that it adds.

These are only tested:
- The right dinner counts as last time, and a press that names another is refused.
- A press takes back no more answers than typing its names would, repeats no name, and tells her the right count. Those are compared with a plain model.

### Who is told what
These are proved:
- If a dish in a final order turns out to list something that its eater avoids, she and the host are each sent a warning that names the dish and the ingredient. No other diner is sent it.
- Only the host and the people at the table are sent a dinner's order. Its list of seats tells nobody but the host what someone else avoids, or her limit.
- No two seats are sent under the same name, even ignoring case, spacing and encoding, and each diner's share has her seat's name. A name that nobody else at the table has is left as it is.

These are only tested:
- A warning goes by what the dish last listed, and also names a new lookalike. Nobody is warned without cause, or told more of the later menu. Drawn evenings compare the warnings with a plain model.
- The right diners count as having the same name, they get the right numbers, and the rest of the screen uses those. Letters from different alphabets that look alike aren't caught.
- Each diner is shown only what was passed up for her, and each person is told the right thing when a share is over a limit.
- Nobody sees anything else that they shouldn't. Restaurants and dinners are private rows, which a query can only read through src/access.stet. Tests try the routes as a stranger, and check that no reply tells staff what's on a menu, or tells other diners what someone avoids or her limit.

### Menus, storage and the page
Nothing here is proved. These three rules are tested, and also checked as each change is saved:
- A change to a menu reaches its open dinners, and a restaurant isn't deleted while one uses it.
- Deleting a dish or a restaurant loses no correction to a final order.
- An account stays within its quota.

These are only tested:
- Reopening a dinner brings in the latest menu, even a deleted restaurant's.
- Valid calls other than finalizing are accepted.
- The page shows what it's sent. It sends what was typed, split at any of the four commas, along with the revision and the lookalikes that it showed.
- A name to avoid is either saved or quoted to her, through reloads and outages. Each control's last press is saved, or said to be lost, on five kinds of network.
- Races, lost replies and restarts do no harm.
- The built server copes with a full table, a full menu and a full account. The largest dinner's screen takes under half a second, with all twelve orders tried.

## Reading the code
The server is in src/, the page is in site/, and what they both use is in share/. A file below is in src/ unless it says otherwise.

| For | Read |
|-|-|
| A dinner and its order | dinner.stet, and then search.stet, trimming.stet, planner.stet and billing.stet |
| A diner's choices | diner.stet and choices.stet, and last_time.stet for "Same as last time" |
| Ingredients | ingredients.stet, which matches names, and warnings.stet, which finds whom a correction puts at risk |
| Who may do what | access.stet |
| What's saved | state.stet, which has every change pass dinner_rules.stet, menu_rules.stet, quota.stet and order_rules.stet |
| What the proofs hold the code to | promises.stet, match_spec.stet, plan_spec.stet, bill_spec.stet, stated_needs.stet and shown_order.stet |
| The page | site/src/app.stet, and site/src/avoid_list.stet for what she avoids until it's saved |
| The tests | party.tests, which has the helpers. first_dinner.tests follows the example above, and known_limits.tests checks most of the limits. |

The page uses Stet's look, data_table, dialog, tabs, toasts, MultiSelect, avatars and icons. It leaves out menus, since no screen's header has more than three actions, and those fit on a phone.

## Putting it online
Stet's pages are experimental, and `stet doc KNOWN.pages` lists their known bugs.

For a hosting service, run `stet release --verify --target x86_64-linux-gnu` and then `stet deploy docker`, which adds a Dockerfile and out/backup. Ship everything in out/, and give it these settings. `stet doc DEPLOY BACKUPS` has the rest.
- HOST=0.0.0.0 serves other machines, and PORT is 8080 by default. HOSTS lists the names that people call it by, separated by commas, such as notes.example.com or a router's nas.lan or nas.fritz.box. The server refuses any other, apart from an address or a local name such as localhost.
- STET_BEHIND_PROXY=https says that a proxy in front of it handles TLS. With no proxy, as on a local network, set it to `none`. Passwords and cookies then travel unencrypted.
- DATA is the folder that it saves in, which has to be on a disk that lasts. After the first start, set DATA_THERE=1, so that it won't start empty if that disk is missing. Back it up with `out/backup --from FOLDER --to NEW_FOLDER`, and never with cp.
- ADMIN_EMAIL and ADMIN_PASSWORD add an admin. Use an address that's yours, since its mail can reset the password. If no admin can sign in, a new address adds another.
- SMTP is the mail relay's HOST:PORT, and SMTP_LOGIN is user:password@HOST if it needs a login. MAIL_FROM is the sender's address, and SITE_URL is where a mail's links lead. Nobody can sign up without mail, so to try a built server on your own machine, set SMTP=log.

**Anyone can join, which is a risk on a public server.** Each account can store 40 MB, all of it held in memory, and nothing limits the number of accounts, so a stranger could fill the server. A menu that's made to be slow can also hold up other people's saves by several seconds, again and again. To have people join by invitation only, set `anyone_may_join` to false in share/joining.stet.

Staff can invite members and disable them. Admins give roles, and can demote or disable each other.
