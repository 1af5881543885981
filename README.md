# Dinner for the Whole Table

A group takeout planner, written in Stet. A host enters a restaurant's menu, opens a dinner with a budget, and sends friends a link. Each says how hungry she is and what she avoids, and accepts or refuses the dishes that remain. One shared order builds itself on everyone's screen, with who eats what and what they owe. The host finalizes it, places it, and ticks people off as they pay.

    stet run --watch    # serves it at http://127.0.0.1:8081, and prints the code to sign up with
    stet prove --thorough && stet test --thorough --scripts

It needs no settings or data, and has a sample menu to try. Running and testing it need Node 22.15 or later, and some tests use Chromium. [NOTES.md](NOTES.md) has the open questions and the rules in full.

## What's proved
No call to the server can break one of these:
- An order that's made final fits the budget, gives every diner as many portions as she asked for, serves her only dishes that she accepted, and promises no portion twice. Its shares add up to the cent, and none is negative.
- Every change to a dinner raises its revision, and the call that finalizes only succeeds with the latest one. That the page sends the revision that it showed is only tested.
- While a dinner stays final, only its payments change.
- Only its host changes a dinner's terms, menu, final order or payments, or cancels it. Only its owner changes a restaurant.

It's also proved that the dish that's picked for each step fills the most unmet portions, that anyone who accepts an offered dish is fully fed, and that nobody is charged for food if she's served none. The proofs are about calls that return, and take Stet's store and sign-in on trust.

## What's only tested
- A final order serves nobody an ingredient that she avoids, and nobody chooses for someone else. These two are also checked on every save. The matching of ingredients' names is only tested, and the app knows only what the host typed.
- That a sound order can be finalized, how ties are broken, the amount of tax, the size of each share, and which dish is suggested as a saving.
- Who can see what. Restaurants and dinners are private rows, which a query can only read through src/access.stet. Tests try the routes as a stranger, and check that other diners aren't told what someone avoids, though they could guess it from what she eats.
- Everything on the page, and races, lost replies and restarts. A script runs a full table and a full menu through the built server.

## Reading the code
In src/, start with dinner.stet, planner.stet and billing.stet. promises.stet and dinner_rules.stet have the rules that state.stet applies to every save, and access.stet says who may do what. The page starts in site/src/app.stet.

The page uses Stet's look, data_table, dialog, tabs, toasts, MultiSelect, avatars and icons. It leaves out menus, since no screen's header has more than three actions, and those fit on a phone.

## Putting it online
Stet's pages are experimental, and `stet doc KNOWN.pages` lists their known bugs.

For a hosting service, run `stet release --verify --target x86_64-linux-gnu` and then `stet deploy docker`, which adds a Dockerfile and out/backup. Ship everything in out/, and give it these settings. `stet doc DEPLOY BACKUPS` has the rest.
- HOST=0.0.0.0 serves other machines, and PORT is 8080 by default. HOSTS lists the names that people call it by, separated by commas, such as notes.example.com or a router's nas.lan or nas.fritz.box. The server refuses any other, apart from an address or a local name such as localhost.
- STET_BEHIND_PROXY=https says that a proxy in front of it handles TLS. With no proxy, as on a local network, set it to `none`. Passwords and cookies then travel unencrypted.
- DATA is the folder that it saves in, which has to be on a disk that lasts. After the first start, set DATA_THERE=1, so that it won't start empty if that disk is missing. Back it up with `out/backup --from FOLDER --to NEW_FOLDER`, and never with cp.
- ADMIN_EMAIL and ADMIN_PASSWORD add an admin. Use an address that's yours, since its mail can reset the password. If no admin can sign in, a new address adds another.
- SMTP is the mail relay's HOST:PORT, and SMTP_LOGIN is user:password@HOST if it needs a login. MAIL_FROM is the sender's address, and SITE_URL is where a mail's links lead. Nobody can sign up without mail, so to try a built server on your own machine, set SMTP=log.

Anyone can join, unless share/joining.stet says otherwise. Staff can invite members and disable them. Admins give roles, and can demote or disable each other.
