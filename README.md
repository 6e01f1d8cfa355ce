# A Second Palate

A teaching kitchen's partner matcher, written in Stet. A chef sets out dishes and privately scores their salt, sourness and sweetness, and the students score them too. When the tasting closes, each student sees how far above or below the chef they land. The app suggests partners whose errors cancel, the chef adjusts and publishes the pairs, and each pair is told which taste to double-check.

NOTES.md has the rules, and what was decided where SPEC.md is silent.

## Trying it

    ADMIN_EMAIL=chef@example.com ADMIN_PASSWORD=choose-a-password stet run --watch

1. Open http://127.0.0.1:8081 and sign in as that admin, who is also a chef. Other chefs get their role under People. The server starts without those settings too, but then nobody can start a class.
2. Start a class, and give out its code or link. Students create their own accounts, with a code that's mailed to them. `stet run` prints the mail.
3. Add a tasting, score its dishes and open it. Close it when the students have scored them.
4. Under Pairs, press Suggest pairs, drag anyone whom you'd like to move, and publish.

`stet prove` checks the proofs, and `stet test --scripts` runs the tests. Those need Node 22.15 or later, Python 3.9 or later and Chromium.

## What's proved, and what's only tested

These are proved for every change that the server can make (src/rules.stet):
- A closed tasting never reopens, and nobody's scores in it are added, changed or removed.
- Only a student enters their own scores, while they're in the class and the tasting is open.
- Only a class's chef changes the class, its tastings and dishes, the chef's scores and the pairs.
- A tasting closes only once the chef has scored every dish.

These are proved of the functions that decide them:
- Only two functions can read a saved score (src/access.stet). One never gives a student the chef's score before the tasting closes. The other gives a student's score only to them, or to their chef after the close. That each query asks on behalf of its caller is tested, by changing a hidden score and comparing a student's replies.
- A pair's error in each taste comes from exactly the dishes that both tasted, and an error in one taste never cancels one in another. The taste to double-check is one with the most error left (src/comparison.stet). Gathering each student's errors from the closed tastings, and adding them up, are only tested.

That nobody is published in two pairs, or alone, is checked on every save.

Everything else is only tested, including the page, the accounts, and that students see only their own published pair. So is the search for pairs. For up to 20 students it tries every division into pairs, with one trio if they're odd, and tests compare it with a plain search on up to 9. For more, it swaps partners until no swap helps, which may miss the best division.

## Where things are
- src/ is the server. Start with state.stet, rules.stet and access.stet. The arithmetic is in misses.stet, comparison.stet and matching.stet.
- site/ is the page, which starts in site/src/app.stet. share/ has what both use.
- The .tests files are the tests, and src/kitchen.tests has their helpers. test/full_class.py takes a class of 60 through a term on the built server.
- After changing a saved type, run `stet accept` and commit saved/.

The page uses Stet's look, data tables, sortable board, dialogs, toasts, menus and icons. It leaves widgets/tabs, since a class's sections are screens with their own addresses, and so are plain links. The bars and dot plots are drawn by hand, since there's no part for charts.

## Putting it online
Stet's pages are experimental.

For a hosting service, run `stet release --verify --target x86_64-linux-gnu` and then `stet deploy docker`, which adds a Dockerfile and out/backup. Ship everything in out/, and give it these settings. `stet doc DEPLOY BACKUPS` has the rest.
- HOST=0.0.0.0 serves other machines, and PORT is 8080 by default. HOSTS lists the names that people call it by, separated by commas, such as notes.example.com or a router's nas.lan or nas.fritz.box. The server refuses any other, apart from an address or a local name such as localhost.
- STET_BEHIND_PROXY=https says that a proxy in front of it handles TLS. With no proxy, as on a local network, set it to `none`. Passwords and cookies then travel unencrypted.
- DATA is the folder that it saves in, which has to be on a disk that lasts. After the first start, set DATA_THERE=1, so that it won't start empty if that disk is missing. Back it up with `out/backup --from FOLDER --to NEW_FOLDER`, and never with cp.
- ADMIN_EMAIL and ADMIN_PASSWORD add an admin. Use an address that's yours, since its mail can reset the password. If no admin can sign in, a new address adds another.
- SMTP is the mail relay's HOST:PORT, and SMTP_LOGIN is user:password@HOST if it needs a login. MAIL_FROM is the sender's address, and SITE_URL is where a mail's links lead.
- Admins can demote or disable each other.
