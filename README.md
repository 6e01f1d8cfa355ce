# A Second Palate

A Second Palate is a web app for a teaching kitchen. It pairs students who tend to underseason with students who tend to overseason, so that their errors cancel.

A chef sets out dishes and privately scores their salt, sourness and sweetness, and the students score them too. A score is a whole number from 1, for none at all, to 9, for overpowering. When the tasting closes, each student sees their *lean* on each taste, which is the average of their score less the chef's. Scoring above the chef is underseasoning, since someone who finds a dish saltier will stop salting sooner, and scoring below is overseasoning. The app then suggests partners, the chef publishes them, and each pair is told which taste to double-check.

SPEC.md is the owner's brief, and NOTES.md has the rest of the rules.

## A first class

Start the server from this folder, and leave it running:

    ADMIN_EMAIL=chef@example.com ADMIN_PASSWORD=choose-a-password stet run --watch

In this example, a chef and two students give one dish these scores:

| Dashi | Salt | Sourness | Sweetness |
|-|-|-|-|
| The chef | 5 | 5 | 5 |
| Ann | 7 | 6 | 5 |
| Bo | 3 | 7 | 5 |

1. **Start a class.** Open http://127.0.0.1:8081, and sign in with that email and password. Type Sauces under "Class name", and press "Start class". Note the class's code, which the next screen shows.
2. **Set out a dish.** Under Tastings, add a tasting called Broths, and then add a dish called Dashi. Give it the chef's scores, and press "Open to students".
3. **Taste it as Ann.** Open the same address in a private window, and press "Create an account". Enter ann@example.com, the name Ann and a password such as the one above, and press "Join". The server prints a mail with a code, so enter that and press "Join" again. Type the class's code under "Class code", press "Join class" and then "Score the dishes", and give Ann's scores.
4. **Taste it as Bo.** Sign out in the private window, and do the same for Bo, with bo@example.com.
5. **Close the tasting.** The chef's screen now says "2 of 2 finished". Press "Close tasting", and then "Close and reveal". The table at the bottom gives Ann's leans as +2.0, +1.0 and 0.0, and Bo's as −2.0, +2.0 and 0.0.
6. **Publish the pair.** Follow the link to Sauces, open Pairs, and press "Suggest pairs". Ann and Bo are at station 1, which reads 0.0, +1.5 and 0.0 together, and says "Check sourness". Their errors in salt cancel, but they're both above the chef on sourness. Press "Publish pairs".
7. **See what they're told.** In the private window, follow the link to Sauces. Bo sees "You're cooking with Ann" and "Double-check the sourness together". Sign in there as Ann and open Sauces, and she sees the same advice under "You're cooking with Bo".

A class holds up to 60 students, and anyone who has its code or link can join it. Before publishing, the chef can drag students between stations, or lock a station so that Suggest leaves it alone. To keep two students apart, open either one under Students. Once the pairs have cooked, press "Finish round", so that Suggest looks for fresh partners next time.

The account that you started with is an admin, who is also a chef. Under People, an admin can make others chefs, and disable someone who has left. The server starts without those two settings too, but then nobody can start a class.

## What's proved, and what's only tested

`stet prove` checks the proofs, and `stet test --scripts` runs the tests. Those need Node 22.15 or later, Python 3.9 or later and Chromium.

### Proved
These are the main things that are proved of what the server saves and sends:
- **Scores are final.** Only a student can enter their own scores, and once a tasting has closed, it never reopens and nobody's scores in it change (src/rules.stet).
- **Only a class's chef can change** its tastings, dishes, pairs, locks and rounds, the chef's scores, or who is kept apart (src/rules.stet).
- **No query about a class gives away a secret** (src/secrets.stet). The chef's scores are hidden from students until the close. A student's are hidden from their classmates, and from their chef until the close. No student learns the chef's plan, the locks, who is kept apart or anyone else's station. The one exception is that partners see each other's averages, which on one shared dish give away the scores for it.
- **A student's overall leans are right.** They come from exactly the counted dishes that the student finished in the class's closed tastings (src/palates.stet).
- **Every listed miss is real,** and none is left out for a smaller one (src/biggest_misses.stet).
- **A pair's figures are right,** including the taste to double-check. They come from exactly the dishes that all the partners tasted, and an error in one taste never cancels one in another (src/comparison.stet).
- **Publishing saves the stations that the chef saw,** and never with a student who is disabled at that moment, or two together who are kept apart. Each student is sent just their own, and a finished round is an exact copy of them (src/lineups.stet and src/rules.stet).
- **For up to 20 students, Suggest's search finds the best pairs and trios** of those it's given, by the order in NOTES.md (src/best_teams.stet).

The proofs take Stet's store on trust, and also that signing in found the right user and role. They say nothing of panics, timing, or data from a backup or another build. Those of secrets name each query, so a new one isn't covered until it's added.

### Checked on every call
Two rules are checked as the server runs, and nothing is saved if either is broken. Nobody is published alone or in two pairs, and Suggest leaves no two who are kept apart at one station.

### Only tested
Take everything else as only tested, and above all these:
- **The whole page is only tested,** including the cover on the chef's scores. Chromium is the only real browser that's tried.
- **Suggest is only tested around its search,** where it chooses the students, finds the recent rounds, respects the locks and numbers the stations. So is the quicker search that it uses above 20 students, which doesn't always find the best pairs.
- **Some privacy is only tested.** That's who sees names, addresses, class codes, being disabled and a tasting that's being prepared. It's also that the replies to most changes give nothing away, that Suggest ignores an open tasting's scores, and that `roster.of_class` passes the right user and store to the function that's proved.
- **Some figures are only tested:** the leans for a single tasting, the order of tied misses and the number in "and 2 more".
- **That an allowed change is accepted is mostly only tested,** as are accounts, roles and the chef's warnings.

src/term.tests and src/rotation.tests compare the server with plain models, and src/first_class.tests follows the example above. test/full_class.py takes a class of 60 through 30 rounds on the built server, and fails if Suggest takes two seconds.

## Known faults
- On a phone, a long class name pushes the Join button off the screen.
- A very long name of one's own pushes "Sign out" off the top bar.

## Where things are
- The server is in src/. Start with state.stet, rules.stet and access.stet. The figures begin in closed_dishes.stet, and go through palates.stet, biggest_misses.stet, comparison.stet and matching.stet.
- In the code, an *error* is any student's score less the chef's, and a *miss* is an error of 2 points or more either way.
- src/facts.stet defines the words that the claims use, and src/proofs/ has the longer proofs' steps. `stet prove` saves its slow searches in proofs/found/, so commit that too.
- The page is in site/, and starts in site/src/app.stet. share/ has what both sides use.
- Email addresses and being disabled are kept only with the accounts, which a query that takes `db` can't read. So the chef's screens get them from `roster.of_class`, which the page asks again every two seconds. Publishing, Suggest and closing read them in their own transaction.
- The .tests files are the tests. Every helper that they share is in src/kitchen.tests, apart from `play`, which is in src/main.tests.
- After changing a saved type, run `stet accept` and commit saved/.

The page uses Stet's look, data tables, sortable board, dialogs, toasts, menus, combobox and icons. "Keep apart" is a plain combobox beside its own chips, and not a MultiSelect, since Backspace in that removes a choice. The page leaves widgets/tabs, since a class's sections are screens with their own addresses, and so are plain links. A round is drawn as the published pairs are, as a list and not a data table, since it has nothing to sort or filter. The bars and dot plots are drawn by hand, since there's no part for charts.

## Putting it online
Stet's pages are experimental.

For a hosting service, run `stet release --verify --target x86_64-linux-gnu` and then `stet deploy docker`, which adds a Dockerfile and out/backup. Ship everything in out/, and give it these settings. `stet doc DEPLOY BACKUPS` has the rest.
- HOST=0.0.0.0 serves other machines, and PORT is 8080 by default. HOSTS lists the names that people call it by, separated by commas, such as notes.example.com or a router's nas.lan or nas.fritz.box. The server refuses any other, apart from an address or a local name such as localhost.
- STET_BEHIND_PROXY=https says that a proxy in front of it handles TLS. With no proxy, as on a local network, set it to `none`. Passwords and cookies then travel unencrypted.
- DATA is the folder that it saves in, which has to be on a disk that lasts. After the first start, set DATA_THERE=1, so that it won't start empty if that disk is missing. Back it up with `out/backup --from FOLDER --to NEW_FOLDER`, and never with cp.
- ADMIN_EMAIL and ADMIN_PASSWORD add an admin. Use an address that's yours, since its mail can reset the password. If no admin can sign in, a new address adds another.
- SMTP is the mail relay's HOST:PORT, and SMTP_LOGIN is user:password@HOST if it needs a login. MAIL_FROM is the sender's address, and SITE_URL is where a mail's links lead.
- An earlier release won't start on data that has rounds, locks, the setting or anyone kept apart, so back up before upgrading.
- Admins can demote or disable each other.
