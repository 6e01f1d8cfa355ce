# A Second Palate

A teaching kitchen's partner matcher, written in Stet. A chef sets out dishes and privately scores their salt, sourness and sweetness, and the students score them too. When the tasting closes, each student sees how far above or below the chef they land, and their five biggest misses. The app suggests partners whose errors cancel, the chef adjusts and publishes the pairs, and each pair is told which taste to double-check. The chef finishes each round, so that later suggestions bring fresh partners.

A score is a whole number from 1, for none at all, to 9, for overpowering. A student's *lean* on a taste is the average of their score less the chef's. Scoring above the chef is underseasoning, since someone who finds a dish saltier will stop salting sooner, and scoring below is overseasoning. A class holds up to 60 students, and anyone who has its code can join it.

SPEC.md is the owner's brief, and NOTES.md has the rest of the rules.

## Trying it

    ADMIN_EMAIL=chef@example.com ADMIN_PASSWORD=choose-a-password stet run --watch

1. Open http://127.0.0.1:8081 and sign in as that admin, who is also a chef. Other chefs get their role under People, where an admin can also disable someone who has left. The server starts without those settings too, but then nobody can start a class.
2. Start a class, and give out its code or link. Students create their own accounts, with a code that's mailed to them. `stet run` prints the mail.
3. Add a tasting, score its dishes and open it. Close it when the students have scored them.
4. Under Pairs, press Suggest pairs, drag anyone whom you'd like to move, and publish. Lock a station to have Suggest leave it alone. To keep two students apart, open either one under Students.
5. Once they've cooked, press Finish round, beside the published pairs. It's then listed under Rounds, and Suggest avoids its partners.

`stet prove` checks the proofs, and `stet test --scripts` runs the tests. Those need Node 22.15 or later, Python 3.9 or later and Chromium.

## What's proved, and what's only tested

The proofs are about what the server saves and sends. **The page is only tested,** so nothing here proves that a screen shows it. The proofs say nothing of panics or timing. They take Stet's store on trust, and also that signing in found the right user and role.

### Proved for every change that the server can make (src/rules.stet)
- A closed tasting never reopens, and nobody's scores in it are added, changed or removed.
- A student's scores are entered or changed only by that student, and only while they're in the class and the tasting is open.
- Only a class's chef changes the class, its tastings and dishes, the chef's scores, the pairs, the locks, the rounds and who is kept apart.
- A tasting closes only if it has a dish and the chef has scored every dish.
- A dish that a student has scored is never removed, and nor is its tasting.
- Pairs are never published with a student who is disabled at that moment, or with two at one station who are kept apart at that moment.
- A new round takes the next number, and has exactly the stations, cooks and figures that were published. It never changes, and only the latest is ever deleted.
- Moving anyone in or out of a locked station unlocks it. That a lock is saved, and that Suggest leaves a locked station alone, are only tested.
- Nobody joins a class that has 60 students, or one that they're the chef of.

These say what can't happen. That an allowed change is accepted is only tested, unless it's listed below. They don't cover data from a backup or from another build.

### Proved of what stays hidden (src/secrets.stet)
No query about a class gives away any of these, by its reply or by a refusal:
- The chef's scores before the close, except to the chef.
- A student's scores, except to that student, and to their chef after the close. Until then the chef can learn just which dishes they've tasted.
- The chef's working plan, who is kept apart, what is locked, or anyone else's published pair or past station, except to the chef.

There's one exception: a student may see all of their own station, now and in past rounds, and how many rounds there are. **Published figures include each partner's averages,** and with one shared dish those give away the partner's scores for it.

It's also proved that published figures don't depend on any score in a tasting that hasn't closed, and that nobody learns a score by trying to set or clear one. Only a class's chef can get its list of email addresses and of who is disabled (src/roster.stet), though **every chef and admin sees both for all accounts, under People.**

The proofs name each query, so a new one isn't covered until it's added. These are only tested, mostly by changing a secret and comparing every route's replies, or by trying each route as an outsider:
- The replies to other changes give nothing away.
- Suggest ignores the scores of a tasting that hasn't closed.
- Names, class codes and a tasting that's being prepared reach only those who may see them.
- No other route tells a student a classmate's address, or that they're disabled. The line that passes the user and the store to the proved list is only tested too.

### Proved of scores, palates and pairs
- **Scores.** Setting a score succeeds for just those who may, saves what they sent, and touches no other taste or dish. Clearing a dish removes all three of their scores for it, and touches no other dish. Only two functions can read a saved score, and they give it to exactly those who may see it (src/access.stet). Any score in a tasting's results is the saved one. That the score sheet has the saved ones, and that the results have everyone who finished a dish, are only tested.
- **Renaming a dish.** If it's accepted, it came from the class's chef, and changes nothing in the tables but that dish's name (src/dishes.stet). That it's accepted at every stage, and saves the name that was typed, are only tested.
- **Palates.** A student's palate has exactly the counted dishes that they finished in the class's closed tastings, and their overall leans are the averages of their scores less the chef's (src/palates.stet). They and their chef can get it whenever they're in the class, and the chef's list has every student. Choosing the dishes for a single tasting's leans is only tested.
- **Biggest misses.** Every listed miss is real: both scores are the saved ones for that dish and taste, and their difference is right and is 2 or more. Its dish is a counted one in one of the class's closed tastings, and both have their saved names. At most five are listed, biggest first. A miss is only left out for five that are at least as big, and the reply then says that there are more (src/biggest_misses.stet). Just the student and their chef can get the list, and only while the student is in the class. The order of ties, that no miss is listed twice, and the number in "and 2 more" are only tested.
- **Pairs.** Every figure for a pair or a trio comes from exactly the dishes that they all tasted: the number of dishes, each one's leans, their leans together, how far off they are together and apart, and the taste to double-check, even in a tie. An error in one taste never cancels one in another (src/comparison.stet).
- **Publishing.** If it's accepted, it saves the stations that the chef saw, each with just the students placed there and with their figures. A student is sent the station that was published for them in that class, if there is one, and no other (src/lineups.stet). It's only tested that a sound plan is accepted, that the plan lists every station, that published pairs stay as they are until the chef changes them, and that the chef is told when they're out of date.
- **Rounds.** The chef can finish a round just when the pairs that they saw are still the published ones, going by when those were published. That takes them down, unlocks every station and moves nobody. The chef can delete just the latest round, which touches no other round or published pair (src/rounds.stet). That the lists of rounds and the board's notes have what's saved is only tested.
- **Keeping apart.** Just the chef can keep two of the class's students apart, and it works both ways. Neither that nor undoing it changes whether any other two in the class are kept apart (src/apart.stet). That it survives removal, and the chef's warnings, are only tested.

### Proved of Suggest
**For up to 20 students, its search finds the best division into pairs and trios** who share a dish and aren't kept apart (src/best_teams.stet). No other places more students, or as many with fewer trios, or then with fewer repeats, or then with a lower sum of squared errors. Those errors come only from shared dishes, and keep the tastes apart (src/team_costs.stet). The 20 doesn't count anyone who is sitting out, disabled or locked, or who has nobody they could cook with.

What goes into that search, and what's done with its answer, are only tested: choosing the students, finding the recent rounds and who is kept apart, and putting each team at a numbered station (src/seating.stet, src/matching.stet and src/history.stet).

**Above 20, it uses a quicker search that's only tested, and that may miss the fewest repeats or the lowest error,** mostly when there's a trio or few students can cook together (src/most_placed.stet and src/rings.stet). It's still meant to place as many as it can with the fewest trios. Tests compare it with known best answers: for the most placed and the fewest trios on up to 14 students, for the lowest error on even classes of up to 60, and for having no repeat on up to 60.

### Proved of accounts
The one function that disables or enables an account refuses anyone but an admin (src/people.stet). That only an admin gives out roles, and that a chef can't get round either rule, as by inviting someone again, are only tested.

### Checked at run time
Nothing is saved if one of these checks fails, and each is proved to mean what it says.
- On every save: nobody is published in two pairs, or alone.
- On every Suggest: no two who are kept apart are left at one station.

### Only tested
Everything else is only tested. That includes the rest of the accounts, which students count as having the same name (src/namesakes.tests), and the rest of what's done about a disabled student: leaving them out of Suggest and of a tasting's progress, and the chef's marks and warning (src/disabled.tests).

These rules about the page are only tested, and Chromium is the only real browser that's tried:
- The chef's scores are covered however they arrive at an open tasting, over random walks of links, reloads, Back and Forward (src/scoring.tests).
- No key in the "Keep apart" field undoes a keeping apart (src/apart.tests).
- Every lean is whole, measured at 16 widths from 360 to 1920 px, with long names (src/leans.tests).
- A mark or an address stays beside its student, even among right-to-left names. That's measured on the board, in the published pairs and in the rounds. In a sentence, it's only checked that each such name is set apart (src/marks.tests).

src/term.tests compares palates, biggest misses and published pairs with a plain model, through the server, and src/rotation.tests does the same for locks, rounds and suggestions.

## Known faults
- On a phone, a long class name pushes the Join button off the screen.
- A very long name of one's own pushes "Sign out" off the top bar.

## Where things are
- src/ is the server. Start with state.stet, rules.stet and access.stet. The arithmetic is in palates.stet, biggest_misses.stet, comparison.stet and matching.stet.
- src/facts.stet defines the words that the claims use, and src/proofs/ has the longer proofs' steps. `stet prove` saves its slow searches in proofs/found/, so commit that too.
- site/ is the page, which starts in site/src/app.stet. share/ has what both use.
- Email addresses and being disabled are kept only with the accounts, which a query that takes `db` can't read. So the chef's screens get them from `roster.of_class`, which the page asks again every two seconds. Publishing, Suggest and closing read them in their own transaction.
- The .tests files are the tests, and src/kitchen.tests has their helpers. test/full_class.py takes a class of 60 through a term of 30 rounds on the built server, and fails if Suggest takes two seconds.
- After changing a saved type, run `stet accept` and commit saved/.

The page uses Stet's look, data tables, sortable board, dialogs, toasts, menus, combobox and icons. "Keep apart" is a plain combobox beside its own chips, and not a MultiSelect, since Backspace in that removes a choice. The page leaves widgets/tabs, since a class's sections are screens with their own addresses, and so are plain links. A round is drawn as the published pairs are, as a list and not a data table, since it has nothing to sort or filter. The bars and dot plots are drawn by hand, since there's no part for charts.

## Putting it online
Stet's pages are experimental.

For a hosting service, run `stet release --verify --target x86_64-linux-gnu` and then `stet deploy docker`, which adds a Dockerfile and out/backup. Ship everything in out/, and give it these settings. `stet doc DEPLOY BACKUPS` has the rest.
- HOST=0.0.0.0 serves other machines, and PORT is 8080 by default. HOSTS lists the names that people call it by, separated by commas, such as notes.example.com or a router's nas.lan or nas.fritz.box. The server refuses any other, apart from an address or a local name such as localhost.
- STET_BEHIND_PROXY=https says that a proxy in front of it handles TLS. With no proxy, as on a local network, set it to `none`. Passwords and cookies then travel unencrypted.
- DATA is the folder that it saves in, which has to be on a disk that lasts. After the first start, set DATA_THERE=1, so that it won't start empty if that disk is missing. Back it up with `out/backup --from FOLDER --to NEW_FOLDER`, and never with cp.
- ADMIN_EMAIL and ADMIN_PASSWORD add an admin. Use an address that's yours, since its mail can reset the password. If no admin can sign in, a new address adds another.
- SMTP is the mail relay's HOST:PORT, and SMTP_LOGIN is user:password@HOST if it needs a login. MAIL_FROM is the sender's address, and SITE_URL is where a mail's links lead.
- An earlier release won't start on data that has rounds, locks, the setting or anyone kept apart, so back up before upgrading.
- Admins can demote or disable each other.
