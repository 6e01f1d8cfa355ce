# A Second Palate

A teaching kitchen's partner matcher, written in Stet. A chef sets out dishes and privately scores their salt, sourness and sweetness, and the students score them too. When the tasting closes, each student sees how far above or below the chef they land, and their five biggest misses. The app suggests partners whose errors cancel, the chef adjusts and publishes the pairs, and each pair is told which taste to double-check. The chef finishes each round, so that later suggestions bring fresh partners.

NOTES.md has the rules, and what was decided where SPEC.md is silent.

## Trying it

    ADMIN_EMAIL=chef@example.com ADMIN_PASSWORD=choose-a-password stet run --watch

1. Open http://127.0.0.1:8081 and sign in as that admin, who is also a chef. Other chefs get their role under People, where an admin can also disable someone who has left. The server starts without those settings too, but then nobody can start a class.
2. Start a class, and give out its code or link. Students create their own accounts, with a code that's mailed to them. `stet run` prints the mail.
3. Add a tasting, score its dishes and open it. Close it when the students have scored them.
4. Under Pairs, press Suggest pairs, drag anyone whom you'd like to move, and publish. Lock a station to have Suggest leave it alone. To keep two students apart, open either one under Students.
5. Once they've cooked, press Finish round, beside the published pairs. It's then listed under Rounds, and Suggest avoids its partners.

`stet prove` checks the proofs, and `stet test --scripts` runs the tests. Those need Node 22.15 or later, Python 3.9 or later and Chromium.

## What's proved, and what's only tested

The proofs cover the server's code for calls that return, and say nothing of panics or timing. They take Stet's store on trust, and also that signing in found the right user and role.

### Proved for every change that the server can make (src/rules.stet)
- A closed tasting never reopens, and nobody's scores in it are added, changed or removed.
- Only a student enters their own scores, while they're in the class and the tasting is open.
- Only a class's chef changes the class, its tastings and dishes, the chef's scores, the pairs, the locks, the rounds and who is kept apart.
- A tasting closes only if it has a dish and the chef has scored every dish.
- A dish that a student has scored is never removed, and nor is its tasting.
- Pairs are never published with a student who is disabled at that moment, or with two at one station who are kept apart at that moment.
- A new round takes the next number, and has exactly the stations, cooks and figures that were published. It never changes, and only the latest is ever deleted.
- Nobody is moved in or out of a station that stays locked.
- Nobody joins a class that has 60 students, or one that they're the chef of.

These are about changes, so they don't cover rows from a backup or from another build.

### Proved of what stays hidden (src/secrets.stet)
No query about a class gives a reply or a refusal that depends on:
- the chef's scores before the close, unless it's the chef who asks
- a student's scores, unless it's that student, or their chef after the close. Until then the chef can learn just which dishes they've tasted
- the chef's working plan or anyone else's published pair, unless it's the chef who asks
- who is kept apart, what is locked or anyone else's past station, unless it's the chef who asks

The figures that are published don't depend on anyone's scores in a tasting that hasn't closed. That Suggest ignores those scores when it chooses the partners and stations is only tested. Setting or clearing a score is accepted or refused in the same way whatever anyone has scored.

These proofs stop in three places. They treat a student's own published figures as theirs to see, though those come from their partners' scores too, and likewise their own past stations and how many rounds there are. They name each query, so a new one isn't covered until it's added. And they don't cover the other mutations' replies, or hide anything but what's listed above, such as names, class codes and a tasting that's being prepared. Those last two gaps are tested on every route, by changing a secret and comparing replies, and by trying each as an outsider.

A class's email addresses, and who in it is disabled, come from one function that's proved to refuse anyone but its chef (src/roster.stet). The proofs here cover that function, and not the one line that passes it the user and the store. That no other route tells a student either is only tested, in the same way.

### Proved of the figures
- **Scores.** Setting a score succeeds for just those who may, saves what they sent, and touches no other taste or dish. Clearing a dish removes all three of their scores for it, and touches no other dish. Only two functions can read a saved score, and they give it to exactly those who may see it (src/access.stet). Any score in a tasting's results is the saved one. That the score sheet shows the saved ones, and that the results leave none out, are only tested.
- **Palates.** A student's palate has exactly the counted dishes that they finished in the class's closed tastings, and their overall leans are the averages of their scores less the chef's (src/palates.stet). They and their chef can always get it, and the chef's list has every student. Choosing the dishes for a single tasting's leans is only tested.
- **Biggest misses.** Every listed miss is real: both scores are the saved ones for that dish and taste, the difference is right and is 2 or more, and the dish is a counted one in one of the class's closed tastings, named as it's saved. At most five are listed, biggest first. A miss is only left out for five that are at least as big, and the reply then says that there are more (src/biggest_misses.stet). Just the student and their chef can get the list, and only while the student is in the class. The order of ties, that no miss is listed twice, and the number in "and 2 more" are only tested.
- **Pairs.** Every figure for a pair or a trio comes from exactly the dishes that they all tasted: the count, each one's leans, their leans together, both distances and the taste to double-check, with its tie-break. An error in one taste never cancels one in another (src/comparison.stet).
- **Publishing.** If it's accepted, it saves the stations that the chef saw, each with just the students placed there and with their figures. A student is shown the station that was published for them in that class, if there is one, and no other (src/lineups.stet). It's only tested that a sound plan is accepted, that the plan lists every station, that published pairs stay as they are until the chef changes them, and that the chef is told when they're out of date.
- **Rounds.** Finishing succeeds just when the chef asks and the published pairs have the time that they saw. It then takes them down, unlocks every station and moves nobody. Deleting succeeds just when the chef names the latest round, and touches no other round or published pair (src/rounds.stet). That the lists of rounds and the board's notes show what's saved is only tested.
- **Keeping apart.** It succeeds just for the chef and two different students of the class, and works both ways. Neither it nor undoing it changes whether any other two in the class are kept apart (src/apart.stet). That it survives removal, and the chef's warnings, are only tested.
- **Suggestions.** The cost that they go by uses only shared dishes and keeps the tastes apart (src/team_costs.stet). For up to 20 students, the search finds the best division into pairs and trios who share a dish and aren't kept apart: none places more students, or as many with fewer trios, or then with fewer repeats, or then with less error (src/best_teams.stet).

### Proved of accounts
The one function that disables or enables an account refuses anyone but an admin (src/people.stet). That a chef can't get round it, as by inviting someone again, is only tested.

### Checked at run time
That nobody is published in two pairs, or alone, is checked on every save. The check itself is proved to mean that.

That Suggest leaves no two who are kept apart at one station is checked on every call, and it saves nothing otherwise. That check is proved to mean what it says, too.

### Only tested
The steps around that search are only tested (src/matching.stet and src/history.stet), as is the rest of Suggest: finding the recent rounds, which locks it keeps, and numbering the stations.

**Suggest is sure to find the best division for up to 20 students,** not counting anyone who is sitting out, disabled or locked, or who has nobody they could cook with. Above 20 it uses a quicker search (src/most_placed.stet and src/rings.stet), which makes as many pairs as it can, adds a trio only where that places one more student, and moves students around rings of stations while that helps. That still places as many as it can with the fewest trios, but it may miss the fewest repeats or the lowest error, mostly when there's a trio or few students can cook together. Tests compare it with known best answers: for the most placed and the fewest trios on up to 14, for the lowest error on even classes of up to 60, and for having no repeat on up to 60.

The rest of what's done about a disabled student is only tested too: that Suggest and a tasting's progress leave them out, and the chef's marks and warning (src/disabled.tests). So is which students count as having the same name (src/namesakes.tests).

Everything else is only tested too, including the page and the rest of the accounts. src/term.tests compares palates, biggest misses and published pairs with a plain model, through the server, and src/rotation.tests does the same for locks, rounds and suggestions.

## Where things are
- src/ is the server. Start with state.stet, rules.stet and access.stet. The arithmetic is in misses.stet, biggest_misses.stet, comparison.stet and matching.stet.
- src/facts.stet defines the words that the claims use, and src/proofs/ has the longer proofs' steps. `stet prove` saves its slow searches in proofs/found/, so commit that too.
- site/ is the page, which starts in site/src/app.stet. share/ has what both use.
- Email addresses and being disabled are kept only with the accounts, which a query that takes `db` can't read. So the chef's screens get them from `roster.of_class`, which the page asks again every two seconds. Publishing, Suggest and closing read them in their own transaction.
- The .tests files are the tests, and src/kitchen.tests has their helpers. test/full_class.py takes a class of 60 through a term of 30 rounds on the built server, and fails if Suggest takes two seconds.
- After changing a saved type, run `stet accept` and commit saved/.

The page uses Stet's look, data tables, sortable board, dialogs, toasts, menus, MultiSelect and icons. It leaves widgets/tabs, since a class's sections are screens with their own addresses, and so are plain links. A round is drawn as the published pairs are, as a list and not a data table, since it has nothing to sort or filter. The bars and dot plots are drawn by hand, since there's no part for charts.

## Putting it online
Stet's pages are experimental.

For a hosting service, run `stet release --verify --target x86_64-linux-gnu` and then `stet deploy docker`, which adds a Dockerfile and out/backup. Ship everything in out/, and give it these settings. `stet doc DEPLOY BACKUPS` has the rest.
- HOST=0.0.0.0 serves other machines, and PORT is 8080 by default. HOSTS lists the names that people call it by, separated by commas, such as notes.example.com or a router's nas.lan or nas.fritz.box. The server refuses any other, apart from an address or a local name such as localhost.
- STET_BEHIND_PROXY=https says that a proxy in front of it handles TLS. With no proxy, as on a local network, set it to `none`. Passwords and cookies then travel unencrypted.
- DATA is the folder that it saves in, which has to be on a disk that lasts. After the first start, set DATA_THERE=1, so that it won't start empty if that disk is missing. Back it up with `out/backup --from FOLDER --to NEW_FOLDER`, and never with cp.
- ADMIN_EMAIL and ADMIN_PASSWORD add an admin. Use an address that's yours, since its mail can reset the password. If no admin can sign in, a new address adds another.
- SMTP is the mail relay's HOST:PORT, and SMTP_LOGIN is user:password@HOST if it needs a login. MAIL_FROM is the sender's address, and SITE_URL is where a mail's links lead.
- An earlier release won't start on data that has rounds, locks, the setting or anyone kept apart, so back up before upgrading.
- Admins can demote or disable each other.
