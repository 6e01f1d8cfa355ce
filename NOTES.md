# Notes

## Open questions
None.

## Rules that must always hold

### Who may see and do what
- **A visitor** can sign in or create an account, and sees nothing else. Someone who isn't in a class can't see or change anything in it.
- **A student** joins a class with its code. There they see their own scores, palate and biggest misses, and their own station once it's published, now and in past rounds. Nothing tells them the chef's plan, what is locked, anyone else's station, a classmate's email address, or that a classmate is disabled.
- **A chef** starts classes, and is never a student in their own. Only they can change a class, its tastings, its dishes, the chef's scores, its pairs, its locks, its rounds or who is kept apart, or remove its students. Every chef can also invite students, withdraw those invitations, and see every account and its address under People.
- **An admin** is a chef who can also give out roles. Only an admin can shut an account out, or let it back in. None of that lets them into another chef's class.

### Scores
- No student can learn the chef's scores for a tasting until it closes.
- Only the student sees their scores until the close, and then their chef does too. Nobody else sees their misses. Partners do see each other's averages on their shared dishes, even on one, which gives away the scores for it.
- Only a student can enter their own scores, and only while they're in the class and the tasting is open.
- A tasting doesn't close until it has a dish and the chef has scored every dish. It then never reopens, and nobody's scores in it are ever added, changed or removed.
- However the chef arrives at an open tasting, even by Back or Forward, and even if a dish still needs scoring, their scores are covered until they ask for them. The switch then stays as they set it until they leave that screen. After Back or Forward, a tasting that's being prepared is covered too, until the server confirms that it hasn't opened.
- Every listed miss is real: both scores are the saved ones, for that dish and that taste.

### Pairs
- Only closed tastings count toward a palate or a pair.
- Partners are compared only on dishes that all of them tasted, and an error in one taste never cancels an error in another.
- A pair is told to double-check the taste on which they're furthest from the chef together, and not the one on which they disagree most.
- Nobody is published in two pairs, or alone, or while they're disabled.
- Two students who are kept apart are never suggested, or newly published, at one station, and no student is told. They stay kept apart, even through removal and rejoining, until the chef presses that classmate's own remove button, by mouse, touch or keyboard, where Tab reaches it. No key in the "Keep apart" field undoes it, even when the field is empty.
- A finished round keeps exactly the stations, cooks and figures that were published, until it's deleted.

### Screens
- Every lean is drawn whole, at any width from 360 px up, whatever the names. A student's card may shorten the names beside its bars.
- Every mark or address is drawn beside the student it belongs to, whichever way the names are written.

## Other rules

### Classes and accounts
- The chef can change a class's code, and removing a student changes it too. That student's scores are kept, and come back if they join again with the new one.
- A class keeps its chef. If they leave, nobody takes over, and the students keep their results. If they're demoted, they lose their classes until they're a chef again.
- Only an admin can withdraw an invitation that has been disabled, since that frees its address for a new account.

### Tastings
- Students don't see a tasting while it's being prepared. It needs a dish before it can open, and dishes can be added and removed until it closes.
- A dish that a student has scored can't be removed, and nor can its tasting, even if that student has been removed.
- A student has tasted a dish once they've scored all three of its tastes. One that's partly scored doesn't count toward a palate or a pair, and the tasting's results leave out their scores for it, even one that's among their biggest misses.
- The chef can change their own scores until the tasting closes, and meanwhile sees only how many dishes each student has tasted.
- The chef is told how many students have finished before confirming a close. If more have dishes left by then, the tasting stays open, and the chef can close it again.
- After the close, the chef can stop a dish from counting toward palates, biggest misses and pairs, as when they mistyped its score. Its scores stay as they were, and students see that it isn't counted.
- The chef can rename a dish at any stage, whether or not it's counted.

### Palates and biggest misses
- A lean is over every counted dish that the student has tasted in that class. It's shown to a tenth of a point, and under half a point is called in tune.
- A miss is one taste of one dish on which a student's score is 2 or more points from the chef's. It can be on any counted dish, even one that they didn't finish, so someone with no palate yet can have misses. It's neither listed nor counted until its tasting closes, since it would give away both scores.
- The student sees their five biggest under "Your palate", whether over or under, and their chef sees the same on the student's screen. With no misses, the section is left out.
- Ties go to the tasting that was added later, whenever it closed, then to the dish that was set out first, and then to salt, sourness and sweetness in that order.
- Each line has the dish and a link to its tasting, by the names that they have now, the taste, both scores, and the student's less the chef's, with its sign. If there are more than five, the list ends with how many, as in "and 2 more".

### Suggesting and publishing
- One shared dish is enough to pair on, and counts for as much as twenty. A station's remaining error is how far its average lands from the chef on each taste, added up without signs.
- Suggest never joins students who share no dish. It places as many as it can, then makes no more trios than that needs, then has the fewest repeats, and then keeps the sum of the squares of the remaining errors low, so that no pair is left far off. An odd class gets a trio, and missed dishes may call for several, even in an even class. Above 20 students, it may miss the fewest repeats or the lowest error.
- Suggest gives new stations the lowest free numbers, lowest remaining error first, whether they're pairs or trios. It moves anyone left over to Not placed. It's refused, changing nothing, only if it would leave no station at all.
- If two tastes tie as the one to double-check, it's the one on which the partners are further off by themselves, and then salt, sourness and sweetness in that order.
- The chef can place anyone with anyone. Partners with no dish in common are told to double-check all three tastes.
- Published pairs and their figures stay as they are until the chef publishes again, takes them down, which doesn't ask first, or finishes the round. That's so even if a tasting closes or a partner is removed. The chef's screen says when a partner, a station or a figure is out of date.
- Disabling or enabling a student, or keeping two apart, moves nobody. But while a station has a disabled student, or two who are kept apart, publishing is refused with their names. If a published one has, even someone who has since been removed, the Pairs screen warns of it in place of "Students see these pairs."
- The chef keeps a student apart from any classmates on that student's screen. It works both ways, in that class only, and a station that has both shows a warning. Someone who has been removed stays listed there, marked "Removed", and the chef can still undo it.

### Locks
- The chef can lock a station that has two or three cooks, and unlock it. Moving anyone in or out, or removing one of its cooks from the class, unlocks it. Dropping a cook back on their own station doesn't.
- Suggest leaves a locked station's cooks and number alone, even if they share no dish. But it unlocks and rearranges one that has a disabled student, or two who are kept apart.
- A lock doesn't put the published pairs out of date.

### Rounds
- "Finish round" asks first, and then records the published pairs and figures as the class's next round, numbered from 1 and dated when it's finished. It takes them down and unlocks every station, but moves nobody. Publishing again, or taking down, records nothing.
- Finishing is refused if nothing is published, or if pairs have been published since the ones that the chef saw, even the same ones. A disabled student, or two who are kept apart, don't stop it, since it records what students were told.
- The chef sees every round, newest first. A student sees the round, date, partners and taste to double-check of each of their own past stations. Removed students stay in their rounds, and everyone is shown by the name that they have now.
- The chef can delete the latest round, after confirming, if it's still the one that they saw. That frees its number, and publishes nothing.
- Suggest avoids the partners of a class's last 0 to 10 rounds, as its chef chooses, and 3 at first. Each two cooks at a station count one repeat for each of those rounds in which they shared a station.
- Whatever that setting is, the board says which of a station's cooks have been together, and their latest round. A trio who were all last together in one round get one line. Repeats never block publishing.

### Disabled students
- A disabled student keeps their seat and their scores. Their chef sees them marked "Disabled" in the list of students, on their screen, on the board, in the published pairs and in the rounds.
- Suggest treats them as absent, and moves them to Not placed unless they're sitting out. "Publish without …?" doesn't list them, and an open tasting's progress and the count before a close leave them out.

### Names and addresses
- The chef always sees a student's email address in the list of students, on the student's screen and in the question before removing them.
- Two students may have the same name, ignoring capitals and spaces at the ends. Their chef then also sees their addresses on the board, in the published pairs, in the rounds, among those kept apart, in a tasting's progress and results, and in any question or refusal that names them. Names that only look alike, or that differ by spaces inside them, aren't the same.
- A removed student doesn't count as a namesake of those who stay. In the published pairs, in the rounds and among those kept apart, they keep their own address if they share a name with anyone in any of those or in the class.
