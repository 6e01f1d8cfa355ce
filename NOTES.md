# Notes

## Open questions
None.

The owner has decided these, which the brief and the tickets left open:

- **Scoring above the chef is underseasoning,** since someone who finds a dish saltier will stop salting sooner. Scoring below is overseasoning.
- **An odd class gets a trio,** which is compared on the dishes that all three tasted. Missed dishes may call for more.
- **Partners see each other's averages on their shared dishes,** even on one, which gives away the scores for it.
- **A pair double-checks the taste on which they're furthest off together,** and not the one on which they disagree most.
- **One shared dish is enough to pair on,** and counts for as much as twenty.
- **A class keeps its chef.** If they leave, nobody takes over, and the students keep their results.
- **"Lowest error first" goes by a station's own remaining error,** whether it's a pair or a trio.
- **A removed student stays among those kept apart.** The chef sees them marked "Removed", and can undo it.
- **A round can be finished with a disabled student, or two who are kept apart,** since it records what students were told.
- **Biggest misses wait for the tasting to close,** since one in an open tasting would give away the chef's score and the student's. Until then they're neither listed nor counted in "and 2 more".
- **A tasting's results leave out a student's scores on a dish that they didn't finish,** even if one is among their biggest misses.
- **Above 20 students, Suggest may miss the fewest repeats or the lowest error.**
- **Names that differ by spaces inside them aren't the same name.**
- **Every chef sees every account's address under People.**
- **"Take down" doesn't ask first.**
- **A student's card may shorten names beside its bars.**
- **A removed student's scores still stop a tasting from being deleted.**

## Rules that must always hold

### Who may see and do what
- **A visitor** can sign in or create an account, and sees nothing else.
- **A student** joins a class with its code. There they score the dishes of an open tasting, and see their own scores, their own palate, their own biggest misses, their own published pair and their own past stations. Once a tasting has closed, they see the chef's scores for it.
- **A chef** starts classes. In their own, they set out and score dishes, open and close tastings, remove students, keep students apart, arrange, lock and publish the pairs, and finish and delete rounds. They see a student's scores once the tasting has closed. They can also see the list of accounts, invite students and withdraw those invitations.
- **An admin** is a chef who can also give out roles, and disable or enable accounts. That doesn't let them into another chef's class.
- Only an admin can shut an account out, or let it back in.
- Nobody but the student and their class's chef can see a student's misses.
- Nothing in a class gives a student a classmate's email address.
- Someone who isn't in a class can't see or change anything in it.

### Scores
- No student can learn the chef's scores for a tasting until it closes.
- However the chef arrives at an open tasting, even by Back or Forward, none of their scores shows until they ask for them.
- A closed tasting never reopens, and nobody's scores in it are ever added, changed or removed.
- Only I can enter my scores, and only while I'm in the class and the tasting is open.
- Only a class's chef can change the class, its tastings, its dishes, the chef's scores, its pairs, its locks, its rounds or who is kept apart.
- A chef is never a student in their own class.
- A tasting doesn't close until it has a dish and the chef has scored every dish.
- Every listed miss is real: both scores are the saved ones, for that dish and that taste.

### Pairs
- Only closed tastings count toward a palate or a pair.
- Partners are compared only on dishes that all of them tasted.
- An error in one taste never cancels an error in another.
- A pair is told to double-check the taste on which they're furthest from the chef together.
- Nobody is published in two pairs, or alone.
- Publishing never places a student who is disabled at that moment.
- Students see nothing of the pairs until the chef publishes them, and then only their own.
- Two students stay kept apart until the chef deliberately undoes it.
- Two students who are kept apart are never suggested, or newly published, at one station.
- A finished round keeps exactly the stations, cooks and figures that were published, until it's deleted.
- No student is told who is kept apart, what is locked, or anyone else's past station.

### Screens
- Every lean is drawn whole, at any width from 360 px up, whatever the names.
- Every mark or address is drawn beside the student it belongs to, whichever way the names are written.

## Other rules
- A score is a whole number from 1 (none at all) to 9 (overpowering).
- A student has tasted a dish once they've scored all three of its tastes. A dish that's partly scored doesn't count toward a palate or a pair.
- A class holds up to 60 students, and anyone who has its code can join it. The chef can change the code.
- Removing a student changes the code. Their scores are kept, and come back if they join again with the new one.
- Only an admin can withdraw an invitation that has been disabled, since that frees its address for a new account.
- A chef who is demoted loses their classes until they're a chef again.
- Students don't see a tasting while it's being prepared. It needs a dish before it can open, and more can be added until it closes.
- The chef can change their own scores until the tasting closes, and meanwhile sees only how many dishes each student has tasted.
- While a tasting is open, the chef's own screen starts with their scores covered, even if a dish still needs scoring. The switch then stays as they set it until they leave that screen. After Back or Forward, a tasting that's being prepared is covered too, until the server confirms that it hasn't opened.
- The chef is told how many students have finished before confirming a close. If more have dishes left by then, the tasting stays open, and the chef can close it again.
- A dish that a student has scored can't be removed, and nor can its tasting.
- After the close, the chef can stop a dish from counting toward palates, biggest misses and pairs, as when they mistyped its score. Its scores stay as they were, and students see that it isn't counted.
- The chef can rename a dish at any stage, whether or not it's counted, and that changes nothing but its name. After the close, no dish can be added or removed.
- A student's lean on a taste is the average of their score less the chef's, over every counted dish that they've tasted in that class. It's shown to a tenth of a point, and under half a point is called in tune.
- A pair's remaining error is how far its average lands from the chef on each taste, added up without signs.
- Suggest never joins students who share no dish or are kept apart. Within that it places as many as it can, then makes no more trios than that needs, then has the fewest repeats, and then keeps the sum of the squares of the remaining errors low, so that no pair is left far off. There may be several trios, even in an even class.
- Suggest gives new stations the lowest free numbers, lowest error first, and moves anyone left over to Not placed. It's refused, changing nothing, only if it would leave no station at all.
- If two tastes tie as the one to double-check, it's the one on which the partners are further off by themselves, and then salt, sourness and sweetness in that order.
- The chef can place anyone with anyone. Partners with no dish in common are told to double-check all three tastes.
- Published pairs and their figures stay as they are until the chef publishes again, takes them down or finishes the round, even if a tasting closes or a partner is removed. The chef's screen says when a partner, a station or a figure is out of date.
- A disabled student keeps their seat and their scores. Their chef sees them marked "Disabled" in the list of students, on their screen, on the board, in the published pairs and in the rounds. Their classmates aren't told.
- Suggest treats a disabled student as absent, and moves them to Not placed unless they're sitting out. Publishing is refused, by name, while one is at a station, and "Publish without …?" doesn't list them.
- An open tasting's progress leaves out disabled students, and so does the count before a close.
- Disabling or enabling someone moves nobody, and changes no published pair. If one has a disabled student, even one who has since been removed, the chef's Pairs screen warns of it in place of "Students see these pairs."
- The chef always sees a student's email address in the list of students, on the student's screen and in the question before removing them.
- Two students may have the same name, ignoring capitals and spaces at the ends. Their chef then also sees their addresses on the board, in the published pairs, in the rounds, among those kept apart, in a tasting's progress and results, and in any question or refusal that names them. Names that only look alike don't count.
- A removed student doesn't count as a namesake of those who stay. In the published pairs, in the rounds and among those kept apart, they keep their own address if they share a name with anyone in any of those or in the class.

### Biggest misses
- A miss is one taste of one dish on which a student's score is 2 or more points from the chef's. It can be on any counted dish of the class's closed tastings, even one that they didn't finish, so someone with no palate yet can have misses.
- The student sees their five biggest under "Your palate", whether over or under, and their chef sees the same on the student's screen. With no misses, the section is left out.
- Ties go to the tasting that was added later, whenever it closed, then to the dish that was set out first, and then to salt, sourness and sweetness in that order.
- Each line has the dish and a link to its tasting, by the names that they have now, the taste, both scores, and the student's less the chef's, with its sign. If there are more than five, the list ends with how many, as in "and 2 more".

### Rounds
- "Finish round" asks first, and then records the published pairs and figures as the class's next round, numbered from 1 and dated when it's finished. It takes them down and unlocks every station, but moves nobody. Publishing again, or taking down, records nothing.
- Finishing is refused if nothing is published, or if pairs have been published since the ones that the chef saw, even the same ones.
- The chef sees every round, newest first. A student sees the round, date, partners and taste to double-check of each of their own past stations. Removed students stay in their rounds, and everyone is shown by the name that they have now.
- The chef can delete the latest round, after confirming, if it's still the one that they saw. That frees its number, and publishes nothing.
- Suggest avoids the partners of a class's last 0 to 10 rounds, as its chef chooses, and 3 at first. Each two cooks at a station count one repeat for each of those rounds in which they shared a station.
- Whatever that setting is, the board says which of a station's cooks have been together, and their latest round. A trio who were all last together in one round get one line. Repeats never block publishing.

### Keeping apart
- On a student's screen, the chef can keep them apart from any classmates, and undo that. It works both ways, in that class only, and survives removal and rejoining. It moves nobody, and changes no published pair.
- Only pressing a classmate's own remove button undoes it, by mouse, touch or keyboard, where Tab reaches it. No key in the "Keep apart" field does, even when it's empty.
- The chef may still drag them together. The station then shows a warning, and publishing is refused with both names.
- If they're already published together, even if one has since been removed, the Pairs screen warns of it in place of "Students see these pairs."

### Locks
- The chef can lock a station that has two or three cooks, and unlock it. Moving anyone in or out, or removing one of its cooks from the class, unlocks it. Dropping a cook back on their own station doesn't.
- Suggest leaves a locked station's cooks and number alone, even if they share no dish. But it unlocks and rearranges one that has a disabled student, or two who are kept apart.
- A lock doesn't put the published pairs out of date.
