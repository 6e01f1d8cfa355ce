# Reviews

Of the bugs below, only the Join button that runs off a phone's screen is still open. The owner has answered every question: Backspace no longer undoes a keeping apart, and NOTES.md has the rest.

## 2027-01-09, of 6a322b7

Two bugs, both on the page. I found no wrong figure, leak, lost data or panic on the server.

### Bugs, worst first

**1. On a tablet, or a phone on its side, the tables of leans lose their numbers.**
- **Input.** The chef scores a dish 5, 5, 5, a student called A scores it 7, 5, 5, and the tasting closes. The chef opens Students in a window that's 820 px wide, as an upright iPad is. In a scene, that's `class_of_six()` and `tab.resize(820, 900)`.
- **Right answer.** A's row reads +2.0, 0.0 and 0.0, as it does at 768 px and at 1280 px. NOTES.md says that a lean is "shown to a tenth of a point".
- **What it did.** A's row has a bar and a bare "+" for salt, and no figure for the other two. No lean in the table has a digit. It happens from 769 px to about 920 px, however short the names are: at 844 px, +2.0 reads "+2", and at 900 px its last digit is cut in half. "How each student did in this tasting" and a student's "Tasting by tasting" are cut off in the same way. The digits are in the page's text, so look at a screenshot.

**2. The chef can't rename a dish once its tasting has closed, so case 5 of the ticket can't be done in the app.**
- **Input.** Set out Dashi in Broths, score it and close the tasting. As the chef, open Broths, to rename Dashi to Kombu stock.
- **Right answer.** There's a way to rename it. In the ticket on biggest misses, Broths has closed, and "the chef renames Dashi to Kombu stock, and A's second line has the new name". NOTES.md lists a miss's dish and tasting "by the names that they have now", and a dish only has misses after the close.
- **What it did.** "Rename Dashi" is there until the close. Afterward only "Rename Broths" is, and no other screen renames a dish, so a mistyped name stays in every student's results and misses. The test of case 5 passes, but it calls the server and doesn't use the page.

### For the owner to decide
Each of these was seen, and could be what you want.
- **Should a closed tasting show the scores on a dish that wasn't finished?** The ticket's student C has the miss "Consommé salt +3". Its link leads to "You didn't finish scoring this", with the chef's 5 and without C's 8. The chef's results leave it out too. Such a score can be seen nowhere unless it's one of the five biggest misses.
- **Is a needless repeat acceptable in a class of over 20?** README.md names this gap, but NOTES.md says that Suggest "has the fewest repeats". In 1,420 suggestions for random classes of 21 or 23 who had missed many dishes, two had one repeat more than they needed, such as 2 where 1 would do. Both were avoiding 10 rounds. In 70 other suggestions for 21 or 22 students, the sum of squared errors was up to 11% above the best.
- **Should spaces inside a name count?** "Ann Lee" and "Ann  Lee", with two spaces, are drawn alike on the board, in the published pairs and in the results, and neither gets an address. So the chef can't tell which is which. NOTES.md says that names that only look alike don't count.
- **Should Backspace undo a keeping apart?** Once the "Keep apart" field is empty, each further press removes the last classmate and saves that, with no question. So one press too many, in mending a typo, lets Suggest pair the two.
- **Should every chef see every address?** People shows any chef each account's address and whether it's disabled. That includes other chefs' students, and the classmates of a chef who takes a class as a student.

### What I tried
- **On the built server:** the queries about a class as a visitor, a stranger, another chef, an admin, a student and a demoted chef; invitations that collide with an account or a higher role; scores, names and codes at and past their limits; a 61st student; five students scoring during a close; six finishes and six deletes of a round at once; a repeated call; and a kill and restart.
- **Suggest:** terms of 30 rounds for 19 to 59 students, which had no repeat; an exact search of my own for 13 to 23 students; and up to 60 students with all scores tied, 100 dishes, 20 separate trios, or most of them kept apart. The slowest took half a second.
- **On the page:** late, lost and offline taps, a tap that arrives after the close, drags behind a slow lock, a student joining while the chef confirms Publish, double clicks on Start over, Finish and Delete, removing and rejoining by the link, sorting, random steps, and widths from 360 to 1280 px.

## 2027-01-09, a second look, of cdef8e2

Three more bugs, all on the page. The code hasn't changed since the review above, so its two are still open. I found no wrong figure, lost data or panic, and no leak from the server.

### Bugs, worst first

**1. The browser's Back and Forward show the chef's scores in an open tasting.**
- **Input.** The chef scores Pho 2, 3, 4 and opens its tasting. They switch off "Cover my scores", as they must to score a late dish, and leave by the link to the class. Later, with students watching, they press Back to see who has finished.
- **Right answer.** The scores are covered, as they are after a reload or a link. NOTES.md says that while a tasting is open, the chef's own screen "starts with their scores covered", and a test is called "however the chef reaches an open tasting, no score shows until they ask".
- **What it did.** The switch is off, and 2, 3 and 4 are lit up beside the class's progress, while students can still change theirs. It's the same two hours later, and after leaving by Back and returning by Forward.

**2. If both partners' names are in Arabic or Hebrew, "Disabled" is drawn beside the wrong one.**
- **Input.** דוד and שרה are published at one station, and an admin disables שרה. The chef finishes the round and opens Rounds. In a scene, that's `class_of_six()` with A and B renamed, and B disabled.
- **Right answer.** The mark is beside שרה, as it's beside Sara in "Omar & Sara". NOTES.md says that the chef sees a disabled student marked "in the published pairs and in the rounds".
- **What it did.** The two names swap sides and the mark stays at the end, so it's beside דוד, who isn't disabled. "What students see" does the same, though the board above it marks the right student. A namesake's address also lands beside their partner. The page's text is in the right order, so look at a screenshot.

**3. On a phone, the button that joins a class runs off the screen if the class has a long name.**
- **Input.** Call a class "Foundations of Classical Sauces, Monday evening group", which is 53 of the 80 characters allowed. A student opens its link in a window that's 390 px wide.
- **Right answer.** The button fits in its card, as the heading above it does.
- **What it did.** It ends at 469 px, so the page scrolls sideways. A name of 45 characters does it too, and one of 37 doesn't. Most of the button is still in reach, so this only looks bad.

### For the owner to decide
Each of these was seen, and could be what you want.
- **Should "Take down" ask first?** It's next to "Finish round", which does ask, and one press discards the published pairs. If a tasting has closed since, the board has new figures, so publishing again doesn't bring back what students were told. In my class, a pair who were told to check salt would have been recorded as checking sourness.
- **Should a student's card show their partners' whole names beside the bars?** It cuts them at about 12 letters, even at 1280 px. In a trio with Christopher Lee and Christopher Park, both rows read "Christopher …", and only their order says whose lean is whose.
- **Should a removed student's scores stop a tasting from being deleted?** If a stranger with the code scores a dish and is removed, everyone's progress is "0 of 1", yet deleting is refused with "A student has already entered scores". The chef can't see who, and can only close the tasting.

### What I tried
I kept to what the review above doesn't list.
- **On the built server, with 60 students:** upgrading from the build before rounds, which kept every palate, plan and published pair; going back to that build, which was refused and lost nothing; a second server on the same data, which waited; a data file cut short, which was refused; a student's address as ADMIN_EMAIL, which didn't promote them; all 60 scoring ten dishes at once, with every score kept and no call over 0.2 s; and titles with control characters, markup and emoji.
- **Accounts:** creating one from a class's link when the address is invited or taken, reloading while waiting for the mailed code, a session that ends on the score sheet and a classmate who then signs in there, and finding one of 70 invitations under People.
- **On the page:** Back after a score, the counting switch and the rounds setting; Back or a new publishing behind an open question; reloading, closing the tab and signing out with taps unsent; a phone that sleeps through a close, a publishing and a restart; a slow Clear; keeping several apart on a slow line; renaming from two places; deleting a tasting under a student; the board by keys and by touch; dark mode, printing and 320 px; and long and right-to-left names.
- **Not tried:** `stet release`, out/backup and a real mail relay.
