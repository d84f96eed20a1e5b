# Notes

## Open questions
None.

## Rules that always hold
Each person has at most one job in a contest. Until its results are released:

| Job | Sees | Does |
|-|-|-|
| Organiser | Everything, including whose pen is whose | Sets up the contest, appoints officials, enters and withdraws shearers, starts the shearing and releases the results |
| Timekeeper | Names, heats and times | Enters times and sheep counts |
| Board judge | Names, heats and board faults | Enters the faults made during the shearing |
| Pen judge | Pen numbers and pen faults | Enters the faults found on the shorn sheep |
| Shearer | Their own heat, stand, time, sheep count and board faults, with the points for those | Can pull out before shearing starts |
| Anyone else who is signed in | The contest's details, officials and progress | Can enter before shearing starts, unless it's a final |

All but the pen judge also see the start list. After release, everyone who is signed in sees that, the results, the pen numbers and every scorecard. Visitors see nothing.

1. Each official enters only their own part, and only while shearing is under way. An organiser enters none.
2. Until a contest is released, no screen or refusal, in any round, tells its pen judge whose pen is whose or who entered late, whatever their role. README.md's limits say what they may still work out.
3. Until release, no pen judge's count and no rival's mark changes anything that a shearer is sent, apart from the progress counts and a late entry's heat. No round tells anyone more of a final's marks than they'd know in an ordinary contest.
4. Once shearing starts, the scoring can't change, and nobody changes jobs, even after standing down. So nobody who has seen the pen draw can become the pen judge.
5. Pen numbers are drawn at random. Once shearing starts, each shearer has exactly one. No two in a contest share one, and none is ever changed.
6. Each entry has one heat and stand, which no other shares, and which is the same on the start list and the timekeeper's sheet. Once shearing starts, it never changes.
7. A shearer is ranked only when all three parts are in. The lowest total wins. Equal totals go to the one with fewer faults for each sheep, with both judges' counts added. Shearers who are level on that too share the place.
8. Nobody loses a place by being faster or neater, and nobody gains one just by shearing fewer sheep.
9. The seconds that a shearer is told they needed would have gained a place, and a tenth less would not, short runs included.
10. Only a contest's organiser starts it or releases it. Released results and overall lists never change, whatever is done in a later round.
11. A new version of the app leaves every saved contest with the heats, stands, totals and places that it had.
12. A final's shearers are exactly those who qualified: each who was ranked in the earlier round, isn't scratched, and had fewer than the chosen number of unscratched shearers placed above them. Nobody is in it while an unscratched shearer who was placed as high or higher is left out.
13. Only an admin disables or enables an account. An organiser can't delete or repeat the invitation of someone who has a job or an entry in a contest that they don't run.
14. While a heat's stopwatch is on the screen, a change of the device's clock changes no time, even after a later reload.
15. A time that Reset says is lost doesn't end up as the mark, so long as the device can take it back. Reset never takes away a time from another start of the stopwatch, or from another timekeeper.
16. A sheet never shows "To do", or an older mark as saved, in place of a mark that its official has entered and not dropped by Reset.

## Other rules
- Anyone can join, with a code that's mailed to them, and organisers can invite members. Admins can demote or disable each other.
- Only an account with the organiser or admin role can create or organise a contest. A demoted organiser loses their contests until the role is given back.
- An admin has no say in a contest unless they step in as its organiser, which they can do if they have no other job in it.
- Several people may share a job, as with a relief judge. They share one sheet, and can correct each other.
- An organiser can't stand themselves down.
- A withdrawn shearer, or an official in a released contest, still keeps other organisers from deleting or repeating their invitation. An official who has stood down doesn't, and nor does being a reserve. An admin can delete or repeat any invitation. People offers only what's allowed.
- An organiser who is a contest's pen judge, or stood down from that during the shearing, is told to ask an admin to delete or repeat any invitation until it's released. People and each refusal use the same words. They can still invite someone new.
- A contest's date is only a label. It may be in the past, and nothing happens when it comes.
- A contest takes up to 200 shearers, and no two may have the same name, ignoring case, extra spaces, characters of no width, and the difference between ' and ’. A shearer needs no account, and one can only be linked as they're entered.
- Shearing can start once there's a shearer and all three officials. Someone who hasn't accepted their invitation counts, but not if it's been deleted or their account is disabled. The organiser's page then lists that job as still needed, and marks a disabled official for organisers alone. Until the start the organiser can delete the contest.
- Shearers who enter before the start fill the heats in order of entry. After the start only an organiser can add one, who gets a pen at once. They take the last heat's next stand if one is free and nobody in that heat, withdrawn or not, has a saved time. Otherwise they open a new heat, at stand 1.
- After the start a shearer is withdrawn, and not removed. They leave the officials' sheets and have no place, but keep their marks in case they're reinstated.
- The organiser is warned not to tell the pen judge who entered late, withdrew or was reinstated, or show them the start list. When appointing one during the shearing, they're warned to choose someone who hasn't followed that list.
- Until release, a shearer's scorecard says that the rest comes with the results.
- A contest sets a number of sheep, and any other run's time is scaled to that number at the same pace. With "Unshorn sheep count double" on, each sheep that a run is short by is charged at twice the shearer's average time for a sheep. The charged time is their time for points, places, "speed" and "Fastest", but the seconds needed come off their real clock. The scorecard explains the charge.
- That setting is part of the scoring. It's on for a new contest unless the organiser turns it off, and off in any contest that was saved before it existed.
- A place is "decided" by whatever kept the shearer ahead of the next one down: speed, neatness, both, or the tie-break. Last place shows what it was lost on.
- Results may be released with parts missing, after a warning, if at least one shearer is ranked. The others are listed with no place.
- Times are kept to a tenth of a second, and are under 100 minutes. A run has 1 to 50 sheep, and each judge counts up to 999 faults.
- The stopwatch runs on the timekeeper's own device. Stop saves that shearer's time at once, with the contest's number of sheep, which the timekeeper corrects afterwards if it differs. Clearing a time puts them back on the running clock, whoever clears it. Reset names each time that isn't known to be saved, apart from a withdrawn shearer's, and drops it, even if it's saved while Reset is asking. The heat can be restarted at once. If a shearer is stopped again before their lost time has been taken back, the new one waits for that.
- On a touch screen each finger stops its own shearer as it lifts, however many are down, and fingers that lift together give the same time. One that scrolls the page, or lifts off its button, stops nobody.
- A mark that isn't saved yet stays on its official's device, even through a sign-out, though Reset drops the stopwatch's. Its form shows it, and says that it isn't saved, wherever they've looked in between. While it's being sent it can't be changed, nor while the page is asking whether it was saved. A stopped time shows on its Stop button, and one that's being typed in another tab is quoted under the form.
- Points are shown to three decimal places, but places are decided on the exact fractions. So the parts may differ from the total by 0.001, and a lead that rounding would hide is shown as 0.001.
- After a shared place the next is skipped, as in =1st, =1st, 3rd. Drawing level with the shearer above counts as gaining a place.

### The start list
- Every contest and final has one, at every stage. It goes heat by heat, with each shearer's stand and name in order of stand, and has no pen numbers or marks. A shearer's own row is highlighted. With nobody entered, it says so.
- It follows the day without a reload. Before the start it says that it can still change. A final's reserves aren't on it.
- A withdrawn shearer stays on their stand, marked "Withdrawn" until they're reinstated.
- It prints with the contest's name and date, and no heat is split across pages.

### Finals
A final follows every rule of a contest, apart from these.
- A round can have one final, with from 2 to the number ranked going through. That number can't be changed, but deleting the final before its start allows another. A released final can have its own, and each round links to all the others.
- Its details and scoring start as the earlier round's. Organisers and officials keep their jobs, unless they stood down, their account is disabled or deleted, or they're a demoted organiser. No marks or pens carry over.
- Finalists keep their names and accounts, even a disabled one. Nobody enters, or is added, removed or renamed. They fill the heats in order of earlier place, and then of earlier heat and stand.
- The other ranked, unscratched shearers are reserves, who have no job in the final.
- Before the start, a finalist who pulls out is scratched, and an organiser can scratch or restore anyone on the list. Finalists and stands follow at once.
- Before the start, giving a reserve a job scratches them, as does an admin's stepping in. Nobody is restored while they hold a job, and standing down doesn't restore them. After the start a reserve can be given a job, and stays listed as a reserve.
- A final needs two finalists to start, or the qualifiers' list would name the only pen. For a walkover, the organiser restores someone, starts, and withdraws them. After the start finalists can only be withdrawn or reinstated, and nobody replaces them.
- Everyone signed in sees the qualifiers' list, which stops changing at the start. Anyone whose earlier place was outside the chosen number has the seconds that would have put them inside it, ignoring scratchings. A tenth less would not have.
- While a final is being shorn, its pen judge isn't told how many times or board counts are in.
- A released final has an overall list: those ranked in it, then its other finalists, then everyone else who had an overall place. The last two groups go by the earlier round's overall places, and those who are level within a group share a place. Each row has the last round in which they were ranked, and links to that scorecard. Those never ranked come last, with no place, and link to their first round's. On a phone each name is beside its place, and as large.
