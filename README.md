# Woolshed

Woolshed scores a shearing contest. A timekeeper clocks each heat, a board judge counts faults during the shearing, and a pen judge inspects the shorn sheep knowing only a pen number. The results show whether speed or neatness decided each place, and how many seconds faster each shearer needed to be to gain one.

It's a web page and its server, written in Stet. NOTES.md has the detailed rules.

## How a score is worked out
A score is a total of penalty points, and the lowest wins. Time costs one point for every 20 seconds, unless the organiser chooses another rate. Each judge adds the faults that they counted, divided by the sheep shorn. Equal totals go to the shearer with fewer faults for each sheep.

## Running a contest
Start the app with this command, which needs Node 22.15 or later.

    ADMIN_EMAIL=admin@example.com ADMIN_PASSWORD=a-long-password stet run

1. Open http://127.0.0.1:8080, and sign in with that address and password.
2. Under People, invite Olive (olive@example.com) as an organiser, and Tim, Bea and Pat as members, with addresses like hers. Each mail is printed in the terminal. Open each one's link, and choose a password.
3. Sign in as Olive, and choose New contest. Give it a name and a date, five sheep each, two stands and 20 seconds per point.
4. Under Officials, appoint Tim as timekeeper, Bea as board judge and Pat as pen judge. Under Shearers, add Ann, Bo and Cy in that order, which puts Ann and Bo in heat 1 and Cy in heat 2.
5. Under Overview, choose Start shearing. Shearers now shows the pen that each was drawn at random. On a real day that list goes to whoever pens the sheep, and never to Pat. Here you play everyone, so note the numbers.
6. Sign in as each official in turn, open the contest, and save their column of the table below under My sheet. Tim can type the times, though on a real day he'd use the stopwatch. Everyone shears five sheep.
7. Sign in as Olive again, and choose Release results under Results.

| Shearer | Time | Board faults | Pen faults | Points | Place |
|-|-|-|-|-|-|
| Ann | 5:00.0 | 5 | 10 | 15 + 1 + 2 = 18.000 | 1st |
| Bo | 4:40.0 | 6 | 19 | 14 + 1.2 + 3.8 = 19.000 | 2nd |
| Cy | 1:40.0 | 40 | 60 | 5 + 8 + 12 = 25.000 | 3rd |

The results say that neatness decided all three places, and that Bo needed to be 20.1 seconds faster. Choose Cy's name to open the scorecard. It says "No speed would have been enough", and that it would have taken 31 fewer faults.

For another round, choose Make a final on the results. Scratch anyone who won't shear under Qualifiers, and run it like any contest. Once it's released, Overall has the places for the whole show.

## What's proved
`stet prove` shows these for every input. They're about the server's calls that return, and take Stet's store and sign-in on trust. Nothing on the page is proved, including the stopwatch.

**Scores** (src/fairness.stet, src/standings_spec.stet, src/margins.stet)
- The standings list each shearer once, in order of place. A shearer has a place just when all three parts are in and they haven't withdrawn.
- The lower total wins, equal totals go to fewer faults per sheep, and being faster or neater never costs a place. Points are right to the nearest thousandth, and rounding never changes who is fastest or neatest, or which way a gap goes.
- Runs with the same pace and faults per sheep are level, unless one is charged for unshorn sheep. When those count double, a short run loses to any longer one that was no slower and no rougher for each sheep, and a full run's total is unchanged.
- The seconds that a shearer is told they needed would gain a place, and a tenth less wouldn't. The same goes for the fewer faults that they needed.
- A shearer is compared with rivals from the places just above and below. "Tie-break" is said just when the totals are equal. Otherwise "speed", "neatness" or "both" is what the winner did better.

**Marks and who sees them** (each `record`, src/cards.stet, src/access.stet)
- A save stores what was sent, for just that shearer or pen. Taking back a time removes only that time, from that start of the stopwatch.
- Each card has the shearer's own time, board faults and pen's faults. The organiser's list shows that same pen.
- Each sheet goes only to its own official, and the list with the pens goes only to the contest's organisers.
- Until release, organisers get all the standings, a shearer gets just their own time, sheep count and board faults with their points, and nobody else gets any. A demoted organiser doesn't count as one. After release, everyone who is signed in gets them.

**Changes** (src/rules.stet, src/whole_draw.stet)
- Each official changes only their own part, and only during the shearing. Only a contest's organiser starts or releases it, no stage is skipped, and an entry never moves to another account.
- Once shearing starts, nobody changes jobs, the scoring is fixed and no entry is removed. Each shearer has exactly one pen, which stays theirs alone, and is marked empty just when they've withdrawn.
- After release, a contest's details, jobs, entries, pens, marks and qualifiers never change.

**Heats** (src/heats.stet, src/start_list.stet)
- Everyone who is signed in gets the start list, apart from a pen judge before release, even one who stood down during the shearing. It has each entry once, and gives the same heats and stands as the timekeeper's sheet.
- Those who entered before the start never share a stand in a heat. A late entry's saved heat and stand never change. They avoid the stands that were found to be taken and the heats that were found to have a time, but finding those is only tested.

**Finals** (src/qualifying.stet, src/finalists.stet, src/overall.stet)
- Only a released round's organiser makes its final. A shearer on its list of qualifiers is in just when they aren't scratched, and fewer than the chosen number of unscratched shearers were placed above them. Nobody else is in, and scratching one never puts another out.
- Only the scratchings on that list can change, and only before the start, by an organiser or by a shearer who scratches themselves.
- Given the earlier round's runs, each qualifier gets the right place, and the right seconds to reach the cut.
- There's no overall list before release. It has everyone on the earlier round's overall list once, with those ranked in the final first, then its other finalists, and then the rest.

**Accounts** (src/main.stet, src/people.stet)
- Only an admin disables or enables an account.
- An organiser can't delete the invitation of someone who has a job in a contest that they don't run, or rename their account. One who is a pen judge can delete no invitation until that contest is released.

**Blind judging** (src/secrecy.stet, src/main.stet). Until release, these hold for each query about a contest and each save of a mark, including any refusal.
- Nobody but the contest's organisers is sent anything that depends on whose pen is whose. Only two functions can look that up, and the draw uses no seeded generator.
- No timekeeper, judge or onlooker is sent anything that depends on the value of another official's mark.
- Nothing that a shearer is sent depends on any pen's count or a rival's marks. Whether those are in shows only in the progress counts, and in a late entry's heat.
- The pen judge sees pens come and go, but nothing that depends on the entries, apart from the progress counts and whether there are enough shearers to start. While a final is being shorn, even their progress counts don't.
- No round's list of qualifiers or of rounds gives those secrets away. For a pen judge, People's list and the reply to deleting an invitation don't depend on who is entered.

Those last proofs don't cover other calls, how long a reply takes, or whether a contest's own calls show whose account is entered. They count a pen judge who has stood down as an onlooker, apart from the start list and People. For People, the officials and what's still needed, they're about the function that builds the reply.

## What's checked as it runs
Each change is also checked against the rules under Changes, and a final's entries against its qualifiers, before it's saved. The server won't start on data whose pens or finalists break those rules. Three more rules are checked on every change, and aren't proved: just the finalists are shearers in a final, no reserve has a job before its start, and only staff set someone else's account name.

## What's only tested
`stet test --scripts` needs Chromium and Python 3 too. It tests the page, including the stopwatch, unsaved marks, printing, and which rival a place is said to be decided against. Touch is tested on Chromium's emulated screen, and not on a real phone. These are also tested, and not proved:
- Valid requests are accepted, the sheets and the progress are right, and shearing starts only with all three officials.
- Pens are drawn at random, heats fill in order and match the organiser's list, and a name is entered only once.
- A final's list is made from the earlier round's results, and the right officials keep their jobs. The overall list goes back through the rounds, and matches each finalist to their earlier entry.
- Only an admin gives roles, being entered always counts as having a job, and repeating an invitation is refused on the same terms as deleting it.
- A job in one contest gives nothing in another, and no other route or round gives away the draw, a late entry or a mark.
- Contests that the first release saved keep their heats, stands, totals and places.
- The app copes with races, stale screens, lost replies and crashes, and with three rounds of up to 200 shearers.

## Limits
**The stopwatch and the sheets**
- Keep the stopwatch on the screen. While it's off the screen or the phone is asleep, a change of the device's clock makes the times wrong by as much, with no warning. If that puts the start in the future, Stop says to type the time. A device that sleeps without hiding the page may leave the sleep out of the time.
- After a Reset with no signal, keep the page open until the signal returns. If it's closed, reloaded or signed out first, or the results are released, a lost time that did reach the server stays like any saved one.
- Reset drops a withdrawn shearer's unsent time without naming it or taking it back.
- A sheep count that's typed before Stop is refused until "Keep mine" is pressed.
- After a long outage each time has to be sent by hand. A count can't be changed while it's being sent.
- The app can't tell that a heat has begun until it has a saved time, so add a latecomer between heats or after the first time is in.

**Blind judging**
- The app goes by accounts, so it can't tell if someone has a second one, or if an official is also entered by name alone.
- It can't keep the pen judge from watching the board, or from reading the start list on a wall or before they're appointed. So appoint them before you take entries.
- Their sheet gains or loses just one pen at a late entry, a withdrawal or a reinstatement, so if they hear who it was, they know that shearer's pen. Outside a final, the progress counts can also show whether a withdrawn shearer had shorn. With only one shearer there's no secret at all.
- When no pens or all of them are judged, a shearer can tell whether theirs is, but never its count.

**Names and accounts**
- A name can be entered twice with U+2018, U+02BC or U+02BB for its apostrophe, or with look-alike letters from another alphabet. U+3164 or U+2800 passes as a whole name.
- Anyone can join, and calls aren't limited, so one member can keep the server busy, and someone with 200 addresses can fill a contest.
- An organiser can delete a disabled invitation and invite that address afresh, which makes a new account that works.
- Only a round's own organisers can make its final, and nobody can be appointed or step in after release, so appoint a second one first. If they've all gone, an admin has to enable one again, or give them back their role.
- Officials doesn't mark a demoted organiser.

**Printing**
- Winners' names can break in mid-word, and one very long word pushes the draw's columns off the page.
- Results that are printed from a phone lack Time, Board and Pen.

## Finding your way
Start at src/state.stet for the data, and src/access.stet for who sees what. The screens are in site/src/, and share/ has what both sides use. `stet run --watch` reloads the page as you edit it, at port 8081, so change a mailed link's 8080 to that.

The page uses Stet's data table, dialog, toasts, tabs, menus, tooltips and combobox. Each heat of the start list is a table of its own, so that it can be kept whole on paper. A contest's screens are links and not tabs, since each has its own address. The sheets are forms and not the data table's grid, since they need large buttons on a phone. Stet has no part for charts, so that one is plain SVG.

## Putting it online
Stet's pages are experimental.

For a hosting service, run `stet release --verify --target x86_64-linux-gnu` and then `stet deploy docker`, which adds a Dockerfile and out/backup. Ship everything in out/, and give it these settings. `stet doc DEPLOY BACKUPS` has the rest.
- HOST=0.0.0.0 serves other machines, and PORT is 8080 by default. HOSTS lists the names that people call it by, separated by commas, such as notes.example.com or a router's nas.lan or nas.fritz.box. The server refuses any other, apart from an address or a local name such as localhost.
- STET_BEHIND_PROXY=https says that a proxy in front of it handles TLS. With no proxy, as on a local network, set it to `none`. Passwords and cookies then travel unencrypted.
- DATA is the folder that it saves in, which has to be on a disk that lasts. After the first start, set DATA_THERE=1, so that it won't start empty if that disk is missing. Back it up with `out/backup --from FOLDER --to NEW_FOLDER`, and never with cp.
- Earlier releases can't open data that this one has written, so take a backup before you upgrade.
- ADMIN_EMAIL and ADMIN_PASSWORD add an admin. Use an address that's yours, since its mail can reset the password. If no admin can sign in, a new address adds another.
- SMTP is the mail relay's HOST:PORT, and SMTP_LOGIN is user:password@HOST if it needs a login. MAIL_FROM is the sender's address, and SITE_URL is where a mail's links lead.
