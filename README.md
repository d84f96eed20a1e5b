# Woolshed

Scores a shearing contest. A timekeeper clocks each heat, a board judge counts faults during the shearing, and a pen judge inspects the shorn sheep knowing only a pen number. The lowest total of penalty points wins. The results show whether speed or neatness decided each place, and each shearer's scorecard says how many seconds faster they needed to be to gain one. The best can go through to a final, which gives overall places for the whole show.

It's a web page and its server, written in Stet. NOTES.md has the rules, and what was decided where the brief was silent.

## Starting it
This needs Node 22.15 or later.

    ADMIN_EMAIL=you@example.com ADMIN_PASSWORD=a-long-password stet run --watch

Open http://127.0.0.1:8081 and sign in. Mail is printed in the terminal.

1. Invite three officials under People, or let them join.
2. Create a contest, appoint them, and add the shearers, who can also enter themselves.
3. Start the shearing, and print the pen draw for whoever pens the sheep. Everyone but the pen judge can follow the Start list, so put a copy up where they won't see it.
4. Each official fills in My sheet. When the marks are in, release the results.
5. For another round, choose Make a final on the results. Scratch anyone who won't shear under Qualifiers, and run it like any contest. Once it's released, print the prize list from Overall.

Appoint a second organiser before you release a round. Only that round's organisers can make its final, and nobody can be appointed or step in once it's released.

A late entry gets a new heat if the last one is full or has a saved time. Until a time is saved, the app can't tell that a heat has begun, since the stopwatch is on the timekeeper's device. So add a latecomer between heats, or once the first time is in.

Keep a heat's stopwatch on the screen while it runs, and a change of the device's clock won't change any time. While it's off the screen or the phone is asleep, it goes by the device's clock, so a change then makes the times wrong by as much, with no warning. If that has put the start in the future, Stop saves nothing, and says to type the time. It relies on the browser to hide the page before the device sleeps, as a phone's does.

A time that Reset says is lost may already be on its way, so the page takes it back once there's a signal. Keep the page open until then. If it's closed, reloaded or signed out first, or the results have been released, a time that did reach the server stays like any saved one, and has to be cleared or corrected.

Anyone can join, with a code that's mailed to them, and calls aren't limited. So one member can keep the server busy, and someone with 200 addresses can fill a contest. Look-alike letters from other alphabets pass as different names.

Organisers can invite members, and delete or repeat an invitation unless that person is in a contest that they don't run. One who is a pen judge has to ask an admin, until that contest is released. Only admins give roles and disable or enable accounts, and they can demote or disable each other.

## What's proved
`stet prove` shows these for every input. They're about the server's calls that return, and take Stet's store and sign-in on trust. Nothing on the page is proved, including the stopwatch. REVIEWS.md has the bugs that were found outside these proofs.

**Scoring** (src/fairness.stet, src/scoring.stet)
- The lower total wins, and equal totals go to fewer faults per sheep. Each time is first scaled to the contest's number of sheep, with any charge for unshorn ones.
- Whoever wins is placed higher, and being faster or neater never costs a place.
- When unshorn sheep count double, a short run loses to any longer one that was no slower and no rougher for each sheep. A full run's total is the same with or without that setting.
- Two runs with the same pace and faults per sheep get the same place, unless one is charged for unshorn sheep.
- Points are right to the nearest thousandth.

**Marks** (each `record`, `take_back`, src/access.stet, src/entries.stet)
- A save stores what was sent, for just that shearer or pen.
- Taking back a time removes it just when it's that time, and was saved as coming from that run of the stopwatch. Any other stays. Only tested: that each run has its own id, that a typed time has none, and that Reset takes back the times that it names.
- Each shearer's card has their own time, their own board faults and their own pen's faults.
- The pen beside a name on the organiser's list is the one that shearer is scored on.

**Standings** (src/standings_spec.stet, src/margins.stet)
- Each shearer is listed once, in order of place. They have a place just when all three parts are in and they haven't withdrawn. It comes from their time and both judges' counts.
- The seconds that a shearer is told they needed, off the real clock, would gain a place, and a tenth less wouldn't. The same goes for the fewer faults that they needed.
- A shearer is compared with rivals from the places just above and below. "Tie-break" is said just when the totals are equal. Otherwise "speed", "neatness" or "both" is what the winner did better.
- Rounding never changes who is fastest or neatest, or whether a gap to a rival is better, level or worse. Speed goes by the charged time.

**Who sees the marks** (src/access.stet)
- The contest's organisers get all the standings, and after release so does everyone who is signed in.
- Until then a shearer gets just their own time, sheep count and board faults, with the points for those. Nobody else gets any standings.
- Each sheet goes only to its own official.
- Only the contest's organisers get the Shearers list, which has the pens. A demoted organiser gets neither that nor the early standings.

**Changes** (src/rules.stet)
- Each official changes only their own part, and only during the shearing.
- Only a contest's organiser starts or releases it, and no stage is skipped.
- An entry never moves to another account.
- Once shearing starts, nobody changes jobs, the scoring is fixed, no entry is removed and no pen changes hands.
- After release, a contest's details, jobs, entries, pens and marks never change.

**Heats and the start list** (src/start_list.stet, src/heats.stet, src/rules.stet)
- Everyone who is signed in gets the start list, apart from a pen judge before release, even one who stood down during the shearing.
- It has each entry once, with its name and whether it's withdrawn, and says which is the reader's own.
- Everyone on the timekeeper's sheet is on it, in the same heat and on the same stand.
- No two shearers share a stand in a heat. That's proved of those who entered before the start.
- A late entry is given a free stand, within the contest's number of stands, in a heat that has no time. The heat and stand that are saved for them never change.
- Only tested: finding which stands are taken or timed, and so that a late entry shares none. So are the list's order, that a late entry gets the very next stand, and that the organiser's printed draw has the same heats and stands.

**Who is in a final** (src/qualifying.stet, src/finalists.stet, src/rules.stet)
- Only a released round's organiser makes its final.
- A shearer on its list of qualifiers is in it just when they aren't scratched, and fewer than the chosen number of unscratched shearers were placed above them. Nobody else is. Finalists keep the names and accounts on that list, and it shows the right people as finalists.
- Nobody is in while an unscratched shearer who was placed as high or higher is out. Scratching one shearer never puts another out.
- Only the scratchings on that list can change, and only before the start. An organiser changes them, or a shearer scratches themselves.
- Given the earlier round's runs, each ranked shearer gets the right place. The seconds that they're told they needed would reach the cut, and a tenth less wouldn't.
- Only tested: making the list from the earlier round's results and the number that the organiser chose, its order, and that a round has just one final.

**Overall places** (src/overall.stet, src/rounds.stet)
- Those ranked in the final come first, then its other finalists, and then everyone else. Each place is one more than the number of shearers ahead.
- Everyone on the earlier round's overall list is listed once and in order, with the round, scorecard and total of their last ranking.
- There's no overall list before release, and nothing done later changes a released round's marks or its list of qualifiers.
- Only tested: the first round's list, going back through the rounds, and matching each finalist to their earlier entry.

**Accounts** (src/main.stet, src/people.stet, src/rules.stet)
- Only an admin disables or enables an account. But an organiser can delete a disabled invitation and invite that address afresh, which makes a new account that works.
- An organiser can't delete the invitation of someone who has a job in a contest that they don't run, or rename their account.
- An organiser who is a pen judge, even one who has stood down, can delete no invitation until that contest is released.
- Only tested: that only an admin gives roles, that repeating an invitation is refused on the same terms and with no mail, and that being entered always counts as having a job.

**One pen each** (src/whole_draw.stet)
- Once shearing starts, each shearer has exactly one pen, and each pen is one shearer's. It's marked empty just when they've withdrawn.

**Blind judging** (src/secrecy.stet, src/main.stet)

These hold until release, for each query about the contest and each save of a mark. "Sent" includes any refusal.
- Nobody but the contest's organisers is sent anything that depends on whose pen is whose. Only two functions can look that up, and no other code can test a guess at it. The draw uses no seeded generator, whose numbers could be retraced.
- No timekeeper, judge or onlooker is sent anything that depends on the value of another official's mark. They may see how many marks are in.
- Nothing that a shearer is sent depends on any pen's count or a rival's marks. Whether those are in shows only in the progress counts, and in which heat a late entry is given.
- The pen judge sees pens come and go, but nothing that depends on the entries: their names, or who came late or withdrew. The exceptions are the progress counts, and whether there are enough shearers to start. While a final is being shorn, even their progress counts don't depend on the entries.
- No round's list of qualifiers or of rounds gives away any of those secrets.
- People's list, and the reply to deleting an invitation, don't depend on who is entered or who else has a job, for a pen judge of any role, even one who has stood down.

The proofs of blind judging leave these out:
- **Whose account is entered.** A shearer with an account also has a job in the contest, and it's only tested that the contest's own calls keep this from the pen judge.
- **A pen judge who has stood down** counts as an onlooker, apart from the start list and People.
- **Other calls,** such as inviting someone, the other saves, and any new query until it's added to src/secrecy.stet. For People, the list of officials and what's still needed, the proof is of the function that builds the reply.
- **How long a reply takes.**

## What's checked as it runs
Each change is also checked against Changes, One pen each and a final's entries before it's saved. So are rows that another build saved, for those last two, and the server won't start if they break one. That just the finalists have the job of shearer in a final, and that no reserve has any job before its start, are checked in the same way, and aren't proved. That only staff can set someone else's account name is checked on every change, and isn't proved.

## What's only tested
`stet test --scripts` needs Chromium and Python 3 too. It covers:
- Everything on the page, including which rival a place is said to be decided against, and turning a typed time into tenths.
- That valid requests are accepted, and that the progress and what's on the three sheets are right. src/contest_day.tests compares generated days with a plain list.
- That pens are drawn at random, that heats fill in order and those who entered on time keep theirs, that a name is entered only once, that the right people get each job and account, and that shearing starts, and the page says it's ready, only with all three officials.
- That the right officials keep their jobs in a final, that a job scratches a reserve, and that it needs two finalists to start. src/show_day.tests compares generated shows of three rounds with a plain list.
- That an earlier round's results and overall list give away no mark in a later one.
- That no heat of the start list is split across pages, in Chromium's PDFs of 200 shearers.
- That the stopwatch offers the right time, even if the device's clock changes, and that an unsaved mark outlasts a reload, a change of screen and a sign-out, and stays on its sheet while it's being sent.
- That each finger stops its own shearer, on Chromium's emulated touch screen, and not on a real phone.
- That a job in one contest gives nothing in another, and that no other route gives away the draw, whose account was entered late, an official's mark or which rivals are ahead of a shearer.
- That contests which the first release saved keep their heats, stands, totals and places, and can have a final, on data that it wrote.
- Races, stale screens, lost replies and crashes, and three rounds of up to 200 shearers on the built server.

## Where blind judging stops
The app goes by accounts, so it can't tell if someone has a second one, or if an official is also entered by name alone. Nor can it keep the pen judge from watching the board. Their sheet gains just one pen at a late entry or a reinstatement, and loses just one at a withdrawal, so if they hear who it was, they know that shearer's pen. The organiser's screen warns of that. Everyone sees how many pens are judged, so when that's none or all of them, a shearer can tell whether theirs is, but never its count. With only one shearer there's no secret at all. A final's shearers are listed for everyone, so it needs two to start, and its pen judge isn't sent the counts of times and board marks. Someone who is only made pen judge partway through will have seen those until then.

The start list names each late entry and withdrawal, so the pen judge doesn't get it until release. The app can't stop them from reading it on a wall or on someone else's phone, or before they're appointed. A relief judge who saw who was withdrawn can work out that shearer's pen. One who remembers the order of shearing can, outside a final, tell from the progress counts whether a withdrawn shearer had shorn. So appoint the pen judge before you take entries. The organiser is warned on the start list, and when appointing a pen judge during the shearing.

## Finding your way
Start at src/state.stet for the data, and src/access.stet for who sees what. The screens are in site/src/, and share/ has the types that both sides use.

The page uses Stet's data table, dialog, toasts, tabs, menus, tooltips and combobox. Each heat of the start list is a table of its own, and not a group in one, so that it can be kept whole on paper. A contest's screens are links and not tabs, since each has its own address. The officials' sheets are forms and not the data table's grid, since they need large buttons on a phone. Stet has no part for charts, so that one is plain SVG.

## Putting it online
Stet's pages are experimental.

For a hosting service, run `stet release --verify --target x86_64-linux-gnu` and then `stet deploy docker`, which adds a Dockerfile and out/backup. Ship everything in out/, and give it these settings. `stet doc DEPLOY BACKUPS` has the rest.
- HOST=0.0.0.0 serves other machines, and PORT is 8080 by default. HOSTS lists the names that people call it by, separated by commas, such as notes.example.com or a router's nas.lan or nas.fritz.box. The server refuses any other, apart from an address or a local name such as localhost.
- STET_BEHIND_PROXY=https says that a proxy in front of it handles TLS. With no proxy, as on a local network, set it to `none`. Passwords and cookies then travel unencrypted.
- DATA is the folder that it saves in, which has to be on a disk that lasts. After the first start, set DATA_THERE=1, so that it won't start empty if that disk is missing. Back it up with `out/backup --from FOLDER --to NEW_FOLDER`, and never with cp.
- Earlier releases can't open data that this one has written, so take a backup before you upgrade.
- ADMIN_EMAIL and ADMIN_PASSWORD add an admin. Use an address that's yours, since its mail can reset the password. If no admin can sign in, a new address adds another.
- SMTP is the mail relay's HOST:PORT, and SMTP_LOGIN is user:password@HOST if it needs a login. MAIL_FROM is the sender's address, and SITE_URL is where a mail's links lead.
