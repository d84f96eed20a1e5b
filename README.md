# Woolshed

Scores a shearing contest. A timekeeper clocks each heat, a board judge counts faults during the shearing, and a pen judge inspects the shorn sheep knowing only a pen number. The lowest total of penalty points wins. The results show whether speed or neatness decided each place, and each shearer's scorecard says how many seconds faster they needed to be to gain one. The best can go through to a final, which gives overall places for the whole show.

It's a web page and its server, written in Stet. NOTES.md has the rules, and what was decided where the brief was silent.

## Starting it
This needs Node 22.15 or later.

    ADMIN_EMAIL=you@example.com ADMIN_PASSWORD=a-long-password stet run --watch

Open http://127.0.0.1:8081 and sign in. Mail is printed in the terminal.

1. Invite three officials under People, or let them join.
2. Create a contest, appoint them, and add the shearers, who can also enter themselves.
3. Start the shearing, and print the pen draw for whoever pens the sheep. Everyone but the pen judge can follow the Start list, so put a copy up where they won't see it.
4. Each official fills in My sheet. When the marks are in, release the results.
5. For another round, choose Make a final on the results. Scratch anyone who won't shear under Qualifiers, and run it like any contest. Once it's released, print the prize list from Overall.

Appoint a second organiser before you release a round. Only that round's organisers can make its final, and nobody can be appointed or step in once it's released.

A late entry gets a new heat if the last one is full or has a saved time. Until a time is saved, the app can't tell that a heat has begun, since the stopwatch is on the timekeeper's device. So add a latecomer between heats, or once the first time is in.

Anyone can join, with a code that's mailed to them, and calls aren't limited. So one member can keep the server busy, and someone with 200 addresses can fill a contest. Look-alike letters from other alphabets pass as different names.

Organisers can invite members, and delete or repeat an invitation unless that person is in a contest that they don't run. Only admins give roles and disable or enable accounts, and they can demote or disable each other.

## What's proved
`stet prove` shows these for every input. They're about the server's calls that return, and take Stet's store and sign-in on trust.

- **Scoring** (src/fairness.stet, src/scoring.stet). The lower total wins, with each time scaled to the contest's number of sheep and any charge for unshorn ones added, and equal totals go to fewer faults per sheep. Whoever wins is placed higher, and being faster or neater never costs a place. When unshorn sheep count double, a short run loses to any longer one that was no slower and no rougher for each sheep, and a full run's total is the same as without the setting. Where neither run is charged, the same pace and faults per sheep get the same place. Points are right to the nearest thousandth.
- **Marks** (each `record`, src/access.stet, src/entries.stet). A save stores what was entered, for just that shearer or pen. Each shearer's card has their own time, their own board faults and their own pen's faults. The pens on the organiser's list are those that are scored.
- **Standings** (src/standings_spec.stet, src/margins.stet). The full standings list each shearer once, in order of place. A shearer has a place just when all three parts are in and they haven't withdrawn, and it comes from their time and both judges' counts. Their rivals are from the places just above and below. The seconds needed, off the real clock, would gain a place, and a tenth less wouldn't, and the same goes for faults. "Tie-break" is said just when the totals are equal, and otherwise "speed", "neatness" or "both" is what the winner did better. The fastest, the neatest, and whether a gap to a rival is better, level or worse all agree with the exact fractions, using the charged time.
- **Who is sent them** (src/access.stet). The organiser gets all the standings, and after release so does everyone. Until then a shearer gets just their own time, sheep count and board faults, with the points for those, and nobody else gets any. Each sheet goes only to its own official. The list of shearers that has their pens is only for organisers, and not while they're demoted.
- **Changes** (src/rules.stet). Each official changes only their own part, and only during the shearing. Only a contest's organiser starts or releases it, and no stage is skipped. An entry never changes accounts. Once shearing starts, nobody changes jobs, the scoring is fixed, no entry is removed and no pen changes hands. A late entry is saved with a heat and stand, which never change. After release, a contest's details, jobs, entries, pens and marks never change.
- **Late entries** (src/heats.stet). Given the stands that are taken and which have a time, the one that's chosen is free, is within the contest's number of stands, and is in a heat that has no time. Gathering that list, and that it's the very next stand, are only tested.
- **The start list** (src/start_list.stet). Everyone who is signed in gets it, apart from a pen judge before release, even one who stood down during the shearing. It has each entry once, with its name and whether it's withdrawn, and says which is the reader's own. Everyone on the timekeeper's sheet is on it, with the same heat and stand. No two who entered before the start share a stand in a heat. That a late entry shares none on it, and its order, are only tested.
- **Who is in a final** (src/qualifying.stet, src/finalists.stet, src/rules.stet). A final's entries are exactly those on its list who aren't scratched and have fewer than the chosen number of unscratched shearers above them, with the names and accounts that are listed. That's true of a new server, and every change keeps it true. Nobody is in while an unscratched shearer who was placed as high or higher is out, and a scratching puts nobody else out. Whoever the list shows as a finalist is one. Only a released round's organiser makes a final. After that only the scratchings change, and only before the start, by an organiser or by someone scratching themselves. Given the earlier round's runs, each ranked shearer gets their place, and the seconds that would have reached the cut where a tenth less wouldn't. Gathering those runs into the list, its order, and that a round has just one final are only tested.
- **Overall places** (src/overall.stet, src/rounds.stet). Given the earlier overall list and each finalist's standing, everyone is listed once and in order. Their place is one more than the number ahead of them by the three groups, and they have the round, entry and total of their last ranking. There's no list before release, and no change touches a released round's rows or its list of qualifiers. Walking back through the rounds, and matching each finalist to their earlier entry, are only tested.
- **Accounts** (src/main.stet, src/people.stet, src/rules.stet). Only an admin disables or enables an account. Nobody else deletes the invitation of someone who has a job in a contest that they don't run, or gives them another name. That a second invitation is refused, with no mail, and that an entry always comes with the job of shearer, are only tested.
- **One pen each** (src/whole_draw.stet). Once shearing starts, each shearer has exactly one pen, and each pen is one shearer's. It's marked empty just when they've withdrawn. That's true of a new server, and every change keeps it true.
- **Blind judging** (src/secrecy.stet). Until release, an official or an onlooker gets the same reply or refusal whoever drew which pen, and whatever another official's mark is. That covers each query about the contest, and each save of a mark. The pen judge's are also the same whoever is entered, came late or withdrew, given the same pens, apart from the two queries that count shearers. While a final is being shorn, their progress counts are the same too. No round's list of qualifiers or of rounds depends on any of those secrets, so a withdrawal never shows there. A shearer's are the same whatever the draw, the pen counts and each rival's marks are, and apart from the progress counts, whether or not those are in. That takes their heat and stand as already given. The proof lists those calls by hand, and leaves out the other saves and how long a reply takes. For the list of officials and what's still needed, it's of the function that the query passes its data to.
- **Opening the draw** (src/main.stet). Only two functions can open it, and until release they give a pen number to nobody but that contest's organisers. Only the drawing and the check of One pen each can make a sealed row, which is what testing a guess takes. The server never seeds a generator from `random`, whose numbers could be retraced. A new query still needs its proof in src/secrecy.stet, since marks and names aren't sealed.

## What's checked as it runs
Each change is also checked against Changes, One pen each and a final's entries before it's saved. So are rows that another build saved, for those last two, and the server won't start if they break one. That just the finalists have the job of shearer in a final, and that no reserve has any job before its start, are checked in the same way, and aren't proved. That only staff can set someone else's account name is checked on every change, and isn't proved.

## What's only tested
`stet test --scripts` needs Chromium and Python 3 too. It covers:
- Everything on the page, including which rival a place is said to be decided against, and turning a typed time into tenths.
- That valid requests are accepted, and that the progress and what's on the three sheets are right. src/contest_day.tests compares generated days with a plain list.
- That pens are drawn at random, that heats fill in order and those who entered on time keep theirs, that a name is entered only once, that the right people get each job and account, and that shearing starts, and the page says it's ready, only with all three officials.
- That the right officials keep their jobs in a final, that a job scratches a reserve, and that it needs two finalists to start. src/show_day.tests compares generated shows of three rounds with a plain list.
- That an earlier round's results and overall list give away no mark in a later one.
- That no heat of the start list is split across pages, in Chromium's PDFs of 200 shearers.
- That the stopwatch offers the right time, and that an unsaved mark outlasts a reload, a change of screen and a sign-out.
- That a job in one contest gives nothing in another, and that no other route gives away the draw, an official's mark or which rivals are ahead of a shearer.
- That contests which the first release saved keep their heats, stands, totals and places, and can have a final, on data that it wrote.
- Races, stale screens, lost replies and crashes, and three rounds of up to 200 shearers on the built server.

## Where blind judging stops
The app goes by accounts, so it can't tell if someone has a second one, or if an official is also entered by name alone. Nor can it keep the pen judge from watching the board. Their sheet gains just one pen at a late entry or a reinstatement, and loses just one at a withdrawal, so if they hear who it was, they know that shearer's pen. The organiser's screen warns of that. Everyone sees how many pens are judged, so when that's none or all of them, a shearer can tell whether theirs is, but never its count. With only one shearer there's no secret at all. A final's shearers are listed for everyone, so it needs two to start, and its pen judge isn't sent the counts of times and board marks. Someone who is only made pen judge partway through will have seen those until then.

The start list names each late entry and withdrawal, so the pen judge doesn't get it until release. The app can't stop them from reading it on a wall or on someone else's phone, or before they're appointed. A relief judge who saw who was withdrawn can work out that shearer's pen. One who remembers the order of shearing can, outside a final, tell from the progress counts whether a withdrawn shearer had shorn. So appoint the pen judge before you take entries. The organiser is warned on the start list, and when appointing a pen judge during the shearing.

## Finding your way
Start at src/state.stet for the data, and src/access.stet for who sees what. The screens are in site/src/, and share/ has the types that both sides use.

The page uses Stet's data table, dialog, toasts, tabs, menus, tooltips and combobox. Each heat of the start list is a table of its own, and not a group in one, so that it can be kept whole on paper. A contest's screens are links and not tabs, since each has its own address. The officials' sheets are forms and not the data table's grid, since they need large buttons on a phone. Stet has no part for charts, so that one is plain SVG.

## Putting it online
Stet's pages are experimental.

For a hosting service, run `stet release --verify --target x86_64-linux-gnu` and then `stet deploy docker`, which adds a Dockerfile and out/backup. Ship everything in out/, and give it these settings. `stet doc DEPLOY BACKUPS` has the rest.
- HOST=0.0.0.0 serves other machines, and PORT is 8080 by default. HOSTS lists the names that people call it by, separated by commas, such as notes.example.com or a router's nas.lan or nas.fritz.box. The server refuses any other, apart from an address or a local name such as localhost.
- STET_BEHIND_PROXY=https says that a proxy in front of it handles TLS. With no proxy, as on a local network, set it to `none`. Passwords and cookies then travel unencrypted.
- DATA is the folder that it saves in, which has to be on a disk that lasts. After the first start, set DATA_THERE=1, so that it won't start empty if that disk is missing. Back it up with `out/backup --from FOLDER --to NEW_FOLDER`, and never with cp.
- Earlier releases can't open data that this one has written, so take a backup before you upgrade.
- ADMIN_EMAIL and ADMIN_PASSWORD add an admin. Use an address that's yours, since its mail can reset the password. If no admin can sign in, a new address adds another.
- SMTP is the mail relay's HOST:PORT, and SMTP_LOGIN is user:password@HOST if it needs a login. MAIL_FROM is the sender's address, and SITE_URL is where a mail's links lead.
