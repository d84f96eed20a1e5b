# Woolshed

Scores a shearing contest. A timekeeper clocks each heat, a board judge counts faults during the shearing, and a pen judge inspects the shorn sheep knowing only a pen number. The lowest total of penalty points wins. The results show whether speed or neatness decided each place, and each shearer's scorecard says how many seconds faster they needed to be to gain one.

It's a web page and its server, written in Stet. NOTES.md has the rules, and what was decided where the brief was silent.

## Starting it
This needs Node 22.15 or later.

    ADMIN_EMAIL=you@example.com ADMIN_PASSWORD=a-long-password stet run --watch

Open http://127.0.0.1:8081 and sign in. Mail is printed in the terminal.

1. Invite three officials under People, or let them join.
2. Create a contest, appoint them, and add the shearers, who can also enter themselves.
3. Start the shearing, and print the pen draw for whoever pens the sheep.
4. Each official fills in My sheet. When the marks are in, release the results.

Anyone can join, with a code that's mailed to them. Organisers can invite and disable members. Admins give roles, and can demote or disable each other.

## What's proved
`stet prove` shows these for every input.

- **Scoring** (src/fairness.stet, src/scoring.stet). Between runs of the contest's number of sheep, the lower total wins, and equal totals go to fewer faults. For any runs, whoever wins is placed higher, being faster or neater never costs a place, and the same pace and faults per sheep get the same place.
- **Ranking** (src/standings.stet). In the standings, a shearer has a place just when all three parts are in and they haven't withdrawn, and it's the place that the scoring gives. Gathering each shearer's marks is only tested.
- **Margins** (src/margins.stet). The time that's worked out would gain a place, and a tenth less wouldn't. The same goes for faults. "Speed" is only said of a winner who was faster and no neater, and "neatness" the other way round. Picking the rival, and getting these to the scorecard, are only tested.
- **Changes** (src/rules.stet). Each official changes only their own part, and only during the shearing. Once that starts, nobody changes jobs, the scoring is fixed and no pen changes hands. After release, a contest's details, entries, pens and marks never change.
- **The blind judge** (src/secrecy.stet, src/access.stet). Until release, the pen judge's sheet, progress and results are the same whoever drew which pen. Only two functions can read the draw, and until then they give a pen number to nobody but that contest's organisers.

## What's only tested
`stet test --scripts` needs Chromium and Python 3 too. It covers everything on the page, the rounded points that are shown, how pens are drawn, the judges not seeing each other's counts, and a shearer not seeing rivals' names. It also tries races, stale screens, lost replies and crashes, and runs 200 shearers through the built server.

The app goes by accounts, so it can't tell if an organiser or an admin has a second one. Nor can it keep the pen judge from watching the board. Their sheet gains just one pen at a late entry or a reinstatement, and loses just one at a withdrawal, so if they hear who it was, they know that shearer's pen. The organiser's screen warns of that. With only one shearer there's no secret at all.

## Finding your way
Start at src/state.stet for the data, and src/access.stet for who sees what. The screens are in site/src/, and share/ has the types that both sides use.

The page uses Stet's data table, dialog, toasts, tabs, menus, tooltips and combobox. A contest's screens are links and not tabs, since each has its own address. The officials' sheets are forms and not the data table's grid, since they need large buttons on a phone. Stet has no part for charts, so that one is plain SVG.

## Putting it online
Stet's pages are experimental.

For a hosting service, run `stet release --verify --target x86_64-linux-gnu` and then `stet deploy docker`, which adds a Dockerfile and out/backup. Ship everything in out/, and give it these settings. `stet doc DEPLOY BACKUPS` has the rest.
- HOST=0.0.0.0 serves other machines, and PORT is 8080 by default. HOSTS lists the names that people call it by, separated by commas, such as notes.example.com or a router's nas.lan or nas.fritz.box. The server refuses any other, apart from an address or a local name such as localhost.
- STET_BEHIND_PROXY=https says that a proxy in front of it handles TLS. With no proxy, as on a local network, set it to `none`. Passwords and cookies then travel unencrypted.
- DATA is the folder that it saves in, which has to be on a disk that lasts. After the first start, set DATA_THERE=1, so that it won't start empty if that disk is missing. Back it up with `out/backup --from FOLDER --to NEW_FOLDER`, and never with cp.
- ADMIN_EMAIL and ADMIN_PASSWORD add an admin. Use an address that's yours, since its mail can reset the password. If no admin can sign in, a new address adds another.
- SMTP is the mail relay's HOST:PORT, and SMTP_LOGIN is user:password@HOST if it needs a login. MAIL_FROM is the sender's address, and SITE_URL is where a mail's links lead.
