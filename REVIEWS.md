# Reviews

## 2027-01-08, at 3d2273e
I read the server and the page, and drove the built server by its calls and in Chromium. I tried:
- **Marks:** Stop and Save with a slow signal or none, odd typed times, a decimal comma, two judges on one count, a withdrawal during a count, and two officials on one device.
- **People:** visitors, members with no job, a pen judge who has the organiser role, repeated and disabled invitations, and odd names.
- **Size and mishaps:** 200 shearers with dead heats of 50, a final with a tie at the cut, printing, a phone's width, 30 late entries at once, and a restart after the server was killed.

I found three bugs. None is in the scoring, the places, or who goes through to a final.

### Bugs
**1. Reset doesn't drop a time that's still being sent, so a discarded time becomes the shearer's mark.**
- **Input:** the timekeeper starts heat 1 and loses the signal. They press Stop for Ann at 0:03.1, and then Reset, which says "You’ll lose what hasn’t been sent for Ann (0:03.1)". They confirm, and start the heat again. Two seconds later the signal comes back.
- **Right answer:** Ann has no time, and is on the running clock. The dialog says so, and so does NOTES.md: "Reset drops any time that hasn't been sent".
- **What it did:** Ann's button went back to "Stop", and the server had no time for her. Once the signal was back, it saved 0:03.1 for 5 sheep, with no warning. Her button became "Done 0:03.1" and was disabled while the new run's clock went on. She's scored on that time unless the timekeeper notices and clears it.

**2. People tells a pen judge who has the organiser role whose pen a late entry is.**
- **Input:** Pam's account has the organiser role, and she's the pen judge in Olive's contest of Ann, Bo and Cy. During the shearing, Olive invites Gus under People. Before he accepts, she adds him as a late entry with that account. Pam has People open, and looks at her sheet.
- **Right answer:** nothing that Pam is sent says who came late. The spec keeps names from pens until release (rule 2), and she's refused the start list for just this reason.
- **What it did:** the Delete button beside "Gus (gus@example.com)" vanished, with no reload, as her sheet went from pens 310, 647 and 734 to those and 359. Pen 359 was Gus's. In `people/list` his `may_delete` went from true to false, and `people/withdraw` told her "They're in a contest that you don't run". Nobody had to tell or show her anything.

**3. A name can be entered twice with another shape of apostrophe.**
- **Input:** enter `'Ofa` and `O'Brien`. Then enter `‘Ofa` (U+2018, which smart punctuation gives at the start of a word) and `OʼBrien` (U+02BC).
- **Right answer:** both are refused as already entered. NOTES.md says that names are compared ignoring "the shape of an apostrophe".
- **What it did:** it took both, so each shearer had two stands and was on the timekeeper's sheet twice. The ʻokina (U+02BB) passes too. Only `’Ofa` (U+2019) was refused.

### For the owner to decide
The first is new. README.md or NOTES.md names each of the others, and I saw each happen.
- **An organiser can undo an admin's disabling of an invitation.** An admin disabled Hal before he accepted. Olive couldn't invite him again, but she could press Delete and then invite him, and he signed in at the same address. It's a new account, so rule 12 holds to the letter. Should a disabled invitation be only an admin's to delete?
- **A relief pen judge can know a withdrawn shearer's pen.** Kim saw Bo marked "Withdrawn" on the start list, and was then made pen judge. When Bo was reinstated, his pen was the one that appeared. The organiser is only warned.
- **Outside a final, the progress counts can name a pen.** On one stand, Ann had shorn and Bo hadn't. When Ann was withdrawn, the pen judge's count of times fell from 1 to 0. To a judge who knows who was first up, the pen that's left is Bo's.
- **A second account gets round the pen judge's ban on the start list.** One that had just joined by a mailed code read the whole list during the shearing.
- **A shearer who was entered by name alone can be an official.** Kim was a finalist by name, and her account was made that final's timekeeper, with no warning.
- **A latecomer can be put in a heat that's already on the clock.** Gus was added seconds into heat 1, before any time was saved. He got its stand 3, and Stop timed him from that heat's start.
- **A released round can't have a final while its only organiser is disabled.** An admin could neither step in nor make one.
- **Look-alike letters pass as another name.** `Аnn`, with a Cyrillic А, was entered beside `Ann`.
