# Reviews

## 2027-01-08, at 3d2273e
I read the server and the page, and drove the built server by its calls and in Chromium. I tried:
- **Marks:** Stop and Save with a slow signal or none, odd typed times, a decimal comma, two judges on one count, a withdrawal during a count, and two officials on one device.
- **People:** visitors, members with no job, a pen judge who has the organiser role, repeated and disabled invitations, and odd names.
- **Size and mishaps:** 200 shearers with dead heats of 50, a final with a tie at the cut, printing, a phone's width, 30 late entries at once, and a restart after the server was killed.

I found three bugs. None is in the scoring, the places, or who goes through to a final.

### Bugs
**1. Reset doesn't drop a time that's still being sent, so a discarded time becomes the shearer's mark.**
- **Input:** the timekeeper starts heat 1 and loses the signal. They press Stop for Ann at 0:03.1, and then Reset, which says "You’ll lose what hasn’t been sent for Ann (0:03.1)". They confirm, and start the heat again. Two seconds later the signal comes back.
- **Right answer:** Ann has no time, and is on the running clock. The dialog says so, and so does NOTES.md: "Reset drops any time that hasn't been sent".
- **What it did:** Ann's button went back to "Stop", and the server had no time for her. Once the signal was back, it saved 0:03.1 for 5 sheep, with no warning. Her button became "Done 0:03.1" and was disabled while the new run's clock went on. She's scored on that time unless the timekeeper notices and clears it.

**2. People tells a pen judge who has the organiser role whose pen a late entry is.**
- **Input:** Pam's account has the organiser role, and she's the pen judge in Olive's contest of Ann, Bo and Cy. During the shearing, Olive invites Gus under People. Before he accepts, she adds him as a late entry with that account. Pam has People open, and looks at her sheet.
- **Right answer:** nothing that Pam is sent says who came late. The spec keeps names from pens until release (rule 2), and she's refused the start list for just this reason.
- **What it did:** the Delete button beside "Gus (gus@example.com)" vanished, with no reload, as her sheet went from pens 310, 647 and 734 to those and 359. Pen 359 was Gus's. In `people/list` his `may_delete` went from true to false, and `people/withdraw` told her "They're in a contest that you don't run". Nobody had to tell or show her anything.

**3. A name can be entered twice with another shape of apostrophe.**
- **Input:** enter `'Ofa` and `O'Brien`. Then enter `‘Ofa` (U+2018, which smart punctuation gives at the start of a word) and `OʼBrien` (U+02BC).
- **Right answer:** both are refused as already entered. NOTES.md says that names are compared ignoring "the shape of an apostrophe".
- **What it did:** it took both, so each shearer had two stands and was on the timekeeper's sheet twice. The ʻokina (U+02BB) passes too. Only `’Ofa` (U+2019) was refused.

### For the owner to decide
The first is new. README.md or NOTES.md names each of the others, and I saw each happen.
- **An organiser can undo an admin's disabling of an invitation.** An admin disabled Hal before he accepted. Olive couldn't invite him again, but she could press Delete and then invite him, and he signed in at the same address. It's a new account, so rule 12 holds to the letter. Should a disabled invitation be only an admin's to delete?
- **A relief pen judge can know a withdrawn shearer's pen.** Kim saw Bo marked "Withdrawn" on the start list, and was then made pen judge. When Bo was reinstated, his pen was the one that appeared. The organiser is only warned.
- **Outside a final, the progress counts can name a pen.** On one stand, Ann had shorn and Bo hadn't. When Ann was withdrawn, the pen judge's count of times fell from 1 to 0. To a judge who knows who was first up, the pen that's left is Bo's.
- **A second account gets round the pen judge's ban on the start list.** One that had just joined by a mailed code read the whole list during the shearing.
- **A shearer who was entered by name alone can be an official.** Kim was a finalist by name, and her account was made that final's timekeeper, with no warning.
- **A latecomer can be put in a heat that's already on the clock.** Gus was added seconds into heat 1, before any time was saved. He got its stand 3, and Stop timed him from that heat's start.
- **A released round can't have a final while its only organiser is disabled.** An admin could neither step in nor make one.
- **Look-alike letters pass as another name.** `Аnn`, with a Cyrillic А, was entered beside `Ann`.

## 2027-01-08, second review, at a1af8c4
The code is as it was for the review above, so its three bugs stand. I drove the built server by its calls and in Chromium, where that review didn't look:
- **Sheets:** moving about while a save is on its way, long outages, double clicks, touch, a change of the device's clock, two timekeepers correcting one time, and a change to the number of sheep with a sheet open.
- **People:** a demotion or a standing down with a screen open, Back and a second tab after a sign-out, and eight tabs at once.
- **Text and paper:** control characters, 200 names of 100 characters through to release, dates from year 0 to 9999, and A4 prints of the draw, the results and the start list.
- **Data:** upgrades from d580ceb and 64eaf30 in the middle of a heat, going back a release, a second server on the same data, a linked or missing folder, and a journal cut short. A save took 0.03 s beside 200 requests for the results.

I found six bugs, all on the page. The first two need an unusual event, but cost a shearer their time. The rest are small. I found none in the server, the scoring or the upgrades.

### Bugs
**1. If the device's clock is corrected during a heat, Stop saves a wrong time with no warning.**
- **Input:** start heat 1, and after 10 seconds put the clock back 5. Press Stop for Ann 10 seconds later. Then put it back to a minute slow, and press Stop for Bo. I shifted the page's `Date.now`, and not a real phone's clock.
- **Right answer:** about 0:20 for Ann and 0:21 for Bo, or a warning that the watch can't be trusted. A phone sets its own clock, and places turn on tenths.
- **What it did:** it saved 0:15.0 for Ann and 0:00.1 for Bo, and marked both "Done". Bo's can be spotted, but Ann's looks like any other time.

**2. Reset drops a withdrawn shearer's unsent time without naming it.**
- **Input:** with no signal, the timekeeper stops Cy at 0:02.0. The organiser withdraws Cy by mistake, so the save is refused when the signal returns. The timekeeper presses Reset and confirms, and Cy is reinstated.
- **Right answer:** the dialog names Cy's time. NOTES.md says that Reset "drops any time that hasn't been sent, and names those first".
- **What it did:** it said only "Times that are saved will stay", and the time was gone. Reinstated before the Reset, Cy still had "Send 0:02.0".

**3. A count that's still being sent vanishes from the judge's sheet if they look away and back.**
- **Input:** with no signal, the board judge counts 7 for Ann, presses Save, and opens Heat 2 and then Heat 1. Or the pen judge corrects a pen from 3 to 13, presses Save, and finds another pen and then that one.
- **Right answer:** the form has 7, or 13, and says that it isn't saved yet, as it does if Save wasn't pressed.
- **What it did:** Ann's form was blank and said "To do", so one more tap on Fault gave 1 and not 8. The pen's form had 3 and said "Saved: 3 faults", until the send gave up 30 seconds later and the 13 came back. No count was lost: Ann's 7 was saved when the signal returned, and saving the 1 over it was refused.

**4. One long word in a name pushes every heat, stand and pen off the printed draw.**
- **Input:** enter a shearer whose name is 100 Ws, as anyone who joins under that name can do for themselves. Start the shearing, and print Shearers on A4.
- **Right answer:** the name wraps, as it does on the start list. The sheep are penned from this sheet.
- **What it did:** it printed the 24 names and no other column. On a phone, Results was 2,255 pixels wide. A name of 100 characters with spaces printed properly.

**5. A sheep count that's typed before Stop is refused for a change that nobody made.**
- **Input:** while the clock runs, the only timekeeper changes Ann's sheep from 5 to 3, presses Stop, and then presses Save.
- **Right answer:** Stop saves 5 sheep, as NOTES.md says, and Save corrects that to 3.
- **What it did:** it refused Save, twice, with "This changed to “5” while you were editing", and offered "Keep mine" or "Use theirs". Ann still had 5 sheep, and the form did say so.

**6. The printed results break the winners' names in mid-word.**
- **Input:** release a contest won by Rowland Smith, Nathan Stratford and John Kirkpatrick, and print Results on A4.
- **Right answer:** ordinary names stay whole.
- **What it did:** beside the rosettes it printed "Rowlan / d", "Stratfo / rd" and "Kirkpa / trick". That was in the page's fallback font, and a narrower one would fit a little more.

### For the owner to decide
These are all new, and I saw each happen.
- **Two Stop buttons pressed together stop neither.** With two fingers down at once on an emulated touch screen, both shearers stayed on the clock. Taps a tenth of a second apart both counted. That's how a browser treats buttons, but it's how a timekeeper might mark a close finish.
- **After an outage, each time has to be sent by hand.** Five times stopped during 100 seconds with no signal weren't sent when it returned. A notice names each, but their Send buttons are only on their own heat's tab.
- **A judge can't add a fault while that shearer's count is being sent.** The form dims and ignores taps, for up to 30 seconds with no signal.
- **Results printed from a phone have no Time, Board or Pen column,** though the paper has room, and they print from a wide window.
- **Officials lists a demoted organiser with no mark.** README.md advises a second organiser before release, and one who can no longer act still looks like one.
- **A name can be invisible.** U+3164 and U+2800 were each taken as a whole name, though U+200B was refused.
