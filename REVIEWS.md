# Reviews

## 2027-01-09, at 8ebecd8
Three bugs, all small. None changes a summary or loses a run.

### What I tried
I used the built server, in Chromium and by direct calls, and scenes for a bad network.
- 10,000 random runs, withdrawals, new manholes, renamings and edits, including edits that reverse or reorder a street, in pipes that began at 3 m or less. What was accepted, the ink and the pins all agreed with a model of my own.
- Odd distances and names, in the form, the log, its links and its download.
- A stranger, a crew or a supervisor reaching above their role, a disabled crew's open page, and another account signing in under an open form.
- Lost replies with a second press after 2 minutes and after 30 hours, eight callers at once, and a killed server under an open summary.
- Reloads and Back in the forms, and an edit that meets another supervisor's split or renaming.
- Rings with references from 390 px up, 4,000 runs in a pipe that was split into 50, and 5,000 stops in one pipe. Each of those two streets opened in under a second.

### Bugs
**1. A run that no longer counts moves into a pipe that it was never in, when an edit reuses a name.**
- Input: add a street of A, 40 m, B, 30 m, C. Log 12 m from B toward C, stopped by a collapse, and strike it out. Edit the street to remove B to C. The log now says "B to C (taken out)". Edit it again, to C, 20 m, A, 40 m, B.
- Right answer: still "B to C (taken out)", with no drawing. NOTES.md says that a run stays between the manholes that its crew meant, "whoever takes their old names", that in an edit "a new name is another manhole", and that a run whose pipe is gone is listed as taken out.
- What it did: the log lists the run in "A to B", inks the 12 m of that pipe nearest B, and finds it by that pipe's filter. The camera went the other way from B. If any manhole is renamed between the two edits, the answer is right.
- A withdrawn run does the same, and so does the download. In the sample street, withdraw a through run of 27.2 m from MH6 toward MH7, remove that pipe, and then add an MH7 above MH1. The run is downloaded as `10,MH5 to MH6,MH6,27.2,Reached far manhole,…`.

**2. The form's preview says that a run finishes the pipe when it can't read the distance.**
- Input: in the sample street, choose MH6 to MH7, from MH6. Type `12.25`, and choose Reached far manhole. `27,2` does the same.
- Right answer: the gap stays, as it does for `12.2`, or for an unreadable distance with Roots. NOTES.md says that the drawing and its sentence show what the run would add, and this one would be refused. Only a blank means the pipe's length.
- What it did: the gap goes, and it says "This run adds 27.5 m that nobody has seen, and finishes the pipe." Sending it is refused, and the sentence stays beside the refusal.

**3. A distance of one space is refused as a missing manhole.**
- Input: choose MH6 to MH7, from MH6. Type a space as the distance, choose Roots, and press Add to the log.
- Right answer: it asks for the distance, which is what's missing.
- What it did: it says "Choose the manhole where the camera went in.", though MH6 is chosen. Nothing is logged.

### For the owner to decide
Each of these looks deliberate, and I saw each happen.
- **May a through run read more than the plan?** This is the open question in NOTES.md. 27.6 m in a pipe of 27.5 m is refused, and so is editing that pipe to 27.1 m under a reading of 27.2 m. That follows SPEC.md, but a crew whose counter reads long still has to log a figure that isn't on its video, which is what the ticket set out to end.
- **Should the log show that a distance was left blank?** It's saved as the length that the crew's page had, and looks like a reading. A crew was offline while its pipe was corrected from 27.5 m to 28.3 m, and its blank was logged as 27.5 m, which it hadn't typed and wasn't the pipe's length.
- **Should a blockage turn gray by when the runs were logged?** Log a collapse, and then a through run that was made before it fell in, and the collapse is gray, as "passed by a later run". A run has no time of its own.
- **Should an edit warn when it closes a gap?** With a through run in MH6 to MH7, shortening the sample's MH3 to MH4 to 27.7 m and MH5 to MH6 to 29.8 m gives "All 222.0 m of Tanners Row has been seen". The summary does say who corrected it, and links to the list.
- **Are look-alike letters still acceptable?** You accepted them earlier. "ann" and "аnn", with a Cyrillic "а", can both be invited, and would read the same in the log.
