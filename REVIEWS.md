# Reviews

## 2027-01-09, at 8ebecd8
Three bugs, all small. None changes a summary or loses a run.

### What I tried
I used the built server, in Chromium and by direct calls, and scenes for a bad network.
- 10,000 random runs, withdrawals, new manholes, renamings and edits, including edits that reverse or reorder a street, in pipes that began at 3 m or less. What was accepted, the ink and the pins all agreed with a model of my own.
- Odd distances and names, in the form, the log, its links and its download.
- A stranger, a crew or a supervisor reaching above their role, a disabled crew's open page, and another account signing in under an open form.
- Lost replies with a second press after 2 minutes and after 30 hours, eight callers at once, and a killed server under an open summary.
- Reloads and Back in the forms, and an edit that meets another supervisor's split or renaming.
- Rings with references from 390 px up, 4,000 runs in a pipe that was split into 50, and 5,000 stops in one pipe. Each of those two streets opened in under a second.

### Bugs
**1. A run that no longer counts moves into a pipe that it was never in, when an edit reuses a name.**
- Input: add a street of A, 40 m, B, 30 m, C. Log 12 m from B toward C, stopped by a collapse, and strike it out. Edit the street to remove B to C. The log now says "B to C (taken out)". Edit it again, to C, 20 m, A, 40 m, B.
- Right answer: still "B to C (taken out)", with no drawing. NOTES.md says that a run stays between the manholes that its crew meant, "whoever takes their old names", that in an edit "a new name is another manhole", and that a run whose pipe is gone is listed as taken out.
- What it did: the log lists the run in "A to B", inks the 12 m of that pipe nearest B, and finds it by that pipe's filter. The camera went the other way from B. If any manhole is renamed between the two edits, the answer is right.
- A withdrawn run does the same, and so does the download. In the sample street, withdraw a through run of 27.2 m from MH6 toward MH7, remove that pipe, and then add an MH7 above MH1. The run is downloaded as `10,MH5 to MH6,MH6,27.2,Reached far manhole,…`.

**2. The form's preview says that a run finishes the pipe when it can't read the distance.**
- Input: in the sample street, choose MH6 to MH7, from MH6. Type `12.25`, and choose Reached far manhole. `27,2` does the same.
- Right answer: the gap stays, as it does for `12.2`, or for an unreadable distance with Roots. NOTES.md says that the drawing and its sentence show what the run would add, and this one would be refused. Only a blank means the pipe's length.
- What it did: the gap goes, and it says "This run adds 27.5 m that nobody has seen, and finishes the pipe." Sending it is refused, and the sentence stays beside the refusal.

**3. A distance of one space is refused as a missing manhole.**
- Input: choose MH6 to MH7, from MH6. Type a space as the distance, choose Roots, and press Add to the log.
- Right answer: it asks for the distance, which is what's missing.
- What it did: it says "Choose the manhole where the camera went in.", though MH6 is chosen. Nothing is logged.

### For the owner to decide
Each of these looks deliberate, and I saw each happen.
- **May a through run read more than the plan?** This is the open question in NOTES.md. 27.6 m in a pipe of 27.5 m is refused, and so is editing that pipe to 27.1 m under a reading of 27.2 m. That follows SPEC.md, but a crew whose counter reads long still has to log a figure that isn't on its video, which is what the ticket set out to end.
- **Should the log show that a distance was left blank?** It's saved as the length that the crew's page had, and looks like a reading. A crew was offline while its pipe was corrected from 27.5 m to 28.3 m, and its blank was logged as 27.5 m, which it hadn't typed and wasn't the pipe's length.
- **Should a blockage turn gray by when the runs were logged?** Log a collapse, and then a through run that was made before it fell in, and the collapse is gray, as "passed by a later run". A run has no time of its own.
- **Should an edit warn when it closes a gap?** With a through run in MH6 to MH7, shortening the sample's MH3 to MH4 to 27.7 m and MH5 to MH6 to 29.8 m gives "All 222.0 m of Tanners Row has been seen". The summary does say who corrected it, and links to the list.
- **Are look-alike letters still acceptable?** You accepted them earlier. "ann" and "аnn", with a Cyrillic "а", can both be invited, and would read the same in the log.

## 2027-01-09, a second review, at 4007020
Six more bugs, all small. None changes a figure or loses a run that was logged. The program hasn't changed since the review above, so its bugs stand, and these are numbered on from them.

### What I tried
I looked where that review didn't, with the built server, in Chromium and by direct calls, and with one scene for a summary that goes offline.
- Upgrading the data of two earlier releases under an open run form, and going back. A second server on the same data, and a journal cut short.
- Invitations that are repeated, deleted or disabled, and ADMIN_EMAIL set to a member's address.
- Two supervisors' edits of the same rows, a draft that comes back after a split or a renaming, and a street deleted under each of its screens.
- A lost reply followed by a reload, more typing or a split, and leaving the form while it's being sent. No run was logged twice, and the page reported each one that wasn't saved.
- Nine live tabs, the summary and the log printed to A4, and the log's search, sorting, pages and download.
- Right-to-left names, more invisible characters, and German, French and Arabic browsers.
- 2,000 streets with 40,000 runs, and 600 corrections of one street. Each screen that I timed opened in under a second.

### Bugs
**4. A crew that comes back to the run form by a link has lost what it typed, with no notice.**
- Input: in the sample street, press Log a run. Choose MH3 to MH4, from MH3, 25.0 m and Roots, with the note "Tap root". Press Summary. A supervisor puts in MH3A, 30 m from MH3. Press Log a run again.
- Right answer: a notice with the distance and the note. NOTES.md says of a split pipe, "If the form wasn't open at the time, the distance and note come back in a notice, to be typed again."
- What it did: the form is blank, and there's no notice. The pipe's own link on the summary does the same. The browser's Back does give the notice.
- With no split, Summary and then Log a run also gives a blank form. Yet a form that was opened by "Log a run from MH5" gets its typing back by that link.

**5. Right-to-left text in a manhole's name scrambles the summary's distances.**
- Input: add a street with one pipe of 40 m, from a manhole called `א` to one called `ב`. Log 12 m from the first and 28 m from the second, both stopped by roots. Arabic names do the same.
- Right answer: each distance stays with its "m" and its own manhole, as it does for other names. A cutting crew finds the roots by that annotation.
- What it did: from left to right, with A and B standing for the names, the annotation is drawn as "Roots 12.0 m from 28.0 ,A m from B". The pipe's heading is "A to 40.0 B m".
- An invisible character can do it to a Latin name. In a street of MH1, 40 m, MH2, 31.5 m, MH3, with a through run in the first pipe, rename MH2 to `MH2` followed by U+202E. The headline then ends "between MH23HM dna", and the first pipe's length reads "m 0.04".

**6. An invisible character still gives two crews, or two manholes, the same name.** It takes a supervisor, who types or pastes the character.
- Input: with a crew called Ann, invite `Ann` followed by U+FFFC, and log a run from each account.
- Right answer: the invitation is refused. NOTES.md says that nobody "is given a name that reads the same as another's", and that invisible characters make no difference to a street's or a manhole's name either.
- What it did: it's accepted, and Chromium's log shows both runs as by "Ann", with nothing to tell them apart.
- Renaming the sample's MH7 to `MH6` followed by U+2800 is accepted, and the log then has a pipe "MH6 to MH6". So is a second street called `Tanners Row` followed by U+2800, though a crew's name is refused for that same "invisible character". A street can also have both `MH12` and `MH`, U+202E, `21`, U+202C, and its headline then says "between MH12 and MH12".

**7. A strike's reason, or the note for "Something else", can be blank.**
- Input: strike out a run with U+2800 alone as the reason. Log a run that was stopped by "Something else" with that as its note.
- Right answer: both are refused. NOTES.md says that a reason "isn't just spaces or invisible characters", and that such a run needs a note. A note of U+200B is refused.
- What it did: both are saved, and the log shows empty quotation marks.

**8. A renaming goes to another manhole, if edits took out the chosen one and reused its name.** These are bug 1's edits, with another result.
- Input: in a street of A, 40 m, B, 30 m, C, choose C under Rename one, and type Q. Another supervisor edits the street to remove B to C, and then again, to C, 20 m, A, 40 m, B. Press Rename it.
- Right answer: it asks for the manhole again. NOTES.md says that renaming one is refused if it has been "taken out since it was chosen", and that in an edit a new name is another manhole.
- What it did: the form's warning comes after the first edit and goes after the second, with C chosen again. The new manhole at the top of the street is renamed Q.

**9. Searching the log for a run, as the log names it, finds nothing.**
- Input: in the sample street's log, search for `No. 3`.
- Right answer: the row that reads "No. 3" is among the results.
- What it did: no run is listed. A bare number is no way round it in a longer log, since `20` also finds other runs that were logged in 2027.

### For the owner to decide
- **Should disabling someone end the invitations that they sent?** An admin invited a second admin, and was then disabled. The link still worked, and the new account could sign in as an admin. So an admin who is leaving can keep a way back in, unless someone spots the invitation under People and deletes it.
