# Notes

## Open questions
- **Should anyone be able to join? Settle this and the next before going online.** We took "everyone can read all runs" to mean everyone with an account, and anyone with an email address can get one. So a stranger can read the log, and can make a street read "all seen" with one run for each pipe. To let in only invited crews, set `anyone_may_join` to false in share/joining.stet.
- **May a supervisor withdraw a crew's run?** The brief says that crews withdraw only their own, so we let nobody else do it. A wrong run by a stranger, or by a crew that has left or been disabled, goes on counting. It also keeps its street from being deleted, and can keep its pipe from being corrected. The alternative is to let a supervisor strike a run out, under their own name.
- **Should there be a limit on a crew's runs?** There's none but the server's 100,000 calls a day. With 5,000 different stops in one pipe, a browser takes about 9 s to draw that street's summary.
- **Should a correction to a street leave a trace?** A supervisor can shorten or remove an unseen pipe, and the headline then says "all seen" with no record of why. The alternative is to list corrections in the log.
- **Do names need to be safe from look-alike letters?** "ann" with a Cyrillic "а" counts as a different name. Refusing mixed alphabets would also refuse some real names.
- **Does a gap go on past a manhole?** We end it there, since a camera can go in at any manhole. Two unseen pipes in a row are two gaps.
- **Are meters right?** The brief gives no unit. We use meters, to one decimal place.

## Rules that must always hold
Who may see and do what:
- A visitor sees nothing but the forms for getting in.
- A crew reads every street and every run, logs runs, and withdraws its own. One account is one crew.
- A supervisor can do all that, and also adds, corrects and deletes streets, loads the sample street, and invites or disables crews.
- An admin is a supervisor who also gives out roles.
- Only supervisors and admins see email addresses.

The log:
- Nobody logs a run in another crew's name, or is given a name that reads the same as another's.
- Nobody withdraws, changes or removes another crew's run, not even an admin.
- A run is never rewritten. It can only be withdrawn, and then stays withdrawn. It leaves the log only if its street is deleted.
- A distance longer than the pipe is refused, and the log stays as it was.
- Every run that counts fits a pipe of its street, even after the street is corrected.
- A run's distance is what the crew typed, or the pipe's length if they typed none and reached the far manhole.
- A run is logged once, however often a bad connection sends it.

The summary:
- A spot lands in the same place on the drawing, whichever end it was measured from.
- A stretch is inked if a run saw it, and pale if none did. A withdrawn run saw nothing.
- Overlapping runs count only once.
- The headline gives the total of the gaps, and no gap is longer than the one that it names.
- The summary never says that a street has all been seen while any of it hasn't.

## Other rules
- A run of 0 m is allowed. It sees nothing, but marks a blockage at the manhole.
- A run that "reached the far manhole" has to be exactly as long as the pipe, so the form lets its distance be left blank. One that was stopped by "something else" needs a note.
- A withdrawn run stays in the log, struck through, and keeps its number. The log says when it was withdrawn.
- Runs that were stopped at the same spot by the same thing share one annotation, with the latest note. Stops for "something else" share one only if their notes are exactly the same, and each annotation turns gray by its own runs.
- A blockage turns gray once a later run gets past it. "Later" goes by when the runs were logged. A stop for cable or camera trouble is always gray, and goes once it's passed. Where annotations share a spot, its pin is red if any of them is.
- A gap is drawn at least 3 pixels wide, so a very short one isn't to scale. It stays inside its own pipe, unless that's narrower still.
- Of two equal gaps, the headline names the one further upstream.
- The front page has the street that was added last.
- A street is one line of 1 to 50 pipes, each of 0.1 to 1,000 m. It has no branches.
- Streets, a street's manholes, and crews all need different names. Capitals, extra spaces and invisible characters make no difference, and a crew's name can't have an invisible character, apart from the joiners that some scripts need.
- An admin that ADMIN_EMAIL adds is called "Admin", or "Admin 2" and so on if that's taken.
- A street can't be edited so that a run that counts would no longer fit. That includes renaming either of its manholes, and changing the length of a pipe that a run went right through to the far manhole.
- When a pipe's length is corrected, each run keeps its distance from its own manhole, so a gap may open or close.
- A street that's been typed and not saved stays on that device, for that account, until it's saved or discarded.
- A street can't be deleted once anyone else has logged a run in it, even a withdrawn one.
- The sample street is offered while there are no streets. Its runs are in the name of whoever loaded it.
- Every screen fits a window from 320 px up, with any names. A word that's too wide for its place is broken across lines.
- The page is always light, even on a device in dark mode, so that ink always means "seen". In a high contrast theme the words take the theme's colors, and the drawings keep their own.
