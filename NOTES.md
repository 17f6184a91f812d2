# Notes

## Rules that must always hold
Who may see and do what:
- A visitor sees nothing but the forms for getting in. A newcomer needs an invitation, and the sign-in page says so.
- A crew reads every street, run, strike and correction, logs runs, and withdraws its own. One account is one crew.
- A supervisor can do all that, and also strikes out runs, adds, corrects and deletes streets, loads the sample street, and invites or disables crews.
- An admin is a supervisor who also gives out roles.
- Only supervisors and admins see email addresses.

The log:
- Nobody logs a run in another crew's name, or is given a name that reads the same as another's.
- Nobody withdraws or removes another crew's run, or alters what that crew entered, not even an admin.
- Only a supervisor or an admin strikes out a run, always in their own name.
- A run is never rewritten. It can only be withdrawn or struck out, and the first of those stands for good. It leaves the log only if its street is deleted.
- A street's plan never changes without an entry that says who changed it. Entries are never changed, and go only with their street.
- A distance longer than the pipe is refused, and the log stays as it was.
- Every run that counts fits a pipe of its street, even after the street is corrected.
- A run's distance is what the crew typed, or the pipe's length if they typed none and reached the far manhole.
- A run is logged once, however often a bad connection sends it.

The summary:
- A spot lands in the same place on the drawing, whichever end it was measured from.
- It comes from just the runs that count, which are those that are neither withdrawn nor struck out.
- A stretch is inked if one of them saw it, and pale if none did.
- Overlapping runs count only once.
- The headline gives the total of the gaps, and no gap is longer than the one that it names.
- The summary never says that a street has all been seen while any of it hasn't.

## Other rules
- A run of 0 m is allowed. It sees nothing, but marks a blockage at the manhole.
- A run that "reached the far manhole" has to be exactly as long as the pipe, so the form lets its distance be left blank. One that was stopped by "something else" needs a note.
- A withdrawn run stays in the log, struck through, and keeps its number. The log says when it was withdrawn.
- So does a run that's struck out. The log and its download say who struck it out, when and why.
- A supervisor can strike out any run that counts, even their own. They confirm it, and give a reason of 1 to 300 characters that isn't just spaces or invisible characters.
- Withdrawing or striking out a run that no longer counts changes nothing, and the page says so.
- Runs that were stopped at the same spot by the same thing share one annotation, with the latest note. Stops for "something else" share one only if their notes are exactly the same, and each annotation turns gray by its own runs.
- A blockage turns gray once a later run gets past it. "Later" goes by when the runs were logged. A stop for cable or camera trouble is always gray, and goes once it's passed. Where annotations share a spot, its pin is red if any of them is.
- A gap ends at a manhole, so two unseen pipes in a row are two gaps.
- Distances are in meters, to one decimal place.
- A gap is drawn at least 3 pixels wide, so a very short one isn't to scale. It stays inside its own pipe, unless that's narrower still.
- Of two equal gaps, the headline names the one further upstream.
- The front page has the street that was added last.
- A street is one line of 1 to 50 pipes, each of 0.1 to 1,000 m. It has no branches.
- Streets, a street's manholes, and crews all need different names. Capitals, extra spaces and invisible characters make no difference, and a crew's name can't have an invisible character, apart from the joiners that some scripts need.
- An admin that ADMIN_EMAIL adds is called "Admin", or "Admin 2" and so on if that's taken.
- A street can't be edited so that a run that counts would no longer fit. That includes renaming either of its manholes, and changing the length of a pipe that a run went right through to the far manhole.
- When a pipe's length is corrected, each run keeps its distance from its own manhole, so a gap may open or close.
- The run log's page lists each saved correction, newest first: who, when, the street's length before and after, any change of its name, and each pipe that was added, removed or changed in length. One that's refused or changes nothing isn't listed.
- In that list a pipe is known by its upper and lower manholes. So renaming a manhole shows its pipes as removed, and as added under their new names.
- A corrected street's summary says who last corrected it and when, also in print, and links to the list.
- A street that's been typed and not saved stays on that device, for that account, until it's saved or discarded.
- A street can't be deleted once anyone else has logged a run in it, even one that's withdrawn or struck out.
- The sample street is offered while there are no streets. Its runs are in the name of whoever loaded it.
- Every screen fits a window from 320 px up, with any names. A word that's too wide for its place is broken across lines. A wide table scrolls in a box of its own, or becomes cards on a phone.
- The page is always light, even on a device in dark mode, so that ink always means "seen". In a high contrast theme the words take the theme's colors, and the drawings keep their own.
