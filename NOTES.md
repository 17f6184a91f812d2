# Notes

## Open questions
- **Does "everyone can read all runs" include people who haven't signed in?** We took it to mean everyone with an account. Anyone with an email address can get one, unless share/joining.stet says otherwise.
- **Does a gap go on past a manhole?** We end it there, since a camera can go in at any manhole. Two unseen pipes in a row are two gaps.
- **May a supervisor withdraw a crew's run?** The brief says that crews withdraw only their own, so we let nobody else do it. A wrong run by a crew that has left stays in the log.

## Rules that must always hold
Who may see and do what:
- A visitor sees nothing but the forms for getting in.
- A crew reads every street and every run, logs runs, and withdraws its own. One account is one crew.
- A supervisor can do all that, and also adds, corrects and deletes streets, loads the sample street, and invites or disables crews.
- An admin is a supervisor who also gives out roles.
- Only supervisors and admins see email addresses.

The log:
- Nobody logs a run in another crew's name.
- Nobody withdraws, changes or removes another crew's run, not even an admin.
- A run is never rewritten. It can only be withdrawn, and then stays withdrawn.
- A distance longer than the pipe is refused, and the log stays as it was.
- Every run that counts fits a pipe of its street, even after the street is corrected.
- A run is logged once, however often a bad connection sends it.

The summary:
- A spot lands in the same place on the drawing, whichever end it was measured from.
- A stretch is inked if a run saw it, and pale if none did. A withdrawn run saw nothing.
- Overlapping runs count only once.
- The headline gives the total of the gaps, and no gap is longer than the one that it names.
- The summary never says that a street has all been seen while any of it hasn't.
