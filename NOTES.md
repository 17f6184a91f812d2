# Notes

## Rules that must always hold
Who may see and do what:
- A visitor sees nothing but the forms for getting in. A newcomer needs an invitation, and the sign-in page says so.
- A crew reads every street, run, strike and correction, logs runs, and withdraws its own. One account is one crew.
- A supervisor can do all that, and also strikes out runs, adds, corrects and deletes streets, puts in and renames manholes, loads the sample street, and invites or disables crews.
- An admin is a supervisor who also gives out roles.
- Only supervisors and admins see email addresses.

The log:
- Nobody logs a run in another crew's name, or is given a name that reads the same as another's.
- Nobody withdraws or removes another crew's run, or alters what that crew entered, not even an admin.
- Only a supervisor or an admin strikes out a run, always in their own name.
- A run is never rewritten. It can only be withdrawn or struck out, and the first of those stands for good. It leaves the log only if its street is deleted.
- A run or a renaming stays with the manholes that were meant, whatever they're called later, and whoever takes their old names.
- A manhole that's been taken out is gone for good, even if its name returns to the same place.
- A street's plan never changes without an entry that says who changed it. Entries are never changed, and go only with their street.
- A distance longer than the pipe is refused, and the log stays as it was.
- A new run is for one pipe. Every run that counts fits between its two manholes, even after the street is corrected.
- A run's distance is what the crew typed, or the pipe's length if they typed none and reached the far manhole.
- A run that reached the far manhole inks all the way to it, and the log keeps the distance that its crew typed.
- A run that was stopped by anything else never inks more than its distance.
- A run is logged once, however often a bad connection sends it.
- A distance that was typed for one pipe and manhole never comes back filled in under another.

The summary:
- A spot lands in the same place on the drawing, whichever end it was measured from.
- It comes from just the runs that count, which are those that are neither withdrawn nor struck out.
- A stretch is inked if one of them saw it, and pale if none did.
- The strip is pale only where pipe is unseen, at every width, apart from widening a real gap so that it shows.
- Overlapping runs count only once.
- Putting in or renaming a manhole never changes what was seen. Along the street, every stretch stays inked or pale, every blockage stays at its spot, and every pin keeps its color.
- The headline gives the total of the gaps, and no gap is longer than the one that it names.
- The summary never says that a street has all been seen while any of it hasn't.

## Other rules
- A run of 0 m is allowed, unless it "reached the far manhole". It sees nothing, but marks a blockage at the manhole.
- A run that "reached the far manhole" may read up to and including 1.0 m less than the pipe, but never more, in edits too. The form lets its distance be left blank, and that's logged as the length, with no mark. It has no annotation, passes every earlier blockage, is fully inked in the log, and doesn't change the plan. If it's refused for its distance, the message gives the pipe's length, and says to check the pipe and the reading, or have a supervisor correct the plan.
- A run that was stopped by "something else" needs a note that isn't just spaces or invisible characters.
- The run form's drawing, and the sentence under it, show what the run would add with the stop that's chosen now. Until one is chosen, they go by the distance alone. A distance that can't be read adds nothing, whatever the stop.
- A withdrawn run stays in the log, struck through, and keeps its number. The log says when it was withdrawn.
- So does a run that's struck out. The log and its download say who struck it out, when and why.
- A supervisor can strike out any run that counts, even their own. They confirm it, and give a reason of 1 to 300 characters that isn't just spaces or invisible characters.
- Withdrawing or striking out a run that no longer counts changes nothing, and the page says so.
- Runs that were stopped at the same spot by the same thing share one annotation, with the latest note. Stops for "something else" share one only if their notes are exactly the same, and each annotation turns gray by its own runs.
- A blockage turns gray once a later run gets past it. "Later" goes by when the runs were logged. A stop for cable or camera trouble is always gray, and goes once it's passed. Where annotations share a spot, its pin is red if any of them is.
- A gap ends at a manhole, so two unseen pipes in a row are two gaps. With several gaps, the paragraph under the headline says "The longest gap is".
- The street's strip shows a manhole's name whole or not at all, and always has the first and the last. Each of its pipes links to that pipe's row. The key explains both colors of pin.
- Distances are in meters, to one decimal place.
- A gap is drawn at least 3 pixels wide, so a very short one isn't to scale. It stays inside its own pipe, unless that's narrower still.
- Of two equal gaps, the headline names the one further upstream.
- The front page has the street that was added last.
- A street is one line of 1 to 50 pipes, each of 0.1 to 1,000 m. It has no branches.
- Streets, a street's manholes, and crews all need different names. Capitals, extra spaces and invisible characters make no difference.
- A new name of any of those is refused if it has an invisible character, and README.md says which count. A name that's already saved stays, even if it has one or looks like another, and doesn't stop its street being corrected or its crew being invited again.
- An admin that ADMIN_EMAIL adds is called "Admin", or "Admin 2" and so on if that's taken.
- A supervisor puts in a manhole by choosing a pipe, a name, and a distance from either end that's strictly inside it. The pipe becomes two, which add up to it and can be split again.
- A run keeps its starting manhole, direction and distance. If it went beyond a manhole that was put in, it reads as a through run up to there, and as a run from there for the rest. One that reached its far manhole went beyond them all, whatever it reads. It counts in each of those pipes, and once in the street. An annotation's distance is from its own pipe's manholes.
- A run that stopped exactly where a manhole was put in belongs, with its annotation, only to the pipe that it came along. If runs from both sides shared that annotation, each side's keeps the color that it had.
- Renaming a manhole is an action of its own, which keeps its runs. The same name exactly changes nothing, and other capitals are a new name.
- The summary and the run form use today's pipes and names. The log and its download have each run once, as its crew entered it, with the pipes that it now lies in. A pipe's link finds every run that lies in it. If a run no longer counts and its pipe is gone, they give its two names and "(taken out)". In the download, its pipes are joined by semicolons, and the last column is the manhole that it headed for.
- If a pipe is split, or either of its manholes is renamed, after a crew chose it, their run isn't logged, even if the change has been undone. The form keeps the distance, stop and note, and asks for the pipe again. So it does if an edit has taken that pipe away, even if another has put one like it back. A reload or Back then leaves it so.
- A run that's been typed stays on that device, for that account and street, even through a sign-out, until it's logged or discarded. It comes back as it was left, by Log a run, by Back, or by a link that names no other pipe or starting manhole. While it's open in one tab, another offers to continue it.
- If its pipe has changed, or the link names another pipe or starting manhole, its distance and note come back in a notice, and their fields are empty. Such a link clears the stop too. The notice stays until a run is logged from the form, it's discarded, or a later one replaces it.
- Putting in a manhole is refused in the same cases, and if the pipe's length has changed. Renaming one is refused if it has been renamed or taken out since it was chosen. A change elsewhere in the street refuses neither.
- An edit of the street goes by names, so there a new name is another manhole. It can't take away either manhole of a run that counts, or put another between them. The run can't be longer than their total length, or more than 1.0 m shorter if it reached the far one, however long ago it was logged. So an edit can move a manhole that was put in, or take it out if no run that counts starts from it or heads for it.
- When a pipe's length is corrected, each run keeps its distance from its own manhole, so a gap may open or close, with no warning. One that reached the far manhole still inks all the way to it.
- The run log's page lists each saved correction, newest first: who, when, the street's length before and after, any change of its name, and each pipe that was added, removed or changed in length. One that's refused or changes nothing isn't listed.
- Putting in or renaming a manhole is one correction in that list, in its own words. In an edit, a pipe is known by its upper and lower manholes, so typing over a name shows its pipes as removed and added. Earlier entries keep the names that they had.
- A corrected street's summary says who last corrected it and when, also in print, and links to the list.
- A street that's been typed and not saved stays on that device, for that account, until it's saved or discarded.
- A street can't be deleted once anyone else has logged a run in it, even one that's withdrawn or struck out.
- The sample street is offered while there are no streets. Its runs are in the name of whoever loaded it.
- Every screen fits a window from 320 px up, with any names. A word that's too wide for its place is broken across lines. A wide table scrolls in a box of its own, or becomes cards on a phone.
- From 390 px up, the ring at a pipe's end has a reference such as SJ84974101 on one line.
- The page is always light, even on a device in dark mode, so that ink always means "seen". In a high contrast theme the words take the theme's colors, and the drawings keep their own.
