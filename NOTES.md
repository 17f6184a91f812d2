# Notes

## Rules that must always hold
Who may see and do what:
- A visitor sees nothing but the forms for getting in. A newcomer needs an invitation, and the sign-in page says so.
- A crew reads every street, run, strike and correction, logs runs, and withdraws its own. One account is one crew.
- A supervisor can do all that, and also strikes out runs, adds, corrects and deletes streets, puts in and renames manholes, loads the sample street, and invites or disables crews.
- An admin is a supervisor who also gives out roles.
- Only supervisors and admins see email addresses.

The log:
- Nobody logs a run in another crew's name, or is given a name that reads the same as another's.
- Nobody withdraws or removes another crew's run, or alters what that crew entered, not even an admin.
- Only a supervisor or an admin strikes out a run, always in their own name.
- A run is never rewritten. It can only be withdrawn or struck out, and the first of those stands for good. It leaves the log only if its street is deleted.
- A run or a renaming stays with the manholes that were meant, whatever they're called later. One that's been taken out is gone for good, even if its name returns to the same place.
- A street's plan never changes without an entry that says who changed it. Entries are never changed, and go only with their street.
- A new run is for one pipe. A distance longer than that is refused, and the log stays as it was. Every run that counts fits between its two manholes, even after the street is corrected.
- A run that reached the far manhole, a *through run*, inks all the way to it. It may read up to and including 1.0 m less than the plan, but never more than the plan, or 0 m. The log keeps what its crew typed, or the pipe's length if they typed nothing.
- A run that was stopped by anything else has the distance that its crew typed, and never inks more.
- A run is logged once, however often a bad connection sends it.
- A distance that was typed for one pipe and manhole never comes back filled in under another.

The summary:
- It comes from just the runs that count, which are those that are neither withdrawn nor struck out. A stretch is inked if one of them saw it, and pale if none did. Overlapping runs count only once.
- A spot lands in the same place on the drawing, whichever end it was measured from.
- The strip is pale only where pipe is unseen, at every width, apart from widening a real gap so that it shows.
- Putting in or renaming a manhole never changes what was seen. Along the street, every stretch stays inked or pale, every blockage stays at its spot, and every pin keeps its color.
- The headline gives the total of the gaps, and no gap is longer than the one that it names.
- The summary never says that a street has all been seen while any of it hasn't.

## Other rules
Streets and names:
- A street is one line of 1 to 50 pipes, each of 0.1 to 1,000 m. It has no branches. Distances are in meters, to one decimal place.
- Streets, a street's manholes, and crews all need different names. Capitals, extra spaces and invisible characters make no difference. A name that's already saved stays, even if it looks like another or has an invisible character, and doesn't stop its street being corrected or its crew being invited again.
- An admin that ADMIN_EMAIL adds is called "Admin", or "Admin 2" and so on if that's taken.
- A street that's been typed and not saved stays on that device, for that account, until it's saved or discarded.
- A street can't be deleted once anyone else has logged a run in it, even one that no longer counts.
- The sample street is offered while there are no streets. Its runs are in the name of whoever loaded it.

Logging a run:
- A run of 0 m sees nothing, but marks a blockage at the manhole.
- A through run has no annotation, and passes every earlier blockage. If it's refused for its distance, the message gives the pipe's length, and says to check the pipe and the reading, or have a supervisor correct the plan.
- A run that was stopped by "something else" needs a note, and a strike needs a reason. Each has up to 300 characters, and can't be just spaces or invisible ones.
- The run form's drawing, and the sentence under it, show what the run would add with the stop that's chosen now. Until one is chosen, they go by the distance alone. A distance that can't be read adds nothing, whatever the stop.
- A run that's been typed stays on that device, for that account and street, even through a sign-out, until it's logged or discarded. While it's open in one tab, another offers to continue it. What the form keeps depends on what has happened:
  - After Log a run, Back, or a link that names no other pipe or starting manhole, it's as it was left.
  - If its pipe changes while the form is open, the form keeps the distance, stop and note, even through a reload or Back, and asks for the pipe again.
  - If the crew comes back in any other way to a pipe that has changed, or by a link that names another pipe or starting manhole, the distance and note are quoted in a notice, and their fields are empty. Such a link clears the stop too. The notice stays until a run is logged from the form, it's discarded, or a later one replaces it.

The log:
- A run that's withdrawn or struck out stays in the log, struck through, and keeps its number. The log says when. For a strike, it and its download say who, when and why.
- A supervisor can strike out any run that counts, even their own, and is asked to confirm it. Withdrawing or striking out a run that no longer counts changes nothing, and the page says so.
- The summary and the run form use today's pipes and names. The log and its download have each run once, as its crew entered it, with the pipes that it now lies in. A pipe's link finds every run that lies in it. If a run no longer counts and its pipe is gone, they give its two names and "(taken out)". In the download, its pipes are joined by semicolons, and the last column is the manhole that it headed for.

Correcting a street:
- A supervisor puts in a manhole by choosing a pipe, a name, and a distance from either end that's strictly inside it. The pipe becomes two, which add up to it and can be split again.
- A run that went beyond a manhole that was put in reads as a through run up to there, and as a run from there for the rest. A through run went beyond them all, whatever it reads. It counts in each of those pipes, and once in the street. An annotation's distance is from its own pipe's manholes.
- A run that stopped exactly where a manhole was put in belongs, with its annotation, only to the pipe that it came along. If runs from both sides shared that annotation, each side's keeps the color that it had.
- Renaming a manhole is an action of its own, which keeps its runs. The same name exactly changes nothing, and other capitals are a new name.
- A pipe has *changed* once it's split, either of its manholes is renamed, or an edit takes it away, even if that's been undone since. A run or a new manhole is refused if its pipe has changed since it was chosen, and a new manhole also if the pipe's length has. A renaming is refused if its manhole has been renamed or taken out since. A change elsewhere in the street refuses none of them.
- An edit of the street goes by names, so there a new name is another manhole. It can't take away either manhole of a run that counts, put another between them, or leave the run not fitting. So it can move a manhole that was put in, or take it out if no run that counts starts from it or heads for it. Each run keeps its distance from its own manhole, so a gap may open or close.
- The run log's page lists each saved correction, newest first: who, when, the street's length before and after, any change of its name, and each pipe that was added, removed or changed in length. One that's refused or changes nothing isn't listed. Putting in or renaming a manhole is one correction, in its own words. In an edit, typing over a manhole's name shows its pipes as removed and added.
- A corrected street's summary says who last corrected it and when, also in print, and links to the list.

The summary:
- The front page has the street that was added last.
- A gap ends at a manhole, so two unseen pipes in a row are two gaps. With several gaps, the paragraph under the headline says "The longest gap is". Of two equal gaps, the headline names the one further upstream.
- A gap is drawn at least 3 pixels wide, so a very short one isn't to scale. It stays inside its own pipe, unless that's narrower still.
- Runs that were stopped at the same spot by the same thing share one annotation, with the latest note. Stops for "something else" share one only if their notes are exactly the same, and each annotation turns gray by its own runs.
- A blockage turns gray once a run that was logged later gets past it. A stop for cable or camera trouble is always gray, and goes once it's passed. Where annotations share a spot, its pin is red if any of them is. The key explains both colors of pin.
- The street's strip shows a manhole's name whole or not at all, and always has the first and the last. Each of its pipes links to that pipe's row.

Every screen:
- It fits a window from 320 px up, with any names. A word that's too wide for its place is broken across lines. A wide table scrolls in a box of its own, or becomes cards on a phone. From 390 px up, the ring at a pipe's end has a reference such as SJ84974101 on one line.
- It's always light, even on a device in dark mode, so that ink always means "seen". In a high contrast theme the words take the theme's colors, and the drawings keep their own.
