# How Much Pipe We Saw

A shared sewer camera log. Crews enter each run: the pipe, their starting manhole, the distance reached and what stopped them. The summary joins the runs from opposite manholes, draws each pipe in ink where it was seen, and writes a headline about what's left. A run that got right through inks its whole pipe, even if the counter reads up to 1.0 m less than the plan. The summary follows the crews live, and prints as a report. A supervisor can strike out a wrong run, correct a street, put in a manhole that the plan missed or rename one, and the log shows who did.

## Starting it
It's written in Stet, and needs Node 22.15 or later to run this way.

    ADMIN_EMAIL=you@example.com ADMIN_PASSWORD=a-long-password stet run --watch

Open http://127.0.0.1:8081, sign in with those, and press **Load the sample street**, or add your own. A newcomer needs an invitation. Under **People** a supervisor invites a crew, who chooses a password by a mailed link, which `stet run` prints. There an admin also makes supervisors, and can demote or disable other admins. An invitation still works after its sender is disabled. So when you disable someone, check **People** for anyone marked "invited", and delete the invitations that shouldn't stand. A street's **Manholes** screen is where a supervisor puts one in or renames one. The server also starts with no settings, but then nobody can sign in.

    stet test --scripts   # the tests, and the built server in Chromium and under load (needs Python 3.10)
    stet prove            # the proofs

Some scenes of the summary run in Chromium too, since the strip's names depend on its width.

## Invisible characters
A new name of a crew, a street or a manhole is refused if it has any of these. Names that are already saved stay as they are.
- Those that Unicode 17 calls *default ignorable*. They include the soft hyphen U+00AD, the zero-width space U+200B, direction marks such as U+200E and U+202E, variation selectors such as U+FE0F, and fillers such as U+3164.
- Control characters, and code points that Unicode 17 hasn't assigned.
- Any space but the ordinary one, such as the no-break space U+00A0, unless it's at the start or the end.
- The blank Braille pattern U+2800, U+FFF9 to U+FFFC, and the blanks and layout marks U+13430 to U+13442, U+16FE4 and U+1D159.

The joiners U+200C and U+200D are allowed straight after a character of a script that needs them, such as Arabic, Persian or an Indic one. They don't make a name alone, or tell two names apart.

## Limits
- There's no cap on runs. With 5,000 different stops in one pipe, a browser takes about 9 s to draw that street's summary.
- Look-alike letters from other alphabets make different names, so "ann" with a Cyrillic "а" isn't "ann".

## What's proved
The proofs end at what the server saves and at the figures and sentences that are worked out from it. What the page draws, lists and downloads is only tested. A run *counts* until it's withdrawn or struck out, and a *through run* is one that reached the far manhole.

For every change that the server saves, including any kind that's added later:
- Nobody logs a run under another crew's account, withdraws or removes another crew's run, or alters what that crew entered.
- Only a supervisor or an admin strikes out a run, and the strike has their own account and the time.
- A run is never rewritten. It can be withdrawn or struck out, only one of those and only once, and is only removed with its street.
- A street's plan never changes without a new entry that has who changed it, when, and the plan before and after. There's no entry without a change. An entry is never changed, and goes just when its street does.
- A new run fits one pipe of its street, which means that it's no longer than the pipe. A through run also can't be more than 1.0 m shorter, or read 0 m.
- A run is tied to the two manholes that its crew named. While it counts it fits between them, whatever is done to the street. For a new run, that's checked on every call.
- Putting in or renaming a manhole moves none of the manholes that were there.
- In an edit, each name that stays is the same manhole, and a new name is none of those that the street had just before.
- A manhole that's been taken out never comes back, whatever is done to the street later.
- An edit is refused if it's found to put another manhole between those of a run that counts. Finding that is only tested.
- Only a supervisor or an admin changes a street, or sets someone else's name.
- A street's manholes have different names, and no account is given the same name as another. Which names look alike enough to be the same is only tested.
- No crew, street or manhole is given a new name in which an invisible character is found. Finding those is only tested.

For logging, withdrawing and striking out:
- A run is accepted just when it fits a pipe of the street, has a note if it needs one, and that pipe isn't marked as changed since the crew chose it. That splitting or renaming marks a pipe is only tested.
- A run is saved as it was sent, with its note trimmed, and no other run changes. A refused run changes nothing.
- A run from the form is saved with the pipe, manhole, stop and distance that the form sent. A blank distance is accepted only for a through run, and is saved as the length that the form sent for the pipe. That the server accepts a good run from the form is only tested.
- Each run that the server lists has the distance that was saved. That the list leaves none out is only tested.
- A crew can always withdraw its own run while it counts, and no other run changes.
- A supervisor can strike out any run that counts, with a reason that isn't blank. The reason is saved trimmed, and no other run changes. Which reasons and notes count as blank is only tested.
- Withdrawing or striking out a run that no longer counts changes nothing.
- The page withdraws a run or deletes a street only after a yes in a dialog.

For putting in and renaming a manhole:
- Neither changes a run, and one that's refused changes nothing. Nor does renaming a manhole to exactly its name.
- A manhole goes strictly inside the pipe that was chosen, at the distance given from the end that was named. The two pipes add up to the old one. A renaming changes just the chosen manhole's name.
- Neither changes what was seen. Along the street, each tenth of a meter is inked just if it was before, and there are the same pins, at the same spots and in the same colors.

For every pipe, and the runs that count in it, including those that cover several pipes:
- A through run leaves no gap in any pipe between its two manholes. A run that was stopped by anything else inks nothing beyond its distance.
- Each tenth of a meter is inked if a run saw it, and in the gap if none did. It's in the overlap just when it was seen from both ends.
- A pipe's unseen length is the total that no run saw, so overlaps count once.
- A run's stop is placed where its ink ends. Runs from opposite manholes stop at the same spot just when their distances add up to the length between those manholes. A through run counts as that whole length.
- Every blockage that a run met in the pipe has an annotation at its spot, and there's none where no camera was stopped. Every stop for "something else" has one with its own note.
- A blockage is called passed just when a later run got past, after the last run that it stopped. If a manhole was put in at that very spot, the runs that it stopped from the other side count too. A stop for the cable has an annotation just until a later run gets past. That "later" follows the order in which the runs were logged is only tested.

For every street, from its saved rows to the words of its headline:
- Its pipes are the ones in its plan, in order. Its summary comes from all of its runs that count, and from no others.
- Its unseen length is the total that none of those runs saw, and that's the figure in the headline.
- The headline says that it has all been seen just when it has. So does the paragraph below it. Each pipe's verdict and description do the same for that pipe.
- Otherwise the headline names a pipe with a gap, and no gap is longer. If others are just as long, it names the one furthest upstream, and the paragraph says how many.
- The function for percentages gives the nearest whole one, except that it gives 0 or 100 only if that's exact.

For an edit of a street:
- Comparing the plans before and after finds just the street's new name, if it has one, and each pipe that was added, removed or changed in length, with its lengths.

The proofs take Stet's word for saving rows, for who is signed in, for sending replies to the page, and for running the page's handlers. They say nothing of a call that panics.

The rules in src/state.stet are also checked at every change. Rows that another release saved aren't covered by the proofs. They're checked at startup for runs that don't fit and for repeated manholes, and not for names that look alike or have invisible characters.

## What's only tested
- **What the page draws and shows.** Scenes compare it with answers worked out by hand. src/whole_app.tests also plays generated runs, withdrawals, strikes, edits, new manholes, renamings and crashes, and compares the open summary, and where the log has each run, with a plain model after each.
- **What a browser paints.** test/painted_page.py reads Chromium's pixels for the ink, gaps, pins, leaders and ticks, on a desktop and a phone, in dark mode, in high contrast and with the print styles. test/strip_ink.py checks that the strip is pale just at its gaps, in streets with very short pipes and at many widths. They're skipped if there's no Chromium, and no other browser is tried.
- **That it fits a phone.** test/narrow_page.py opens each signed-in screen in Chromium, at seven widths from 320 px up, with the widest names and notes. test/strip_names.py checks that the strip's names are whole and apart, that its pipes lead to their rows, and that from 390 px up a ring has a reference such as SJ84974101 on one line.
- **The rest of an annotation:** its words, the note of any other kind of stop, that runs which share it get just one, and that a passed one is drawn in gray. share/marks.tests compares the marks with a plain model.
- **The rest of the summary:** the count and order of the runs, the other sentences, and which street is on the front page.
- **The rest of a strike:** that the page asks first, and what the log and its download show.
- **The rest of a correction:** that the list has every entry in order, with the right names, totals and words, that the summary names the last, and that saving the same pipes again lists nothing.
- **The rest of putting in and renaming:** that a good one is accepted, the words of its entry, which pipes the log and its download give for a run, and that a form asks again if what was chosen has changed.
- That the form's drawing and sentence follow the chosen stop and promise just what sending the run does, and the words of a refusal.
- **What the run form keeps.** src/run_form.tests plays generated choices, typing, reloads, changed pipes and ways back, and compares the fields and the notice with a plain model.
- That the form sends what was last entered, that the forms for a run and a street survive a reload, and that a run is saved once, through lost replies, crashes and races. The races are tried in only about a dozen orders each, unless you add `--for`.
- **Data from before.** test/upgrade.py starts on an earlier release's data, and corrects streets whose names have invisible characters. In such data a new manhole may have the id of one that was taken out, and the log tells them apart by when the run was logged and the manhole was added.
- That a summary is still quick to work out with 70,000 runs.
- That a good street can be added, corrected and deleted, that streets have different names, and that a space or an invisible character can't disguise a name.
- That visitors read nothing and can't join uninvited, that crews can't find out email addresses, and who may invite, promote or disable whom.

## Finding your way
NOTES.md has the rules.
- share/ has the arithmetic, which both sides use. Start with course.stet, which places a run along its street, and coverage.stet. street.stet says how a manhole outlasts its name.
- src/ is the server. state.stet has the data and its rules, and access.stet says who may do what. No table is private, since everyone who is signed in may read them all.
- site/ is the page. wording.stet writes the headlines, and pipe_figure.stet draws a pipe.
- After changing a saved type, run `stet accept`.

The page uses Stet's look, data table, dialog, toasts, drafts and icons. It leaves out tabs, since a street's screens are links with addresses of their own; the combobox, since a phone's own select suits a short list of pipes or manholes; tooltips, since annotations have to show on a phone and on paper; and zoomable, since each pipe already fills the width and has its figures written beside it.

## Putting it online
Stet's pages are experimental.

For a hosting service, run `stet release --verify --target x86_64-linux-gnu` and then `stet deploy docker`, which adds a Dockerfile and out/backup. Ship everything in out/, and give it these settings. `stet doc DEPLOY BACKUPS` has the rest.
- HOST=0.0.0.0 serves other machines, and PORT is 8080 by default. HOSTS lists the names that people call it by, separated by commas, such as notes.example.com or a router's nas.lan or nas.fritz.box. The server refuses any other, apart from an address or a local name such as localhost.
- STET_BEHIND_PROXY=https says that a proxy in front of it handles TLS. With no proxy, as on a local network, set it to `none`. Passwords and cookies then travel unencrypted.
- DATA is the folder that it saves in, which has to be on a disk that lasts. After the first start, set DATA_THERE=1, so that it won't start empty if that disk is missing. Back it up with `out/backup --from FOLDER --to NEW_FOLDER`, and never with cp.
- ADMIN_EMAIL and ADMIN_PASSWORD add an admin. Use an address that's yours, since its mail can reset the password. If no admin can sign in, a new address adds another.
- SMTP is the mail relay's HOST:PORT, and SMTP_LOGIN is user:password@HOST if it needs a login. MAIL_FROM is the sender's address, and SITE_URL is where a mail's links lead. Without mail, nobody can be invited.
