# How Much Pipe We Saw

This is a shared log for sewer camera surveys. When roots stop a camera, a crew tries again from the manhole at the other end, and a supervisor has to work out whether the two runs met. Here crews enter each run, and a live summary draws every pipe in ink where it was seen and pale where it wasn't. Its headline says how much of the street remains unseen, and where the longest gap is.

## Try it
It's written in Stet, and needs Node 22.15 or later to run this way. Start it from this folder with these two settings, without which nobody could sign in:

    ADMIN_EMAIL=you@example.com ADMIN_PASSWORD=a-long-password stet run --watch

1. Open http://127.0.0.1:8081, and sign in with that email and password.
2. Press **Load the sample street**. The headline reads "85.0 m of Tanners Row remains unseen, with the longest gap between MH3 and MH4".
3. Scroll to the pipe MH5 to MH6, which says "21.2 m unseen. Not yet tried from MH5." Press **Log a run from MH5**.
4. Type `21.2` as the distance, choose **Silt or debris**, and press **Add to the log**.
5. The headline now reads "63.8 m of Tanners Row remains unseen, with the longest gap between MH3 and MH4". That pipe is all ink, and says "The runs met exactly, 21.2 m from MH5."

The summary prints as a report. Under **Run log**, everyone reads and downloads the runs, a crew withdraws its own, and a supervisor strikes out a wrong one. A run *counts* until one of those happens. A supervisor also adds and edits streets, and puts in or renames a manhole under **Manholes**.

## Inviting people
A newcomer needs an invitation. Under **People** a supervisor invites a crew, who chooses a password by a mailed link, which `stet run` prints. There an admin also makes supervisors, and can demote or disable other admins.

An invitation still works after its sender is disabled. So when you disable someone, check **People** for anyone marked "invited", and delete the invitations that shouldn't stand.

## Invisible characters
A new name of a crew, a street or a manhole is refused if it has any of these. Names that are already saved stay as they are.
- Those that Unicode 17 calls *default ignorable*. They include the soft hyphen U+00AD, the zero-width space U+200B, direction marks such as U+200E and U+202E, variation selectors such as U+FE0F, and fillers such as U+3164.
- Control characters, and code points that Unicode 17 hasn't assigned.
- Any space but the ordinary one, such as the no-break space U+00A0, unless it's at the start or the end.
- The blank Braille pattern U+2800, U+FFF9 to U+FFFC, and the blanks and layout marks U+13430 to U+13442, U+16FE4 and U+1D159.

The joiners U+200C and U+200D are allowed straight after a character of a script that needs them, such as Arabic, Persian or an Indic one. They don't make a name alone, or tell two names apart.

## Limits
- There's no cap on runs. With 5,000 different stops in one pipe, Chromium drew the summary in about 0.7 s, or about 4 s if each stop had a note of nearly 300 characters.
- A Hebrew or Arabic manhole name can scramble the distances beside it.
- Searching the log for "No. 3" finds nothing, though that's how the log names a run.
- Look-alike letters from other alphabets make different names, so "ann" with a Cyrillic "а" isn't "ann".

## What's proved, and what's only tested
The proofs cover what the server saves, and the figures and sentences that are worked out from it. What the page draws, lists and downloads is only tested. The proofs take Stet's word for saving rows, for who is signed in, for sending replies and for running the page's handlers. They say nothing of a call that panics, or of rows that another release saved.

**Is the headline right?** It's proved that a summary comes from just the runs that count, and that its unseen length is the total that none of them saw, so overlaps count once. The headline gives that figure, names a pipe with the longest gap, and says that the street has all been seen just when it has. The order of the runs, their count and most of the other sentences are only tested.

**Is each run in the right place?** For the runs that count, it's proved that a spot is the same whichever end it was measured from. A run that reached the far manhole leaves no gap on its way, and any other inks nothing beyond its distance. Every blockage has an annotation at its spot, and is called passed only if a later run got past. The annotations' words, and that "later" follows the order of logging, are only tested.

**Does the log keep what a crew entered?** It's proved that a run is accepted just when it fits a pipe that isn't marked as changed, and has any note that it needs. It's saved as it was sent, with its note trimmed, and a refused run changes nothing. A blank distance is accepted only for a run that reached the far manhole, and is saved as the length that the form had for the pipe. A run is never rewritten. It's withdrawn or struck out at most once, and is removed only with its street. It's only tested that the form sends what was typed, that a good run from it is accepted, that its preview is right, which notes count as blank, that half-typed runs are kept, and that a run is saved once through lost replies, crashes and races. The races are tried in about a dozen orders each.

**Who can change what?** It's proved that nobody logs a run under another crew's account, or withdraws, alters or removes another crew's run. A crew can always withdraw its own while it counts. Only a supervisor or an admin changes a street or strikes out a run, and a strike has their own account and the time. The page withdraws a run or deletes a street only after a yes. It's only tested that visitors read nothing and can't join uninvited, that crews can't find out email addresses, and who may invite, promote or disable whom.

**Can a correction spoil the survey?** It's proved that a street's plan never changes without an entry that says who changed it, when and how. A run that counts always fits between the two manholes that its crew meant, though for a new run that's checked on every call. Putting in or renaming a manhole changes no run, no ink and no pin's spot or color, and a manhole that's been taken out never comes back. It's only tested that a good correction is accepted, that an edit which puts a manhole in a run's way is noticed, that a changed pipe is marked and a form then asks for it again, and what the list of corrections says.

**Can two names be confused?** It's proved that a street's manholes have different names, that no account is given another's name, and that no new name is saved if an invisible character is found in it. Which names look alike, finding those characters, and that streets have different names are only tested.

**Does it look right, and will old data open?** Both are only tested. Scripts read Chromium's pixels on a desktop and a phone, in dark mode, in high contrast and with the print styles, and check that each signed-in screen fits from 320 px up. They're skipped if there's no Chromium, and no other browser is tried. Another script starts the server on an earlier release's data.

## Working on it
    stet test --scripts   # the tests, and the built server in Chromium and under load (needs Python 3.10)
    stet prove            # the proofs

NOTES.md has the program's rules, and AGENTS.md says where things are in the code.

The page uses Stet's look, data table, dialog, toasts, drafts and icons. It leaves out tabs, since a street's screens are links with addresses of their own; the combobox, since a phone's own select suits a short list of pipes or manholes; tooltips, since annotations have to show on a phone and on paper; and zoomable, since each pipe already fills the width and has its figures written beside it.

## Putting it online
Stet's pages are experimental.

For a hosting service, run `stet release --verify --target x86_64-linux-gnu` and then `stet deploy docker`, which adds a Dockerfile and out/backup. Ship everything in out/, and give it these settings. `stet doc DEPLOY BACKUPS` has the rest.
- HOST=0.0.0.0 serves other machines, and PORT is 8080 by default. HOSTS lists the names that people call it by, separated by commas, such as notes.example.com or a router's nas.lan or nas.fritz.box. The server refuses any other, apart from an address or a local name such as localhost.
- STET_BEHIND_PROXY=https says that a proxy in front of it handles TLS. With no proxy, as on a local network, set it to `none`. Passwords and cookies then travel unencrypted.
- DATA is the folder that it saves in, which has to be on a disk that lasts. After the first start, set DATA_THERE=1, so that it won't start empty if that disk is missing. Back it up with `out/backup --from FOLDER --to NEW_FOLDER`, and never with cp.
- ADMIN_EMAIL and ADMIN_PASSWORD add an admin. Use an address that's yours, since its mail can reset the password. If no admin can sign in, a new address adds another.
- SMTP is the mail relay's HOST:PORT, and SMTP_LOGIN is user:password@HOST if it needs a login. MAIL_FROM is the sender's address, and SITE_URL is where a mail's links lead. Without mail, nobody can be invited.
