# How Much Pipe We Saw

A shared sewer camera log. Crews enter each run: the pipe, their starting manhole, the distance reached and what stopped them. The summary joins the runs from opposite manholes, draws each pipe in ink where it was seen, and writes a headline about what's left. It follows the crews live, and prints as a report.

## Starting it
It's written in Stet, and needs Node 22.15 or later to run this way.

    ADMIN_EMAIL=you@example.com ADMIN_PASSWORD=a-long-password stet run --watch

Open http://127.0.0.1:8081, sign in with those, and press **Load the sample street**, or add your own. Crews create their own accounts, with a code that's mailed to them, which `stet run` prints. Under **People** an admin makes supervisors, and can demote or disable other admins. The server also starts with no settings, but then nobody can add a street.

    stet test --scripts   # the tests, and the built server in Chromium and under load
    stet prove            # the proofs

## What's proved
For every mutation, including any that's added later:
- Nobody logs a run under another crew's account, or changes or removes another crew's run.
- A run is never rewritten. It can be withdrawn once, and is only removed with its street.
- No run that counts is longer than its pipe, when it's logged or after its street is edited.
- Only a supervisor or an admin changes a street.

For every pipe and every list of runs:
- Each tenth of a meter is in a seen stretch if a run saw it, and in the gap if none did.
- A pipe's unseen length is the number of tenths that no run saw, so overlaps count once.
- Runs from opposite ends stop at the same spot just when their distances add up to the pipe.
- No gap is longer than the one that's chosen for the headline, and one is chosen while any tenth of the street is unseen.
- The percentage is off by less than 1, and is 0 or 100 only if that's exact.

The proofs take the store's word for saving rows.

## What's only tested
- All that the page draws and says, including where it puts the stretches and annotations. Tests read these back and compare them with answers worked out by hand.
- What feeds the proved sums, and what's made of them: turning a street's manholes into pipes, leaving out withdrawn runs, adding up the pipes, and merging blockages into annotations.
- That a good run is saved as it was typed, once, through lost replies, crashes and races, and that a refused one changes nothing.
- That visitors read nothing, and crews can't find out email addresses.
- That a street's manholes have different names, which is also checked at every change.

## Finding your way
NOTES.md has the rules and the open questions.
- share/ has the arithmetic, which both sides use. Start with coverage.stet.
- src/ is the server. state.stet has the data and its rules, and access.stet says who may do what. No table is private, since everyone who is signed in may read them all.
- site/ is the page. wording.stet writes the headlines, and pipe_figure.stet draws a pipe.
- After changing a saved type, run `stet accept`.

The page uses Stet's look, data table, dialog, toasts and icons. It leaves out tabs, since a street's screens are links with addresses of their own; the combobox, since a phone's own select suits a short list of pipes; tooltips, since annotations have to show on a phone and on paper; and zoomable, since each pipe already fills the width and has its figures written beside it.

## Putting it online
Stet's pages are experimental.

For a hosting service, run `stet release --verify --target x86_64-linux-gnu` and then `stet deploy docker`, which adds a Dockerfile and out/backup. Ship everything in out/, and give it these settings. `stet doc DEPLOY BACKUPS` has the rest.
- HOST=0.0.0.0 serves other machines, and PORT is 8080 by default. HOSTS lists the names that people call it by, separated by commas, such as notes.example.com or a router's nas.lan or nas.fritz.box. The server refuses any other, apart from an address or a local name such as localhost.
- STET_BEHIND_PROXY=https says that a proxy in front of it handles TLS. With no proxy, as on a local network, set it to `none`. Passwords and cookies then travel unencrypted.
- DATA is the folder that it saves in, which has to be on a disk that lasts. After the first start, set DATA_THERE=1, so that it won't start empty if that disk is missing. Back it up with `out/backup --from FOLDER --to NEW_FOLDER`, and never with cp.
- ADMIN_EMAIL and ADMIN_PASSWORD add an admin. Use an address that's yours, since its mail can reset the password. If no admin can sign in, a new address adds another.
- SMTP is the mail relay's HOST:PORT, and SMTP_LOGIN is user:password@HOST if it needs a login. MAIL_FROM is the sender's address, and SITE_URL is where a mail's links lead.
