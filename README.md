# Clear to Wrap

A film crew's take log. It lets an actor go home only when every line of theirs has accepted picture and accepted sound, from takes that are on two different drives.

- **The producer** lists the cast, the scenes and the numbered lines, or pastes a scene's dialogue. For each actor they see either a release to sign, or the lines that are still to shoot, to judge or to back up. They also keep the shooting days, make one current, and sign out for the night an actor who has no line due.
- **The crew** logs takes, and says which drives hold them. Each scene is drawn as a lined script, and the whole log downloads as a spreadsheet.
- **The director** accepts or rejects each take's picture and sound, and is told first if a rejection will reopen a signed release or a sign-out.
- **An actor** may be given an account, which shows only their own lines, whether they can go, when they're next wanted, and their scenes on the current day and on that next date. If their phone is cut off, it says to ask the producer.

Any screen that can't be brought up to date keeps a warning in view. NOTES.md has the rules.

## Starting it
    ADMIN_EMAIL=you@example.com ADMIN_PASSWORD=… stet run --watch

Open http://127.0.0.1:8081 and sign in with those, as the producer. Invite everyone else from People, in the menu under your name. `stet run` prints each invitation in place of mailing it. The server also starts with no settings, but then nobody can sign in. A producer can demote or disable any other producer.

`stet test` runs the tests, and needs Node 22.15 or later and Chromium. With `--scripts` it needs Python too. Two tests of what's sent before the scripts only run in `stet test --browser src/loading.tests`. `stet prove` proves the claims.

## What's proved
The proofs are about the server. They take Stet's store and its sign-in on trust, and say nothing of a call that panics. What a screen shows, and whether it's up to date, is only tested.

### Of every change
These hold for every change that the server can make, including any that's added later. They're also checked as each change is saved. Only the first two are checked on what an earlier build saved.

Where a rule says that the history has an entry, what's proved is that one is saved. Its wording is only tested.

- Nobody has a signed release while one of their lines is uncovered. A line is covered when it has accepted picture and accepted sound, each from a take that's on two different drives, neither of them lost.
- Nobody is signed out while one of their lines is due. An uncovered line is due unless its scene is on a day after the current one.
- Only the producer signs a release, and only for an actor who has lines. Nobody else can take one away while its lines are all covered.
- A change to the script, the schedule, the takes or the drives never signs a release or signs anyone out. So covering a line again brings neither back.
- Each signing, withdrawal and reopening of a release has an entry in the history, and none is recorded that didn't happen.
- Only the producer changes the days, their scenes or which is current, and each such change has an entry. No day is given another's date, and the current day isn't redated or removed.
- Only the producer signs someone out, and only an unreleased actor who has lines, while a day is current. Nobody else can end a sign-out while nothing of that actor's is due.
- Changing the current day ends every sign-out, and signing a release ends that actor's. A reopened sign-out stays flagged until nothing of theirs is due, or the current day changes.
- Each sign-out has an entry, and so does its end, unless that came with a new day, a release or the actor's removal. None is recorded that didn't happen.
- Only the director gives or clears a verdict. While a take has even one, nobody can delete it, or change its scene, its numbers, which lines it has or what it recorded.
- Only the producer changes the cast and the script. An actor's account changes no take or drive.
- No actor is added or renamed to a name that another in the cast has. Which spellings count as the same name is only tested, and a film that an earlier build saved may already repeat one.
- A line keeps its speaker and its scene. Giving it to another actor replaces it with a new line.
- Changing a drive's label or keeper never changes whether it's lost. Nothing is copied to a lost drive, and no drive is given another's label. Which spellings count as the same label is only tested.
- So that a late press can be noticed, the server counts each change to an actor's lines, the current day, a take's copies and verdicts, and whether a drive is lost. No count goes down, and those for takes and drives go up only when the thing changes.
- A new take, verdict, signature, sign-out or entry has the name of whoever made it, and the time. No entry is ever edited or erased, and a take keeps who logged it.
- Changing someone's name never changes the name on what they've already done, and only the producer can change another person's. No account's name is changed more than 100 times.
- The history gains an entry whenever a line, a take, a person's name or their link to the cast changes, or a drive is lost or found.
- When a line's words change and it keeps its takes, an entry is saved with the words before and after.

### Of the functions that decide
That the rest of the server gives these the right values is only tested, as is that the page sends what it showed with each press.

- A line counts as covered exactly when the rule above says so. A release is ready to sign exactly when it's unsigned, and its actor has lines, all of them covered.
- An actor can be signed out exactly when a day is current, and they have lines, none due, no release and no sign-out.
- After each change, the server reopens just the releases that are left with an uncovered line, and just the sign-outs that are left with a due line. It flags those sign-outs, and drops the flag of anyone who has nothing due.
- Signing or withdrawing a release is refused if the actor's lines aren't the ones that the screen had, or if the release has since been signed, withdrawn or reopened. Renumbering a line or correcting its words doesn't count.
- A sign-out or its withdrawal is refused if, since the screen was drawn, the actor's lines, release or sign-out, or the current day, has changed, even back again.
- "It's on Blue", "It's been found" and Accept never add a copy, find a drive or accept a track that has changed since the screen was drawn. That they're saved otherwise is only tested.
- While a day is current, the board and the phone give an unreleased actor who has lines the first of these that fits: signed out, held, ready for their release, ready to sign out, not called.
- An actor on the board is released exactly when they're signed for, and their tally is full exactly when every line is covered. That the board lists the whole cast is only tested.
- A phone is sent the part of the cast member that its account is linked to. That has all of their lines and no others, and is right about which are covered and whether they're released. Each line's scene, number and words are only tested.
- A phone's date is the current day's, and its next date is the earliest later one that has an uncovered line of theirs. Someone who isn't called always has a next date.
- A phone's lists of scenes are for the current date, unless the actor is signed out or not called, and for their next date. Each has exactly the scenes on its date in which they have a line, with the right number, heading and count of their uncovered lines. No list is empty, there's none for someone who's released or while no day is current, and someone who has a next date always has its list.
- An edit replaces a line with a new one exactly when it has a new speaker, or has new words that aren't a correction and don't fill a blank. That the new line starts with no takes is only tested.
- A line that's added or edited is then in the script, with the speaker and the number that it was given.

### Of what an actor can learn
The first two cover the calls that are listed in src/privacy.stet and src/refusals.stet, which today is all that read or change the film, apart from People's. One that's added later has to be listed. They say nothing of how long a reply takes.

- Nothing that an actor is sent, not even a refusal, depends on the director's reasons, on another actor's words or sign-out, or on the earlier wordings in the history. All of the crew's calls refuse an actor, in fixed words.
- Judging a take saves the reason nowhere but in the table of reasons.
- In any call, even a later one, only two functions can open a saved reason or a line's words. One refuses actors, and the other makes an actor's own screen.

## What's only tested
- Reading the line numbers that the producer types, and the dialogue that they paste. The proofs go by the lines that are listed, so can't tell if one is missing. A pasted row is refused if it has a second speaker from the cast, with a colon straight after their name. One who isn't in the cast goes unnoticed, and so does one who's written as "OBI (O.S.):".
- That the producer's edits don't copy one actor's words to somewhere that another can see, that an actor learns nothing of other people's days and scenes, and that only the producer sees email addresses. Each route is tried with two different secrets (src/access.tests).
- Each route against each role, including People's. That test can't replay removing an actor, so src/cast.tests does it by hand.
- That each invitation, withdrawal, change of role, disabling and enabling has its entry in the activity (src/account_changes.tests). The rules on changes can't see accounts, so src/main.stet lists the functions that may do those things, and the compiler checks that.
- That a verdict is refused if the take has changed since the director saw it, and that a line which is cut and added again has no takes.
- Whether an uncovered line is waiting to be shot, judged or backed up, the order of a release's steps, the flag on a reopened release, and the warnings before a release or a sign-out is reopened. A warning can miss one that hasn't reached that screen yet, though it still reopens.
- The schedule's counts and the scenes that need a day, the due and carried-over lines that the screens list or count, and the cause that a reopening gives.
- The order of a phone's lists and of their scenes, that neither is repeated, and that a cut-off phone hides them (src/own_scenes.tests).
- That valid requests are accepted, and the "other rules" in NOTES.md that aren't named above.
- That each rule on changes refuses a bad one (src/state.tests).
- Generated days on set against a plain model (src/against_model.tests). They add, rewrite, recast, renumber and cut lines, log, correct, judge, copy and delete takes, lose and edit drives, sign and withdraw releases, change the schedule and sign actors out.
- Drawn presses that arrive late, against another plain model, and each button's late press through the page (src/late_presses.tests). Late sign-outs are in src/sign_outs.tests.
- Races, lost replies, crashes and restarts (src/together.tests), and a film of 1,500 lines, 1,500 takes and 100 days through the built server (test/feature_film.py).
- That a phone gives no old answer, and the crew's screens keep their warning, when they're offline, their calls fail, the page stalls as it loads or the server changes build (src/own_part.tests, src/cut_off.tests and src/loading.tests).
- That a correction's form outlasts whatever happens to its take (src/corrections.tests).
- The page. Nothing that it draws is proved, and nor is that a press lands on the take or the actor that it was meant for.

## Limits
The app takes the crew's word that a copy exists, and that two labels are two drives, even if they look alike. It never reads the footage. It needs a connection, and a reopened release or sign-out shows on the screens but sends no mail.

- One person who's listed under two different names isn't noticed, and their phone speaks for only one of the two.
- If a connection dies with no sign, a screen takes about 40 seconds to say so.
- An unsaved correction is lost if a phone closes or reloads its tab without asking, or its author signs out in another tab.

The reviews found these too, and the owner has chosen to leave them. REVIEWS.md has the details.

- Accept's pause after the takes move is shorter if a note moved them. The menu that logs a copy has no pause, and doesn't name its take.
- "Copied to…" has no undo, and its entry in the activity doesn't name the takes.
- An untouched "Log a take" form moves on to the next number if someone else logs that take, so one take can be logged as two.
- A paste can miss a second speaker, as in "OBI (O.S.):". Pasting unnumbered dialogue twice adds it twice, and leaving that form or its tab empties it.
- The producer isn't warned that giving a line to a released actor reopens their release, or that a scene she brings forward has an actor who has gone. The director's warning can miss a release that was only just signed.
- A disabled producer's invitations still work.

## Finding your way
Start with src/film.stet for the data, src/coverage.stet for the main rule, src/due_lines.stet for what's due on a day, src/state.stet for the rules on every change, and src/access.stet for who may do what. Most other files in src/ export what the screens in site/src/ call, and share/ has what both sides use. After changing a saved type, run `stet accept`.

The page uses Stet's look, data tables, dialogs, menus, tabs, toasts, tooltips and icons, and a MultiSelect for a day's scenes. It leaves out three parts that might have fitted. A day's scenes and actors are short lists on its card, as an actor's scenes are on their phone, and not data tables, since there's nothing to sort or search. Lines and drives are ticked with checkboxes and not a MultiSelect, so that the crew can read each line's words while they tap. There are no keyboard shortcuts, since on a set it's mostly used on phones.

## Putting it online
Stet's pages are experimental, and `stet doc KNOWN.pages` lists their known bugs.

For a hosting service, run `stet release --verify --target x86_64-linux-gnu` and then `stet deploy docker`, which adds a Dockerfile and out/backup. Ship everything in out/, and give it these settings. `stet doc DEPLOY BACKUPS` has the rest.
- HOST=0.0.0.0 serves other machines, and PORT is 8080 by default. HOSTS lists the names that people call it by, separated by commas, such as notes.example.com or a router's nas.lan or nas.fritz.box. The server refuses any other, apart from an address or a local name such as localhost.
- STET_BEHIND_PROXY=https says that a proxy in front of it handles TLS. With no proxy, as on a local network, set it to `none`. Passwords and cookies then travel unencrypted.
- DATA is the folder that it saves in, which has to be on a disk that lasts. After the first start, set DATA_THERE=1, so that it won't start empty if that disk is missing. Back it up with `out/backup --from FOLDER --to NEW_FOLDER`, and never with cp.
- ADMIN_EMAIL and ADMIN_PASSWORD add the first producer. Use an address that's yours, since its mail can reset the password. If no producer can sign in, a new address adds another.
- Invitations go by mail. SMTP is the mail relay's HOST:PORT, or `log` to print each mail instead, and SMTP_LOGIN is user:password@HOST if it needs a login. MAIL_FROM is the sender's address, and SITE_URL is where a mail's links lead.
