# Clear to Wrap

Clear to Wrap is a take log for a small film, where calling an actor back can cost more than a day's shooting. It tells the producer when each actor can safely go home.

A line is **covered** when the director has accepted its picture and its sound, each from a take that's on two different drives. Once all of an actor's lines are covered, the producer can sign their **release**. If one stops being covered, the release reopens at once.

The producer can also keep a schedule, and make one of its days current. An uncovered line is **due** unless its scene is on a later day. An actor who has nothing due can be **signed out** for the night, and that reopens too if a line becomes due.

Four kinds of people sign in:
- The producer lists the cast, the scenes and the lines, invites everyone else, and signs.
- The crew logs takes and the drives that hold them, and can download the log as a spreadsheet.
- The director accepts or rejects each take's picture and sound.
- An actor's phone shows their own lines and scenes, whether they can go, and when they're next wanted.

NOTES.md has the rules in full.

## Releasing your first actor
Start the server from this folder. It saves the film in data/, and prints each invitation in place of mailing it.

    ADMIN_EMAIL=funke@example.com ADMIN_PASSWORD=jollof-at-seven stet run

1. Open http://127.0.0.1:8080, and sign in with that address and password. You're the producer.
2. Choose **People** from the menu at the top right. Enter the name Kemi, the email kemi@example.com and the role director, and press **Invite**.
3. The server prints a link. Open it in a private window, choose a password, and sign in there as kemi@example.com. That window is the director's.
4. Back in your own window, go to **Wrap**, press **Add an actor**, and add Ngozi.
5. Go to **Drives**, and use **Add a drive** to add Red and then Blue.
6. Go to **Scenes**, press **Add a scene**, and give it the number 4. On its screen, press **Add lines**, and give line 1 to Ngozi.
7. Press **Log a take**, tick line 1, Red and Blue, and press **Log the take**. It's called 4/1/1, for its scene, shot and take.
8. In Kemi's window, go to **Review**, and press **Accept** for the picture and then for the sound.
9. In yours, **Wrap** now has Ngozi under "Ready to sign". Press **Review and sign**, and then **Sign the release**. The sheet says "Ngozi is clear to wrap".
10. In Kemi's window, open scene 4 from **Scenes**, and press **Reject** for the sound. She's warned that "This reopens the signed release of Ngozi." Press **Reject it**.
11. In yours, **Wrap** now has Ngozi under "Release reopened". Her card says "Reopened when Kemi rejected the sound of take 4/1/1", and that she has "1 to shoot".

Stop the server with Ctrl-C, and delete data/ before you start a real film.

## What's proved
`stet prove` proves these of the server. The proofs take Stet's store and its sign-in on trust, and say nothing of a call that panics.

The first group holds for every change that the server can make, including any that's added later. Only its first two are checked on what an earlier build saved.
- Nobody has a signed release while one of their lines is uncovered.
- Nobody is signed out while one of their lines is due.
- Only the producer signs a release or a sign-out, and nobody else can end one that needn't reopen. Covering a line again brings neither back.
- Only the producer changes the cast, the script and the schedule, and a line keeps its speaker and its scene.
- Only the director judges takes. While a take has a verdict, nobody can delete it or change which lines it has.
- Nothing is copied to a lost drive, no drive is given another's label, and no actor is given another's name.
- The history gains an entry for each step of a release, and for each change to a line, a take or the schedule. No entry is edited or erased, and each keeps the name of whoever made it.

The second group is about the functions that decide. That the rest of the server gives them the right values is only tested.
- A line counts as covered exactly when the rule above says so. A release is ready to sign exactly when it's unsigned, and its actor has lines, all of them covered.
- An actor can be signed out exactly when a day is current, and they have lines, none due, no release and no sign-out.
- After each change, just the releases that have an uncovered line reopen, and just the sign-outs that have a due one.
- A release or a sign-out isn't signed or withdrawn from a screen that missed one of its steps. No press adds a copy, finds a drive or accepts a track that has changed since its screen was drawn.
- The board and an actor's phone are sent the truth about whether that actor is released, and where they stand on the current day. The phone's next date, its scenes and which of its lines are covered are right too.

Lastly, nothing that an actor is sent depends on the director's reasons, or on another actor's words or sign-out. That covers the calls that src/privacy.stet and src/refusals.stet list, which today is all that use the film apart from People's. It says nothing of how long a reply takes.

## What's only tested
- Nothing that the page draws or sends is proved. That includes its warnings before a reopening, and its warning that a screen may be out of date.
- The proofs go by the lines that are listed, so they can't tell if one is missing. Reading typed line numbers and pasted dialogue is only tested, and so is which spellings count as the same name.
- Tests try each call against each role. They also check that the producer's edits never copy one actor's words to another, that actors learn nothing of other people's days, and that only the producer sees email addresses.
- The wording of the history, its entries about accounts, the schedule's counts and what each uncovered line is waiting for are only tested. So is that valid requests are accepted.
- Generated moves are compared with a plain model in src/against_model.tests. Other tests cover races, lost replies and crashes, and run a film of 1,500 lines and takes through the built server.

`stet test` runs the tests, and needs Node 22.15 or later and Chromium. With `--scripts` it needs Python too. Two tests only run in `stet test --browser src/loading.tests`.

## Limits
The app takes the crew's word that a copy exists, and that two labels are two drives, even if they look alike. It never reads the footage. It needs a connection, and a reopened release or sign-out shows on the screens but sends no mail.

- One person who's listed under two different names isn't noticed, and their phone speaks for only one of the two.
- If a connection dies with no sign, a screen takes about 40 seconds to say so.
- An unsaved correction is lost if a phone closes or reloads its tab without asking, or its author signs out in another tab.

The owner knows of these too, and has chosen to leave them.

- Accept's pause after the takes move is shorter if a note moved them. The menu that logs a copy has no pause, and doesn't name its take.
- "Copied to…" has no undo, and its entry in the activity doesn't name the takes.
- An untouched "Log a take" form moves on to the next number if someone else logs that take, so one take can be logged as two.
- A paste can miss a second speaker, as in "OBI (O.S.):". Pasting unnumbered dialogue twice adds it twice, and leaving that form or its tab empties it.
- The producer isn't warned that giving a line to a released actor reopens their release, or that a scene she brings forward has an actor who has gone. The director's warning can miss a release that was only just signed.
- A disabled producer's invitations still work.

## Finding your way
The data is in src/film.stet, the main rule in src/coverage.stet, and what's due on a day in src/due_lines.stet. The rules on every change start in src/state.stet, and have a file for each subject in src/rules/. src/access.stet says who may do what. Most other files in src/ export what the screens in site/src/ call, and share/ has what both sides use. AGENTS.md says how to make a change.

The page uses Stet's look, data tables, dialogs, menus, tabs, toasts, tooltips and icons, and a MultiSelect for a day's scenes. It leaves out three parts that might have fitted. A day's scenes and actors are short lists on its card, as an actor's scenes are on their phone, and not data tables, since there's nothing to sort or search. Lines and drives are ticked with checkboxes and not a MultiSelect, so that the crew can read each line's words while they tap. There are no keyboard shortcuts, since on a set it's mostly used on phones.

## Putting it online
Stet's pages are experimental, and `stet doc KNOWN.pages` lists their known bugs.

For a hosting service, run `stet release --verify --target x86_64-linux-gnu` and then `stet deploy docker`, which adds a Dockerfile and out/backup. Ship everything in out/, and give it these settings. `stet doc DEPLOY BACKUPS` has the rest.
- HOST=0.0.0.0 serves other machines, and PORT is 8080 by default. HOSTS lists the names that people call it by, separated by commas, such as notes.example.com or a router's nas.lan or nas.fritz.box. The server refuses any other, apart from an address or a local name such as localhost.
- STET_BEHIND_PROXY=https says that a proxy in front of it handles TLS. With no proxy, as on a local network, set it to `none`. Passwords and cookies then travel unencrypted.
- DATA is the folder that it saves in, which has to be on a disk that lasts. After the first start, set DATA_THERE=1, so that it won't start empty if that disk is missing. Back it up with `out/backup --from FOLDER --to NEW_FOLDER`, and never with cp.
- ADMIN_EMAIL and ADMIN_PASSWORD add the first producer, and without them nobody can sign in. Use an address that's yours, since its mail can reset the password, and a password of your own. If no producer can sign in, a new address adds another.
- Invitations go by mail. SMTP is the mail relay's HOST:PORT, or `log` to print each mail instead, and SMTP_LOGIN is user:password@HOST if it needs a login. MAIL_FROM is the sender's address, and SITE_URL is where a mail's links lead.
