# Notes

## Open questions
None.

## Rules that always hold
| | Producer | Director | Crew | Actor |
|-|-|-|-|-|
| See the script, schedule, takes, drives, releases, sign-outs and activity | yes | yes | yes | only their own lines, release, sign-out and next date, the current date, and their own scenes on those two dates |
| List the cast, the scenes and the lines | yes | | | |
| Change the schedule or the current day | yes | | | |
| Log takes, drives and copies | yes | yes | yes | |
| Accept or reject picture and sound | | yes | | |
| Sign or withdraw a release | yes | | | |
| Sign an actor out for the day, or withdraw that | yes | | | |
| Invite people and give them roles | yes | | | |

- A line is covered only when it has accepted picture and accepted sound, each from a take that's on two different drives. A lost drive doesn't count.
- Nobody has a signed release while one of their lines is uncovered. Whatever uncovers one reopens it at once, and otherwise it stays signed until the producer withdraws it. Only a release makes anyone "clear to go home".
- Nobody is signed out while one of their lines is due, or while no day is current. Whatever makes one due reopens the sign-out at once, even a change to the schedule. Changing the current day ends every sign-out, and signing a release ends that actor's.
- A release or a sign-out that has ended never comes back by itself.
- No two days share a date. The current day is never redated or removed, and the clock never changes it.
- Nobody can change or delete what the director has judged, so a verdict never spreads to lines that they didn't see.
- A take of one actor never counts for another, since a line keeps its one speaker and its scene. No actor is given a name that another has.
- The history, which the crew reads as the activity, has each step of a release or a sign-out, the cause of each reopening, and each change to a line, a take, the schedule, the current day or a person's name, role, access or link to the cast. The exceptions are a sign-out that ends with its day, a release or its actor's removal, and a producer who's added by the server's settings.
- Every entry, signature and verdict is in the name that its maker had at the time, and nobody can edit or erase the history.
- A late press never brings back a copy, a drive or an acceptance that was taken away after its screen was drawn. Nor does it make or withdraw a sign-out if that actor's lines, release or sign-out, or the current day, has changed since then, even back again.
- A screen that can't be brought up to date never goes on saying, with no warning, that an actor can leave.
- A correction to a take is never dropped without its author being told.
- A phone lists a scene only if its actor has a line in it, only under a date that it's on, and with the right count.
- An actor sees only what the table says, and so never the director's reasons or another actor's words, past or present. Only the producer sees email addresses, and someone who hasn't been invited sees nothing.

## Other rules

### People
- A server holds one film. The next gets a new data folder.
- An account has one role, and at most one link to the cast. A producer who also directs needs a second address, there may be two directors, and a former director's verdicts stand. A producer can demote or disable any other producer.
- Two accounts may have the same name, and a name may look like an email address. One can be changed at most 100 times. The first producer is called Producer until they give theirs.

### The cast and the script
- Two actors can't share a name, nor two drives a label, whatever the capitals, the spaces or any invisible characters. Scenes' numbers and pasted speakers are compared in the same way, except that a space inside counts. No two scenes share a number, nor two lines of a scene.
- Characters may repeat. A second part's lines go under the same actor, as the refusals of a repeated name and of an unknown speaker both say.
- In a film that already repeats a name, those actors can be edited and released. The name can be kept as it's written, but any new spelling has to be free.
- Renaming an actor keeps their takes and their release. To recast a part, add the new actor and give them its lines.
- A line has to be shot again if it gets a new speaker or new words, or is cut and added again, and earlier takes then no longer show it. It keeps its takes if it's renumbered, if its words, which are optional, were blank, or if the producer says that the new ones are only a correction, however different they are.
- Cutting an actor's last uncovered line makes them ready to sign. Cutting all the lines of someone who's released or signed out leaves them so.
- An actor who has lines or a signed release can't be removed, nor a scene that has takes, nor a drive that holds copies. Removing an actor ends their sign-out, and removing a scene takes it off its days.
- At most 300 lines are added at once. Any line break ends a pasted row, even a word processor's soft one, and a row that can't be read stops the whole paste. So does one whose words have the whole name or character of anyone in the cast, even its own speaker, followed by a colon. The message shows that row, which can still be added by hand.

### Takes and drives
- A take is of one scene, where no other has its shot and take numbers. It may have no lines, and may be picture only or sound only, so a line's picture and sound may come from two takes. What wasn't recorded can't be judged.
- To correct a judged take, the director first clears its verdicts. Its note and its copies can be changed at any time.
- The form that corrects a take stays open until it's saved or canceled, even if the take leaves the screen or there's a click outside. It says so if the take has been judged or deleted, and the browser asks before a reload would lose a change.
- In the take log, "Copied to…" only acts on the ticked takes of the page that's shown, and says how many that was.
- A lost drive stays lost when it's edited, and its copies count again if it's found. A take whose every copy is lost counts as still to shoot, and leaves the director's queue.

### The schedule, releases and sign-outs
- A day's date is the same in every time zone, and is written as "11 January 2027". A scene may be on several days, or none.
- A scene needs a day if it has an uncovered line, and isn't on the current day or a later one. With no current day, it needs one only if it's on none.
- An uncovered line is carried over if its scene is on both the current day and a later one. An actor's next date is the earliest later day that has an uncovered line of theirs.
- While a day is current, the board shows an unreleased actor who has lines as the first that fits of: signed out, held for their due lines, ready for their release, ready to sign out (if they have a line in the day's scenes), and not called. Any of the last three can be signed out from their own screen.
- A release is the producer's permission to go home, and not a contract that the actor signs.
- A reopened release is flagged while a line is uncovered, even one that isn't due. A reopened sign-out is flagged until nothing is due or the current day changes, and then not again.
- The producer is told whose sign-outs a change of current day ends. She isn't told first that adding a line reopens one.

### An actor's phone
- It shows whether each of their lines is covered, but not why it isn't. It says when they're done for the date or aren't called on it, with any next date, and tells a held actor how many lines are due. One who's ready to sign out is still asked not to leave.
- While a day is current, an unreleased actor has up to two lists between their answer and their lines, each headed by its date. The first has their scenes on the current day, unless they're signed out or not called, and the second those on their next date, even while they're held. An empty list is left out.
- Those lists are in the schedule's order, and a scene may be in both. Each has its number, its heading and how many of the actor's lines in it are uncovered, even if that's none.

### The activity
- It has each invitation with its role, even a repeated one, and each that's withdrawn. It has each change of role from what to what, each account that's disabled or enabled, and each link that's made, changed or undone, even by removing an actor or withdrawing an invitation. These entries have both people's names as they were typed. There's none for choosing a password, or for a request that's refused or changes nothing.
- When a line's words change and it keeps its takes, its entry shows them before and after, even if either is blank. An entry that an earlier build saved has neither.

### Late presses
- "It's on Blue", "Copied to…", "It's been found" and Accept are refused if the very copy, loss or verdict that they set has changed since their screen was drawn, even back again. The refusal says to look again, and saves nothing even for the other ticked takes. A copy that's already there is no error.
- For a second after the takes on a screen move, Accept does nothing and says so.
- Signing or withdrawing a release is refused if the actor has gained or lost a line since the screen was drawn. For a sign-out, renumbering or rewording a line counts too, but a verdict, a copy or a drive doesn't. Signing out is also refused if the carried-over lines or the next date are no longer the ones that were shown.
- Removing a day, changing its scenes or making it current is refused if it has been redated since the screen was drawn. So is a change of current day, if there has been another since.

### Screens that are cut off
- A screen that can't be brought up to date has a warning that can't be dismissed, under the top bar and at the top of an open form, until it's current again. That comes at once if the device knows that it's offline, and in a few seconds if calls fail or the server's build has replies that it can't read. The crew's screens keep what they showed and any typing.
- A phone then says that it can't check, and to ask the producer before leaving. It keeps their lines, but not which are covered, and lists no scenes. It does the same after Back or Forward, until the server has answered.
- A page that's still loading shows nothing of the film. After three seconds, it says that it can't check, and to ask the producer.
