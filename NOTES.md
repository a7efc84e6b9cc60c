# Notes

## Open questions
None.

## Rules that always hold
| | Producer | Director | Crew | Actor |
|-|-|-|-|-|
| See the script, schedule, takes, drives, releases, sign-outs and activity | yes | yes | yes | only their own lines, release, sign-out and next date, the current date, and their own scenes on those two dates |
| List the cast, the scenes and the lines | yes | | | |
| Change the schedule or the current day | yes | | | |
| Log takes, drives and copies | yes | yes | yes | |
| Accept or reject picture and sound | | yes | | |
| Sign or withdraw a release | yes | | | |
| Sign an actor out for the day, or withdraw that | yes | | | |
| Invite people and give them roles | yes | | | |

- A line is covered only when it has accepted picture and accepted sound, each from a take that's on two different drives. A lost drive doesn't count.
- Nobody has a signed release while one of their lines is uncovered.
- Whatever leaves a released actor with an uncovered line reopens their release at once: a rejection, a cleared verdict, a removed copy, a lost drive, or a new or rewritten line.
- A release whose lines are all still covered stays signed, unless the producer withdraws it.
- Only the producer signs a release, and in their own name. A reopened release never signs itself again.
- Each signing, withdrawal and reopening is in the history, as is each change to a line or a take.
- An uncovered line is due unless its scene is on a day after the current one. Nobody is signed out while one of their lines is due, or while no day is current.
- Whatever makes a signed-out actor's line due reopens their sign-out at once, including a change to the schedule.
- Only the producer changes the schedule or signs anyone out. A sign-out that has ended never comes back by itself.
- Changing which day is current ends every sign-out, and signing a release ends that actor's. The clock never changes the day.
- No two days share a date, and the current day is never redated or removed.
- The schedule makes no difference to when a release can be signed, or is reopened. Only a release makes anyone "clear to go home".
- A phone lists only the scenes in which its actor has a line, covered or not.
- A screen that can't be brought up to date never goes on saying, with no warning, that an actor can leave.
- On a phone, a scene is never listed under a date that it isn't on, and its count is right. The lists make no difference to the phone's answer on whether its actor can go.
- A sign-out or its withdrawal is refused if that actor's lines, release or sign-out, or which day is current, changed after its screen was drawn, even back again.
- Each change to the schedule or the current day is in the history, as is each sign-out, withdrawal and reopening, with its cause.
- Nobody's role, access or link to the cast changes without an entry in the activity, apart from a producer who's added by the server's settings.
- Only the director judges takes, and in their own name.
- Nobody can change or delete what the director has judged, so a verdict never spreads to lines that they didn't see.
- A correction to a take is never dropped without its author being told.
- A press never brings back a copy, a drive or an acceptance that was taken away after its screen was drawn.
- Only the producer changes the cast and the script.
- No actor is given a name that another in the cast has.
- A take of one actor never counts for another: a line keeps its speaker and its scene.
- Nobody can edit or erase the record of who did what. It keeps the name that each person had at the time, and every change of name is in it.
- An actor never sees the director's reasons, the activity, or another actor's lines or words, past or present. Apart from the current date, they see no day, scene or sign-out that isn't theirs. Only the producer sees email addresses. Someone who hasn't been invited sees nothing.

## Other rules
- A server holds one film. The next gets a new data folder.
- A line's picture and sound may come from two takes, as when a wild track replaces noisy sound. Each of those takes has to be on two different drives.
- A release is the producer's permission to go home, and not a contract that the actor signs. An actor with no lines can't be released.
- An account has one role, so it can't be both producer and director. The producer may invite a second address of their own, or name two directors.
- Two accounts may have the same name. So someone can take the director's name for what they do next, though not their rights, and the activity shows the change.
- A name may look like an email address, and is shown like any other.
- Two scenes can't share a number, even with an invisible character in it, nor two lines of a scene. Two takes of a scene can't share a shot and a take number.
- Two drives can't share a label, whatever its capitals, its spacing or any invisible characters, so one drive can't be counted twice under the same name.
- Actors' names are compared as drives' labels are, and characters may repeat. A second part's lines go under the same actor, which is what the refusals of a repeated name and of a pasted speaker who isn't in the cast both say.
- A film that already repeats a name still opens, and those actors can be edited and released. Such a name can be kept as it's written, but any new one, even in other capitals, has to be free.
- A line has one speaker. Its words are optional.
- A line that gets a new speaker or new words has to be shot again. For words, the producer can say that it's only a correction. Renumbering a line, or filling in words that were blank, keeps its takes.
- A correction is on the producer's word, even if it replaces every word, and leaves a release signed. Whenever a line's words change and it keeps its takes, its entry in the activity shows the words before and after. That includes emptying them and filling a blank. An entry that an earlier build saved has neither.
- A line that's cut and then added again is a new line, with no takes.
- A take is of one scene, and may have no lines, as a cutaway does. It may be picture only or sound only, and what wasn't recorded can't be judged.
- For a second after the takes on a screen move, Accept does nothing and says so, since the tap may have been meant for another take. The pause is shorter if a note moved them.
- "It's on Blue", "Copied to…", "It's been found" and Accept are refused if the very thing that they set has changed since their screen was drawn, even if it was changed back. That's the take's copy on that drive, whether that drive is lost, or that track's verdict. The refusal says to look again and saves nothing, even for the other ticked takes, and the press can then be made again. A copy that's already there is no error.
- To correct a judged take, the director first clears its verdicts. Its copies can be changed at any time.
- The form that corrects a take stays open until it's saved or canceled, even if the take leaves the screen. If the take has been judged, Save says so, and if it has been deleted, the form says that the correction wasn't saved. A click outside doesn't close it, and the browser asks before a reload would lose a change.
- A line that was cut or rewritten after a take was logged no longer shows on that take.
- In the take log, "Copied to…" only acts on the ticked takes of the page that's shown, and says how many that was.
- Nothing can be copied to a lost drive. It stays lost when its label or its keeper is changed. If it's found again, its copies count again.
- An actor who has lines or a signed release can't be removed, nor a scene that has takes, nor a drive that holds copies.
- An account is linked to at most one member of the cast. An actor sees whether each of their lines is covered, but not why it isn't.
- Once an actor's screen finds that it can't be brought up to date, it says that it can't check, and to ask the producer before leaving. It keeps their lines, but not which are covered, and lists no day's scenes. Finding out is immediate if the phone knows that it's offline, and takes a few seconds if calls fail or the server has changed to a build whose replies it can't read, or about 40 if the connection dies with no sign. It says the same after Back or Forward, until the server has answered. An actor can't dismiss the notice, and the true answer comes back by itself.
- Until the page has loaded it shows nothing of the film, on a phone or a crew screen. After three seconds of that, it says that it can't check, and to ask the producer.
- Any screen that can't be brought up to date has a warning, which stays in view under the top bar and at the top of an open form, and can't be dismissed. It finds out as soon as a phone does. The crew's screens keep what they showed and any typing, and the warning goes by itself once they're current.
- A reopened release or sign-out sends no mail, and the producer isn't warned first that adding a line will reopen one.
- A day's date is the same in every time zone, and is written as "11 January 2027". A scene may be on several days, or none, and removing it takes it off them.
- Removing a day, changing its scenes or making it current is refused if it has been redated since the screen was drawn.
- A scene needs a day if it has an uncovered line, and isn't on the current day or a later one. With no current day, it needs one only if it's on none.
- An uncovered line is carried over if its scene is on both the current day and a later one. An actor's next date is the earliest later day that has an uncovered line of theirs.
- While a day is current, the board shows an unreleased actor who has lines as the first that fits of: signed out, held for their due lines, ready for their release, ready to sign out (if they have a line in the day's scenes), and not called. Its totals still count every line.
- Any unreleased actor who has lines and none due can be signed out from their own screen, even one who isn't called or is ready for their release.
- For a late press, an actor's lines change when one is added, cut, renumbered, reworded or recast, and not with a verdict, a copy or a drive. But a sign-out is also refused if the carried-over lines or the next date are no longer the ones that the producer was shown. A withdrawal isn't.
- A reopened sign-out is flagged until nothing of that actor's is due, or the current day changes. The flag doesn't come back if a line is due again. A reopened release stays flagged while a line is uncovered, even one that isn't due.
- Before the current day changes, the producer is told whose sign-outs that ends. The change is refused if the current day has changed since her screen was drawn. A sign-out that ends with the day or with a release has no entry of its own.
- A phone says that its actor is done for the date, or isn't called on it, with any next date. A held actor is told how many lines are due. One who's ready to sign out is still asked not to leave.
- While a day is current, an unreleased actor's phone has up to two lists between its answer and their lines, each headed by its date. The first has their scenes on the current day, unless they're signed out or not called. The second has their scenes on their next date, even while they're held. A list with no scenes is left out, along with its date.
- Those lists are in the schedule's order, and a scene that's on both days is in both. Each scene has its number, its heading and how many of that actor's lines in it are uncovered, and stays listed when that's none.
- Renaming an actor keeps their takes and their release, which is then in the new name. To recast a part, add the new actor and give them its lines, which then have to be shot again.
- Cutting an actor's last uncovered line makes them ready to sign. Cutting all the lines of someone who's released or signed out leaves them so. Removing them from the cast then ends a sign-out.
- At most 300 lines are added at once. Any line break ends a pasted row, even a word processor's soft one. A row that can't be read stops the whole paste, and is never skipped.
- A pasted row stops the whole paste if its words have the name or the character of anyone in the cast, even its own speaker, as whole words and followed by a colon. Names are matched as speakers are, whatever their capitals or invisible characters. The message shows the row, and such a line can still be added by hand.
- A take whose every copy is on a lost drive counts as still to shoot, and leaves the director's queue.
- The activity has each invitation with its role, each withdrawn invitation, each change of role from what to what, each account that's disabled or enabled, and each link to the cast that's made, changed or undone. An entry has both people's names, as they were typed, and never an account's email address. A request that's refused or changes nothing adds none.
- Inviting someone again sends a new link, so it's an entry too, as is any change of role that comes with it. Removing an actor or withdrawing an invitation adds an entry for each link that it undoes. Choosing a password adds none.
- A director who's given another role can't judge any more, but their verdicts stand.
- The name on an account can be changed at most 100 times, since each former name is kept.
- The first producer is called Producer until they give their name, and what they did before that stays under it.
