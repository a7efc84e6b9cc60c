# Reviews

## 9 January 2027, a second review, of e211a1e

The code is the same as in the review below, so its bugs and questions still stand. I looked where it didn't: a page that's still loading, invitations, printing, restored and upgraded data, and many phones at once. I drove the built server by its calls and in Chromium, and found two more bugs, both in the page. I found no wrong answer from the server, no loss of saved data and no panic.

### Bugs, worst first

**1. A phone that loses its signal while the page is loading goes on saying "You're clear to go home" when the release has reopened.**
- Input: Ngozi is released, and her phone is set to American English. It doesn't have this build's scripts, as on her first visit after a deploy. She opens the first screen. The document arrives, and the connection dies before the scripts do. The director then rejects the sound of her only take.
- Right answer: "We can't check right now", or no answer. NOTES.md says that a phone finds out at once if it knows that it's offline, or in about 40 seconds if the connection dies with no sign, and then says to ask the producer.
- What it did: the server had her as still needed, and the phone still said "You're clear to go home" when I stopped watching, three minutes later. With a stalled connection it had no warning at all. Offline, it had only "This page did not load fully. Reload" at the bottom. In the same way, Emeka's said "You're done for 11 January 2027", with his scenes for the 13th, after his sign-out had reopened.
- A phone that already had the scripts said that it couldn't check. One that's set to Nigerian English showed no answer.

**2. On Review, a correction that's being made to a take is thrown away with no notice if the director finishes judging that take.**
- Input: 4/1/1 is on Red and Blue, and was logged with lines 1 and 2, though Emeka's line 2 wasn't shot. On Review, Tunde chooses "Correct the take" and unticks line 2. Before he saves, the director accepts its picture and its sound.
- Right answer: he's told that his correction wasn't saved, since he alone knows that the take is wrong. On the scene's screen the form stays open, and Save says "The director has judged this take. Ask them to clear their verdict first."
- What it did: the form closed by itself, as it does after a save, with no message. The take kept line 2, and Emeka became ready to sign. There was a notice only if Tunde had also typed a note, and it quoted just that.

### For the owner to decide
I saw each of these. They're within the rules as written, but could hurt someone.

1. **An actor who plays two parts can be sent home after one.** Ngozi plays Amara and a nurse. A paste of "NURSE: Push." is refused with "Add them first", so the producer adds Ngozi again, as Nurse, with no warning. Her account links to only one of the two. Once Amara's release was signed, her phone said "You're clear to go home", with the nurse's line unshot and not listed. Should an actor have several characters, or a repeated name be warned of?
2. **A mistaken "Copied to…" can't be traced.** One press on the wrong drive marked 12 takes as backed up, with no question and no undo. The activity says only "copied 12 takes to Blue", so they can't be told from the takes that really are on Blue. Should the entry name them?
3. **Two people who log the same take can get two takes.** Tunde opened "Log a take", which offered take 2. Someone else logged 9/1/2 before he'd touched the form, and its number became 3 with no notice. He then logged 9/1/3, which was never shot. If he has already ticked a line, the number stays and the repeat is refused. Should it always stay?
4. **A disabled producer's invitations still work.** Femi invited another address as a producer, and was then disabled. That link still made a producer, who can disable the rest. People does list the invitation. Should disabling someone end the invitations that they sent?
5. **Dialogue that's typed into "Paste dialogue" is easily lost.** A look at the "By number" tab, or a click outside the dialog, empties it with no question. Should it be kept?

### What held
- Invitation links that were used twice, withdrawn or disabled, odd addresses, a password reset, an invitation while mail was down, and a restart with ADMIN_EMAIL naming a demoted, disabled or crew account.
- A crew member who was made an actor with the script open, Back after that and after signing out, and nine tabs over plain HTTP.
- A backup restored under an open phone, a data file that couldn't grow, and films saved by 0611e08 and f7262f1.
- Printing a release of 200 lines, scrolling a scene of 60 lines and 55 takes, downloading the log twice, and paging through 1,946 entries of the activity.
- Renumbering lines whose words have odd spaces or line breaks, which kept their takes. Adding days from time zones 25 hours apart, and redating one before its warning had come.
- 20 phones and six crew screens on a film of 1,500 lines and takes, while takes were being logged. A lost drive reached every phone in 0.3 seconds.

## 9 January 2027, of d1eda36

I read the server and the page, and drove the built server by its calls and in Chromium. I found two bugs, both in the page. I found no wrong answer from the server, no lost data and no panic.

### Bugs, worst first

**1. After a change of build, an open phone can go on saying "You're clear to go home" when the release has reopened.**
- Input: Ngozi is released, and her phone is open. Stop the server, and start the previous build (ebb53f6) on the same data and port, as in a rollback. The director then rejects the sound of her only take. The same happens going forward, to a build that renames a field of the phone's reply. I tried `due_count`.
- Right answer: "We can't check right now", or "Please don't leave yet". NOTES.md says that once an actor's screen finds that it can't be brought up to date, it says that it can't check, and that an actor can't dismiss the notice.
- What it did: the server had her as still needed, and the phone still said "You're clear to go home" when I stopped watching, over two minutes later. It knew that it was behind, since it showed "This page is out of date. Please reload it." That notice has a Dismiss, and after that there's no warning at all. A reload gave the true answer.
- Going forward from ebb53f6 or d0d223e to this build was fine.

**2. Accept works within a second of the takes moving, if a note moved them, and so can accept the wrong track.** This one is minor.
- Input: the director has Review open on a touch screen of 360 by 900 pixels, with 4/1/1 and 4/1/2 unjudged. Tunde gives 4/1/1 the note "Okada went past", which pushes 4/1/2 down. She taps 0.9 seconds later, where the Accept for 4/1/2's sound was.
- Right answer: nothing is saved. NOTES.md says "For a second after the takes on a screen move, Accept does nothing and says so".
- What it did: it accepted the picture of 4/1/2 in her name, four times out of four. Taps at 0.7 seconds or sooner were stopped.

### For the owner to decide
I saw each of these. They're within the rules as written, but could hurt someone.

1. **A second speaker who's in the cast can get through a paste.** "AMARA: Who is there? OBI (O.S.): Open the gate." became one line of Ngozi's. Her phone had Obi's words, and Emeka could be released without saying them. "OBI (CONT'D):", "\*OBI\*:" and "ỌBÍ:" also get through, as does a speaker who isn't in the cast. Should those be refused?
2. **The producer's screen says "clear to wrap" while it's cut off.** I took her offline and reopened Emeka's release. She had a notice, but once she'd dismissed it, the signed sheet stayed with no warning. A cut-off actor is told to ask her. Should her screens say that they can't check, as a phone does?
3. **Bringing a scene forward doesn't warn that its actor has gone.** Ngozi was signed out on the 11th, and the producer put her scene 7, which was on the 13th, on the 11th as well. There was no warning or flag, and her phone still said that she was done, since those lines count as carried over. Should the producer be told?
4. **Giving a line to a released actor reopens their release unannounced.** The form says only "With a new speaker, this line has to be shot again", though it names a sign-out that would reopen.
5. **A warning can be behind.** A release was signed while the director's connection had stalled. She was told "No signed release depends on it", and her rejection then reopened it. The board flagged it.
6. **A copy can be logged against the wrong take.** On a phone, a new take pushed 4/1/1 down 0.8 seconds before Tunde tapped its Copy. The menu says only "It's on Blue", and the copy went to 4/1/2, which then counted as backed up. Should the menu name the take?
7. **One drive can be listed twice under labels that look alike.** "Red." and a "Red" with a Cyrillic e were both accepted beside "Red".
8. **Pasting the same unnumbered dialogue twice adds every line twice,** with no warning.

### What held
- A phone whose connection stalled, was refused or gave error pages, and one that was frozen, moved between screens, relinked or disabled. The slowest to say that it couldn't check took 37 seconds.
- A stranger and an actor at the crew's calls, and two producers demoting each other at once, 30 times.
- A kill during four streams of writes, a call repeated across that restart, and a second server on the same data. With its data file cut short, the server refused to start.
- Forms that were saved, canceled, reloaded or changed by someone else while open. No tick or reason carried over to the next.
- Odd dates, scene numbers, line numbers and pages of the log, formulas in the spreadsheet, and the largest paste.
- 1,500 lines in 25 scenes with 40 takes each, where the slowest call took 0.2 seconds. With five scenes of 300 lines and 100 takes each, the board took 2 seconds and a save 1.
