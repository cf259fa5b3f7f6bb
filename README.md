# Swim Meet Results Register

The official record of a meet's heat times and rulings. Timing operators enter each lane's touchpad and watches, and propose corrections. The referee confirms heats, decides corrections, disqualifies, reinstates, records swim-offs and withdrawals, corrects a swimmer's name or club, and changes the number of places in a final, and sees whom a ruling would move before signing it. The final is provisional until the referee declares it, which issues a start list with its lanes and reserves, ready to print. Coaches follow the standings, and open any swimmer to find every change that moved them, including changes to other people's swims. NOTES.md has the rules.

## Starting it
It needs Node 22.15 or later. Choose a password of your own:

    ADMIN_EMAIL=you@example.com ADMIN_PASSWORD=… stet run --watch

1. Open http://127.0.0.1:8081 and sign in. You're the referee, and can set the name that you sign with under your account.
2. Press **Load the sample meet**, and open Maya Lindqvist's freestyle. She was eighth ten minutes ago.
3. Invite operators and coaches under **People**, and give each coach a club. `stet run` prints the invitations instead of mailing them.

Nobody can join uninvited. A referee can demote or disable any other referee.

A signature's name doesn't prove who signed. No two accounts have the same name at once, but a referee can take one that its owner has given up, or one that only looks like another, as with a Cyrillic letter. The entry still has the real account's id, though no screen shows it.

## What's proved, and what's tested
Run the proofs with `stet prove`, and the tests with `stet test --scripts`. The proofs are about the server, and not the page. They trust Stet's store, including who it says is signed in, and they cover what this build saves, and not rows that were saved some other way.

**Proved for every change that anyone can make,** and checked again on every save:
- A saved reading or history entry is never changed or removed.
- Nor is a final's start list, apart from being marked as superseded, and it then stays so.
- Only a referee makes a ruling, even a rejection, or changes an official result, a meet, an event, the size of its final, who is in a heat or a coach's club.
- Only an operator or a referee writes a reading, a proposal, an entry or a note.

**Proved for every change but loading the sample,** and checked on every save, including that one:
- Each entry and note has its maker's id, name, role and time. The sample has its loader's id, with made-up names, roles and times.
- A new reading or proposal comes with a new entry that says the same, and only a ruling closes a proposal.
- A result only changes along with a ruling that names its lane. It's never removed, and it keeps the time that its readings gave when it was confirmed, beneath any corrections.
- A final's start list is only issued or superseded along with a ruling that gives its number.
- An event with a history keeps its name, and the size of its final only changes along with a ruling that gives the old and new sizes.
- No ruling is saved from an outdated screen. That the page says truly which entries it had is only tested.
- Once a lane has been entered, its swimmer's name or club only changes along with a ruling that gives the old and new values, and the name that it was first entered under stays on record. Matching a typed club to a known one is only tested.
- A note is written on a lane that has been entered, and is never changed or removed.

**Proved of the one function that does each job.** These start from each lane's saved result, including its swim-offs. That a ruling saves the result that its entry describes isn't proved, but is checked on every save.

*Times and places*
- A lane's time is its touchpad's, or else its watches' as NOTES.md says. Its official time is its newest correction's, if it has one.
- Only confirming a heat fixes the time that a lane's readings give. Until then, the lane waits unless a correction or a disqualification stands.
- Nobody is placed ahead of someone faster. A place is one more than the number ahead, counting those who have withdrawn.
- Swimmers with the same time are placed by the newest swim-off that they were all in. If there's none, they share a place.
- Reading a result loses none of its swim-offs and adds none. The app's first version had room for only one, so its results get the rest back from the history, apart from the exception in NOTES.md. Spotting that exception is only tested, and so is keeping swim-offs oldest first.

*The final*
- The qualifying order is the same ranking without the withdrawn swimmers, who are never finalists or reserves. Of the others, nobody qualifies ahead of someone faster.
- The final never has too many swimmers. A swim-off is flagged just when more are tied for its last places than there's room for.
- The next two in the qualifying order are the reserves, and those who share either spot are tied for reserve.
- The final is only declared when no start list is current, every lane is confirmed, no correction is waiting and the last place isn't tied.
- Its start list is in the qualifying order, whatever the draw, and its lanes go outward from the middle, higher first.
- Changing the size of the final supersedes the current list. So does any ruling after which the list is found not to match the standings, and no other. The comparison itself isn't proved, so that a list has just the right finalists and reserves, with their names, clubs and times, is only checked on every save.
- The board that's sent for an event has everyone in its heats, with their saved name and time. It has no more finalists than places, and no withdrawn finalist or reserve. A finalist keeps out nobody who is faster and still eligible, and only keeps out a rival with her own time by having beaten her in a swim-off. What the other screens are sent is only tested.

*Rulings*
- A ruling is refused if the referee's screen lacked an earlier ruling in the event, or a reading or a proposal for a lane that it's about. A swim-off or a declaration is about every lane. A screen that has the whole history is never refused as outdated.
- A refused ruling alters nothing.
- Correcting a name or a club changes no reading, proposal or result.
- Once a lane has been entered, the final can be given any other size from 1 to 10. That changes no other event, and nobody's readings, proposal, result, time or place.

*Notes*
- A swim's notes open for an official, or for a coach of the club that its swimmer is in now, and for nobody else. That they're shown every note, as it was written, is only tested.
- A coach can't tell whether another club's swimmer has a note, since asking for any swim's notes gets the same answer either way. No other query reads the notes, unless src/state.stet is given a new way to, and writing one changes nothing else in the register. This says nothing of how long an answer takes, and that an open page is sent nothing is only tested.

**Checked on every save,** which is refused whole if a check fails:
- Each entry does just what it says. src/replay.stet carries it out on the old rows, apart from the code that made it, and has to get the new ones. So a ruling changes only its own part of its own lanes, and a swim-off is saved in its entry's order, for just those who are tied. It stays until it's reversed, which takes out no other.
- A current start list has exactly the present finalists, each in her seeded lane. src/replay.stet seeds each new list its own way, from its entry's draw, and compares the current one with the standings after every ruling.
- Each entry lists exactly the moves that it caused, and entries are numbered with no gaps.
- A new reason, and a new name for a person, a swimmer or a club, has something in it that can be seen.
- Nobody is given a name that another account has, and only a referee changes one.

**Only tested:**
- That fair readings, proposals and rulings are accepted, and the rest refused. Generated meets are compared with a plain model, and include partly swum events, watches, late readings, early rulings, rejections, runs of swim-offs, changes of club, withdrawals, changes of size, declarations and outdated screens.
- That a meet which an earlier version saved opens undeclared, with the same standings.
- Which exports each role may call, and that generated requests never break a rule or get a 500.
- That no route gives away a note or an email address, by playing scenes with and without it.
- Seven races, each with about two hundred timings under `--thorough`, a crash during a ruling, lost replies and restarts.
- That a story names just the rivals who withdrew, came back, passed a swimmer, drew level or fell back, and any change of size that moved her, on those generated meets. That covers every entry that moves her without changing her own result, and each of those also has to list or count her. Which swim-off it names is tested by examples.
- That a slow or lost reply puts no reading in the wrong lane, by typing down a heat at generated paces, and that a ruling's dialog closes with its screen, by generated runs of Back, Forward and reloads.
- That each line of a typed start list gives its own swimmer, or else is refused by its number.
- That Arabic and Hebrew names read their own way and turn nothing around them. test/directions.py measures that in Chromium, on the screens that have names, their dialogs and printouts, and in refusals.
- That a start list's page shows what was saved, with as many lanes as the final had then.
- Reading a typed time, the time to qualify, whose lanes a declaration changed, the preview of a ruling with its warnings, and the whole page. A test measures that a start list fits one sheet, on which a crowd of tied reserves is set smaller.

## Finding your way
- src/records.stet has the saved rows, src/state.stet the rules for changing them, and src/access.stet who may do what.
- src/standings.stet ranks an event, src/qualifying.stet picks its finalists and reserves, and src/seeding.stet draws up the final's start list, which src/finals.stet sends to the page.
- src/outcome.stet works out what a ruling does, and src/register.stet writes it down. src/history.stet and src/story.stet put it into words, and src/swim_offs.stet reads swim-offs from the history.
- src/audit.stet and src/replay.stet check each change against its history, and src/privacy.stet has the proof about notes.
- site/src/ is the page, which starts in app.stet. share/ has what both sides use.
- After changing a saved type, run `stet accept` and commit saved/.

The page uses Stet's look, data tables, tabs, dialogs, toasts, combobox and sortable list. On a phone, a heat's rows are laid out by our own style sheet, since the data table's cards stacked five unlabeled times. There's no part for charts, so the one of a swimmer's places is our own. People are a plain list, since each row is a form. So are a start list's reserves, which have to run together on paper when many are tied.

## Putting it online
Stet's pages are experimental, and `stet doc KNOWN.pages` lists their known bugs.

For a hosting service, run `stet release --verify --target x86_64-linux-gnu` and then `stet deploy docker`, which adds a Dockerfile and out/backup. Ship everything in out/, and give it these settings. `stet doc DEPLOY BACKUPS` has the rest.
- HOST=0.0.0.0 serves other machines, and PORT is 8080 by default. HOSTS lists the names that people call it by, separated by commas, such as notes.example.com or a router's nas.lan or nas.fritz.box. The server refuses any other, apart from an address or a local name such as localhost.
- STET_BEHIND_PROXY=https says that a proxy in front of it handles TLS. With no proxy, as on a local network, set it to `none`. Passwords and cookies then travel unencrypted.
- DATA is the folder that it saves in, which has to be on a disk that lasts. After the first start, set DATA_THERE=1, so that it won't start empty if that disk is missing. Back it up with `out/backup --from FOLDER --to NEW_FOLDER`, and never with cp.
- Take a backup before upgrading, since an earlier release may refuse what a later one has saved.
- ADMIN_EMAIL and ADMIN_PASSWORD add a referee. Use an address that's yours, since its mail can reset the password. If no referee can sign in, a new address adds another.
- SMTP is the mail relay's HOST:PORT, and SMTP_LOGIN is user:password@HOST if it needs a login. MAIL_FROM is the sender's address, and SITE_URL is where a mail's links lead.
