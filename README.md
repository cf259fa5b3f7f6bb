# Swim Meet Results Register

The official record of a meet's heat times and rulings. Timing operators enter each lane's touchpad and watches, and propose corrections. The referee confirms heats, decides corrections, disqualifies, reinstates and records swim-offs, and sees whom a ruling would move before signing it. Coaches follow the standings, and open any swimmer to find every change that moved them, including changes to other people's swims. NOTES.md has the rules, and the questions that the brief leaves open.

## Starting it
It needs Node 22.15 or later. Choose a password of your own:

    ADMIN_EMAIL=you@example.com ADMIN_PASSWORD=… stet run --watch

1. Open http://127.0.0.1:8081 and sign in. You're the referee, and can set the name that you sign with under your account.
2. Press **Load the sample meet**, and open Maya Lindqvist's freestyle. She was eighth ten minutes ago.
3. Invite operators and coaches under **People**, and give each coach a club. `stet run` prints the invitations instead of mailing them.

Nobody can join uninvited. A referee can demote or disable any other referee.

## What's proved, and what's tested
**Proved for every mutation,** taking the store's library on trust:
- A saved reading or history entry is never changed or removed.
- Only a referee changes an official result, a meet, an event, a start list or a coach's club.
- Only an operator or a referee writes a reading, a proposal, an entry or a note.

**Proved of the one function that does the job:**
- Given each lane's official time, nobody is placed ahead of someone faster, a place is one more than the number ahead, and the final never has too many swimmers. A swim-off is flagged just when a place within the final is shared by more swimmers than there's room for. Equal times share a place unless both swimmers have been in a swim-off. Working out the official time, the order that a swim-off gives, and passing the right lanes in are only tested.
- A ruling is only made if it says that its screen had every earlier ruling in the event. That a new reading or proposal outdates it too, and that the page says truly what it had, are only tested.
- A saved note opens just for an official, or for a coach of the club that it's filed under, and no other code can look inside one.

**Checked on every save,** which is refused whole if a check fails:
- Each entry has its maker's id, name, role and time. The sample begins with made-up names, roles and times.
- Each change to a result has a ruling, and the entries record every move in the standings.
- A lane that has been entered keeps its swimmer, and a note is filed under that swimmer's club.
- A ruling or a proposal has a reason that isn't blank.

**Only tested:** what each ruling does, which is also compared with a plain model on generated meets; the wording of stories; that another club's coach can't tell from any reply that a note exists; races, lost replies and restarts; and the whole page. Run them with `stet test --scripts`, and the proofs with `stet prove`.

## Finding your way
- src/records.stet has the saved rows, src/state.stet the rules for changing them, and src/access.stet who may do what.
- src/standings.stet ranks an event, src/outcome.stet works out what a ruling does, and src/register.stet writes it down. src/history.stet and src/story.stet put it into words.
- site/src/ is the page, which starts in app.stet. share/ has what both sides use.
- After changing a saved type, run `stet accept` and commit saved/.

The page uses Stet's look, data tables, tabs, dialogs, toasts, combobox and sortable list. On a phone, a heat's rows are laid out by our own style sheet, since the data table's cards stacked five unlabeled times. There's no part for charts, so the one of a swimmer's places is our own. People are a plain list, since each row is a form.

## Putting it online
Stet's pages are experimental, and `stet doc KNOWN.pages` lists their known bugs.

For a hosting service, run `stet release --verify --target x86_64-linux-gnu` and then `stet deploy docker`, which adds a Dockerfile and out/backup. Ship everything in out/, and give it these settings. `stet doc DEPLOY BACKUPS` has the rest.
- HOST=0.0.0.0 serves other machines, and PORT is 8080 by default. HOSTS lists the names that people call it by, separated by commas, such as notes.example.com or a router's nas.lan or nas.fritz.box. The server refuses any other, apart from an address or a local name such as localhost.
- STET_BEHIND_PROXY=https says that a proxy in front of it handles TLS. With no proxy, as on a local network, set it to `none`. Passwords and cookies then travel unencrypted.
- DATA is the folder that it saves in, which has to be on a disk that lasts. After the first start, set DATA_THERE=1, so that it won't start empty if that disk is missing. Back it up with `out/backup --from FOLDER --to NEW_FOLDER`, and never with cp.
- ADMIN_EMAIL and ADMIN_PASSWORD add a referee. Use an address that's yours, since its mail can reset the password. If no referee can sign in, a new address adds another.
- SMTP is the mail relay's HOST:PORT, and SMTP_LOGIN is user:password@HOST if it needs a login. MAIL_FROM is the sender's address, and SITE_URL is where a mail's links lead.
