# Swim Meet Results Register

This web app is the official record of a swim meet's heat times and rulings. Timing operators enter each lane's touchpad and watches, and the referee makes them official and signs every ruling with a reason. Each change records whom it moved into or out of the final. So when a coach asks why her swimmer was eighth ten minutes ago and is now ninth, she can open that swimmer and read the whole story.

The screens call two things a "start list". The **heats' start list** is what the referee types in, to say who swims in each heat and lane. The **final's start list** is what the app issues when the final is declared, with the finalists' lanes and the reserves.

## Running a first event
You need Stet, and Node 22.15 or later. Start the app from this folder, with a password of your own if anyone else uses the machine:

    ADMIN_EMAIL=you@example.com ADMIN_PASSWORD=try-the-register stet run --watch

1. Open http://127.0.0.1:8081, and sign in with that address and password. You're the referee, who can also do an operator's work.
2. Type `Spring Gala` as the name of the meet, choose a date, and press **Start the meet**.
3. Press **Add an event**. Call it `100 Free`, give its final `2` places, type this as the heats' start list, and press **Add the event**. Each line has a heat, a lane, a name and a club.

       1, 1, Ada, Otters
       1, 2, Bea, Herons
       1, 3, Cleo, Otters

4. Open **100 Free**, choose **Heats**, and press **Enter** beside Ada. Type `59.00` as her touchpad, and press **Save readings**. The form moves on to Bea, who gets `1:00.00`, and then to Cleo, who gets `1:01.00`.
5. Press **Confirm heat 1**, type a reason, and press **Sign**. Ada and Bea are now in the final.
6. Cleo's touchpad was slow. Click her name, press **Propose a correction**, type `59.50` and a reason, and press **Send to the referee**.
7. Press **Approve**. Before you sign, the dialog shows that this puts Cleo into the final and Bea out of it. Type a reason, and press **Sign**.
8. Click Bea's name to read her story. It begins with Cleo's correction, and says "2nd → 3rd out of the final, first reserve" and "Because Cleo went ahead with 59.50".
9. Go back to **100 Free**, press **Declare the final**, type a reason, and press **Sign**. **Start list 1** opens the final's start list, ready to print. Ada has lane 1, Cleo has lane 2, and Bea is first reserve.

The referee can also disqualify, reinstate, record a swim-off or a withdrawal, reverse a ruling, correct a name or a club, and change the size of a final. For a fuller example, press **Load the sample meet** under **Meets**, and open Maya Lindqvist's freestyle.

Nobody can join uninvited, so invite your operators and coaches under **People**, and give each coach a club. `stet run` prints the invitations instead of mailing them. NOTES.md has the rest of the rules.

## What's proved, checked and tested
Run the proofs with `stet prove`, and the tests with `stet test --scripts`.

**These are the main things that are proved.** The proofs are about the server, and not the page. They trust Stet's store, including who it says is signed in, and say nothing of how an earlier release saved its rows.
- A saved reading or history entry is never changed or removed. Nor is a final's start list, apart from being marked as superseded.
- Only a referee sets up a meet, makes a ruling or changes an official result. A coach can't write a reading, a proposal or a note.
- Outside the loading of the sample, each entry and note is signed by whoever made it, and a reading, a proposal or a result only changes along with an entry about its lane.
- A ruling is refused if the referee's screen says that it lacks an entry that bears on it. A refused ruling alters nothing.
- Going by the saved results, nobody is placed ahead of someone faster, and only a swim-off separates equal times. Correcting a name or a club, or changing the size of a final, changes no result.
- The final never has too many swimmers, or one who has withdrawn, and a tie for its last place is flagged. It isn't declared over such a tie, an unconfirmed lane or a waiting correction.
- A coach is only sent the notes on her own club's swimmers, and the answer about any other swimmer is the same whether or not there's a note.

**These are checked on every save,** which is refused whole if a check fails.
- Each new entry does just what it says, and lists exactly the moves that it caused. The check carries the entry out again, with code of its own.
- After each ruling, the final's current start list has exactly the present finalists and reserves, and it was issued with each finalist in her seeded lane.
- A new name or reason isn't blank, and no account is given another's name.
- The proved rules about who may save what are checked again, even when the sample is loaded. Only the sample may have made-up signatures.

**These are only tested,** partly by comparing generated meets with a plain model of the rules.
- The page and its printouts show what was saved, and a story or a preview names the right swimmers.
- Fair requests are accepted, each role can call only what's meant for it, and typed times and heats' start lists are read correctly.
- A meet that an earlier release saved opens with the same standings.
- The record stays whole when officials act at once, the server crashes or the network is slow.

## Limits
The app gives no warning of these, so the officials have to watch for them.
- A touchpad that arrives after its lane was confirmed as "no time" isn't flagged, and the lane keeps "no time" until it's corrected.
- If a lane has no touchpad, watches that disagree aren't flagged. Watches of 59.00 and a mistyped 1:09.03 give 1:04.01.
- A swim-off's dialog starts in order of heat and lane, and can be signed without anyone choosing the order.
- After a withdrawal, the places and the final can go by different swim-offs, so a swimmer can be 1st and a reserve while the 2nd is in the final.
- A heading in the heats' start list is skipped without being read, so the columns have to be heat, lane, name and club.
- "St. Mary's" and "St. Mary’s", with a curly apostrophe, are two clubs, and the coach of one can't read the other's notes.
- A referee can sign under a name that looks like someone else's, as with a Cyrillic letter, and no screen shows the account behind it.
- A disabled referee's invitations still work, and **People** doesn't say who sent each one.

It also has these rough edges.
- A smaller final always loses its highest lanes, so it can't leave out a broken lane in the middle.
- If reversing a swim-off changes only places, its entry and its preview name nobody who moved, though each swimmer's own story does.
- Two clubmates who swam in each other's lanes can't simply be swapped. One of them needs a stand-in name on the way.
- The heats' start list refuses a quotation mark inside a name, as in `Mary "Mo" Smith`. It takes a quoted name such as `"Voss, Ada"` only with no spaces around it.
- In the box where the heats' start list is typed, a Hebrew name and club can be drawn on each other's side, though they're saved correctly.

## Finding your way
The server is in src/, the page is in site/src/, and share/ has what both use. AGENTS.md says what to keep in mind when you change them.
- src/records.stet has the saved rows, src/state.stet has the rules for changing them, and src/access.stet says who may do what.
- src/standings.stet ranks an event, src/qualifying.stet picks its finalists and reserves, and src/seeding.stet draws up the final's start list. src/start_list.stet reads the heats' one.
- src/outcome.stet works out what a ruling does, and src/register.stet saves it. src/audit.stet and src/replay.stet then check it.
- src/history.stet puts the entries into words, and src/story.stet and src/causes.stet tell one swimmer's story.
- The page starts in site/src/app.stet, and every ruling is signed through site/src/ruling_dialog.stet.

The page uses Stet's look, data tables, tabs, dialogs, toasts, combobox and sortable list. On a phone, our own style sheet lays out a heat's rows, since the data table's cards stacked five unlabeled times. There's no part for charts, so the one of a swimmer's places is our own. People are a plain list, since each row is a form. So are the reserves on a final's start list, which have to run together on paper when many are tied.

## Putting it online
Stet's support for web pages is still experimental.

For a hosting service, run `stet release --verify --target x86_64-linux-gnu` and then `stet deploy docker`, which adds a Dockerfile and out/backup. Ship everything in out/, and give it these settings.
- HOST=0.0.0.0 serves other machines, and PORT is 8080 by default. HOSTS lists the names that people call it by, separated by commas, such as notes.example.com or a router's nas.lan or nas.fritz.box. The server refuses any other, apart from an address or a local name such as localhost.
- STET_BEHIND_PROXY=https says that a proxy in front of it handles TLS. With no proxy, as on a local network, set it to `none`. Passwords and cookies then travel unencrypted.
- DATA is the folder that it saves in, which has to be on a disk that lasts. After the first start, set DATA_THERE=1, so that it won't start empty if that disk is missing. Back it up with `out/backup --from FOLDER --to NEW_FOLDER`, and never with cp.
- Take a backup before upgrading, since an earlier release may refuse what a later one has saved.
- ADMIN_EMAIL and ADMIN_PASSWORD add a referee. Use an address that's yours, since its mail can reset the password. If no referee can sign in, a new address adds another.
- SMTP is the mail relay's HOST:PORT, and SMTP_LOGIN is user:password@HOST if it needs a login. MAIL_FROM is the sender's address, and SITE_URL is where a mail's links lead.
