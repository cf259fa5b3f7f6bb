# Reviews

## 2027-01-09, of a732a13
Two bugs, both in what the page tells its reader. I found no wrong time, place, finalist or lane, no lost data and no leaked note.

### What I tried
- 11,000 random events full of ties (167,000 rulings, including changes of size) on the built server, against a model written from NOTES.md. Standings, reserves, times to qualify, start lists and each story's moves all agreed.
- 1,000 random events saved by two earlier builds, then opened and ruled on further. All opened with the same standings and history.
- A visitor, a coach and an operator calling what they shouldn't, two referees changing a size or disabling each other at once, and a kill and restart.
- Odd times and start lists, and 300 swimmers with 100-character names, 299 of them in one swim-off. Every call that I timed took under 0.2 s.
- The page with bad sizes, reloads, Back, lost and late replies and changes behind a dialog, and on a phone and on paper.

### Bugs
**1. A swimmer who was corrected before her heat was confirmed isn't told who passed her. Her story blames her own swim.**
- Input: a final of 1. Heat 2 is confirmed with 57.00, 58.00 and 59.00. Heat 1's touchpads are Ada 1:02.50, Bea 1:00.00 and Cleo 1:01.00. Propose and approve 1:02.00 for Ada, which makes her 4th. Confirm heat 1, and open Ada. This is the usual order for a soft touch, since a heat can't be confirmed over an open proposal.
- Right: "4th → 6th", because Bea went ahead with 1:00.00 and Cleo with 1:01.00, as a swimmer from another heat would be told. Ada's own time didn't change, and SPEC.md says that opening a swimmer "reveals the changes to other people's swims that moved her".
- Seen: "Heat 1 made official. 4th → 6th. From the ruling on this swim. No change to the final." The entry names neither Bea nor Cleo, and doesn't count Ada as having changed place.
- With just heat 1 and a final of 2, it says "1st → 3rd out of the final, first reserve. From the ruling on this swim".

**2. After Back, a ruling's dialog stays open over another event, and signs for the event that was left.**
- Input: 100 Free has a confirmed heat and a final of 4, and 200 Free has a final of 8. As the referee, open 200 Free, then the meet, then 100 Free. Press "Change the number of places", and go Back twice. Type 10 and a reason, and press Sign.
- Right: the dialog closes when its screen is left, or says which event it's for. The ticket has the size changed from the event's own screen, and for that event alone.
- Seen: the dialog stays over the screen headed "200 Free", and names no event. The only hints are "4 → 10 places" and the swimmers that it would move. Signing changes 100 Free to 10 places, while the screen still shows 200 Free with 8. The entry can't be removed.

### For the owner to decide
I saw each of these. They follow NOTES.md or README.md, or aren't ruled out, but could hurt someone.
1. **A touchpad that arrives after a "no time" is confirmed raises no flag.** Confirm Ada as no time and Bea at 1:00.00, for a final of 1, and then fill in Ada's 59.00. The standings still say "NT", and the final can be declared for Bea with no warning.
2. **A swim-off can be signed in lane order without anyone choosing it.** Press "Record the swim-off", type a reason and press Enter: the lower lane wins. Drawing lots, by contrast, makes the referee drag or accept the order.
3. **A smaller final always loses its highest lanes.** Going from 8 places to 7 seeds lanes 1 to 7, so the ticket's broken starting block is only avoided if it's lane 8's.
4. **Places and the final can go by different swim-offs, with opposite results.** Ada, Bea, Cleo and Dot have one time, for a final of 1. Disqualify Dot, record a swim-off of Ada, Bea, Cleo, withdraw Cleo, reinstate Dot, record one of Bea, Ada, Dot, and disqualify Dot again. The board has Ada 1st and above the cut line but first reserve, and Bea 2nd and in the final.
5. **"St. Mary's" and "St. Mary’s" are two clubs,** with no warning. A phone types the curly apostrophe by itself, and the coach of one can't read the notes on the other's swimmers.
6. **A start list refuses `1, 4, Mary "Mo" Smith, Otters` and `1, 4, "Voss, Ada", Otters`,** saying that a quotation mark is out of place. The second works without the spaces that the form's own example has.
7. **A referee can sign under a name that looks just like an operator's,** such as "Otto" with a Cyrillic O, and no screen shows the account behind it.

## 2027-01-09, a second look at the same code (205587c)
Two more bugs, both with odd but allowed text. The numbers carry on from the review above, whose bugs are still open.

### What I tried
All of it was on the built server, and the page was in a real Chromium.
- Hebrew and Arabic names, pasted start lists with stray quotes, tabs and headings, and meets in the years 0 to 9999.
- Typing down a heat with replies up to 5 s late, a lane changing hands behind its form, dragging a swim-off and lots with the mouse, and a 45 s outage under a half-typed start list.
- Invitations that are repeated, withdrawn or disabled, a reset link used twice, and changes of role and club.
- Looking for a note after being disabled, and by Back after signing out or a change of club. None showed.
- Meets of up to 12,000 swims, which the server sends in under 0.1 s. With 4,000 swims, 20 coaches' open pages all had a ruling within 0.3 s.
- A second server on the same data, which waits, and a damaged journal, which is refused. A torn last line is dropped with a warning in the log.

### Bugs
**3. A correction is shown backward if the swimmer's name is in Arabic or Hebrew.**
- Input: a confirmed heat has `1,1,Ada,Otters` at 59.00 and `1,2,نور خليل,Otters` at 1:00.00. Propose 58.00 for lane 2, and look at the event's board. Look at a picture, since the page's text is in the right order.
- Right: "1:00.00 → 58.00", as it is for any other name. This is the card with Approve and Reject, and it's how a coach sees that a correction is waiting.
- Seen: "Correction proposed for 58.00 → 1:00.00", and then the name. So a faster time reads as a slower one. The approval's dialog and the history have these times the right way round.
- The history goes wrong in other places. With Hebrew names and clubs, a corrected name's arrow points from the new name to the old one, a swim-off's order is drawn as "1st 2 · [winner]nd [loser]", and a declaration's "Reserves:" has the second reserve on the left.

**4. Ditto marks in a start list drop a swimmer with no warning.**
- Input: add an event with these lines. It's the same with tabs in place of the commas.

      1,1,Ada,Otters
      1,2,Bea,"
      1,3,Cleo,"
      1,4,Dot,Herons

- Right: all four swimmers, or a refusal, as there is for a single stray quotation mark. The form says "One swimmer on each line".
- Seen: the event is added with Ada, Bea and Dot. Cleo is missing, and Bea's club is "1,3,Cleo,", so the Otters' coach isn't her coach. That club is also added to the list under People, which has no way to remove one.

### For the owner to decide
I saw each of these. They follow NOTES.md, or aren't ruled out, but could hurt someone.

8. **Watches that disagree raise no flag when there's no touchpad.** Enter 59.00 and a mistyped 1:09.02 for Ada, and 1:00.00 for Bea, for a final of 1. Ada is confirmed at 1:04.01 and misses the final, with no mark on her lane and no warning to the referee.
9. **On a slow network, typing ahead can put a time in the wrong lane for good.** With replies 2 s late, type 10111, 10222 and 10333 down a heat, with Enter and half a second after each. The second is dropped, with a notice, but the form takes the third and saves it as lane 2's touchpad.
10. **A reversed swim-off's entry can name nobody.** Ada beats Bea for a final of 1. Change the final to 2, and reverse the swim-off. Bea goes from 2nd to joint 1st, but the history says only "Swim-off reversed" and "No change to the final". The preview doesn't give her move either, though her own story does.
11. **A disabled referee's invitations still work.** Ben invites a second address as a referee, and is then disabled. That link still sets a password and gives a referee's account. People lists the invitation, but not who sent it.
12. **A start list's heading is skipped without being read.** Under "Heat, Lane, Club, Name", every club is saved as a swimmer and every swimmer as a club.
13. **Two clubmates who swam in each other's lanes can't simply be swapped.** The first correction is refused as "Bea is in this event twice", so the referee has to sign a false name on the way.
