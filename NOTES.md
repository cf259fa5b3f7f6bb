# Notes

These are the rules that must always hold, and the others that SPEC.md and README.md don't give.

## Rules that must always hold
1. A reading or a history entry is never changed or removed, and a reversal is a new entry. Whose swim a reading was changes only by a ruling.
2. Every reading, proposal and ruling has an entry that says just what was done, and records every change that it caused to anyone's time, place, or spot in the final or as a reserve.
3. Every entry and note is signed by whoever made it, at the time that they made it. Only a sample meet begins with made-up names, roles and times.
4. Each role does only what the table below allows, and every ruling has a reason.
5. Only confirming a heat fixes the time that a lane's readings give. That time then never changes, and stays on record beneath any corrections.
6. A ruling is only signed for the event on the screen. One from an outdated screen is refused, and alters nothing.
7. The final never has more swimmers than places, and changing its size alters nobody's readings, time or place.
8. A withdrawn swimmer is never a finalist or a reserve. Among the other placed swimmers, nobody qualifies ahead of someone faster.
9. A tie for the last place in the final is flagged. Only a swim-off that's on record breaks it, and never a name, a heat or a lane.
10. A final's start list never changes once it's issued, and a current one has exactly the present finalists, each in her seeded lane.
11. A coach reads officials' notes only for swimmers who are now in their club, and can't tell whether anyone else has one.
12. A meet that an earlier release saved opens with the same times, places, finalists and history.
13. A slow reply never puts a reading in the wrong lane.
14. A heats' start list that's accepted gives exactly one swimmer for each line, apart from a heading and blank lines.

| | Visitor | Coach | Timing operator | Referee |
|-|-|-|-|-|
| See standings, readings, history, reasons and finals' start lists | no | yes | yes | yes |
| Read officials' notes | no | their own club's | all | all |
| Enter readings, propose corrections, write notes | no | no | yes | yes |
| Make a ruling, or change an official result | no | no | no | yes |
| Set up meets, events and heats, load the sample, invite people, give a coach a club | no | no | no | yes |

## Other rules that a user would notice

### Setting up
- An event has up to 30 heats of 10 lanes, and a final of up to 10.
- Until an event's first reading, its name and the size of its final are edited with no entry. After that its name is fixed, and a change of size is a ruling, whose entry has the old and new numbers. It applies at once, to that event alone, and is refused if the size is the same.
- Adding a swimmer to the heats needs no entry, and nor does taking one off, which can be done until her lane has been entered. Nobody is listed twice in an event.
- A line of the heats' start list that leaves a quotation mark open, as a ditto mark does, is refused by its number, and nothing is added.
- Two club names that differ only in case, in the gaps between their words or in invisible characters are one club, which keeps its first spelling. A coach has one club at a time.
- The first screen shows the meet that's nearest to the reader's own date, and the sample only if there's no other. The sample can be loaded once, and no meet can be removed.

### Readings and times
- A time is under an hour, and is typed with both decimals. One such as 102.35 is refused, since it could mean 1:02.35 or 1:42.35.
- A lane has a touchpad and three watches, and a blank one can be filled in later. A lane with no reading at all is entered as "no time".
- A lane's time is its touchpad's. Without that, it's the middle of three watches, the average of two with the thousandths dropped, or the only one.
- A lane is marked when its touchpad and its watches are more than 0.30 s apart, and the referee is warned before any ruling that would newly place its swimmer by that touchpad.
- Saving a lane's readings opens the next lane of its heat that has none. But if anything but another Enter is typed during the save, even a Tab, the form closes and says that the typing wasn't saved. Keys then do nothing until the operator clicks a lane or presses Escape.

### Rulings
- A heat can be confirmed once all of its lanes are entered and their proposals are decided. That includes lanes that have been ruled on, whose rulings stand.
- A disqualification or an approved correction takes effect at once. Otherwise a lane has no place until its heat is confirmed, and a disqualification alone gives it no official time.
- A lane has one open proposal at a time, which has to differ from its time. Its corrections are reversed newest first.
- A screen is outdated for a ruling if the event has had another ruling since, or a lane that the ruling is about has had a reading or a proposal. A swim-off or a declaration is about every lane, and a change of size is about none.
- A ruling's dialog closes, signing nothing, when its screen is left by any means, but not when someone else's change arrives.
- An entered lane's name or club is corrected by a ruling, in that one event, and its entry has the old and new values. It follows the rules of the heats' start list, has to change something that a reader could see, and doesn't make the lane official. The lane keeps its readings, rulings and notes, and the notes pass to the new club's coaches even on a page that's open.
- Screens then use the new name, even in earlier entries, though not on a final's start list that has been issued. The boards and her own page also show the name that her lane was first entered under, and a search finds her by either.

### Places, swim-offs and reserves
- Swimmers with the same time share a place, and the next place is skipped. But if they all swam in a standing swim-off, the newest such one orders them, even after they're corrected to the same new time. Separate swim-offs are never combined, so a newcomer to the tie brings the flag back.
- A swim-off is recorded once every lane of the event is confirmed, as an order with no ties. It's between those who are tied for the last place or, if nobody is, for reserve.
- Reversing a swim-off from a swimmer's page undoes her newest standing one, for all who swam in it. The referee first sees its number and its order.
- Any swimmer with a place can be withdrawn from the final, which changes nobody's time or place. That stands until it's reversed, which can be done even while she has no place.
- The qualifying order is the same ranking without the withdrawn swimmers. It decides the final, the reserves, the time to qualify and who swims off.
- The two after the final's places in that order are first and second reserve. Those who are level for either spot are all tied for reserve, unless they're tied for the last place. Behind two who are tied for one last place, the next swimmer is second reserve.

### Declaring the final
- The final is called provisional unless its start list is current, and then a finalist's page gives her lane. It can't be declared while a list is current, or with nobody in it.
- Each declaration issues a list, numbered from 1 in its event, with each finalist's lane, name, club and time, and then the reserves. Its preview and its entry have a line for each lane, and then the lots and the reserves.
- The final has as many lanes as places. The first qualifier gets the middle lane, or the lower of two, and the rest go outward, higher first. Spare lanes stay empty. Finalists who are level draw lots at each declaration, which decide only their lanes.
- A ruling supersedes the current list if it changes the size of the final, the finalists, their order, the reserves, or a name, club or time on the list. Leaving two finalists level changes their order. The referee is warned first, and the entry says so.
- A superseded list stays readable as it was issued, and is marked, on paper too. Undoing the ruling doesn't bring it back. Declaring again seeds afresh, and that entry and the swimmers' stories show who gained, changed or lost a lane.

### Stories
- When a swimmer is moved by anything but her own result, her story says who passed her, drew level, fell back or withdrew, or how the final's size changed. The entry and its preview list or count her. That includes confirming her own heat, if she already had a place.
- Once an event has had more than one swim-off, a story gives the number of the one that moved her.
- The line on her chart is at the final's present size, and the chart says so if an earlier step had another.

### Names, reasons and notes
- A name, a reason or a note that has only blanks and invisible characters counts as empty.
- Each name reads in its own direction, and everything around it is drawn as for an English name, on screen and on paper. A reason or a note is drawn as one text.
- A note can be written once its lane has been entered, and can't be edited or removed. The forms say who will read a note or a reason.
- A referee can change the name that they sign with, even to one that its owner has given up. Earlier entries keep the name that they were signed with. A referee can also demote or disable any other referee.

### Meets from earlier releases
- A meet from before finals were declared opens undeclared, and its entries say nothing of reserves.
- A lane that the first version made official counts as confirmed, and all of its standing swim-offs count. But if that version ever left a tie level that one of them should have settled, each swimmer in the event keeps only the one that it saved for her. The tie then stays flagged until the referee records the order again.
