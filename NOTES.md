# Notes

## Open questions
None.

## Rules that must always hold
1. A reading is never changed or removed once it's entered. Whose swim it was changes only by the referee's signed entry.
2. A history entry is never changed or removed. A reversal is a new entry.
3. Every reading, proposal and ruling has an entry that says just what was done. Every entry and note is signed by whoever made it, at the time that they made it. Only a sample meet begins with made-up names, roles and times.
4. Only the referee makes a ruling or changes an official result, and always with a reason. Only confirming a heat fixes the time that a lane's readings give. That time then never changes, and stays on record beneath any corrections.
5. Every change to anyone's time, place, or spot in the final or as a reserve is recorded in the entry that caused it. Entries that an earlier version saved say nothing of reserves.
6. A ruling made from an outdated screen is refused, and nothing is altered.
7. The final never has more swimmers than places. A withdrawn swimmer is never a finalist or a reserve, and among the other placed swimmers nobody qualifies ahead of someone faster.
8. A tie for the last place in the final is flagged for a swim-off, and is never broken by name, heat or lane.
9. A coach reads officials' notes only for swimmers who are now in their club, and can't tell whether anyone else has one.
10. Only the referee sets up meets, events and start lists, and says who coaches which club.
11. A final's start list never changes once it's issued, and a current one has exactly the present finalists, each in her seeded lane.
12. A lane's swim-offs are those on record, and only one of those breaks a tie for the final. That includes meets that the first version saved.
13. A meet that an earlier version saved opens undeclared, with the same times, places, finalists and history.
14. Only the referee changes the size of a final, and changing it alters nobody's readings, time or place.
15. A slow reply never puts a reading in the wrong lane.
16. A ruling is only signed for the event on the screen.
17. A start list that's accepted gives exactly one swimmer for each line, apart from a heading and blank lines.

| | Visitor | Coach | Timing operator | Referee |
|-|-|-|-|-|
| See standings, readings, history, reasons and finals' start lists | no | yes | yes | yes |
| Read officials' notes | no | their own club's | all | all |
| Enter readings, propose corrections, write notes | no | no | yes | yes |
| Confirm a heat, approve or reject a correction, disqualify, reinstate, record a swim-off, reverse, correct a name or club, withdraw, change the size of a final, declare it | no | no | no | yes |
| Set up meets, load the sample, invite people | no | no | no | yes |

## Other rules that a user would notice
- Nobody joins by themselves. The referee invites each person.
- Every coach reads every reason. A note is a separate text, and the forms say who will read each.
- The referee may do an operator's work. The history then shows one name on both the proposal and the approval.
- Readings alone give no place. A lane has none until the referee confirms its heat or approves a correction to it.
- A lane has a touchpad and three watches. A reading that's left blank can be filled in later, once. A lane with no reading at all is entered as "no time".
- Saving a lane's readings opens the next lane of its heat that has none. But if anything is typed during the save, even a Tab, the form closes and the screen says that the typing wasn't saved. Keys then do nothing until the operator clicks a lane, or presses Escape to pick one by the keyboard. A second Enter isn't typing.
- A lane's time is its touchpad's. Without that, it's the middle of three watches, the average of two with the thousandths dropped, or the only one.
- A lane is marked for checking when its touchpad and its watches are more than 0.30 s apart. The referee is warned before any ruling that would newly place its swimmer by that touchpad.
- A reading that comes after a lane is confirmed doesn't change its result. That takes a correction.
- A lane has one open proposal at a time, and a proposal has to differ from the lane's time.
- A disqualification or an approved correction takes effect at once, even before its heat is confirmed. If it's undone before then, and no other stands, the swimmer waits with no place. A swimmer who is only disqualified has no official time until the heat is confirmed.
- A heat can be confirmed once each of its lanes has been entered, and its open proposals are decided. Confirming takes in lanes that have been ruled on, even if the heat has no others, and leaves their rulings standing.
- If confirming a heat moves a swimmer who already had a place, her story names who moved her, and the entry and its preview list or count her, as they would a swimmer in another heat. That goes for entries that are already saved. One who had no place before is told of no rivals.
- A lane that was already official in a meet that an earlier version saved counts as confirmed.
- A screen is outdated for a ruling if the event has had another ruling since, or a lane that the ruling is about has had a reading or a proposal. A swim-off or a declaration is about every lane, and a change of the final's size is about none.
- A ruling's dialog closes, signing nothing, when its screen is left by any means. It stays open when someone else's change arrives behind it.
- Swimmers with the same time share a place, and the next place is skipped.
- A swim-off is recorded once every lane of the event is confirmed, as a finishing order with no ties. It's between those who are tied for the last place or, if nobody is, those who are tied for reserve.
- Every swim-off stands until it's reversed. A tie goes by the newest standing one in which all of the tied swimmers swam. With no such one they share the place, so a newcomer to the tie brings the flag back. Separate swim-offs are never combined.
- In an event where the first version ever left a tie level that a standing swim-off should have settled, each swimmer keeps only the swim-off that it had saved for her. The tie stays flagged, and the referee records the order again. In every other saved event, all of the standing swim-offs count.
- Reversing a swim-off from a swimmer's page undoes her newest standing swim-off, for all who swam in it, and no other. The referee sees its number and its order before signing.
- Once an event has had more than one swim-off, a story gives the number of the one that moved the swimmer.
- A swim-off still counts if its swimmers are corrected to the same new time, since a whole heat's times can be adjusted together.
- Corrections to one lane are reversed newest first.
- Any swimmer with a place can be withdrawn from the final, even if she isn't in it. Nobody's time or place changes. It stands until it's reversed, which can be done even while she has no place.
- Places count withdrawn swimmers. The qualifying order goes by the same rules without them, and decides the final, the reserves, the time to qualify and who swims off. So a swim-off that a withdrawn swimmer missed can settle the final while its swimmers still share her place.
- The two after the final's places in the qualifying order are first and second reserve. Those who are level for either spot are all tied for reserve, unless they're tied for the last place. Behind two who are tied for one last place, the next swimmer is second reserve.
- A swimmer's story says whose withdrawal, or what change of the final's size, moved her into or out of the final, a swim-off or a reserve's spot.
- From an event's first reading on, changing the size of its final is a ruling, which needs a reason, and its entry has the old and new numbers and whom it moved. It applies at once, to that event alone, and every other ruling stands. A change to the size that it already has is refused. To undo one, the referee changes it again.
- The line on a swimmer's chart is at the final's present size, and the chart says so if an earlier step had another.
- The referee can declare the final once every lane is confirmed, no correction is waiting, the last place isn't tied and someone is in the final, unless a list is current. That issues its start list, numbered from 1 in each event, with each finalist's lane, name, club and time, and then the reserves.
- A declaration's preview and its entry give each finalist's lane on a line of its own, and then the lots and the reserves.
- The final has as many lanes as places. The first qualifier gets the middle lane, or the lower of two, and the rest go outward, higher first. Spare lanes stay empty.
- Finalists who are level draw lots, and the referee enters that order at each declaration. The entry records it, and it decides only lanes.
- A ruling supersedes the current list if it changes the size of the final, the finalists, their order, the reserves, or a name, club or time on the list, even a reserve's. A change of size does so even if every finalist would keep her lane. Leaving two finalists level, by reversing their swim-off, changes their order. The referee is warned before signing, and the entry says so. Adding a swimmer to the heats isn't a ruling, and leaves the list current.
- A superseded list stays readable as it was issued, with the lanes that the final had then, and is marked, on paper too. Undoing the ruling doesn't bring it back. Declaring again seeds afresh, and that entry and their stories show who gained, changed or lost a lane since the list before.
- The final is called provisional whenever no list is current. Otherwise a finalist's page gives her lane.
- A line of a start list that leaves a quotation mark open, as a ditto mark does, is refused by its number, and no event, swimmer or club is added.
- A swimmer can be taken off a start list until their lane has been entered, and changing the list before then needs no entry. Until an event's first reading, its name and the size of its final are edited with no entry. After that, its name is fixed.
- The referee can correct an entered lane's name or club, in that one event. It's a ruling, and its entry has the old and new values. It moves nobody, and doesn't make the lane official. To undo it, the referee corrects it again.
- The new name and club follow the start list's rules, so a club that's new is added, and nobody is listed twice. A correction that changes nothing a reader could see is refused. A name's capitals can be corrected, but a club keeps the spelling that it was first given.
- After a correction, screens use the new name, even in earlier entries, but not on a final's start list that has been issued. The boards and her own page also show the name that her lane was first entered under, and a search finds her by either.
- Readings, rulings and notes stay with a lane that's corrected. All of its notes are then open to the new club's coaches and closed to the old club's, even on a page that's already open.
- Each name and club reads in its own direction, and everything around it is drawn in the same order as for an English name, on every screen and on paper. That goes for people, events and meets too. A reason, a note and a start list that's being typed are each drawn as one text.
- A name, a reason or a note that has only blanks and invisible characters counts as empty.
- A note can be written once its lane has been entered, and can't be edited or removed.
- A referee can change the name that they sign with. Earlier entries keep the name that they were signed with. Nobody can be given a name that another account has, so a namesake adds an initial. A referee can take a name that its owner has given up, or one that only resembles another.
- The first screen shows the meet that's nearest to the reader's own date, and the sample only if there's no other. The sample can be loaded once, and no meet can be removed.
- An event has up to 30 heats of 10 lanes, and a final of up to 10. A time is under an hour, and is typed with both decimals. One such as 102.35 is refused, since it could mean 1:02.35 or 1:42.35.
- A coach has one club at a time. Two club names that differ only in case, in the gaps between their words or in invisible characters are the same club.
