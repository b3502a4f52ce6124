# Reviews

## 2027-01-09, at 03d849e
**No bug found.**

### What was tried
- **Discarding, through the page:** with typing in a second tab, at another school, by the other
  principal and from a closed year. With offline, late, lost and repeated calls, and a save still
  on its way. After a change of grades or departures, and with a close or a removal from the school
  while being asked. The longest question, on a phone.
- **Other screens:** the verdicts at their edges, odd numbers, dates, notes and addresses, and two
  planners editing the same school or the district's settings.
- **The built server:** a stranger's and a planner's discard, and 30 races of four discards and two
  saves, of which exactly one won each time. Names with formulas, quotes, markup and lookalike
  spellings, in the list and the download. 500 schools with the longest names and largest figures,
  a close of 2100–01, and a kill and restart with ADMIN_EMAIL set to a principal's address.

### For the owner to decide
Each was seen, and starts from Alder as the ticket has it: 2/30/26, 20/28/8 and 21/26/3, accepted,
with 4 departures at every step. The ones that could hurt most are first.

1. **A planner can undo another's departures without seeing them.** One types 9 for K → 1. Another
   then saves 1 for 1 → 2. The first's Save is stopped with "Departures by grade: This changed while
   you were editing", but their screen still has 4 for 1 → 2, and doesn't say which number changed.
   "Keep mine" and Save put it back to 4, which loosens limits across the district. "Use theirs" is
   the only other choice. A sheet merges edits to different fields. Should departures too?
2. **A refused discard leaves the principal with no way back** (NOTES.md's first question). Ann
   saves a revision, and a planner sets the departures to 1, or adds Grade 3. She's offered the
   button, says yes, and is told that the revision "has to be handed in". The accepted enrollments
   and capacities are on no screen, which is the trouble that the ticket set out to end. Had she not
   revised, the same figures would still be "Accepted" under those departures, with a warning.
3. **A discard can drop a planner's objection to the accepted places** (beside NOTES.md's second
   question). Ann hands in a revision. The planner returns it with "The annex will not open, so the
   accepted places are wrong too". Ann hands in, takes back and discards. The sheet is "Accepted",
   nobody is mailed, and the reason is only in the history. A planner can't return a sheet while
   it's "Being revised", so they have to notice the discard and return it again.
4. **Someone can accept figures that they typed** (README.md says so). Ann saves 5 places in
   Grade 2, Bo hands that in, and Ann is made a planner and accepts it.
5. **Typing outlives a discard if the page never gets the answer.** Ann types 20 as Kindergarten's
   places, says yes on a slow connection, and reloads before the answer comes. The revision is
   discarded, but "Revise" then shows 20 and not 26. It's the same if every answer is lost. The
   page does mark the 20 as unsaved typing, and offers to discard it.
