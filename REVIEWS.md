# Reviews

## 2027-01-09, at 03d849e
**No bug found.**

### What was tried
- **Discarding, through the page:** with typing in a second tab, at another school, by the other
  principal and from a closed year. With offline, late, lost and repeated calls, and a save still
  on its way. After a change of grades or departures, and with a close or a removal from the school
  while being asked. The longest question, on a phone.
- **Other screens:** the verdicts at their edges, odd numbers, dates, notes and addresses, and two
  planners editing the same school or the district's settings.
- **The built server:** a stranger's and a planner's discard, and 30 races of four discards and two
  saves, of which exactly one won each time. Names with formulas, quotes, markup and lookalike
  spellings, in the list and the download. 500 schools with the longest names and largest figures,
  a close of 2100–01, and a kill and restart with ADMIN_EMAIL set to a principal's address.

### For the owner to decide
Each was seen, and starts from Alder as the ticket has it: 2/30/26, 20/28/8 and 21/26/3, accepted,
with 4 departures at every step. The ones that could hurt most are first.

1. **A planner can undo another's departures without seeing them.** One types 9 for K → 1. Another
   then saves 1 for 1 → 2. The first's Save is stopped with "Departures by grade: This changed while
   you were editing", but their screen still has 4 for 1 → 2, and doesn't say which number changed.
   "Keep mine" and Save put it back to 4, which loosens limits across the district. "Use theirs" is
   the only other choice. A sheet merges edits to different fields. Should departures too?
2. **A refused discard leaves the principal with no way back** (NOTES.md's first question). Ann
   saves a revision, and a planner sets the departures to 1, or adds Grade 3. She's offered the
   button, says yes, and is told that the revision "has to be handed in". The accepted enrollments
   and capacities are on no screen, which is the trouble that the ticket set out to end. Had she not
   revised, the same figures would still be "Accepted" under those departures, with a warning.
3. **A discard can drop a planner's objection to the accepted places** (beside NOTES.md's second
   question). Ann hands in a revision. The planner returns it with "The annex will not open, so the
   accepted places are wrong too". Ann hands in, takes back and discards. The sheet is "Accepted",
   nobody is mailed, and the reason is only in the history. A planner can't return a sheet while
   it's "Being revised", so they have to notice the discard and return it again.
4. **Someone can accept figures that they typed** (README.md says so). Ann saves 5 places in
   Grade 2, Bo hands that in, and Ann is made a planner and accepts it.
5. **Typing outlives a discard if the page never gets the answer.** Ann types 20 as Kindergarten's
   places, says yes on a slow connection, and reloads before the answer comes. The revision is
   discarded, but "Revise" then shows 20 and not 26. It's the same if every answer is lost. The
   page does mark the 20 as unsaved typing, and offers to discard it.

## 2027-01-09, at b5d9591
**No bug found.** This looked where the review above didn't.

### What was tried
- **Accounts, on the built server:** odd addresses, a second invitation, a planner acting on an
  invited admin, and a disabled person's link. Two admins demoting each other at once, and a
  principal given a school while being made a planner, 100 times each. A restart with ADMIN_EMAIL
  set to a disabled admin, and to a new address. Whether a signed-in page can be cached.
- **Mail, through a relay on the same machine:** full, unknown and delayed mailboxes among good ones,
  and 1,000 invitations followed by 500 acceptances.
- **Chromium, against the built server:** all 14 grades by keyboard, typing before the script has
  come, a refusal on a phone, a session that ends during typing, and far-apart time zones. The
  planner's lists and the visitors' search, with 500 schools and 1,000 principals.
- **Scenes:** two principals on one browser, or in one field, and a hand-in under the other's typing.
  A take-back while a planner writes a return, a list of people that shifts while they're asked
  about one, and numbers typed in German, French and Arabic.
- **The data:** an upgrade from ae43910 under an open tab, and a discard of that build's revision.
  A second server on the same folder, and a journal cut short, each of which stops it from starting.
- **Not tried:** the Dockerfile and out/backup, since `stet deploy docker` needs a tool that wasn't
  installed.

### For the owner to decide
Each was seen. Alder is as above, and the ones that could hurt most are first.

1. **Places that staff know have no seats are shown as sure, and a close keeps them so.** A planner
   returns Alder's accepted sheet with "The annex will not open". Ann saves 8 as Grade 2's capacity,
   and hasn't handed in. The overview says "No room for 29 public places", but visitors see 37 with
   none in doubt. The confirmation of a close only counts a sheet to be dropped. The closed year then
   has the 37 for good, and the new sheet has Grade 2's capacity at 26 again. That all follows
   NOTES.md. Should the confirmation mention the warning?
2. **Searching for a numbered school can list every school.** With "PS 1" to "PS 500" accepted on
   Jan 9, 2027, a visitor searches for "PS 202". They get the whole list, beginning with PS 1, and
   "23,619 places at 455 schools". It's the same for "PS 9", "PS 20" and "PS 27", whose numbers are
   also in the date, though "PS 123" finds just that school. Should the search read only names and
   neighborhoods?
3. **A stray space splits a neighborhood in two.** A planner adds Birch in "Northside ", with a
   space at the end, and Alder is in "Northside". The visitors' filter offers "Northside" twice, and
   ticking the first lists only Alder. "north" and "North" are two choices as well. Schools' names
   ignore spacing and capitals. Should neighborhoods too?
4. **Changing a hidden school's grades means showing its old places again.** A planner takes Alder
   out of the lottery, and sets its last grade to Grade 1. They're told "Return the sheet first",
   but the sheet can't be opened. Once they put Alder back to do that, visitors see all 37 places,
   including Grade 2's, with none in doubt.
