# Notes

## Rules that always hold
### Who may see and do what
- A **visitor** sees each school's name, neighborhood and last accepted places, how many of those
  are in doubt, when they were accepted, and how many schools are still to come. They also see
  the year's name and each closed year's list, and nothing else.
- A **principal** sees and edits the sheets of their own schools, and no others.
- A **planner** sees every sheet, and accepts or returns it. They also keep the list of schools,
  the expected departures and the due date, name and close the year, and invite, disable and enable
  principals. They never edit a sheet.
- An **admin** is a planner who can also give out roles.

### Places
- A visitor's search lists every school that has each typed word in its name or neighborhood, whatever
  the capitals and accents, and no other. That goes for closed years too.
- A visitor's choice of neighborhood lists every school there, and no other. Spellings that would
  count as the same school name are one neighborhood.
- The most that a grade can offer is the smallest spare capacity that its year group meets, in that
  grade or any later one, and never below zero.
- A grade's enrollment is the year group that its new pupils would join. Those are the pupils
  expected in that grade in the lottery's year, so the limits don't move them up first.
- Departures come out of the pupils who are already enrolled, never the new ones, and stop when none
  of those is left. So an empty grade of 60 seats, with 56 in the next, can offer 56.
- The district has one number of departures for each step from a grade to the next. A planner can
  give a school numbers of its own, which begin as a copy of the district's.
- When such a school gains a step, at either end, that starts at the district's number at that
  moment, even if the school once had it. It's then the school's own. Steps that it keeps don't
  change.
- No planner undoes another's change of departures without being shown it, except by turning a
  school's own numbers off.
- No sheet is handed in or accepted with a grade left blank, or with more places than a grade can
  offer.
- Every public place that has no seat, by the accepted figures and today's departures and grades, is
  shown as in doubt on the list and in the download, and no other is. The accepted numbers and their
  totals stay as they are.

### Sheets
Closing a year is the only exception to who changes a sheet or its public places, and when.
- Only a school's own principals change its figures, hand them in or take them back.
- Figures don't change while they're with the planner.
- Only a planner accepts or returns a sheet, and nobody accepts one that they handed in. That takes
  two accounts, and not two people, since planners are trusted.
- Only a school's own principals discard a revision, and only of a sheet that's "Being revised".
- A discard brings back exactly the figures and note that were last accepted, and the sheet is
  "Accepted" again. It's refused if they no longer have the school's grades or fit its limits, or if
  a planner returned the sheet while it was accepted and hasn't accepted it since. The return of a
  revision doesn't stop it.
- While a sheet that was accepted this year isn't "Accepted", its principals and planners see the last
  accepted enrollment, capacity and places of each grade that the school still has, and can't edit
  them. There are none where an earlier build didn't keep them.
- A discard changes nothing that visitors see, and sends no mail.
- Nobody discards saved figures that they weren't shown.
- No returned sheet is handed in from a screen that hasn't shown its latest return of the year.
- A planner decides on exactly the figures and departures that they were shown.
- Visitors see just the places that were last accepted. Nothing that a school writes changes what
  they get until it's accepted.
- Each change of stage adds one step to a sheet's history, which is never rewritten. So does each
  close, whatever the sheet's stage.

### Years
- A year is named by its first calendar year, from 2000 to 2100. The name can be corrected until the
  first close, and each close then opens the next year, all at once and for good.
- A year isn't closed if it has no name, if visitors see no school, or if a school in the lottery has
  its sheet with the planner.
- No year closes without its planner being told of every public place that has the warning of no room.
- A closed year shows exactly what visitors saw when it closed, whatever happens later.
- No place is public in a year unless it was handed in and accepted in that year.
- A new year has no public places and no due date, and every sheet is "Not started". Schools, people
  and departures stay, and no mail is sent.
- A carried enrollment comes only from accepted figures, and counts every accepted place in its year
  group. It's the grade below's enrollment, less that step's departures at the close but never below
  zero, plus all that grade's accepted places, in doubt or not.
- Each grade keeps its accepted room capacity. Only grades that were accepted, and that the school
  has at the close, supply figures, and everything else is blank. A school that's out of the lottery,
  or had nothing accepted in the closing year, starts wholly blank.
- A closed year's returns, take-backs and discards count for nothing in the new one.
- A save, hand-in, take-back, discard, decision or close from a screen that hasn't shown the latest
  close changes nothing, and is told that the year has closed. A school's settings and people can
  still be saved from one. Typing from a closed year never fills the new sheet's fields.

## Other rules that people will notice
- One lottery is open at a time. Schools revise the same sheet until its year is closed.
- A year reads "2027–28" on the list, the overview and each sheet. Its name can't be left blank once
  it's given. Closing 2100–01 opens 2101–02, since only naming has a limit.
- The confirmation of a close counts the schools in the lottery that have no accepted places, and
  those with a draft, revision or returned sheet to be dropped. If any has the warning of no room, it
  also counts those schools and their places, though that doesn't stop the close. If a count or the
  name changes while the planner is being asked, nothing closes, and they can ask again.
- A closed year's list is at /years/2027, is marked as closed, and has no schools still to come. Its
  download is places-2027-28.csv. A named year counts the schools to come even while it lists none.
- Unsaved typing from a closed year is only listed under the new sheet, to copy or discard. The
  District form starts over too. Mail about a decision that's still waiting at a close is still sent.
- Carried figures are marked as estimates until a principal first saves. Later changes of departures
  don't rework them.
- A search takes a hyphen for a dash. A planner's finds nothing by a count or a range of grades.
- A neighborhood's choice is spelled as the first of its schools by name has it, and sorts them as
  one. A blank or invisible one gives no choice. Rows and downloads keep each school's own spelling,
  which is what a search reads. The planners' filter under Schools works in the same way.
- On a wide screen, the list lines each grade up from school to school.
- A draft may have blanks and too many places. Its limits show once every enrollment and capacity is
  there.
- A year group that's already too large doesn't stop a sheet, so long as it takes no new pupils. It's
  shown as a warning.
- A grade that proposes no places and can offer none reads "No room in Grade 3", naming the grade
  that limits it, unless its year group is already too large.
- Each figure is a whole number from 0 to 9,999, and grades run from Pre-K to 12.
- A planner sees drafts as soon as they're saved.
- Returning a sheet takes a reason. An accepted sheet can be returned too, and its places stay public.
- A hand-in from a screen that missed the latest return changes nothing, even if the sheet has been
  taken back or accepted since. The screen says that it was returned, shows the reason and keeps
  the typing, and they can then hand in, even unchanged. Saving a draft is never refused for this.
- A school can take its sheet back 50 times since the planner's last decision or the year's start.
  After that the sheet stays handed in until a planner accepts or returns it.
- An accepted sheet becomes a revision when a change to it is saved.
- "Discard revision" asks first, and says that the saved changes and any unsaved typing will be lost.
  It lists any saved figure or note that the typing hides. Saying no, or being refused, keeps both.
  It's refused if the sheet or its departures change while the principal is being asked, or if an
  earlier build didn't keep the accepted figures.
- After a discard, the sheet still names the planner who accepted it, and that date.
- A school can discard 50 revisions since the planner's last decision. It can still hand in the next.
- Two planners' changes to different steps are both kept, with no question. If they changed the same
  step, the later one is shown the other's number, and chooses for that step alone. The due date
  is merged in the same way. A Save from a screen that hasn't yet had the other's change is refused
  once, and brings it in.
- A step that's been typed in has its saved number under it, as in "Saved: 4". If another planner
  changes that and then puts it back, it's shown there but not asked about.
- What was typed for a school's step is dropped if the school loses that step, or its own numbers are
  turned off.
- New departures apply to every sheet at once. A sheet that they put over its limit can't be
  accepted. Places that are already public stay so, with a warning for the planner and the school.
- That warning counts each public place that has no seat by the last accepted figures, or by the
  sheet's latest, or whose grade has gone. So a draft can add to it, but can't end it.
- A grade's places in doubt are its public places less the most that it can offer, and never below
  zero. A grade that has gone has all its places in doubt and limits no other, unless it comes back.
  A gained grade counts for nothing until it's accepted. Where an earlier build kept no accepted
  figures, only gone grades count.
- The list marks such a grade, as in "3 in doubt", or marks the school's count if the visitor has
  hidden the grades. One sentence explains it while any school has a place in doubt. The download's
  last column has the number on every row.
- A school's grades can't be changed while its sheet is handed in or accepted. Return it first.
  A grade that's taken away leaves the sheet at once, with anything that was being typed in it.
- A school can have several principals, and a principal several schools. Someone who is disabled, or
  is made a planner, even by a second invitation, is taken off their schools.
- No two schools have the same name, whatever its capitals, spacing or invisible characters, so
  "Oak Hill" rules out "Oakhill".
- A school is never deleted. While it's out of the lottery, visitors don't see it, and nobody can open
  or change its sheet, though a close blanks it.
- The due date refuses nothing. From the next day, by the reader's calendar, a sheet counts as overdue
  if it's still with its school and none of its places has been accepted.
- A school's principals are emailed when its sheet is accepted or returned. Mail that's still
  waiting is dropped for someone who has been taken off the school.
