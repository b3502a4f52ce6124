# Notes

## Open questions
There are none.

## Rules that always hold
### Who may see and do what
- A **visitor** sees each school's name, neighborhood and last accepted places, how many of those
  are in doubt, when they were accepted, and how many schools are still to come. They see nothing
  else.
- A **principal** sees and edits the sheets of their own schools, and no others.
- A **planner** sees every sheet, and accepts or returns it. They also keep the list of schools,
  the expected departures and the due date, and invite, disable and enable principals. They never
  edit a sheet.
- An **admin** is a planner who can also give out roles.

### Places
- The most that a grade can offer is the smallest spare capacity that its year group meets, in that
  grade or any later one, and never below zero.
- A grade's enrollment is the year group that its new pupils would join. Nobody is moved up a year
  before the lottery.
- Departures come out of the pupils who are already enrolled, never the new ones, and stop when none
  of those is left. So an empty grade of 60 seats, with 56 in the next, can offer 56.
- The district has one number of departures for each step from a grade to the next. A planner can
  give a school numbers of its own, which begin as a copy of the district's.
- When such a school gains a step, at either end, that starts at the district's number at that
  moment, even if the school once had it. It's then the school's own. Steps that it keeps don't
  change.
- No sheet is handed in or accepted with a grade left blank, or with more places than a grade can
  offer.
- Every public place that has no seat, by the accepted figures and today's departures and grades, is
  shown as in doubt on the list and in the download, and no other is. The accepted numbers and their
  totals stay as they are.

### Sheets
- Only a school's own principals change its figures, hand them in or take them back.
- Figures don't change while they're with the planner.
- Only a planner accepts or returns a sheet, and nobody accepts one that they handed in. That takes
  two accounts, and not two people, since planners are trusted.
- No returned sheet is handed in from a screen that hasn't shown its latest return.
- A planner decides on exactly the figures and departures that they were shown.
- Visitors see just the places that were last accepted. Nothing that a school writes changes what
  they get until it's accepted.
- Each change of stage adds one step to a sheet's history, which is never rewritten.

## Other rules that people will notice
- The app holds one lottery. Schools revise the same sheet, and nothing clears the accepted places.
- A draft may have blanks and too many places. Its limits show once every enrollment and capacity is
  there.
- A year group that's already too large doesn't stop a sheet, so long as it takes no new pupils. It's
  shown as a warning.
- Each figure is a whole number from 0 to 9,999, and grades run from Pre-K to 12.
- A planner sees drafts as soon as they're saved.
- Returning a sheet takes a reason. An accepted sheet can be returned too, and its places stay public.
- A hand-in from a screen that missed the latest return changes nothing, even if the sheet has been
  taken back or accepted since. The screen says that it was returned, shows the reason and keeps
  the typing, and they can then hand in, even unchanged. Saving a draft is never refused for this.
- A school can take its sheet back 50 times between two of the planner's decisions. After that the
  sheet stays handed in until a planner accepts or returns it.
- An accepted sheet becomes a revision when a change to it is saved.
- New departures apply to every sheet at once. A sheet that they put over its limit can't be
  accepted. Places that are already public stay so, with a warning for the planner and the school.
- That warning counts each public place that has no seat by the last accepted figures, or by the
  sheet's latest, or whose grade has gone. So a draft can add to it, but can't end it.
- A grade's places in doubt are its public places less the most that it can offer, and never below
  zero. A grade that has gone has all its places in doubt and limits no other, unless it comes back.
  A gained grade counts for nothing until it's accepted. Where an earlier build kept no accepted
  figures, only gone grades count.
- The list marks such a grade, as in "3 in doubt", or marks the school's count if the visitor has
  hidden the grades. One sentence explains it while any school has a place in doubt. The download's
  last column has the number on every row.
- A school's grades can't be changed while its sheet is handed in or accepted. Return it first.
  A grade that's taken away leaves the sheet at once, with anything that was being typed in it.
- A school can have several principals, and a principal several schools. Someone who is disabled, or
  is made a planner, even by a second invitation, is taken off their schools.
- No two schools have the same name, whatever its capitals, spacing or invisible characters, so
  "Oak Hill" rules out "Oakhill".
- A school is never deleted. While it's out of the lottery, visitors don't see it, and nobody can open
  or change its sheet.
- The due date refuses nothing. From the next day, by the reader's calendar, a sheet counts as overdue
  if it's still with its school and none of its places has been accepted.
- A school's principals are emailed when its sheet is accepted or returned. Mail that's still
  waiting is dropped for someone who has been taken off the school.
