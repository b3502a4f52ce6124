# Notes

## Rules that always hold
### Who may see and do what
- A **visitor** sees each school's name, neighborhood and last accepted places, how many of those
  are in doubt, when they were accepted, and how many schools are still to come. They also see
  the year's name and each closed year's list, and nothing else.
- A **principal** sees and edits the sheets of their own schools, and no others.
- A **planner** sees every sheet, drafts included, and accepts or returns it. They also keep the list
  of schools, the expected departures and the due date, name and close the year, and invite, disable
  and enable principals. They never edit a sheet.
- An **admin** is a planner who can also give out roles.

### Schools and departures
- A school is never deleted. While it's out of the lottery, visitors don't see it, and nobody can open
  or change its sheet, though a close blanks it.
- No two schools have the same name, whatever its capitals, spacing or invisible characters, so
  "Oak Hill" rules out "Oakhill".
- A school's grades don't change while its sheet is handed in or accepted.
- The district has one number of departures for each step from a grade to the next. A planner can
  give a school numbers of its own, which begin as a copy of the district's. A step that it then
  gains starts at the district's number at that moment, even if the school once had it, and the
  steps that it keeps don't change.
- No planner undoes another's change of departures without being shown it, except by turning a
  school's own numbers off. Changes to different steps are both kept, with no question. If two
  change the same step, the later one is shown the other's number, and chooses for that step alone.
  The due date is merged in the same way.

### Places
- The most that a grade can offer is the smallest spare capacity that its year group meets, in that
  grade or any later one, and never below zero.
- A grade's enrollment is the year group that its new pupils would join. Those are the pupils
  expected in that grade in the lottery's year, so the limits don't move them up first.
- Departures come out of the pupils who are already enrolled, never the new ones, and stop when none
  of those is left. So an empty grade of 60 seats, with 56 in the next, can offer 56.
- No sheet is handed in or accepted with a grade left blank, or with more places than a grade can
  offer by that moment's departures.
- Visitors see just the places that were last accepted. Nothing that a school writes changes what
  they get until it's accepted.
- A public place is in doubt exactly when it has no seat, by the accepted figures and today's
  departures and grades. It's still counted, and is marked on the list and in the download. A grade
  that has gone has all its places in doubt and limits no other, unless it comes back. A gained
  grade counts for nothing until it's accepted. Where an earlier build kept no accepted figures,
  only gone grades count.
- Staff are warned that there's no room for each public place that's in doubt, or that has no seat
  by the sheet's latest figures. So a draft can add to the warning, but can't end it.
- A visitor's search lists every school that has each typed word in its name or neighborhood, whatever
  the capitals and accents, and no other. That goes for closed years too.
- A choice of neighborhood lists every school there, and no other, for visitors and under Schools.
  Spellings that would count as the same school name are one neighborhood.

### Sheets
Closing a year is the only exception to who changes a sheet or its public places, and when.
- Only a school's own principals change its figures, hand them in, take them back or discard a
  revision.
- Figures don't change while they're with the planner.
- Only a planner accepts or returns a sheet, and nobody accepts one that they handed in. They decide
  on exactly the figures and departures that they were shown.
- No returned sheet is handed in from a screen that hasn't shown its latest return of the year, even
  if it has been taken back or accepted since.
- While a sheet that was accepted this year isn't "Accepted", its principals and planners see the last
  accepted enrollment, capacity and places of each grade that the school still has, and can't edit
  them. There are none where an earlier build didn't keep them.
- A discard takes a sheet from "Being revised" back to "Accepted", with exactly the figures and note
  that were last accepted. It changes nothing that visitors see, and sends no mail. It's refused if:
  - the saved sheet or its departures aren't as the principal was shown them;
  - the accepted figures no longer have the school's grades or fit its limits, or an earlier build
    didn't keep them; or
  - a planner returned the sheet while it was accepted, and hasn't accepted it since.
- Each change of stage adds one step to a sheet's history, which is never rewritten. So does each
  close, whatever the sheet's stage.

### Years
- One year is open at a time. It's named by its first calendar year, from 2000 to 2100. The name can
  be corrected until the first close, and each close then opens the next year, all at once and for
  good.
- A year isn't closed if it has no name, if visitors see no school, or if a school in the lottery has
  its sheet with the planner.
- No year closes without its planner being told of every public place that has the warning of no room.
- A closed year shows exactly what visitors saw when it closed, whatever happens later.
- No place is public in a year unless it was handed in and accepted in that year.
- A new year has no public places and no due date, and every sheet is "Not started". Schools, people
  and departures stay, and no mail is sent. The closed year's returns, take-backs and discards count
  for nothing in it.
- A new sheet has only figures that are carried from accepted grades which the school has at the
  close. Each keeps its room capacity. A grade's enrollment is that of the grade below, less that
  step's departures at the close but never below zero, plus all that grade's accepted places, in
  doubt or not. A school that's out of the lottery, or had nothing accepted that year, starts blank.
- A save, hand-in, take-back, discard, decision or close from a screen that hasn't shown the latest
  close changes nothing, and is told that the year has closed. Typing from a closed year never fills
  the new sheet's fields.

## Other rules that people will notice
### The lists
- A search takes a hyphen for a dash. A planner's finds nothing by a count or a range of grades.
- A neighborhood's choice is spelled as the first of its schools by name has it, and sorts them as
  one. A blank or invisible one gives no choice. Rows, downloads and searches go by each school's own
  spelling.
- A grade with places in doubt is marked, as in "3 in doubt", or the school's count is if the visitor
  has hidden the grades. One sentence explains it while any school has such a place. The download's
  last column has the number on every row.
- On a wide screen, the visitors' list lines each grade up from school to school.

### Sheets
- Each figure is a whole number from 0 to 9,999, and grades run from Pre-K to 12. A note or a reason
  has up to 1,000 characters.
- A draft may have blanks and too many places. Its limits show once every enrollment and capacity is
  there.
- A year group that's already too large doesn't stop a sheet, so long as it takes no new pupils. It's
  shown as a warning. Any other grade that proposes no places and can offer none reads "No room in
  Grade 3", naming the grade that limits it.
- An accepted sheet becomes a revision when a change to it is saved.
- Returning a sheet takes a reason. An accepted sheet can be returned too, and its places stay public.
- A screen whose hand-in is refused for a missed return says so, shows the reason and keeps the
  typing. They can then hand in, even unchanged.
- "Discard revision" asks first, and says that the saved changes and any unsaved typing will be lost.
  It lists any saved figure or note that the typing hides. Saying no, or being refused, keeps both.
- A school has 50 take-backs and 50 discards since the planner's last decision or the year's start.
  Neither limit stops a hand-in.
- A grade that's taken away leaves the sheet at once, with anything that was being typed in it.
- A school's principals are emailed when its sheet is accepted or returned.

### Settings
- A school can have several principals, and a principal several schools.
- New departures apply to every sheet at once.
- A step that's been typed in has its saved number under it, as in "Saved: 4". What was typed is
  dropped if the school loses that step, or its own numbers are turned off. A Save from a screen that
  hasn't yet had another planner's change is refused once, and brings it in.
- The due date refuses nothing. From the next day, by the reader's calendar, a sheet counts as overdue
  if it's still with its school and none of its places has been accepted.

### Years
- A year reads "2027–28" on the list, the overview and each sheet. Its name can't be left blank once
  it's given. Closing 2100–01 opens 2101–02, since only naming has a limit.
- The confirmation of a close counts the schools in the lottery that have no accepted places, and
  those with a draft, revision or returned sheet to be dropped. If any has the warning of no room, it
  also counts those schools and their places, though that doesn't stop the close. If a count or the
  name changes while the planner is being asked, nothing closes, and they can ask again.
- A closed year's list is at /years/2027, is marked as closed, and has no schools still to come. Its
  download is places-2027-28.csv. A named year counts the schools to come even while it lists none.
- Unsaved typing from a closed year is only listed under the new sheet, to copy or discard. The
  District form starts over too.
- Carried figures are marked as estimates until a principal first saves. Later changes of departures
  don't rework them.
