# Places for the Lottery

Before a citywide school lottery, each principal hands in a sheet with every grade's enrollment, room capacity and proposed new places. As they type, the app moves each year group up through the later grades, and shows where it would outgrow its rooms and where the school could offer more. A district planner accepts or returns each sheet, and visitors see the accepted places. Any that have since lost their seats are marked as in doubt. A principal can revise an accepted sheet, and discard the revision to get it back. When a lottery is over, a planner closes its year, which keeps the list as a record and starts each school's next sheet with its year groups moved up. NOTES.md has the rules.

## Starting it
    ADMIN_EMAIL=you@example.com ADMIN_PASSWORD=a-long-password stet run --watch

That needs Node 22.15 or later. Open http://127.0.0.1:8081, choose **Staff sign-in**, and then:
1. Under **District**, set the expected departures and name the school year. That's also where it's closed.
2. Under **People**, invite a principal. `stet run` prints the mail. Open its link in a private window to choose their password.
3. Under **Schools**, add a school and give it that principal, who then finds it under **Sheets**.

Nobody can join without an invitation. An admin can demote or disable any other admin.

Planners are trusted, so two accounts are enough to publish a sheet, even if one person has both. A planner can invite a second address of their own as a principal. Someone who typed a sheet's figures can accept them once they're a planner, if another principal handed them in.

## What's proved
`stet prove` proves these for every input, or for every change that the server can make.

**Limits**
- The most that a grade can offer is the smallest spare capacity that its year group meets in that grade or a later one, and never below zero.
- A sheet's figures pass the check exactly when nothing is blank, and no year group that takes new pupils outgrows a room.
- Each grade's verdict, such as "3 too many" or "could offer 4 more", is the true count of pupils without a seat or of seats left over, and a sheet's totals add those up. A grade with no seat to spare "fills" a room only if it proposes places, and otherwise has "no room". If no public places are counted as outdated, each has a seat up to the last grade, by the last accepted figures and by the latest if they're complete. Feeding a school's figures to these, and drawing the answers, are only tested.

**Sheets**

Closing a year is the one exception to who changes a sheet or its public places, and when. What it does is under Years.
- No sheet is handed in, accepted or brought back by a discard unless it has each of its school's grades and passes that check, with the school's own departures or else the district's.
- Only a school's own principals change its figures, hand them in, take them back or discard a revision. Figures don't change while they're with the planner, and no sheet changes while its school is out of the lottery.
- Only a planner or an admin accepts or returns a sheet, and nobody accepts one that they handed in. The only other way to "Accepted" is a discard.
- A sheet is accepted, returned or taken back only if its figures, departures, stage and number of steps are those that the request says were shown, and the places that are published are those. That the page sends what it showed is only tested.
- A sheet that has been returned this year is handed in only if the request says that its screen showed each of this year's returns. That the page counts those truly, shows the reason and keeps the typing, and that a draft is never refused for this, are only tested.
- An up-to-date acceptance of a sound sheet, by a planner who didn't hand it in, is never refused. That other fair requests go through is only tested.
- Each change of stage adds exactly one step to the history, with the right kind, person, time and total, and a return has a reason. So does a close, for every school. No other step is added, and none is changed or removed. The order in which they're shown is only tested.

**Discarding a revision**
- Only a sheet that's "Being revised" is discarded, and it then has exactly the figures and note that were last accepted. Naming the planner who accepted it, and the date, is only tested.
- A revision is discarded only if its figures, note and number of steps are those that the request says were shown. That the page sends what it asked about, lists the saved figures that typing hides, and then drops that typing, is only tested.
- The visitors' list and the closed years are the same after a discard as before, and no mail about a decision is queued. The download is made from that list.
- That a fair discard goes through, and that one can't undo a planner's return of the accepted sheet, are only tested.

**Years**
- Only a planner names or closes a year, and the name is fixed by the first close. Years close one at a time, and only with a name, a school that visitors see, and no sheet in the lottery awaiting review. That a fair close goes through, its refusals' wording, its confirmation's counts and each year's name are only tested.
- A close records exactly the schools, places, doubts and dates that visitors were being sent. Nothing else adds a record, none is ever changed or removed, and a closed year's list is that record, with no schools to come. Its download has the same rows as any other, but that it's given the right record is only tested.
- A close leaves no public places, no due date and no sheet handed in or accepted, and changes no school or departures. So a year's places were all handed in and accepted in that year. That it sends no mail is only tested.
- Each new sheet has just the figures that are carried from the last accepted ones, with the school's grades and departures at the close. It's blank if there are none, or the school is out of the lottery.
- A grade keeps its accepted capacity. Its enrollment is the grade below's, less the departures but never below zero, plus every accepted place, and is blank unless that grade was accepted and is still taught. Showing a sheet as "Not started" and as estimates is only tested.
- A sheet or the district's settings are saved, a sheet is handed in, taken back or decided on, a revision is discarded, or a year is closed, only if the request says that its screen showed the latest close. That the page says so truly, follows a close and keeps old typing out of the new sheet is only tested.

**Schools and people**
- Only a planner changes a school or the district's settings. A school is never deleted, and its grades don't change under a sheet that's handed in or accepted.
- When a school with its own departures changes grades, each step that it gains starts at the district's number, and each that it keeps stays as it was. That an open form follows this is only tested.
- No school is given a name that another has, and that check never refuses a school the name that it has already. Which spellings count as the same is only tested.
- Someone who is made a planner, is disabled or has their invitation withdrawn is left with no school, and taking them off leaves each school's settings and other principals as they were. That they can't be given one afterwards is only tested.

**What others see**
- A school's public places change only when the year closes, or when its sheet is accepted, and then to that sheet's places. The figures that they were accepted on are kept through a revision.
- Visitors are sent each school in the lottery once, with just those places and how many are in doubt, and a count of the schools that have none yet. The download has one row for each of those grades, with both numbers, and no others. Its dates, its order, writing it as CSV and serving it are only tested.
- The places in doubt are exactly the public places that have no seat, by the last accepted figures and today's departures and grades. Where an earlier build kept no accepted figures, they're those of the grades that have gone. Marking them on the page is only tested.
- Only a planner or one of a school's principals can open its sheet and history. The compiler checks that the only other code that can read them is the code that checks these rules or counts the places in doubt.
- A sheet makes no difference to the visitors' list but for the places in doubt, and only its last accepted figures affect those. It makes none to a closed year's.
- What's on a sheet makes no difference to the sheets, overview and refusals that another school's principal gets by reading. The same for the history, and for the replies to other calls, is only tested.

The proofs trust Stet's store and sign-in, and say nothing of a call that panics, which saves nothing. They're about the changes that this build makes, and not about rows that an earlier one saved.

## What's checked as it runs
- Only a planner can set someone else's name. Each change is checked for that before it's saved.

## What's only tested
`stet test --scripts` covers the rest:
- The figures, totals and drawings on each screen.
- That two schools' sheets, histories, warnings, public places, places in doubt, closed years and carried figures agree with a plain model, over generated steps.
- That the warning about public places is given the last accepted figures, with today's departures and grades.
- That a school can't make its history grow without end, by take-backs or by discards, and has its take-backs again in a new year.
- That schools which were saved before there were years still open, and can be carried. src/before_years/ has such a store.
- Who is mailed a decision. Waiting mail is dropped for someone who has left the school, and notes and reasons stay out of it.
- Who may invite people, give roles and see email addresses, and that no route lets one school into another's data.
- People acting at once, lost replies, crashes and restarts, and a search for a request that gets a 500.
- A city of 500 schools, through the built server.

## Finding your way
- share/ has the arithmetic that the page and the server both use. Start at forecast.stet. carrying.stet moves a school's figures into the next year.
- src/ is the server. state.stet, sheet_rules.stet, history_rules.stet and year_rules.stet have the data and its rules, revisions.stet discards a revision, and school_year.stet closes a year. access.stet says who may see what, and doubt.stet works out the one number that visitors get from a sheet. privacy.stet and sheet_proofs.stet hold only proofs.
- site/src/ is the page, with a file for each screen.
- src/city.tests builds a small city. For a picture of it, give `stet eval src/main.stet` the line `city()[0].planner.open_tab("/sheets").screenshot("sheets")`.

Every table is Stet's `data_table`, and the page uses its dialogs, menus, toasts and combobox. Three parts that might fit were left. The years are links and not tabs, since each is a screen with its own address. A sheet has ordinary fields and not `data_table/grid`, which saves cell by cell, where a sheet is one form that's handed in whole and merges two principals' edits. A school's principals are a list under a combobox and not a `MultiSelect`, since each is saved as it's picked and a Backspace shouldn't take away someone's access.

## Putting it online
Stet's pages are experimental.

For a hosting service, run `stet release --verify --target x86_64-linux-gnu` and then `stet deploy docker`, which adds a Dockerfile and out/backup. Ship everything in out/, and give it these settings. `stet doc DEPLOY BACKUPS` has the rest.
- HOST=0.0.0.0 serves other machines, and PORT is 8080 by default. HOSTS lists the names that people call it by, separated by commas, such as notes.example.com or a router's nas.lan or nas.fritz.box. The server refuses any other, apart from an address or a local name such as localhost.
- STET_BEHIND_PROXY=https says that a proxy in front of it handles TLS. With no proxy, as on a local network, set it to `none`. Passwords and cookies then travel unencrypted.
- DATA is the folder that it saves in, which has to be on a disk that lasts. After the first start, set DATA_THERE=1, so that it won't start empty if that disk is missing. Back it up with `out/backup --from FOLDER --to NEW_FOLDER`, and never with cp.
- ADMIN_EMAIL and ADMIN_PASSWORD add an admin. Use an address that's yours, since its mail can reset the password. If no admin can sign in, a new address adds another.
- SMTP is the mail relay's HOST:PORT, and SMTP_LOGIN is user:password@HOST if it needs a login. MAIL_FROM is the sender's address, and SITE_URL is where a mail's links lead.
