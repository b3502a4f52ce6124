# Places for the Lottery

Before a citywide school lottery, each principal hands in a sheet with every grade's enrollment, room capacity and proposed new places. As they type, the app moves each year group up through the later grades, and shows where it would outgrow its rooms and where the school could offer more. A district planner accepts or returns each sheet, and visitors see the accepted places. Any that have since lost their seats are marked as in doubt. A principal can revise an accepted sheet, with the last accepted figures beside it, and discard the revision to get it back. When a lottery is over, a planner closes its year, which keeps the list as a record and starts each school's next sheet with its year groups moved up. NOTES.md has the rules.

## Starting it
    ADMIN_EMAIL=you@example.com ADMIN_PASSWORD=a-long-password stet run --watch

That needs Node 22.15 or later. Open http://127.0.0.1:8081, choose **Staff sign-in**, and then:
1. Under **District**, set the expected departures and name the school year. That's also where it's closed.
2. Under **People**, invite a principal. `stet run` prints the mail. Open its link in a private window to choose their password.
3. Under **Schools**, add a school and give it that principal, who then finds it under **Sheets**.

## Its limits
- Nobody can join without an invitation. An admin can demote or disable any other admin.
- Planners are trusted, so two accounts are enough to publish a sheet, even if one person has both. A planner can invite a second address of their own as a principal. Someone who typed a sheet's figures can accept them once they're a planner, if another principal handed them in.
- A discard may follow the return of a revision, whatever the reason given, and no planner is told.
- Typing outlives a discard whose answer never reaches the page.
- To change the grades of an accepted school that's out of the lottery, a planner has to put it back, which shows its places again.
- If someone changes a number and then puts it back, another person's typing can replace it with no question, on a sheet as with departures. A question about departures that's already showing goes stale, and its "Use theirs" leaves the typed number.
- A long verdict is cut off on a screen narrower than about 350 px.

## What's proved
`stet prove` proves the rules below for every input, or for every change that the server can make. They share these gaps:
- **The page is only tested.** A screen sends what it showed with each request, and "shown" below means what the request says. That the page says so truly, and draws the right figures, isn't proved.
- **Most rules say what can't happen.** That a fair request goes through is only tested, except where a rule says otherwise.
- **The proofs trust Stet's store and sign-in.** They say nothing of a call that panics, which saves nothing, or of data that an earlier build saved.

**Limits**
- The most that a grade can offer is the smallest spare capacity that its year group meets in that grade or a later one, and never below zero.
- A sheet's figures pass the check exactly when nothing is blank, and no year group that takes new pupils outgrows a room.
- Each grade's verdict is a true count, and a sheet's totals add them up. "3 too many" counts the new pupils who'd have no seat, and "Could offer 4 more" the seats left over. "Fills" is said only of a grade that proposes places, and "No room" only of one that proposes none.
- If staff get no warning about a school's public places, each has a seat up to the last grade. That goes by the last accepted figures, and also by the latest if they have every enrollment and capacity.
- That the verdicts, totals and warning are given the right school's figures and departures is only tested.

**Sheets**

A close also changes every sheet, and is the one exception to who may do so, and when. It's under Years.
- A sheet is handed in, accepted or brought back by a discard only if it has each of its school's grades and passes the check. That uses the departures of that moment, which are the school's own or else the district's. Later departures can still put it over its limit.
- Only a school's own principals change its figures, hand them in, take them back or discard a revision. That a save keeps what was typed, and doesn't undo another principal's, is only tested.
- Figures don't change while they're with the planner, and no sheet changes while its school is out of the lottery.
- Only a planner or an admin accepts or returns a sheet, and nobody accepts one that they handed in. The only other way to "Accepted" is a discard.
- A sheet is accepted, returned or taken back only if its figures, departures and history are as they were shown. The places that are published are the ones that were shown.
- A sheet that isn't "Accepted" is opened with exactly the last accepted figures of the grades that its school still has, or with none if none are kept. An accepted one has only its own.
- A planner with an up-to-date screen is never refused when they accept a handed-in sheet within these rules.
- A sheet that was returned this year is handed in only from a screen that has shown each of those returns.
- Each hand-in, take-back, return, acceptance, start of a revision and discard adds one step to the history, as a close does for every school. The step has the right kind, person, time and total, and a return has a reason. No other step is added, and none is changed or removed. The order in which they're listed is only tested.

**Discarding a revision**
- Only a sheet that's "Being revised" is discarded, and it then has exactly the figures and note that were last accepted.
- A revision is discarded only if its saved figures, note and history are as they were shown.
- A discard leaves the visitors' list and the closed years as they were, and sends no mail about a decision.
- That a discard can't undo a planner's return of the accepted sheet is only tested.

**Years**
- Only a planner names or closes a year, and the first close fixes the name. Naming each later year is only tested.
- Years close one at a time. A year closes only if it has a name, visitors see a school, and no sheet in the lottery is awaiting review.
- A year closes only if its planner was shown how many public places their overview warns have no room, and at how many schools, as they stand at the close. The confirmation's other counts are only tested.
- A close records exactly the schools, places, doubts and dates that visitors were being sent, and the closed year's list is that record. Nothing else adds a record, and none is changed or removed.
- A close leaves no public places, no due date and no sheet handed in or accepted. So a year's places were all handed in and accepted in that year. It changes no school or departures. That it sends no mail is only tested.
- Each new sheet has only figures that are carried from the last accepted ones, by the school's grades and departures at the close. It's blank if none were accepted, or the school is out of the lottery.
- A grade keeps its accepted capacity. Its enrollment is that of the grade below, less the departures but never below zero, plus that grade's accepted places. It's blank unless the grade below was accepted and is still taught.
- A screen that hasn't shown the latest close can't change a sheet, decide on one, save the district's settings or close a year.

**Schools and people**
- Only a planner changes a school or the district's settings. A school is never deleted, and its grades don't change while its sheet is handed in or accepted.
- When a school with its own departures gains a step from one grade to the next, that starts at the district's number. The steps that it keeps stay as they were.
- No school is given a name that another has, and none is refused the name that it has already. Which spellings count as the same is only tested.
- Someone who is made a planner, is disabled or has their invitation withdrawn is taken off every school. Those schools keep their settings and other principals. That they can't be given a school afterwards is only tested.

**What others see**
- A school's public places change only at a close, or when its sheet is accepted, and then to that sheet's places. The figures that they were accepted on are kept through a revision.
- Visitors are sent each school in the lottery that has public places, once, with those places and how many are in doubt. They're also sent a count of the schools that have none yet.
- The places in doubt are exactly the public places that have no seat, by the last accepted figures and today's departures and grades. Where an earlier build kept no accepted figures, they're the places of the grades that have gone.
- A download has one row for each grade on its list, with both numbers, and no others. Giving it the right year's list, its dates and order, and writing it as CSV are only tested.
- Only a planner or one of a school's principals can open its sheet and history. The only other code that can read them checks these rules or counts the places in doubt.
- Until it's accepted, nothing on a sheet affects the visitors' list. Its accepted enrollments and capacities affect only the places in doubt. No sheet affects a closed year's list.
- Nothing on a sheet affects what another school's principal gets when they open a sheet or the overview, even a refusal. That its history doesn't either, and that their other requests give nothing away, is only tested.

## What's checked as it runs
- Only a planner can set someone else's name. Each change is checked for that before it's saved.

## What's only tested
`stet test --scripts` covers the rest:
- The figures, totals and drawings on each screen.
- That unsaved typing is kept through a refusal, dropped by a discard, and kept out of a new year's sheet, and that the question before a discard lists the saved figures that typing hides.
- That two planners' changes to different steps of the departures are both kept, that they're asked about the same step, and that the number which a save replaces was on that planner's screen. That's over drawn moves too.
- That a search or a choice of neighborhood lists just the schools that match, for visitors and planners.
- That a sheet still names who accepted it after a discard, and that a draft can be saved from a screen that has missed a return.
- That two schools' sheets, histories, warnings, last accepted figures, public places, places in doubt, closed years and carried figures agree with a plain model, over generated steps.
- That the warning about public places is given the last accepted figures, with today's departures and grades.
- That a school can't make its history grow without end, by take-backs or by discards, and has its take-backs again in a new year.
- That schools which were saved before there were years still open, and can be carried. src/before_years/ has such a store.
- Who is mailed a decision. Waiting mail is dropped for someone who has left the school, and notes and reasons stay out of it.
- Who may invite people, give roles and see email addresses, and that no route lets one school into another's data.
- People acting at once, lost replies, crashes and restarts, and a search for a request that gets a 500.
- A city of 500 schools, through the built server.

## Finding your way
- share/ has the arithmetic that the page and the server both use. Start at forecast.stet. carrying.stet moves a school's figures into the next year, and names.stet says which spellings count as the same.
- src/ is the server. state.stet, sheet_rules.stet, history_rules.stet and year_rules.stet have the data and its rules, revisions.stet discards a revision, and school_year.stet closes a year. access.stet says who may see what, and doubt.stet works out the one number that visitors get from a sheet. privacy.stet and sheet_proofs.stet hold only proofs.
- site/src/ is the page, with a file for each screen.
- src/city.tests builds a small city. For a picture of it, give `stet eval src/main.stet` the line `city()[0].planner.open_tab("/sheets").screenshot("sheets")`.

Every table is Stet's `data_table`, and the page uses its dialogs, menus, toasts and combobox. Three parts that might fit were left. The years are links and not tabs, since each is a screen with its own address. A sheet has ordinary fields and not `data_table/grid`, which saves cell by cell, where a sheet is one form that's handed in whole and merges two principals' edits. A school's principals are a list under a combobox and not a `MultiSelect`, since each is saved as it's picked and a Backspace shouldn't take away someone's access.

## Putting it online
Stet's pages are experimental.

For a hosting service, run `stet release --verify --target x86_64-linux-gnu` and then `stet deploy docker`, which adds a Dockerfile and out/backup. Ship everything in out/, and give it these settings. `stet doc DEPLOY BACKUPS` has the rest.
- HOST=0.0.0.0 serves other machines, and PORT is 8080 by default. HOSTS lists the names that people call it by, separated by commas, such as notes.example.com or a router's nas.lan or nas.fritz.box. The server refuses any other, apart from an address or a local name such as localhost.
- STET_BEHIND_PROXY=https says that a proxy in front of it handles TLS. With no proxy, as on a local network, set it to `none`. Passwords and cookies then travel unencrypted.
- DATA is the folder that it saves in, which has to be on a disk that lasts. After the first start, set DATA_THERE=1, so that it won't start empty if that disk is missing. Back it up with `out/backup --from FOLDER --to NEW_FOLDER`, and never with cp.
- ADMIN_EMAIL and ADMIN_PASSWORD add an admin. Use an address that's yours, since its mail can reset the password. If no admin can sign in, a new address adds another.
- SMTP is the mail relay's HOST:PORT, and SMTP_LOGIN is user:password@HOST if it needs a login. MAIL_FROM is the sender's address, and SITE_URL is where a mail's links lead.
