# Places for the Lottery

This web app collects the new places that schools can offer in a citywide lottery, and checks that those children will still fit as they move up.

Each principal hands in a sheet with every grade's enrollment, room capacity and proposed new places. As they type, the app shows where a year group would outgrow a later room, and where the school could offer more. A district planner then accepts or returns the sheet, and visitors see the accepted places.

A principal can revise an accepted sheet, or discard that revision, and visitors keep seeing the accepted places meanwhile. If one of those has since lost its seat, it's marked as in doubt. When the lottery is over, a planner closes its year, which keeps the list as a record and starts each school's next sheet. NOTES.md has the rules in full.

## From a blank sheet to the visitors' list
You need Stet, and Node 22.15 or later. Start the app in this folder, where it saves everything in data/.

    ADMIN_EMAIL=you@example.com ADMIN_PASSWORD=a-long-password stet run

1. Open http://127.0.0.1:8080, choose **Staff sign-in**, and give that address and password. You're the admin, who is also a planner.
2. Under **District**, enter 4 as the departures for K → 1 and for 1 → 2, and press **Save**. Then enter 2027 as the first calendar year, and press **Name the year**.
3. Under **People**, press **Invite someone**, and invite Ann as a principal at ann@example.com. Her mail is printed in your terminal.
4. Under **Schools**, press **Add a school**, and add Alder in Northside, with Grade 2 as its last grade. On the screen that opens, add Ann as its principal.
5. Open the link from Ann's mail in a private window, choose her password, and sign in as her. Open **Alder**, and type these figures. The last column appears by itself.

   | Grade | Enrolled | Room capacity | New places | Check |
   |-|-|-|-|-|
   | Kindergarten | 2 | 30 | 28 | 2 too many for Grade 2 |
   | Grade 1 | 20 | 28 | 8 | Fills Grade 1 |
   | Grade 2 | 21 | 26 | 3 | Could offer 2 more |

6. Kindergarten has room for 28 new pupils, but Grade 2 will only seat 26 of them. So change the 28 new places to 26, and press **Hand in**.
7. In your own window, open **Alder** under **Sheets**. Press **Accept**, and then **Accept and publish**.
8. Anyone who opens http://127.0.0.1:8080 now sees "37 places at 1 school".

## Its limits
- Nobody can join without an invitation. An admin can demote or disable any other admin.
- Planners are trusted, so two accounts are enough to publish a sheet, even if one person has both. A planner can invite a second address of their own as a principal. Someone who typed a sheet's figures can accept them once they're a planner, if another principal handed them in.
- A discard may follow the return of a revision, whatever the reason given, and no planner is told.
- Typing outlives a discard whose answer never reaches the page.
- To change the grades of an accepted school that's out of the lottery, a planner has to put it back, which shows its places again.
- If someone changes a number and then puts it back, another person's typing can replace it with no question, on a sheet as with departures. A question about departures that's already showing goes stale, and its "Use theirs" leaves the typed number.
- A long verdict is cut off on a screen narrower than about 350 px.

## What's proved
`stet prove` proves the rules below for every input, or for every change that the server can make. Three things apply to all of them.
- They're about the server, and the arithmetic that the page shares with it. A screen sends what it showed with each request, and "shown" below means what the request says.
- They say what can't happen. They don't promise that a fair request goes through, except where one says so.
- They trust Stet's store and sign-in. They say nothing of a call that panics, which saves nothing, or of data that an earlier build saved.

**What a grade can offer**
- The most that a grade can offer is the smallest spare capacity that its year group meets in that grade or a later one, and never below zero.
- A sheet's figures pass the check exactly when nothing is blank, and no year group that takes new pupils outgrows a room.
- Each grade's verdict is a true count, and a sheet's totals add them up. "3 too many" counts the new pupils who'd have no seat, and "Could offer 4 more" the seats left over. "Fills" is said only of a grade that proposes places, and "No room" only of one that proposes none.
- If staff get no warning about a school's public places, each has a seat up to the last grade. That goes by the last accepted figures, and also by the latest if they have every enrollment and capacity.

**Sheets**

A close also changes every sheet, and is the one exception to who may do so, and when. Its rules are under Years.
- A sheet is handed in, accepted or brought back by a discard only if it has each of its school's grades and passes the check. That uses the departures of that moment, which are the school's own or else the district's. Later departures can still put it over its limit.
- Only a school's own principals change its figures, hand them in, take them back or discard a revision.
- Figures don't change while they're with the planner, and no sheet changes while its school is out of the lottery.
- Only a planner or an admin accepts or returns a sheet, and nobody accepts one that they handed in. The only other way to "Accepted" is a discard.
- A sheet is accepted, returned or taken back only if its figures, departures and history are as they were shown. The places that are published are the ones that were shown.
- A sheet that isn't "Accepted" is opened with exactly the last accepted figures of the grades that its school still has, or with none if none are kept. An accepted one has only its own.
- A planner with an up-to-date screen is never refused when they accept a handed-in sheet within these rules.
- A sheet that was returned this year is handed in only from a screen that has shown each of those returns.
- Each hand-in, take-back, return, acceptance, start of a revision and discard adds one step to the history, as a close does for every school. The step has the right kind, person, time and total, and a return has a reason. No other step is added, and none is changed or removed.

**Discarding a revision**
- Only a sheet that's "Being revised" is discarded, and it then has exactly the figures and note that were last accepted.
- A revision is discarded only if its saved figures, note and history are as they were shown.
- A discard leaves the visitors' list and the closed years as they were, and sends no mail about a decision.

**Years**
- Only a planner names or closes a year, and the first close fixes the name.
- Years close one at a time. A year closes only if it has a name, visitors see a school, and no sheet in the lottery is awaiting review.
- A year closes only if its planner was shown how many public places their overview warns have no room, and at how many schools, as they stand at the close.
- A close records exactly the schools, places, doubts and dates that visitors were being sent, and the closed year's list is that record. Nothing else adds a record, and none is changed or removed.
- A close leaves no public places, no due date and no sheet handed in or accepted. So a year's places were all handed in and accepted in that year. It changes no school or departures.
- Each new sheet has only figures that are carried from the last accepted ones, by the school's grades and departures at the close. It's blank if none were accepted, or the school is out of the lottery.
- A grade keeps its accepted capacity. Its enrollment is that of the grade below, less the departures but never below zero, plus that grade's accepted places. It's blank unless the grade below was accepted and is still taught.
- A screen that hasn't shown the latest close can't change a sheet, decide on one, save the district's settings or close a year.

**Schools and people**
- Only a planner changes a school or the district's settings. A school is never deleted, and its grades don't change while its sheet is handed in or accepted.
- When a school with its own departures gains a step from one grade to the next, that starts at the district's number. The steps that it keeps stay as they were.
- No school is given a name that another has, and none is refused the name that it has already.
- Someone who is made a planner, is disabled or has their invitation withdrawn is taken off every school. Those schools keep their settings and other principals.

**What others see**
- A school's public places change only at a close, or when its sheet is accepted, and then to that sheet's places. The figures that they were accepted on are kept through a revision.
- Visitors are sent each school in the lottery that has public places, once, with those places and how many are in doubt. They're also sent a count of the schools that have none yet.
- The places in doubt are exactly the public places that have no seat, by the last accepted figures and today's departures and grades. Where an earlier build kept no accepted figures, they're the places of the grades that have gone.
- A download has one row for each grade on its list, with both numbers, and no others.
- Only a planner or one of a school's principals can open its sheet and history. The only other code that can read them checks these rules or counts the places in doubt.
- Until it's accepted, nothing on a sheet affects the visitors' list. Its accepted enrollments and capacities affect only the places in doubt. No sheet affects a closed year's list.
- Nothing on a sheet affects what another school's principal gets when they open a sheet or the overview, even a refusal.

## What's checked as it runs
Only a planner can set someone else's name. That isn't proved, but each change is checked for it before it's saved.

## What's only tested
`stet test --scripts` checks the rest on examples and generated steps.

**The page**
- Each screen draws the right figures, totals and charts, and tells the server truly what it showed. The example above works as written.
- Unsaved typing is kept through a refusal or an ended session, dropped by a discard, and kept out of a new year's sheet. The question before a discard lists the saved figures that typing hides.
- Two planners' changes to different steps of the departures are both kept, and they're asked about the same step. The number that a save replaces was on that planner's screen.
- A search or a choice of neighborhood lists just the schools that match, for visitors and planners.

**Sheets**
- Fair requests go through, and two schools' sheets, histories, warnings, last accepted figures, public places, places in doubt, closed years and carried figures agree with a plain model.
- The verdicts, totals and warning are given the right school's figures and departures. For the warning, those include the last accepted figures, with today's departures and grades.
- A save keeps what was typed, and doesn't undo another principal's. A draft can be saved from a screen that has missed a return.
- A discard can't undo a planner's return of the accepted sheet, and the sheet still names who accepted it afterwards.
- A history is listed in order. A school can't make it grow without end, by take-backs or by discards, and has its take-backs again in a new year.

**Years and downloads**
- Each year after the first gets the next name, and a close sends no mail. Its confirmation counts the schools that have no accepted places, and those with a sheet to be dropped.
- A download is given the right year's list, has its dates and order right, and is written as CSV.
- Schools that were saved before there were years still open, and can be carried. src/before_years/ has such a store.

**Schools and people**
- Names that differ only in capitals, spacing or invisible characters count as the same.
- A planner or a disabled person can't be given a school.
- Only staff invite people and see email addresses, only an admin gives roles, and a direct call to join is refused.
- No route lets one school into another's data. A principal learns nothing of another school's history, and nothing of its sheet from the requests that the proofs leave out.
- A decision is mailed to the school's principals and nobody else, without its note or reason. Waiting mail is dropped for someone who has left the school.

**The server**
- It copes with people acting at once, lost replies, crashes and restarts, and a search finds no request that gets a 500.
- The built server runs a city of 500 schools.

## Finding your way
- share/ has the arithmetic that the page and the server both use. Start at forecast.stet. verdict.stet judges a grade's places, carrying.stet moves a school's figures into the next year, and names.stet says which spellings count as the same.
- src/ is the server.
  - state.stet has the data. Its rules are there and in school_rules.stet, year_rules.stet, sheet_rules.stet and history_rules.stet.
  - access.stet says who may see and do what.
  - sheets.stet saves a sheet, decisions.stet accepts, returns or takes one back, revisions.stet discards a revision, and school_year.stet closes a year. returns.stet refuses a hand-in that has missed a return, and history_limits.stet limits take-backs and discards.
  - places.stet makes the visitors' list, and doubt.stet works out the one number that they get from a sheet.
  - privacy.stet, sheet_proofs.stet and year_proofs.stet hold only proofs.
- site/src/ is the page, with a file for each screen. `stet run --watch` serves it at http://127.0.0.1:8081, and shows each edit as you save it.
- src/testing/ sets up the tests' people and schools, and share/samples.tests has their figures.
- src/city.tests builds a small city. For a picture of it, give `stet eval src/main.stet` the line `city()[0].planner.open_tab("/sheets").screenshot("sheets")`.

Every table is Stet's `data_table`, and the page uses its dialogs, menus, toasts and combobox. Three parts that might fit were left. The years are links and not tabs, since each is a screen with its own address. A sheet has ordinary fields and not `data_table/grid`, which saves cell by cell, where a sheet is one form that's handed in whole and merges two principals' edits. A school's principals are a list under a combobox and not a `MultiSelect`, since each is saved as it's picked and a Backspace shouldn't take away someone's access.

## Putting it online
Stet's pages are experimental.

For a hosting service, run `stet release --verify --target x86_64-linux-gnu` and then `stet deploy docker`, which adds a Dockerfile and out/backup. Ship everything in out/, and give it these settings. `stet doc DEPLOY BACKUPS` has the rest.
- HOST=0.0.0.0 serves other machines, and PORT is 8080 by default. HOSTS lists the names that people call it by, separated by commas, such as notes.example.com or a router's nas.lan or nas.fritz.box. The server refuses any other, apart from an address or a local name such as localhost.
- STET_BEHIND_PROXY=https says that a proxy in front of it handles TLS. With no proxy, as on a local network, set it to `none`. Passwords and cookies then travel unencrypted.
- DATA is the folder that it saves in, which has to be on a disk that lasts. After the first start, set DATA_THERE=1, so that it won't start empty if that disk is missing. Back it up with `out/backup --from FOLDER --to NEW_FOLDER`, and never with cp.
- ADMIN_EMAIL and ADMIN_PASSWORD add an admin. Use an address that's yours, since its mail can reset the password. If no admin can sign in, a new address adds another.
- SMTP is the mail relay's HOST:PORT, and SMTP_LOGIN is user:password@HOST if it needs a login. MAIL_FROM is the sender's address, and SITE_URL is where a mail's links lead.
