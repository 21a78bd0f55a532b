# Recovery Site Exposure

A replication dashboard for an invented hospital network. Fourteen systems are copied over four links to a recovery site, and seven services rely on them. The page shows how much recent work each service would have lost had the main site failed at any minute of a week, and which systems were responsible when that was over its target. Engineers can then try a plan of repairs, and see what it would have won.

It's written in Stet, whose pages are experimental, and it has only been tried in Chromium. There's no server.

    stet run --watch                  # serves the page, and needs Node 22.15 or later
    stet prove --thorough             # proves the claims
    stet test --thorough --scripts    # runs the tests, some of them in Chromium
    stet release                      # writes the site to site/dist

## Using it

- **Brush** the week's sawtooth by dragging, or click a day or an incident. The services, links, hours, ranking and tables all follow. Drag across a service's lane to zoom further, or press `s` or `e` to start or end the span at the moment of failure.
- **Point** at a lane to see what a failure at that minute would have lost, with the stalest system and when its copy was taken. Click to pin the minute, or press Replay. Unpin lets it go.
- **Click a service** to filter by it, and to see each of its systems and the copies that they sent.
- **Click hours** to count only those. **Untick a link**, or hide a system, to put it out of view.
- The tables list each stretch over target, and the transfer log, which can be downloaded.
- **Download ranking** saves the ranking as a CSV file, split by service.
- **Try a repair** from the Plan panel, or from the wrench in a row of the ranking. The plan's figures appear beside the real ones, in green italics, and its sawtooth is a green outline in each service's lane. There, its missed minutes, and its loss when that's over target, stand out in red with a warning sign, still in italics after "With plan". "All weeks" tries it in every week.
- There are 52 invented weeks. The address holds the week, the filters, the pinned minute and the plan, so a view can be shared. Press `?` for the keys.

Apart from a plan's outline, color on a chart means minutes over target, and says which link the stalest system uses, whether or not the link was at fault. Each service's lane has its own scale.

## Rules that the owner has settled

- **Loss is measured at each whole minute,** since the log's times are no finer. A failure between two minutes could lose up to a minute more.
- **A tied minute goes whole to the system that the service lists first.**
- **A link carries all of its systems' minutes,** even when it wasn't at fault. So an upgrade of the patient index counts against Metro fiber.
- **"Most minutes" in the summary names the service that missed the most minutes in all.** Another may have the longest stretch.
- **The transfer log has the copies that a service would recover to.** The table and the file cover the systems that are in view and that the chosen service, if there is one, relies on. They list a transfer, once, if in some counted minute it was taken, on its way or ending, or was its system's newest fully arrived copy, however long before that it arrived. If no minute is counted, nothing is listed.
- **The transfer log names each system that's out of view, and that it would otherwise cover.** The file has a line for each, straight after the headings and in alphabetical order, as `Bedside monitors,Microwave,,,out of view,,`. Above the table, a note reads "Out of view, and not listed:" and the same names. They aren't in the table's count. If there are none, or no minute is counted, there's no such line or note.
- **A new selection turns either table back to page 1.** Any change of week, span, hours, service or systems in view does that, and keeps the tab, order and rows per page. Pointing, pinning and replay leave the page alone. None of these settings is in the address, so a reload resets them.
- **A pinned minute can be let go by itself.** Unpin, or the key `u`, works whenever a minute is pinned, even one outside the span. It stops any replay, takes the pin out of the address and the copied link, and puts the moment of failure back at the selection's worst. It changes no filter. Another week or "Clear filters" also clears the pin.
- **When no chart is being pointed at, the moment of failure is the one that a copied link opens at.** That's the pinned minute if it's in the span, and otherwise the worst. A lane that closes under the pointer is no longer pointed at, and a drag on it is abandoned.
- **The listed keys work from a closed menu too,** such as the week's, and none of them changes what's chosen in it. The arrow keys still step through it. Typing in a field, or in the form for a repair, sets off no shortcut.
- **The charts, bars, hatching and legend print as they show on screen,** with or without background graphics. A printout is always in light colors, and no chart is split between two sheets.

## The rules of a plan

- **A plan has up to eight repairs.** A repair sends extra copies of one system, over any of the four links, every 5 to 240 whole minutes. A second repair for the same system and link takes the first one's place, even in a full plan. A bad interval or a ninth repair is refused, with the reason.
- **The logged copies stay as they were, and a repair adds to them.** Its first turn is last Sunday at 00:00. It skips a turn while its own previous copy is on its way, which one that ends in that minute isn't, or while an incident stops the system taking copies.
- **An extra copy needs the system's usual crossing time,** with no random variation. The chosen link's incidents and busy hours slow it minute by minute. It fails, on any link, just when it's taken during an incident that spoils the system's copies. It's assumed to slow no other copy.
- **A plan's figures are for the same span, hours and service,** and are labeled as the plan's. They're in the summary, the services' lanes, the ranking and its file, the Plan panel and "All weeks". Everything else shows what happened.
- **A repair's "Worth"** is how many more minutes would be missed without it, keeping the others. Its **"Link time"** is the counted minutes in which one of its copies is on its way.
- **"All weeks" ignores the span,** and keeps to the chosen hours and service. It never shows figures for an earlier plan or selection. Clicking a week opens it whole.
- **A plan isn't a filter.** It outlasts "Clear filters" and a change of week, and a repair of a system that's out of view still works. Changing the plan leaves the pin and the tables' pages alone.
- **The address holds the plan,** as `plan=monitors-fiber-12.index-microwave-20`. That's read from left to right as if it were entered, and whatever is malformed or would be refused is dropped.

These must always hold:

- Adding a repair, unless it replaces one, never raises any service's loss at any minute. The order of a plan's repairs changes no figure.
- No plan changes any figure of what happened.
- The four rules below hold for the plan's figures too.

## The ranking's file

"Download ranking" saves the ranking as it stands, in a file named like `ranking-week-38.csv`. It's disabled if no minute is counted.

    Week 38,Mon 00:00 to Sun 24:00,All hours
    System,Imaging,Minutes,Alone,With plan
    Image archive,268,268,267,140
    Patient index,0,0,0,1
    Total,268,268,,141

- **The first line** has the week, the span as the page words it, and either `All hours` or the chosen ones in rising order, as `Hours 01 02`. If all 24 are chosen one by one, it lists them.
- **The headings** are `System`, each service in the lanes' order or else just the chosen one, `Minutes` and `Alone`. With a plan, `With plan` comes last. The other columns always give what happened.
- **Each row of the ranking has a line,** in the ranking's opening order, however it's been sorted since. Under a service are the minutes of that service that went to that system.
- **Systems that are out of view share one line, `Out of view`,** just before the last. It's there only if they have minutes, with or without the plan, as the note under the ranking is. Its `Alone` is empty. Without this line, hiding a system would lower a service's total, against rule 4 below.
- **The last line, `Total`,** adds up each column, so a manager can read off their service's figure. Its `Alone` is empty, since those don't add up.
- **The file doesn't list the plan's repairs.** The copied link holds them.
- Numbers are plain digits, and zero is `0`. Lines end in CR LF, as in the transfer log's file.

These must always hold:

- A system's Minutes, Alone and With plan are the same in the file as in the ranking, and its services' columns add up to its Minutes.
- Downloading changes nothing on the page or in the address.

## Limits that the owner has settled

- Nothing warns when a plan overfills a link.
- "Remove all repairs" can't be undone.
- A stretch that a filter cuts short isn't marked, nor is a moment of failure in an hour that isn't counted.
- Forced high-contrast colors, and widths under 390 px, aren't supported.

## Its rules, and what's proved

A minute is *counted* if it's in the chosen span and hours. A service *misses* a minute if a failure then would lose more than its target. Every total, stretch and peak below is of counted minutes only.

These four rules are proved for any transfer log, in any order, and any filter. The claims are in site/src/rules.

1. **A copy protects nothing until it has fully arrived.** A system's restore point is when the newest of its arrived copies was taken. One that failed or is still on its way doesn't count, and an old one that arrives late doesn't replace a newer one. (transfers.stet)
2. **A service recovers only to the oldest of its systems' newest copies.** The system with that copy is its stalest, and a tie goes to the one that the service lists first. In an opened service, each system's age is true, and the highest is the service's loss, even if that system is out of view. (exposure.stet)
3. **Each minute over target counts once for each service, and goes to its stalest system.** Every missed minute of the selected services is reported once, with its true loss, and no other minute is. The ranking has just the responsible systems that are in view, with the most minutes first. Its minutes and those out of view add up to the total. (end_to_end.stet, scores.stet, blame.stet, report.stet)
4. **Putting a system out of view never makes a service look safer.** It changes no service's missed minutes or peak, passes no minutes to another system, and lowers no link's or hour's total. The transfer log isn't covered, since it names that system in place of its copies. (report.stet, breakdown.stet)

So are these:

- **"Alone" is the minutes won back by fixing only that system,** so that it never makes any service miss a minute. It says nothing of a partial fix, or of mending a link that other systems share. (repairs.stet)
- **A stretch over target is one service's unbroken run of missed minutes.** Each missed minute is in exactly one. Its peak is its highest loss, and it names just the systems that were stalest in it. It ends where the counted minutes do, so the real trouble may have been longer and worse. (episodes.stet)
- **The worst loss is the one that's largest for its service's target.** Twice a short target is worse than just over a long one. (scores.stet)
- **The transfer log lists just the transfers that the owner's rule above asks for,** each once. For each system that it covers, they give the same restore point as the whole log, at every counted minute. (listing.stet)
- **No system drops out of the transfer log unnamed.** Each transfer that would be listed with everything in view is still listed, or else its system is named as out of view. The names are just those that the owner's rule asks for, each once and in alphabetical order. Writing them into the note and the file is only tested. (listing.stet)

These are proved of a plan, for any log and incidents. The claims are in site/src/plans.

- **A plan never has more than eight repairs, or two for one system and link.** A new repair goes at the end, and a second for the same system and link takes the first one's place. A ninth is refused, and changes nothing. (plan.stet)
- **A repair copies at each of its turns, and at no other time.** It skips a turn only while its previous copy is on its way, or an incident stops the system taking copies. A copy fails just if it's taken while an incident spoils the system's copies. The plan's log has those copies and the logged ones, and no others. (extra_copies.stet)
- **Adding a repair, unless it replaces one, raises no service's loss at any minute.** No plan has a higher loss than what happened, and neither the minutes won nor a repair's Worth can be negative. (guarantees.stet)
- **The order of the repairs changes no service's loss or stalest system,** at any minute. (guarantees.stet)

**How much a plan wins is only tested.** The four rules hold for a plan's log as for any other. But no claim says when an extra copy arrives, so the proofs would still pass if each one crossed at once, even over a cut link.

These are proved of the figures for the ranking's file, for any log and filter, with or without a plan. The claims are in site/src/ranking_file.stet.

- **A service's total is all of its missed minutes, whatever is out of view.** The totals of Minutes and With plan count what's out of view too.
- **Each system that's in view and was responsible has one line,** with the most minutes first. None that's out of view has a line of its own.
- **A system's line has its true Minutes, Alone and With plan.** Under a service are just that service's minutes that went to it, and those add up to its Minutes.
- **Each total is the sum of its column,** counting what's out of view.

Which columns the file has is only tested. So is whether it has a line for `Out of view`, or for a system that's responsible only with the plan.

## Where the proofs stop

The proofs cover working out the figures. They don't cover the code on either side: reading the form and the address, passing the log, filters and plan to the rules, and putting the answers on the page or into a file. So it's only tested that the page and its files show the proved figures.

They take the targets, and which systems each service relies on, from network.stet. They say nothing about a call that panics. Indexes, overflow, and the limits on a span, an hour and a transfer's times are checked at run time wherever the compiler can't prove them.

## What's only tested

Page tests read back the figures, the ranking, the stretches, the charts, the ranking's file, the transfer log's first page, count and note, and its whole file, and compare them with a slow, separate reading of the log in oracle.tests. They also work out the restore points again from the log's file alone. They share the invented log, network.stet and the wording of times with the page.

- dashboard.tests does that in each of the 52 weeks, for a span, hours, a service and hidden systems that are drawn at random, the same ones on each run. It then brings every system into view, and puts them all out of it, and checks that none of a service's figures or charts has changed.
- It does the same in 16 weeks with a drawn plan of one to eight repairs, and once with no minute counted. What happened has to match the log without the plan. The plan's totals, lanes and their warning signs, ranking, Worth and Link time have to match plan_oracle.tests, which plays each repair out a minute at a time. That no plan changes what happened isn't a claim, since dashboard.stet works that out without the plan.
- It also measures the links' and hours' bars in pixels, in eight selections, with no system, some and all out of view.
- views/details.tests takes each kind of step from page 2 of each table, and failure.tests pins a minute in eight ways and unpins it. Both check that turning a page, pinning and unpinning change no missed minute, peak or rank. That isn't a claim, since the rules are given neither the page nor the pin.
- planning.tests, views/plan_panel.tests and views/week_table.tests have the owner's eight cases for plans. The last also compares four of the 52 weeks with the oracle, and changes the plan and the selection, to see that no earlier figure shows.
- views/ranking.tests has the owner's six cases for the ranking's file, and checks that downloading changes nothing on the page or in the address. That isn't a claim, since the download sets no var. views/lanes.tests has the case for a plan's warning signs.
- failure.tests also closes or changes a lane in six ways while it's pointed at or dragged, and then compares the page with its copied link.
- commands.tests presses each key in each of the page's menus, and one key at every stop of Tab. views/summary.tests checks that the summary is whole, for each service, at four widths from 390 px.
- test/print.mjs has Chromium print ten views on Letter paper, with and without background graphics. It reads the PDF back, and checks that each sawtooth, bar, swatch and hatching on the screen is there, whole and uncovered.
- app.tests makes the first comparison after every 15 of 150 random clicks, keys and reloads.

These have tests, and no proof from end to end:

- The sums in the summary, the sawtooths' paths and colors, and the lengths of the bars.
- The order of a stretch's systems, and which comes first when ranks or worst losses tie.
- How many copies are on the way.
- Brushing, keys, pointing, pinning, replay, printing, the tables' pages, the address and the text of both CSV files.
- The invented logs.
- Link time, the exact Worth, the ranking's "With plan" column and the sums in "All weeks". No test makes its workers fail to start.

## Where the brief is silent

- A loss that's exactly on target meets it.
- The address is written at each change, but it can be about a second behind after a long drag or a held key, since browsers limit how often it changes. "Copy link" doesn't wait for it.
- The log opens on the Sunday before the week, with both sites holding the same data.
- A span or a choice of hours limits which minutes are counted. The loss in each is still measured from the whole log, but a stretch over target ends where the counted minutes do. If no minute is counted, the page says so, and doesn't say that targets were met.
- The keys that pin, replay and unpin let a drag go on. Escape and the other shortcuts abandon it.
- A system that's out of view leaves the ranking, the transfer log and an opened service's lanes. It's still named wherever it explains a service's loss.
- The form for a repair starts with the system's own link, and from the Plan panel with the system that's first in the ranking. Choosing another system offers its interval, and keeps the link. An interval is written in digits alone.
- Link time follows the span and the hours, but not the service, since a copy uses its link whoever relies on it.
- A system that's responsible only with the plan comes last in the ranking, with 0 minutes and no bar. An opened service's systems show only what happened.
- "All weeks" shows "…" for every figure until all 52 are worked out. Clicking a week keeps the systems that are out of view. It clears the pin, unless that week is already open.

## The code

In site/src, rules/ has the rules, invented/ makes the logs, plans/ tries repairs on them, charts/ has the geometry, and ranking_file.stet writes the ranking's file. None of those has a var or a view. dashboard.stet, planning.stet, dragging.stet, failure.stet and commands.stet hold the state, and views/ draws it. test/ has the script that prints the built site.

The page uses Stet's look, data_table, icons, tabs, dialog, tooltips, toasts, shortcuts, range_slider and MultiSelect. It leaves out three parts that might have fitted:

- zoomable scales a picture both ways, and a brush has to select time alone.
- tree_view keeps the focus and the clicks for its rows, and these rows hold charts that are dragged.
- panes fill a parent of a set size, and this page scrolls and reflows.
