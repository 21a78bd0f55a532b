# Recovery Site Exposure

An invented hospital network copies fourteen systems over four links to a recovery site, and seven services rely on those systems. This page is for the engineers who need to know when the copies fall behind. It shows how much recent work each service would have lost had the main site failed at any minute of 52 invented weeks, and which systems were responsible when that was over the service's target. You can then try a plan of repairs, and see what it would have won.

The page has no server. It's written in Stet, whose pages are experimental, and it has only been tried in Chromium.

## Getting started

You need Stet, and Node 22.15 or later. Run this in the project's folder, and open the address that it prints.

    stet run --watch

The page opens on Friday of week 4, when a storm slowed the microwave link.

1. **Find who's responsible.** Click "Storm", above the week's chart. The page zooms to Fri 11:00 to 18:00, which has 959 minutes over target. Bedside monitors is first under "Systems responsible", with 244 of them.
2. **Try a repair.** Click the wrench in that row. Choose Metro fiber under "Over the link", leave the interval at 12, and click "Add to the plan". The summary now says that 715 minutes would have been over target, so the plan wins 244.
3. **Click "Download ranking".** You get `ranking-week-4.csv`:

       Week 4,Fri 11:00 to 18:00,All hours
       System,Intensive care,Emergency,Surgery,Pharmacy,Laboratory,Imaging,Billing,Minutes,Alone,With plan
       Bedside monitors,244,0,0,0,0,0,0,244,244,0
       Surgery schedule,0,0,236,0,0,0,0,236,236,236
       Triage board,0,233,0,0,0,0,0,233,233,233
       Lab results,0,0,0,0,214,0,0,214,214,214
       Image archive,0,0,0,0,0,24,0,24,24,24
       Pathology slides,0,0,0,0,7,0,0,7,7,7
       Medication orders,1,0,0,0,0,0,0,1,1,1
       Total,245,233,236,0,221,24,0,959,,715

"Copy link" shares this view, as `/?week=4&from=6420&to=6840&plan=monitors-fiber-12`. Press `?` for help and the list of keys.

## The rules

### Loss and blame

A service *misses* a minute if a failure then would lose more work than its target allows. A loss that's exactly on target meets it. Four rules must always hold, both for what happened and for a plan.

1. **A copy protects nothing until it has fully arrived.** A system's restore point is when the newest of its arrived copies was taken. A failed copy doesn't count, and an old one that arrives late doesn't replace a newer one.
2. **A service recovers only to the oldest of its systems' restore points.** That system is its *stalest*. In a tie, it's the one that the service lists first.
3. **Each missed minute counts once for each service, and goes whole to its stalest system.** That system's link carries the minute too, even if the link wasn't at fault.
4. **Putting a system out of view never makes a service look safer.** It changes no service's missed minutes or peak, passes no minutes to another system, and lowers no link's or hour's total.

Each week's log opens on the Sunday before, with both sites holding the same data. Loss is measured at each whole minute, so a failure between two minutes could lose up to a minute more.

### The selection

- To choose the *span*, drag on the week's chart or on a service's lane, or click a day or an incident. Click hours to count only those.
- A minute is *counted* if it's in the span and the chosen hours. Totals, peaks and stretches cover only counted minutes, though the loss in each is measured from the whole log. If no minute is counted, the page says so, and doesn't say that targets were met.
- Click a service to filter by it, and to open a lane for each of its systems.
- Hide a system, or untick its link, to put it *out of view*. It leaves the ranking, the transfer log and an opened service's lanes, but is still named wherever it explains a loss. A link stays ticked while any of its systems is in view.
- Any change of week, span, hours, service or systems in view turns "Missed targets" and the transfer log back to page 1, and keeps the tab, order and rows per page. Pointing, pinning, replaying and changing the plan turn no page.

### Charts and figures

- Apart from a plan's outline, color on a chart marks missed minutes, and says which link the stalest system uses. Each service's lane has its own scale.
- The summary's worst loss is the one that's largest for its service's target. "Most minutes" names the service that missed the most in all, though another may have the longest stretch.
- "Missed targets" lists each *stretch*, which is one service's unbroken run of missed minutes, with its highest loss and the systems that were stalest in it. A stretch ends where the counted minutes do, so the real trouble may have been longer and worse.

### The moment of failure

- Each lane shows what a failure at one minute would have lost. Point at a lane to preview a minute, and click to pin it. Replay moves the pin across the span.
- When no chart is being pointed at, the moment is the one that a copied link opens at. That's the pinned minute if it's in the span, and otherwise the worst. If no minute is counted, the span's start stands in for the worst.
- A lane that closes under the pointer is no longer pointed at, and a drag on it is abandoned.
- Unpin works whenever a minute is pinned, even one outside the span. It stops any replay, takes the pin out of the address, and goes back to the worst moment. It changes no filter. Opening another week, or clicking "Clear filters", also clears the pin.

### The ranking and its file

The ranking has each responsible system that's in view, with the most minutes first. "Alone" is the minutes won back by fixing only that system, so that it never makes a service miss. It says nothing of a partial fix, or of mending a shared link. A system that's responsible only with the plan comes last, with 0 minutes and no bar.

If the systems that are out of view have any minutes, with or without the plan, a note under the ranking gives them. The file then has a line for them too, called `Out of view`, just before `Total`.

- The file has the ranking's rows and figures, in its opening order, however it has been sorted since. It can't be downloaded while no minute is counted. Downloading changes nothing on the page or in the address.
- Its first line has the week, the span, and either `All hours` or the chosen hours in rising order, as in `Hours 01 02`. If all 24 were chosen one by one, it lists them.
- It has a column for each service in the lanes' order, or just for the chosen one. Those split each line's Minutes, and add up to it. `With plan` is there only with a plan, whose repairs the file doesn't list.
- `Total` adds up each column, including what's out of view. It and `Out of view` leave Alone empty, since those figures don't add up.
- Numbers are plain digits, and zero is `0`. Lines end in CR LF, here and in the transfer log's file.

### The transfer log

The table and its file cover the systems that the chosen service relies on, or all of them if none is chosen. If no minute is counted, they list and name nothing.

- For a system that's in view, they list a transfer once if, in some counted minute, it was taken, on its way or ending, or was the system's newest fully arrived copy. So they have every copy that a service would recover to, however long before the span it arrived.
- Systems that are out of view are named in place of their transfers, in alphabetical order, and aren't in the table's count. A note above the table reads "Out of view, and not listed:" and their names. The file has a line for each, straight after the headings, such as `Bedside monitors,Microwave,,,out of view,,`.
- The file has a name such as `transfers-week-38.csv`, and is the same however the table is sorted.

### Plans

- A plan has up to eight repairs. Each sends extra copies of one system, over any link, every 5 to 240 whole minutes. A second repair for the same system and link takes the first one's place, even in a full plan. A ninth repair, or an interval that's out of range or isn't written in digits, is refused with the reason.
- The form starts with a system's own link and interval. From the Plan panel, that system is the ranking's first, or Patient records if the ranking is empty. Choosing another system offers its interval, and keeps the link.
- A repair adds to the logged copies. Its first turn is last Sunday at 00:00. It skips a turn while an incident stops the system taking copies, or while its own previous copy is on its way. A copy that ends in that minute is no longer on its way.
- An extra copy needs the system's usual crossing time, with no random variation, and the chosen link's incidents and busy hours slow it minute by minute. On any link, it fails just if it's taken during an incident that spoils the system's copies. It's assumed to slow no other copy.
- Adding a repair, unless it replaces one, never raises any service's loss at any minute. The order of the repairs changes no figure, and no plan changes any figure of what happened.
- A plan's figures are for the same span, hours and service, and are labeled and shown in green italics. They're in the summary, the services' lanes, the ranking and its file, the Plan panel and "All weeks". Everything else, including an opened service's systems, shows what happened. In a lane, the plan's sawtooth is a green outline. Its missed minutes, and a loss that's over target, are red and have a warning sign.
- A repair's "Worth" is how many more minutes would be missed without it, keeping the others. Its "Link time" is the counted minutes in which one of its copies is on its way, whichever service is chosen.
- A plan isn't a filter. It outlasts "Clear filters" and a change of week, and a repair of a system that's out of view still works. Changing it leaves the pin alone.
- "All weeks" totals each whole week for the chosen hours and service, whatever the span is. It shows "…" until all 52 are worked out, and never shows figures for an earlier plan or selection. Clicking a week opens it whole, and keeps the other filters.

### The address, the keys and printing

- The address holds the week, the filters, the pin and the plan, but not the tables' settings, so a reload resets those. It can be about a second behind after a long drag or a held key, since browsers limit how often it changes. "Copy link" is never behind.
- A plan is written as `plan=monitors-fiber-12.index-microwave-20`. That's read from left to right as if it were being entered, and whatever is malformed or would be refused is dropped.
- The keys work from a closed menu too, and don't change what's chosen in it, though the arrow keys still do. Typing in a field, or in the form for a repair, sets off no shortcut.
- The keys that pin, replay and unpin let a drag go on. Escape and the other shortcuts abandon it.
- The charts, bars, hatching and legend print as they show on screen, with or without background graphics. A printout is always in light colors, and no chart is split between two sheets.

### Limits

- Nothing warns when a plan overfills a link.
- "Remove all repairs" can't be undone.
- A stretch that a filter cuts short isn't marked, nor is a moment of failure in an hour that isn't counted.
- Forced high-contrast colors, and widths under 390 px, aren't supported.

## What's proved

These hold for any transfer log, in any order, and for any selection.

- The four rules of loss and blame hold. The selected services' minutes add up to the total, and so do the ranking's with those out of view. In an opened service, each system's age is true, and the highest is the service's loss.
- The worst loss is the largest for its target, and "Alone" is just what fixing that system would win back.
- Each missed minute is in exactly one stretch, which has its true length, peak and systems.
- Each responsible system that's in view has one row in the ranking, with its true figures, and the most minutes come first. Minutes out of view are given just when there are some.
- The figures for the ranking's file are those same ones. Each cell is that system's minutes for that service, the cells and columns add up, and a service's total is all of its missed minutes.
- The transfer log lists and names just what its rules ask for. For each system that it lists, it gives the same restore point as the whole log at every counted minute. No transfer drops out of it unless its system is named.
- A plan never has a ninth repair, or two for one system and link. A repair is added at the end, takes another's place, or is refused because the plan is full.
- A repair's copies are taken, skipped and spoiled just as its rules say, and the plan's log has those copies and the logged ones alone.
- A plan with one more repair has no higher loss at any minute, and neither the minutes won nor a Worth can be negative. The order of the repairs changes no loss and no stalest system.

The proofs take the targets, and the systems that each service relies on, from site/src/rules/network.stet. They say nothing about a call that panics. Indexes, overflow and the limits on times are checked at run time wherever the compiler can't prove them.

## What's only tested

- **The proofs cover working out the figures, and not showing them.** Reading the form and the address, passing the selection and the plan to the rules, and writing the answers on the page and into both files are only tested. That includes which columns the ranking's file has, and that no plan changes what happened.
- **No claim says when an extra copy arrives,** so how much a plan wins is only tested. So are the exact Worth, Link time and the sums in "All weeks".
- The summary's sums, the charts and bars, the count of copies on the way, the order of a stretch's systems, and ties between ranks or worst losses are only tested.
- So are the invented logs, the pointer, the keys, pinning, replay and the tables' pages. Printing is tested on Letter paper alone, and no test makes the workers for "All weeks" fail to start.

The main tests open a random selection in each of the 52 weeks, and a random plan in 16 of them. They read back the figures, charts and files, and compare them with a slow, separate reading of the log. That shares only the invented log, the network and the wording of times with the page.

## Working on it

    stet prove --thorough             # proves the claims
    stet test --thorough --scripts    # runs the tests, some of them in Chromium
    stet release                      # writes the site to site/dist

The code is in site/src, and each file's tests are beside it. test/ has the script that prints the built site.

| Where | What it has |
|-|-|
| rules/, ranking/, plans/ | These work out the figures, and have the claims. |
| invented/, charts/, files/ | These make the logs, the charts' geometry and the two CSV files. |
| dashboard.stet, failure.stet, planning.stet | These hold the selection, the moment of failure and the plan. |
| address.stet, commands.stet, pointer.stet | These handle the address, the keys and the pointer. |
| views/ | This draws the page. |
| testing/ | This has the tests' helpers, and the slow models that they compare the page with. |

The page uses Stet's look, data_table, icons, tabs, dialog, tooltips, toasts, shortcuts, range_slider and MultiSelect. It leaves out three parts that might have fitted:

- zoomable scales a picture both ways, and a brush has to select time alone.
- tree_view keeps the focus and the clicks for its rows, and these rows hold charts that are dragged.
- panes fill a parent of a set size, and this page scrolls and reflows.
