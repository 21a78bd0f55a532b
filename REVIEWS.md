# Reviews

## 2027-01-08, of 903b666

One small bug was found, and no wrong figure.

### What was tried

All of it was on the built site, in Chromium.

- **The figures, proved rules included.** A separate model read each week's downloaded log, and played out plans from README.md's rules. It agreed with the total, links, ranking, ranking's file, lanes' losses, Worth and Link time in 156 views, three in each week. They had drawn spans, hours, services and hidden systems, and up to eight repairs. It also agreed with every row of "All weeks" for two selections.
- **About 1,500 random clicks, drags and keys,** stopping every few steps to compare the page with the model, and with a fresh load of its own address.
- **Edges.** Malformed and huge values in the address, 13 spellings of an interval, a ninth repair, and a replacement in a full plan. Sorting by a plan's column and then removing the plan. Double clicks, keys inside dialogs, Back and Forward, touch, and widths from 320 to 1,440 px.
- **"All weeks" under strain.** It answered within a second of 24 quick changes with eight repairs. With its worker's script missing, it said so, and recovered at the next change.

### Bugs

1. **The moment of failure sticks if a lane closes under the pointer.** This is minor, since the figures are right for the minute that's named.
   - Input: open `?week=4&from=5760&to=7200&at=6665`, which pins Fri 15:05. Click Billing, and point at Fri 04:47 in its Patient index lane. Press Enter, which closes Billing. Move the pointer off to the left, without crossing another chart.
   - Right answer: "Had it failed Fri 15:05", with 1 h 44 min lost for Intensive care. That minute is pinned, and nothing is being pointed at.
   - What it did: it stayed at Fri 04:47, with 14 min lost, even after choosing an hour and a service. "Copy link" gave a link that opens at 15:05, which isn't the view that was showing. With no pin, it sticks in the same way instead of going to the worst minute, and Unpin is disabled. Crossing any lane frees it.

### For the owner to decide

These look deliberate, but each could mislead someone or lose their work.

1. **The transfer log's file leaves out hidden systems, and doesn't say so.** With `?week=4&from=5760&to=7200&service=intensive_care&hide=monitors`, the page rightly says 248 minutes over target. The systems in the file account for 4, and it has the same name as the whole one. Should it name what's left out?
2. **The ranking's file has an `Out of view` line that the ticket didn't ask for.** It keeps each service's Total true when systems are hidden, and this review would keep it. Does it stand?
3. **The ranking's file doesn't say which plan it's for.** For Intensive care on week 4's Friday, `plan=monitors-fiber-12` gives a With plan total of 4, and `plan=monitors-vpn-120` gives 209. The two files have the same name and first line, so a manager can't tell them apart. Should it list the repairs?
4. **A plan can overfill a link and lose nothing by it.** In `?week=4&from=0&to=10080&plan=images-vpn-5.invoices-vpn-5.slides-vpn-5`, the Link times on the VPN add up to 27,179 minutes, in a week of 10,080. The plan wins 489 minutes, and the only caution is the standing note that extra copies slow no other. Should it warn?
5. **A stretch that a filter cuts short isn't marked.** Intensive care was over target from Fri 12:18 to 16:22, for 244 minutes. With `?week=4&from=5760&to=7200&service=intensive_care&hours=12.14`, the table lists two stretches, of 42 and 60 minutes, as if it had recovered at 13:00 and 15:00. Should it mark them?
6. **"Remove all repairs" can't be undone.** One click, on the button beside "Add a repair", drops a plan of eight. It doesn't ask, and Back doesn't bring the plan back. Should it?
7. **A peak that's exactly on target reads "met",** though a failure between two minutes would have lost more. That happens on five of the services' days, such as Surgery's in `?week=34&from=4320&to=5760`. The owner has settled this, and it's listed only to show its size.

## 2027-01-08, second review, of fcec909

Two small bugs were found, and no wrong figure. The code is the same as in the review above, so its bug and its questions are still open.

### What was tried

This looked where that review didn't, on the built site in Chromium. It didn't work the figures out again.

- **What's painted.** In screenshots of all 52 weeks, whole and zoomed to 30 minutes, the lanes were colored at each stretch in "Missed targets", and nowhere else. That's about 4,300 stretches.
- **Sorting.** Every column of the five tables, both ways and through every page. No row was lost or repeated. In 11 days with tied ranks, the ranking, its file and "Most responsible" agreed.
- **Controls and focus.** Both sliders at their limits, the week menu and the search for systems by keyboard, and keys after the focused button is disabled or removed. Also drags that end outside the window or with a second button, and a replay across a dialog and a new span.
- **A long sitting with eight repairs.** Over 150 changes of week and a whole replay, memory stayed near 43 MB. A new week took about a third of a second, and a step of a drag about a tenth.
- **Other displays.** Print, high contrast, dark mode, and cut or overlapping text in all 52 weeks at eight widths.

### Bugs

1. **After a week is chosen, the key for "Zoom in" changes the week, and other keys do nothing.** This is minor, since the menu names the week that's showing.
   - Input: open the page, click the week menu, and choose week 5. Without clicking anything else, press `w`, `p` and `?`. Wait a second, and press `i`.
   - Right answer: week 5 stays. README.md says to press `?` for the keys, and that list says that `i` zooms in.
   - What it did: the first three did nothing. `i` opened week 6 with the same span, so the minutes over target went from 575 to 241. Another `i` opened week 7. Pointing at a lane doesn't bring the keys back, but clicking one does.
2. **In print, the week's chart is blank just where it's brushed.** The spec doesn't mention printing, and the printed figures are right.
   - Input: open the page, and print it to PDF without background graphics, which is Chromium's default.
   - Right answer: the chart shows Friday's storm, as it does on screen. That's the week's worst loss, in a day with 1,018 minutes over target.
   - What it did: Friday was empty, while the other six days kept their peaks, so it looked the safest day. With the whole week selected, the whole chart was empty. The hours' chart was empty too, and the legend and the other bars were missing their colors. With background graphics on, the charts print properly.

### For the owner to decide

1. **In high-contrast mode, the hours' chart is 24 empty boxes.** With forced colors, 13:00 on the opening Friday has 240 minutes over target, and looks the same as an hour with none. The legend's colors and the links' and ranking's bars go too. A real loss that's over target looks like one that isn't, since only red marks it. Should the page support that mode?
2. **"Longest" in the summary means the most minutes in all.** In `?week=4&from=0&to=10080` it says "Longest: Laboratory", which has 499. But Laboratory's longest stretch is 214 minutes, and "Missed targets" begins with Intensive care's 244. Should it say "Most minutes"?
3. **The moment of failure can be in an hour that isn't counted, and no words say so.** In `?week=4&from=5760&to=7200&hours=3&at=6665`, Intensive care reads "met" and "peak 15 min" beside a red "1 h 44 min lost". Each is true, and only the chart's shading explains it. Should the moment be marked "not counted"?
4. **At 320 px, the summary cuts off its answers.** The opening view has "Bedside moni…" and "Intensive care, Fri 1…", and Surgery's peak runs into its stalest system's name. Both fit at 390 px. Is so narrow a phone meant to work?
