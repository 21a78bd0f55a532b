# Reviews

## 2027-01-08, of 903b666

One small bug was found, and no wrong figure.

### What was tried

All of it was on the built site, in Chromium.

- **The figures, proved rules included.** A separate model read each week's downloaded log, and played out plans from README.md's rules. It agreed with the total, links, ranking, ranking's file, lanes' losses, Worth and Link time in 156 views, three in each week. They had drawn spans, hours, services and hidden systems, and up to eight repairs. It also agreed with every row of "All weeks" for two selections.
- **About 1,500 random clicks, drags and keys,** stopping every few steps to compare the page with the model, and with a fresh load of its own address.
- **Edges.** Malformed and huge values in the address, 13 spellings of an interval, a ninth repair, and a replacement in a full plan. Sorting by a plan's column and then removing the plan. Double clicks, keys inside dialogs, Back and Forward, touch, and widths from 320 to 1,440 px.
- **"All weeks" under strain.** It answered within a second of 24 quick changes with eight repairs. With its worker's script missing, it said so, and recovered at the next change.

### Bugs

1. **The moment of failure sticks if a lane closes under the pointer.** This is minor, since the figures are right for the minute that's named.
   - Input: open `?week=4&from=5760&to=7200&at=6665`, which pins Fri 15:05. Click Billing, and point at Fri 04:47 in its Patient index lane. Press Enter, which closes Billing. Move the pointer off to the left, without crossing another chart.
   - Right answer: "Had it failed Fri 15:05", with 1 h 44 min lost for Intensive care. That minute is pinned, and nothing is being pointed at.
   - What it did: it stayed at Fri 04:47, with 14 min lost, even after choosing an hour and a service. "Copy link" gave a link that opens at 15:05, which isn't the view that was showing. With no pin, it sticks in the same way instead of going to the worst minute, and Unpin is disabled. Crossing any lane frees it.

### For the owner to decide

These look deliberate, but each could mislead someone or lose their work.

1. **The transfer log's file leaves out hidden systems, and doesn't say so.** With `?week=4&from=5760&to=7200&service=intensive_care&hide=monitors`, the page rightly says 248 minutes over target. The systems in the file account for 4, and it has the same name as the whole one. Should it name what's left out?
2. **The ranking's file has an `Out of view` line that the ticket didn't ask for.** It keeps each service's Total true when systems are hidden, and this review would keep it. Does it stand?
3. **The ranking's file doesn't say which plan it's for.** For Intensive care on week 4's Friday, `plan=monitors-fiber-12` gives a With plan total of 4, and `plan=monitors-vpn-120` gives 209. The two files have the same name and first line, so a manager can't tell them apart. Should it list the repairs?
4. **A plan can overfill a link and lose nothing by it.** In `?week=4&from=0&to=10080&plan=images-vpn-5.invoices-vpn-5.slides-vpn-5`, the Link times on the VPN add up to 27,179 minutes, in a week of 10,080. The plan wins 489 minutes, and the only caution is the standing note that extra copies slow no other. Should it warn?
5. **A stretch that a filter cuts short isn't marked.** Intensive care was over target from Fri 12:18 to 16:22, for 244 minutes. With `?week=4&from=5760&to=7200&service=intensive_care&hours=12.14`, the table lists two stretches, of 42 and 60 minutes, as if it had recovered at 13:00 and 15:00. Should it mark them?
6. **"Remove all repairs" can't be undone.** One click, on the button beside "Add a repair", drops a plan of eight. It doesn't ask, and Back doesn't bring the plan back. Should it?
7. **A peak that's exactly on target reads "met",** though a failure between two minutes would have lost more. That happens on five of the services' days, such as Surgery's in `?week=34&from=4320&to=5760`. The owner has settled this, and it's listed only to show its size.
