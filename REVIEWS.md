# Reviews

## 2027-01-08: after minimums (6543f7b)

No bug was found.

### What was tried
- The ticket's cases for minimums. In code: quoting, recording the signatures and asking again, by the month and with an order.
- 8,000 generated shoots and requests through the built command, against a separate month-by-month model. They mixed minimums, orders, ties, free uses, circles of promises, exclusive rights, missing rates and both ends of the calendar. Every printed use and amount, list of signers and exit code agreed.
- Odd amounts and months, nulls, misspelled and repeated fields, and files that were empty, cut short, doubled, deeply nested or not UTF-8. Each was read exactly or refused.
- Names with newlines, escapes and other scripts, and output to a full disk. No name forged a line, and lost output exited with 3.
- Sizes: test/large.py's three quotes took 3, 11 and 1.4 seconds. 1,200 small orders, or 2,000 contributors in a circle of promises, took under a second. The slowest was 36 orders over 250 territories and 20 media for 40 contributors, at 37 seconds and 1.8 GB.

### For the owner to decide
README.md or NOTES.md gives each of the first five as a rule, and each could hurt a user. All start from the example shoot.

1. **A promise brings a colleague's minimum, which the ticket didn't ask for.** Give only "second model" a minimum, of 100, and ask for the UK online in 2027-06. Ada gets 100.00, where the ticket's words give 27.50. She gets it even if Bea has granted that month and is paid 0.00. The line doesn't say whose minimum it is, so it can't be checked against Ada's rate card. This is the open question in NOTES.md.
2. **A promise hides a forgotten rate.** Drop the cover row from "photography", and a UK cover in 2027-06 is refused for the missing rate. Promise Ines Sam's rate too, and she's quoted 120.00 "at Sam's rate" for what was a 1,500.00 cover. Nothing says that her own rate is missing.
3. **A share counts cheap and costly uses alike.** Offer one month of UK cover and online at a photography fee of 1,400. From 2027-06, Ines gets 1,400.00. From 2027-05 she gets 700.00, because she has already granted the online month, whose rate is 45.00.
4. **A promise of a cheaper colleague's rate can cancel a fee.** Make the online rate of "second model" 5, drop its "Web year" fee and Bea's promise, and order that package from 2027-03. Ada gets 480.00 by the month, though her own fee is 400.00 and Bea gets 120.00. The report doesn't say why.
5. **A right that's been granted twice is only reported when you ask for it.** Add the UK online in 2027-04 to Kiru's exclusive agreement, though Ines has granted it to Mode Monthly. The shoot is accepted. A request for that month is refused, with no mention that Mode Monthly holds it too.
6. **The message for a bad minimum doesn't name its table.** A minimum of -1 gives `"minimums.*": can't be negative`, with no line number.

### What's called proved
Each sentence was read against its claims, and none says more than they do. README.md's wording was made plainer, mainly where it seemed to say that a request can't name a group. It now says what a "table" is in code.
