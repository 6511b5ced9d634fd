# Reviews

## 2027-01-08: after minimums (6543f7b)

No bug was found.

### What was tried
- The ticket's cases for minimums. In code: quoting, recording the signatures and asking again, by the month and with an order.
- 8,000 generated shoots and requests through the built command, against a separate month-by-month model. They mixed minimums, orders, ties, free uses, circles of promises, exclusive rights, missing rates and both ends of the calendar. Every printed use and amount, list of signers and exit code agreed.
- Odd amounts and months, nulls, misspelled and repeated fields, and files that were empty, cut short, doubled, deeply nested or not UTF-8. Each was read exactly or refused.
- Names with newlines, escapes and other scripts, and output to a full disk. No name forged a line, and lost output exited with 3.
- Sizes: test/large.py's three quotes took 3, 11 and 1.4 seconds. 1,200 small orders, or 2,000 contributors in a circle of promises, took under a second. The slowest was 36 orders over 250 territories and 20 media for 40 contributors, at 37 seconds and 1.8 GB.

### For the owner to decide
README.md or NOTES.md gives each of the first five as a rule, and each could hurt a user. All start from the example shoot.

1. **A promise brings a colleague's minimum, which the ticket didn't ask for.** Give only "second model" a minimum, of 100, and ask for the UK online in 2027-06. Ada gets 100.00, where the ticket's words give 27.50. She gets it even if Bea has granted that month and is paid 0.00. The line doesn't say whose minimum it is, so it can't be checked against Ada's rate card. This is the open question in NOTES.md.
2. **A promise hides a forgotten rate.** Drop the cover row from "photography", and a UK cover in 2027-06 is refused for the missing rate. Promise Ines Sam's rate too, and she's quoted 120.00 "at Sam's rate" for what was a 1,500.00 cover. Nothing says that her own rate is missing.
3. **A share counts cheap and costly uses alike.** Offer one month of UK cover and online at a photography fee of 1,400. From 2027-06, Ines gets 1,400.00. From 2027-05 she gets 700.00, because she has already granted the online month, whose rate is 45.00.
4. **A promise of a cheaper colleague's rate can cancel a fee.** Make the online rate of "second model" 5, drop its "Web year" fee and Bea's promise, and order that package from 2027-03. Ada gets 480.00 by the month, though her own fee is 400.00 and Bea gets 120.00. The report doesn't say why.
5. **A right that's been granted twice is only reported when you ask for it.** Add the UK online in 2027-04 to Kiru's exclusive agreement, though Ines has granted it to Mode Monthly. The shoot is accepted. A request for that month is refused, with no mention that Mode Monthly holds it too.
6. **The message for a bad minimum doesn't name its table.** A minimum of -1 gives `"minimums.*": can't be negative`, with no line number.

### What's called proved
Each sentence was read against its claims, and none says more than they do. README.md's wording was made plainer, mainly where it seemed to say that a request can't name a group. It now says what a "table" is in code.

## 2027-01-08: a second look (2183991)

No bug was found.

### What was tried
- 2,500 generated shoots and requests, each written five more ways: shuffled, moved along the calendar, split into single uses, with agreements doubled and copied to a rival, and through nested groups. No price, use, signer or conflict changed.
- A contributor, table, group, fee or `exclusive` given twice, some with JSON escapes, and groups that list themselves or take a territory's name. Each was refused, as were odd values for `exclusive` and a package's `months`.
- A byte-order mark, CR LF, UTF-16, a whole shoot inside a title, blank names, and direction overrides and line separators in names. Also links, a slow pipe, swapped arguments and the report piped back in. Each was read exactly or refused.
- A caller added by `stet add`: rights from another shoot's vocabulary, a group slipped into a top-up, signatures recorded one at a time and twice, an earlier copy of a changed shoot, and 200 quotes in tasks. All were answered or refused rightly.
- Other kinds of size. Over 250 territories and 20 media, 10,000 small agreements took 2.6 seconds, and 250 orders or 2,000 nested groups took 0.1. Only unlikely input was slow: 600 people all promised one another's rates took 11 seconds, and every other month of the calendar took 50.

### For the owner to decide
The first four follow from rules in README.md or NOTES.md, and each could hurt a user. The first five start from the example shoot.

1. **Adding to a group widens agreements that are already signed.** Declare Germany, add it to "Europe", and ask for the German cover in 2027-06. Sam's old buyout now counts as granting it, so Sam gets 0.00 in place of 120.00, and isn't asked to sign. Rate tables and agreements share their groups, and README.md doesn't warn of this.
2. **A worldwide exclusive right misses a territory that's left out of "World".** Make Kiru's territories `["World"]`. Declare Germany in no group, with a cover rate of 100 in each table. Its cover in 2027-06 is quoted at 400.00. An agreement has no way to say "every territory".
3. **An exclusive agreement with no uses is accepted.** Empty the `uses` of "Japanese syndication", as in an unfinished entry. The Japanese cover in 2027-08 is quoted at 3,420.00, with no warning.
4. **A package's discount can be renewed a month at a time.** Record "Web year" from 2027-03 as granted by everyone. Europe online in 2028-03 then costs 220.00 by the month, but 169.98 as an order from 2027-04, for the same new rights.
5. **Sorting a file's keys can break it, with a misleading message.** Rename "World" to "All", which is accepted, and then sort the JSON's keys, as some tools do. It exits with 2 and `territory "Europe" hasn't been declared`. Europe is declared, but now comes after the group that lists it.
6. **One scattered right widens all of a contributor's rows.** Ten people over 250 territories and 20 media gave a report of 4 MB. When each had granted 40 quarterly issues in just one territory and medium, it was 43 MB, mostly spaces.
