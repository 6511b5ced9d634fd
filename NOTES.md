# Notes

## Open questions for the owner
None.

## Rules that must always hold
1. For each contributor, every use that I ask for or order is held, priced by the month or priced in one share, and only one of those. Nothing else is any of them.
2. I never pay for a right that I already hold, or twice for the same right.
3. A use that conflicts with someone else's exclusive right is refused.
4. Nobody who was promised another contributor's rate gets a lower monthly rate than that contributor, or less than that contributor would get for the same needed uses in that request. A promise never lowers anyone's top-up.
5. Promises never inflate one another: every rate, fee and minimum is in the table of the contributor, or of someone whom their promises lead to.
6. A top-up is exactly its months times their rates, plus its shares, plus what a minimum adds, and the total is exactly the sum of the top-ups.
7. I'm never told that no permission is needed for a use that nobody has granted me.
8. No shoot accepts a rate, a package or an agreement, and no request gets a quote, with a name that the shoot hasn't declared. A group's name never passes for a territory or a medium of its own.
9. The same shoot and request get the same answer, whether they come from files or are built in code.
10. Ordering a package never costs more than asking for the same uses by the month.
11. Nobody is asked to sign for less than their table's minimum, and someone with nothing to sign gets 0.00.
12. Nobody is quoted for a use that has no rate in their own table.
13. No shoot has an exclusive agreement with no uses.
14. The order in which groups are declared never changes whether a shoot is accepted, or any quote.

## Other rules
- A promise runs one way, and only raises a price. For equal terms, each person's agreement names the other.
- A promise binds only the licensee of its agreement. It covers every territory and medium, and outlasts that agreement's months.
- A promise compares rates, even if the other person isn't being paid this time.
- A contributor's minimum is the highest in their own table and those that their promises lead to, even the table of someone who has nothing to sign, or no rate for these uses.
- A minimum of 0 is the same as none. What a minimum adds is no credit toward a later request.
- There's no back pay. A promise never reopens the price of a right that's held.
- A rate is so much a month, for one territory and one medium.
- A request is for non-exclusive use of the whole shoot.
- A use that's both held and someone else's exclusively is refused.
- Neither a promise nor a fee fills a gap in a contributor's own table. A rate of 0 is a rate, and a held use needs none. A gap in a colleague's table is passed over when rates are compared.
- A refusal is of the whole request. It gives an undeclared name, or else the first order that runs past 9999-12 or shares a use with an earlier one, or else lists every exclusive conflict, or else the first missing rate, in the order of the contributors and then of the request. The only other refusal is of a price over 92,233,720,368,547,758.07.
- An exclusive right from any one contributor is enough to bar a use. Your own exclusive rights bar nothing, and count as held.
- A report names someone else's rate only if the contributor's own is lower. A tie between colleagues' fees or minimums goes the same way as one between their rates.
- Names are spelled exactly, including case. An undeclared one is refused even if it would have changed no price. If there are several, the failure gives any one.
- A territory, a medium, a group or a package can't be declared twice, but a licensee can. A shoot declares at least one territory, medium and licensee, and no group, rate, package or use has an empty list of names. If the declarations have several faults, the failure gives any one.
- A declared licensee's request with no uses costs nothing and needs no permission. An agreement that isn't exclusive may have no uses. It grants nothing, but its promises count.
- A use whose rate is 0 still needs permission.
- A package's `fees` may be empty, or name a table that nobody is paid from, but can't be left out. A request with orders still needs its `uses`.
- A package may be longer than the calendar. Only an order for it is refused.
- Two orders can't share a use even if it's held. Uses that happen to match a package get its fee only if it's ordered.
- A share is rounded down before it's compared with the price by the month. An order that a contributor has wholly granted has no share, and needs no permission.
- Months in the past are priced like any others.
- Amounts are in one currency, with two decimal places. Only a share is rounded, so a finer rate or fee is refused.
- A table that gives two different rates for one territory and medium is refused, and so is an unknown or repeated JSON field.
