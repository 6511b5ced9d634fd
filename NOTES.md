# Notes

## Rules that must always hold
1. For each contributor, every use that I ask for or order is held, priced by the month or priced in one share, and only one of those. Nothing else is any of them. So I never pay for a right that I already hold, or twice for the same right.
2. A use that conflicts with someone else's exclusive right is refused, even if I hold it too.
3. Nobody who was promised another contributor's rate gets a lower monthly rate than that contributor, or less than that contributor would get for the same needed uses in that request. A promise never lowers anyone's top-up.
4. Promises never inflate one another: every rate, fee and minimum is in the table of the contributor, or of someone whom their promises lead to.
5. A top-up is exactly its months times their rates, plus its shares, plus what a minimum adds, and the total is exactly the sum of the top-ups.
6. I'm never told that no permission is needed for a use that nobody has granted me, even a free one.
7. No shoot accepts a rate, a package or an agreement, and no request gets a quote, with a name that the shoot hasn't declared, even if it would change no price. A group's name never passes for a territory or a medium of its own.
8. The same shoot and request get the same answer, whether they come from files or are built in code.
9. Ordering a package never costs more than asking for the same uses by the month.
10. Nobody is asked to sign for less than their table's minimum, and someone with nothing to sign gets 0.00.
11. Nobody is quoted for a use that has no rate in their own table. Neither a promise nor a fee fills the gap. A rate of 0 is a rate, and a held use needs none.
12. No shoot has an exclusive agreement with no uses.
13. The order in which groups are declared never changes whether a shoot is accepted, or any quote.

## Other rules

### Promises and minimums
- A colleague's rate and minimum count even if that colleague has nothing to sign. A gap in their table is passed over when rates are compared, and their minimum still counts.
- There's no back pay. A promise never reopens the price of a right that's held.
- A report names someone else's rate only if the contributor's own is lower. A tie between colleagues' fees or minimums goes the same way as one between their rates.
- A minimum of 0 is the same as none. What a minimum adds is no credit toward a later request.

### Requests and refusals
- A request is for non-exclusive use of the whole shoot.
- Months in the past are priced like any others.
- A declared licensee's request with no uses costs nothing and needs no permission.
- An exclusive right from any one contributor is enough to bar a use. Your own exclusive rights bar nothing, and count as held.
- A refusal is of the whole request. Of several bad orders, it gives the first. Of several missing rates, it gives the first in the order of the contributors, and then of the request.

### Packages
- A package's `fees` may be empty, or name a table that nobody is paid from, but can't be left out. A request with orders still needs its `uses`.
- A package may be longer than the calendar. Only an order for it is refused.
- Two orders can't share a use even if it's held.
- Uses that happen to match a package get its fee only if it's ordered.
- An order that a contributor has wholly granted has no share, and needs no permission.

### What a shoot may contain
- Case matters in a name. If several names are undeclared, or the declarations have several faults, the failure gives any one.
- A licensee may be declared twice.
- No list of territories or media may be empty.
- An agreement that isn't exclusive may have no uses. It grants nothing, but its promises count.
- Amounts are in one currency, with two decimal places. Only a share is rounded, so a finer rate or fee is refused.
- A table that gives two different rates for one territory and medium is refused, and so is an unknown or repeated JSON field.
