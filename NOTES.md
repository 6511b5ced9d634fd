# Notes

## Open questions for the owner
None.

## Rules that must always hold
1. Everything that I ask for is either already held or priced, for every contributor, and nothing else is.
2. I never pay for a right that I already hold, or twice for the same right.
3. A use that conflicts with someone else's exclusive right is refused.
4. Nobody who was promised another contributor's rate gets less than that contributor.
5. Promises never inflate one another: every rate is in the table of the contributor, or of someone whom their promises lead to.
6. A top-up is exactly its months times their rates, and the total is exactly the sum of the top-ups.
7. I'm never told that no permission is needed for a use that nobody has granted me.
8. No shoot accepts a rate or an agreement, and no request gets a quote, with a name that the shoot hasn't declared. A group's name never passes for a territory or a medium of its own.
9. The same shoot and request get the same answer, whether they come from files or are built in code.

## Other rules
- A promise runs one way, and only raises a rate. For equal terms, each person's agreement names the other.
- A promise binds only the licensee of its agreement. It covers every territory and medium, and outlasts that agreement's months.
- A promise compares rates, even if the other person isn't being paid this time.
- There's no back pay. A promise never reopens the price of a right that's held.
- A rate is so much a month, for one territory and one medium.
- A request is for non-exclusive use of the whole shoot.
- A use that's both held and someone else's exclusively is refused.
- If a contributor's own table has no rate for a use, a promised rate fills the gap.
- A refusal is of the whole request. It gives an undeclared name, or else lists every exclusive conflict, or else the first missing rate, in the order of the contributors and then of the request. The only other refusal is of a price over 92,233,720,368,547,758.07.
- An exclusive right from any one contributor is enough to bar a use. Your own exclusive rights bar nothing, and count as held.
- A report names someone else's rate only if the contributor's own is lower or missing.
- Names are spelled exactly, including case. An undeclared one is refused even if it would have changed no price. If there are several, the failure gives any one.
- A territory, a medium or a group can't be declared twice, but a licensee can. A shoot declares at least one territory, medium and licensee, and no group, rate or use has an empty list of names.
- A declared licensee's request with no uses costs nothing and needs no permission. An agreement with no uses grants and bars nothing, but its promises count.
- A use whose rate is 0 still needs permission.
- Months in the past are priced like any others.
- Amounts are in one currency, with two decimal places. Nothing is rounded, so a finer rate is refused.
- A table that gives two different rates for one territory and medium is refused, and so is an unknown or repeated JSON field.
