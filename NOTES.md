# Notes

## Open questions for the owner
1. **Does a same-rate promise count when the other person isn't being paid this time?** Here it does: it compares rates, not payments. Otherwise a model's top-up would drop as soon as the colleague she is matched with had signed.
2. **What if a use is already held, and is also someone else's exclusively?** The two agreements contradict each other. Here the request is refused, which is the safer answer.
3. **Is a rate always so much a month?** Here it is, for one territory and one medium. There are no minimum fees, and no discounts for long terms or whole regions.
4. **Can the request itself ask for exclusivity, or for only some photographs?** Not here. A request is for non-exclusive use of the whole shoot, and needs every contributor's permission.
5. **Should a shoot that's built in code have to declare its territories, media and licensees?** Here only a JSON file does. So an exclusive right that code adds for "Europe" or "france" doesn't bar a use in "France", and a misspelled licensee pays again for what it holds. The alternative is that every `Shoot` lists its names, and `add_agreement` and `quote` refuse any other.
6. **Does "raised together" include back pay?** Here a promise never reopens the price of a right that's already held. If Ada sold you the cover for 250 and Bea now gets 900 for it, Ada gets nothing more. To pay her the difference, each agreement would have to say what was paid.
7. **Does a promise reach beyond its own agreement?** Here it covers every territory and medium, and outlasts the agreement's months. The alternative is to give each promise a scope and an end.

## Rules that must always hold
1. Everything that I ask for is either already held or priced, for every contributor, and nothing else is.
2. I never pay for a right that I already hold, or twice for the same right.
3. A use that conflicts with someone else's exclusive right is refused.
4. Nobody who was promised another contributor's rate gets less than that contributor.
5. Promises never inflate one another: every rate is in the table of the contributor, or of someone whom their promises lead to.
6. A top-up is exactly its months times their rates, and the total is exactly the sum of the top-ups.
7. I'm never told that no permission is needed for a use that nobody has granted me.

## Other rules
- A promise runs one way, and only raises a rate. For equal terms, each person's agreement names the other.
- A promise binds only the licensee of its agreement.
- If a contributor's own table has no rate for a use, a promised rate fills the gap.
- A refusal is of the whole request. It lists every exclusive conflict, or else the first missing rate, in the order of the contributors and then of the request. The only other refusal is of a price over 92,233,720,368,547,758.07.
- An exclusive right from any one contributor is enough to bar a use. Your own exclusive rights bar nothing, and count as held.
- A report names someone else's rate only if the contributor's own is lower or missing.
- A request with no uses costs nothing and needs no permission. An agreement with no uses grants and bars nothing, but its promises count.
- A use whose rate is 0 still needs permission.
- Months in the past are priced like any others.
- Amounts are in one currency, with two decimal places. Nothing is rounded, so a finer rate is refused.
- A table that gives two different rates for one territory and medium is refused, and so is an unknown or repeated JSON field.
