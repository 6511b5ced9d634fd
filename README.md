# Extending a photo license

A magazine has licensed a photo shoot for one issue, and now wants a cover, a foreign edition or a year online. This library, with its small command, tells the art department what that costs and who has to sign. You give it the rate tables and agreements of the shoot's *contributors*, such as the photographer, the models and the stylist. It charges only for what those agreements don't already cover, and refuses what's exclusively someone else's.

A *use* is one territory, one medium and one month, such as the UK cover in 2027-03. It's *held* from a contributor who has already granted it to you, and *needed* from one who hasn't. A contributor's *top-up* is what you'd pay them for the uses that are needed, and a *quote* lists every top-up.

## The command

Run these in this folder. The command takes a shoot and then a request.

    stet build src/photo-license/main.stet -o tmp/photo-license
    tmp/photo-license examples/shoot.json examples/extension.json

That asks for a cover, a French edition and a year online. Here is part of [the answer](examples/extension.txt):

    Ada (model): top-up 1,530.00
      held    UK      inside pages  2027-03
      needed  UK      cover         2027-03             1 x 900.00  900.00
      needed  France  inside pages  2027-05             1 x 300.00  300.00
      needed  UK      online        2027-03 to 2028-02  12 x 27.50  330.00  at Bea's rate

Ada has already granted the inside pages of one issue, so they cost nothing. Online she gets 27.50 a month in place of her own 20.00, because she was [promised](#promises) Bea's rate. The answer ends like this:

    Total: 5,685.00
    Permission is still needed from: Ines, Ada, Bea, Sam

A worldwide cover is refused:

    tmp/photo-license examples/shoot.json examples/world-cover.json

    Refused: Kiru has an exclusive right from Ines, under "Japanese syndication".
      barred  Japan  cover  2027-08 to 2027-09

The exit code is 0 for a quote, 1 for a refusal, 2 for input that can't be used, and 3 if the answer couldn't be written.

## The files

A [shoot](examples/shoot.json) has these fields. Every name has to be declared, and spelled the same way everywhere.

| Field | What it holds |
|-|-|
| `territories`, `media` | Names that don't overlap one another. Something like "Europe" has to be a group. |
| `territory_groups`, `media_groups` | Optional. Each [group](#groups) lists names or other groups, and can be used in place of a name. |
| `licensees` | Everyone who holds or asks for rights. |
| `rate_tables` | For each table, rows of `territories`, `media` and `monthly`. That's the price of one month in *each* of those territories and *each* of those media. |
| `minimums` | Optional. A [minimum](#minimums) for any of the rate tables. |
| `contributors` | For each person, a `role` and a `rate_table`. There has to be at least one. |
| `agreements` | Each has a `title`, a `contributor`, a `licensee` and its `uses`. It may be `exclusive`, and then its `uses` can't be empty. `same_rate_as` may list the people whose rate the contributor is [promised](#promises). |
| `packages` | Optional. For each [package](#packages), its `territories`, `media`, `months` and `fees`. |

A [request](examples/extension.json) has a `licensee` and its `uses`, and may order `packages`.

In both files, `uses` is a list of *entries*. An entry has `territories`, `media`, and the months `from` and `through`, which are both included. It stands for every combination of those, so this one is 24 uses:

    {"territories": ["UK", "France"], "media": ["online"], "from": "2027-03", "through": "2028-02"}

In an agreement, `through` may be `"perpetual"`.

## Promises

A *promise* is a clause that says that a contributor gets the same rate as a colleague. In the example, Ada's release has `"same_rate_as": ["Bea"]`. So in each territory and medium, Ada is paid her own rate or Bea's, whichever is higher. A promise runs one way. For equal terms, each person's agreement names the other, as Ada's and Bea's do.

Promises can form a chain. If Sam were promised Ada's rate, Sam's promises would *lead to* Ada, and through her to Bea. A contributor gets the highest rate in their own table and in the tables of everyone whom their promises lead to. Every rate that's paid is in someone's table, so a circle of promises can't push rates up without end. Promises apply to [package fees](#packages) and [minimums](#minimums) too.

A promise binds only the licensee of its agreement. It covers every territory and medium, and outlasts that agreement's months.

## Groups

A group may list groups that are declared before or after it, and its members keep the order in which it lists them. One that contains itself, directly or through others, is refused even if nothing uses it. The command then exits with 2, and says `territory group "Europe" contains itself`.

**A group means exactly what it lists now, everywhere.** A shoot can't tell what a group meant on the day that an agreement was signed. So changing one changes every agreement that lists it, directly or through another group.

- **Held rights.** Add Germany to "Europe", and Sam's old buyout covers the German cover, so Sam is neither paid nor asked to sign. Take France out, and you no longer hold what the buyout granted there.
- **Exclusive rights.** An exclusive agreement bars a territory that you add to its group, and stops barring one that you take out. Even "World" is only a name, so it doesn't bar a territory that's declared but left out of it.

To add a territory safely, or a medium:

1. In each signed agreement that lists a group that will grow, write out the members that it was signed for. For Sam's buyout, change `["Europe"]` to `["UK", "France"]`. Do the same in any package whose fee shouldn't cover the new territory. Remember that "World" grows when "Europe" does.
2. Declare the territory, and add it to the groups or rows that should give it rates.
3. If an agreement really does cover it, as a worldwide exclusive would, check that the agreement lists it, by name or through a group.

No agreement or package in the example lists "World", so there you can just declare Germany and write `"World": ["Europe", "Japan", "Germany"]`. For the German cover, Sam then gets 120.00 and has to sign.

## Packages

A package sells some months in a row, in each of its territories and media, at one fee. `months` is a whole number, at least 1, and `fees` gives any of the rate tables a fee for the whole package. The example shoot has this one:

    "packages": {"Web year": {"territories": ["Europe"], "media": ["online"], "months": 12,
      "fees": {"photography": 800, "lead model": 400, "second model": 500, "styling": 300}}}

A request orders it beside its `uses`, which may be empty, with `"packages": [{"name": "Web year", "from": "2027-03"}]`:

    tmp/photo-license examples/shoot.json examples/web-year.json

That costs 1,940.00, where the same uses by the month cost 2,505.00. Here is part of [the answer](examples/web-year.txt):

    Ines (photographer): top-up 700.00
      held  UK  online  2027-03 to 2027-05
      needed  Web year, 2027-03 to 2028-02: 21/24 of 800.00 = 700.00

    Ada (model): top-up 500.00
      needed  Web year, 2027-03 to 2028-02: 24/24 of 500.00 = 500.00, at Bea's fee

Each order is priced separately for each contributor:

1. They have a fee only if their own table has one, and so does the table of everyone whom their promises lead to. It's the highest of those.
2. Their share is that fee, times the order's uses that are still needed from them, divided by all of its uses, rounded down to a cent.
3. They're paid that share if it's less than those needed uses cost by the month. Otherwise, or with no fee, they're paid by the month.

**A share counts cheap and costly uses alike.** Suppose that a package has the UK cover and the UK online for one month, at a photography fee of 1,400. Ordered for 2027-06, it pays Ines 1,400.00. For 2027-05 it pays her 700.00, because she has already granted that month online. That's one of the two uses, so it takes off half of the fee, though its rate is 45.00 and the cover's is 1,500.00.

A use that's both ordered and in the request's `uses` belongs to the order, and is priced once. The answer's rows follow the entries and then the orders, and shares come after them. Ordered uses are refused like any others, for an exclusive right or a missing monthly rate, even where there's a fee. The command exits with 2 if an order names an undeclared package, runs past 9999-12 or shares a use with another.

## Minimums

A shoot can give any of its rate tables a minimum for each signature, written like a monthly rate. [This copy of the example shoot](examples/shoot-with-minimums.json) adds two:

    "minimums": {"photography": 250, "styling": 75}

This asks it for one more month online in the UK:

    tmp/photo-license examples/shoot-with-minimums.json examples/june-online.json

That costs 380.00, where examples/shoot.json gives 110.00. Here is part of the answer:

    Ines (photographer): top-up 250.00
      needed  UK  online  2027-06  1 x 45.00  45.00
      minimum  250.00, which adds 205.00

Months and shares are priced first. Then anyone who has to sign, and would get less than their minimum, is raised to it. That happens once for each contributor in a request, and grants no further rights. Someone with nothing to sign still gets 0.00.

A promise of someone's rate brings their minimum too, if it's higher. So a minimum of 100 for Bea's table also pays Ada at least 100.00. When the contributor's own is lower, the answer says whose it is:

      minimum  100.00, which adds 72.50, at Bea's minimum

The command exits with 2 for a bad amount or an undeclared table, and with 1 if the raised price is too large.

## The library

To use it from another Stet program, run this there, with this folder as DIR:

    stet add DIR art/photo_license

Then `import art/photo_license`, and any of the modules beside it, as in `import art/photo_license/documents`.

`photo_license.quote(shoot, request)` returns a `Quote` or fails with a `Refusal`. A quote's `still_to_sign()` lists whose permission is needed, and `reports` writes the text. [examples/demo.stet](examples/demo.stet) builds a shoot in code, quotes it, records the new agreements and orders a package.

Every shoot declares its names, under the same rules in code as in a file, and keeps them as `shoot.vocabulary`. A group can be used wherever a file can use one.

| Call | What it does |
|-|-|
| `documents.read_shoot(json)`, `documents.read_request(shoot, json)` | Read the files above. |
| `Vocabulary(Declarations { … })` | Declares the territories, media, groups and licensees. A circle of groups fails with a `NameError` for one that's in it, such as `:circular(:territory, "Europe")`. |
| `shoots.rate_table(vocabulary, rows)` | Makes a contributor's rates from `RateRow`s, which may name groups. Two different rates for one territory and medium fail with `TwoRates`. |
| `Contributor { role, rates, minimum }` | Gives a person their table's rates and its minimum, which is 0 if it's left out. |
| `Shoot(vocabulary, contributors)` | Makes a shoot. With no contributors, it panics. |
| `vocabulary.rights(uses)` | Makes an agreement's or a request's rights from a list of `Use`s. Like an entry in a file, one `Use` can stand for many uses, and may name groups. |
| `shoot.add_agreement(agreement)` | Records an agreement. One that names a stranger fails with `UnknownContributor`, and an exclusive one with no uses with `EmptyExclusive { title }`. |
| `shoot.add_package(name, Package { … })` | Declares a package. Rate tables have no names in code, so its `fees` are by contributor. A stranger's fee fails with `UnknownContributor`, and a name that's taken with a `NameError`. |

A `Request` lists its `orders`, each an `Order { name, from }`. `quote` refuses one that runs past 9999-12, or two that share a use, as `:bad_order(error)`. A top-up has its monthly charges in `needed` and its shares in `shares`, and `needed_rights()` gives the uses of both, to record after signing. Its `amount` includes `added_by_minimum`, which is 0 unless it was raised. If it was, `minimum_source` is the person whose minimum is paid, who may be the contributor. Otherwise that's none.

A name that hasn't been declared fails with a `NameError` from the first call that sees it, such as `:unknown(:territory, "Frence")`. `quote` gives that as the refusal `:bad_name(error)`, and `documents` as an `InvalidDocument`'s message. Finished rate tables and rights hold only single territories and media, so a shoot refuses a group's name in one, as `:group(:territory, "Europe")`.

## What's proved

`stet prove` checks the statements below for every possible input. An ordered use counts as requested. In code, a contributor's table means the rates, fees and minimum that you gave that person.

`quote` always ends without a panic, even if promises form a circle. Its answer is the first of these that applies:

1. If the request has a name that the shoot hasn't declared, it refuses, and gives one such name and its kind. It does the same for a group that hasn't been replaced by its members, as `read_request` and `vocabulary.rights` do for you.
2. If an order runs past 9999-12, or two share a use, it refuses. It gives such an order or pair.
3. If a requested use is another licensee's exclusively, it refuses. It lists every such agreement, each with exactly the requested uses that it bars.
4. If a needed use has no rate in its contributor's own table, it refuses and names the first one, whatever they were promised, and even in an order with a fee.
5. If the exact final price is over 92,233,720,368,547,758.07, it refuses that as too large.
6. Otherwise it gives a quote.

In every quote:

- For each contributor, every requested use is held, charged by the month or in one share, and only one of those. Nothing else is any of them. It's held exactly when that contributor has granted it to you.
- A contributor's monthly rate is never below their own table's, or below the rate of someone whose rate you promised them.
- Each rate is the highest in the tables of the contributor and of those whom their promises lead to, and no higher.
- An order is paid as a share exactly when the three rules for [packages](#packages) say so. The share has that order's needed uses, and the fee, counts and amount that those rules give. Shares are listed as the orders are.
- Each charge is its months times its rate, each top-up is the sum of its charges, its shares and what a minimum adds, and the total is the sum of the top-ups. No top-up is negative.
- Nobody is asked to sign for less than their table's minimum, and someone with nothing to sign gets 0.00.
- Someone who has to sign gets the sum of their charges and shares, or their minimum if that's more. Their minimum is the highest in their own table and the tables of those whom their promises lead to.
- A top-up has a `minimum_source` exactly when it was raised, and that person's table has the minimum that's paid. It's someone else only if the contributor's promises lead to them, and the contributor's own minimum is lower.
- `still_to_sign` lists exactly the contributors who haven't yet granted some requested use, even a free one. If it lists nobody, then some agreement has granted you each requested use.
- `needed_rights` has exactly the uses that are charged by the month or in a share.

Between two quotes ([proved.stet](proved.stet)):

- Ordering packages never costs more than asking for the same uses by the month, in total or for any contributor. If those uses get a quote by the month, so do the orders, unless one is undeclared, runs past 9999-12 or shares a use with another.
- Adding promises never lowers anyone's top-up.
- Nobody gets less than someone whose rate they were promised would get, for the same needed uses in that request.

In building a shoot or a request:

- However a shoot was made, its rates, packages and agreements have only its declared territories, media and licensees, and no group passes for one of those.
- No shoot has an exclusive agreement with no uses.
- `Shoot(…)` accepts rates exactly when each is for one declared territory and medium.
- `add_agreement` accepts an agreement exactly when its licensee, territories and media are declared, no group is left in it, everyone that it names is a contributor, and it has a use if it's exclusive. It keeps that agreement unchanged, with all the earlier ones, and a refused one changes nothing.
- `add_package` never panics. It accepts a package exactly when its name is new, it lists territories and media that are all declared, and its fees are contributors'. It keeps exactly those terms, and changes nothing else.
- `rights` accepts entries exactly when every name is declared and no list of names is empty, and gives exactly the uses that they stand for. If `rate_table` accepts rows, their names are declared, and the table has exactly their rates.
- A name that `Shoot(…)`, `add_agreement`, `rights` or `rate_table` refuses as unknown is one that they were given, and isn't declared as the kind that they say. They never panic, given at least one contributor, and nor does declaring names.
- `Vocabulary(…)` always ends. It accepts declarations exactly when there's a territory, a medium and a licensee, no territory, medium or group repeats a name of its kind, and each group lists one or more names, all declared, and doesn't contain itself. So the order of the groups never changes whether it accepts them. A group that it says contains itself really does.
- A group expands to exactly its members, through any groups inside it, and adding one changes no other name's meaning.
- If a file is accepted, the shoot or request has exactly the contributors, rates, packages, agreements, uses and orders that were decoded from its JSON, with every promise and exclusive right. Each contributor has their table's fees and minimum, and every table with a fee or a minimum is declared. Those agreements and requests use only declared names, and no order runs past 9999-12 or shares a use with another.

## What's only tested

The proofs start at decoded JSON, and stop at the `Quote` or `Refusal`. They don't cover running out of memory. These are only tested:

- Decoding the JSON: the fields' names and defaults, reading months and amounts, and refusing unknown, missing or repeated fields.
- That valid files and rate rows are accepted, the other reasons for refusing them, which other fault is given for bad declarations, and the messages.
- That a group's members keep their order, and that the order in which groups are declared changes no quote.
- That files and code give the same answer.
- That contributors and uses keep the files' order, with ordered uses after the others, which decides which missing rate is the first.
- The printed report, the order of its rows, whose rate or fee, or which colleague's minimum, is named in a tie, and the exit codes.
- That buying by the month in two steps costs the same as in one before minimums, and no less with them.

src/model.tests compares quotes with a slow model, and does the same for the whole way from generated JSON to the printed answer. src/both_ways.tests builds generated shoots both from JSON and in code. src/group_order.tests declares generated groups in several orders. That a report's shoot has the quote's contributors is checked at run time.

test/package.sh adds the library to a new program, and runs the demo there.

test/large.py quotes 40 contributors with 400 agreements, each over 250 territories and 20 media, which takes about 1 GB of memory. It then places ten orders over all of those territories and media, which takes about 1.3 GB and several times as long. Each order takes time and memory in proportion to its territories and media, however many months it has. Last, it gives every table a minimum, and nests 100,000 groups from the outside in.

`stet test --scripts` runs all of the tests.
