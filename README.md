# Extending a photo license

A library, with a small command, that prices wider use of a shoot that's already licensed. It subtracts the rights that you hold, refuses uses that are exclusively someone else's, applies same-rate promises, and returns each contributor's top-up and the permissions still needed.

## The command

    stet build src/photo-license/main.stet -o tmp/photo-license
    tmp/photo-license examples/shoot.json examples/extension.json

That asks for a cover, a French edition and a year online. Here is part of [the answer](examples/extension.txt):

    Ada (model): top-up 1,530.00
      held    UK      inside pages  2027-03
      needed  UK      cover         2027-03             1 x 900.00  900.00
      needed  France  inside pages  2027-05             1 x 300.00  300.00
      needed  UK      online        2027-03 to 2028-02  12 x 27.50  330.00  at Bea's rate

A worldwide cover is refused:

    tmp/photo-license examples/shoot.json examples/world-cover.json

    Refused: Kiru has an exclusive right from Ines, under "Japanese syndication".
      barred  Japan  cover  2027-08 to 2027-09

The exit code is 0 for a quote, 1 for a refusal, 2 for input that can't be used, and 3 if the answer couldn't be written.

## The files

A [shoot](examples/shoot.json) has these fields. Every name has to be declared, and spelled the same way everywhere.

| Field | What it holds |
|-|-|
| `territories`, `media` | Names that don't overlap one another. Something like "Europe" has to be a group. |
| `territory_groups`, `media_groups` | Optional. Each group lists names or earlier groups, and can be used in place of a name. |
| `licensees` | Everyone who holds or asks for rights. |
| `rate_tables` | For each table, rows of `territories`, `media` and `monthly`. That's the price of one month in *each* of those territories and *each* of those media. |
| `contributors` | For each person, a `role` and a `rate_table`. There has to be at least one. |
| `agreements` | Each has a `title`, a `contributor`, a `licensee` and its `uses`. It may be `exclusive`, and `same_rate_as` may list the people whose rate the contributor is promised. |

A [request](examples/extension.json) has a `licensee` and its `uses`. A use has `territories`, `media`, and the months `from` and `through`, which are both included. In an agreement, `through` may be `"perpetual"`.

## The library

To use it from another Stet program, run this there, with this folder as DIR:

    stet add DIR art/photo_license

Then `import art/photo_license`, and any of the modules beside it, as in `import art/photo_license/documents`.

`photo_license.quote(shoot, request)` returns a `Quote` or fails with a `Refusal`. A quote's `still_to_sign()` lists whose permission is needed, and `reports` writes the text. [examples/demo.stet](examples/demo.stet) builds a shoot in code, quotes it and records the new agreements.

Every shoot declares its names, under the same rules in code as in a file, and keeps them as `shoot.vocabulary`. A group can be used wherever a file can use one.

| Call | What it does |
|-|-|
| `documents.read_shoot(json)`, `documents.read_request(shoot, json)` | Read the files above. |
| `Vocabulary(Declarations { … })` | Declares the territories, media, groups and licensees. |
| `shoots.rate_table(vocabulary, rows)` | Makes a contributor's rates from `RateRow`s, which may name groups. Two different rates for one territory and medium fail with `TwoRates`. |
| `Shoot(vocabulary, contributors)` | Makes a shoot. With no contributors, it panics. |
| `vocabulary.rights(uses)` | Makes an agreement's or a request's rights from `Use`s, which may name groups. |
| `shoot.add_agreement(agreement)` | Records an agreement. One that names a stranger fails with `UnknownContributor`. |

A name that hasn't been declared fails with a `NameError` from the first call that sees it, such as `:unknown(:territory, "Frence")`. `quote` gives that as the refusal `:bad_name(error)`, and `documents` as an `InvalidDocument`'s message. Finished rate tables and rights hold only single territories and media, so a shoot refuses a group's name in one, as `:group(:territory, "Europe")`.

## What's proved

For every shoot and request that's given to `quote`, it ends without a panic, even if promises form a circle, and the first of these that applies is its answer:

1. If the request has a name that the shoot hasn't declared, or a group in place of a single name, it refuses. It gives one such name and its kind.
2. If a requested use is another licensee's exclusively, it refuses. It lists every such agreement, each with exactly the requested uses that it bars.
3. If a needed use has no rate in the table of its contributor, or of anyone whom their promises lead to, it refuses and names the first one.
4. If the exact price is over 92,233,720,368,547,758.07, it refuses that as too large.
5. Otherwise it gives a quote.

In every quote:

- For each contributor, every requested use is either held or charged for, never both, and nothing else is. It's held exactly when that contributor has granted it to you.
- A contributor's rate is never below their own table's, or below the rate of someone whose rate you promised them.
- Each rate is the highest in the tables of the contributor and of those whom their promises lead to, and no higher.
- Each charge is its months times its rate, each top-up is the sum of its charges and isn't negative, and the total is the sum of the top-ups.
- `still_to_sign` lists exactly the contributors who haven't yet granted some requested use, even a free one. If it lists nobody, then some agreement has granted you each requested use.

Of what goes into a quote:

- However a shoot was made, its rates and agreements have only its declared territories, media and licensees, and no group passes for one of those.
- `Shoot(…)` accepts rates exactly when their names are of that sort. `add_agreement` accepts an agreement exactly when its names are, and it names only the shoot's contributors. It keeps that agreement unchanged, with all the earlier ones, and a refused one changes nothing.
- `rights` accepts uses exactly when every name is declared and no list is empty, and gives exactly those uses. If `rate_table` accepts rows, their names are declared, and the table has exactly their rates.
- A name that those four calls refuse as unknown is one that they were given, and isn't declared as the kind that they say. They never panic, given at least one contributor, and nor does declaring names.
- A group expands to exactly its members, through any groups inside it, and adding one changes no other name's meaning.
- If a file is accepted, the shoot or request has exactly the contributors, rates, agreements and uses that were decoded from its JSON, with every promise and exclusive right. Those agreements and requests use only declared names.

## What's only tested

The proofs start at decoded JSON, and stop at the `Quote` or `Refusal`. They don't cover running out of memory. These are only tested:

- Decoding the JSON: the fields' names and defaults, reading months and amounts, and refusing unknown, missing or repeated fields.
- That valid files, declarations and rate rows are accepted, the other reasons for refusing them, and the messages.
- That files and code give the same answer.
- That contributors and uses keep the files' order, which decides which missing rate is the first.
- The printed report, the order of its rows, whose rate is named in a tie, and the exit codes.
- That buying in two steps costs the same as in one.

src/model.tests compares quotes with a slow model, and does the same for the whole way from generated JSON to the printed answer. src/both_ways.tests builds generated shoots both from JSON and in code. That a report's shoot has the quote's contributors is checked at run time.

test/package.sh adds the library to a new program, and runs the demo there.

test/large.py quotes 40 contributors with 400 agreements, each over 250 territories and 20 media. That takes under 3 seconds and about 900 MB.
