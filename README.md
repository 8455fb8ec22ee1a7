# column-tree

Surveys a folder of delimited text tables, on Linux. It reads only the top of each file, finds the header beneath any preamble, and groups the files into layouts. It then reports how the layouts descend from each other, which stations used each and when, which headings seem to have changed units, and which tables can be stacked.

    stet build           # writes tmp/main
    tmp/main example

| Option | |
|-|-|
| `--files` | List the files of each layout, and on each side of a unit warning. |
| `--json` | Print the findings as JSON, with each file's layout, delimiter and header line. |
| `--bytes N` | Read at most N bytes of each file. The default is 65,536. |
| `--stations-by-folder` | Name stations by their folders, whatever the tables say. |
| `--decisions FILE` | Settle the guesses and skip tables as FILE says. See [Decisions](#decisions). |

It exits with 0 after a survey, 1 if the system wouldn't let it read some file or subfolder (the report says which), 2 for a wrong option, a folder that it can't open, or decisions that it can't read or obey, and 3 if the report couldn't be written.

For example/, it prints:

```text
5 files: 4 in 4 layouts, 1 unassigned

Family tree
===========
L1 (2005-07)  Date | Plot | Cultivar | Yld
├─ L2 (2007-08)  reordered
└─ L3 (2011-08)  added Moisture %
   └─ L4 (2018-07)  renamed Cultivar → Variety; renamed Yld → Grain yield

Layouts
=======
L1  Date | Plot | Cultivar | Yld
    Ames: 1 file, 2005-07
L2  plot | date | cultivar | yld
    Boone: 1 file, 2007-08
L3  Date | Plot | Cultivar | Yld | Moisture %
    Ames: 1 file, 2011-08
L4  Date | Plot | Variety | Grain yield | Moisture %
    Ames: 1 file, 2018-07

Apparent renames
================
Cultivar → Variety (likely, L3 to L4)
    the same words in the cells, the same place in the header, one ends before the other begins
Yld → Grain yield (likely, L3 to L4)
    similar names, values that match after a change of units, the same place in the header, one ends before the other begins

Unit warnings
=============
W1  Yld / Grain yield seems to have changed units
    values near 5340
        Ames: 2 files, 2005-07 to 2011-08
        Boone: 1 file, 2007-08
    values near 5.61, 952 times smaller, as if in t/ha rather than kg/ha
        Ames: 1 file, 2018-07

Combining
=========
L1 + L2 (2 files): can be stacked on all columns
L3 + L4 (2 files): can be stacked on all columns
    but first settle the units of Yld / Grain yield (W1)
L1 + L2 + L3 + L4 (4 files): can be stacked on Date, Plot, Variety, Grain yield
    but first settle the units of Yld / Grain yield (W1)

Unassigned
==========
Boone/notes.txt: no header of two or more columns with rows that line up beneath it
```

Renames and unit warnings are guesses for a person to confirm. Beneath each piece of advice, `but first confirm Soil P → Soil K` names a possible rename that it needs, directly or in a chain. In JSON, a combination that needs any ends with `"confirm"`, a list of pairs of keys. Dates come from the top of each file, so a long table may go on later than the report says. NOTES.md has the rules for each guess.

Ten thousand files of over 64 KiB take 10 to 15 seconds and about 120 MB on four cores. A long list with many rows that have no number, such as a seed list, takes about 200 KB more.

## Decisions
The file for `--decisions` is UTF-8, with one decision on a line. Bars separate its fields, which are trimmed. Blank lines and those that begin with `#` are ignored.

```text
# Checked against the field books
same | Yld | GY
different | Soil P | Soil K
unit | Height | cm | *
station | Boone | incoming/BNE*
skip | working copy | * copy.csv
```

| Line | |
|-|-|
| `same\|A\|B` | Makes two headings one column, whatever the evidence. It counts as a rename, and guesses give way to it. These renames are listed first, as `confirmed`. In JSON they're likely, with the evidence `["decided"]`. |
| `different\|A\|B` | Treats two headings as if a table had them side by side. |
| `unit\|HEADING\|UNIT\|PATTERN` | Gives the unit to matching tables with that very heading, as a row of units would, unless they state another. Tables that are given the same unit no longer seem to differ, whatever their values. Other tables are still compared with them. |
| `station\|NAME\|PATTERN` | Gives matching tables this station alone, whatever else names one. |
| `skip\|REASON\|PATTERN` | Lists matching tables as unassigned, with a reason such as `skipped on line 6: working copy`. |

Headings are compared without regard to case, spacing or punctuation. A pattern matches a file's whole path below the folder, with `*` for any text, slashes included. Where several `unit` lines apply to one column of a table, or several `station` or `skip` lines to one table, the last counts.

A skipped table is in no layout, so it isn't counted for any station or period, brings no warning and isn't offered for combining. No `unit` or `station` line counts for it, whichever comes first. Layouts are numbered, and family trees drawn, from the tables that remain. But its top is still read, and two columns that it has side by side are still never a rename, so it can refuse a `same` line. Only tables are skipped. Any other file keeps its reason, and so does the decisions file.

A `same` or `different` line is unused if either heading is in no layout, and any other if it counts for no table. Unused lines have no effect. They're listed last, under `Unused decisions`, or by their numbers in the JSON's `"unused"`.

There's no report, and standard error gives the line's number, for:
- A line of no such form, with an empty field, or with one heading twice.
- The first `same` line that, with those above it, would join two columns of one table, or two that any `different` line keeps apart. That table or line is named too.

The file has to be a regular one, so a pipe or a symbolic link is refused unopened. Links among the folders on the way to it are followed. `--bytes` doesn't limit it. If it's within the folder, it's unassigned as `the decisions file`, and rules out no rename.

A `unit` line has these limits:
- **A table with no decision may get a warning though it agrees with some that were given a unit.** That happens where only the decision keeps those on one side. Beside maize near 230 and soybean near 90, both given cm, a third table near 90 may still be maize in inches. Giving it the unit too ends the warning.
- **`-` and `NA` are no units,** as in a row of units, so a line that gives one is listed as unused. A word such as `score` will do for a column with no unit.
- **A given word doesn't hide the units in the headings above it.** Tables with `dry` in their row of units, beneath `Yield (kg/ha)` and `Yield (t/ha)`, keep their warning even if both are given `dry`.

## Tables with spaces
A table that's mostly numbers may be lined up with spaces. It's read word by word if it lines up that way, and otherwise with gaps of two or more spaces between its cells, so `Plot  Yld  Grain yield` has three columns. In JSON its delimiter is `spaces` either way.

- **Headings of several words with only single spaces between them can't be told apart.** `Plot Yld Grain yield` over rows of three is unassigned, and doesn't keep `Yld` and `Grain yield` from being called a rename.
- **A table that happens to line up word by word is read so.** `Plot  Variety  Grain yield` over nothing but rows such as `1  Red Fife  4.5` has four columns. Its headings between the gaps still rule out renames.
- **A header's single words rule out renames too,** so the first one above also keeps `Yld` and `Yield` apart.
- **Spaces leave no mark of an empty cell,** so a row that has one isn't sampled.

## Legends and remarks
A heading may have an equals sign in its brackets, as `Lodging (1 = none)` does. Blank headings at a header's end make no columns. If they're fewer than the named ones, as in `Date,Plot,Yield,`, rows may have remarks beneath them, and are sampled like the rest. `Station,Ames,,` and `Trial = Wheat, Sown = autumn` above a header are preamble.

A row with a remark and no number can't always be told from a header. Beneath mostly unfamiliar headings such as `Name,Origin,Habit,`, the row `Apollo,DE,winter,ok` is taken for one, as if those were a padded preamble. And rows of numbers with no header at all, beneath `Station,Ames,`, are taken for that line's table.

## Stray marks
A byte-order mark is ignored wherever it stands in a table's text. In headings, `*`, `†`, `‡`, `?` and `!` are punctuation, so `Yld*` is the column `Yld`, in decisions too. It's still shown as it's spelled.

Other marks are part of a heading, so `Yld§` and `Yld¹` are other columns. Headings that differ only in their punctuation can't be told apart, so `Yld*` beside `Yld` is a repeated heading, shown as `yld (2)`.

## Thousands
In a file with semicolons, points mark thousands, so `4.500` is 4500, unless some number in the table's sampled rows can only have a decimal point, as `12.5` and `0.980` can. In other files `4.500` is four and a half.

So a file with semicolons whose decimals all have three places, and none of which is below 1 or has four digits before its point, is read a thousand times too large. And one stray `12.5` makes the whole table's thousands a thousand times too small. Either can bring a needless warning, or hide a right one.

## Stated units
A file states a unit in a heading, as `N rate (kg N/ha)` does, or in a row of units. Stated units that differ bring a warning, whether or not the survey can convert them. Two spellings of an unfamiliar unit, such as `knots` and `kt`, may bring a needless one.

A heading states a unit by ending in a known one, or in round or square brackets whose text begins with a letter and divides. A slash divides. In a text of two words or more, so does the word `per`, and so does a word that ends in a letter and then -1, -2 or -3, plain or raised. So `(rep-1)` states nothing, but `(plot A-1)` and `(as per protocol)` are taken for units. In brackets that begin with anything else, such as `(1000 seeds ha-1)`, only a known unit at the end is read. So that's stacked on `(1000 seeds ac-1)` with no warning if their values are close, though with a slash or `per` there is one.

These ways of dividing agree, in headings and in rows of units. `kg N/ha`, `kg N per ha` and `kg N ha⁻¹` are one unit, as are `MJ/m2/d` and `MJ m-2 d-1`. But a lone `m-2` in a row of units is one word, so it gets a needless warning beside `/m2` or `per m2`. Headings that differ in this way are still different columns, which a rename may link.

If a heading's end states no unit, or only one just after a number, as in `at 13%` or `0-30 cm`, its unit is in the last brackets whose whole text would be a unit at its end. For its unit, for renames and for whether it's bookkeeping, the heading is read as if they closed it. So `Temp (°C) mean` states °C, `Moisture (w/w) %` states %, and `Nitrate (0-30 cm) ppm` states ppm. Brackets inside other brackets aren't searched. Some that hold no unit are taken for one, as in `Ratio (C/N) mean`, and with no such brackets `Yield at 13%` states %.

`T` and `Mg`, with just those capitals, are never by themselves the unit that a heading states, and its other spellings in the archive, such as `soil_mg`, are read as it is. A name that ends in that `T` suggests a temperature, unless an earlier word suggests something else. `Mg/ha`, `T/ha` and `Seed mg` do state units, and so do `T` and `Mg` in a row of units. In closing brackets they count as other words there do, for tonnes and milligrams. Where no file has those capitals, `soil_mg` and `SOIL MG` are still in milligrams, and `Grain T` is taken for a temperature even if it's in tonnes.

The first line beneath the header is a row of units if it has no number or date, and at least as many of its words look like units as don't. A word that stands above numbers doesn't count against it, so `RN,Volts,knots` over readings is one, and `Apollo,failed` over `Brock,4.5` isn't. A word looks like a unit if the survey knows it, it's in brackets, or it's short and has a slash. `per` or an exponent doesn't make it look like one.

A line of words can't always be told from data or from a header. A first row such as `border,failed` over `2,4.5` is taken for units, and a row of units with a `1` in it is taken for data. Unfamiliar units beneath unfamiliar headings may be taken for the header, and a header such as `Line,Mg,K` for the units of a preamble such as `Site,Ames,Iowa`. Beneath unfamiliar headings, a first row with no number in it, such as `Apollo,AxB,n.d.`, may be taken for the header too.

These changes of unit show only if the values differ greatly, or not at all:
- **An unfamiliar unit outside brackets.** `Yield tons/ha` and `Yield cwt/ha` both state hectares.
- **Units beyond the first line beneath the header,** whether on a second line, beneath a repeat of the header or in cells such as `4.5 t/ha`. They aren't seen.
- **`avg` in a row of units.** It's taken for the unit, so it hides the change from `Wind (knots)` to `Wind (m/s)`.
- **`Time` in hours.** It's a bookkeeping word, and the survey knows neither `h` nor `min`, so `Time` over each of those gets no warning. The same goes if `unit` lines give them.
- **Other measurements that pass for bookkeeping,** over unfamiliar units that don't divide. `NO` is taken for a number, though it may be the gas, and `Nitrate sowing date` for a date, as `Sowing date` is. With `at`, `on` or `by` after its first word, as in `Nitrate at sowing date`, a heading over numbers is a measurement. So `Sown on date` over days of the year is one too, and may bring a needless warning.

## Words in brackets
`Wind (knots)` states no unit by itself, since the survey doesn't know knots and the word doesn't divide. But if a column states a unit in any file, under any of its names, then in a file where it states none, the text in its heading's closing brackets counts as its unit, provided that it begins with a letter. This is for warnings alone, and is no evidence for or against a rename. So `Wind (knots)` brings a warning when it's renamed `Wind (m/s)`. `Yield (dry)` and `Yield (DM)` alone bring none, and `Yield (dry)` over a row that says `t/ha` agrees with `Yield (t/ha)`.

A word in brackets can't always be told from a unit. `Yield (dry)` with no row of units brings a needless warning beside `Yield (t/ha)`. A change between two unfamiliar words, such as `(ly)` and `(MJ)`, shows only by its values.

## Serial numbers
Closing round or square brackets with `S/N:` in them, in either case, hold a serial number, as in `Temp, °F (LGR S/N: 1001, SEN S/N: 71)`. For its unit, for renames and for whether it's bookkeeping, the heading is read as if those brackets weren't there, so a unit inside them isn't seen. The serial number is still part of the heading: it's shown, it tells layouts apart, and two sensors in one table are two columns.

## Damaged files
A file with a zero byte in its top, as after a logger's power cut, is listed as not text. The whole lines before its first zero byte still rule out renames, as any file's do. In UTF-16, it takes a zero character. A header that's cut by the zero, comes after it or is beyond `--bytes` rules out nothing.

UTF-8 with a stray byte in its top is read as Latin-1, so `Temp °C` is shown as `Temp Â°C` and makes a layout of its own. Its headers rule out renames in both readings.

## Summary rows
A cell in a station column names no station if it has the word mean, average, total, LSD or CV, in any case. If no station is left, the folder names it. So a station that's really called `Mean Creek` is lost, while `Means`, `SE`, `C.V.` and `LSD0.05` are taken for stations. A summary row's numbers are still sampled with the rest.

## What's proved
These hold of the findings that are handed to the report or the JSON, in any run that gets that far. The claims are in src/main.stet, src/archive.stet and `survey.of`, and src/rules.stet defines their terms.

**The proofs start from what the survey made of each file.** Finding a file's headers, reading its columns and units, and telling when two headings or two units are the same are only tested. So a header that's missed or misread can still lead to a wrong layout, a false rename or a missing warning. REVIEWS.md has such cases.

**Files.** Every name in the folder's listing is in the findings once, as a table or with a reason. Each table is in exactly one layout, and tables share a layout exactly when they have the same columns in the same order. Making the listing is only tested.

**Renames.** Two columns that were found in one header are never a rename, in the list or in the family tree, and no chain of renames joins them. That goes for every header that was found, even in a damaged or skipped file.

**Stacking.** Each layout in a piece of advice has each stacked column, under that heading or one that the listed renames link to it. So two headings of one table are never stacked on each other. But a repeated heading is known only by its order, so one table's first `Flag` is stacked on another's first, whatever each one flags. "All columns" leaves out none of the layouts' columns. That any advice is given at all is only tested.

**Units.**
- If two files are stacked on a column and state different units for it, the advice names a warning that lists each file under its unit. A file's unit is the first that it has of these: one in its row of units, one that a `unit` line gives, one in its heading, or a [word in brackets](#words-in-brackets). This is proved only if some file states a unit for the column and the column isn't bookkeeping there, as a date or a plot number is.
- If a warning about a stacked column has the stacked files on different sides, the advice names it. A warning about one station is also named if one of its sides has just some of those files.

Telling what's bookkeeping, choosing one unit for all the spellings of a heading, and noticing a change of units from the values are only tested. So is the warning for headings whose units differ above the same word, such as `dry`, in a row of units.

**Decisions.** All of the above holds whatever is decided.
- The headings of a `same` line are one column if each is in a layout.
- The headings of a `different` line are never one column, so no chain of renames links them and they're never stacked on each other.
- A `unit` line never overrides a unit that a table states. It can override a word in brackets, so giving m/s to `Wind (knots)` ends its warning beside `Wind (m/s)`.
- A table is skipped exactly when a `skip` line matches it, and has the last such line's number and reason. Any other file keeps its reason.
- No file that a `skip` line matches is offered for combining, or is on a side of a warning.

Reading the lines and handing them to the survey, matching patterns, telling which to refuse or list as unused, giving units and stations to the right tables, keeping tables with one given unit on one side, and saying which renames to confirm are only tested.

**Reading.** A file in the archive, or the decisions file, is opened only after the system has just said that it's a regular file. Each time a name in the archive is examined there's at most one read, from the file's start, of no more than `--bytes`. The program's only other use of files is to open the folder and walk it. The standard library is trusted to open nothing but folders there, and to give the same results on several cores as on one.

The program has no permission to write a file, run a program or use the network.

The check and the open are two system calls. If someone swaps a file for a pipe or a device in the instant between them, it's opened without blocking and closed unread. The file is then listed as unreadable.

## What's only tested
Besides the jobs named above: reading stations, dates and serial numbers, proposing renames, choosing parents, avoiding needless warnings, and printing the findings. It isn't proved that the program never panics. Its indexes and lookups are checked at run time.

Drawn archives check that:
- Both reports print each file once, with the right layout or reason, whatever its name and depth.
- Both say to settle just the stacked columns whose values differ a thousandfold, labeled or not.
- Files with equal values bring a warning exactly when their units differ, whether stated or in brackets that count.
- A unit brings the same warnings with a slash, `per` or an exponent, and whether or not its brackets close the heading.
- No spelling of a heading that ends in `T` or `Mg` states that as its unit.
- A serial number is never given as a unit, and hides none.
- Two columns of numbers in one table are no rename, whatever the other headings are and whatever bytes come beneath them.
- A table of numbers is reported the same with wide gaps as with tabs, and its columns are no rename even if it's unassigned.
- Byte-order marks change no report, and marks in a heading or a decision change only how it's shown.
- Numbers are read back whether their points mark thousands or decimals.
- Numbers under a heading that ends in `date` or `year` are a measurement if they're at, on or by it.
- An equals sign in brackets, and remarks beneath blank headings, change nothing that's found, and a padded preamble is no header.
- A table's stations are the places in its column, and none of its summaries.
- The largest of a file's tables decides its layout.
- Advice asks to confirm just the possible renames that its headings need.
- Each `same` or `different` line is obeyed, unused or refused as a slow model says, and unused ones have no effect.
- A given unit is read as one in a row of units is, and tables that are given the same one are never on opposite sides.
- The tables that `skip` lines leave are reported just as if the skipped ones were damaged, and a `skip` line is unused exactly when it counts for no table.

One script checks the built program against 4,000 tables with a known history, with and without a decision for each, and with hundreds of them skipped. Another runs it among real pipes, sockets and links, and asks the kernel what it opened. A third gives it long lists and wide tables, with a time limit.
