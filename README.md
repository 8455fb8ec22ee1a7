# column-tree

column-tree is for anyone who has been sent years of data tables and has to find out which of them can be used together. It surveys a folder of delimited text files, on Linux. It reads only the top of each file, finds the header beneath any preamble, and groups the files that have the same columns into *layouts*. It then reports how the layouts descend from each other, which field stations used each and when, which headings seem to have changed units, and which tables can be *stacked*, so that their rows make one table. It never changes a file.

## Running a survey
From the top of this project, build the program, and give it the folder to survey. The folder example/ has five small files to try it on.

    stet build           # writes tmp/main
    tmp/main example

That prints this report:

```text
5 files: 4 in 4 layouts, 1 unassigned

Family tree
===========
L1 (2005-07)  Date | Plot | Cultivar | Yld
├─ L2 (2007-08)  reordered
└─ L3 (2011-08)  added Moisture %
   └─ L4 (2018-07)  renamed Cultivar → Variety; renamed Yld → Grain yield

Layouts
=======
L1  Date | Plot | Cultivar | Yld
    Ames: 1 file, 2005-07
L2  plot | date | cultivar | yld
    Boone: 1 file, 2007-08
L3  Date | Plot | Cultivar | Yld | Moisture %
    Ames: 1 file, 2011-08
L4  Date | Plot | Variety | Grain yield | Moisture %
    Ames: 1 file, 2018-07

Apparent renames
================
Cultivar → Variety (likely, L3 to L4)
    the same words in the cells, the same place in the header, one ends before the other begins
Yld → Grain yield (likely, L3 to L4)
    similar names, values that match after a change of units, the same place in the header, one ends before the other begins

Unit warnings
=============
W1  Yld / Grain yield seems to have changed units
    values near 5340
        Ames: 2 files, 2005-07 to 2011-08
        Boone: 1 file, 2007-08
    values near 5.61, 952 times smaller, as if in t/ha rather than kg/ha
        Ames: 1 file, 2018-07

Combining
=========
L1 + L2 (2 files): can be stacked on all columns
L3 + L4 (2 files): can be stacked on all columns
    but first settle the units of Yld / Grain yield (W1)
L1 + L2 + L3 + L4 (4 files): can be stacked on Date, Plot, Variety, Grain yield
    but first settle the units of Yld / Grain yield (W1)

Unassigned
==========
Boone/notes.txt: no header of two or more columns with rows that line up beneath it
```

The report says that the four tables have four layouts, L1 to L4, which all descend from the one of 2005. In 2018 two columns seem to have been renamed, and the yields seem to have gone from kg/ha to t/ha. So the tables can be stacked, but only once that's been settled. The fifth file is no table, and is listed with the reason.

Renames and unit warnings are guesses for a person to confirm. A warning has two or more *sides*, each with the files that seem to agree on a unit. Beneath each piece of advice, a line such as `but first confirm Soil P → Soil K` names a rename that it needs, directly or in a chain, and that's only possible. In JSON, a combination that needs any ends with `"confirm"`, a list of pairs of keys.

| Option | What it does |
|-|-|
| `--files` | List the files of each layout, and on each side of a unit warning. |
| `--json` | Print the findings as JSON, with each file's layout, delimiter and header line. |
| `--bytes N` | Read at most N bytes of each file. The default is 65,536. |
| `--stations-by-folder` | Name stations by their folders, whatever the tables say. |
| `--decisions FILE` | Settle the guesses and skip tables as FILE says. See [Decisions](#decisions). |

It exits with 0 after a survey, 1 if the system wouldn't let it read some file or subfolder (the report says which), 2 for a wrong option, a folder that it can't open, or decisions that it can't read or obey, and 3 if the report couldn't be written.

Ten thousand files of over 64 KiB take 10 to 15 seconds and about 120 MB on four cores. [Very wide tables take far longer](#time-and-memory).

## What's proved
Stet's prover shows that the following statements are true of every archive. They hold of the findings that are handed to the report or the JSON, in any run that gets that far. The claims are in src/main.stet, src/archive.stet and `survey.of`, and src/rules.stet defines their terms.

**The proofs start from what the survey made of each file.** Finding a file's headers, reading its columns and units, and telling when two headings or two units are the same are only tested. So a header that's missed or misread can still lead to a wrong layout, a false rename or a missing warning. The known cases are under [Limits](#limits).

**Files.** Every name in the folder's listing is in the findings once, as a table or with a reason. Each table is in exactly one layout, and tables share a layout exactly when they have the same columns in the same order. Making the listing is only tested.

**Renames.** Two columns that were found in one header are never a rename, in the list or in the family tree, and no chain of renames joins them. That goes for every header that was found, even in a damaged or skipped file.

**Stacking.** Each layout in a piece of advice has each stacked column, under that heading or one that the listed renames link to it. So two headings of one table are never stacked on each other. But a repeated heading is known only by its order, so one table's first `Flag` is stacked on another's first, whatever each one flags. "All columns" leaves out none of the layouts' columns. That any advice is given at all is only tested.

**Units.**
- If two files are stacked on a column and state different units for it, the advice names a warning that lists each file under its unit. A file's unit is the first that it has of these: one in its row of units, one that a `unit` line gives, one in its heading, or a [word in brackets](#words-in-brackets). This is proved only if some file states a unit for the column and the column isn't bookkeeping there, as a date or a plot number is.
- If a warning about a stacked column has the stacked files on different sides, the advice names it. A warning about one station is also named if one of its sides has just some of those files.

Telling what's bookkeeping, choosing one unit for all the spellings of a heading, and noticing a change of units from the values are only tested. So is the warning for headings whose units differ above the same word, such as `dry`, in a row of units.

**Decisions.** All of the above holds whatever is decided.
- The headings of a `same` line are one column if each is in a layout.
- The headings of a `different` line are never one column, so no chain of renames links them and they're never stacked on each other.
- A `unit` line never overrides a unit that a table states. It can override a word in brackets, so giving m/s to `Wind (knots)` ends its warning beside `Wind (m/s)`.
- A table is skipped exactly when a `skip` line matches it, and has the last such line's number and reason. Any other file keeps its reason.
- No file that a `skip` line matches is offered for combining, or is on a side of a warning.

Reading the lines and handing them to the survey, matching patterns, telling which to refuse or list as unused, giving units and stations to the right tables, keeping tables with one given unit on one side, and saying which renames to confirm are only tested.

**Reading.** A file in the archive, or the decisions file, is opened only after the system has just said that it's a regular file. Each time a name in the archive is examined there's at most one read, from the file's start, of no more than `--bytes`. The program's only other use of files is to open the folder and walk it. The standard library is trusted to open nothing but folders there, and to give the same results on several cores as on one.

The program has no permission to write a file, run a program or use the network.

The check and the open are two system calls. If someone swaps a file for a pipe or a device in the instant between them, it's opened without blocking and closed unread. The file is then listed as unreadable.

## What's only tested
Besides the jobs named above, the survey is only tested in reading stations, dates and serial numbers, proposing renames, choosing parents, avoiding needless warnings, and printing the findings. It isn't proved that the program never panics. Its indexes and lookups are checked at run time.

Drawn archives check that:
- Both reports print each file once, with the right layout or reason, whatever its name and depth.
- Both say to settle just the stacked columns whose values differ a thousandfold, labeled or not.
- Files with equal values bring a warning exactly when their units differ, whether stated or in brackets that count.
- A unit brings the same warnings with a slash, `per` or an exponent, and whether or not its brackets close the heading.
- No spelling of a heading that ends in `T` or `Mg` states that as its unit.
- A serial number is never given as a unit, and hides none.
- Two columns of numbers in one table are no rename, whatever the other headings are and whatever bytes come beneath them.
- A table of numbers is reported the same with wide gaps as with tabs, and its columns are no rename even if it's unassigned.
- Byte-order marks change no report, and marks in a heading or a decision change only how it's shown.
- Numbers are read back whether their points mark thousands or decimals.
- Numbers under a heading that ends in `date` or `year` are a measurement if they're at, on or by it.
- An equals sign in brackets, and remarks beneath blank headings, change nothing that's found, and a padded preamble is no header.
- A table's stations are the places in its column, and none of its summaries.
- The largest of a file's tables decides its layout.
- Advice asks to confirm just the possible renames that its headings need.
- Each `same` or `different` line is obeyed, unused or refused as a slow model says, and unused ones have no effect.
- A given unit is read as one in a row of units is, and tables that are given the same one are never on opposite sides.
- The tables that `skip` lines leave are reported just as if the skipped ones were damaged, and a `skip` line is unused exactly when it counts for no table.

One script checks the built program against 4,000 tables with a known history, with and without a decision for each, and with hundreds of them skipped. Another runs it among real pipes, sockets and links, and asks the kernel what it opened. A third gives it long lists, a thousand loggers, thousands of decisions and very wide tables, with a time limit.

To check all of this yourself, run `stet prove --thorough` and then `stet test --thorough --scripts`.

## Decisions
Once you've checked a guess, you can settle it in a file that you pass to `--decisions`. The file is UTF-8, with one decision on a line. Bars separate its fields, which are trimmed. Blank lines and those that begin with `#` are ignored.

```text
# Checked against the field books
same | Yld | GY
different | Soil P | Soil K
unit | Height | cm | *
station | Boone | incoming/BNE*
skip | working copy | * copy.csv
```

| Line | What it does |
|-|-|
| `same\|A\|B` | Makes two headings one column, whatever the evidence. It counts as a rename, and guesses give way to it. These renames are listed first, as `confirmed`. In JSON they're likely, with the evidence `["decided"]`. |
| `different\|A\|B` | Treats two headings as if a table had them side by side. |
| `unit\|HEADING\|UNIT\|PATTERN` | Gives the unit to matching tables with that very heading, as a row of units would, unless they state another. `-` and `NA` are no units, so a line that gives one is unused, but a word such as `score` will do for a column with no unit. Tables that are given the same unit no longer seem to differ, whatever their values. Other tables are still compared with them. |
| `station\|NAME\|PATTERN` | Gives matching tables this station alone, whatever else names one. |
| `skip\|REASON\|PATTERN` | Lists matching tables as unassigned, with a reason such as `skipped on line 6: working copy`. |

A pattern matches a file's whole path below the folder, with `*` for any text, slashes included. Where several `unit` lines apply to one column of a table, or several `station` or `skip` lines to one table, the last counts.

A skipped table is in no layout, so it isn't counted for any station or period, brings no warning and isn't offered for combining. No `unit` or `station` line counts for it, whichever comes first. Layouts are numbered, and family trees drawn, from the tables that remain. But its top is still read, and two columns that it has side by side are still never a rename, so it can refuse a `same` line. Only tables are skipped. Any other file keeps its reason, and so does the decisions file.

A `same` or `different` line is unused if either heading is in no layout, and any other if it counts for no table. Unused lines have no effect. They're listed last, under `Unused decisions`, or by their numbers in the JSON's `"unused"`.

There's no report, and standard error gives the line's number, for:
- A line of no such form, with an empty field, or with one heading twice.
- The first `same` line that, with those above it, would join two columns of one table, or two that any `different` line keeps apart. That table or line is named too.

The file has to be a regular one, so a pipe or a symbolic link is refused unopened. Links among the folders on the way to it are followed. `--bytes` doesn't limit it. If it's within the folder, it's unassigned as `the decisions file`, and rules out no rename.

## How tables are read
This section has the rules that you're likeliest to meet, and NOTES.md has the rest.

### Headings
Headings are compared without regard to case, spacing or punctuation, in decisions too. The marks `*`, `†`, `‡`, `?` and `!` are punctuation, so `Yld*` is the column `Yld`, though it's shown as it's spelled. Other marks are part of a heading, so `Yld§` and `Yld¹` are other columns. `Yld*` beside `Yld` is a repeated heading, shown as `yld (2)`. A byte-order mark is ignored wherever it stands in a table's text.

A heading may have an equals sign in its round or square brackets, as `Lodging (1 = none)` does. Blank headings at a header's end make no columns. If they're fewer than the named ones, as in `Date,Plot,Yield,`, rows may have remarks beneath them, and are sampled like the rest. `Station,Ames,,` and `Trial = Wheat, Sown = autumn` above a header are preamble.

### Tables with spaces
A table that's mostly numbers may be lined up with spaces. It's read word by word if it lines up that way, and otherwise with gaps of two or more spaces between its cells, so `Plot  Yld  Grain yield` has three columns. In JSON its delimiter is `spaces` either way. Spaces leave no mark of an empty cell, so a row that has one isn't sampled.

### Numbers
In a file with semicolons, points mark thousands, so `4.500` is 4500, unless some number in the table's sampled rows can only have a decimal point, as `12.5` and `0.980` can. In other files `4.500` is four and a half.

### Measurements and bookkeeping
A column such as a date, a plot or a variety is *bookkeeping*, and any other is a *measurement*. Only measurements get warnings, and they count for most in relating layouts. With `at`, `on` or `by` after its first word, as in `Nitrate at sowing date`, a heading over numbers is a measurement though it ends as a date's does.

The two uses don't always agree. Warnings and the evidence for renames go by a column's unit and values too, while relating layouts goes by little but the words of its heading. So numbers under `Rain per year` are a measurement for warnings, but not for relating layouts.

### Stated units
A file states a unit in a heading, as `N rate (kg N/ha)` does, or in a row of units. Stated units that differ bring a warning, whether or not the survey can convert them.

The first line beneath the header is a row of units if it has no number or date, and at least as many of its words look like units as don't. A word that stands above numbers doesn't count against it, so `RN,Volts,knots` over readings is one, and `Apollo,failed` over `Brock,4.5` isn't. A word looks like a unit if the survey knows it, it's in brackets, or it's short and has a slash. `per` or an exponent doesn't make it look like one.

A heading states a unit by ending in a known one, or in round or square brackets whose text begins with a letter and divides. A slash divides. In a text of two words or more, so does the word `per`, and so does a word that ends in a letter and then -1, -2 or -3, plain or raised. So `(rep-1)` states nothing. In brackets that begin with anything else, only a known unit at the end is read.

These ways of dividing agree, in headings and in rows of units. `kg N/ha`, `kg N per ha` and `kg N ha⁻¹` are one unit, as are `MJ/m2/d` and `MJ m-2 d-1`. Headings that differ in this way are still different columns, which a rename may link.

If a heading's end states no unit, or only one just after a number, as in `at 13%` or `0-30 cm`, its unit is in the last brackets whose whole text would be a unit at its end. For its unit, for renames and for whether it's bookkeeping, the heading is read as if they closed it. So `Temp (°C) mean` states °C, `Moisture (w/w) %` states %, and `Nitrate (0-30 cm) ppm` states ppm. Brackets inside other brackets aren't searched.

`T` and `Mg`, with just those capitals, are never by themselves the unit that a heading states, and its other spellings in the archive, such as `soil_mg`, are read as it is. A name that ends in that `T` suggests a temperature, unless an earlier word suggests something else. `Mg/ha`, `T/ha` and `Seed mg` do state units, and so do `T` and `Mg` in a row of units. In closing brackets they count as other words there do, for tonnes and milligrams.

### Words in brackets
`Wind (knots)` states no unit by itself, since the survey doesn't know knots and the word doesn't divide. But if a column states a unit in any file, under any of its names, then in a file where it states none, the text in its heading's closing brackets counts as its unit, provided that it begins with a letter. This is for warnings alone, and is no evidence for or against a rename. So `Wind (knots)` brings a warning when it's renamed `Wind (m/s)`. `Yield (dry)` and `Yield (DM)` alone bring none, and `Yield (dry)` over a row that says `t/ha` agrees with `Yield (t/ha)`.

### Serial numbers
Closing round or square brackets with `S/N:` in them, in either case, hold a serial number, as in `Temp, °F (LGR S/N: 1001, SEN S/N: 71)`. For its unit, for renames and for whether it's bookkeeping, the heading is read as if those brackets weren't there. The serial number is still part of the heading: it's shown, it tells layouts apart, and two sensors in one table are two columns.

### Damaged files
A file with a zero byte in its top, as after a logger's power cut, is listed as not text. In UTF-16, it takes a zero character. The whole lines before its first zero still rule out renames, as any file's do.

UTF-8 with a stray byte in its top is read as Latin-1, and its headers rule out renames in both readings.

### Summary rows
A cell in a station column names no station if it has the word mean, average, total, LSD or CV, in any case. If no station is left, the folder names it. A summary row's numbers are still sampled with the rest.

## Limits
These are the known ways in which a report can be wrong, by the harm that they do. Some are bugs, and others are guesses that can't always be right.

### A wrong or missing header
The survey guesses at a doubtful header, and the report doesn't say so.

- **A preamble that's as wide as the header may be taken for it.** `Station,Ames,Crop,Wheat` above `Genotype,DTH,PH,GY` becomes the layout, and the varieties beneath it become stations. A header such as `Line,Mg,K` may be taken for the units of `Site,Ames,Iowa`. Rows of numbers with no header at all, beneath `Station,Ames,`, are taken for that line's table.
- **A line beneath the header may take its place.** That can be a line of types or formats such as `text,numeric,numeric`, an old header that's commented out, or unfamiliar units beneath unfamiliar headings.
- **So may a row with no number in it,** beneath mostly unfamiliar headings. `Apollo,AxB,n.d.` does as the first row or after a blank line, and `Apollo,DE,winter,ok` does beneath `Name,Origin,Habit,`.
- **A table with some columns only one space apart may get a wrong header,** and isn't always unassigned. `Plot no Line   GY` over `1001 L1   4.5` has the columns `Plot no Line` and `GY`, and a preamble with wide gaps may be taken for its header. `Plot Yld Grain yield` over rows of three is unassigned.
- **A table that happens to line up word by word is read so.** `Plot  Variety  Grain yield` over nothing but rows such as `1  Red Fife  4.5` has four columns.
- **Some plain tables are said to have no header.** That happens if the headings are years that go down, as in `Variety,2006,2005,2004`, if every row begins with `#`, as `#1,Apollo,4.5` does, or if four rows are followed by nine lines of remarks. It also happens if the header is one cell short, as with R's row names, if the rows leave off half of their cells, or if a heading recurs beneath itself, as `Check` may.
- **Headings can't be just two years,** so `Variety,Origin,2004,2005` may give way to its first row.
- **UTF-8 with a stray byte makes a layout of its own,** where `Temp °C` is shown as `Temp Â°C`.

### A wrong station or date
- **A long table may go on later than the report says,** since dates come from the top of each file.
- **A file with several tables gets the station and the year of its first preamble,** even if a later table decides its layout.
- **Any column of dates outranks a `Year` column,** even `Release date` or a column of codes such as `1998-01`. Dates decide which layout is the parent, so a wrong one can turn a family tree over.
- **Some dates are misread.** In the name `2015-07-10_1930.csv`, the time of day is taken for the year 1930. The season `2011/12` is taken for December 2011, and `05-07-14` is never read with its year first.
- **A preamble may give the wrong station.** `Station,"USDA, Ames"` gives USDA, and `Station:,,Observer,Jo` gives Observer. A note such as `# Station: name of the field station` outranks a real station column.
- **Summaries and stations can be confused.** A station that's really called `Mean Creek` is lost, while `Means`, `SE`, `C.V.` and `LSD0.05` are taken for stations.

### A false rename
Two columns of one table can be called a rename only if the survey misses or misreads that table's header.

- **Headings of several words with only single spaces between them can't be told apart.** So `Plot Yld Grain yield` doesn't keep `Yld` and `Grain yield` from being called a rename.
- **Some headers aren't seen at all.** One that's cut by a zero byte, comes after it or is beyond `--bytes` rules out nothing. Nor does one in UTF-32, in UTF-16 with no byte-order mark, or in a table with each whole line in quotes.
- **A table with no numbers may rule out no rename,** if it has only spaces between its cells or follows another table with no gap.
- **Decisions whose lines end in a lone CR are read as one line.** If that begins with `#`, they're all dropped without a word, even a `different` line.
- **Wide tables of like values bring many false renames,** such as breeding lines that are listed as renames of each other.
- **Different columns may be stacked with no rename at all.** `Temp -5 cm` is the column `Temp 5 cm`, and a count `n` is another table's nitrogen `N`. A repeated heading is matched by its order, so the flags of `Rain,Flag,Temp,Flag` are stacked on those of `Temp,Flag,Rain,Flag`.

A true rename can be missed too:

- **A line that only looks like a header rules it out, and refuses a `same` line for it.** A glossary's `Yld,Grain yield` does, and so does an editor's backup of the decisions file, if it's within the folder. Skipping that file doesn't help.
- **A header with spaces rules out renames by its single words,** as well as by the headings between its gaps. So `Plot Yld Grain yield` keeps `Yld` and `Yield` apart.

### A missing warning
If no label states a change of units, it has to show in the values, and it may not:

- **Another station's files can make a right warning vanish.** Yields near 4.5 and near 45 bring one, until files near 15 fill the gap between them. More files don't help, unless one station has two or more on each side.
- **Rain that changes from millimeters to inches can get no warning,** though that's 25-fold. The more a column varies within each file, as rain with much drizzle does, the wider the gap has to be.
- **A small change isn't noticed,** such as kg/ha to lb/ac. Nor is a change in a file with fewer than two nonzero values, or to Fahrenheit in readings below 45.
- **Some numbers aren't compared.** That goes for `4 500`, `4500*`, `4.5 t/ha`, `−1.5` with a true minus sign, and a column that's mostly words such as `ND`.
- **Some numbers are read a thousand times too large or too small,** which can hide a change. In a file with semicolons, decimals that all have three places are too large, unless one is below 1 or has four digits before its point. One stray `12.5` there makes the whole table's thousands too small. In a file with no semicolons, the decimal commas of `-0,512` and `1013,250` are taken to mark thousands.

These changes of label show only if the values differ greatly, or not at all:

- **Units are only seen in a heading or in the first line beneath it.** So they're missed in a preamble, in a `Unit` column, on a second line, beneath a repeat of the header, or inside a serial number's brackets. A row of units with a `1` in it is taken for data.
- **Capitals don't tell units apart.** `Cd (mg/ha)` is taken to be in t/ha, as `Mg/ha` is, and `ML/ha` agrees with `mL/ha`.
- **Brackets that begin with a number are read only at their end.** `Rain (0.1 mm)` agrees with `Rain (mm)`, and `Seed (100 g)` with `Seed (g)`. `(1000 seeds ha-1)` and `(1000 seeds ac-1)` state nothing, though with a slash or `per` they'd bring a warning.
- **An unfamiliar unit needs brackets, and has to divide.** `Yield tons/ha` and `Yield cwt/ha` both state hectares. `Sun (ly)` and `Sun (MJ)` state nothing, and nor do the marks for inches and feet in `Height (")` and `Height (')`.
- **A word may hide the unit in a heading's brackets.** `avg` in a row of units hides the change from `Wind (knots)` to `Wind (m/s)`, and so does a `unit` line that gives the first m/s.
- **Some measurements pass for bookkeeping,** over unfamiliar units that don't divide. `Time` gets no warning over `h` and `min`, even if `unit` lines give them. `NO` is taken for a number, though it may be the gas, and `Nitrate sowing date` for a date.
- **Bookkeeping gets no warnings,** so `Date (dd/mm/yyyy)` is stacked on `Date (mm/dd/yyyy)`.

### A needless warning
- **Two spellings of one unit may seem to differ.** `knots` and `kt` do, and so does a lone `m-2` in a row of units beside `/m2` or `per m2`. `K` and `kelvin` in rows of units bring a warning whose sides are both "labeled K".
- **Brackets that hold no unit may be taken for one.** `(plot A-1)`, `(as per protocol)` and the brackets of `Ratio (C/N) mean` are. `Yield (dry)` with no row of units brings a warning beside `Yield (t/ha)`.
- **So may the end of a heading.** `Yield at 13%` states %, and `SW_IN` states inches. Where no file has the capitals `Mg`, `soil_mg` and `SOIL MG` are in milligrams. `Grain T` is taken for a temperature even if it's in tonnes.
- **A first row of words may be taken for units,** as `border,failed` is over `2,4.5`.
- **Bookkeeping may pass for a measurement,** as `Sown on date` does over days of the year.
- **Numbers that are misread a thousandfold,** as above, seem to be in another unit.
- **A table with no decision may get a warning though it agrees with some that were given a unit.** That happens where only the decision keeps those on one side. Beside maize near 230 and soybean near 90, both given cm, a third table near 90 may still be maize in inches. Giving it the unit too ends the warning.
- **A given word doesn't hide the units in the headings above it.** Tables with `dry` in their row of units, beneath `Yield (kg/ha)` and `Yield (t/ha)`, keep their warning even if both are given `dry`.

### Time and memory
- **Wide tables whose headings keep changing are slow.** Twenty tables of genetic markers take about 18 seconds with 500 new headings each, and over four minutes and 1 GB with 2,000.
- **Memory grows with the columns of all the files.** Two thousand spectra of 2,000 columns take about 3.4 GB. A long list with many rows that have no number, such as a seed list, takes about 200 KB more than another file.

## Finding your way in the code
src/main.stet runs the command, and src/archive.stet is the only module that uses files. src/tables.stet turns the top of a file into a table, with src/header/ to find its header and src/headings/ to say what its headings mean. src/survey.stet then works out the layouts, renames, families and advice, with src/warnings/ for the warnings.

A module's tests are in it or beside it, in a .tests file of the same name. src/fixtures.tests has the helpers that they share, and the scripts in test/ try the built program. The spec functions and the tests' slow models may look like copies of the code, but they're what checks it, so keep them apart from it.
