# Notes

## Rules that must always hold
1. Every file is in exactly one layout, or is listed with the reason that it isn't.
2. Files share a layout exactly when they have the same columns in the same order.
3. Two columns that appear together in any table are never treated as a rename. That holds whatever separates them and whatever marks their headings carry, through any chain of renames, in a file that's skipped or is damaged beneath them, and whatever is decided.
4. A pipe, a socket or a device is never opened, whatever it's called, unless someone swaps it for a file during the survey.
5. Only the top of a file is read, apart from the decisions file, and nothing in the archive is changed.
6. Tables that seem to use different units are never offered for stacking without a warning. They always seem to if they state different units for a measurement, whatever those units are and whatever is decided, or if one states a unit and the other has only a different one in its heading's brackets.
7. Files that all state the same unit for a column, and whose values agree, get no warning about it. Tables that are given the same unit are never on opposite sides of a warning, whatever their values, unless they also state different ones.
8. A serial number is never reported as a unit, and never hides the unit that its heading states.
9. A unit in round or square brackets whose text begins with a letter brings the same warnings whether it's written with a slash, `per` or an exponent. An exponent counts only in a text of two words or more.
10. Every decision is obeyed, listed as unused or refused. So headings that are decided to be different are never stacked on each other, even through a chain of renames.
11. Advice on combining names each possible rename that it needs to link the headings that it stacks.
12. A skipped table is never offered for combining, and is never on a side of a warning.

## Other rules

### Files and headers
- Every name at any depth is examined, whatever its extension, and hidden ones too. Compressed files and spreadsheets are listed as not text. A symbolic link is listed as a special file, and never followed.
- Text is UTF-8, UTF-16 with a byte-order mark, or else Latin-1. A line that `--bytes` cuts is dropped.
- Cells are separated by tabs, semicolons, bars, commas or spaces.
- If a table with spaces can be read both word by word and by its wide gaps, the gaps count if they line up more values beneath the same header, or at least as many beneath a nearer one.
- A header with spaces has no comma, semicolon, bar, tab, colon or equals sign. Between wide gaps, a heading may have a comma before a space, and any but a tab in its brackets.
- A table has two columns or more, and a header of one line, which may begin with `#` and have a row of units beneath it.
- A line that could be either a header or a row of units is taken for the units of the line above if half of its words look like units. One such word, a `no.` or a blank is enough if it has fewer familiar headings, such as Plot or Yield, than the line just above.
- A line that begins with `#` can be a row of units only if it has as many cells as the header. Beneath a header with no `#`, half of its words have to look like units.
- A line of words that reaches beneath a header's blank headings is a new header if it's above values there, begins as the header does or has as many familiar headings. Otherwise it's a row with a remark if the header is mostly familiar or the line stands among its table's values.
- Headings can't be numbers, apart from three or more consecutive years.
- A line isn't taken for a header if one of its words recurs just beneath it, as `Irrigated` may in a column headed Irrigated.
- If a file's top has several tables, the largest decides its layout. A table that's no wider than the one above, with numbers in the same columns, is taken for more of it unless it follows a gap or a title, or has the same first heading.
- Every header rules out renames, even in an unassigned file, and so does any other line with a word above a value. A line with only spaces between its words, such as a sentence, does so only above a line that's mostly values. A header with wide gaps does so above words too, if most of the lines beneath it line up.
- A header that begins with `#` rules out renames both with and without it in its first heading, as `# heads` and as `heads`.
- A header with no rows is a table if it ends the file and has no space after its commas.
- The delimiter and the row of units aren't part of a layout, but a unit in a heading is.
- A blank heading that doesn't end its header is `(unnamed)`.
- In JSON, a byte of a file's name that isn't UTF-8 is written as U+10FE00 plus that byte.

### Stations, dates and values
- A file's station comes from a `Station:` line in the preamble, then from a station column, and then from the file's folder.
- A file's date comes from the sampled rows, then from the preamble, and then from the file's path. Modification times are ignored, since copying an archive changes them.
- A preamble's label gives nothing if it's blank, has a mark for a missing value, or is followed by another label. With no colon or equals sign, it also gives nothing if a familiar heading follows, as in `Station,Latitude,Longitude`.
- Cells such as `10-10-10` may be codes. Unless their heading says date, day or time, they date a file only if nothing else does.
- A folder names a station if it's the first in the path with a letter in its name. Stations are compared as headings are.
- A file whose station column names several stations counts for each, with the file's whole period.
- If a column doesn't show whether the day or the month is first, its period covers both readings. Two-digit years are 1969 to 2068, and years outside 1901 to 2099 are ignored.
- Each column has one decimal mark. If its cells fit either, it's a comma in a file with semicolons, and otherwise a point.
- A point could mark thousands if one to three digits come first, with no leading zero, and three follow each point. Any other number with a decimal point counts against that, even a code such as `1.1` or the missing value `-99.9`. Where points don't mark thousands, `1.234.567` is sampled as a word.
- Marks such as `NA`, and the numbers -99, -99.9, -999, -999.9, -6999, -9999 and -99999, are missing values. Zeros are left out when values are compared.

### Measurements and bookkeeping
- For warnings, renames and relating layouts alike, `at`, `on` or `by` makes numbers a measurement if it comes before a closing `date` or `year`, which a unit may follow.
- For warnings, and as evidence for a rename, numbers are also a measurement under a known unit or one that divides, in the heading or the row of units, apart from a heading's `(day/month/year)` and the like. So they are under a heading such as `Rain per year`, `Tillers to date` or `Yield previous year`. Dates under `Date (dd/mm/yyyy)` are bookkeeping.
- For relating layouts, a unit or an amount makes no such difference, and a heading goes by its words. There `Rain per year` is bookkeeping, since it ends in `year`, and `Date (dd/mm/yyyy)` is a measurement.
- Words in brackets bring no warning for bookkeeping, as with `Date (yyyy-mm-dd)` beside `Date (dd/mm/yyyy)`.

### Families and renames
- Layouts are numbered by their first date, with undated ones last. A parent is the related earlier layout that needs the fewest changes.
- Layouts are related if they share half of the smaller one's columns and half of its measurements.
- A rename needs two or more kinds of evidence, from names, values, place in the header and dates. It's "possible" with barely enough, and otherwise "likely".
- Values that are far apart with no conversion between them, and opposite names such as min and max, rule a rename out. So do different kinds of value, such as numbers and words, whatever their units. If two candidates tie, neither is taken.
- A rename that changes only a serial number, how a unit divides or where its brackets stand is preferred to any other for its two columns. So a new logger that writes °F and °C in the other order has changed neither.
- If two stated units differ and either is unfamiliar, the size of the columns' values is no evidence for or against a rename.
- Headings that differ only in their units aren't ruled out as measuring different things if either unit is unfamiliar.
- A rename holds for the whole archive, and advice on combining assumes it.

### Units and combining
- A heading may end in several serial numbers. Its other spellings, such as `temp_f_lgr_s_n_7` beside `Temp, °F (LGR S/N: 7)`, are read as it is.
- A row of units can hold a serial number: `°F (S/N: 7)` there states °F, and `(S/N: 7)` states nothing. With no brackets, `S/N: 7` is a unit.
- In a row of units, whatever stands under a heading is its stated unit. An empty cell, an underline such as `-----` or a mark for a missing value states nothing, even in brackets. In a table with spaces, a row that lacks some units is read by where its words stand.
- A heading's closing C or F is a unit only with a degree sign, or a name that suggests a temperature.
- In a unit, punctuation such as `.`, `_` or `·` separates words as a space does, apart from a hyphen. An exponent may have a minus sign, an en dash or a caret, as in `ha^-1`. In a row of units, `/m2`, `per m2` and `m2` agree.
- A mark at a unit's end is ignored, so `t/ha*` is t/ha. A `*` within one is read as `·` is, so `mS*m` differs from `mS/m`, in a row of units or in a heading's closing brackets.
- Spellings of one heading, such as `N rate (kg N/ha)` and `n_rate_kg_n_ha`, all state the unit that the earliest such brackets hold, even if one of them ends in `T` or `Mg`. `n_rate_kg_n_ha` is also read as `N rate (kg N ha-1)` is, though that's another column.
- `Seed (mg)` is a spelling of `Seed Mg`, so in an archive with both it states no unit. Its `mg` still counts as a word in brackets.
- Where the word in `Wind (knots)` counts as a unit for a warning, it does for a spelling with no brackets too, such as `wind_knots`. In JSON it's the unit of a warning's side, and not of a layout's column.
- Spellings of a known unit agree, and it's shown by its usual symbol. An unfamiliar unit is compared as a heading is once `per` and exponents are read as slashes, or exactly if it's all punctuation, such as `°`. It's shown as the earliest file on its side of a warning spells it, without enclosing brackets.
- If one unfamiliar word stands under headings that state different units, as `dry` may under `Yield (kg/ha)` and `Yield (t/ha)`, the warning's sides are "kg/ha dry" and "t/ha dry". The first still differs from a row of units that says `kg/ha dry`.
- A warning has no "as if in" guess between two sides if either states an unfamiliar unit.
- For warnings, a heading is followed through its renames, and with or without a unit at its end.
- A warning needs stated units that differ, or a gap between files' values. The gap has to be sevenfold, or to match a conversion for what the heading seems to measure.
- Files that seem to agree are also compared station by station, so a column can have a warning for the archive and others for single stations. A station's needs two files on each side.
- Temperatures go by a station's warmest file in each year, if that puts two years or more on each side. All that year's files with the same label are then on one side, so a change partway through a year isn't shown.
- Tables can be stacked on all their columns, or on those that they share. Only layouts of one family are offered for that.

### Decisions
- The decisions file may have a byte-order mark and CR LF line ends. A line is trimmed before it's checked for `#`. One that isn't UTF-8 is refused by its number.
- A line's first field is in lower case. A pattern is compared exactly, capitals included, and `*` is its only special sign.
- `flag (2)` and `(unnamed)` name a repeated and a blank heading if a layout has such a column. Otherwise they're compared as any heading is.
- A line of the wrong form is refused before any `same` line is judged. If both a table and a `different` line stand in a `same` line's way, the earliest such table is named.
- Any header that rules out a rename also refuses a `same` line, even in an unassigned file.
- A `same` line that only repeats what those above it imply is still listed as a rename.
- A guess that the decisions rule out doesn't stand in the way of the next best. A confirmed rename helps to relate two layouts, and moves no other column's place in the header.
- A given station is compared and spelled as any other is, so `AMES` is shown as `Ames` if an earlier file has that.
- A `unit` line counts for a table that already states that unit.
- Where tables are on one side of a warning only because they were given a unit, it shows their middle value. If just some of them differ from the other sides, it shows the value of those.
- A hard link to the decisions file is the decisions file too.
- A skipped table is listed among the unassigned files by its path, whatever its date. A refusal names it only if no dated table stands in the way.
- A skipped table has no say in how the others' stations are spelled or their headings are read, and its columns aren't a layout's for a line that names `flag (2)` or `(unnamed)`.
