# Reviews

Bugs 1, 2, 3, 7, 13 and 15 have been fixed, apart from the gas `NO` in 13, which the owner accepts. The others are open.

## 2027-01-09, of commit 7506ff3

Tried about 150 small archives by hand, for preambles, units, dates, stations, decisions and the limits that README.md and NOTES.md name. Also tried 4,000 random archives with odd headings, damage and random decisions, 5,000 layouts at once, tables of 2,000 columns, pipes, links, a folder 300 deep, odd names, a 50 GB sparse file and a full output device. There was no panic, no lost file and no fault in `skip`. Files that the system refuses to read, and files swapped during a survey, weren't tried.

### Bugs, worst first
Each was seen in the built program, with no options. `\n` ends a line.

**1. Two columns of a table that's lined up with spaces are called a rename.**
- `Ames/2005.csv`: `Date,Plot,Yld\n2005-07-10,1,4.5\n2005-07-11,2,4.6`
- `Ames/2007.csv`: `Date,Plot,Grain yield\n2007-07-10,1,4.5\n2007-07-11,2,4.6`
- `Ames/2006.txt`: `Plot  Yld  Grain yield\n1     5.1  4.5\n2     5.2  4.6`

Right: no rename. SPEC.md says "any table", and NOTES.md excuses a table with spaces only if it has no numbers. Got: 2006.txt is unassigned, `Yld → Grain yield` is likely, and the other two "can be stacked on all columns" with nothing to confirm.

**2. So are two columns of a table whose first heading begins with `#`.**
- `Ames/2005.csv`: `Date,Plot,# heads\n2005-07-10,1,45\n2005-07-11,2,46`
- `Ames/2007.csv`: `Date,Plot,Heads counted\n2007-07-10,1,45\n2007-07-11,2,46`
- `Ames/both.csv`: `# heads,Heads counted\n450,40\n460,41`

Right: no rename, by the same rule. Got: `# heads → Heads counted` is possible, and the first two are offered for stacking on it.

**3. With semicolons, `4.500` is read as four and a half, which hides a thousandfold change.**
- `Ames/a.csv`: `Date;Plot;Yield\n01.07.2005;1;4.500\n01.07.2005;2;4.600\n01.07.2005;3;980`
- `Ames/b.csv`: `Date;Plot;Yield\n01.07.2006;1;4,5\n01.07.2006;2;4,6\n01.07.2006;3;0,98`

Right: a warning. NOTES.md says that if cells fit either decimal mark, it's a comma in a file with semicolons, so a.csv is near 4,500. Got: "can be stacked on all columns", with no warning. If b.csv has `4500`, `4600` and `980`, the same values, there's a false one. A test in src/cells.stet expects today's reading.

**4. A preamble is taken for the header, and the varieties become stations.**
- `Ames/a.csv`: `Station,Ames,Crop,Wheat\n\nGenotype,DTH,PH,GY\nG1,100,80,4.1\nG2,101,85,4.2\nG3,102,90,4.3`

Right: the layout `Genotype | DTH | PH | GY`, at Ames, since SPEC.md finds the header "beneath any preamble". Got: the layout `Station | Ames | Crop | Wheat`, at the stations G1, G2, G3 and Genotype. It's the same with 40 rows, or with no blank line.

**5. A table gets the station and year of another table in its file.**
- `X/a.csv`: `Station: Ames\nYear: 2005\nPlot,Yield\n1,4\n2,5\n\nStation: Boone\nYear: 2006\nPlot,Yield,Height\n1,4,80\n2,5,81\n3,5,82`

Right: Boone used `Plot | Yield | Height` in 2006, as that table's own preamble says. Got: Ames used it in 2005, and Boone isn't in the report.

**6. A release date or a code outranks the `Year` column.**
- `Ames/2015.csv`: `Year,Variety,Release date,Yield\n2015,Apollo,1987-03-01,4\n2015,Brock,1999-05-01,5`

Right: 2015, as both the rows and the name say. Got: "1987-03 to 1999-05", and dates decide which layout is the parent. Likewise `Year,Line,Yield` over `2015,1998-01,4` is dated 1998-01, and `Year,Plot,Yield` over `2015,1.1.01,4` is dated 2001-01.

**7. Plain tables are said to have no header.**
- `Ames/a.csv`: `Plot,Lodging (1 = none),Yield\n1,1,4\n2,3,5\n3,1,4`
- `Ames/b.csv`: `Date,Plot,Yield,\n2005-07-01,1,4500,hail\n2005-07-01,2,4600,ok\n2005-07-01,3,4600,wet`

Right: a layout for each, since every row lines up, and NOTES.md says that a blank heading is `(unnamed)`. Got: both are unassigned, for "no header of two or more columns with rows that line up beneath it". It's the same with 40 rows.

**8. Milligrams per hectare are taken for tonnes.**
- `Ames/a.csv`: `Date,Plot,Cd (mg/ha)\n2005-07-10,1,4.5\n2005-07-11,2,4.6`
- `Ames/b.csv`: `Date,Plot,Cd (t/ha)\n2006-07-10,1,4.5\n2006-07-11,2,4.6`

Right: a warning, by rule 7. Got: "can be stacked on all columns", with none. Beside the likelier `Cd (g/ha)` there is one, but it says that a.csv is "labeled t/ha".

**9. Twenty wide tables take minutes.** `Ames/2000.csv` to `Ames/2019.csv` each have the header `Marker` and 2,000 random six-letter names of breeding lines, new each year, over 30 rows of `m1` and so on with a random `AA`, `AB` or `BB` in each cell.

Right: seconds, since just 1.3 MB is read, and README.md gives 10 to 15 seconds for ten thousand files. Got: 227 seconds and 1.1 GB. With 500 names it's 16 seconds. The report also lists breeding lines as renames of each other.

**10. A warning says that K differs from K.**
- `Ames/a.csv`: `Date,Plot,Temp\n,,K\n2005-07-10,1,290\n2005-07-11,2,291`
- `Ames/b.csv`: `Date,Plot,Temp\n,,kelvin\n2006-07-10,1,290\n2006-07-11,2,291`

Right: no warning, by rule 8, since the survey knows kelvin and itself shows it as K. Got: a warning with "labeled K, values near 291" on both sides.

### For the owner to decide
These may be deliberate, but could hurt. Each was seen.

Not named in README.md or NOTES.md:
- **Repeated headings are matched by their order.** `Date,Rain,Flag,Temp,Flag` and `Date,Temp,Flag,Rain,Flag` "can be stacked on all columns", which puts the rain's flags on the temperature's.
- **Numbers with marks aren't compared.** Yields such as `4 500`, `4500*` or `4500 a` are stacked on `4.5` with no warning.
- **Inch and foot marks in a heading state nothing.** `Height (")` is stacked on `Height (')` with no warning if their values are close, and so it is on `Height (cm)`.
- **A year-first date with two digits is misread.** `05-07-14` to `05-07-30` under `Date`, in 2005.csv, gives "2014-05 to 2030-07".
- **A table with R's row names is unassigned,** since its header is one cell short.

Named there, and stacked with no warning:
- `Yield tons/ha` on `Yield cwt/ha`, `(1000 seeds ha-1)` on `(1000 seeds ac-1)`, and `Sun (ly)` on `Sun (MJ)`, with close values. The advice does ask to confirm the rename.
- Different units on a second line, in a row with a `1`, in cells (`4.5 t/ha` on `4500 kg/ha`), or with a serial number (`(°F S/N: 1)` on `(°C S/N: 2)`).
- `Wind (knots)` on `Wind (m/s)`, if both are above `avg`, or if a `unit` line gives the first m/s.
- `Time` in `h` on `Time` in `min`, and `Date (dd/mm/yyyy)` on `Date (mm/dd/yyyy)`.
- With no labels, kg/ha on lb/ac, 3 °C on 37 °F, and a file with the one value 4500 on files near 4.6.

Named there, with other harm:
- A header after a zero byte or beyond `--bytes`, or over only words with spaces between them, doesn't stop its columns from being called a rename.
- `Apollo,AxB,n.d.` beneath `Genotype,Pedigree,GY` becomes the header, and so does `Dale,ExF,lost` after a blank line in mid-table. `Site,Ames,Iowa` does above `Line,Mg,K`. The report shows no doubt.
- A note such as `# Station: name of the field station` outranks a real station column. `Means` and `SE` count as stations, and `Mean Creek` doesn't.
- A skipped draft still rules out a rename, and refuses a `same` line for it. This is NOTES.md's open question.

## 2027-01-09, of commit c3ca997

This looks where the review above didn't, and the code is the same. Tried about 140 small archives by hand: loggers' and agencies' formats, glossaries, footers, dates in file names, three sizes of value in one column, and the survey's own report and decisions left in the archive. Also tried twenty years of daily rain, files of 500 stations, 6,000 serial numbers and wide spectra.

The handling of files held up: 300 surveys while files were swapped for pipes and links, too few file descriptors, a path of 5,000 bytes, and every `--bytes` of one file in three encodings. There was no panic, hang, lost file or followed link. Files that lack read permission still weren't tried, since this ran as root.

### Bugs, worst first
Each was seen in the built program, with no options unless they're given. `\n` ends a line, and `\t` is a tab.

**11. Another station's files make a right warning vanish.**
- `Ames/a.csv`: `Year,Yield\n2005,4.5\n2005,4.6`
- `Ames/b.csv`: `Year,Yield\n2006,45\n2006,46`
- `Boone/a.csv`: `Year,Yield\n2005,15\n2005,16`, and `Boone/b.csv` likewise for 2006

Right: a warning, by rule 6. Without Boone, the survey itself says "10 times larger, as if in q/ha rather than t/ha". Got: all four "can be stacked on all columns", with none. It isn't for want of files: ten near 4.5 at one station and ten near 45 at another lose their warning to eleven near 15 at a third.

**12. Rain that changes from millimetres to inches can get no warning.**
- `Ames/a.csv`: `Year,Rain`, over rows for 2005 with 0.25, 5.08, 7.62, 10.16 and 25.4
- `Ames/b.csv`: `Year,Rain`, over rows for 2006 with the same rain in inches: 0.01, 0.2, 0.3, 0.4 and 1

Right: a warning. The change is 25-fold and matches a conversion, and NOTES.md excuses only small ones. Got: "can be stacked on all columns", with none. With ten years of daily rain in each unit, it missed 35 of 40 drawn archives that had much drizzle (wet days from a gamma of shape 0.5 and mean 8 mm, read to 0.1 mm), and 0 of 40 that had less (shape 0.75, read to 0.254 mm).

**13. A measurement whose heading ends in "date" gets no warning, even if its units are stated.**
- `Ames/a.csv`: `Year,Nitrate at sowing date\n,mmol\n2005,4.5\n2005,4.6`
- `Ames/b.csv`: `Year,Nitrate at sowing date\n,µmol\n2006,4500\n2006,4600`

Right: a warning, by rule 7, as there is for `Nitrate at sowing`. Got: "can be stacked on all columns", with none. It's the same for `Biomass at harvest date` at 4500 and 4.5, and for the gas `NO` over `ppt` and `ppb`.

**14. `(0.1 mm)` in a heading is taken to agree with `(mm)`.**
- `Ames/a.csv`: `Year,Rain (0.1 mm)`, over rows for 2005 with 3, 51, 76, 102 and 254
- `Ames/b.csv`: `Year,Rain (mm)`, over rows for 2006 with 0.3, 5.1, 7.6, 10.2 and 25.4

Right: a warning, by rule 7, as there is when a row of units says the same. Got: no warning, and only the rename to confirm. `Seed (100 g)` is stacked on `Seed (g)` with nothing to confirm, if their values are close.

**15. A byte-order mark or an asterisk lets two columns of one table be called a rename.**
- `Ames/2005.csv`: `Year,Plot,Yld\n2005,1,4.5\n2005,2,4.6`
- `Ames/2007.csv`: `Year,Plot,Grain yield\n2007,1,4.5\n2007,2,4.6`
- `Ames/both.csv`: `# Ames\n`, U+FEFF, and `Yld,Grain yield\n5.1,4.5\n5.2,4.6`, as when `cat` puts a note above a spreadsheet's export

Right: no rename, by SPEC.md. Got: a layout that reads `Yld | Grain yield`, and `Yld → Grain yield` as likely, with nothing to confirm. Such a mark also splits a layout in two, with "renamed Date → Date". The rename is likely too if both.csv is `Plot,Yld*,Grain yield\n1,5.1,4.5`, though headings are compared without regard to punctuation.

**16. Decimal commas are read a thousand times too large in a file with tabs.**
- `Ames/a.tsv`: `Year\tPsi\n2005\t-0,512\n2005\t-0,634`
- `Ames/b.tsv`: `Year\tPsi\n2006\t-512\n2006\t-634`

Right: a warning, as there is without the minus signs. The comma in `-0,512` can't mark thousands. Got: "can be stacked on all columns", with none. Nor can the comma in `1013,250`, yet that and `1009,125` are "near 1010000", with a false warning beside `1013,2` and `1009,1`.

**17. An editor's backup of the decisions, or a glossary, stops the survey.** Take 2005.csv and 2007.csv from bug 15, and put `same|Yld|Grain yield` in both `decisions.txt` and `decisions.txt~` in the folder. Run with `--decisions` naming the first.

Right: a report with the rename confirmed, since no table has both columns. Got: exit 2, "it would join two columns of decisions.txt~". Adding `skip|backup|*~` doesn't help. The line is refused too if 2005.csv begins with the glossary `Column,Meaning\nPlot,Plot number\nYld,Grain yield\n\n`, and with no decisions that glossary hides the rename. The archive is a record, so the owner can't take it out.

**18. A time of day in a file's name is read as a year, and turns the family tree over.**
- `Ames/2005-07-10_0930.csv`: `Plot,Yld\n1,4.5\n2,4.6`
- `Ames/2015-07-10_1930.csv`: `Plot,Yld,Height\n1,4.5,80\n2,4.6,81`

Right: 2015 added Height. Got: the second is dated "1930-01 to 2015-07" and is the parent, and 2005 "removed Height". Seasons are misread as well: `2011/12`, `2010/11` and `2019/20` under `Season` give "2010-11 to 2011-12" (those are months), and 2019 is lost.

**19. A preamble gives the wrong station.**
- `in/a.csv`: `Station,"USDA, Ames"\n\nPlot,Yield\n1,4\n2,5`
- `in/b.csv`: the same with `"USDA, Boone"`

Right: two stations, since each name is one quoted cell. Got: "USDA: 2 files". Also, `Station:,,Observer,Jo` gives the station Observer, though NOTES.md says that a blank label gives nothing.

**20. A line beneath the header takes its place.**
- `Ames/a.csv`: `Genotype,GY,PH\ntext,numeric,numeric\nG1,4.1,80\nG2,4.2,81`
- `Ames/b.csv`: `Date,Plot,Yield\n# Date,Plot,Yld\n2005-07-01,1,4\n2005-07-02,2,5`

Right: the first line of each. Got: the layouts `text | numeric | numeric (2)` and `Date | Plot | Yld`. A USGS table with `agency_cd`, `site_no`, `datetime`, `flow` and `flow_cd` gets the layout `5s | 15s | 20d | 14n | 10s`, from its line of formats.

**21. More plain tables are said to have no header.**
- `Variety,2006,2005,2004\nApollo,4.1,4.2,4.3\nBrock,4.4,4.5,4.6`, though NOTES.md allows three consecutive years
- `Plot,Variety,Yield\n#1,Apollo,4.5\n#2,Brock,4.6\n#3,Cole,4.7`
- `Plot,Variety,Yield` over four good rows, a blank line and nine lines of remarks

Right: a layout for each, since every row lines up. Got: "no header of two or more columns with rows that line up beneath it".

**22. Decisions are dropped without a word if their lines end in a lone CR.** Take 2005.csv and 2007.csv from bug 15, with the decisions `# checked\rdifferent|Yld|Grain yield\r`.

Right: it's obeyed, unused or refused, by rule 12. Tables with such line ends are read. Got: exit 0, no unused lines, and the two are stacked on a likely rename.

### For the owner to decide
These may be deliberate, but could hurt. Each was seen.

Not named in README.md or NOTES.md:
- **Capitals don't tell units apart.** `Irrigation (ML/ha)` is stacked on `Irrigation (mL/ha)` with no warning if their values are close.
- **Units in a preamble or in a column aren't compared.** `Units: kg/ha` is stacked on `Units: lb/ac` with no warning, and so are tables whose `Unit` columns say so.
- **Some columns' numbers aren't compared.** `ND`, `ND`, `ND`, 4500 and 4600 are stacked on values near 4.5 with no warning, as is `−1.5` with a true minus sign on -1500.
- **Wide tables take much memory.** 2,000 spectra of 2,000 columns, 119 MB in all, took 8 seconds and 3.4 GB. It grows with the number of files.
- **UTF-16 with no byte-order mark rules out no rename.** Nor does UTF-32, or a table with each whole line in quotes. All three are unassigned.
- **A table whose rows leave off half their cells is unassigned,** as `Date,Plot,Yield,Pest,Disease,Notes` is over rows of three.

Named there, with this harm:
- Case and punctuation are ignored, so `Temp -5 cm` is stacked on `Temp 5 cm`. In `Year,Variety,n,N,Yield`, the count `n` is stacked on another table's nitrogen `N`.
- A preamble outranks a station column, so the glossary line `Station,Where the trial was grown` becomes the station.
- A heading may end in a known unit, so incoming sunlight, `SW_IN`, is "labeled inches" and brings a needless warning beside `SW_IN (W/m2)`.
- Headings can't be just two years, so `Variety,Origin,2004,2005` gives way to its first row, `Apollo,US,NA,NA`.
- A heading can't recur beneath itself, so `Plot,Check,Yield` over `1,Check,4.5` is unassigned.
