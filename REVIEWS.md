# Reviews

## 2027-01-09, of commit 7506ff3

Tried about 150 small archives by hand, for preambles, units, dates, stations, decisions and the limits that README.md and NOTES.md name. Also tried 4,000 random archives with odd headings, damage and random decisions, 5,000 layouts at once, tables of 2,000 columns, pipes, links, a folder 300 deep, odd names, a 50 GB sparse file and a full output device. There was no panic, no lost file and no fault in `skip`. Files that the system refuses to read, and files swapped during a survey, weren't tried.

### Bugs, worst first
Each was seen in the built program, with no options. `\n` ends a line.

**1. Two columns of a table that's lined up with spaces are called a rename.**
- `Ames/2005.csv`: `Date,Plot,Yld\n2005-07-10,1,4.5\n2005-07-11,2,4.6`
- `Ames/2007.csv`: `Date,Plot,Grain yield\n2007-07-10,1,4.5\n2007-07-11,2,4.6`
- `Ames/2006.txt`: `Plot  Yld  Grain yield\n1     5.1  4.5\n2     5.2  4.6`

Right: no rename. SPEC.md says "any table", and NOTES.md excuses a table with spaces only if it has no numbers. Got: 2006.txt is unassigned, `Yld → Grain yield` is likely, and the other two "can be stacked on all columns" with nothing to confirm.

**2. So are two columns of a table whose first heading begins with `#`.**
- `Ames/2005.csv`: `Date,Plot,# heads\n2005-07-10,1,45\n2005-07-11,2,46`
- `Ames/2007.csv`: `Date,Plot,Heads counted\n2007-07-10,1,45\n2007-07-11,2,46`
- `Ames/both.csv`: `# heads,Heads counted\n450,40\n460,41`

Right: no rename, by the same rule. Got: `# heads → Heads counted` is possible, and the first two are offered for stacking on it.

**3. With semicolons, `4.500` is read as four and a half, which hides a thousandfold change.**
- `Ames/a.csv`: `Date;Plot;Yield\n01.07.2005;1;4.500\n01.07.2005;2;4.600\n01.07.2005;3;980`
- `Ames/b.csv`: `Date;Plot;Yield\n01.07.2006;1;4,5\n01.07.2006;2;4,6\n01.07.2006;3;0,98`

Right: a warning. NOTES.md says that if cells fit either decimal mark, it's a comma in a file with semicolons, so a.csv is near 4,500. Got: "can be stacked on all columns", with no warning. If b.csv has `4500`, `4600` and `980`, the same values, there's a false one. A test in src/cells.stet expects today's reading.

**4. A preamble is taken for the header, and the varieties become stations.**
- `Ames/a.csv`: `Station,Ames,Crop,Wheat\n\nGenotype,DTH,PH,GY\nG1,100,80,4.1\nG2,101,85,4.2\nG3,102,90,4.3`

Right: the layout `Genotype | DTH | PH | GY`, at Ames, since SPEC.md finds the header "beneath any preamble". Got: the layout `Station | Ames | Crop | Wheat`, at the stations G1, G2, G3 and Genotype. It's the same with 40 rows, or with no blank line.

**5. A table gets the station and year of another table in its file.**
- `X/a.csv`: `Station: Ames\nYear: 2005\nPlot,Yield\n1,4\n2,5\n\nStation: Boone\nYear: 2006\nPlot,Yield,Height\n1,4,80\n2,5,81\n3,5,82`

Right: Boone used `Plot | Yield | Height` in 2006, as that table's own preamble says. Got: Ames used it in 2005, and Boone isn't in the report.

**6. A release date or a code outranks the `Year` column.**
- `Ames/2015.csv`: `Year,Variety,Release date,Yield\n2015,Apollo,1987-03-01,4\n2015,Brock,1999-05-01,5`

Right: 2015, as both the rows and the name say. Got: "1987-03 to 1999-05", and dates decide which layout is the parent. Likewise `Year,Line,Yield` over `2015,1998-01,4` is dated 1998-01, and `Year,Plot,Yield` over `2015,1.1.01,4` is dated 2001-01.

**7. Plain tables are said to have no header.**
- `Ames/a.csv`: `Plot,Lodging (1 = none),Yield\n1,1,4\n2,3,5\n3,1,4`
- `Ames/b.csv`: `Date,Plot,Yield,\n2005-07-01,1,4500,hail\n2005-07-01,2,4600,ok\n2005-07-01,3,4600,wet`

Right: a layout for each, since every row lines up, and NOTES.md says that a blank heading is `(unnamed)`. Got: both are unassigned, for "no header of two or more columns with rows that line up beneath it". It's the same with 40 rows.

**8. Milligrams per hectare are taken for tonnes.**
- `Ames/a.csv`: `Date,Plot,Cd (mg/ha)\n2005-07-10,1,4.5\n2005-07-11,2,4.6`
- `Ames/b.csv`: `Date,Plot,Cd (t/ha)\n2006-07-10,1,4.5\n2006-07-11,2,4.6`

Right: a warning, by rule 7. Got: "can be stacked on all columns", with none. Beside the likelier `Cd (g/ha)` there is one, but it says that a.csv is "labeled t/ha".

**9. Twenty wide tables take minutes.** `Ames/2000.csv` to `Ames/2019.csv` each have the header `Marker` and 2,000 random six-letter names of breeding lines, new each year, over 30 rows of `m1` and so on with a random `AA`, `AB` or `BB` in each cell.

Right: seconds, since just 1.3 MB is read, and README.md gives 10 to 15 seconds for ten thousand files. Got: 227 seconds and 1.1 GB. With 500 names it's 16 seconds. The report also lists breeding lines as renames of each other.

**10. A warning says that K differs from K.**
- `Ames/a.csv`: `Date,Plot,Temp\n,,K\n2005-07-10,1,290\n2005-07-11,2,291`
- `Ames/b.csv`: `Date,Plot,Temp\n,,kelvin\n2006-07-10,1,290\n2006-07-11,2,291`

Right: no warning, by rule 8, since the survey knows kelvin and itself shows it as K. Got: a warning with "labeled K, values near 291" on both sides.

### For the owner to decide
These may be deliberate, but could hurt. Each was seen.

Not named in README.md or NOTES.md:
- **Repeated headings are matched by their order.** `Date,Rain,Flag,Temp,Flag` and `Date,Temp,Flag,Rain,Flag` "can be stacked on all columns", which puts the rain's flags on the temperature's.
- **Numbers with marks aren't compared.** Yields such as `4 500`, `4500*` or `4500 a` are stacked on `4.5` with no warning.
- **Inch and foot marks in a heading state nothing.** `Height (")` is stacked on `Height (')` with no warning if their values are close, and so it is on `Height (cm)`.
- **A year-first date with two digits is misread.** `05-07-14` to `05-07-30` under `Date`, in 2005.csv, gives "2014-05 to 2030-07".
- **A table with R's row names is unassigned,** since its header is one cell short.

Named there, and stacked with no warning:
- `Yield tons/ha` on `Yield cwt/ha`, `(1000 seeds ha-1)` on `(1000 seeds ac-1)`, and `Sun (ly)` on `Sun (MJ)`, with close values. The advice does ask to confirm the rename.
- Different units on a second line, in a row with a `1`, in cells (`4.5 t/ha` on `4500 kg/ha`), or with a serial number (`(°F S/N: 1)` on `(°C S/N: 2)`).
- `Wind (knots)` on `Wind (m/s)`, if both are above `avg`, or if a `unit` line gives the first m/s.
- `Time` in `h` on `Time` in `min`, and `Date (dd/mm/yyyy)` on `Date (mm/dd/yyyy)`.
- With no labels, kg/ha on lb/ac, 3 °C on 37 °F, and a file with the one value 4500 on files near 4.6.

Named there, with other harm:
- A header after a zero byte or beyond `--bytes`, or over only words with spaces between them, doesn't stop its columns from being called a rename.
- `Apollo,AxB,n.d.` beneath `Genotype,Pedigree,GY` becomes the header, and so does `Dale,ExF,lost` after a blank line in mid-table. `Site,Ames,Iowa` does above `Line,Mg,K`. The report shows no doubt.
- A note such as `# Station: name of the field station` outranks a real station column. `Means` and `SE` count as stations, and `Mean Creek` doesn't.
- A skipped draft still rules out a rename, and refuses a `same` line for it. This is NOTES.md's open question.
