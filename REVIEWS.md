# Reviews

## 2027-01-06, at 2fb4919

No wrong route, trip, total or rounding was found, and no panic or lost pick. There are two small
bugs. In both, a good pick list is refused.

### What was tried
- 4,000 drawn problems of up to 7 aisles and 8 picks, with many ties, slanted backs, depots anywhere
  and lengths from 0.001 to over 10^13. The printed directions were followed line by line, and
  compared with a separate exact search, a search of every way to cut, a model of the README's
  rounding, and the same list shuffled. All agreed. Which of two equal routes wins wasn't modeled.
- 15,000 lists with stray quotes, line breaks and spaces, and about 120 odd headers, names, numbers,
  layouts and options.
- A list given twice, cut short or reached through a link, the output piped back in, and a full or
  closed output.
- A million picks in a million aisles, in one aisle, at one place and with a cart. A name of 1 MB,
  and 16,000 columns. 900 picks in 40 aisles took at most 0.22 s, at five capacities.

### Bugs
Both use the layout `{"aisle_lengths": [100, 100], "spacing": 3, "depot": 0}`. Each list below should
give the route to nuts, with `4  in total`. Each exits with 1 instead.

1. **An empty row is refused if it's above the header, or is just a space.** NOTES.md says that the
   command ignores a row of empty cells, and spaces around a cell.
   - `printf ',,\nitem,aisle,depth\nnuts,1,2\n'`, as a spreadsheet with a blank first row is saved,
     gets `item: there's no column with this name (no field matches '' or '' or ''), on line 1`. The
     same row below the header is ignored, and so is a bare line break above it.
   - `printf 'item,aisle,depth\nnuts,1,2\n \n'` gets `a row has a different number of cells than the
     header, on line 3`. Without the space, it's accepted.
2. **Two columns with no name are refused if they have spaces in them.**
   `printf 'item, aisle, depth, , \nnuts, 1, 2, , \n'` gets `two columns have the same name, on line
   1`. Without the spaces it's accepted, and NOTES.md says that spaces around a cell are ignored.

### For the owner to decide
These aren't counted as bugs, but each could hurt a user. They use the same layout, unless they say.

- **`--decimals` often prints a length that isn't the nearest.** This is the open question in
  NOTES.md: the ticket asks for the nearest, and the program makes the lengths add up instead. With
  300 picks at half-unit depths, in 40 aisles 2.5 apart, `--decimals 0` put 96 of 357 steps off
  their nearest. A step of 2.5 was 3 early in the sheet, and 2 later.
- **With a cart, more lengths may be off their nearest than need be,** since the trips are fitted
  before their steps. With picks at depths 1.2 and 1.7 of aisle 1, `--capacity 1 --decimals 0` prints
  2 + 1 = 3 for both trips, and 6 in all. That's three lengths off their nearest, where 1 + 1 = 2
  and 2 + 2 = 4 has one.
- **The rule for cartloads can nearly double the walk,** which is the limit that README.md names.
  With picks at depths 1 and 99 of both aisles, `--capacity 2` walks 402. The shallow pair and then
  the deep pair would be 216.
- **A long list that just misses fitting the cart takes minutes.** 30,000 picks in 40 aisles, all
  with a load of 0 but for two with 1, took 149 s with `--capacity 1 --load kg`. README.md gives
  this growth, and SPEC.md asks only for hundreds of picks.
- **A list that's cut short can give a route with no warning,** since the last line needs no line
  break. `nuts,1,12.5` cut to `nuts,1,1` sends the picker to depth 1. CSV allows such a last line.

## 2027-01-06, at 42a88e1

A second review, of what the first left out. No wrong route, tie, trip or total was found, and no
panic. There's one small bug. The code hasn't changed, so the two bugs above are still open.

### What was tried
- Ties. 20,000 drawn problems were compared, byte for byte, with a separate model of README.md's
  rules: which stretches, in what order, when items are collected and where steps end. 16,000 had up
  to 12 aisles and 24 picks, and 4,000 had a cart and up to 7 picks. All agreed.
- The library, copied alone into a new project, where the demo passes `stet release`. It was called
  with empty and odd names, and with lengths, loads, capacities and aisles at and past their limits.
- About 250 odd layout files, command lines, headers, numbers, names and line endings, such as
  repeated JSON fields, exponents, byte-order marks and columns that resemble `depth`.
- Input shaped to be slow: 200,000 picks at one place or at depths that might share a hash, 2,000
  quoted columns, and millions of spaces, quotes, accents or blank lines. Each took under 0.5 s.
  Carts on up to 10,000 aisles kept to README.md's times.

### Bugs
This and the cases below use the layout `{"aisle_lengths": [100, 100], "spacing": 3, "depot": 0}`.

1. **A no-break space around a cell isn't ignored,** so a good list is refused. Text that's pasted
   from a web page often has them. NOTES.md says that spaces around a cell are ignored, and the
   command does count this one as a space when it calls a name blank. Each list below should give
   the route to nuts, with `4  in total`. Each exits with 1, and its error points at a cell that
   looks right.
   - `printf 'item,aisle,depth\nnuts,1,2\xc2\xa0\n'` gets `depth: must be a number with at most 3
     decimal places, on line 2`. An ideographic space, U+3000, gets the same.
   - `printf 'item,aisle,depth\xc2\xa0\nnuts,1,2\n'` gets `depth: there's no column with this name`.
   - `printf 'item,aisle,depth\nnuts,1,2\n\xc2\xa0,,\n'` gets `item: can't be blank, on line 3`.

   Before a name, the space is kept and changes the order, so that bolts is listed after nuts.

### For the owner to decide
- **A value in a column with no name is ignored, which can hide a decimal comma.**
  `printf 'item,aisle,depth,\nnuts,1,12,5\nbolts,1,3,\n'` sends the picker to depth 12 for nuts, with
  no warning, where 12,5 may have meant 12.5. If the row has more cells than the header, it's refused.
- **A list whose lines end in U+0085 can lose every pick,** since it's all read as the header. Text
  converted from EBCDIC may have that line ending.
  `printf 'item,aisle,depth,note\xc2\x85nuts,1,7,top\xc2\x85bolts,2,5,low\xc2\x85'` prints
  `0  in total`, and exits with 0. It takes a last column that's ignored, and no two cells alike, so
  a longer list would nearly always be refused. README.md counts only LF and CR as line breaks.
- **A row of empty cells is refused if it has more or fewer than the header,** as in
  `printf 'item,aisle,depth\nnuts,1,2\n,,,\n'`. NOTES.md says that a row of empty cells is ignored.
  It's worth settling along with the first review's bug 1.
