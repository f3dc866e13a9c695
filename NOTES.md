# Notes

## Open questions about the spec
None.

## Rules that must always hold
1. No round trip that collects my items is shorter than the one I'm given, with each slant at the
   back counted at its rounded length.
2. The route starts and ends at the depot, and never cuts through shelves.
3. I collect every item on my list exactly once, at the place where it is.
4. The steps add up to exactly the length that's reported.
5. The same layout and items give the same route, however the list is ordered, and ties go the way
   that the README says.
6. A layout or an item that makes no sense is refused with the reason, and never guessed at.
7. A layout and items that make sense always get a route.
8. Hundreds of picks are planned with no wait that I'd notice.
9. If the command prints a route, every pick on my list is on it. Each line below the header, other
   than an empty row, is one pick, whatever quotes and line breaks the file has.
10. No trip carries more than the cart takes, and every pick is collected on exactly one trip.
11. No other way to cut the picks' order into cartloads walks less, and the trips add up to exactly
    the total.
12. The same picks and loads give the same trips, however the list is ordered.
13. `--decimals` never changes where I walk, what I pick, or which trip it's on.
14. With `--decimals N`, no length is printed with more than N decimal places, and the last line is
    always the true total, rounded.
15. Adding empty rows, or spaces around cells, never changes my route or gets my list refused, apart
    from an unusual line break in the header.

With a cart, rules 1, 2 and 4 are about each trip and its own picks, and rules 3 and 9 are about all
the trips together. Rule 7 then also needs each pick to fit the cart, and a total of at most 10^15.
With `--decimals`, rule 4 and the sum in rule 11 hold of the printed lengths too.

## Other rules that a user would notice
- A distance with more than three decimal places is refused, and not rounded.
- An aisle may be written with a point and zeros, as in `2.0`, but not as `2.000`, which could mean
  two thousand.
- Aisle lengths and spacings have to be above 0. With one aisle there's no gap, so a single number
  for `spacing` isn't used.
- A layout is refused if its aisle lengths, its spacings and the depot's offset add up to more than
  10^14, so that any route's length fits in 64 bits.
- With no picks, the route has no steps. Items right at the depot are collected by a first step of
  length 0.
- A step ends only where the picker turns, collects something or finishes.
- If several picks aren't in the warehouse, the error names the first by aisle, depth and name.
- The command refuses a layout with an unknown field, a pick list with no header row, and an item
  with a blank name, which is one that has only spaces and invisible characters. A list of only
  empty rows is refused for having no `item` column, on line 1.
- The command ignores other columns of a pick list. But it refuses two columns with the same name,
  apart from the spaces around it, even if it would ignore both. A name of only spaces is no name,
  and any number of columns may have none.
- If a header has an unusual line break, and also repeats a name, isn't valid CSV or has a cell that
  spans lines, that other fault is the one that's reported.
- The refusal of a cell that spans lines gives the line on which the first such cell begins,
  counting from 1, blank lines too. An empty row is refused for it, however many cells it has. A
  row above it that can't be read is reported first.
- If that cell's row isn't valid CSV either, as with a quote that's never closed or the wrong number
  of cells, that's the reason that's given. So a carriage return outside quotes, with no line feed
  after it, is refused as a bad line ending.
- A file that isn't UTF-8 counts as one that can't be read, so the command exits with 2.
- In a route, the command prints a control character or a text direction override in an item's name
  as U+FFFD, and leaves out the invisible direction marks. In an error, it escapes a control
  character, as in `\x0b`.
- The load column may be any that has a name, even `aisle` or `depth`. Without `--load`, a column
  called `load` is ignored like any other.
- If a row has a bad load and another bad cell, the other is the one that's reported. So is a
  missing `item`, `aisle` or `depth` column, before a missing load column.
- A load that's too large to read, above about 9.2 × 10^15, is refused as such a depth is: as not a
  number, with its line, and not as too much for the cart.
- The library reports a bad capacity first, then the first negative load in the trips' order, and
  then the rest in the command's order.
- Where lengths rounded to the nearest wouldn't add up, those closest to a half go the other way. Of
  two that are as close, the earlier is the one that's rounded up. The trips are fitted to
  `all trips` first, and then each trip's steps to its `in total`.
