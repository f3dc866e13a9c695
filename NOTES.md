# Notes

## Rules that must always hold
1. No round trip that collects a route's picks is shorter than that route, whether it's for my whole
   list or for one trip of a cart. Lengths are compared before `--decimals` rounds them, with each
   slant at the back rounded up to a thousandth.
2. Every route starts and ends at the depot, and never cuts through shelves.
3. If I get directions, I collect every pick on my list exactly once, at the place where it is, and
   so on just one of a cart's trips. Each line below the header, other than an empty row, is one
   pick, whatever quotes and line breaks the file has.
4. Each route's steps add up to exactly its length, and a cart's trips to exactly their total. So do
   the lengths that are printed with `--decimals`.
5. The same layout, picks, loads and options give the same route or trips, however the list is
   ordered, and ties go the way that README.md says.
6. A layout or a pick that makes no sense is refused with the reason, and never guessed at.
7. A layout and picks that make sense always get a route. With a cart they always get trips, so long
   as each pick fits the cart and the least total is at most 10^15.
8. Hundreds of picks are planned with no wait that I'd notice.
9. No trip carries more than the cart takes.
10. No other way to cut the picks' order into cartloads walks less, before `--decimals` rounds it.
11. `--decimals` never changes where I walk, what I pick, or which trip it's on.
12. With `--decimals N`, no step's length or total is printed with more than N decimal places, and
    the last line is always the true total, rounded.
13. Adding empty rows, or spaces around cells, never changes my route or trips or gets my list
    refused, apart from an unusual line break in the header.

## Other rules that a user would notice
- A distance with more than three decimal places is refused, and not rounded.
- An aisle below 10^15 may be written with a point and zeros, as in `2.0`, but not as `2.000`, which
  could mean two thousand.
- With one aisle there's no gap, so a single number for `spacing` isn't used.
- With no picks, the route has no steps. Items right at the depot are collected by a first step of
  length 0.
- A step ends only where the picker turns, collects something or finishes.
- An item's name is blank if it has only spaces and invisible characters.
- A list of only empty rows is refused for having no `item` column, on line 1.
- Two columns with the same name, apart from the spaces around it, are refused even if both would be
  ignored. A name of only spaces is no name, and any number of columns may have none.
- The error for a missing `item`, `aisle` or `depth` column shows up to three of the header's other
  names, each cut to 40 characters.
- The refusal of a cell that spans lines gives the line on which the first such cell begins.
- A file that isn't UTF-8 counts as one that can't be read, so the command exits with 2.
- In a route, the command prints a control character or a text direction override in an item's name
  as U+FFFD, and leaves out the invisible direction marks. In an error, it escapes a control
  character, as in `\x0b`.
- The load column may be any that has a name, even `aisle` or `depth`.
- A load that's too large to read, above about 9.2 × 10^15, is refused as such a depth is: as not a
  number, with its line, and not as too much for the cart.
- If two lengths are as close to a half, and `--decimals` can round only one up, it's the earlier.

### Which fault is reported first
The command line is checked first, then the layout, and then the pick list, a row at a time from the
top. Only then are the picks checked against the warehouse and the cart, as README.md says. Within a
row, the first of these is reported:

1. It isn't valid CSV, as with a quote that's never closed, or a carriage return outside quotes with
   no line feed after it. But if it has more cells than the header by then, that's the reason given.
2. It's the header and repeats a name, or it's a pick with a different number of cells than the
   header. In a header that spans lines, names are compared with the spaces around them.
3. It has a cell that spans lines. An empty row is refused for this, however many cells it has.
4. It's the header, and has an unusual line break.
5. It's the header, and lacks `item`, `aisle`, `depth` or the load column, in that order.
6. Its item, aisle or depth is bad, whichever is furthest left. But an aisle that's a whole number
   as a program prints a float, such as `1e+0`, comes after the other two.
7. Its load is bad.
