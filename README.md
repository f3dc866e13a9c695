# pickpath

In a warehouse, a picker leaves a depot, collects items from the shelves and comes back. pickpath
finds the shortest such walk in one block of parallel aisles, and always breaks ties the same way.
It can also split a long list into cartloads. It's a Stet library for warehouse software, with a
small command that prints directions.

## Finding a route

Build the command with `stet build`, which writes tmp/main, or with `stet release`, which writes
out/main. Then give it a layout and a pick list. It prints a line for each step, beginning with the
step's length. Run the examples on this page from the top of the project.

    $ cat example/layout.json
    {"aisle_lengths": [20, 20, 20, 20], "spacing": 3, "depot": 1.5}
    $ cat example/picks.csv
    item,aisle,depth
    washers,2,18
    bolts,1,10
    tape,2,1
    hinges,4,12.5
    nuts,1,10
    $ tmp/main example/layout.json example/picks.csv
     1.5  along the front to aisle 1
      10  along aisle 1 to depth 10, pick bolts, nuts
      10  along aisle 1 to depth 20
       3  along the back to aisle 2
       2  along aisle 2 to depth 18, pick washers
       2  along aisle 2 to depth 20
       6  along the back to aisle 4
     7.5  along aisle 4 to depth 12.5, pick hinges
    12.5  along aisle 4 to depth 0
       6  along the front to aisle 2
       1  along aisle 2 to depth 1, pick tape
       1  along aisle 2 to depth 0
     1.5  along the front to the depot
      64  in total

If the second file is left out or is `-`, the picks are read from standard input. The command exits
with 1 for a bad layout or pick, 2 for a bad command line or a file that can't be read, and 3 if the
output couldn't be written, as when a pipe is closed early.

It uses Ratliff and Rosenthal's method, which is exact, and takes time in proportion to the number
of aisles and picks once they're sorted. The command plans 900 picks in about 3 ms, and a million
picks in a million aisles in about 4 s and 700 MB.

## The warehouse

    back    +-----+-----+-----+   depth = the aisle's length
            |     |     |     |
    aisle   1     2     3     4
            |     |     |     |
    front   +--D--+-----+-----+   depth = 0

- Aisles are numbered from 1, from the left. Spacing is from the center of one to the next.
- Aisles have no width. The picker walks on center lines, and reaches the shelves from there.
- The depot, D, is given by how far it is to the right of aisle 1. It may be in front of an aisle,
  between two, or beyond the outer ones, so it may be negative.
- An item is given by its aisle and its depth, which may be at either end.
- If two neighboring aisles differ in length, the back cross aisle runs straight from the end of one
  to the end of the other. That distance is rounded up to a thousandth, and "shortest" is measured
  by those rounded lengths. Nothing else is rounded, unless `--decimals` asks for it in print.
- Distances are in any one unit, with up to three decimal places.

## The two files

**The layout** is a JSON object with exactly these three fields.

| Field | What it gives |
|-|-|
| `aisle_lengths` | A list with the length of each aisle, from the left. There has to be at least one. |
| `spacing` | The distance between neighboring aisles, as one number, or a list with one for each gap. |
| `depot` | How far the depot is to the right of aisle 1. |

Each length and spacing has to be above 0. With the depot's distance from aisle 1, they may add up
to at most 10^14.

**The pick list** is CSV, with a header and then one line for each pick. The header has to name
these three columns, in any order. Other columns are ignored, unless `--load` names one.

| Column | What it gives |
|-|-|
| `item` | The item's name, which can't be blank. |
| `aisle` | The number of its aisle. |
| `depth` | How far it is from the front, from 0 to the aisle's length. |

**Three mistakes can't be detected,** and give a wrong route with no warning:

- The last line may be cut short within a number, since it needs no line ending. `nuts,1,12.5` cut
  to `nuts,1,1` is read as depth 1.
- A decimal comma may spill into a column that's ignored. Under the header `item,aisle,depth,note`,
  the row `nuts,1,12,5` is read as depth 12, with a note of 5.
- Rows may be separated by a character that isn't a line break, such as U+001E. The list can then be
  read as all header, and get a route with no picks.

[The fine points of a pick list](#the-fine-points-of-a-pick-list) are further down.

## Cartloads

`--capacity N` splits the list into trips, for a cart that takes N. That's above 0 and at most
10^14, with up to three decimal places. Each pick has a load of 1, unless `--load COLUMN` names the
column that gives it, such as a weight. A load is 0 or more, and is written as a depth is. A pick is
never divided, and a cart may be exactly full.

    $ tmp/main --capacity 3 example/layout.json example/picks.csv
    trip 1 of 2, load 2
    1.5  along the front to aisle 1
     10  along aisle 1 to depth 10, pick bolts, nuts
     10  along aisle 1 to depth 0
    1.5  along the front to the depot
     23  in total

    trip 2 of 2, load 3
     1.5  along the front to aisle 2
       1  along aisle 2 to depth 1, pick tape
      17  along aisle 2 to depth 18, pick washers
       2  along aisle 2 to depth 20
       6  along the back to aisle 4
     7.5  along aisle 4 to depth 12.5, pick hinges
    12.5  along aisle 4 to depth 0
     7.5  along the front to the depot
      55  in total

    all trips: 78

The trips are chosen by this rule:

1. Put the picks in order by aisle, depth, name in byte order, and then load, lowest first.
2. Cut that list into runs of neighbors, each of which fits the cart. Each run is a trip, and
   they're numbered in that order.
3. A trip's route is exactly the one that its picks alone would get, ties included.
4. Of all ways to cut, take the one with the least total length, even if it needs more trips. On a
   tie, take the fewest trips, then the most picks on the first trip, then on the second, and so on.

So a list that fits the cart is one trip.

**The rule's limit.** It finds the best way to cut that one order, and not the best of all
groupings, which is out of reach. Picks that aren't neighbors in the order share a trip only with
all that are between them. So with a shallow pick and a deep one in each of two aisles, and two to a
cart, it never tries the deep ones together and the shallow ones together, which may walk far less.

A bad capacity, or `--load` without `--capacity`, exits with 2. These exit with 1 and print no
trips, and the first that applies is reported:

1. A list that can't be read, which includes a missing load column and a load that's blank, negative
   or not such a number.
2. A pick that isn't in the warehouse.
3. A pick that's too much for the cart, the first in the order above.
4. A least total above 10^15.

900 picks in 40 aisles take under 0.2 s, whatever the capacity, and a million picks with 20 to a
cart take about 11 s. Unless the whole list fits, the time grows with the number of picks times the
number that fit the cart, so 10,000 picks with 5,000 to a cart take about 15 s. It also grows with
the number of trips times the number of aisles, so 900 trips in 10,000 aisles take about 5 s.

## Fewer decimal places

`--decimals N` prints each step, `in total` and `all trips` rounded to N decimal places: to the
nearest, with a half going up. N is a whole number from 0 to 3, and is 3 by default. Any other exits
with 2. Only the printing changes. Routes, trips and ties are settled by the exact lengths, and
depths, loads and the numbers in errors stay exact. A step that comes out as 0 keeps its line.

    $ cat example/slanted.json
    {"aisle_lengths": [20, 25], "spacing": 3, "depot": 0}
    $ printf 'item,aisle,depth\nnuts,2,22.24\nbolts,1,18\n' |
        tmp/main --decimals 1 example/slanted.json
      18  along aisle 1 to depth 18, pick bolts
       2  along aisle 1 to depth 20
     5.8  along the back to aisle 2
     2.8  along aisle 2 to depth 22.24, pick nuts
    22.2  along aisle 2 to depth 0
       3  along the front to the depot
    53.8  in total

**The printed lengths still add up,** and the last line is always the true total, rounded. Where the
nearest lengths wouldn't add up to it, as few as possible are rounded the other way, those closest
to a half first. So at no places, 2.5 out and 2.5 back are 3 and 2, with 5 in total. With a cart,
the trips are fitted to `all trips` in that way, and then each trip's steps to its `in total`.

## The library

The library is the folder src/pickpath, which does no input or output. Copy it into your project,
and import its module pickpath. You can try this example with `stet run example/demo.stet`.

```stet
import /src/pickpath/pickpath { Layout, Pick, shortest_route }

fn main() {
  layout = Layout.evenly_spaced([20, 20, 20], spacing: 3, depot: 0)
  picks = [Pick { aisle: 3, depth: 7.5, item: "nuts" }, Pick { aisle: 1, depth: 2, item: "bolts" }]
  route = shortest_route(layout, picks)

  for step in route.steps {
    Console.print("{step.length} to {step.to}: {step.picks.map(pick => pick.item)}")
  }

  Console.print("{route.length} in total")
}
```

- `Layout.new(aisle_lengths, spacings, depot)` takes a spacing for each gap. It and
  `Layout.evenly_spaced` fail with a `LayoutError`.
- `shortest_route(layout, picks)` fails with a `PickError` if a pick isn't in the warehouse. An
  item's name may be any text.
- A `Route` has `steps` and a `length`. A `Step` goes `from` one point `to` another, `along` the
  front, the back or one aisle, and has a `length` and the `picks` to collect at its end.
- `plan_trips(layout, picks, capacity)` splits a list of `LoadedPick { pick, load }` into cartloads.
  It returns an `Itinerary`, which has the `trips` and their total `length`. A `Trip` has its
  `route`, its `load` and the `picks` that it carries.
- It fails with a `TripError`, which is the first of these that applies: `:bad_capacity`,
  `:negative_load`, `:not_in_warehouse`, which holds a `PickError`, `:too_much_for_cart` and
  `:too_long`.

## The rule for ties

Cut the floor into stretches at every junction, at every item and at the depot.

1. **Which stretches are walked.** List them by their left ends, from left to right. At each aisle,
   its own stretches come first, from front to back, then the front cross aisle to its right, and
   then the back one. Of two shortest routes, find the first stretch that they walk a different
   number of times. The one that walks it fewer times wins.
2. **In what order.** At the depot and at each junction, the picker takes the first of these that
   still lets them finish those stretches: along the aisle, left, right. Inside an aisle, they keep
   going while the stretch ahead is still to be walked.
3. **When an item is collected.** The first time that it's reached. Items at one place are listed
   in the byte order of their names.

None of that depends on the order of the pick list.

## The fine points of a pick list

A depth may have an exponent, as in `1.50E+01`, and is judged by its value, as if it were written
out. So `1.2345e1` is 12.345, and `1e-4` is refused for having four decimal places. An aisle takes no
exponent.

Spaces around a cell are ignored, inside or outside its quotes, and those within a name are kept. A
space is any character that Unicode calls white space, such as a no-break space, but not CR or LF.

A row is empty if every cell, quoted or not, holds nothing or only spaces. It's ignored wherever it
is, however many cells it has, though line numbers in errors count it. The header is the first row
that isn't empty.

A row of a pick list is one line. The list is refused if any cell has a line feed or a carriage
return, even in the header, an empty row or a column that's ignored, since it could be a stray quote
that has swallowed the picks below it:

    pickpath: picks: a cell spans lines, on line 3 (check for a stray quote)

Lines end in LF or CRLF. The list is refused if its header has U+000B, U+000C, U+0085, U+2028 or
U+2029 anywhere in it, since a list whose lines end in one of those would be read as all header.
Outside the header, they refuse nothing.

    pickpath: picks: the header has an unusual line break, on line 1 (a line has to end in LF or CRLF)

To write a quote in a cell, put the whole cell in quotes, and double the one inside. These notes are
`cut to 12"` and a ditto mark:

    item,aisle,depth,note
    pipe,3,8,"cut to 12"""
    hose,4,2,""""

An item whose name has a comma, or begins with a quote, is printed in quotes, with its own quotes
doubled. So `pick "bolts, hex", nuts` is two items.

## What's proved, and what's tested

It's proved that the library's route is as short as any can be, collects every item, never cuts
through shelves, adds up to its length, and is the same however the list is ordered.

With a cart, it's proved that every pick is on exactly one trip, and that no trip is overloaded. No
other way to cut the sorted list walks less, though that also rests on a check that's made on every
call. That the check always passes is only tested. With `--decimals`, it's proved that rounding
changes only the lengths, and that they still add up.

Which route or cut wins a tie is only tested. So are reading the two files and printing the
directions. The rest of this section gives the details.

**Proved of routes and layouts,** for every call of `shortest_route`, `Layout.new` or
`Layout.evenly_spaced` that doesn't run out of memory
- Each of those calls ends, and never panics. If every pick is in the warehouse, there's a route.
- The route starts and ends at the depot, and each step keeps to one corridor, so it never cuts
  through shelves.
- Each item is collected at its own place, as many times as it's listed.
- No route is shorter than the one that's returned. That covers every list of steps along the
  corridors that starts and ends at the depot and collects the items, however it wanders. Slants
  at the back count at their rounded lengths.
- The steps add up to exactly the route's length.
- A pick list is refused exactly when one of its picks isn't in the warehouse. The error has the
  first such pick by aisle, depth and name, and the limit that it breaks.
- The same picks in another order give the same route, or the same error.
- `Layout.new` and `Layout.evenly_spaced` accept a layout exactly when it has at least one aisle and
  a spacing for each gap, all are above 0, and with the depot's distance from aisle 1 they add up to
  at most 10^14. They keep the dimensions that they're given, and a refusal's reason is true.

Each route is also checked before it's returned, and that check is proved to pass.

**Proved of cartloads,** for every call of `plan_trips` that gives trips or an error
- Each pick is on exactly one trip, and the trips take the picks in order by aisle, depth, name and
  load.
- A trip's load is the sum of its picks' loads, and is no more than the cart takes.
- A trip's route is a round trip along the corridors that collects just its picks, and no route for
  them is shorter.
- No other way to cut that order walks less, whatever routes its trips take. Grouping the picks in
  another order may walk less.
- Each trip's steps add up to exactly its length, and the trips to exactly the total.
- There are trips only if the capacity is allowed, every pick is in the warehouse, every load is
  from 0 to the capacity, and the total is at most 10^15.
- An error's reason is true, is the first that applies, and names the first such pick. `:too_long`
  means that every way to cut is above 10^15.
- The same picks and loads in another order give the same trips, or the same error.

The least total and the exact sum also rest on a check that's made on every call. The cuts are
chosen by a quick measure of each possible trip, which is proved never to be too long. If it was too
short for a trip that's chosen, the call panics, and gives no trips.

**Proved of rounding,** for every route or set of trips that the command rounds without a panic
- Nothing changes but the lengths: not a step's ends, corridor or picks, nor a trip's picks or load.
- Each length has at most N decimal places, and is its exact length rounded up or down.
- The total of the whole list is the true one rounded to the nearest, with a half going up.
- The rounded steps add up to their route's rounded length, and the trips to the total.
- Steps are rounded to the nearest whenever that adds up to their `in total`, as it's printed.
- Trips are rounded to the nearest whenever that adds up to `all trips`. If it doesn't, a trip's
  `in total` may go the other way, and take a step with it: 1.2 out and 1.2 back can be 2, 1 and 3.

**Only tested**
- That `plan_trips` ends and doesn't panic, which includes passing the check of its quick measure.
  That measure is compared with the route of every possible trip, on up to 16 aisles and 14 picks.
- Which of several shortest ways to cut wins, and that a trip's route breaks ties as its picks alone
  would. The trips are compared with a search of every way to cut up to 9 picks, and with a quicker
  model on up to 40.
- Which of several shortest routes wins, when each item is collected, and where a step ends. The
  rule above is compared with a search of every way to walk up to 4 aisles and 6 picks, and with a
  quicker model of it on up to 150 aisles and 900 picks.
- Which reason is given for a layout or a file that has several faults, the wording of errors,
  and `show`.
- The command's reading, printing and exit codes. Tests follow its directions line by line, on
  random problems and on 100,000 picks, and check each corridor, place, length and item. Drawn
  pick lists have to read back the same however they're spaced and quoted, and short lists of items
  that look different can't be printed alike.
- Which lengths are rounded the other way, that each sum has as few of those as it can, and that
  rounding doesn't panic. It's compared with a slow model.
- That the command prints what was rounded. Its output is compared with and without `--decimals`, on
  random problems and 100,000 picks.
- That no pick is lost to a stray quote. Drawn lists with stray quotes have to be refused or give a
  pick for each line, and a line break in any cell has to be refused with the right line number.
- That no pick is lost to an unusual line break. Drawn lists whose lines end in any of Unicode's
  line breaks have to be refused or give a pick for each line.
- That empty rows and spaces change nothing. Drawn lists have to give the same picks, or the same
  error, with empty rows anywhere and with any of Unicode's spaces around any cell.
- That an exponent is read rightly. Drawn numbers are compared with the same ones written out.
- Speed, against generous time limits.

The claims are on `shortest_route`, `plan_trips`, `Layout.new` and `Layout.evenly_spaced`. In
src/pickpath, rules.stet says what they mean by a route, and cart_rules.stet by a way to cut a list.
Of the command, only the rounding for `--decimals` is proved. Its claims are on `round_route` and
`round_trips`, and src/rounding_rules.stet says what they mean.

The longer proofs are in src/pickpath/proofs and src/rounding_proofs.stet, and each file begins by
saying what it shows. `stet doc FILE --code` prints a module without its claims and proof steps.
