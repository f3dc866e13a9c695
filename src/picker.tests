// Follows the printed directions as a picker would, knowing only the layout and the pick list.
import ./pickpath/model { Place, Problem }
import ./pickpath/pickpath { Length, Pick }

// `waiting` has the items that haven't been collected yet, in the order of their names.
type Picker { problem: Problem, here: Place, waiting: List<(Place, Text)> }

// Expects each line to name the right corridor, place, length and items. Returns the total.
pub fn follow(problem: Problem, directions: Str) -> Length {
  waiting = problem.picks
    .sorted_by(pick => pick.item)
    .map(pick => (problem.place(pick.aisle, pick.depth), pick.item))

  var picker = Picker { problem, here: problem.depot_place(), waiting }, total = 0
  lines = directions.lines()
  for line in lines[..lines.size - 1] {
    (length, instruction) = split_line(line)
    (walk, items) = instruction.cut_text(", pick ")
    expect picker.walk(walk) == length
    expect picker.collect().join(", ") == (items else "")
    total += length
  }

  expect split_line(lines[lines.size - 1]) == (total, "in total")
  expect picker.here == problem.depot_place() and picker.waiting.is_empty()
  Length.units(total)
}

// Expects two sheets to differ only in their lengths, and the second's to be the first's, rounded.
pub fn compare_sheets(exact_sheet: Str, rounded_sheet: Str, decimals: Int) {
  unit = 10.pow(3 - decimals)
  (exact_lines, rounded_lines) = (exact_sheet.lines(), rounded_sheet.lines())
  expect rounded_lines.size == exact_lines.size

  var steps = List<Rounded>(), trips = List<Rounded>()
  for at, line in exact_lines {
    if line.is_empty() or line.starts_with("trip ") {
      expect rounded_lines[at] == line
      continue
    }

    (exact, words) = split_line(line)
    (printed, printed_words) = split_line(rounded_lines[at])
    length = Rounded { printed, nearest: (2 * exact + unit) / (2 * unit) * unit }
    expect printed_words == words and printed % unit == 0 and (printed - exact).abs() < unit
    if at == exact_lines.size - 1 { expect printed == length.nearest }

    match words {
      "all trips" => expect_sum(trips, printed)
      "in total" => {
        expect_sum(replace(edit steps, []), printed)
        trips.push(length)
      }
      else => steps.push(length)
    }
  }
}

// In thousandths.
type Rounded { printed: Int, nearest: Int }

// The parts add up, and are no further from their nearest lengths than that takes.
fn expect_sum(parts: [Rounded], total: Int) {
  expect parts.sum(part => part.printed) == total
  expect parts.sum(part => (part.printed - part.nearest).abs())
    == (total - parts.sum(part => part.nearest)).abs()
}

fn split_line(line: Str) -> (Int, Str) {
  if line.strip_prefix("all trips: ") is some(total) { return (thousandths(total), "all trips") }
  (length, some(instruction)) = line.trim_start().cut_text("  ") else panic("it has two columns")
  (thousandths(length), instruction)
}

fn thousandths(number: Str) -> Int {
  (whole, fraction) = number.cut('.')
  "{whole}{(fraction else "").pad_end(3, '0')}".to_int() else panic("it's a number")
}

// Returns how far the picker had to go.
fn Picker.walk(edit self, words: Str) -> Int {
  (from, depot) = (@here, @problem.depot_place())
  match words.split(' ').list() {
    ["at", "the", "depot"] => {
      expect from == depot
      0
    }
    ["along", "the", "front", "to", "the", "depot"] => @walk_front(depot)
    ["along", "the", "front", "to", "aisle", number] => @walk_front(@in_aisle(number, 0))
    ["along", "the", "back", "to", "aisle", number] => @walk_back(aisle_number(number))
    ["along", "aisle", number, "to", "the", "depot"] => @walk_aisle(number, depot)
    ["along", "aisle", number, "to", "depth", depth] =>
      @walk_aisle(number, @in_aisle(number, thousandths(depth)))
    else => panic("a line is one of those")
  }
}

fn aisle_number(number: Str) -> Int { number.to_int() else panic("it's a number") }

fn Picker.in_aisle(self, number: Str, depth: Int) -> Place {
  expect 0 <= depth <= @problem.lengths[aisle_number(number) - 1].units
  @problem.place(aisle_number(number), Length.units(depth))
}

fn Picker.walk_front(edit self, to: Place) -> Int {
  expect @here.y == 0
  (replace(edit @here, to).x - to.x).abs()
}

fn Picker.walk_aisle(edit self, number: Str, to: Place) -> Int {
  expect @here.x == @in_aisle(number, 0).x and to.x == @here.x
  (replace(edit @here, to).y - to.y).abs()
}

fn Picker.walk_back(edit self, aisle: Int) -> Int {
  ends = @problem.back_ends()
  from = ends.find(@here) else panic("the picker is at the back")
  @here = ends[aisle - 1]
  model.join_up(ends[min(from, aisle - 1)..=max(from, aisle - 1)]).sum(stretch => stretch.length)
}

fn Picker.collect(edit self) -> List<Text> {
  here = @here
  items = @waiting.filter(((place, _)) => place == here).map(((_, item)) => item)
  @waiting.retain(((place, _)) => place != here)
  items
}
