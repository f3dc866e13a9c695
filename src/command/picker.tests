// Follows the printed directions as a picker would, knowing only the layout and the pick list.
import ../pickpath/model { Place, Problem }
import ../pickpath/pickpath { Length, Pick }
import ./sheets { split_line, thousandths }

// `waiting` has the items that haven't been collected yet, in the order of their names.
type Picker { problem: Problem, here: Place, waiting: List<(Place, Text)> }

// Expects each line to name the right corridor, place, length and items. Returns the total.
pub fn follow(problem: Problem, directions: Str) -> Length {
  waiting = problem.picks
    .sorted_by(pick => pick.item)
    .map(pick => (problem.place(pick.aisle, pick.depth), pick.item))

  var picker = Picker { problem, here: problem.depot_place(), waiting }, total = 0
  lines = directions.lines()
  for line in lines[..lines.size - 1] {
    (length, instruction) = split_line(line)
    (walk, items) = instruction.cut_text(", pick ")
    expect picker.walk(walk) == length
    expect picker.collect().join(", ") == (items else "")
    total += length
  }

  expect split_line(lines[lines.size - 1]) == (total, "in total")
  expect picker.here == problem.depot_place() and picker.waiting.is_empty()
  Length.units(total)
}

// Returns how far the picker had to go.
fn Picker.walk(edit self, words: Str) -> Int {
  (from, depot) = (@here, @problem.depot_place())
  match words.split(' ').list() {
    ["at", "the", "depot"] => {
      expect from == depot
      0
    }
    ["along", "the", "front", "to", "the", "depot"] => @walk_front(depot)
    ["along", "the", "front", "to", "aisle", number] => @walk_front(@in_aisle(number, 0))
    ["along", "the", "back", "to", "aisle", number] => @walk_back(aisle_number(number))
    ["along", "aisle", number, "to", "the", "depot"] => @walk_aisle(number, depot)
    ["along", "aisle", number, "to", "depth", depth] =>
      @walk_aisle(number, @in_aisle(number, thousandths(depth)))
    else => panic("a line is one of those")
  }
}

fn aisle_number(number: Str) -> Int { number.to_int() else panic("it's a number") }

fn Picker.in_aisle(self, number: Str, depth: Int) -> Place {
  expect 0 <= depth <= @problem.lengths[aisle_number(number) - 1].units
  @problem.place(aisle_number(number), Length.units(depth))
}

fn Picker.walk_front(edit self, to: Place) -> Int {
  expect @here.y == 0
  (replace(edit @here, to).x - to.x).abs()
}

fn Picker.walk_aisle(edit self, number: Str, to: Place) -> Int {
  expect @here.x == @in_aisle(number, 0).x and to.x == @here.x
  (replace(edit @here, to).y - to.y).abs()
}

fn Picker.walk_back(edit self, aisle: Int) -> Int {
  ends = @problem.back_ends()
  from = ends.find(@here) else panic("the picker is at the back")
  @here = ends[aisle - 1]
  model.join_up(ends[min(from, aisle - 1)..=max(from, aisle - 1)]).sum(stretch => stretch.length)
}

fn Picker.collect(edit self) -> List<Text> {
  here = @here
  items = @waiting.filter(((place, _)) => place == here).map(((_, item)) => item)
  @waiting.retain(((place, _)) => place != here)
  items
}
