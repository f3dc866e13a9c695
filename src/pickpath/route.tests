// The depot is in front of aisle 1, and the back cross aisle is 5 long.
fn route_through(stops: [Stop], picks: [Pick] = []) -> Route? {
  Route.through(Layout.new([10, 14], [3], 0), stops, picks)
}

fn turn(aisle: Int, depth: Length) -> Stop { Stop { point: :in_aisle(aisle, depth), picks: [] } }

fn home() -> Stop { Stop { point: :depot, picks: [] } }

test "each step is measured along its corridor" {
  route = route_through([turn(1, 10), turn(2, 14), turn(2, 0), home()]) else panic("it's clear")
  expect route.steps.map(step => (step.along, step.length))
    == [(:aisle(1), 10), (:back, 5), (:aisle(2), 14), (:front, 3)]

  expect route.length == 32
}

test "a walk through shelves or walls isn't a route" {
  expect route_through([turn(2, 5), turn(2, 0), home()]) is none
  expect route_through([turn(1, 10), turn(2, each(0, 10)), turn(2, 0), home()]) is none
  expect route_through([turn(1, each(-1, 10.001)), home()]) is none
  expect route_through([turn(each(0, 3), 0), home()]) is none
}

test "a walk that doesn't come back isn't a route" { expect route_through([turn(1, 5)]) is none }

test "each pick has to be collected once, at its own place" {
  nuts = Pick { aisle: 1, depth: 5, item: "nuts" }
  at_nuts = Stop { ..turn(1, 5), picks: [nuts] }
  expect route_through([at_nuts, home()], [nuts]) is not none
  expect route_through([turn(1, 5), home()], [nuts]) is none
  expect route_through([at_nuts, at_nuts, home()], [nuts]) is none
  expect route_through([at_nuts, home()], [nuts, nuts]) is none
  expect route_through([Stop { ..turn(1, 4), picks: [nuts] }, home()], [nuts]) is none
  expect route_through(
    [turn(2, 0), Stop { ..turn(2, 5), picks: [nuts] }, turn(2, 0), home()],
    [nuts],
  ) is none
}
