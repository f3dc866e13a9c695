import /src/pickpath/pickpath { Layout, Pick, shortest_route }

fn main() {
  layout = Layout.evenly_spaced([20, 20, 20], spacing: 3, depot: 0)
  picks = [Pick { aisle: 3, depth: 7.5, item: "nuts" }, Pick { aisle: 1, depth: 2, item: "bolts" }]
  route = shortest_route(layout, picks)

  for step in route.steps {
    Console.print("{step.length} to {step.to}: {step.picks.map(pick => pick.item)}")
  }

  Console.print("{route.length} in total")
}
