// Which fault the command reports, of a pick list that has several.
import server/scenarios
import ./harness {
  expect_run, four_aisles, header, header_with_kg, header_with_note, long_aisles, refusal,
}

test "a load's fault comes after the others of its row, and before a pick that's out of place"
    with scenarios {
  (picks, message) = each(
    ("\n,,\nitem,aisle\n", "depth: there's no column with this name, on line 3"),
    ("kg,item,aisle,depth\nheavy,nuts,1e+0,2\n", "aisle: must be a whole number, on line 2"),
    (header_with_kg + "lost,9,1,1\n,,,\nnuts,1,2,-5e-1\n", "kg: can't be negative, on line 4"),
  )

  expect_run(long_aisles, picks, refusal("picks: {message}"), options: "--capacity 5 --load kg")
}

test "of the picks that aren't in the warehouse, the first by aisle, depth and name is reported"
    with scenarios {
  picks = header + "anvil,3,1\ntape,2,100.001\nnuts,1,100\nglue,2,100.001\n"
  message = `picks: "glue" is at depth 100.001, but aisle 2 goes from 0 to 100`
  expect_run(long_aisles, picks, refusal(message))
}

test "a bad row above a cell that spans lines is reported first" with scenarios {
  picks = header_with_note + "bolts,x,10,\nnuts,2,5,\"\ntape,4,2,\"\n"
  expect_run(four_aisles, picks, refusal("picks: aisle: must be a whole number, on line 2"))
}
