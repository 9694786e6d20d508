import ./testing/samples { correct, folder_of }

test "six attempts are a flood until the first is half an hour old" {
  folder = folder_of([100, 200, 300, 400, 500, 600].map(at => (at, correct)))
  expect is_flooding(folder, 1899)
  expect not is_flooding(folder, 1900)
}
