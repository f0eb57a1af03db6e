test "a fourth pick pushes out a wish that can't be had, or else the last" {
  holders = [7, 8].map(number => Holder { number, name: "Ana", hold: :ahead })
  outlook = Outlook { holders, own_number: 8 }
  expect outlook.toggled([1, 2], 3) == [1, 2, 3]
  expect outlook.toggled([1, 2, 3], 2) == [1, 3]
  expect outlook.toggled([1, 2, 3], 4) == [1, 2, 4]
  expect outlook.toggled([1, 7, 3], 4) == [1, 3, 4]
  expect outlook.toggled([8, 7, 3], 4) == [8, 3, 4]
}
