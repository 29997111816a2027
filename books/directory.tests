test "each holder counts its own numbers, and can't use another's handle" {
  var directory = Directory<Text>.new(Mark(0))
  ann = directory.add_holder()
  bo = directory.add_holder()
  anns = directory.issue(Id(10), ann)
  bos = directory.issue(Id(20), bo)
  expect anns.number == 1 and bos.number == 1
  expect directory.find(ann, anns) == Id(10) and directory.find(bo, bos) == Id(20)
  expect directory.find(bo, anns) is none
  expect directory.find(bo, bo.handle(anns.number)) == Id(20)
}

test "a withdrawn number isn't given out again" {
  var directory = Directory<Text>.new(Mark(0))
  ann = directory.add_holder()
  first = directory.issue(Id(10), ann)
  directory.withdraw(Id(10))
  expect directory.issue(Id(10), ann).number == 2
  expect directory.find(ann, first) is none
}

test "a holder's handles are listed in the order that it got them" {
  var directory = Directory<Text>.new(Mark(0))
  ann = directory.add_holder()
  for n in 1..=4 { _ = directory.issue(Id(n), ann) }
  directory.withdraw(Id(1))
  expect directory.handles_of(ann).map(handle => handle.number) == [2, 3, 4]
}

expect "{Holder<Text> { mark: Mark(9), serial: 2 }.handle(7)}" == "handle 7 of holder 2"
