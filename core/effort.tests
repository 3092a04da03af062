test "any kind of work uses up an allowance, however much there is of it" {
  var effort = Budget {}.choices
  work = each(Work.all)
  effort.spend(work)
  expect not effort.is_spent()
  effort.spend(work, 1 << 56)
  expect effort.is_spent()
}
