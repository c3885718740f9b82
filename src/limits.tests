test "jobs may use all of a budget between them, however unevenly, and no more" {
  var budget = Budget { bytes_left: 100 }
  is_worth_threads = each(false, true)
  needs = [1, 90, 2, 7]
  expect budget.share(4, is_worth_threads, (job, edit own) => {
    own.spend(needs[job])
    job
  }) == [0, 1, 2, 3]

  expect budget.bytes_left == 0

  budget.refund(99)
  expect budget.share(
    4,
    is_worth_threads,
    (job, edit own) => own.spend(needs[job]),
  ) fails :out_of_memory
}
