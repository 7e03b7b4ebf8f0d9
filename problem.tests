expect "{Problem.negative_weight(MemberPosition { group: 4, member: 1 })}"
  == "weight 1 of group 4 is negative"

expect "{Problem.total_too_large(2)}" == "the weights of group 2 add up to more than an Int holds"
expect "{Problem.too_few_entries(3)}" == "it takes 3 entries to give each positive weight one"
expect "{Problem.too_few_entries(1)}" == "it takes 1 entry to give each positive weight one"
expect "{Problem.no_positive_weight}" == "there's no positive weight to give the entries to"
expect "{Problem.tolerance_below_one}" == "a tolerance is at least 1, so 5% too much is 105/100"
expect "{Problem.table_too_large}" == "the table would take more entries than an Int holds"
expect "{Problem.cap_below_one}" == "a cap on a block's entries is at least 1"
expect "{Problem.cap_too_small(3)}" == "it takes a cap of 3 to give each positive weight an entry"

expect "{Problem.tolerance_beyond_cap}"
  == "some group needs a larger block than the cap to meet the tolerance"

// Every other problem can come from a call that takes no tolerance.
test "only a refusal of the tolerance itself speaks of one" (problem: Problem) {
  expect "{problem}".contains("tolerance")
    == (problem is :tolerance_below_one | :tolerance_beyond_cap)
}
