import ../share/volumes { max_megabytes }

test "the excess returns in proportion" {
  expect settle(100, [150, 0, 50], [0, 0, 0])
    == Outcome { verdict: :kept, pledges: [150, 0, 50], charges: [75, 0, 25] }
}

test "a lot that's covered exactly is kept, and one that's a megabyte short isn't" {
  expect settle(100, [60, 40], [0, 0]).charges == [60, 40]
  expect settle(100, [60, 30], [0, 9])
    == Outcome { verdict: :short, pledges: [60, 39], charges: [0, 0] }
}

test "a rescued lot is shared by the pledges of both rounds" {
  expect settle(90, [60, 0], [20, 40])
    == Outcome { verdict: :rescued, pledges: [80, 40], charges: [60, 30] }
}

test "rounding loses nothing, and never charges a team that didn't pledge" {
  expect settle(100, [50, 50, 50, 0], [0, 0, 0, 0]).charges == [33, 33, 34, 0]
  expect settle(1, [1, 1, 0], [0, 0, 0]).charges == [0, 1, 0]
}

test "a lot with no bidders is short" { expect settle(5, [], []).verdict is :short }

test "the largest amounts don't overflow" {
  most = max_megabytes
  expect settle(most, [most - 1, 0], [most, 1]).charges.sum() == most
}
