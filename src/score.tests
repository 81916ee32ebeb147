test "fewer bytes come first, then fewer hops, and then fewer boxes" {
  expect Score { bytes: 1, hops: 9, box_count: 9 } < Score { bytes: 2, hops: 0, box_count: 0 }
  expect Score { bytes: 1, hops: 1, box_count: 9 } < Score { bytes: 1, hops: 2, box_count: 0 }
  expect Score { bytes: 1, hops: 1, box_count: 1 } < Score { bytes: 1, hops: 1, box_count: 2 }
}
