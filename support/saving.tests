import treestore { RestoreError }

// At width 1, `good` should be accepted, and the first checkpoint of `rest` refused.
pub fn expect_out_of_order(good: [u8], rest: [u8]) {
  expect restore(1, good + rest) fails RestoreError {
    problem: :out_of_order,
    good_bytes: good.size,
  }
}
