import treestore { RestoreError }

// Expects restoring to accept all of `good`, and then refuse the first checkpoint of `rest`.
pub fn expect_out_of_order(good: [u8], rest: [u8], width: Int = 1) {
  expect restore(width, good + rest) fails RestoreError {
    problem: :out_of_order,
    good_bytes: good.size,
  }
}
