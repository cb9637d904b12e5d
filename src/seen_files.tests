test "two files are the same only if both their disk and their inode are" (stat: io.Stat) {
  first = io.Stat { ..stat, device: 1, inode: 1 }
  second = io.Stat { ..stat, device: each(1, 2), inode: each(1, 2) }
  expect (identity_of(first) == identity_of(second)) == first.is_same_file(second)
}
