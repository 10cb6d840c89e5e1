import ./neighborhood { Phase, wide_size }

fn expect_agreement<n>(given: Patch<u8>) {
  var patch = copy given, at_once = Outlook {}, one_by_one = Outlook {}
  patch.compare_above(n)
  at_once.work_out<u8, n>(patch)
  one_by_one.start_wide(patch)
  for x in 0..region_side {
    one_by_one.revise_whole<u8, n>(patch, x)
    one_by_one.revise_core<u8, n>(patch, x)
    one_by_one.revise_color<u8, n>(patch, x, patch.at(x))
    expect one_by_one.evidence(x) == at_once.evidence(x)
  }

  expect one_by_one.whole_keys == at_once.whole_keys and one_by_one.core_keys == at_once.core_keys
}

test "working out a whole span agrees with revising each pixel" (
  bytes: [[u8; patch_width]; 4],
  row_phase: Phase,
) {
  var rows = bytes
  for edit row in rows {
    for edit color in row { color &= 0x81 }
  }

  patch = Patch { row: rows[0], up1: rows[1], up2: rows[2], up4: rows[3], row_phase }
  expect_agreement<narrow_size>(patch)
  expect_agreement<wide_size>(patch)
}
