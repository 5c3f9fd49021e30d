import test_tabs
import ../helpers { open_road, table_rows, worked_road }

test "the quantities are those worked out by hand" with test_tabs {
  expect table_rows(open_road(worked_road()), ".quantities") == [
    "0 | 10.00 | 70.0 | 50.0 | 0.0 | 0.0 | +70.0",
    "20 | 30.00 | 0.0 | 0.0 | 150.0 | 187.5 | −117.5",
    "60 | 20.00 | 40.0 | 0.0 | 40.0 | 50.0 | −127.5",
  ]
}
