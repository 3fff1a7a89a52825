import system { FakeLog, FakeStdout }

test "the loan solves for its free field, and the box moves and then stretches" {
  var stdout = FakeStdout.new()
  code = with Console = edit stdout, Log = FakeLog.new() { main() }
  expect code == 0
  expect stdout.out.utf8_lossy() == """
    Borrow: $386.66, $20000.00, 60 months
    Pay more: $500.00, $20000.00, 45 months
    Fix the payment and the term: $300.00, $9861.30, 36 months
    $10 would never pay it off, so still: $300.00, $9861.30, 36 months
      ######  label
         ######  label
            ######  label
            #########  label
            ############  label
    these required relations conflict: 'box', 'label gap', 'stay on left', 'stay on width', 'edit of label'

    """
}
