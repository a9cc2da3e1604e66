fn deposit(row: Size, bin: Str, grams: records.Reading) -> Deposit {
  Deposit { row, bin, time: Moment.epoch() - 1m * row, card: "a", before: 0, after: grams }
}

fn listed(
  deposits: [Deposit],
  findings: [Finding],
  gone: [Deposit] = [],
) -> List<(Size, List<Reason>)> {
  charges_to_review(deposits, findings, gone, Limits {})
    .map(charge => (charge.deposit.row, charge.reasons))
}

test "a deposit that's doubted several times is listed once, with each reason" {
  deposits = [deposit(2, "A", 12_000), deposit(3, "A", 800)]
  finding = Finding { fault: :repeated, deposits: [deposits[0]] }
  expect listed(deposits, [finding, finding]) == [(2, [:repeated, :heavy])]
}

test "a heavy deposit and a falling reading are listed from their limits on" {
  expect listed([deposit(2, "A", each(9_999, 0, -19))], []) == []
  expect listed([deposit(2, "A", 10_000)], []) == [(2, [:heavy])]
  expect listed([deposit(2, "A", -20)], []) == [(2, [:fell])]
}

test "charges are listed by bin, and then by time" {
  deposits = [deposit(2, "B", -50), deposit(3, "A", -50), deposit(4, "B", -50)]
  expect listed(deposits, []).map(((row, _)) => row) == [3, 4, 2]
}

test "a finding lists its own deposits with its own reason, and no others" {
  (fault, reason) = each(
    (findings.Fault.repeated, Reason.repeated),
    (:stuck, :stuck),
    (:creep(from: 0, to: 600), :creep),
    (:bias(findings.Bias { direction: :high, emptyings: 3, charged: 9, hauled: 1 }), :reads_high),
    (:bias(findings.Bias { direction: :low, emptyings: 3, charged: 1, hauled: 9 }), :reads_low),
  )
  deposits = [deposit(2, "A", 800), deposit(3, "A", 800), deposit(4, "A", -50)]
  expect listed(deposits, [Finding { fault, deposits: [deposits[1]] }])
    == [(4, [:fell]), (3, [reason])]
}

test "weight that has gone is a deposit's last reason" {
  deposits = [deposit(2, "A", 12_000)]
  finding = Finding { fault: :creep(from: 0, to: 600), deposits }
  expect listed(deposits, [finding], gone: deposits) == [(2, [:creep, :heavy, :gone])]
}
