// Lemmas about the reports that a Band sends.
part of band

// Only a planned drop can be lost.
proof fn loss_is_inside(plan: Plan, loss: Loss) {
  require plan.drops_in(loss) > 0
  claim 0 <= loss.row < plan.rows.size and loss.row <= 1 << 56 and 0 <= loss.ink < plan.inks
}

proof fn nothing_to_report(plan: Plan) {
  require plan.rows == []
  claim plan.are_right_reports([], 0, 0)
}

pub proof fn counting_a_loss(plan: Plan, bytes: [u8], loss: Loss) {
  require plan.is_spelled_by(bytes, :given_up(loss.list), loss.row, loss.ink)
  claim plan.drops_in(loss) == line.drops_before(bytes, 4 * plan.bytes_per_line)
}

proof fn reports_stay_right(plan: Plan, sizes: [DropSize], reports: [SentReport]) {
  spec (longer, rows) = (plan.with_row(sizes), plan.rows.size)

  require plan.are_right_reports(reports, rows, 0)
  require are_in_order(plan.weave, plan.lists), plan.list().rows <= rows

  claim longer.are_right_reports(reports, rows, 0)

  prove every sent in reports { longer.is_right_report(sent) }

  prove every loss: Loss {
    if loss.comes_before(Loss { list: plan.lists.size - 1, row: rows, ink: 0 })
        and longer.drops_in(loss) > 0 {
      plan.drops_in(loss) > 0
    }
  } by {
    loss_stays(plan, sizes, loss)
  }
}

proof fn loss_stays(plan: Plan, sizes: [DropSize], loss: Loss) {
  spec longer = plan.with_row(sizes)

  require are_in_order(plan.weave, plan.lists), plan.list().rows <= plan.rows.size
  require loss.comes_before(Loss { list: plan.lists.size - 1, row: plan.rows.size, ink: 0 })

  claim longer.drops_in(loss) == plan.drops_in(loss)

  prove every column in 0..4 * plan.bytes_per_line {
    longer.size_if(:given_up(loss.list), loss.row, loss.ink, column)
      == plan.size_if(:given_up(loss.list), loss.row, loss.ink, column)
  }
}

proof fn skipping_a_line(plan: Plan, reports: [SentReport], row: Int, ink: Int) {
  require plan.are_right_reports(reports, row, ink)
  require plan.drops_in(Loss { list: plan.lists.size - 1, row, ink }) == 0
  claim plan.are_right_reports(reports, row, ink + 1)
}

proof fn reporting_a_line(plan: Plan, reports: [SentReport], sent: SentReport) {
  require plan.are_right_reports(reports, sent.row, sent.ink), plan.is_right_report(sent)
  require sent.list == plan.lists.size - 1
  claim plan.are_right_reports(reports + [sent], sent.row, sent.ink + 1)
}

proof fn ending_a_row(plan: Plan, reports: [SentReport], row: Int) {
  require plan.are_right_reports(reports, row, plan.inks)
  claim plan.are_right_reports(reports, row + 1, 0)
}
