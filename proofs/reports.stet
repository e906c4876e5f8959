// Lemmas about the reports that a Band sends.
part of band

proof fn reports_stay_right(plan: Plan, sizes: [DropSize], reports: [SentReport]) {
  require plan.are_right_reports(reports, plan.rows.size, 0)
  claim plan.with_row(sizes).are_right_reports(reports, plan.rows.size, 0)

  longer = plan.with_row(sizes)

  prove every sent in reports { longer.is_right_report(sent) } by {
    loss_stays(plan, sizes, sent.row, sent.ink)
  }
}

proof fn loss_stays(plan: Plan, sizes: [DropSize], row: Int, ink: Int) {
  require row < plan.rows.size
  claim plan.with_row(sizes).is_lost(row, ink) == plan.is_lost(row, ink)
}

proof fn skipping_a_line(plan: Plan, reports: [SentReport], row: Int, ink: Int) {
  require plan.are_right_reports(reports, row, ink), not plan.is_lost(row, ink)
  claim plan.are_right_reports(reports, row, ink + 1)
}

proof fn reporting_a_line(plan: Plan, reports: [SentReport], sent: SentReport) {
  require plan.are_right_reports(reports, sent.row, sent.ink), plan.is_right_report(sent)
  claim plan.are_right_reports(reports + [sent], sent.row, sent.ink + 1)
}

proof fn ending_a_row(plan: Plan, reports: [SentReport], row: Int) {
  require plan.are_right_reports(reports, row, plan.rosters.size)
  claim plan.are_right_reports(reports, row + 1, 0)
}
