// Why each row is found once.
part of screening

proof fn add_row(
  plan: Brief,
  columns: Columns,
  rows: [Row],
  at: Size,
  before: Sites,
  after: Sites,
) {
  require at < rows.size, accounts_for(plan, columns, rows[..at], before)
  require every earlier in 0..at {
    name_of(columns, rows[earlier].cells) != name_of(columns, rows[at].cells)
  }

  require if is_eligible(plan, columns, rows[at].cells) {
    after.eligible.last() is some(site)
      and is_site_of(plan, columns, rows[at].cells, site)
      and after.eligible == before.eligible + [site]
      and after.excluded == before.excluded
  } else {
    after.excluded.last() is some(site)
      and is_exclusion_of(plan, columns, rows[at].cells, site)
      and after.excluded == before.excluded + [site]
      and after.eligible == before.eligible
  }

  claim accounts_for(plan, columns, rows[..at + 1], after)

  name = name_of(columns, rows[at].cells)
  prove every site in before.eligible { site.name != name }
  prove every site in before.excluded { site.name != name }
}
