// Checks every row, and sorts the sites into those that are eligible and those that aren't.
import csv
import ./brief { Brief }
import ./columns { Columns, name_key_of, name_of }
import ./goal { Label }
import ./header { is_second_header }
import ./marks { marks_agree, mixed_columns }
import ./ranking { Site }
import ./sheet { Problem, Row, Sheet }
import ./verdict { Excluded, is_eligible, is_exclusion_of, is_readable, is_site_of, judge }

part proofs/screening

// `excluded` is in order of name.
pub data Sites { eligible: List<Site>, excluded: List<Excluded> }

// This has every problem that was found, so that they can be fixed in one go.
pub data BadSites { problems: List<Problem> }

// Whether the first `count` rows are complete and readable sites, each with a name of its own.
pub spec fn are_sound(plan: Brief, columns: Columns, sheet: Sheet, count: Int) -> Bool {
  opaque
  count <= sheet.rows.size and every at in 0..count {
    row = sheet.rows[at]
    row.cells.size == sheet.header.names.size
      and not is_second_header(sheet.header, row.cells)
      and not name_of(columns, row.cells).is_empty()
      and (every earlier in 0..at {
        name_key_of(columns, sheet.rows[earlier]) != name_key_of(columns, row)
      })
      and is_readable(plan, columns, row.cells)
  }
}

// The row is among the eligible sites once if it meets every requirement, and otherwise among the
// ineligible ones once. It's never in both lists.
pub spec fn is_listed_once(plan: Brief, columns: Columns, row: [Text], found: Sites) -> Bool {
  name = name_of(columns, row)
  is_in = is_eligible(plan, columns, row)
  found.eligible.count(site => site.name == name) == Int(is_in)
    and found.excluded.count(site => site.name == name) == Int(not is_in)
    and (every site in found.eligible { site.name != name or is_site_of(plan, columns, row, site) })
    and every site in found.excluded {
      site.name != name or is_exclusion_of(plan, columns, row, site)
    }
}

pub spec fn has_name(columns: Columns, rows: [Row], name: Str) -> Bool {
  any row in rows { name_of(columns, row.cells) == name }
}

// The two lists have each row once, and nothing else.
pub spec fn accounts_for(plan: Brief, columns: Columns, rows: [Row], found: Sites) -> Bool {
  opaque
  (every row in rows { is_listed_once(plan, columns, row.cells, found) })
    and (every site in found.eligible { has_name(columns, rows, site.name) })
    and every site in found.excluded { has_name(columns, rows, site.name) }
}

pub spec fn is_by_name(sites: [Excluded]) -> Bool {
  every later in 0..sites.size {
    every earlier in 0..later { sites[earlier].name <= sites[later].name }
  }
}

pub fn screen(plan: Brief, columns: Columns, sheet: Sheet) -> Sites {
  proved require columns.wishes.size == plan.wishes.size
  claim succeeds
    == (are_sound(plan, columns, sheet, sheet.rows.size) and marks_agree(plan, columns, sheet))
  claim if succeeds { accounts_for(plan, columns, sheet.rows, result) }
  claim if succeeds { is_by_name(result.excluded) }

  var found = Sites { eligible: [], excluded: [] }
  var problems = List<Problem>(), lines_by_name = Map<Text, Int>()
  for at, Row { line, cells } in sheet.rows {
    invariant problems.is_empty() == are_sound(plan, columns, sheet, at)
    invariant if problems.is_empty() {
      every done in 0..at { lines_by_name.has(name_key_of(columns, sheet.rows[done])) }
    }

    invariant every key, _ in lines_by_name {
      any done in 0..at { name_key_of(columns, sheet.rows[done]) == key }
    }

    invariant if problems.is_empty() { accounts_for(plan, columns, sheet.rows[..at], found) }

    if cells.size != sheet.header.names.size {
      problems.push(Problem { line, message: "{csv.ErrorKind.wrong_cell_count.message()}" })
      continue
    }

    if sheet.header.is_repeated_by(cells) {
      problems.push(Problem { line, message: "this row repeats the header" })
      continue
    }

    name = Label(cells[columns.name])
    if name.text.is_empty() {
      problems.push(Problem { line, message: "this site has no name" })
    } else if lines_by_name.get(name.key) is some(first) {
      problems.push(Problem { line, message: "`{name.text}` is already on line {first}" })
    } else {
      lines_by_name[name.key] = line
      verdict = judge(plan, columns, cells) catch e {
        problems.push(Problem { line, message: "{name.text}: {e.message}" })
        continue
      }

      spec earlier = found
      match take verdict {
        :eligible(site) => found.eligible.push(site)
        :excluded(site) => found.excluded.push(site)
      }

      proof if problems.is_empty() { add_row(plan, columns, sheet.rows, at, earlier, found) }
    }
  }

  problems.extend(mixed_columns(sheet, plan, columns))
  if not problems.is_empty() { fail BadSites { problems } }
  found.excluded.sort_by(site => site.name[..])
  found
}
