// Words what's been worked out for a person to read: the layers and each loss, or else one site.
import printf
import ./brief { Brief }
import ./candidates
import ./entry { Entry }
import ./offers { ColumnOffer, Offer }
import ./preference { beats, standing, ties }
import ./ranges
import ./ranking { Ranking, Site }
import ./reasons
import ./sheet
import ./verdict { Excluded }

fn shown(cell: Str) -> Str {
  if cell.is_empty() { "blank" } else { cell }
}

// A name from a file could otherwise forge a line of the report, or send a terminal commands.
fn as_text(lines: [Text]) -> Text {
  lines.map(line => printf.replace_control_chars(line) + "\n").join("")
}

fn figures(plan: Brief, site: Site) -> Text {
  List
    .filled_by(plan.wishes.size, at => "{plan.wishes[at].name} {shown(site.cells[at])}")
    .join(", ")
}

// Lists some wishes, each with the site's cell and then the other's.
fn contrast(plan: Brief, wishes: [Size], site: Site, other: Site) -> Text {
  wishes
    .map(at => "{plan.wishes[at].name} ({shown(site.cells[at])} vs {shown(other.cells[at])})")
    .join(", ")
}

fn loses_to(plan: Brief, loser: Site, winner: Site) -> Text {
  proved require beats(plan.preference, winner.standings, loser.standings)
  spec lost = reasons.counted_wishes(plan.preference, loser.standings, winner.standings)
  claim result == "loses to {winner.name} on {contrast(plan, lost, loser, winner)}"

  deciding = reasons.counted_wishes(plan.preference, loser.standings, winner.standings)
  "loses to {winner.name} on {contrast(plan, deciding, loser, winner)}"
}

// Says why `loser` loses, and then anything that it had going for it.
fn loss(plan: Brief, loser: Site, winner: Site) -> List<Text> {
  proved require beats(plan.preference, winner.standings, loser.standings)
  proved require loser.standings.size == plan.wishes.size
  spec gained =
    reasons.outranked_wishes(proof_only(plan.preference), winner.standings, loser.standings)
  claim result.size == if gained.is_empty() { 1 } else { 2 }
  claim result[0] == loses_to(plan, loser, winner)
  claim if result.size == 2 {
    result[1] == "is better at a lower priority: {contrast(plan, gained, loser, winner)}"
  }

  var lines: List<Text> = [loses_to(plan, loser, winner)]
  outranked =
    reasons.outranked_wishes(proof_only(plan.preference), winner.standings, loser.standings)
  if not outranked.is_empty() {
    lines.push("is better at a lower priority: {contrast(plan, outranked, loser, winner)}")
  }

  lines
}

fn shortcomings(site: Excluded) -> Text {
  site.unmet.map(unmet => "{unmet.requirement} (has {shown(unmet.cell)})").join("; ")
}

fn preference_line(plan: Brief) -> Text { "Preference: {plan.describe()}" }

fn layer_heading(index: Size) -> Text {
  if index == 0 { "Layer 1 (unbeaten)" } else { "Layer {index + 1}" }
}

const excluded_heading = "Not eligible"

fn site_line(plan: Brief, site: Site) -> Text { "  {site.name}: {figures(plan, site)}" }

fn excluded_line(site: Excluded) -> Text { "  {site.name} misses {shortcomings(site)}" }

pub fn layers(plan: Brief, ranked: Ranking, excluded: [Excluded]) -> Text {
  proved require ranked.preference == plan.preference
  proved require every site in ranked.sites { site.standings.size == plan.wishes.size }

  var lines: List<Text> = [preference_line(plan)]
  if ranked.sites.is_empty() { lines += ["", "No site is eligible."] }
  for index, layer in ranked.layers() {
    lines += ["", layer_heading(index)]
    for at in layer {
      site = ranked.sites[at]
      lines.push(site_line(plan, site))
      if ranked.places[at].beaten_by is some(winner) {
        for line in loss(plan, site, ranked.sites[winner]) { lines.push("    {line}") }
      }
    }
  }

  if not excluded.is_empty() { lines += ["", excluded_heading] }
  for site in excluded { lines.push(excluded_line(site)) }
  as_text(lines)
}

// Says how a site fares against one that's unbeaten.
fn rivalry(plan: Brief, site: Site, rival: Site) -> Text {
  spec all = reasons.counted_wishes(plan.preference, site.standings, rival.standings)
  spec gained = all.filter(wish => standing(site.standings, wish) < standing(rival.standings, wish))
  spec lost = all.filter(wish => standing(site.standings, wish) > standing(rival.standings, wish))
  claim if ties(plan.preference, site.standings, rival.standings) {
    result == "ties with {rival.name}"
  } else if beats(plan.preference, rival.standings, site.standings) {
    result == loses_to(plan, site, rival)
  } else {
    not gained.is_empty()
      and not lost.is_empty()
      and result
        == "trades with {rival.name}: better on {contrast(plan, gained, site, rival)}; "
          + "worse on {contrast(plan, lost, site, rival)}"
  }

  match plan.preference.compare(site.standings, rival.standings) {
    :tie => "ties with {rival.name}"
    :loses => loses_to(plan, site, rival)
    :tradeoff => {
      counted = reasons.counted_wishes(plan.preference, site.standings, rival.standings)
      better = counted.filter(wish => site.standings[wish] < rival.standings[wish])
      worse = counted.filter(wish => site.standings[wish] > rival.standings[wish])
      "trades with {rival.name}: better on {contrast(plan, better, site, rival)}; "
        + "worse on {contrast(plan, worse, site, rival)}"
    }
    :wins => panic("nothing beats a site in the top layer")
  }
}

fn unjudged_wishes(plan: Brief, entry: Entry) -> List<Text> {
  var wishes = List<Text>()
  for at, wish in plan.wishes {
    if entry.standing(plan, at) is none {
      wishes.push("{wish.name} (has {shown(entry.wish_cell(at))})")
    }
  }

  wishes
}

fn alternatives(choices: [Text]) -> Text {
  if choices.is_empty() { "nothing will do" } else { choices.join(", or ") }
}

fn offered(offer: Offer) -> Text {
  match offer {
    :not_worked_out => "not worked out"
    :figures(found, mark) =>
      alternatives(found.spans.map(span => ranges.describe(span, found.points, mark)))
    :values(values) => alternatives(
      if values.any_unlisted { values.listed + ["any unlisted value"] } else { values.listed }
    )
  }
}

// What `--site` prints in place of the layers.
pub fn one_site(
  plan: Brief,
  ranked: Ranking,
  excluded: [Excluded],
  entry: Entry,
  column_offers: [ColumnOffer],
) -> Text {
  var lines: List<Text> = [preference_line(plan), ""]
  if ranked.sites.find_where(site => site.name == entry.name()) is some(at) {
    lines += [layer_heading(ranked.places[at].layer), site_line(plan, ranked.sites[at])]
    for rival in ranked.layers()[0] {
      if rival != at {
        lines.push("    {rivalry(plan, ranked.sites[at], ranked.sites[rival])}")
      }
    }
  } else {
    site = excluded.first_where(site => site.name == entry.name())
      else panic("a site that isn't ranked is ineligible")
    lines += [excluded_heading, excluded_line(site)]
    unjudged = unjudged_wishes(plan, entry)
    if not unjudged.is_empty() { lines.push("    can't be judged on {unjudged.join(", ")}") }
  }

  lines += ["", "Unbeaten if just one cell is set to"]
  for ColumnOffer { column, offer } in column_offers { lines.push("  {column}: {offered(offer)}") }
  as_text(lines)
}

// The order of the rows changes nothing in the report, not even which winner is named.
pub proof fn row_order_never_shows(plan: Brief, one: Str, other: Str) {
  require sheet.have_same_rows(one, other)
  claim if candidates.read(one, plan) returns a
      and candidates.read(other, plan) returns b
      and ranking.rank(plan.preference, a.sites.eligible) returns a_ranked
      and ranking.rank(plan.preference, b.sites.eligible) returns b_ranked
      and layers(plan, a_ranked, a.sites.excluded) returns report {
    layers(plan, b_ranked, b.sites.excluded) == report
  }

  candidates.row_order_is_ignored(plan, one, other)
  if candidates.read(one, plan) returns a
      and candidates.read(other, plan) returns b
      and ranking.rank(plan.preference, a.sites.eligible) returns a_ranked
      and ranking.rank(plan.preference, b.sites.eligible) returns b_ranked {
    ranking.the_same_winners_are_named(a_ranked, b_ranked)
  }
}
