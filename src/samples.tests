// Draws random wishes and sites for model.tests, and writes them as files.
import random
import ./model { Cell, Check, Kind, Lot, Requirement, Rules, Tree, Wish }

// The first three columns hold figures, and the others hold labels.
pub const columns: List<Text> = ["miles", "acres", "price", "zone", "soil"]
pub const labels: List<Text> = ["M2", "M1", "M1/M2", "4", "4.0"]
pub const marks: List<Text> = ["", "$", "€", "£", "%"]

pub fn is_figure_column(column: Size) -> Bool { column < 3 }

// Every figure of a case is a small count of 10^`power`, so that ties are common.
// Without an `identify` line, the sites' names come first.
pub type Sampler {
  rng: random.Rng,
  pub readonly power: Int,
  has_identify: Bool,
  column_marks: List<Text>,
  is_coarse: Bool = false,
}

pub fn Sampler.new(seed: u32) -> Sampler {
  var rng = random.new(seed)
  power = [-20, -2, -1, -1, 0, 3, 15][rng.below(7)]
  has_identify = rng.below(2) == 0
  column_marks = List.filled_by(columns.size, _ => marks[rng.below(2) * rng.below(marks.size)])
  Sampler { rng, power, has_identify, column_marks }
}

// Draws only what `model.offered_figures` can work out. Every count is small and even, so that the
// odd ones stand for the figures in between, and the wishes file spells its values in capitals.
pub fn Sampler.coarse(seed: u32) -> Sampler {
  sampler = Sampler(seed)
  Sampler { ..sampler, power: max(sampler.power, -19), is_coarse: true }
}

fn Sampler.grain(self) -> Int {
  if @is_coarse { 2 } else { 1 }
}

fn Sampler.one_in(edit self, chances: Int) -> Bool { @rng.below(chances) == 0 }

fn Sampler.count(edit self) -> Int {
  if not @is_coarse and @one_in(8) { @rng.between(-99, 99) } else { @grain() * @rng.between(-4, 5) }
}

// Writes a figure in one of the ways that a file may.
fn Sampler.figure(edit self, count: Int) -> Text {
  sign = if count < 0 { "-" } else if @one_in(8) { "+" } else { "" }
  if @one_in(4) { return "{sign}{count.abs()}e{@power}" }
  places = max(-@power, 0)
  digits = count.abs().zero_pad(places + 1) + "0".repeat(max(@power, 0))
  point = digits.size - places
  fraction = "{digits[point..]}{"0".repeat(@rng.below(2))}"
  "{sign}{digits[..point]}{if fraction.is_empty() { "" } else { "." }}{fraction}"
}

// Puts a mark on a number.
pub fn marked(number: Str, mark: Str) -> Text {
  if mark == "%" { return "{number}%" }
  start = Int(number[0] is '+' | '-')
  "{number[..start]}{mark}{number[start..]}"
}

fn with_commas(number: Str) -> Text {
  start = Int(number[0] is '+' | '-')
  end = number.bytes.skip(start, ascii_set("0123456789"))
  whole = number[start..end].to_int() else panic("a sample has digits before its point")
  "{number[..start]}{whole.with_commas()}{number[end..]}"
}

fn Sampler.figure_cell(edit self, count: Int, mark: Str) -> Cell {
  number = @figure(count)
  written = marked(if @one_in(2) { with_commas(number) } else { number }, mark)
  Cell { value: :figure(count), written, mark }
}

fn Sampler.any_case(edit self, word: Str) -> Text {
  if word == "others" or @one_in(2) { word.lower_ascii() } else { word.upper_ascii() }
}

fn Sampler.listing(edit self, words: [Text]) -> Text {
  words.map(word => if @is_coarse { word } else { @any_case(word) }).join(", ")
}

// Only a requirement can say `above` or `below`.
fn Sampler.check(edit self, column: Size, is_for_requirement: Bool) -> (Check, Text) {
  if not is_figure_column(column) {
    chosen = @rng.sample(labels, @rng.between(1, 3))
    if @one_in(2) { return (:among(chosen), "is {@listing(chosen)}") }
    return (:not_among(chosen), "is not {@listing(chosen)}")
  }

  low = @grain() * @rng.between(-5, 2)
  high = low + @grain() * @rng.below(8)
  match @rng.below(if is_for_requirement { 5 } else { 3 }) {
    0 => (:at_least(low), "at least {@figure(low)}")
    1 => (:at_most(high), "at most {@figure(high)}")
    2 => (:between(low, high), "between {@figure(low)} and {@figure(high)}")
    3 => (:above(low), "above {@figure(low)}")
    else => (:below(high), "below {@figure(high)}")
  }
}

// Returns two or more groups, which may leave out some labels, or the word "others".
fn Sampler.groups(edit self) -> List<List<Text>> {
  words = @rng.sample(labels + ["others"], @rng.between(4, 6))
  var groups = List<List<Text>>()
  for word in words {
    if groups.is_empty() or @one_in(2) {
      groups.push([word])
    } else {
      groups[groups.size - 1].push(word)
    }
  }

  if groups.size == 1 { [copy words[..2], copy words[2..]] } else { groups }
}

fn Sampler.kind(edit self, column: Size) -> (Kind, Text) {
  name = @any_case(columns[column])
  if @one_in(3) {
    (check, written) = @check(column, false)
    return (:meeting(check), "{name} {written}")
  }

  if not is_figure_column(column) {
    groups = @groups()
    return (:in_order(groups), "{name} is {groups.map(group => @listing(group)).join(" over ")}")
  }

  target = @count()
  match @rng.below(3) {
    0 => (:lowest, "lowest {name}")
    1 => (:highest, "highest {name}")
    else => (:around(target), "{name} around {@figure(target)}")
  }
}

fn Sampler.wish(edit self, name: Str) -> Wish {
  column = @rng.below(columns.size)
  (kind, words) = @kind(column)
  step: Int? = if is_figure_column(column) and @one_in(3) {
    @grain() * @rng.between(1, 4)
  } else {
    none
  }

  blanks_last = not @one_in(4)
  var written = "wish {name}: {words}"
  if step is some(size) { written += " in steps of {@figure(size)}" }
  if blanks_last { written += " blanks last" }
  Wish { name, column, kind, step, blanks_last, written }
}

fn Sampler.requirement(edit self) -> Requirement {
  column = @rng.below(columns.size)
  (check, words) = @check(column, true)
  Requirement { column, check, written: "{@any_case(columns[column])} {words}" }
}

fn Sampler.tree(edit self, wishes: [Wish], depth: Int) -> Tree {
  if depth == 0 or @one_in(5) { return :one(wishes[@rng.below(wishes.size)]) }
  parts = List.filled_by(@rng.between(2, 3), _ => @tree(wishes, depth - 1))
  if @one_in(2) { :equals(parts) } else { :priorities(parts) }
}

pub fn Sampler.rules(edit self) -> Rules {
  wishes = List.filled_by(5, at => @wish("w{at}"))
  tree = @tree(wishes, @rng.between(2, 3))
  Rules {
    requirements: List.filled_by(@rng.below(4), _ => @requirement()),
    wishes: wishes.filter(wish => model.leaves(tree).has(wish)),
    tree,
  }
}

fn Sampler.cell(edit self, column: Size) -> Cell {
  if @one_in(8) { return Cell { value: :blank, written: "" } }
  if is_figure_column(column) { return @figure_cell(@count(), copy @column_marks[column]) }
  label = labels[@rng.below(labels.size)]
  Cell { value: :label(label), written: @any_case(label) }
}

pub fn Sampler.lots(edit self) -> List<Lot> {
  List.filled_by(@rng.below(24), number => Lot {
    name: "{@any_case("lot")} {number}",
    cells: List.filled_by(columns.size, column => @cell(column)),
  })
}

// Gives each of a few figures any mark, unless that would get the file refused and `may_mix` is
// false.
pub fn Sampler.slip(edit self, rules: Rules, edit lots: List<Lot>, may_mix: Bool) {
  for _ in 0..lots.size {
    at = @rng.below(lots.size)
    column = @rng.below(columns.size)
    before = copy lots[at].cells[column]
    :figure(count) = before.value else continue
    lots[at].cells[column] = @figure_cell(count, marks[@rng.below(marks.size)])
    if not may_mix and model.is_mixed(rules, lots, column) { lots[at].cells[column] = before }
  }
}

// Lots that will be ranked, though some may have odd marks in cells that aren't checked.
pub fn Sampler.sound_lots(edit self, rules: Rules) -> List<Lot> {
  var lots = @lots().filter(lot => not model.is_refused(rules, lot))
  @slip(rules, edit lots, may_mix: false)
  lots
}

// A few lots, so that there's often something to offer.
pub fn Sampler.few_lots(edit self, rules: Rules) -> List<Lot> {
  copy @sound_lots(rules).first_items(7)
}

pub fn Sampler.shuffle(edit self, edit lots: List<Lot>) { @rng.shuffle(edit lots) }

// `and` binds more tightly than `then`, so only some of the parentheses are needed.
fn Sampler.preference(edit self, tree: Tree, is_among_equals: Bool) -> Text {
  text = match tree {
    :one(wish) => wish.name
    :equals(parts) => parts.map(part => @preference(part, true)).join(" and ")
    :priorities(parts) => parts.map(part => @preference(part, false)).join(" then ")
  }

  if (is_among_equals and tree is :priorities(_)) or @one_in(3) { "({text})" } else { text }
}

pub fn Sampler.wishes_file(edit self, rules: Rules) -> Text {
  var lines: List<Text> = if @has_identify { ["identify sites by site"] } else { [] }
  for requirement in rules.requirements { lines.push("require {requirement.written}") }
  for wish in rules.wishes { lines.push(wish.written) }
  lines.push("prefer {@preference(rules.tree, false)}")
  lines.join("\n")
}

// The columns come in any order, and some cells have spaces or quotes around them.
pub fn Sampler.sites_file(edit self, lots: [Lot]) -> Text {
  var order = List.filled_by(columns.size + 1, at => at)
  @rng.shuffle(edit order[Int(not @has_identify)..])
  var rows: List<List<Text>> = [["site"] + columns]
  for lot in lots { rows.push([lot.name] + lot.cells.map(cell => cell.written)) }
  var text = ""
  for row in rows {
    cells = order.map(at => match @rng.below(6) {
      _ if row[at].has(',') => "\"{row[at]}\""
      0 => " {row[at]} "
      1 => "\"{row[at]}\""
      else => row[at]
    })

    text += "{cells.join(",")}\n"
  }

  text
}
