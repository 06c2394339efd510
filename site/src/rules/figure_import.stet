// Reads index figures from pasted text, or from a statistics office's CSV file.
import time { YearMonth }
import ./calendar { Day }
import ./review { Figures }
import ./units { Figure, Points }

// A month that's given two different figures is `disputed`, and gets neither.
pub data Reading { figures: Figures, skipped_lines: Int, disputed: Set<YearMonth> }

pub fn parse(text: Str) -> Reading {
  var figures = Figures(), skipped_lines = 0, disputed = Set<YearMonth>()
  for line in text.lines() {
    if line.is_blank() { continue }
    if parse_line(line) is some((month, figure)) {
      if figures.get(month) is some(earlier) and earlier != figure { disputed.add(month) }
      figures[month] = figure
    } else {
      skipped_lines += 1
    }
  }

  figures.retain((month, _) => not disputed.has(month))
  Reading { figures, skipped_lines, disputed }
}

// How many of the figures that are already there would change.
pub fn Reading.replaces(self, existing: Figures) -> Int {
  @figures.count((month, figure) => existing.get(month) is some(before) and before != figure)
}

fn parse_line(line: Str) -> (YearMonth, Figure)? {
  row = line.replace("\"", " ").replace(";", ",").replace("\t", ",")
  cells = row.split(',').list()
  if has_gap(cells) { return none }
  spaced = cells.join(" ")
  (month, level) = match spaced.words().list() {
    [numbered, level] => (YearMonth.parse(numbered), level)
    [first, second, level] => (named_month(first, second) else named_month(second, first), level)
    else => return none
  }

  day = try Day.of((try month).first_day())
  (day.year_month(), try Figure.of(try Points.read(level)))
}

// A blank cell between two others may be a missing figure, which the next column can't stand in
// for.
fn has_gap(cells: [Str]) -> Bool {
  first = cells.find_where(it => not it.is_blank()) else return false
  last = cells.find_last_where(it => not it.is_blank()) else return false
  cells[first..last].any(it => it.is_blank())
}

fn named_month(year: Str, name: Str) -> YearMonth? {
  if name.size < 3 { return none }
  at = try time.month_names.find_where(full => full.lower_ascii().starts_with(name.lower_ascii()))
  YearMonth.parse("{year}-{(at + 1).zero_pad(2)}")
}
