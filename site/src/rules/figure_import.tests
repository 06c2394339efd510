import ../helpers { month }

test "a month can be written in the usual ways" {
  line = each(
    "2024-09 134.2",
    "Sep 2024\t134.2",
    "September 2024, 134.2",
    `"2024 SEP","134.2"`,
    ",2024-09,134.2,",
  )
  expect parse(line).figures.get(month("2024-09")) == 134.2
}

test "a published series loses its headings, years and quarters" {
  reading = parse(
    "\"Title\",\"CPI\"\r\n\"2024\",\"133.9\"\r\n\"2024 Q1\",\"132.3\"\r\n\r\n\"2024 JAN\",\"131.5\"\r\n"
  )
  expect reading.figures.keys() == [month("2024-01")] and reading.skipped_lines == 3
}

test "a line that could mean two things, or nothing, gives no figure" {
  line = each(
    "2024-01,131,5",
    "Jan 2024 1,234.5",
    "Ma 2024 130",
    "Jan 24 130",
    "2024-01,",
    "2024-01 -0.1",
    "2024-01 3.2%",
    "0024-01 130",
  )
  expect parse(line).figures.is_empty()
}

test "a month with two different figures gets neither" {
  reading = parse("2024-01 130\n2024-01 131\n2024-01 131\n2024-02 132\n2024-02 132.0")
  expect reading.figures.keys() == [month("2024-02")] and reading.disputed.has(month("2024-01"))
}

test "any text can be read" (text: Text) { expect parse(text).figures.size <= text.lines().size }

test "a month whose level is blank doesn't get the rate from the next column" {
  expect parse("Month,Index,Annual rate\n2026 OCT,135.2,3.1\n2026 NOV,,3.2").figures.is_empty()
}

test "a figure only comes from the cell that follows its month" {
  (separator, quote) = (each(",", ";", "\t"), each("", "\""))
  written = each("2024-09", "2024 SEP", "Sep{quote}{separator}{quote}2024")
  levels: List<Text> = [each("", " ", "131"), each("", "132"), each("", "133")]
  cells: List<Text> = [written, levels[0], levels[1], levels[2]]
  found = parse(cells.map(it => "{quote}{it}{quote}").join(separator)).figures.get(month("2024-09"))
  is_alone = levels[1].is_empty() and levels[2].is_empty()
  expect found == if is_alone { Points.read(levels[0]) } else { none }
}
