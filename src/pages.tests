// Reads the game's printed pages back. It imports nothing from the game, so that the auditor can
// use it too.

// Replies are wrapped to fit the page, so this puts one back on a single line.
pub fn unwrapped(reply: Str) -> Text { reply.replace("\n", " ") }

pub fn numbers(text: Str) -> List<Int> {
  text.words().filter_map(word => word.replace(",", "").trim_suffix(".").to_int())
}

pub fn number_after(page: Str, words: Str) -> Int? { numbers(try page.cut_text(words).1).first() }

// A table's cells are at least two spaces apart.
fn cells(line: Str) -> List<Text> {
  line.split_text("  ").filter(cell => not cell.is_blank()).map(cell => "{cell.trim()}")
}

// The table whose first cell is `corner`, with any remarks that come straight under it.
pub fn table_of(page: Str, corner: Str) -> Text {
  page.split_text("\n\n").first_where(rows => rows.starts_with("{corner}  "))
    else panic("no such table")
}

// The first line whose first cell is `label`.
pub fn line_of(page: Str, label: Str) -> Text {
  page.lines().first_where(line => line.starts_with("{label}  ")) else panic("no such row")
}

// The numbers on that line.
pub fn row(page: Str, label: Str) -> List<Int> { numbers(line_of(page, label)) }

// The rest of that line's cells, as they're printed.
pub fn cells_of(page: Str, label: Str) -> List<Text> { cells(line_of(page, label))[1..] }

// The five villages' cells under a heading, as in "-1; -6; -32; 0; +45".
fn column(rows: Str, heading: Str) -> Text {
  lines = rows.lines()
  at = cells(lines[0]).find_where(cell => cell == heading) else panic("no such column")
  lines[1..6].map(line => cells(line)[at]).join("; ")
}

pub fn this_year(page: Str) -> Text { column(table_of(page, "Village"), "This year") }

// All the bushels that were for sale at a harvest.
pub fn offered_in(accounts: Str) -> Int {
  numbers(column(table_of(accounts, "Grain"), "For sale").replace(";", "")).sum()
}

fn amounts(rows: Str) -> Text {
  rows.lines().filter_map(line => cells(line).last()).join("; ")
}

pub fn table_of_crowns(accounts: Str) -> Text { table_of(accounts, "Treasury in spring") }
pub fn crowns_in(accounts: Str) -> Text { amounts(table_of_crowns(accounts)) }
pub fn bushels_in(accounts: Str) -> Text { amounts(table_of(accounts, "Granary in spring")) }
