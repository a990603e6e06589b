// Writes a sheet's rows so that a spreadsheet leaves the names in them as text. The CSV library
// marks formulas and numbers, and this adds a guess at the names that would be taken for dates or
// times.
import csv

const months: List<Text> = [
  "january", "february", "march", "april", "may", "june",
  "july", "august", "september", "october", "november", "december",
]

const digits_and_date_signs = ascii_set("0123456789 -.,:")

fn is_month(word: Str) -> Bool {
  word.size >= 3 and months.any(month => month.starts_with(word))
}

// Whether the name's words are those of a date or a time, as in Oct2012, 9 pm or 2020-06-01T10:00.
fn has_date_words(name: Str) -> Bool {
  text = name.trim().lower_ascii()
  words = text.split_in(digits_and_date_signs).filter(word => not word.is_empty())
  match words {
    ["am" | "pm"] => text.ends_with(words[0])
    ["a" | "p"] => text.ends_with(" {words[0]}")
    ["t"] => text.has(':')
    [month] | [month, "am" | "pm"] => is_month(month)
    else => false
  }
}

// :words lets dates with words through. :codes marks every name with a digit, even t1, so it's only
// used for those.
fn name_format(name: Str) -> csv.ColumnFormat {
  if has_date_words(name) { :codes } else { :words }
}

// Each part of a row begins with a name. A Writer's formats are fixed, so each row has its own.
pub fn row(start: [Text], rest: [Text] = []) -> Text {
  var formats = List.filled(start.size + 1, csv.ColumnFormat.general)
  formats[0] = name_format(start[0])
  if rest.first() is some(name) { formats[start.size] = name_format(name) }

  var writer = csv.Writer.for_people(',', formats)
  for cell in start { writer.write_cell(cell) }
  for cell in rest { writer.write_cell(cell) }
  writer.end_row()
  writer.take_text()
}
