import ./lines { lines_of }

// Describes what starts at each line, where a `|` ends a line. A pair shows its last half's code.
fn forms(text: Str) -> Text {
  all = lines_of(text.replace("|", "\n"))
  List
    .filled_by(all.size, at => match statement_at(all, at)?.form {
      none => "-"
      some(:single) => "single"
      some(:pair(last_half)) => "pair:{last_half.field(0) else "?"}"
      some(:unpaired) => "unpaired"
    })
    .join(" ")
}

test forms {
  "1;A|# why|# @missing: 2;A"                => "single - single"
  "1;<a, First>|2;<a, Last>"                 => "pair:2 -"
  "1;<a, First>|# @missing: 2;A|3;<a, Last>" => "pair:3 single -"
  "1;<a, First>|2;A|3;<a, Last>"             => "unpaired single unpaired"
  "1;<a, First>|2;<a, First>|3;<a, Last>"    => "unpaired pair:3 -"
  "1;<a, First>|2;<a, Last>|3;<a, Last>"     => "pair:2 - unpaired"
  "# @missing: 1;<a, First>|2;<a, Last>"     => "unpaired unpaired"
  "1;<a, First>|# @missing: 2;<a, Last>"     => "unpaired unpaired"
}
