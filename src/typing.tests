// Ways to type the same words, as keyboards, phones and word processors do.

pub const wrappers: List<(Text, Text)> = [
  ("", ""),
  ("\"", "\""),
  ("'", "'"),
  ("“", "”"),
  ("‘", "’"),
  ("„", "“"),
  ("«", "»"),
  ("(", ")"),
  ("[", "]"),
  ("\{", "}"),
  ("*", "*"),
  ("_", "_"),
  ("**", "**"),
  ("＇", "＇"),
]

pub table Space | typed: Str {
  plain         | " "
  tab           | "\t"
  no_break      | "\u{a0}"
  narrow        | "\u{202f}"
  ideographic   | "\u{3000}"
  with_joiner   | " \u{2060}"
}

pub table Hyphen | typed: Str {
  plain          | "-"
  typeset        | "\u{2010}"
  no_break       | "\u{2011}"
  minus          | "\u{2212}"
  small          | "\u{fe63}"
  full_width     | "\u{ff0d}"
}

pub table Apostrophe | typed: Str {
  plain              | "'"
  closing            | "’"
  opening            | "‘"
  acute              | "´"
  grave              | "`"
  letter             | "ʼ"
  turned_letter      | "ʻ"
  reversed           | "‛"
  prime              | "′"
  prime_letter       | "ʹ"
  full_width         | "＇"
  full_width_grave   | "\u{ff40}"
}

pub const ellipses: List<Text> = [
  "..", "...", "....", ".....", ".......", ". .", ". . .", ". . . .", ". ...", "... .", "…", "….",
  "……", "‥", "⋯",
]

pub data Style { wrapper: u8, space: Space, hyphen: Hyphen, apostrophe: Apostrophe }

pub fn Style.retype(self, plain: Str) -> Text {
  (open, close) = wrappers[@wrapper % wrappers.size]
  inner =
    plain.replace(" ", @space.typed).replace("-", @hyphen.typed).replace("'", @apostrophe.typed)
  "{open}{inner}{close}"
}
