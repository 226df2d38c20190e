import ./typing { Style }

test "plates that differ in any letter or digit are different cars" {
  (one, other) = each(("O", "0"), ("I", "1"), ("A", "Ä"), ("", "0"), ("AB", "BA"), ("東", "京"))
  rest = "X".repeat(each(1, 8, 300))
  expect read_plate("{rest}{one}") != read_plate("{rest}{other}")
  expect read_plate("{one}{rest}") != read_plate("{other}{rest}")
}

test "every kind of space and dash is ignored in a plate" {
  // These are White_Space and Dash_Punctuation, and some marks that can't be seen.
  for code in 0x9..0x3100 {
    mark = Char.of(u32(code)) else continue
    if mark.is_space() or unicode.category(mark) == :dash_punctuation or code is 0xad | 0x200b {
      expect (code, read_plate("{mark}ABC{mark}123")) == (code, "abc123")
    }
  }
}

test "a plate is the same in any style of typing" (style: Style, plate: Text) {
  typed = "{plate}{style.space.typed}1{style.hyphen.typed}2"
  expect read_plate(typed) == read_plate("{plate}12")
}

// With so few marks, one plate is often the start, the end or the middle of another.
table Mark | typed: Str | counts_as: Str {
  capital  | "A"        | "a"
  letter   | "a"        | "a"
  digit    | "1"        | "1"
  space    | " "        | ""
  dash     | "–"        | ""
}

type Marks = List<Mark> where it.size <= 4

fn spelled(marks: [Mark]) -> Text { marks.map(mark => mark.typed).join("") }

fn essence(marks: [Mark]) -> Text { marks.map(mark => mark.counts_as).join("") }

test "a visit is a car's exactly when their plates have the same letters and digits" (
  start: Marks,
  middle: Marks,
  end: Marks,
) {
  plates = [middle, start + middle, middle + end, start + middle + end, middle.reversed()]
  for saved in plates {
    plate = Plate.of(spelled(saved)) else continue
    arrival = Arrival { id: "", plate, date: time.date(Moment.epoch()) }
    for typed in plates {
      asked = read_plate(spelled(typed)) else continue
      expect (plate, asked, arrival.is_by(asked))
        == (plate, asked, essence(saved) == essence(typed))
    }
  }
}
