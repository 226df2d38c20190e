// What a driver can do in a generated visit.
import ./details { Detail }
import ./doubts

// A feature that a description states, or only mentions. The numbers choose the words.
pub data Mention { detail: Detail, wording: u8, doubt: u8? }

pub type Looks = List<Mention> where it.size <= 5

pub fn description_of(looks: [Mention]) -> Text {
  sentences = looks.map(mention => {
    wordings = mention.detail.wordings()
    words = wordings[mention.wording % wordings.size]
    doubt = mention.doubt else return ". {words}"
    ". {doubts.forms[doubt % doubts.forms.size].replace("*", words)}"
  })

  "a car{sentences.join("")}"
}

pub fn stated_in(looks: [Mention]) -> List<Detail> {
  var stated = List<Detail>()
  for mention in looks {
    if mention.doubt is none { stated.push_unique(mention.detail) }
  }

  stated
}

// The meter's answer has one of the `answers` in it.
pub table Remark | typed: Str            | taken_as: Str? | reaction: Str | answers: Str {
  flatter        | "you're lovely"       | "kind"         | "blushes"     | "tender words/flatter/Say that again"
  apologize      | "sorry, dear"         | "kind"         | "softens"     | "Forgiven/You're sorry"
  insult         | "shut up"             | "cruel"        | "flinches"    | "wound/Such words/only tin"
  stray          | "I met another meter" | none           | "stiffens"    | "of them/A rival/someone else"
  ask            | "do you love me?"     | none           | "ponders"     | "You ask/Don't ask/A question"
  chat           | "it's Tuesday"        | none           | "listens"     | "You spoke/every word/your voice"
}

type Count = Int where 0 <= it <= 7

pub type Action =
  | nickel
  | dime
  | quarter
  | handful
  | penny
  | enter
  | listen(Count)
  | listen_all
  | leave(Count)
  | stay
  | say(Remark)
  | describe(Looks)
  | drive_off
  | songs
  | read(Count?)
  | discard(Count)

pub type Actions = List<Action> where it.size <= 12

pub fn Action.typed(self) -> Text {
  match self {
    :nickel => "nickel"
    :dime => "dime"
    :quarter => "quarter"
    :handful => "2 nickels and a dollar"
    :penny => "penny"
    :enter => ""
    :listen(lines) => "listen {lines}"
    :listen_all => "listen all"
    :leave(lines) => "leave in {lines}"
    :stay => "stay"
    :say(remark) => remark.typed
    :describe(looks) => "describe {description_of(looks)}"
    :drive_off => "drive off"
    :songs => "songs"
    :read(none) => "read"
    :read(some(number)) => "read {number}"
    :discard(number) => "discard {number}"
  }
}
