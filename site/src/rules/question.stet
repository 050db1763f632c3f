// What only the clerk can say before a paper is saved, and the yeses that they've given.
import ./documents { Delivery }

// Pieces that their order has as rejected already, or else as returned.
pub data Counted { order: Text, item: Text, pieces: Int, is_returned: Bool = false }

fn Counted.sentence(self) -> Text {
  verb = if @pieces == 1 { "is" } else { "are" }
  how = if @is_returned { "ticked as gone back" } else { "rejected" }
  "{@pieces.with_noun("piece", "pieces")} of {@item} {verb} already {how} on {@order}."
}

pub type Question =
  | same_digits(note: Text, alike: List<Delivery>)
  | counted_already(counts: List<Counted>)

pub fn Question.title(self) -> Text {
  match self {
    :same_digits(note, _) => "Is {note} a different delivery?"
    :counted_already(_) => "Are these further pieces?"
  }
}

// What's in the books already.
pub fn Question.facts(self) -> Text {
  match self {
    :same_digits(_, alike) =>
      alike.map(it => "Delivery note {it.note} ({it.date}) has the same digits.").join(" ")
    :counted_already(counts) => counts.map(it => it.sentence()).join(" ")
  }
}

// What a wrong yes would do.
pub fn Question.risk(self) -> Str {
  match self {
    :same_digits(_, _) => "If it’s the same paper, its pieces would count twice."
    :counted_already(_) => "If these are the same pieces, they would count twice."
  }
}

// A yes is only for what the clerk was shown, since another tab may have added to that since.
// They've said that the paper is none of these `notes`, and its pieces are none of these `counts`.
pub data Yeses { notes: List<Delivery> = [], counts: List<Counted> = [] }

pub fn Yeses.say_yes(edit self, question: Question) {
  match question {
    :same_digits(_, alike) => @notes = alike
    :counted_already(counts) => @counts = counts
  }
}

// A question that has nothing to show needs no yes.
pub fn Yeses.cover(self, question: Question) -> Bool {
  match question {
    :same_digits(_, alike) => alike.all(it => @notes.has(it))
    :counted_already(counts) => counts.all(it => @counts.has(it))
  }
}
