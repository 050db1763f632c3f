// Books from before invoices' numbers were compared by their parts. The older form of a release is
// tested wherever `release_in_each_form` or `in_older_form` is used.
import ./books { Books }
import ./changes { apply }
import ./duplicates { Suspicion }
import ./helpers { boxes, march, part_delivered, release_in_each_form }
import ./journal { Journal }
import ./refusal { Refusal }

// Entry 1 delivers 50 gloves, and entry 2 is 2026-007, from before numbers had parts.
fn older_books() -> Journal {
  var journal = part_delivered()
  apply(edit journal, :correct(2, boxes("2026-007", 3, 2)))
  Journal { ..journal, parts_from: none }
}

test "an older invoice isn't held for its parts, even if a correction puts it behind a newer" {
  var journal = older_books()
  apply(edit journal, :enter(boxes("2026-7", 20, 3)))
  release_in_each_form(edit journal, 3, Suspicion { twin: 2, likeness: :same_number })
  apply(edit journal, :pay([2, 3], march(21)))
  apply(edit journal, :correct(2, boxes("2026-007", 3, 4)))
  expect journal.events.keys() == [1, 3, 4, 2]
  expect Books.of(journal).standings[2].verdict.reasons() == [:undelivered]
}

test "books in which a new invoice would be taken for an older one are refused" {
  expect Books.of(Journal { ..older_books(), parts_from: 4 }) fails Refusal.damaged
}
