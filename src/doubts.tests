// Returns the page that's noted on a picture that has these doubts.
fn noted(raised: [(Grounds, Size)]) -> Size? {
  picture = Picture { path: "1_1r.jpg", flaw: none, size: 1, visit: 0, subject: :page(0) }
  var pictures: List<Picture> = [picture]
  note_on(edit pictures, raised.map(((grounds, page)) => Doubt { picture: 0, page, grounds }))
  pictures[0].may_be
}

test "a note names the second fit's page, else the first's, else a stray's, in any order" {
  (weaker, stronger) =
    each<(Grounds, Grounds)>((:stray, :first_fit), (:stray, :second_fit), (:first_fit, :second_fit))
  expect noted([(weaker, 9), (stronger, 2)]) == 2 and noted([(stronger, 2), (weaker, 9)]) == 2
}

test "between doubts on the same grounds, a note names the later page" {
  grounds = each(Grounds.all)
  expect noted([(grounds, 2), (grounds, 9), (grounds, 5)]) == 9
  expect noted([]) is none
}
