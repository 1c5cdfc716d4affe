import ../files/samples { Sample }
import ../rules/graded { GradedAllowance }
import ../rules/fixtures { straight_seam }

test "a whole number is the end of a span, and not the start of the next" {
  expect Place.at(0.0, 3) == Place { span: 0, share: 0.0 }
  expect Place.at(1.0, 3) == Place { span: 0, share: 1.0 }
  expect Place.at(1.25, 3) == Place { span: 1, share: 0.25 }
  expect Place.at(7.0, 3) == Place { span: 2, share: 1.0 }
}

test "a gathered piece is fed faster, and each span starts afresh from its marks" {
  var seam = straight_seam([[50, 80]], [[53, 102]])
  seam.set_allowance(1, GradedAllowance {
    handling: :gathered,
    side: :second,
    amounts: :shared(25),
  })

  expect contact_at(seam, 0, Place.at(1.5, 2)) == Contact { first: 90.0, second: 103.0 }
  expect contact_at(seam, 0, Place.at(2.0, 2)) == Contact { first: 130.0, second: 153.0 }
}

test "at each mark the lines touch, and the gap between the marks is the error that's reported" (
  sample: Sample,
) {
  seam = sample.seam()
  size = seam.sizes.size - 1
  pair = Pair(seam, size)
  for i, span in seam.walk(size) {
    contact = contact_at(seam, size, Place { span: i, share: 1.0 })
    first_left = mark_distances(seam, :first, size)[i + 1] - contact.first
    second_left = mark_distances(seam, :second, size)[i + 1] - contact.second
    miss = span.miss() else panic("a sample has no blanks")
    expect (first_left - second_left - F64(miss.units) / 10.0).abs() <= 0.0501

    rolled = pair.pose(contact).place(pair.first.at(contact.first))
    fixed = pair.second.at(contact.second)
    expect (rolled.x - fixed.x).hypot(rolled.y - fixed.y) < 0.001
  }
}

test "the first piece lifts away above the second, and doesn't cut into it" (sample: Sample) {
  seam = sample.seam()
  pair = Pair(seam, 0)
  pose = pair.pose(contact_at(seam, 0, Place.at(0.0, seam.span_count())))
  expect pose.place(pair.first.at(100.0)).y < pair.second.at(100.0).y
}
