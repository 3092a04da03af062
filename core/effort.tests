import ./samples { ask }
import ./times { hours }

fn runs_out(people: Str) -> Bool {
  var effort = Effort(ask("board", people, hours(9, 17)))
  effort.spend_on_seats(allowance)
  effort.is_spent()
}

test "only a request with over 12 seats, or over two delegates for one, runs out of effort" {
  expect not runs_out("ann/bob/cy ".repeat(12))
  expect runs_out("ann ".repeat(13)) and runs_out("ann/bob/cy/dee")
}
