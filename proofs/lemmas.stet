// Lemmas for the negotiator's claims.

part of negotiator

proof fn acceptances_stay_true(meeting: Meeting, was: Meeting, before: [Meeting], event: Event) {
  require meeting.request == was.request and meeting.has_no_new_acceptance(was)
  require has_true_acceptances(was, before, event)
  claim has_true_acceptances(meeting, before, event)
}

proof fn no_new_acceptance_adds_up(last: [Meeting], middle: [Meeting], first: [Meeting]) {
  about have_no_new_acceptance(last, middle), have_no_new_acceptance(middle, first)
  claim if have_no_new_acceptance(last, middle) and have_no_new_acceptance(middle, first) {
    have_no_new_acceptance(last, first)
  }
}
