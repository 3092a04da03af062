// Keeps waiting for someone who stays silent while their holds begin, one after another. Between
// calls, each of their invitations has that wait's clock, so the wait ends once they have none.

part of negotiator

// The waits that go on for one meeting, as a call finds them.
data Silence {
  // For each person, their invitation with the oldest wait.
  waits: List<Guest>,
  was_making_way: Bool,
}

// By the meeting's id.
type Silences = Map<Text, Silence>

// This comes before the event is taken in, since that may take someone off a hold that had begun.
fn Negotiator.silences(self, event: Event, now: Moment) -> Silences {
  var silences = Silences()
  for meeting in @meetings {
    var waits = meeting.waits_that_go_on(now)
    if event is :reply(reply) and meeting.holds.any(hold => is_reply_to(reply, hold)) {
      waits.retain(wait => wait.person != reply.person)
    }

    if not waits.is_empty() {
      silences[meeting.request.id] = Silence { waits, was_making_way: @is_making_way(meeting) }
    }
  }

  silences
}

fn waits_for(silences: Silences, meeting: Meeting) -> List<Guest> {
  silences.get(meeting.request.id)?.waits else []
}

// Silence that has run out by now came before the event, so it mustn't sink a rescue that this
// starts.
fn Negotiator.question_of(
  self,
  meeting: Meeting,
  event: Event,
  silences: Silences,
) -> meeting.Question {
  if not event.has_left_short(meeting) {
    return if @is_making_way(meeting) { :move } else { :time }
  }

  if silences.get(meeting.request.id)?.was_making_way == true { :forgiven_move } else { :time }
}

fn Event.has_left_short(self, meeting: Meeting) -> Bool {
  meeting.is_short and self is :withdraw(withdrawal) and withdrawal.meeting == meeting.request.id
}
