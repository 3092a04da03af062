// Keeps waiting for someone who stays silent while their holds begin, one after another. Between
// calls, each of their invitations has that wait's clock, so the wait ends once they have none.

part of negotiator

// The waits that go on for one meeting, as a call finds them.
data Silence {
  // For each person, their invitation with the oldest wait.
  waits: List<Guest>,
  was_making_way: Bool,
}

// By the meeting's id.
type Silences = Map<Text, Silence>

// This comes before the event is taken in, since that may take someone off a hold that had begun.
fn Negotiator.silences(self, event: Event, now: Moment) -> Silences {
  var silences = Silences()
  for meeting in @meetings {
    var waits = meeting.waits_that_go_on(now)
    if event is :reply(reply) and meeting.holds.any(hold => is_reply_to(reply, hold)) {
      waits.retain(wait => wait.person != reply.person)
    }

    if not waits.is_empty() {
      silences[meeting.request.id] = Silence { waits, was_making_way: @is_making_way(meeting) }
    }
  }

  silences
}

// Deals with each wait that has run out.
fn Silence.give_up(
  self,
  edit meeting: Meeting,
  event: Event,
  policy: Policy,
  now: Moment,
  is_making_way: Bool,
) -> List<Instruction> {
  is_forgiven = @was_making_way and event.has_left_short(meeting)
  var releases = List<Instruction>()
  for wait in @waits {
    if not wait.has_lapsed(policy, now) { continue }
    releases += meeting.dismiss_for_ignoring(wait.person)
    if is_making_way {
      meeting.rule_out(wait.person, meeting.request.window, is_presumed: true)
    } else if not is_forgiven {
      meeting.rule_out(wait.person, Span { start: now, end: now + policy.whole_wait() })
    }
  }

  releases
}
