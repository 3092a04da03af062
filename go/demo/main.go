// Demo is a small calendar service. It arranges a board meeting on a day with no open time, and
// prints each event with the mail that it would send.
package main

import (
	"fmt"
	"log"
	"strings"
	"time"

	"negotiator"
)

// service keeps the clock and the mail, which the library leaves to it.
type service struct {
	library *negotiator.Negotiator
	now     time.Time
	// The hold that each person was last invited to, by meeting and person. With more than one hold
	// for a meeting, a real service would put the number in the invitation's reply links.
	invitations map[[2]string]int64
}

func (s *service) report(story string, event negotiator.Event) {
	outcome, err := s.library.Report(s.now, event)
	if err != nil {
		log.Fatal(err)
	}
	if story != "" {
		fmt.Println(s.now.Format("Mon"), story)
	}
	for _, instruction := range outcome.Instructions {
		s.carryOut(instruction)
	}
	for _, meeting := range outcome.Expired {
		fmt.Println("    no time was found for", meeting)
	}
}

func (s *service) carryOut(i negotiator.Instruction) {
	var note string
	if i.Action == negotiator.Invite {
		s.invitations[[2]string{i.Meeting, i.Person}] = i.Hold
		if i.MovesFrom != nil {
			note = ", in place of " + i.MovesFrom.Start.Format("Mon 15:04")
		} else if len(i.Displaces) > 0 {
			note = ", if " + strings.Join(i.Displaces, " and ") + " can move"
		}
	}
	fmt.Printf("    %-7s %s: %s at %s%s\n", i.Action, i.Person, i.Meeting, i.Time.Start.Format("Mon 15:04"), note)
}

func (s *service) accept(person, meeting string) {
	hold := s.invitations[[2]string{meeting, person}]
	s.report(person+" accepts "+meeting, negotiator.Accept{Hold: hold, Person: person})
}

func (s *service) decline(person, meeting string) {
	hold := s.invitations[[2]string{meeting, person}]
	s.report(person+" declines "+meeting, negotiator.Decline{Hold: hold, Person: person})
}

func thursday(start, end int) negotiator.Span {
	midnight := time.Date(2027, time.January, 14, 0, 0, 0, 0, time.UTC)
	return negotiator.Span{
		Start: midnight.Add(time.Duration(start) * time.Hour),
		End:   midnight.Add(time.Duration(end) * time.Hour),
	}
}

func main() {
	library, err := negotiator.New(negotiator.DefaultPolicy())
	if err != nil {
		log.Fatal(err)
	}
	defer library.Close()
	monday := time.Date(2027, time.January, 11, 9, 0, 0, 0, time.UTC)
	s := service{library: library, now: monday, invitations: map[[2]string]int64{}}

	// Existing meetings come before free time, so that their slots are never taken for open.
	s.report("Ann and Cyd have a sync on Thursday at 10:00", negotiator.Existing{
		Start: thursday(10, 11).Start,
		Request: negotiator.Request{
			ID: "sync", Priority: 1, Length: time.Hour, Window: thursday(9, 17),
			Required: []negotiator.Seat{{Person: "Ann"}, {Person: "Cyd"}},
		},
	})
	allDay := []negotiator.Span{thursday(9, 17)}
	s.report("Ann protects 9:00 to 10:00, and 11:00 to 13:00", negotiator.Availability{
		Person: "Ann", Free: allDay, Protected: []negotiator.Span{thursday(9, 10), thursday(11, 13)},
	})
	for _, person := range []string{"Bob", "Cyd", "Dee"} {
		s.report("", negotiator.Availability{Person: person, Free: allDay})
	}

	s.report("The board needs Ann, and Bob or Dee, on Thursday morning", negotiator.Request{
		ID: "board", Priority: 5, Length: time.Hour, Window: thursday(9, 12),
		Required: []negotiator.Seat{{Person: "Ann"}, {Person: "Bob", Delegates: []string{"Dee"}}},
	})
	s.accept("Ann", "board")
	s.accept("Ann", "sync")
	s.decline("Bob", "board")
	s.accept("Dee", "board")

	s.now = s.now.Add(24 * time.Hour)
	s.report("A day has passed", negotiator.Tick{})
	s.accept("Cyd", "sync")
}
