// The stories that other tests ask about.
import ./plot/plot
import ./statements { Event, event }
import ./stories { Aside, Link, Story, given, key, step }
import ./verbs { Verb }

// A test of every story goes through this many, from number 0.
pub const stories_tried = 200

// Between them, these stories have every kind of link.
pub const showcase = [
  0, 1, 2, 3, 4, 5, 6, 8, 9, 10, 14, 15, 16, 19, 23, 26, 30, 40, 43, 47, 58, 132,
]

fn kind_of(link: Link) -> List<Verb> {
  link.beats.map(beat => beat.statement.content?.verb else beat.statement.event.verb)
}

test "the showcase has every kind of link" {
  shown =
    Set.of(showcase.flat_map(number => plot.generate(number).links.map(link => kind_of(link))))
  for number in 0..stories_tried {
    for link in plot.generate(number).links {
      expect (number, shown.has(kind_of(link))) == (number, true)
    }
  }
}

// A small story, written by hand.
pub fn cracked_statue() -> Story {
  opening = Event { actor: :cook, verb: :open, object: :gate, manner: :on_purpose }
  toppling = Event { actor: :goat, verb: :topple, object: :ladder, manner: :by_accident }
  cracking = Event { actor: :goat, verb: :crack, object: :statue, manner: :by_accident }
  turning = Event { actor: :gardener, verb: :turn, object: :statue, manner: :on_purpose }
  links: List<Link> = [
    Link {
      kind: :motive,
      telling: "The cook loved the butler.",
      nudge: "Think of the heart.",
      beats: [key(event(:cook, :love, :butler))],
    },
    Link {
      kind: :deed,
      place: :yard,
      telling: "The cook opened the gate.",
      nudge: "Something was open.",
      beats: [key(opening), step(event(:cook, :believe), event(:cook, :see, :ghost))],
    },
    Link {
      kind: :accident,
      place: :garden,
      telling: "The goat knocked the ladder onto the statue.",
      nudge: "Something fell.",
      beats: [
        given(event(:gardener, :own, :ladder)),
        key(toppling),
        step(cracking.plus(:instrument, :ladder)),
      ],
    },
    Link {
      kind: :motive,
      place: :garden,
      telling: "The gardener wanted to hide the crack.",
      nudge: "What can't be seen now?",
      beats: [key(event(:gardener, :want), event(:gardener, :hide, :crack))],
    },
    Link {
      kind: :deed,
      place: :garden,
      telling: "The gardener turned the statue.",
      nudge: "Who did it?",
      beats: [key(turning.plus(:instrument, :crowbar))],
    },
  ]

  Story.new("The statue faces the wrong way.", links, [
    Aside { event: event(:maid, :peruse, :book), place: :library },
    Aside { event: event(:duchess, :eat, :apple), place: :kitchen },
  ])
}
