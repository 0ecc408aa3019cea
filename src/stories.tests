import ./samples

const sample = samples.cracked_statue()

fn holds(asked: Event) -> Bool { sample.holds(asked.stated()) }

test "whoever does something with a tool uses it and has it" {
  expect holds(event(:gardener, :use, :crowbar)) and holds(event(:gardener, :have, :tool))
  expect holds(event(:ladder, :crack, :statue))
  expect not holds(event(:cook, :use, :tool))
}

test "those who took part were there at the time" {
  expect holds(event(:goat, :exist).plus(:location, :garden).plus(:time, :night))
  expect holds(event(:maid, :exist).plus(:location, :library).plus(:time, :day))
  expect holds(event(:book, :exist).plus(:location, :house))
  expect not holds(event(:cook, :exist).plus(:location, :garden))
  expect not holds(event(:gardener, :turn).plus(:time, :day))
}

test "what someone only believes in isn't there" {
  expect not holds(event(:ghost, :exist)) and not holds(event(:cook, :see, :ghost))
}

test "the duchess owns what nobody else does" {
  expect holds(event(:duchess, :own, :statue))
  expect not holds(event(:duchess, :own, :ladder))
}

expect sample.cast(:person) == [:gardener, :butler, :cook, :maid, :duchess]
expect sample.ending() == event(:anything, :turn, :statue)
