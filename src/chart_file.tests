import sim
import system { FakeDisk, FakeLog }
import ./samples { north_1kn, two_fields, west_1kn }

with Fs, Disk, FileInfo, FileControl = FakeDisk.new(), Log = FakeLog.new()

test "whatever the disk does, the file holds a whole chart, and a later save still works" {
  (before, after) = (Frozen.of(two_fields(north_1kn)), Frozen.of(two_fields(west_1kn)))
  var file = open("bay.json").0
  file.save(before)

  simulate(() => {
    file.save(after) catch _ {}
  })

  found = open("bay.json").1
  expect found == after.value or (found == before.value and not file.holds(after))

  // A failed save that was written after all isn't taken for another program's.
  file.save(Frozen.of(Chart {}))
  Disk.restart(Sim.below(9))
  expect open("bay.json").1 == Chart {}
}
