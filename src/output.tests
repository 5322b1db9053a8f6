import system { FakeDisk }

with Fs, Disk, FileInfo, FileControl = FakeDisk.new()

const recording = "time,z\n0,1\n1,3\n"

test "a recording that arrives while the output is being made is kept" {
  name_was_taken = each(false, true)
  if name_was_taken { io.save("unit.csv", "") }

  expect save("unit.csv", add => {
    add("time,rate\n")
    io.open_to_write("unit.csv").add(recording)
  }) fails Occupied { name: "unit.csv" }

  expect io.read_text("unit.csv") == recording
}
