import system { FakeDisk }

with Fs, Disk, FileInfo, FileControl = FakeDisk.new()

test "a recording that arrives while the output is being made is kept" {
  recording = "time,z\n0,1\n1,3\n"
  expect save("unit.csv", add => {
    add("time,rate\n")
    io.save("unit.csv", recording)
  }) fails Occupied { name: "unit.csv" }

  expect io.read_text("unit.csv") == recording
}
