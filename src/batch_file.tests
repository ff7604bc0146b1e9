import system { FakeDisk, FakeStdin }

with Fs, Disk, FileInfo, FileControl = FakeDisk.new(), Stdin = FakeStdin.new("")

test "a file that standard input is redirected from has to stay the same too" {
  io.save("daily", "add 1 A\nadd 2 A\n")
  Stdin.open_file.answer_next(:ok(io.open("daily").into_handle()))
  input = BatchFile.open(none)
  var source = input.lines()
  expect source.next(input.file, 8, min_size: 8) == "add 1 A\n".bytes

  io.open_to_write("daily").resize(8)
  expect source.next(input.file, 8, min_size: 8) is none
  expect input.fail_if_changed(source) fails io.Error { reason: :changed, .. }
}
