import io
import system { FakeDisk }

test "a file that ends before its size, as when it's being replaced, is refused"
    with Fs, Disk, FileInfo, FileControl = FakeDisk.new() {
  Fs.files["sheets"] = List.filled(2 * part_size, u8('\n'))
  Disk.read_at.answer_next(:ok(0))
  expect read_sheets("sheets") fails io.Error { reason: :busy, .. }
}
