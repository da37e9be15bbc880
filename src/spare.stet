// A copy of a file's lines that has no name, so that no editor can reach it. The journal could give
// them again too, but replaying a whole race takes seconds, during which no pipe would be read.
import file_changes
import io

// A recovery may add a million lines one at a time, so they're written in larger pieces.
const piece_bytes = 64 << 10

pub type Spare { file: io.File, unwritten: Text = "" }

pub fn Spare.new(folder: Path) -> Spare { Spare { file: file_changes.create_unnamed(folder) } }

pub fn Spare.add(edit self, lines: Str) {
  @unwritten.add(lines)
  if @unwritten.size >= piece_bytes { @file.add(replace(edit @unwritten, "")) }
}

pub fn Spare.copy_to(self, target: io.File) {
  @file.read_with(chunk => target.add(chunk))
  target.add(@unwritten)
}
