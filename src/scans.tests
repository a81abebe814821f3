import file_details
import system { FakeDisk }
import ./formats/samples { Tree }
import ./formats/tiff { Layout }

with Fs, Disk, FileInfo, FileControl = FakeDisk.new()

const sample_png: [u8] = embed "../test/samples/page.png"

fn read_a() -> List<File> { read_notebook(io.Folder.open_to_read("scans"), "A") }

test "pictures are read, in subfolders too, and other files are only listed" {
  Fs.write_file("scans/A/1_1r.png", sample_png)
  Fs.write_file("scans/A/backs/2_1v.png", "")
  Fs.write_file("scans/A/notes.txt", "")
  expect read_a() == [
    File { path: "1_1r.png", size: sample_png.size },
    File { path: "backs/2_1v.png", flaw: :empty },
    File { path: "notes.txt" },
  ]
}

test "a picture that may not be read is flawed" {
  Fs.write_file("scans/A/1_1r.png", sample_png)
  file_details.chmod("scans/A/1_1r.png", 0)
  expect read_a()[0].flaw == :unreadable(:denied)
}

test "a picture on a failing disk is flawed" {
  Fs.write_file("scans/A/1_1r.png", sample_png)
  Disk.read_at_yielding.answer_next(:failed(:other))
  expect read_a()[0].flaw == :unreadable(:other)
}

test "a shortage of open files isn't blamed on the picture" {
  Fs.write_file("scans/A/1_1r.png", sample_png)
  Disk.read_at_yielding.answer_next(:failed(:too_many))
  expect read_a() fails io.Error { reason: :too_many, .. }
}

test "a picture that's open for writing is flawed until it's closed" {
  Fs.write_file("scans/A/1_1r.png", sample_png)
  writer = io.open_to_write("scans/A/1_1r.png")
  expect read_a()[0].flaw == :being_written
  writer.close()
  expect read_a()[0].flaw is none
}

test "whatever the disk does, no file is dropped and no broken picture passes" {
  Fs.write_file("scans/A/1_1r.png", sample_png)
  Fs.write_file("scans/A/2_1r.png", sample_png[..100])
  Fs.write_file("scans/A/backs/3_1v.raf", "")
  simulate(() => {
    files = read_a() catch _ { return }  // A notebook that fails gets no survey.
    expect files.map(file => file.path) == ["1_1r.png", "2_1r.png", "backs/3_1v.raf"]
    expect files[1].flaw is not none and files[2].flaw is not none

    // Nor is a whole picture called damaged, as if reading it again couldn't help.
    expect files[0].flaw is none | some(:unreadable(_))
  })
}

test "links aren't followed" {
  Fs.write_file("scans/A/1_1r.png", sample_png)
  file_details.make_symlink("1_1r.png", "scans/A/2_1v.png")
  expect read_a()[1].flaw == :unreadable(:link)

  file_details.make_symlink("A", "scans/B")
  expect read_notebook(io.Folder.open_to_read("scans"), "B") fails io.Error { reason: :link, .. }
}

test "a notebook with no folder has no files" {
  Fs.write_file("scans/B/1_1r.png", sample_png)
  Fs.write_file("scans/stray.png", sample_png)
  expect read_a() == []
  expect list_top(io.Folder.open_to_read("scans"))
    == Top { folders: ["B"], loose_files: [File { path: "stray.png" }] }
}

test "a JPEG has its structure checked" {
  Fs.write_file("scans/A/1_1r.jpg", [0xff, 0xd8, 0xff])
  expect read_a()[0].flaw == :damaged(:cut_short)
}

fn flaw_in(extension: Str, bytes: [u8]) -> Flaw? {
  path = "1_1r.{extension}"
  Fs.write_file("scans/A/{path}", bytes)
  check_file(io.Folder.open_to_read("scans/A"), path).flaw
}

// Returns a file without its last byte, and cut at some other place past its signature.
fn cut_copies(bytes: [u8], signature_size: Int, cut: u16) -> List<List<u8>> {
  size = signature_size + Int(cut) % (bytes.size - signature_size)
  [copy bytes[..bytes.size - 1], copy bytes[..size]]
}

type RawExtension = dng | nef | cr2 | arw | pef

test "a raw file is usable just if it's all there, and has more than thumbnails" (
  extension: RawExtension,
  tree: Tree,
  layout: Layout,
  turn: u8,
  cut: u16,
) {
  bytes = samples.tree_of_directories(tree, layout, turn).bytes
  has_picture = tree.any(drawn => drawn.contents is :strips | :tiles | :no_size)
  expect flaw_in(extension.name, bytes) == if has_picture { none } else { :damaged(:malformed) }
  for part in cut_copies(bytes, 4, cut) {
    expect flaw_in(extension.name, part) == :damaged(:cut_short)
  }
}

test "a plain TIFF is usable just if all but its metadata is there, and each page has a size and pixels" (
  tree: Tree,
  layout: Layout,
  turn: u8,
  cut: u16,
) {
  built = samples.tree_of_directories(tree, layout, turn)
  if not built.pages.all(contents => contents is :strips | :tiles | :thumbnail) {
    expect flaw_in("tif", built.bytes) == :damaged(:malformed)
    return
  }

  expect flaw_in("tif", built.bytes) is none
  for part in cut_copies(built.bytes, 4, cut) {
    is_cut = part.size < built.pictures_end
    expect flaw_in("tif", part) == if is_cut { :damaged(:cut_short) } else { none }
  }
}

table BoxedExtension | first: Str | data: Str {
  cr3                | "ftyp"     | "mdat"
  heic               | "ftyp"     | "mdat"
  jp2                | "jP  "     | "jp2c"
}

table EndByte | byte: u8 {
  marker      | 0xff
  end         | 0xd9
}

type ContentsSize = Int where 0 <= it <= 5
type Ending = List<EndByte> where it.size <= 3
data DrawnBox { is_data: Bool, size: ContentsSize, ending: Ending, has_long_length: Bool }
type DrawnBoxes = List<DrawnBox> where it.size <= 4

test "a file of boxes is usable just if it ends where a box does, after some picture data" (
  extension: BoxedExtension,
  boxes: DrawnBoxes,
  last_runs_to_end: Bool,
) {
  // The places where the file could end, each with whether picture data comes before it.
  var bytes = samples.box(extension.first, [0x0d, 0x0a, 0x87, 0x0a]), has_data = false
  var ends = Map.of_pairs([(Int(bytes.size), false)])
  for index, box in boxes {
    kind = if box.is_data { extension.data } else { "free" }
    contents = concat(["p".repeat(box.size), box.ending.map(each => each.byte)])
    is_open = last_runs_to_end and index == boxes.size - 1
    bytes.extend(
      if is_open {
        concat([[0; 4], kind])
      } else if box.has_long_length {
        concat([u32(1).be_bytes(), kind, u64(16 + contents.size).be_bytes()])
      } else {
        concat([u32(8 + contents.size).be_bytes(), kind])
      }
    )

    for written in 0..=contents.size {
      if written > 0 { bytes.push(contents[written - 1]) }
      if written > 0 and box.is_data { has_data = true }

      // A box with no length may end anywhere, except that a jp2's picture has a mark at its end.
      is_end = if not is_open {
        written == contents.size
      } else {
        kind != "jp2c" or written == 0 or contents[..written].ends_with([0xff, 0xd9])
      }

      if is_end { ends[bytes.size] = has_data }
    }
  }

  for size in 8..=bytes.size {
    expect flaw_in(extension.name, bytes[..size]) == match ends.get(size) {
      some(true) => none
      some(false) => :damaged(:malformed)
      none => :damaged(:cut_short)
    }
  }
}
