// Finds the files in the scans' folders, and checks that each picture can be read. Links are never
// followed, and pipes and devices are never read.
import cores
import io
import system
import ./formats/structure
import ./formats/window { Window }
import ./names { Format }
import ./pictures { File, Flaw }

// What's directly inside the folder of scans.
pub data Top { folders: List<Text>, loose_files: List<File> }

pub fn list_top(scans: io.Folder) -> Top {
  entries = scans.list()
  Top {
    folders: entries.filter(entry => entry.stat.kind is :folder).map(entry => entry.name),
    loose_files: entries
      .filter(entry => entry.stat.kind is not :folder)
      .map(entry => File { path: entry.name }),
  }
}

// Lists the files in a folder and below it, without reading them.
pub fn list_files(folder: io.Folder) -> List<File> {
  entries = folder.walk(enter: _ => true)
  entries.filter(entry => entry.stat.kind is not :folder).map(entry => File { path: entry.name })
}

fn read_picture(folder: io.Folder, path: Str, format: Format) -> File {
  claim if succeeds { result.path == path }

  // A picture only passes if it has some bytes, all were read, and any check of its format passed.
  claim if succeeds and result.flaw is none {
    (any io.Folder.open(_, name) returned _ { name == path })
      and (any io.File.size(_) returned size { size > 0 and size == result.size })
      and (any io.File.read_with(_, from, limit, _) returned _ {
        from == 0 and limit == system.no_limit
      })
      and if format is :checked(family) {
        any structure.find_damage(_, checked) returned damage {
          checked == family and damage is none
        }
      }
  }

  file = folder.open(path)

  // Where the system can't tell, a writer is only noticed if it writes during the read.
  if folder.is_open_for_writing(path) == true { return File { path, flaw: :being_written } }
  file.fail_if_changed(() => {
    size = file.size()
    if size == 0 { return File { path, flaw: :empty } }

    // A failing disk only shows when its bytes are read. A file that's cut meanwhile fails as a
    // slow disk does, so only its size tells the two apart.
    file.read_with(_ => {}) catch e {
      if e.reason is :busy and file.size() != size { return File { path, flaw: :being_written } }
      fail e
    }

    if format is :checked(family) and structure.find_damage(Window(file), family) is some(damage) {
      return File { path, flaw: :damaged(damage) }
    }

    File { path, size }
  })
}

fn check_file(folder: io.Folder, path: Str) -> File {
  claim if succeeds { result.path == path }

  // No failure to read a picture is passed over, and it's checked as its extension says.
  claim if succeeds and result.flaw is none and names.format_of(path) is some(format) {
    any read_picture(path: name, format: checked) returned found {
      name == path and checked == format and found == result
    }
  }

  format = names.format_of(path) else return File { path }
  read_picture(folder, path, format) catch e {
    flaw: Flaw = match e.reason {
      :changed => :being_written
      :denied | :busy | :missing | :link | :not_file | :other => :unreadable(e.reason)

      // Running out of open files, for one, says nothing about the picture.
      else => fail e
    }

    File { path, flaw }
  }
}

// Lists and reads a notebook's files. A notebook with no folder has none.
pub fn read_notebook(scans: io.Folder, name: Str) -> List<File> {
  if scans.stat(name) is none { return [] }
  folder = scans.subfolder(name)
  cores.map(list_files(folder), file => check_file(folder, file.path))
}
