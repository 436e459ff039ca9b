// Saves a run's two files. The keys always go first, so that a run that's cut short can't leave a
// maze with no answer.
import file_changes { PendingFile, SaveOptions }
import io
import system

pub data Document { name: Text, contents: Text }

// In a single run, each file has just one page.
pub data Files { folder: Path, sheets: Document, keys: Document }

pub fn Files.sheets_path(self) -> Path { "{@folder}/{@sheets.name}" }
pub fn Files.keys_path(self) -> Path { "{@folder}/{@keys.name}" }

// These are the keys, on their way to their own file.
spec fn are_keys(files: Files, path: Path, contents: [u8]) -> Bool {
  identical(path, files.keys_path()) and contents == files.keys.contents.bytes
}

spec fn has_saved_keys(files: Files) -> Bool {
  io.save(files.keys_path(), files.keys.contents, _) returned _
}

pub fn save_single(files: Files) {
  claim before io.save(path, contents, _) {
    are_keys(files, path, contents) or has_saved_keys(files)
  }

  claim never uses files except [io.make_folders, io.save]

  io.make_folders(files.folder)
  io.save(files.keys_path(), files.keys.contents)
  io.save(files.sheets_path(), files.sheets.contents)
}

// A save failed after the last run's sheets were removed.
pub data LostSheets { message: LogLine }

// The list may have changed since the last run, so that run's sheets have to go before its keys do.
pub fn save_class(files: Files) {
  // The old sheets are gone for good before the keys are saved.
  claim before io.save { io.remove(files.sheets_path(), _) returned _ }
  claim before io.save {
    after io.remove(_, _) returned _ { io.sync_parent(files.sheets_path()) returned _ }
  }

  // The sheets come after the keys, whichever way they're saved.
  claim before io.save(path, contents, _) {
    are_keys(files, path, contents) or has_saved_keys(files)
  }

  claim before PendingFile.commit { has_saved_keys(files) }

  // Of these calls, only the two above can put anything under a file's name.
  claim never uses files except [
    files.read,
    io.make_folders,
    io.lock,
    io.remove,
    io.sync_parent,
    io.save,
    io.Folder.open_to_edit,
    file_changes.with_uncommitted_file_in,
    system.OpenFile.write_at,
    PendingFile.commit,
  ]

  sheets_path = files.sheets_path()
  io.make_folders(files.folder)

  // Two runs at once could leave one's sheets with the other's keys.
  _lock = io.lock("{files.folder}/")

  // A pending file can only replace a file or a link, so anything else has to go first.
  if io.stat_no_follow(sheets_path)?.kind is not none | some(:file | :link) {
    io.remove(sheets_path)
  }

  // The new sheets begin as a hidden file while the old ones are there to take permissions from.
  folder = io.Folder.open_to_edit(files.folder)
  options = SaveOptions { mode: 0o666, overwrite: :link }
  file_changes.with_uncommitted_file_in(folder, files.sheets.name, options, pending => {
    // The removal is synced separately, since the sheets are gone even if that fails.
    io.remove(sheets_path, durable: false)
    {
      io.sync_parent(sheets_path)
      io.save(files.keys_path(), files.keys.contents)
      pending.file.write_at(0, files.sheets.contents) catch reason {
        fail io.error(sheets_path, reason)
      }

      pending.commit()
    } catch e {
      if pending.replaces is none { fail e }
      fail LostSheets { message: "{e}, and the old sheets in {sheets_path} were already removed" }
    }
  })
}
