// A student's two files: the saved progress, and the tutor's summary that's made from it.
import io
import json
import unicode
import ./progress { Opening, Progress, Report }
import ./summary

// How long to wait for another copy of the program to finish saving.
const lock_wait = 2s

// `key` names the files. It's the same however the student's name is capitalized.
pub type Store { folder: Path, pub readonly student: Text, key: Text }

// There's a file with the summary's name, but no progress to make it again from.
pub data LoneSummary {}

pub LoneSummary is Shown {
  fn text(self) -> LogLine {
    "the .txt has no .json beside it. Put that back, or rename the .txt"
  }
}

// Returns none if the words aren't a name.
pub fn Store.new(folder: Path, name: Str) -> Store? {
  student = unicode.words(name).join(" ")
  if not unicode.is_letter(try student.char_list().first()) { return none }
  if student.chars.any(char => char.is_unsafe_to_print() or `/\_:*?"<>|`.char_list().has(char)) {
    return none
  }

  Store { folder, student, key: unicode.name_key(student).replace(" ", "_") }
}

pub fn Store.progress_path(self) -> Path { "{@folder}/{@key}.json" }

pub fn Store.summary_path(self) -> Path { "{@folder}/{@key}.txt" }

// A file that can't be read is a failure, since starting afresh would overwrite it.
pub fn Store.load(self) -> Progress {
  // Either the progress was read, or there's nothing that a save could overwrite.
  claim if succeeds {
    (any io.read(path, _) returned _ { path == @progress_path() })
      or (io.read failed io.Error { reason: :missing, .. }
        and any io.exists(path) returned false { path == @summary_path() })
  }

  // The summary is saved last, so looking for it first is safe while another copy is saving.
  has_summary = io.exists(@summary_path())
  saved = io.read(@progress_path()) catch io.Error { reason: :missing, .. } {
    if has_summary { fail LoneSummary {} }
    return Progress {}
  }

  json.decode_saved<Progress>(saved)
}

// Adds the reports to whatever is saved by now, which another copy of the program may have added
// to. If this stops between the two files, the next save brings the summary up to date.
pub fn Store.save(self, reports: [Report], opening: Opening? = none) {
  // What's written has every attempt that was there once the lock had been taken.
  claim before Store.load(_) { io.lock returned _ }
  claim before Store.write(_, all) {
    last Store.load returned saved and keeps_attempts(saved, reports, all)
  }

  claim if succeeds { Store.write returned _ }
  claim never uses files except [files.read, io.make_folders, io.lock, Store.write]

  io.make_folders(@folder)
  _lock = io.lock("{@folder}/", lock_wait)
  var all = @load()
  if opening is some(opened) { all.record(opened) }
  for report in reports { all.put(report) }
  @write(all)
}

// Whether each saved attempt is as it was, unless it has a new report, and the latest report of
// each attempt is there too.
spec fn keeps_attempts(saved: Progress, reports: [Report], all: Progress) -> Bool {
  (every earlier in saved.reports {
    all.reports.has(earlier) or reports.any(report => report.id == earlier.id)
  })
    and every at, report in reports {
      all.reports.has(report) or reports[at + 1..].any(later => later.id == report.id)
    }
}

fn Store.write(self, all: Progress) {
  // The summary is made from the progress that's beside it.
  claim if succeeds {
    (any io.save(path, contents, _) returned _ {
      path == @progress_path() and contents == json.encode(all).bytes
    })
      and any io.save(path, contents, _) returned _ {
        path == @summary_path() and contents == summary.text(@student, all).bytes
      }
  }

  claim io.save.calls.size <= 2

  io.save(@progress_path(), json.encode(all))
  io.save(@summary_path(), summary.text(@student, all))
}
