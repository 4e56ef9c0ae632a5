// Keeps each job in a file of its own: in open/ while it's worked on, and then in done/.
import error
import file_details
import io
import json { Json }
import ./jobs { Job }
import ./repairs { Id }
import ./reports { Report }

pub data Progress {
  job: Job,
  report: Report? = none,
  revision: Int = 0,  // This numbers the reports, so that a late one can't replace a newer one.
}

pub Progress is Json { is_saved = true }

pub fn Progress.set_report(edit self, report: Report) {
  claim @report == report and identical(@job, old @job)
  claim @revision == old @revision + if old @report == report { 0 } else { 1 }

  if @report == report { return }
  @report = report
  @revision += 1
}

pub type Store { folder: Path, _lock: io.Lock }

// Fails with :busy if another worker has the folder, since two could choose different winners.
pub fn Store.open(take folder: Path) -> Store {
  io.make_private_folders("{folder}/open")
  io.make_private_folders("{folder}/done")
  Store { _lock: io.lock("{folder}/", 0s), folder }
}

fn Store.done_file(self, id: Id) -> Path { "{@folder}/done/{id}.json" }

pub fn Store.unfinished(self) -> List<Id> { ids_in("{@folder}/open") }
pub fn Store.finished(self) -> List<Id> { ids_in("{@folder}/done") }

fn ids_in(folder: Path) -> List<Id> {
  io.list_names(folder).filter_map(name => Id.of(try name.strip_suffix(".json")))
}

pub fn Store.load(self, id: Id) -> Progress? {
  // A file that can't be read isn't taken for a job that was never started.
  claim if succeeds and result is none { io.read failed io.Error { reason: :missing, .. } }

  saved = io.read("{@folder}/open/{id}.json") catch io.Error { reason: :missing, .. } {
    return none
  }

  json.decode_saved<Progress>(saved) catch e { fail error.other("its saved file is damaged: {e}") }
}

pub fn Store.save(self, id: Id, progress: Progress) {
  claim if succeeds {
    any io.save(_, contents, durable) returned _ { durable and json.spells(contents, progress) }
  }

  io.save("{@folder}/open/{id}.json", json.encode(progress))
}

// This is safe to repeat after a failure at any point, which a rename wouldn't be.
pub fn Store.finish(self, id: Id, progress: Progress) {
  // Even after a power cut, the job is in one of the two folders.
  claim before io.remove(_, _) { io.save(_, _, true) returned _ }

  io.save(@done_file(id), json.encode(progress))
  io.remove("{@folder}/open/{id}.json")
}

pub fn Store.is_finished(self, id: Id) -> Bool {
  claim if succeeds { last io.exists returned exists and exists == result }

  io.exists(@done_file(id))
}

// Returns when the job's file in done/ was last modified, or none unless it's a plain file.
pub fn Store.finished_at(self, id: Id) -> Moment? {
  claim if succeeds {
    last file_details.metadata(path, false) returned seen
      and identical(path, @done_file(id))
      and result
        == if seen is some(file) and file.kind is :file { file.modified.moment() } else { none }
  }

  found = try file_details.metadata(@done_file(id), follow: false)
  if found.kind is :file { found.modified.moment() } else { none }
}

// Says whether the job's file in done/ holds a final report. One that's damaged doesn't.
pub fn Store.has_final_report(self, id: Id) -> Bool {
  saved = io.read(@done_file(id))
  progress = json.decode_saved<Progress>(saved) catch _ { return false }
  progress.report is some(report) and report.status.is_final
}

// A sync for each file would make a backlog far slower, so call `sync_finished` after the last.
pub fn Store.remove_finished(self, id: Id) {
  claim if succeeds { io.remove returned _ }
  claim before io.remove(path, _) { identical(path, @done_file(id)) }
  claim never uses files except [io.remove]

  io.remove(@done_file(id), durable: false)
}

pub fn Store.sync_finished(self) { io.sync("{@folder}/done") }
