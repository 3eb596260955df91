// Every report is saved here. It's written to a draft, which is a hidden file in the same folder,
// and the draft then takes its place all at once. No other module has to know about links.
import file_changes { PendingFile, SaveOptions, Writer }
import file_details
import io { Folder }
import system

// Writes a draft, and commits it at once.
pub fn save(folder: Folder, name: Str, fill: fn(fn([u8]) fails io.Error) fails io.Error) {
  folder.save_with(target_of(folder, name), fill)
}

// A draft that has to wait for its turn to be committed.
pub type Draft { pub writer: Writer, file: PendingFile }

// Puts the draft in its report's place.
pub fn Draft.commit(edit self) {
  @writer.flush()
  @file.commit()
}

// Calls `work` with a draft for each name, in order, and then removes any that it didn't commit.
// Making a draft also removes one that a killed run left for the same name.
pub fn with_drafts(folder: Folder, names: [Str], work: fn(edit List<Draft>) fails io.Error) {
  var drafts = List<Draft>()
  add_drafts(folder, names, edit drafts, work)
}

// std only lends a file and its writer to a closure, so each draft is made inside the last one's.
fn add_drafts(
  folder: Folder,
  names: [Str],
  edit drafts: List<Draft>,
  work: fn(edit List<Draft>) fails io.Error,
) {
  name = names.first() else return work(edit drafts)
  target = target_of(folder, name)
  file_changes.with_uncommitted_file_in(folder, target, SaveOptions { mode: 0o666 }, file => {
    with_writer(file, folder.name_of(name), writer => {
      drafts.push(Draft { writer: writer.take(), file })
      add_drafts(folder, names[1..], edit drafts, work)
      draft = drafts.pop() else panic("the drafts are given back")
      writer = take draft.writer
    })
  })
}

// A writer needs a File, which has to be given up again, since the pending file closes itself.
fn with_writer(pending: PendingFile, name: Str, work: fn(edit Writer) fails io.Error) {
  file = io.File.of(pending.file.into_owner(), name)
  file_changes.write_from(file, 0, work) catch error {
    _ = file.into_handle().into_id()
    fail error
  }

  _ = file.into_handle().into_id()
}

// An open folder follows no links itself. If a report is a link to a file in the folder, that file
// is saved. Saving refuses any other link.
fn target_of(folder: Folder, name: Str) -> Text {
  if file_details.metadata_in(folder, name)?.kind != :link { return name }

  link = system.decode_file_name(file_details.link_target_in(folder, name))
  target = link.trim_prefix("./")
  if target.split('/').any(part => part is "" | "." | "..") { name } else { target }
}
