// The folder that's kept from one night to the next.
//
// A batch is written to .pending/, accepted by one save of accepted.bin, and then renamed into
// changes/. A crash before that save leaves nothing accepted, and after it the next run finishes
// the rename. So a reader of changes/ only ever sees whole batches that were accepted.
import bytes { Bytes }
import crc
import file_trees
import io
import system
import ./batch { File }
import ./history { History, Stamps }
import ./roster { Key, Roster }

// `batch` counts the batches so far, and `roster` is what they add up to. `stranded` has the
// records that the last accepted run left stranded, even if it wrote no batch.
pub data Accepted {
  batch: Size,
  roster: Roster,
  history: History = History {},
  stranded: Set<Key> = Set(),
}

// How accepted.bin holds that. The two parts of the history came in different versions.
data Layout {
  batch: Size,
  roster: Roster,
  withdrawn: Map<Text, Size> = Map(),
  recent: Stamps = Stamps.empty(),
  stranded: Set<Key> = Set(),
}

Layout is Bytes { is_saved = true }

pub table StoreError | message: Str {
  damaged            | "accepted.bin is damaged"
  missing            | "it has changes/ or reports/, but no accepted.bin"
  outdated           | "changes/ has a batch that's newer than accepted.bin"
  holds_input        | "an input is in reports/ or .pending/, which a run replaces"
}

// Other runs wait until this is dropped.
pub type Store { folder: Path, lock: io.Lock, pub readonly accepted: Accepted }

fn batch_name(number: Int) -> Text { number.zero_pad(6) }

// A run removes all that's in these.
pub fn Store.replaced_folders(folder: Path) -> List<Path> {
  ["{folder}/reports", "{folder}/.pending"]
}

// Creates the folder if it's new, and finishes what a crash interrupted.
pub fn Store.open(folder: Path) -> Store {
  // The accepted set is the one that was loaded, and it's loaded only once other runs are shut out.
  claim before load(from) { from == folder and io.lock returned _ }
  claim if succeeds {
    last load returned loaded and identical(result.accepted, loaded)
  }

  // A batch that was left pending comes into view only if it's the one that was accepted.
  claim before publish(_, shown) { last load returned loaded and shown == loaded.batch }

  io.make_folders(folder)
  lock = io.lock("{folder}/")
  accepted = load(folder)

  io.make_folders("{folder}/changes")
  for name in io.list_names("{folder}/changes") {
    if name.to_int() is some(number) and number > accepted.batch { fail StoreError.outdated }
  }

  publish(folder, accepted.batch)
  Store { folder, lock, accepted }
}

// Accepts `saved`, and returns the name of the batch that holds `files`.
pub fn Store.commit(self, saved: Accepted, files: [File]) -> Text {
  proved require saved.batch == @accepted.batch + 1

  // Just that is saved, and only once every file has been written.
  claim before save(folder, given) {
    folder == @folder and identical(given, saved) and every file in files {
      any io.save(_, contents, _) returned _ { contents == file.text.bytes }
    }
  }

  // The batch comes into view only after that.
  claim before publish(_, shown) { shown == @accepted.batch + 1 and save returned _ }
  claim if succeeds { publish returned _ }

  name = batch_name(saved.batch)
  io.make_folders("{@folder}/.pending/{name}")
  for file in files { io.save("{@folder}/.pending/{name}/{file.name}", file.text) }

  save(@folder, saved)
  publish(@folder, saved.batch)
  name
}

// Accepts a night that has no changes.
pub fn Store.save_stranded(self, stranded: Set<Key>) {
  claim before save(folder, saved) {
    folder == @folder and identical(saved, Accepted { ..@accepted, stranded })
  }

  if stranded != @accepted.stranded { save(@folder, Accepted { ..@accepted, stranded }) }
}

// Replaces reports/ as a whole, so that no office is left with an earlier night's list.
pub fn Store.save_reports(self, files: [File]) {
  options = system.TreeOptions {
    max_total_bytes: Size.largest(),
    max_entries: Size.largest(),
    mode: 0o666,
    replace_target: true,
  }

  file_trees.save_tree_with("{@folder}/reports", options, (edit tree) => {
    for file in files { tree.add_file(file.name, fill: add => add(file.text)) }
  })
}

fn load(folder: Path) -> Accepted {
  // A set that can't be read is never taken for an empty one.
  claim before start_afresh(_) { io.read failed io.Error { reason: :missing, .. } }

  saved = io.read("{folder}/accepted.bin") catch io.Error { reason: :missing, .. } {
    return start_afresh(folder)
  }

  body = without_checksum(saved) else fail StoreError.damaged
  decode(body) else fail StoreError.damaged
}

fn decode(body: [u8]) -> Accepted? {
  Layout { batch, roster, withdrawn, recent, stranded } = try bytes.try_decode<Layout>(body)
  Accepted { batch, roster, history: History { totals: withdrawn, stamps: recent }, stranded }
}

spec fn layout_of(accepted: Accepted) -> Layout {
  Accepted { batch, roster, history, stranded } = accepted
  Layout { batch, roster, withdrawn: history.totals, recent: history.stamps, stranded }
}

// An optimized build doesn't copy the roster here, since the layout is only read.
fn encode(accepted: Accepted) -> List<u8> {
  claim result == bytes.encode(layout_of(accepted))

  bytes.encode(Layout {
    batch: accepted.batch,
    roster: accepted.roster,
    withdrawn: accepted.history.totals,
    recent: accepted.history.stamps,
    stranded: accepted.stranded,
  })
}

// A damaged id could still decode, and would then be withdrawn though it was never added. So the
// file ends with a checksum and this mark, unless an earlier version saved it.
const checksum_mark = "\u{0}crc32"

fn trailer(body: [u8]) -> List<u8> { concat([crc.crc32(0, body).be_bytes(), checksum_mark]) }

fn without_checksum(saved: [u8]) -> [u8]? {
  if not saved.ends_with(checksum_mark) { return saved }
  body = try saved.slice(0, saved.size - 4 - checksum_mark.size)
  if saved.ends_with(trailer(body)) { body } else { none }
}

// Starting again after accepted.bin was lost would add every record a second time.
fn start_afresh(folder: Path) -> Accepted {
  if io.exists("{folder}/changes") or io.exists("{folder}/reports") { fail StoreError.missing }

  accepted = Accepted { batch: 0, roster: Roster.empty() }
  save(folder, accepted)
  accepted
}

fn save(folder: Path, accepted: Accepted) {
  claim if succeeds {
    any io.save(_, saved, _) returned _ { encode(accepted).is_prefix_of(saved) }
  }

  var contents = encode(accepted)
  contents.append(trailer(contents))
  io.save("{folder}/accepted.bin", contents)
}

// Moves the accepted batch into view if it's still pending, and drops any that wasn't accepted.
fn publish(folder: Path, number: Int) {
  name = batch_name(number)
  if io.exists("{folder}/.pending/{name}") {
    // The run that accepted this batch may have ended before its save was durable.
    io.sync(folder)
    io.rename_new("{folder}/.pending/{name}", "{folder}/changes/{name}")
  }

  io.remove_tree("{folder}/.pending")
}
