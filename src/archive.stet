// An archive's folder, as it stood when it was opened. Reading takes no lock: apart from its marks,
// the log is only ever added to or replaced whole, and a sealed file that it names never changes.
import io
import ./lines { Line }
import ./log
import ./pages { PagedBlock, Page }
import ./sealed { Block }
import ./state { Reading, Signal, SignalId, State }
import ./units { Period, Time }

pub const log_name = "readings.log"

pub type Problem =
  | no_archive
  | lost_log
  | moved_log
  | lost_snapshot
  | outdated_log(first_unnamed: Text)
  | busy
  | damaged(file: Text)
  | unknown_signal(Text)
  | redefined(Text)

pub type Archive {
  pub readonly folder: io.Folder,
  pub readonly state: State,
  pub readonly torn_bytes: Size = 0,
  ids: Map<Text, SignalId>,
}

// Archives on one disk can get each other's freed blocks, so they mustn't share generations. The
// first is far below the largest Size, which leaves room to count up.
pub fn Archive.empty(take folder: io.Folder) -> Archive {
  Archive { folder, state: State { generation: Random.below(1 << 48) }, ids: Map() }
}

// Opens an archive only to read it.
pub fn Archive.open(path: Path) -> Archive {
  folder = io.Folder.open_to_read(path) catch io.Error { reason: :missing, .. } {
    fail Problem.no_archive
  }

  Archive.read(folder)
}

pub fn Archive.read(take folder: io.Folder) -> Archive {
  (contents, last_sealed) = find_log(folder)
  log.Replayed { state, torn_bytes } = log.replay(contents) else fail Problem.damaged(log_name)
  refuse_or_warn_if_outdated(state, last_sealed)
  Archive.of(folder, state, torn_bytes)
}

pub data Salvaged { archive: Archive, damaged_log: List<u8> }

// The archive as it stood before the damage to its log, or none if `read` accepts that log.
pub fn Archive.salvage(take folder: io.Folder) -> Salvaged? {
  // A log that ends inside its head has no snapshot.
  (contents, last_sealed) = find_log(folder) catch Problem.damaged(_) { fail Problem.lost_snapshot }
  if log.replay(contents) is some(replayed) {
    refuse_or_warn_if_outdated(replayed.state, last_sealed)
    return none
  }

  state = log.salvage(contents) else fail Problem.lost_snapshot
  refuse_or_warn_if_outdated(state, last_sealed)
  Salvaged { archive: Archive.of(folder, state), damaged_log: contents }
}

fn Archive.of(take folder: io.Folder, take state: State, torn_bytes: Size = 0) -> Archive {
  var ids = Map<Text, SignalId>()
  for id, signal in state.signals { ids[signal.name] = id }
  Archive { folder, state, torn_bytes, ids }
}

// Returns the log's contents, and the number of the last sealed file.
fn find_log(folder: io.Folder) -> (List<u8>, Int) {
  // This comes before the log is read, since a writer may seal more files meanwhile.
  last_sealed = sealed.last_number(folder.list_names())
  file = folder.open(log_name) catch io.Error { reason: :missing, .. } {
    fail if last_sealed > 0 { Problem.lost_log } else { Problem.no_archive }
  }

  (read_log(file) else fail Problem.damaged(log_name), last_sealed)
}

// A file is sealed just before the log names it, so the log can be one behind, but no more. An old
// log that's just one behind looks the same, so that gets a warning.
fn refuse_or_warn_if_outdated(state: State, last_sealed: Int) {
  next = state.sealed.size + 1
  if last_sealed > next { fail Problem.outdated_log(sealed.file_name(next)) }
  if last_sealed == next {
    Log.line(
      "historian: warning: the log doesn't name {sealed.file_name(next)}; the log may be an old one, so readings may need sending again"
    )
  }
}

// This ignores whatever a writer adds meanwhile, where `read_all` would start again. It reads the
// marks before it settles on a size, so they never speak of a batch that it leaves out.
fn read_log(file: io.File) -> List<u8>? {
  head = try file.read_exact(0, log.head_size)
  head + try file.read_exact(head.size, try Size.of(file.size() - head.size))
}

pub fn Archive.all_ids(self) -> List<SignalId> {
  List.filled_by(@state.signals.size, id => Size(id))
}

pub fn Archive.find(self, name: Str) -> SignalId? { @ids.get(name) }

pub fn Archive.id_of(self, name: Str) -> SignalId {
  @find(name) else fail Problem.unknown_signal(name)
}

// Visits, in order of time, the signal's lines that overlap the period. The open line is the last.
pub fn Archive.each_line(self, id: SignalId, period: Period, visit: fn(Line)) {
  for index, file in @state.sealed {
    if not file.period.overlaps(period) { continue }
    for line in @block_lines(index, id) {
      if line.period().overlaps(period) { visit(line) }
    }
  }

  for line in @state.signals[id].track.lines() {
    if line.period().overlaps(period) { visit(line) }
  }
}

// The lines of the signal's block, in the file at this index of `state.sealed`.
pub fn Archive.block_lines(self, index: Size, id: SignalId) -> List<Line> {
  @read_block(index, id, block => block.lines()) else []
}

// The same block in pages, with the lines of the first page that doesn't end before the time.
pub fn Archive.paged_block(self, index: Size, id: SignalId, time: Time) -> PagedBlock {
  @read_block(index, id, block => block.paged(time)) else PagedBlock {}
}

// Returns none if the signal has no block, as it was defined after the file was sealed. The file is
// damaged if `unpack` returns none.
fn Archive.read_block<T: Owned>(self, index: Size, id: SignalId, unpack: fn(Block) -> T?) -> T? {
  if id >= @state.sealed[index].signals { return none }
  name = sealed.file_name(index + 1)
  block = Block.read(@folder.open(name), @fingerprint(index), id) else fail Problem.damaged(name)
  some(unpack(block) else fail Problem.damaged(name))
}

pub fn Archive.page_lines(self, index: Size, page: Page) -> List<Line> {
  name = sealed.file_name(index + 1)
  page.read(@folder.open(name)) else fail Problem.damaged(name)
}

// Before there were fingerprints, a file's frames were marked with its number.
fn Archive.fingerprint(self, index: Size) -> Int {
  @state.sealed[index].fingerprint else (index + 1)
}

pub fn Archive.add_signal(edit self, take signal: Signal) {
  require @find(signal.name) is none

  @ids[signal.name] = @state.signals.size
  @state.signals.push(signal)
}

pub fn Archive.add(edit self, reading: Reading) -> Bool { @state.add(reading) }

pub fn Archive.mark_sealed(edit self, fingerprint: Int) { @state.mark_sealed(fingerprint) }

pub fn Archive.next_generation(edit self) { @state.generation += 1 }
