// Follows the parentheses to find which file is open at each line, and how sure that is.
import ./cues { Cue, find_cues }
import ./doubts { Doubt }
import ./entries { Entry }
import ./openings
import ./paths
import ./runs { Run }

// One reading of a file. `outer` is where it was opened from.
pub data Visit { path: Text, outer: Position }

// Where TeX was when it began a line of the log.
pub data Position {
  visit: Int?,
  chapter: Text?,
  last_closed: Int?,
  visits_so_far: Size,
  doubt: Doubt?,
}

// `end` is where TeX was after the last line.
pub data Trace { visits: List<Visit>, positions: List<Position>, end: Position }

// What to make of a loose ")". The first two can be checked by whether the whole log balances.
type Reading = closes_file | is_text | guess

type Frame { visit: Int, open_remarks: Size = 0 }

type Nesting {
  visits: List<Visit> = [],
  open: List<Frame> = [],
  doubted: Int = 0,  // How many of the outermost open files may not really be open.
  last_closed: Int? = none,
  chapter: Text? = none,
  chapter_depth: Int = 0,  // A chapter ends with the file that it began in, which is this deep.
  has_extra_close: Bool = false,
}

// However a cue is read, it deepens the nesting by at least this much.
table least_step(cue: Cue) -> Int {
  :open(_)               => 1
  :close or :loose_close => -1
  else                   => 0
}

// And it deepens it by at most this much.
pub table most_step(cue: Cue) -> Int {
  :open(_) or :loose_open => 1
  :close                  => -1
  else                    => 0
}

spec fn least_change(entry: Entry) -> Int {
  if entry.role.is_chatter() { find_cues(entry.text).sum(least_step) } else { 0 }
}

spec fn most_change(entry: Entry) -> Int {
  if entry.role.is_chatter() { find_cues(entry.text).sum(most_step) } else { 0 }
}

spec fn total_depth(open: [Frame]) -> Int { open.sum(frame => 1 + frame.open_remarks) }

fn Nesting.position(self) -> Position {
  top = @open.last()
  doubt: Doubt? = match top {
    none => :no_file
    some(frame) if frame.open_remarks > 0 or @open.size <= @doubted => :lost_track
    else => none
  }

  Position {
    visit: top?.visit,
    chapter: @chapter,
    last_closed: @last_closed,
    visits_so_far: @visits.size,
    doubt,
  }
}

fn Nesting.lose_track(edit self) { @doubted = @open.size }

fn Nesting.open_file(edit self, path: Str) {
  // Nothing opens after the main file has closed, so one of the closes was false.
  if @open.is_empty() and @last_closed is some(last) and paths.origin(@visits[last].path) == :own {
    @has_extra_close = true
  }

  outer = @position()
  @open.push(Frame { visit: @visits.size })
  @visits.push(Visit { path, outer })
  @last_closed = none
}

fn Nesting.close_file(edit self) {
  if @open.is_empty() { @has_extra_close = true }
  @last_closed = @open.pop()?.visit
  @doubted = min(@doubted, @open.size)
  if @open.size < @chapter_depth { @chapter = none }
}

fn Nesting.begin_chapter(edit self, title: Str) {
  @chapter = if @open.is_empty() { none } else { title }
  @chapter_depth = @open.size
}

// Packages often print words just before they close, and chapters hardly ever do.
fn Nesting.guess_loose_close(edit self) {
  edit top = @open.last() else return
  if top.open_remarks > 0 {
    top.open_remarks -= 1
    return
  }

  if paths.origin(@visits[top.visit].path) == :library { @close_file() }
  @lose_track()
}

// A remark that's still open may be a file whose name wasn't recognized, so this may be its close.
fn Nesting.close_innermost(edit self) {
  if edit @open.last() is some(top) and top.open_remarks > 0 {
    top.open_remarks -= 1
    @lose_track()
  } else {
    @close_file()
  }
}

fn Nesting.apply(edit self, cue: Cue, reading: Reading) {
  claim @visits.starts_with(old @visits)
  claim @open.size >= (old @open).size + least_step(cue)
  claim @has_extra_close or total_depth(@open) <= total_depth(old @open) + most_step(cue)
  claim @has_extra_close or not old @has_extra_close
  claim @chapter is none or @chapter == if cue is :heading(title) { title } else { old @chapter }

  match (cue, reading) {
    (:open(path), _) => @open_file(path)
    (:close, _) => @close_innermost()
    (:heading(title), _) => @begin_chapter(title)
    (:loose_close, :closes_file) => @close_file()
    (:loose_close, :guess) => @guess_loose_close()
    (:loose_open, :guess) => if edit @open.last() is some(top) { top.open_remarks += 1 }
    else => {}
  }
}

// Whether an error names a file other than the one that seems to be open.
fn Nesting.is_contradicted(self, error: Str) -> Bool {
  (file, _) = openings.read_error_line(error)?.named else return false
  @open.last() is some(top) and @visits[top.visit].path != paths.tidy(file)
}

// Whether a line has parentheses that count, though they may be the document's.
fn may_quote_cues(entry: Entry) -> Bool {
  entry.role == :likely_chatter and find_cues(entry.text).any(cue => cue is not :heading(_))
}

fn Nesting.follow(edit self, entry: Entry, reading: Reading) {
  claim @visits.starts_with(old @visits)
  claim if not entry.role.is_chatter() { @open == old @open and @visits == old @visits }
  claim @open.size >= (old @open).size + least_change(entry)
  claim @has_extra_close or total_depth(@open) <= total_depth(old @open) + most_change(entry)
  claim @has_extra_close or not old @has_extra_close
  claim @chapter is none or not entry.is_own() or @chapter == latest_chapter(entry, old @chapter)

  match entry.role {
    :chatter | :likely_chatter => {
      for at, cue in find_cues(entry.text) {
        invariant @chapter is none
          or not entry.is_own()
          or @chapter == if at == 0 { old @chapter } else { latest_chapter(entry, old @chapter) }

        @apply(cue, reading)
      }

      if reading == :guess and may_quote_cues(entry) { @lose_track() }
    }
    :open_quote => {
      // A close that's hidden by itself would leave a whole log unbalanced.
      may_close = reading == :guess and cues.may_hide_close(entry.text)
      if may_close or cues.may_hide_chatter(entry.text) { @lose_track() }
    }
    :start(:error) => if @is_contradicted(entry.text) { @lose_track() }
    else => {}
  }
}

// Within a run the file only changes across a line of chatter, and so never across a quote.
pub spec fn only_chatter_moves(entries: [Entry], positions: [Position]) -> Bool {
  positions.size == entries.size and every i in 1..entries.size {
    entries[i - 1].role.is_chatter()
      or entries[i - 1].inner_run != entries[i].inner_run
      or positions[i].visit == positions[i - 1].visit
  }
}

spec fn only_own_chatter_moves(entries: [Entry], positions: [Position]) -> Bool {
  positions.size == entries.size and every i in 1..entries.size {
    (entries[i - 1].is_own() and entries[i - 1].role.is_chatter())
      or positions[i].visit == positions[i - 1].visit
  }
}

// The thesis's lines are placed by a reading in which nothing but its own chatter moves.
pub spec fn ignores_inner_runs(run: Run, files: Trace) -> Bool {
  if follow_own_files(run) returns own {
    only_own_chatter_moves(run.entries, own.positions)
      and files.visits.starts_with(own.visits)
      and every at, entry in run.entries {
        not entry.is_own() or files.positions.get(at) == own.positions.get(at)
      }
  }
}

// A line's chapter, if it has one, is the latest to have begun.
pub spec fn keeps_latest_chapter(entries: [Entry], positions: [Position]) -> Bool {
  positions.size == entries.size and every i in 1..entries.size {
    positions[i].chapter is none
      or positions[i].chapter == latest_chapter(entries[i - 1], positions[i - 1].chapter)
  }
}

spec fn latest_chapter(entry: Entry, before: Text?) -> Text? {
  if entry.is_own() and entry.role.is_chatter() and cues.read_heading(entry.text) is some(title) {
    title
  } else {
    before
  }
}

// No reading can balance a log that finishes with a file open, or that closes more than it opens.
pub spec fn cannot_balance(run: Run) -> Bool {
  (run.ending == :finished and run.entries.filter(it => it.is_own()).sum(least_change) > 0)
    or (run.engine is not none and run.entries.filter(it => it.is_own()).sum(most_change) < 0)
}

// Also returns whether the parentheses add up, as far as this much of the log can show.
fn walk(run: Run, reading: Reading) -> (Trace, Bool) {
  claim only_own_chatter_moves(run.entries, result.0.positions)
  claim keeps_latest_chapter(run.entries, result.0.positions)
  claim every position in result.0.positions {
    position.visit is not none or position.doubt is not none
  }

  claim if cannot_balance(run) { not result.1 }

  var nesting = Nesting {}, positions = List<Position>()
  for at, entry in run.entries {
    invariant nesting.open.size >= run.entries[..at].filter(it => it.is_own()).sum(least_change)
    invariant nesting.has_extra_close
      or total_depth(nesting.open) <= run.entries[..at].filter(it => it.is_own()).sum(most_change)

    positions.push(nesting.position())
    if entry.is_own() { nesting.follow(entry, reading) }
  }

  has_too_many = nesting.has_extra_close and run.has_top()
  has_too_few = run.ending == :finished and not nesting.open.is_empty()
  end = nesting.position()
  (Trace { visits: nesting.visits, positions, end }, not (has_too_many or has_too_few))
}

fn prints_cue(run: Run, cue: Cue) -> Bool {
  run.entries.any(
    entry => entry.is_own() and entry.role.is_chatter() and find_cues(entry.text).has(cue)
  )
}

// Passes over the inner runs, whose lines get the place where the thesis was waiting for them.
fn follow_own_files(run: Run) -> Trace {
  claim only_own_chatter_moves(run.entries, result.positions)
  claim keeps_latest_chapter(run.entries, result.positions)
  claim every position in result.positions {
    if position.visit is none or cannot_balance(run) { position.doubt is not none }
  }

  // A whole log that balances has no false close, unless a false open makes up for it.
  may_open_falsely = run.entries.any(
    entry => entry.is_own()
      and entry.role == :likely_chatter
      and not cues.find_opened(entry.text).is_empty()
  )
  if run.is_whole() and not may_open_falsely {
    for reading in [Reading.closes_file, Reading.is_text] {
      // To take both for text would also balance if one opened a file and the other closed one.
      if reading == :is_text and prints_cue(run, :loose_open) and prints_cue(run, :loose_close) {
        break
      }

      (checked, adds_up) = walk(run, reading)
      if adds_up { return checked }
    }
  }

  (guessed, is_balanced) = walk(run, :guess)
  if is_balanced { return guessed }
  positions = guessed.positions.map(position => Position { ..position, doubt: :unbalanced })
  Trace { visits: guessed.visits, positions, end: Position { ..guessed.end, doubt: :unbalanced } }
}

// An inner run starts in the file that the thesis has open, with no doubt of its own.
fn Nesting.start_inner_run(edit self, waiting: Position) {
  open: List<Frame> = if waiting.visit is some(visit) { [Frame { visit }] } else { [] }
  self = Nesting { visits: @visits.take(), open, chapter: waiting.chapter }
}

// Places the inner runs' lines, given the thesis's own trace. Their files are listed after all of
// the thesis's, so that none of them counts as having opened by the time of its complaints.
fn follow_inner_runs(entries: [Entry], own: Trace) -> Trace {
  proved require only_own_chatter_moves(entries, own.positions)
  claim only_chatter_moves(entries, result.positions)
  claim result.visits.starts_with(own.visits)

  // An inner run's line is in the thesis's chapter, and is never more certain than the thesis.
  claim every at, entry in entries {
    (not entry.is_own() or result.positions[at] == own.positions[at])
      and result.positions[at].chapter == own.positions[at].chapter
      and (own.positions[at].doubt is none or result.positions[at].doubt is not none)
      and (entry.is_own()
        or result.positions[at].visit is not none
        or result.positions[at].doubt is not none)
  }

  var inner = Nesting { visits: own.visits }, positions = List<Position>()
  for at, entry in entries {
    // The thesis's lines keep the places that were found without the inner runs.
    invariant every done in 0..at {
      not entries[done].is_own() or positions[done] == own.positions[done]
    }

    // The inner run's file can't have changed since its last line, unless that was chatter.
    invariant if at > 0 and not (entries[at - 1].is_own() or entries[at - 1].role.is_chatter()) {
      positions[at - 1].visit == inner.open.last()?.visit
    }

    waiting = own.positions[at]
    if entry.is_own() {
      positions.push(waiting)
      continue
    }

    if at == 0 or entries[at - 1].inner_run != entry.inner_run { inner.start_inner_run(waiting) }
    here = inner.position()
    positions.push(Position {
      ..here,
      chapter: waiting.chapter,
      doubt: waiting.doubt else here.doubt,
    })

    inner.follow(entry, :guess)
  }

  Trace { visits: inner.visits, positions, end: own.end }
}

// TikZ reads the main file again, which isn't the same as a chapter bringing it in.
fn lift_main_file(edit visits: List<Visit>, own: [Visit]) {
  claim if (old visits).starts_with(own) { visits.starts_with(own) }

  main = own.first() else return
  for edit visit in visits[own.size..] {
    if visit.path == main.path { visit.outer = main.outer }
  }
}

pub fn follow_files(run: Run) -> Trace {
  claim only_chatter_moves(run.entries, result.positions)
  claim ignores_inner_runs(run, result)
  claim keeps_latest_chapter(run.entries, result.positions)
  claim every position in result.positions {
    if position.visit is none or cannot_balance(run) { position.doubt is not none }
  }

  own = follow_own_files(run)
  var all = follow_inner_runs(run.entries, own)
  lift_main_file(edit all.visits, own.visits)
  all
}
