// A model of someone with a saw and a tape, who has only the written steps to go by.
import ./job { Job }
import ./length { Length }
import ./typed_length { read_length }

// A board's size along its grain, and across it.
type Board = (Int, Int)

pub type Sawyer { job: Job, loose: List<Board>, just_cut: List<Board> }

// The tape shows the sheet rounded down.
pub fn Sawyer.new(job: Job) -> Sawyer {
  mark = job.units.mark
  (short, long) = (min(job.sheet_width, job.sheet_length), max(job.sheet_width, job.sheet_length))
  Sawyer { job, loose: [], just_cut: [(long / mark, short / mark)] }
}

// Follows a step such as "Rip 38 in from the top of the 96 × 48 in board".
pub fn Sawyer.follow(edit self, step: Str) {
  @loose += @just_cut
  (cut, some(named)) = step.cut_text(" of the ") else panic("no board is named")
  (along, across) = if named == "whole sheet" {
    Sawyer(@job).just_cut[0]
  } else {
    @read_size(named.strip_suffix(" board") else panic("that isn't a board"))
  }

  _ = @loose.remove(@loose.find((along, across)) else panic("no loose board is that size"))
  kerf = @job.kerf.ceil_div(@job.units.mark)
  if @read_between("Rip ", cut, " from the top") is some(keep) {
    expect 0 < keep < across
    @just_cut = [(along, keep), (along, across - keep - kerf)]
  } else {
    keep = @read_between("Crosscut ", cut, " from the left") else panic("that isn't a cut")
    expect 0 < keep < along
    @just_cut = [(keep, across), (along - keep - kerf, across)]
  }
}

// Takes a finished piece off the saw. It has to be one of the boards that the last step made, with
// its grain in an allowed direction. `size` is its width and height on the wall, as they're
// written.
pub fn Sawyer.put_aside(edit self, size: Str) {
  (width, height) = @read_size(size)
  grain = @job.grain
  index = @just_cut.find_where(board => {
    (grain != :level and board == (height, width))
      or (grain != :upright and board == (width, height))
  })

  _ = @just_cut.remove(index else panic("that step made no such piece"))
}

fn Sawyer.read_between(self, before: Str, text: Str, after: Str) -> Int? {
  @read_marks(try (try text.strip_prefix(before)).strip_suffix(after))
}

fn Sawyer.read_size(self, size: Str) -> Board {
  (first, some(second)) = size.cut_text(" × ") else panic("that isn't a size")
  (@read_marks(first), @read_marks(second))
}

fn Sawyer.read_marks(self, figure: Str) -> Int {
  length: Length = read_length(figure, @job.units) else panic("that isn't a length")
  expect length % @job.units.mark == 0
  length / @job.units.mark
}
