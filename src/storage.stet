// Writes, divides and merges the runs of one search, in its folder and within its plan.
import ./folder_files { merged_label }
import ./layout { Layout, OffsetMask }
import ./merge
import ./page { Width }
import ./plan { Plan }
import ./runs { Run, Writer }
import ./spans { Span }

pub type Storage {
  pub readonly folder: Path,
  pub readonly plan: Plan,
  offset_mask: OffsetMask,
  width: Width,
}

pub fn Storage.new(folder: Path, plan: Plan, layout: Layout) -> Storage {
  Storage {
    folder,
    plan,
    offset_mask: layout.offset_mask,
    width: page.width_for(layout.cell_size()),
  }
}

pub fn Storage.writer(self, label: Str, max_held_bytes: Size) -> Writer {
  Writer.new(@folder, label, @width, max_held_bytes)
}

// Divides a job of this many cells, which are spread as the run's are.
pub fn Storage.split(self, run: Run, cells: Int) -> List<Span> {
  spans.split(@folder, run, @plan.parts(cells), @offset_mask)
}

// The most memory that a new run of this many parts may take, beyond the room that it's given.
pub spec fn Storage.most_excess(self, parts: Int) -> Int {
  @plan.small_run_bytes + parts * runs.block_size
}

// A merged run may live long, and its blocks would keep the allocator from reusing those around
// them. So it's only held if it's small.
pub fn Storage.merged(self, newest: Size, sources: [Run], parts: [Span]) -> Run {
  claim if succeeds { result.memory() <= @most_excess(parts.size) }

  allowance = @plan.allowance(0, parts.size)
  found = spans.map(parts, part => {
    var writer = @writer(merged_label(newest, part), allowance)
    merge.merge(@folder, sources, parts[part], @offset_mask, @plan.buffer_bytes, edit writer)
    writer.finish()
  })

  var whole = Run {}
  prove found.size == parts.size
    and every run in found { run.memory() <= allowance + runs.block_size }
  for part, run in take found {
    invariant whole.memory() <= part * (allowance + runs.block_size)

    whole.pieces.append(take run.pieces)
  }

  whole
}
