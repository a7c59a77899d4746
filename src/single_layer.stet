// Searches one layer by itself, with a span of it for each core. Unlike a series, this works
// however wide the layer is, since whatever doesn't fit in memory goes to files.
import ./batches { Pile }
import ./expand
import ./folder_files { exits_label, layer_label }
import ./layers { Layers, take_expired }
import ./move_table { MoveTable }
import ./runs { Run }
import ./spans { Span }
import ./storage { Storage }
import ./survey { Survey, Surveyor }

// Surveys a frontier that wasn't surveyed as it was written.
pub fn survey_of(storage: Storage, table: MoveTable, layers: Layers, parts: [Span]) -> Survey {
  claim if succeeds {
    result.memory()
      <= max(storage.plan.run_bytes(layers.distance) - layers.memory(), 0)
        + storage.most_excess(parts.size)
  }

  allowance = storage.plan.allowance(layers.free_bytes(storage.plan) / 4, parts.size)

  // No run is used up, but the claim isn't proved through `spans.map`.
  found = spans.map_using_up(parts, [], (part, _) => {
    var surveyor = new_surveyor(storage, table, layers.distance, part)
    surveyor.add_span(storage.folder, layers.frontier, parts[part])
    surveyor.finish(storage.plan.max_runs / parts.size, allowance)
  })

  prove found.size <= parts.size
    and every survey in found { survey.memory() <= allowance + runs.block_size }
  var whole = Survey {}
  for part, survey in take found {
    invariant whole.memory() <= part * (allowance + runs.block_size)

    whole.add(survey)
  }

  whole
}

// Each window of the new layer is surveyed as it's written, while it's still in the cache.
pub fn next_layer(
  storage: Storage,
  table: MoveTable,
  edit layers: Layers,
  undo_limit: Size?,
  survey: Survey,
  parts: [Span],
) -> (Run, Survey) {
  proved require layers.is_complete(undo_limit)
  claim layers.distance == old layers.distance
  claim layers.is_complete_for(layers.distance + 1, undo_limit)

  // The new layer and its exits keep to what's left of the runs' share of memory.
  spec left = storage.plan.run_bytes(old layers.distance) - (old layers).memory() - survey.memory()
  claim if succeeds {
    result.0.memory() + result.1.memory() <= max(left, 0) + 2 * storage.most_excess(parts.size)
  }

  distance = layers.distance + 1
  quarter = (layers.free_bytes(storage.plan) - survey.memory_bytes()) / 4
  layer_allowance = storage.plan.allowance(3 * quarter, parts.size)
  exits_allowance = storage.plan.allowance(quarter, parts.size)

  // This is the last use of the runs that are about to be discarded.
  expiring = take_expired(edit layers.older, distance, undo_limit)
  found = spans.map_using_up(parts, expiring, (part, share) => {
    var older = layers.older_runs()
    for run in share { older.push(run) }
    var writer = storage.writer(layer_label(distance, part), layer_allowance)
    var surveyor = new_surveyor(storage, table, distance, part)
    expand.each_new_window(
      storage.folder,
      table,
      layers.frontier,
      survey.exits,
      older,
      parts[part],
      storage.plan.buffer_bytes,
      cells => {
        writer.add_all(cells)
        surveyor.add_window(cells)
      },
    )

    (writer.finish(), surveyor.finish(storage.plan.max_runs / parts.size, exits_allowance))
  })

  spec each_part = layer_allowance + exits_allowance + 2 * runs.block_size
  prove found.size <= parts.size
    and every part in found { part.0.memory() + part.1.memory() <= each_part }
  var next = Run {}, next_survey = Survey {}
  for done, (run, part) in take found {
    invariant next.memory() + next_survey.memory() <= done * each_part

    next.pieces.append(take run.pieces)
    next_survey.add(part)
  }

  (next, next_survey)
}

fn new_surveyor(storage: Storage, table: MoveTable, distance: Size, part: Int) -> Surveyor {
  Surveyor.new(
    table,
    Pile.new(storage.folder, exits_label(distance, part), storage.plan, table.layout),
  )
}
