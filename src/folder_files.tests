test "every working file has a name of its own, by which it's cleared out" (
  distance: Size,
  part: u8,
) {
  labels: List<Text> = [
    start_label,
    layer_label(distance, part),
    merged_label(distance, part),
    series_label(distance),
    batch_label(exits_label(distance, part), 1),
  ]

  names = labels.map(label => run_name(label)) + [trail_name, draft_name]
  expect names.all(name => is_working_file(name)) and Set.of(names).size == names.size
  expect not is_working_file(checkpoint_name) and not is_working_file(counts_name)
}
