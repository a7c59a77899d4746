fn pace_for(window_size: u64, cores: Int = 1, keeps_every_layer: Bool = false) -> Pace {
  Pace.new(Plan.new(256 << 20, plan.min_memory, cores), window_size, keeps_every_layer)
}

test "a stretch isn't tried if its windows can have only a few positions" {
  expect pace_for(4096).may_try(:stretch, 200) and not pace_for(100).may_try(:stretch, 200)
  expect pace_for(1).may_try(:trickle, 200)
}

test "a method that was short is put off for some layers, and the other isn't" {
  (method, other) = each((Method.stretch, Method.trickle), (Method.trickle, Method.stretch))
  var pace = pace_for(4096)
  pace.note(method, Effort { layers: 3 }, 1000)
  expect not pace.may_try(method, 1199) and pace.may_try(method, 1200) and pace.may_try(other, 1000)
}

test "a method that wasted work is put off until eight times as much has been done" {
  var pace = pace_for(4096)
  pace.note(:stretch, Effort { layers: 100, cells: 500, waste: 1000 }, 1000)
  pace.note(:trickle, Effort { layers: 5000, cells: 7999 }, 6000)
  expect not pace.may_try(:stretch, 6000)
  pace.note_layer(1)
  expect pace.may_try(:stretch, 6001)
}

test "a trickle gives a stretch another try, later each time, if it could ever be repaid" {
  var pace = pace_for(4096)
  pace.note(:stretch, Effort { layers: 100, waste: 1000 }, 1000)
  expect pace.trickle_length(1) == 8000
  pace.note(:trickle, Effort { layers: 5000, cells: 1_000_000 }, 6000)
  expect pace.trickle_length(1) == 250_000 and pace_for(1).trickle_length(1) == Int.max_value()
}

test "a trickle is for thin layers, and for wide ones that would each read many older pages" {
  expect pace_for(4096, 4).trickle_saving(300, 30) > 0
  expect pace_for(4096, 4).trickle_saving(50_000, each(30, 50_000)) < 0
  expect pace_for(1, 4, keeps_every_layer: true).trickle_saving(30_000, 30_000) > 0
}
