import ./shapes { down_at, job_with, tin_loaf }

test "cuts read back as they were written" (loaves: List<List<Stroke>>) {
  expect read_cuts(write_cuts(loaves)) == loaves
}

test "a link counts only if it has a name, and cuts that serve the whole basket" {
  jobs = List.filled(2, job_with(tin_loaf(), 600, [1, 1]))
  cuts = write_cuts([[down_at(390)], [down_at(400)]])
  expect read_rival("Kim", cuts, "rye", jobs)?.name == "Kim"
  expect read_rival("", cuts, "rye", jobs) is none
  for size in 0..cuts.size { expect read_rival("Kim", cuts[..size], "rye", jobs) is none }
  expect read_rival("Kim", write_cuts([[down_at(390)], [down_at(5)]]), "rye", jobs) is none
}
