import ./basket { fill_basket }
import ./helpers/games { job_with }
import ./helpers/shapes { horseshoe, tin_loaf }
import ./helpers/strokes { across_at, down_at }

test "cuts read back as they were written" (loaves: List<List<Stroke>>) {
  expect read_cuts(write_cuts(loaves)) == loaves
}

test "a link counts only if it has a name, and cuts that serve the whole basket" {
  jobs = List.filled(2, job_with(tin_loaf(), 600, [1, 1]))
  cuts = write_cuts([[down_at(390)], [down_at(400)]])
  expect read_rival("Kim", cuts, "rye", jobs)?.name == "Kim"
  expect read_rival("", cuts, "rye", jobs) is none
  for size in 0..cuts.size { expect read_rival("Kim", cuts[..size], "rye", jobs) is none }
  expect read_rival("Kim", write_cuts([[down_at(390)], [down_at(5)]]), "rye", jobs) is none
}

test "a link's name is read like one that's typed" {
  (jobs, cuts) = ([job_with(tin_loaf(), 600, [1, 1])], write_cuts([[down_at(390)]]))
  expect read_rival(" ", cuts, "rye", jobs) is none
  expect read_rival(" Kim ", cuts, "rye", jobs)?.name == "Kim"
}

test "a link with a loaf or a stroke too many or too few doesn't count" {
  jobs = List.filled(2, job_with(tin_loaf(), 600, [1, 1]))
  good: List<Stroke> = [down_at(400)]
  loaves: List<List<Stroke>> = match each(0..4) {
    0 => [good]
    1 => [good, good, good]
    2 => [good, []]
    else => [good, [down_at(400), down_at(500)]]
  }

  expect read_rival("Kim", write_cuts(loaves), "rye", jobs) is none
}

test "a link may use all of its cuts, however many pieces they make, and no more" {
  jobs = [job_with(horseshoe(), 700, [1, 1, 1])]
  strokes = [across_at(200), across_at(150), across_at(350)]
  used = each(1, 2, 3)
  expect (read_rival("Kim", write_cuts([strokes[..used]]), "rye", jobs) is none) == (used == 3)
}

// Links outlive the code that wrote them. This pins their format, and how each loaf lies.
pub const sent_cuts = "AAEBkAAKAbgB1gABASwB1gEEAAoAAwH0APAB9AAKAfQA8AMgAcIB9ADwAMgBwgACAXwA"
  + "CgFKAdYCWAAKAooB1gADAV4ACgFoAdYCEgAKAggB1gKyAAoCvAHWAAIBfAAKAXIB1gJY"
  + "AAoCbAHWAAQBIgAKARgB1gGaAAoBpAHWAhwACgISAdYCngAKAqgB1g"

// The friend who sent that link.
pub fn kims_basket() -> Rival {
  read_rival("Kim", sent_cuts, "rye", fill_basket("rye")) else panic("the link was refused")
}

test "a link that was sent long ago still opens, and is weighed by today's rules" {
  rival = kims_basket()
  expect errors_of(fill_basket("rye"), rival.loaves) == [10, 52, 106, 84, 56, 34, 70]
  expect write_cuts(rival.loaves) == sent_cuts
}
