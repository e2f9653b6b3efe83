// The end of a basket: every loaf as it was cut, and the total.
import ./paths
import ./shelf { Silhouette }
import ./verdict { Stars }
import ../rules/basket { Job }
import ../rules/board { replay }
import ../rules/knife { Stroke }
import ../rules/weighing { stars }
import ../shop

table praise(earned: Int) -> Str {
  0..=6   => "The customers would like a word with the manager."
  7..=11  => "Nobody left hungry, though some left grumbling."
  12..=17 => "A steady hand. They’ll all be back tomorrow."
  else    => "With an eye like yours, who needs scales?"
}

pub view Results(children: view()) {
  live earned =
    List.filled_by(shop.errors.size, i => stars(shop.errors[i], shop.jobs[i].loaf.grams)).sum()

  <section id="results" class="results paper" tabindex="-1">
    <hgroup>
      <h2>"Sold out, and {shop.errors.sum()} g off in all"</h2>
      <p>"{@earned} of {3 * shop.jobs.size} stars. {praise(@earned)}"</p>
    </hgroup>
    <div class="tray">
      for position, error in shop.errors key position {
        <button class="plain" on.click={shop.look_at(position)}>
          <CutLoaf job={shop.jobs[position]} strokes={shop.served[position]} error={error}/>
        </button>
      }
    </div>
    children()
  </section>
}

view CutLoaf(job: Job, strokes: [Stroke], error: Int) {
  board = replay(job, strokes) else panic("only strokes that cut are served")
  cuts = board.steps.flat_map(step => step.cut.segments())

  <span class="picture">
    <Silhouette whole={job.loaf.whole}><path class="cuts" d={paths.lines(cuts)}/></Silhouette>
  </span>
  <small>{job.loaf.bread.title}</small>
  <span><b>"{error} g off"</b>" "<Stars count={stars(error, job.loaf.grams)}/></span>
}
