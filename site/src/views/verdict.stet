// What the page says about a loaf that has been weighed.
import ../rules/basket { Job }
import ../rules/weighing { Weighing, stars }

// Unearned stars are hollow, since high contrast paints them all in one color.
pub view Stars(count: Int) {
  <span class="stars" role="img" aria-label="{count} of 3 stars">
    {"★".repeat(count)}<span class="unearned">{"☆".repeat(3 - count)}</span>
  </span>
}

pub view Verdict(job: Job, weighing: Weighing) {
  <p class="score" role="status">
    <strong>"{weighing.error} g off"</strong>
    <Stars count={stars(weighing.error, job.loaf.grams)}/>
  </p>
  <ul class="receipt" aria-label="Weights">
    for index, order in job.orders key index {
      grams = weighing.shares[index]
      <Line
        label={order.customer.called}
        note={over_or_short(grams - order.grams)}
        grams={grams}
        pieces={weighing.pieces_of(index).map(piece => weighing.weights[piece])}
      />
    }
    <Line label="Whole loaf" grams={weighing.shares.sum()}/>
  </ul>
}

view Line(label: Str, grams: Int, note: Str = "", pieces: [Int] = []) {
  <li>
    "{label} "
    if not note.is_empty() { <small>"{note} "</small> }
    <b>"{grams} g"</b>
    if pieces.size > 1 {
      <span class="parts">" {pieces.map(it => "{it}").join(" + ")} g"</span>
    }
  </li>
}

fn over_or_short(grams: Int) -> Text {
  if grams == 0 { "exact" } else if grams > 0 { "{grams} g over" } else { "{-grams} g short" }
}
