import ./shop
import ./views/gauge { Gauge }
import ./views/results { Results }
import ./views/shelf { Shelf }
import ./views/turn { Cutting, Served }

view Page() {
  <div class="shop">
    <header>
      <h1>"Fair Shares of Bread"</h1>
      <Shelf/>
    </header>
    <main>
      <Loaf key={(shop.code, shop.position)} position={shop.position}/>
      <Gauge leans={shop.baker.leans()}/>
    </main>
  </div>
}

view Loaf(position: Int) {
  if position < shop.errors.size {
    <Served
      job={shop.jobs[position]}
      strokes={shop.served[position]}
      next_label={if shop.errors.size < shop.jobs.size { "Next loaf" } else { "See the results" }}
      on.next={shop.go_on()}
    />
  } else if shop.jobs.get(position) is some(job) {
    <Cutting job={job} on.serve={shop.serve(value)}/>
  } else {
    <Results/>
  }
}
