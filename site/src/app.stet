import icons { Icon }
import router
import site
import widgets/dialog
import widgets/toasts
import ./rules/knife { Stroke }
import ./rules/outcome { Outcome }
import ./shop
import ./views/baskets { Baskets, open_fresh_basket }
import ./views/friends { Friends }
import ./views/gauge { Gauge }
import ./views/help { Help }
import ./views/results { Results }
import ./views/scoreboard { Scoreboard }
import ./views/shelf { Shelf }
import ./views/turn { Cutting, Served }

const config = site.Config { base: "./" }

table Panel | title: Str {
  friends   | "Play with friends"
  baskets   | "Choose a basket"
  help      | "How to play"
}

var panel: Panel? = none

view Page() {
  <div class="shop">
    <header>
      <h1>"Fair Shares of Bread"</h1>
      <Shelf/>
      <div class="tools">
        <button class="ghost" aria-label="Baskets" on.click={@panel = :baskets}>
          <Icon name={icons.shopping_basket}/><span class="wide-only">"Baskets"</span>
        </button>
        <button class="ghost" aria-label="Friends" on.click={@panel = :friends}>
          <Icon name={icons.users}/><span class="wide-only">"Friends"</span>
        </button>
        <button class="ghost icon" aria-label="Help" on.click={@panel = :help}>
          <Icon name={icons.circle_question_mark}/>
        </button>
      </div>
    </header>
    <main>
      <Stage key={(shop.code, shop.book.current, shop.position)} position={shop.position}/>
      <Scoreboard/>
      <Gauge leans={shop.baker.leans()}/>
    </main>
    if @panel is some(panel) { <PanelDialog panel={panel}/> }
    <toasts.ToastList/>
  </div>
}

view PanelDialog(panel: Panel) {
  <dialog.Dialog aria-label={panel.title} on.close={@panel = none}>
    <div class="stack">
      <header>
        <h2>{panel.title}</h2>
        <button class="ghost icon" aria-label="Close" on.click={@panel = none}>
          <Icon name={icons.x}/>
        </button>
      </header>
      match panel {
        :baskets => <Baskets on.done={@panel = none}/>
        :help => <Help/>
        :friends => <Friends on.done={@panel = none}/>
      }
    </div>
  </dialog.Dialog>
}

// Shows the loaf at this position, being cut or served. After the last loaf, it shows the results.
view Stage(position: Int) {
  // Finding the fair cuts takes a moment, so the outcome that serving worked out is kept.
  var just_served: Outcome? = none
  live outcome = if @just_served is none { shop.outcome_at(position) } else { @just_served }

  // Whichever way a loaf is opened for cutting, the page may have been scrolled away from it.
  task bring_into_view {
    run while position == shop.errors.size and not shop.is_finished
    restart on shop.scroll_requests, router.url

    loop {
      _ = await Window.next_frame()

      // In a window that's too short for them all, the last wins.
      for id in ["scene", "bench", "orders"] { Window.scroll_into_view(id) }

      // Back from another site brings the page back just as it was left.
      await Window.wait_for(["pageshow"])
    }
  }

  fn serve(strokes: [Stroke]) {
    @just_served = shop.serve(strokes)
    Window.focus("bench")
  }

  fn go_on() {
    shop.go_on()
    Window.focus(if shop.is_finished { "results" } else { "bench" })
  }

  if @outcome is some(outcome) {
    next_label = if shop.is_finished { "See the results" } else { "Next loaf" }
    <Served job={shop.jobs[position]} outcome={outcome} next_label={next_label} on.next={go_on()}/>
  } else if shop.jobs.get(position) is some(job) {
    <Cutting
      job={job}
      strokes={shop.draft}
      on.change={shop.set_draft(value)}
      on.serve={serve(shop.draft)}
    />
  } else {
    <Results>
      <div class="row">
        <button class="primary" on.click={@panel = :friends}>"Challenge a friend"</button>
        <button on.click={open_fresh_basket()}>"Bake another basket"</button>
      </div>
    </Results>
  }
}
