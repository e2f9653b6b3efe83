import ./rules/basket { fill_basket }
import ./views/turn { Turn }

live jobs = fill_basket("rye")
var position = 0

view Page() {
  <div class="shop">
    <header><h1>"Fair Shares of Bread"</h1></header>
    <main>
      <Turn
        key={@position}
        job={@jobs[@position]}
        on.next={@position = (@position + 1) % @jobs.size}
      />
    </main>
  </div>
}
