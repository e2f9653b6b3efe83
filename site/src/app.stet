import ./rules/basket { fill_basket }
import ./views/bread { Crust, Slice }

live jobs = fill_basket("rye")
var position = 0

view Page() {
  loaf = @jobs[@position].loaf

  <main class="flow">
    <h1>{loaf.bread.title}</h1>
    <svg viewBox="0 0 1000 480" role="img" aria-label="The loaf">
      <Crust loaf={loaf}/>
      <Slice piece={loaf.whole} number={0}/>
    </svg>
    <button on.click={@position = (@position + 1) % @jobs.size}>"Next loaf"</button>
  </main>
}
