// Chooses another basket.
import router
import ../rules/basket { read_code }
import ../shop

const grains = ["barley", "emmer", "millet", "oat", "rye", "spelt"]

fn open_basket(code: Str) {
  shop.go_on()
  router.push("?basket={code}")
}

pub fn open_fresh_basket() {
  open_basket("{grains[Random.below(grains.size)]}-{1000 + Random.below(9000)}")
}

pub view Baskets(on.done) {
  var typed = ""
  var today = shop.code_of_today()

  fn choose(text: Str) {
    open_basket(read_code(text) else return)
    on.done()
  }

  <p>
    "This basket’s code is " <b>{shop.code}</b> ". A code gives everyone the same seven loaves."
  </p>
  <div class="row">
    <button
      class="primary"
      on.click={
        open_fresh_basket()
        on.done()
      }
    >
      "Bake a fresh basket"
    </button>
    <button disabled={shop.code == @today} on.click={choose(shop.code_of_today())}>
      "Today’s basket"
    </button>
  </div>
  <form class="row" on.submit={choose(@typed)}>
    <input
      maxlength="32"
      aria-label="Basket code"
      placeholder="A friend’s code, or any word"
      value={edit @typed}
    />
    <button disabled={read_code(@typed) is none}>"Open"</button>
  </form>
  if not @typed.is_blank() and read_code(@typed) is none {
    <small class="danger" role="alert">
      "A code has only the letters a to z, digits and dashes."
    </small>
  }
}
