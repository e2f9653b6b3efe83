// Makes links to the open basket, and takes in the challenge that one brings.
import browser
import router
import widgets/toasts
import ./rules/rival { read_rival, write_cuts }
import ./shop

var home = "{window.location.origin}{window.location.pathname}"

// Once the basket is finished, the link carries the baker's cuts too.
pub fn link_to_basket() -> Text {
  query: Href = if shop.is_finished {
    "?basket={shop.code}&from={shop.baker.name}&cuts={write_cuts(shop.served)}"
  } else {
    "?basket={shop.code}"
  }

  "{@home}{query}"
}

live challenge = router.query("cuts")

task accept_challenge {
  restart on @challenge

  cuts = @challenge else return
  match read_rival(router.query("from") else "", cuts, shop.code, shop.jobs) {
    some(rival) => shop.welcome(rival)
    none => toasts.show("That link is damaged, so your friend’s score is missing.", kind: :warning)
  }
}
