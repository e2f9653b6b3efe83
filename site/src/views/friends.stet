// The ways to compete on a basket.
import icons { Icon }
import ../links { link_to_basket }
import ../rules/baker { read_name }
import ../shop

pub view Friends(on.done) {
  <OwnName key={shop.book.current}/>
  <Invitation/>
  <PassTheKnife on.done={on.done()}/>
}

view OwnName() {
  var typed: Text = shop.baker.name
  var problem = ""

  fn rename() {
    @problem = match read_name(@typed) {
      some(name) => if shop.rename(name) { "" } else { "Another baker here has that name." }
      none => "A name has from 1 to 20 letters."
    }
  }

  <label>
    "Your name"
    // Escape closes the dialog, and a field that's removed gets no on.change.
    <input
      maxlength="20"
      aria-label="Your name"
      value={edit @typed}
      on.change={rename()}
      on.keydown.escape={rename()}
    />
    if not @problem.is_empty() { <small class="danger" role="alert">{@problem}</small> }
  </label>
}

view Invitation() {
  live link = link_to_basket()
  var notice = ""

  action copy_link() {
    skip if running

    was_copied = await Clipboard.write(@link)
    @notice = if was_copied { "Copied." } else { "This browser wouldn’t copy it. Copy it by hand." }
  }

  <h3>"Send this basket"</h3>
  <p class="muted">
    if shop.is_finished {
      "Whoever opens this link gets the same loaves, and your score to beat."
    } else {
      "Whoever opens this link gets the same loaves. Finish them first, and it has your score too."
    }
  </p>
  <div class="row">
    <input readonly aria-label="Link" value={@link}/>
    <button class="primary" on.click={copy_link()}><Icon name={icons.link}/>"Copy link"</button>
  </div>
  <small role="status">{@notice}</small>
}

view PassTheKnife(on.done) {
  var typed = ""

  fn pass_to(text: Str) {
    shop.pass_knife(read_name(text) else return)
    on.done()
  }

  <h3>"Take turns here"</h3>
  <form class="row" on.submit={pass_to(@typed)}>
    <input
      maxlength="20"
      aria-label="Next baker’s name"
      placeholder="Next baker’s name"
      value={edit @typed}
    />
    <button disabled={read_name(@typed) is none}>"Pass the knife"</button>
  </form>
  if shop.book.bakers.size > 1 {
    <div class="row">
      for index, baker in shop.book.bakers key index {
        if index == shop.book.current { continue }
        <button class="small" on.click={pass_to(baker.name)}>"Back to {baker.name}"</button>
      }
    </div>
  }
}
