// The basket's loaves in a row. One that has been served can be looked at again.
import ./paths
import ../rules/piece { Piece }
import ../shop

pub view Shelf() {
  <nav aria-label="Loaves">
    for position, job in shop.jobs key position {
      <button
        class="plain"
        class.served={position < shop.errors.size}
        aria-label={job.loaf.bread.title}
        aria-current={if position == shop.position { "step" }}
        disabled={position > shop.errors.size}
        on.click={shop.look_at(position)}
      >
        <Silhouette whole={job.loaf.whole}/>
      </button>
    }
  </nav>
}

pub view Silhouette(whole: Piece, children: view()) {
  bounds = whole.bounds()

  <svg
    viewBox="{bounds.low.x} {bounds.low.y} {bounds.width()} {bounds.height()}"
    aria-hidden="true"
  >
    <path fill="currentColor" d={paths.outline(whole)}/>
    children()
  </svg>
}
