import icons { Icon }
import widgets/tabs
import ../state/fitting
import ../state/walker
import ../state/work

// A tab for each size, which says how many of its spans are off, or that only its whole seam is,
// and whether it's not set.
pub view SizeTabs() {
  live sizes = work.seam.size_indexes()

  <tabs.Tabs
    id="sizes"
    aria-label="Sizes"
    items={@sizes}
    selected={walker.size}
    on.select={walker.choose_size(value)}
  >
    view label(size) {
      name = work.seam.sizes.get(size) else return
      standing = fitting.shown.standing(size)
      <span class="size-name">{name}</span>
      match standing {
        :meets => <span class="tally" role="img" aria-label="meets">
          <Icon name={icons.check}/>
        </span>
        :off(0, _) => <span class="tally off worded">
          "whole seam"<span class="sr-only">" off"</span>
        </span>
        :not_set(0) => {}
        :off(spans, _) | :not_set(spans) => <span class="tally off">
          "{spans}"<span class="sr-only">" off"</span>
        </span>
      }
      if standing is :not_set(_) { <span class="tally unset worded">"not set"</span> }
    }
  </tabs.Tabs>
}
