import icons { Icon }
import widgets/tabs
import ../state/fitting
import ../state/walker
import ../state/work

// A tab for each size, which says how many of its spans are off, or that only its whole seam is,
// and whether it's not set.
pub view SizeTabs() {
  live sizes = work.seam.size_indexes()

  <tabs.Tabs
    id="sizes"
    aria-label="Sizes"
    items={@sizes}
    selected={walker.size}
    on.select={walker.choose_size(value)}
  >
    view label(size) {
      name = work.seam.sizes.get(size) else return
      off = fitting.shown.count_off(size)
      <span class="size-name">{name}</span>
      if fitting.shown.meets(size) {
        <span class="tally" role="img" aria-label="meets"><Icon name={icons.check}/></span>
      } else if fitting.shown.is_whole_off(size) and off == 0 {
        <span class="tally off worded">"whole seam"<span class="sr-only">" off"</span></span>
      } else if off > 0 {
        <span class="tally off">"{off}"<span class="sr-only">" off"</span></span>
      }
      if not fitting.shown.is_set(size) { <span class="tally unset worded">"not set"</span> }
    }
  </tabs.Tabs>
}
