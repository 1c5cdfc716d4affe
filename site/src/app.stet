import widgets/tabs
import ./state/work
import ./views/close_up { CloseUp }
import ./views/size_tabs { SizeTabs }
import ./views/span_table { SpanTable }
import ./views/stage { Stage }
import ./views/transport { Transport }
import ./views/words

view Page() {
  <main>
    <hgroup class="title">
      <h1>
        <span class="first">{work.seam.first.name}</span>
        " along "
        <span class="second">{work.seam.second.name}</span>
      </h1>
      <p id="summary" role="status">{words.summary(work.seam)}</p>
    </hgroup>
    <section class="bench sheet" aria-label="The walk">
      <SizeTabs/>
      <tabs.Panel id="sizes">
        <div class="tabletop"><Stage/><CloseUp/></div>
        <Transport/>
        <SpanTable/>
      </tabs.Panel>
    </section>
  </main>
}
